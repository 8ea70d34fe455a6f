// Every arrival that was published, numbered from 1 in the order that the broker took them.
import server/store
import ./flight { Flight }
import ./names { Name, Ring }
import ./refusal { Refusal }

const max_arrivals_per_loft = 1_000_000

pub data Arrival { loft: Name, bird: Ring, race: Name, flight: Flight }

// A loft clocks a bird once for each release. That's how a repeated request is recognized.
type Clocking = (Name, Ring, Moment)

fn Arrival.clocking(self) -> Clocking { (@loft, @bird, @flight.released) }

pub type Arrivals {
  pub readonly latest: Size = 0,
  by_number: store.Table<Int, Arrival, store.OnDisk> = store.Table(),
  numbers: store.Table<Clocking, Int, store.OnDisk> = store.Table(),
  counts_by_loft: store.Table<Name, Int> = store.Table(),
}

pub Arrivals is store.Tables

pub fn Arrivals.new() -> Arrivals { Arrivals {} }

pub fn Arrivals.at(self, number: Int) -> Arrival {
  @by_number.get(number) else panic("every number up to the latest has an arrival")
}

// Returns the arrival's number. One that was recorded before keeps the number that it got then.
pub fn Arrivals.record(edit self, arrival: Arrival, quota: Int = max_arrivals_per_loft) -> Int {
  if @numbers.get(arrival.clocking()) is some(number) {
    if @at(number) != arrival { fail Refusal.conflict }
    return number
  }

  count = @counts_by_loft.get(arrival.loft) else 0
  if count >= quota { fail Refusal.over_quota }

  @latest += 1
  @by_number.insert(@latest, arrival)
  @numbers.insert(arrival.clocking(), @latest)
  @counts_by_loft.put(arrival.loft, count + 1)
  @latest
}
