// Every arrival that was published, numbered from 1 in the order that the broker took them.
import server/store
import ./flight { Flight, Metres }
import ./history { History }
import ./names { Name, Ring }
import ./refusal { Refusal }

const max_arrivals_per_loft = 1_000_000

pub data Arrival { loft: Name, bird: Ring, race: Name, flight: Flight, is_withdrawn: Bool = false }

// What a loft can replace in an arrival.
pub data Correction { race: Name, arrived: Moment, metres: Metres }

// A loft clocks a bird once for each release. That's how a repeated request is recognized.
type Clocking = (Name, Ring, Moment)

fn Arrival.clocking(self) -> Clocking { (@loft, @bird, @flight.released) }

pub type Arrivals {
  pub readonly latest: Size = 0,
  by_number: store.Table<Int, Arrival, store.OnDisk> = store.Table(),
  numbers: store.Table<Clocking, Int, store.OnDisk> = store.Table(),
  counts_by_loft: store.Table<Name, Int> = store.Table(),
  pub readonly history: History<Int, Arrival> = History(),
  last_changes: store.Table<Int, Size, store.OnDisk> = store.Table(),
}

pub Arrivals is store.Tables

pub fn Arrivals.new() -> Arrivals { Arrivals {} }

pub fn Arrivals.at(self, number: Int) -> Arrival {
  claim result == @numbered(number)

  @by_number.get(number) else panic("every number up to the latest has an arrival")
}

pub fn Arrivals.as_of(self, number: Int, revision: Size) -> Arrival {
  claim result == @numbered_at(number, revision)

  // This is usual, and saves a disk read.
  if revision >= @history.revision() { return @at(number) }
  @history.row_at(@last_changes.get(number) else 0, revision) else @at(number)
}

pub fn Arrivals.forget_some_before(edit self, revision: Size) {
  @history.forget_some_before(revision)
}

// The lofts that have published an arrival.
pub fn Arrivals.lofts(self) -> List<Name> { @counts_by_loft.all().keys() }

// The numbers of up to `limit` of the arrivals that the loft has published for the bird.
pub fn Arrivals.numbers_of(self, loft: Name, bird: Ring, limit: Int) -> List<Int> {
  @numbers.all().under((loft, bird)).limit(limit).values()
}

// Returns the arrival's number. One that was recorded before keeps the number that it got then.
pub fn Arrivals.record(edit self, arrival: Arrival, quota: Int = max_arrivals_per_loft) -> Int {
  spec is_withdrawn = any number: Int {
    (old self).numbered(number) is some(earlier)
      and is_same_clocking(earlier, arrival)
      and earlier.is_withdrawn
  }

  spec is_repeat = not is_withdrawn and any number: Int { (old self).numbered(number) == arrival }
  spec is_clocked = any number: Int {
    (old self).numbered(number) is some(earlier) and is_same_clocking(earlier, arrival)
  }

  spec has_room = (old self).count_of(arrival.loft) < quota

  claim if fails { identical(self, old self) }
  claim @keeps_all_of(old self)
  claim if (old self).has_valid_history() { @keeps_past_of(old self) }
  claim if (old self).is_valid() {
    @is_valid()
      and succeeds == (is_repeat or (not is_clocked and has_room))
      and (fails :withdrawn) == is_withdrawn
      and (fails :conflict) == (is_clocked and not is_repeat and not is_withdrawn)
      and (fails :over_quota) == (not is_clocked and not has_room)
  }

  claim if (old self).is_valid() and succeeds {
    @numbered(result) == arrival
      and if is_repeat {
        identical(self, old self)
      } else {
        result == @latest and @latest == old @latest + 1
      }
  }

  claim if (old self).is_valid() and (old self).is_within(quota) { @is_within(quota) }

  if @numbers.get(arrival.clocking()) is some(number) {
    earlier = @at(number)
    if earlier.is_withdrawn { fail Refusal.withdrawn }
    if earlier != arrival { fail Refusal.conflict }
    return number
  }

  count = @counts_by_loft.get(arrival.loft) else 0
  if count >= quota { fail Refusal.over_quota }

  @latest += 1
  @by_number.insert(@latest, arrival)
  @numbers.insert(arrival.clocking(), @latest)
  @counts_by_loft.put(arrival.loft, count + 1)
  @latest
}

// Returns the arrival as it then stands. One that was withdrawn is put back.
pub fn Arrivals.correct(edit self, loft: Name, number: Int, correction: Correction) -> Arrival {
  spec former = (old self).numbered(number)

  claim (fails :no_arrival) == (former is none)
  claim (fails :not_yours(none)) == (former is some(arrival) and arrival.loft != loft)
  claim succeeds
    == (former is some(arrival)
      and arrival.loft == loft
      and arrival.flight.released < correction.arrived)
  claim if succeeds {
    @numbered(number) == result
      and result.race == correction.race
      and result.flight.arrived == correction.arrived
      and result.flight.metres == correction.metres
      and not result.is_withdrawn
  }

  claim if fails or @numbered(number) == former { identical(self, old self) }
  claim @alters_only(number, old self) and @keeps_clockings_of(old self)
  claim if (old self).is_valid() { @is_valid() }
  claim if (old self).has_valid_history() { @keeps_past_of(old self) }
  claim every quota: Int {
    if (old self).is_within(quota) { @is_within(quota) }
  }

  arrival = @by_number.get(number) else fail Refusal.no_arrival
  if arrival.loft != loft { fail Refusal.not_yours(none) }

  Correction { race, arrived, metres } = correction
  if arrived <= arrival.flight.released { fail Refusal.too_early }
  flight = Flight { ..arrival.flight, arrived, metres }
  corrected = Arrival { ..arrival, race, flight, is_withdrawn: false }
  @replace(number, arrival, corrected)
  corrected
}

// `loft` is the one that asks. It has to be the arrival's own, or the club's `keeper`.
pub fn Arrivals.withdraw(edit self, loft: Name, number: Int, keeper: Name?) {
  spec former = (old self).numbered(number)

  claim (fails :no_arrival) == (former is none)
  claim succeeds == (former is some(arrival) and (arrival.loft == loft or keeper == loft))
  claim if succeeds and former is some(arrival) {
    @numbered(number) == Arrival { ..arrival, is_withdrawn: true }
  }

  claim if fails or @numbered(number) == former { identical(self, old self) }
  claim @alters_only(number, old self) and @keeps_clockings_of(old self)
  claim if (old self).is_valid() { @is_valid() }
  claim if (old self).has_valid_history() { @keeps_past_of(old self) }
  claim every quota: Int {
    if (old self).is_within(quota) { @is_within(quota) }
  }

  arrival = @by_number.get(number) else fail Refusal.no_arrival
  if arrival.loft != loft and keeper != loft { fail Refusal.not_yours(none) }
  @replace(number, arrival, Arrival { ..arrival, is_withdrawn: true })
}

fn Arrivals.replace(edit self, number: Int, former: Arrival, mended: Arrival) {
  if mended == former { return }
  last_change = @history.record(number, former, @last_changes.get(number) else 0)
  @last_changes.put(number, last_change)
  @by_number.put(number, mended)
}

// ## The terms of the claims

pub spec fn Arrivals.numbered(self, number: Int) -> Arrival? { @by_number.row(number) }

pub spec fn Arrivals.numbered_at(self, number: Int, revision: Int) -> Arrival? {
  if revision >= @history.revision() { return @numbered(number) }
  @history.former(@last_changes.row(number) else 0, revision) else @numbered(number)
}

pub spec fn Arrivals.has_valid_history(self) -> Bool {
  @history.is_valid()
    and every number: Int { (@last_changes.row(number) else 0) <= @history.revision() }
}

// At each earlier revision that isn't forgotten, the earlier arrivals read as they did.
pub spec fn Arrivals.keeps_past_of(self, earlier: Arrivals) -> Bool {
  @has_valid_history()
    and @history.revision() >= earlier.history.revision()
    and every number: Int, revision: Size {
      if earlier.numbered(number) is not none
          and @history.oldest_revision() <= revision <= earlier.history.revision() {
        @numbered_at(number, revision) == earlier.numbered_at(number, revision)
      }
    }
}

// One loft clocked one bird in both, after the same release.
spec fn is_same_clocking(first: Arrival, second: Arrival) -> Bool {
  first.loft == second.loft
    and first.bird == second.bird
    and first.flight.released == second.flight.released
}

spec fn Arrivals.count_of(self, loft: Name) -> Int {
  @by_number.sum(arrival => if arrival.loft == loft { 1 } else { 0 })
}

pub spec fn Arrivals.is_within(self, quota: Int) -> Bool {
  opaque

  every loft: Name { @count_of(loft) <= quota }
}

// Each of the earlier arrivals is still there, unchanged and under the same number.
pub spec fn Arrivals.keeps_all_of(self, earlier: Arrivals) -> Bool {
  every number: Int {
    earlier.numbered(number) is none or @numbered(number) == earlier.numbered(number)
  }
}

// Each of the earlier arrivals still has its number, loft, bird and release.
pub spec fn Arrivals.keeps_clockings_of(self, earlier: Arrivals) -> Bool {
  every number: Int {
    if earlier.numbered(number) is some(former) {
      @numbered(number) is some(arrival) and is_same_clocking(arrival, former)
    }
  }
}

spec fn Arrivals.alters_only(self, number: Int, earlier: Arrivals) -> Bool {
  @latest == earlier.latest and every other: Int {
    other == number or @numbered(other) == earlier.numbered(other)
  }
}

// The numbers run from 1 to the latest with no gap, and the other two tables agree with them.
pub spec fn Arrivals.is_valid(self) -> Bool {
  (every number: Int { (@numbered(number) is not none) == (1 <= number <= @latest) })
    and (every number: Int {
      if @numbered(number) is some(arrival) { @numbers.row(arrival.clocking()) == number }
    })
    and (every clocking: Clocking {
      if @numbers.row(clocking) is some(number) { @numbered(number)?.clocking() == clocking }
    })
    and (every loft: Name { (@counts_by_loft.row(loft) else 0) == @count_of(loft) })
}

// However often it was sent, no flight is counted twice.
pub proof fn no_clocking_has_two_numbers(arrivals: Arrivals, first: Int, second: Int) {
  require arrivals.is_valid()
  claim if arrivals.numbered(first) is some(one) and arrivals.numbered(second) is some(other) {
    is_same_clocking(one, other) == (first == second)
  }
}
