// Picks out the arrivals that a subscriber watches for, and writes his notices.
//
// A watch is a position in the saved arrivals, and not a queue. So a slow subscriber holds up
// nobody, takes no more memory than a quick one, and misses nothing.
import time
import ./arrivals { Arrival }
import ./descent { Bloodline, Descent, Traced, is_traced_exactly, trace_back }
import ./paths { Paths }
import ./share { Minimum }
import ./state { State }

// A batch ends at either limit, so that the subscriber's other watches and commands get a turn.
const max_batch_arrivals = 256
const max_batch_bytes = 64 << 10

// The arrivals up to number `after` have been dealt with.
pub data Watch { id: Int, bloodline: Bloodline, minimum: Minimum, after: Size }

// The notices for a watch's next arrivals, up to number `through`.
pub data Batch { notices: Text, through: Size }

pub fn Watch.next_batch(self, state: State) -> Batch {
  last = min(state.arrivals.latest, @after + max_batch_arrivals)
  var notices = "", number = @after

  // This can't outlast the batch, since a pedigree may be corrected before the next one.
  var traced = Traced()
  while number < last and notices.size < max_batch_bytes {
    // What was traced for one arrival is still exact for the next.
    invariant is_traced_exactly(state.studbook, @bloodline, traced)

    number += 1
    arrival = state.arrivals.at(number)
    found = trace_back(state.studbook, @bloodline, arrival.bird, edit traced)
    if found.share.reaches(@minimum) {
      notices.add(match_line(@id, number, arrival, found))
      notices.add(path_lines(paths.behind(state.studbook, @bloodline, traced, arrival.bird)))
      notices.add("END\n")
    }
  }

  Batch { notices, through: number }
}

fn match_line(watch_id: Int, number: Int, arrival: Arrival, found: Descent) -> Text {
  flight = arrival.flight
  "MATCH watch={watch_id} arrival={number} bird={arrival.bird} loft={arrival.loft}"
    + " race={arrival.race} arrived={time.format(flight.arrived)} metres={flight.metres}"
    + " speed={flight.speed_text()} share={found.share.text()} paths={found.path_count}\n"
}

fn path_lines(family: Paths) -> Text {
  var lines = ""
  for path in family.listed { lines.add("PATH {path.share.text()} {path.route}\n") }
  if not family.unlisted_count.is_zero() {
    lines.add("MORE {family.unlisted_share.text()} paths={family.unlisted_count}\n")
  }

  lines
}
