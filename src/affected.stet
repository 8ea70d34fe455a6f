// Finds the arrivals whose notices may differ between two versions, so that a follower needn't
// compare a whole season's for each new pedigree.
import ./descent { Bloodline, Traced, trace_back }
import ./edition { Edition }
import ./names { Ring }
import ./state { State, Version }

pub type OutOfSteps {}

// A step is about one row read. The search fails once it has used up `steps_left`.
pub data Search {
  state: read State,
  bloodline: read Bloodline,
  earlier: Version,
  later: Version,
  steps_left: Int,
}

// Returns the first `limit` of those above number `after`, in order. It leaves out the arrivals
// that came after the earlier version.
pub fn Search.arrivals(edit self, after: Int, limit: Size) -> List<Int> {
  claim if succeeds {
    are_rising(result, after) and every number in result { number <= old @earlier.arrivals }
  }

  @spend(@later.arrival_changes - @earlier.arrival_changes)
  var numbers =
    @state.arrivals.history.changed_keys(@earlier.arrival_changes, @later.arrival_changes)
  for bird in @birds() { numbers.append(@arrivals_of(bird)) }

  numbers.retain(number => after < number <= @earlier.arrivals)
  numbers.sort()
  numbers.dedup()
  numbers.first_items(limit)
}

// The birds whose paths to the bloodline may differ.
//
// The studbook knows only today's children. So this starts from every bird whose pedigree has
// changed until today, which includes any that has left a family since the later version.
fn Search.birds(edit self) -> Set<Ring> {
  if @earlier.pedigree_changes == @later.pedigree_changes { return Set() }

  today = @state.studbook.history.revision()
  @spend(today - @earlier.pedigree_changes)
  changed = @state.studbook.history.changed_keys(@earlier.pedigree_changes, today)
    .filter(bird => @has_flown_or_bred(bird))

  var found = Set<Ring>()
  var waiting = @of_bloodline(changed, @earlier) + @of_bloodline(changed, @later)
  while waiting.pop() is some(bird) {
    @spend(1)

    // A path ends at a founder, whatever his own pedigree is.
    if not @bloodline.has_founder(bird) and found.add(bird) {
      waiting.append(@state.studbook.children(bird))
    }
  }

  found
}

// Most new pedigrees are of birds that have done neither, and so needn't be traced.
fn Search.has_flown_or_bred(edit self, bird: Ring) -> Bool {
  @state.studbook.child_count(bird) > 0 or not @arrivals_of(bird).is_empty()
}

// An index by bird would save asking each loft, but it makes a WATCH's catch-up about 15% slower.
fn Search.arrivals_of(edit self, bird: Ring) -> List<Int> {
  var numbers = List<Int>()
  for loft in @state.arrivals.lofts() {
    flown = @state.arrivals.numbers_of(loft, bird, limit: @steps_left)
    @spend(1 + flown.size)  // This fails if the limit may have left any out.
    numbers.append(flown)
  }

  numbers
}

fn Search.of_bloodline(edit self, birds: [Ring], version: Version) -> List<Ring> {
  edition = Edition { state: @state, version }
  var related = List<Ring>(), traced = Traced()
  for bird in birds {
    size_before = traced.size
    if trace_back(edition, @bloodline, bird, edit traced).shortest_path is not none {
      related.push(bird)
    }

    @spend(traced.size - size_before)
  }

  related
}

fn Search.spend(edit self, steps: Int) {
  if steps > @steps_left { fail OutOfSteps {} }
  @steps_left -= steps
}

// ## The terms of the claims

pub spec fn are_rising(numbers: [Int], after: Int) -> Bool {
  every later, number in numbers {
    number > after and every earlier in 0..later { numbers[earlier] < number }
  }
}
