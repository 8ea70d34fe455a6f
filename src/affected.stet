// Finds the arrivals whose notices may differ between two versions, so that a follower needn't
// compare a whole season's for each new pedigree.
import ./descent { Bloodline, Traced, trace_back }
import ./edition { Edition }
import ./names { Ring }
import ./state { State, Version }

pub type OutOfSteps {}

// A step is about one row read. The search fails once it has used up `steps_left`.
pub data Search {
  state: read State,
  bloodline: read Bloodline,
  earlier: Version,
  later: Version,
  steps_left: Int,
}

// Returns the first `limit` of those above number `after`, in order. It leaves out the arrivals
// that came after the earlier version.
pub fn Search.arrivals(edit self, after: Int, limit: Size) -> List<Int> {
  @spend(@later.arrival_changes - @earlier.arrival_changes)
  mended = @state.former_arrivals.changed_keys(@earlier.arrival_changes, @later.arrival_changes)
  var last = Int(@earlier.arrivals)
  var numbers = lowest(mended.filter(number => after < number <= last), limit)

  for bird in @birds() {
    if numbers.get(limit - 1) is some(highest) { last = highest }
    flown = @state.arrivals.numbers_of(bird, after, last, limit)
    @spend(1 + flown.size)
    if not flown.is_empty() { numbers = lowest(numbers + flown, limit) }
  }

  numbers
}

// The birds whose paths to the bloodline may differ.
//
// The studbook knows only today's children. So this starts from every bird whose pedigree has
// changed until today, which includes any that has left a family since the later version.
fn Search.birds(edit self) -> Set<Ring> {
  if @earlier.pedigree_changes == @later.pedigree_changes { return Set() }

  today = @state.former_parents.revision()
  @spend(today - @earlier.pedigree_changes)
  changed = @state.former_parents.changed_keys(@earlier.pedigree_changes, today)
    .filter(bird => @has_flown_or_bred(bird))

  var found = Set<Ring>()
  var waiting = @of_bloodline(changed, @earlier) + @of_bloodline(changed, @later)
  while waiting.pop() is some(bird) {
    @spend(1)

    // A path ends at a founder, whatever his own pedigree is.
    if not @bloodline.has_founder(bird) and found.add(bird) {
      waiting.append(@state.studbook.children(bird))
    }
  }

  found
}

// Most new pedigrees are of birds that have done neither, and so needn't be traced.
fn Search.has_flown_or_bred(self, bird: Ring) -> Bool {
  @state.studbook.has_children(bird)
    or not @state.arrivals.numbers_of(bird, 0, @earlier.arrivals, 1).is_empty()
}

fn Search.of_bloodline(edit self, birds: [Ring], version: Version) -> List<Ring> {
  book = Edition { state: @state, version }
  var related = List<Ring>(), traced = Traced()
  for bird in birds {
    size_before = traced.size
    if trace_back(book, @bloodline, bird, edit traced).shortest_path is not none {
      related.push(bird)
    }

    @spend(traced.size - size_before)
  }

  related
}

fn Search.spend(edit self, steps: Int) {
  if steps > @steps_left { fail OutOfSteps {} }
  @steps_left -= steps
}

fn lowest(take numbers: List<Int>, limit: Size) -> List<Int> {
  numbers.sort()
  numbers.dedup()
  numbers.truncate(limit)
  numbers
}
