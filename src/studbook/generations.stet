// Counts the generations above and below a bird, so that no change makes a line too long.
part of studbook

// The most steps from child to parent in any one line. The sport is about 200 years old, and a
// generation takes a year. This bounds every recursion over ancestors, and the size of a share.
pub const max_generations = 250

type Direction = to_parents | to_children

// How many steps the longest line through `bird` would have, if these were its parents. They
// mustn't make a loop.
fn Studbook.longest_line(self, bird: Ring, parents: Parents) -> Int {
  proved require not @leads_to(parents.sire, bird), not @leads_to(parents.dam, bird)
  claim if @has_no_loop() and @has_no_long_line() {
    (result > 250) == @would_have_long_line(bird, parents)
  }

  var above = Map<Ring, Int>(), below = Map<Ring, Int>()
  back = @generations(parents.known(), :to_parents, edit above)
  forward = @generations(@relatives(bird, :to_children), :to_children, edit below)
  proof long_line_passes_the_bird(self, bird, parents, back, forward)
  back + forward
}

// How many generations there are from `birds` on, including their own.
fn Studbook.generations(
  self,
  birds: [Ring],
  direction: Direction,
  edit counted: Map<Ring, Int>,
) -> Int {
  proved require @is_counted_exactly(direction, counted)
  claim @is_counted_exactly(direction, counted)
  claim @has_generations(birds, direction, result)

  var most = 0
  for bird in birds {
    invariant @is_counted_exactly(direction, counted)

    if not counted.has(bird) {
      // allow(may-not-terminate): a saved studbook has no loop, as state.stet proves.
      further = @generations(@relatives(bird, direction), direction, edit counted)
      prove @is_longest(bird, direction, further)
      counted[bird] = further + 1
    }

    most = max(most, counted[bird])
  }

  most
}

fn Studbook.relatives(self, bird: Ring, direction: Direction) -> List<Ring> {
  claim every other: Ring { result.has(other) == @is_step(bird, direction, other) }

  match direction {
    :to_parents => @parents(bird).known()
    :to_children => @pedigrees.all_with_key(it => it.parent, bird).keys()
  }
}

// ## The terms of the claims

spec fn Studbook.is_step(self, start: Ring, direction: Direction, next: Ring) -> Bool {
  match direction {
    :to_parents => @recorded_parents(start).has(next)
    :to_children => @recorded_parents(next).has(start)
  }
}

// Some line goes on from `start` for this many steps.
spec fn Studbook.has_line(self, start: Ring, direction: Direction, steps: Int) -> Bool {
  decreases max(steps, 0)

  if steps <= 0 { return true }
  any next: Ring {
    @is_step(start, direction, next) and @has_line(next, direction, steps - 1)
  }
}

// No line goes back over 250 generations.
pub spec fn Studbook.has_no_long_line(self) -> Bool {
  every bird: Ring { not @has_line(bird, :to_parents, 251) }
}

// Some line would go back from `start` for this many steps, if `changed` had these parents.
spec fn Studbook.would_have_line(
  self,
  changed: Ring,
  parents: Parents,
  start: Ring?,
  steps: Int,
) -> Bool {
  decreases max(steps, 0)

  bird = start else return false
  if steps <= 0 { return true }
  Parents { sire, dam } = if bird == changed { parents } else { @recorded_parents(bird) }
  @would_have_line(changed, parents, sire, steps - 1)
    or @would_have_line(changed, parents, dam, steps - 1)
}

spec fn Studbook.would_have_long_line(self, changed: Ring, parents: Parents) -> Bool {
  any bird: Ring { @would_have_line(changed, parents, bird, 251) }
}
