// Why counting the generations above and below one bird tells whether any line would be too long.
part of studbook

spec fn Studbook.is_longest(self, start: Ring, direction: Direction, steps: Int) -> Bool {
  steps >= 0 and @has_line(start, direction, steps) and not @has_line(start, direction, steps + 1)
}

// The longest line from any of the birds has `count` birds in it.
spec fn Studbook.has_generations(self, birds: [Ring], direction: Direction, count: Int) -> Bool {
  count >= 0
    and (count == 0 or any bird in birds { @has_line(bird, direction, count - 1) })
    and every bird in birds { not @has_line(bird, direction, count) }
}

spec fn Studbook.is_counted_exactly(self, direction: Direction, counted: Map<Ring, Int>) -> Bool {
  every bird, count in counted { @is_longest(bird, direction, count - 1) }
}

proof fn line_can_be_cut(book: Studbook, start: Ring, direction: Direction, long: Int, short: Int) {
  about book.has_line(start, direction, long), book.has_line(start, direction, short)

  decreases max(short, 0)

  claim if short <= long and book.has_line(start, direction, long) {
    book.has_line(start, direction, short)
  }

  if short <= 0 or short > long { return }
  prove every next: Ring {
    if book.has_line(next, direction, long - 1) { book.has_line(next, direction, short - 1) }
  } by {
    line_can_be_cut(book, next, direction, long - 1, short - 1)
  }
}

// A change makes no difference to a bird that doesn't descend from the changed one.
proof fn other_lines_stay(
  book: Studbook,
  changed: Ring,
  parents: Parents,
  start: Ring?,
  steps: Int,
) {
  decreases max(steps, 0)
  require not book.leads_to(start, changed)
  claim book.would_have_line(changed, parents, start, steps)
    == (start is some(bird) and book.has_line(bird, :to_parents, steps))

  bird = start else return
  if steps <= 0 { return }
  leads_through_parents(book, start, changed)
  other_lines_stay(book, changed, parents, book.recorded_parents(bird).sire, steps - 1)
  other_lines_stay(book, changed, parents, book.recorded_parents(bird).dam, steps - 1)
}

// A line has come `behind` steps to `start`. If it goes on further than it could before, then it
// passes the changed bird.
proof fn new_line_is_bounded(
  book: Studbook,
  changed: Ring,
  parents: Parents,
  back: Int,
  forward: Int,
  start: Ring,
  behind: Int,
  ahead: Int,
) {
  decreases max(ahead, 0)
  require behind >= 0, book.has_line(start, :to_children, behind)
  require book.is_measured(changed, parents, back, forward)
  claim if book.would_have_line(changed, parents, start, ahead) {
    book.has_line(start, :to_parents, ahead) or behind + ahead <= back + forward
  }

  if ahead <= 0 { return }
  if start == changed {
    // Behind the new sire, the lines are as they were.
    other_lines_stay(book, changed, parents, parents.sire, ahead - 1)
    other_lines_stay(book, changed, parents, parents.dam, ahead - 1)  // And behind the new dam.
    return
  }

  if book.recorded_parents(start).sire is some(sire) {
    new_line_is_bounded(book, changed, parents, back, forward, sire, behind + 1, ahead - 1)
  }

  if book.recorded_parents(start).dam is some(dam) {
    new_line_is_bounded(book, changed, parents, back, forward, dam, behind + 1, ahead - 1)
  }
}

// A descendant's line goes on through the changed bird. With no loop, it meets that bird only once.
proof fn new_line_extends(
  book: Studbook,
  changed: Ring,
  parents: Parents,
  start: Ring,
  behind: Int,
) {
  decreases max(behind, 0)
  require book.has_no_loop(), behind >= 0
  claim if book.leads_to(start, changed)
      and book.has_line(start, :to_children, behind)
      and book.would_have_line(changed, parents, start, 251 - behind) {
    book.would_have_long_line(changed, parents)
  }

  if behind == 0 or not book.leads_to(start, changed) { return }
  if not book.would_have_line(changed, parents, start, 251 - behind) { return }
  prove every child: Ring {
    if book.is_step(start, :to_children, child) and book.has_line(child, :to_children, behind - 1) {
      book.would_have_long_line(changed, parents)
    }
  } by {
    leads_through_parents(book, child, changed)
    new_line_extends(book, changed, parents, child, behind - 1)
  }
}

// With these parents, the bird's longest lines would go `back` and `forward` by so many steps.
spec fn Studbook.is_measured(self, bird: Ring, parents: Parents, back: Int, forward: Int) -> Bool {
  not @leads_to(parents.sire, bird)
    and not @leads_to(parents.dam, bird)
    and back >= 0
    and (back == 0 or any parent: Ring {
      parents.has(parent) and @has_line(parent, :to_parents, back - 1)
    })
    and (every parent: Ring {
      if parents.has(parent) { not @has_line(parent, :to_parents, back) }
    })
    and @is_longest(bird, :to_children, forward)
}

proof fn long_line_passes_the_bird(
  book: Studbook,
  changed: Ring,
  parents: Parents,
  back: Int,
  forward: Int,
) {
  require book.is_measured(changed, parents, back, forward)
  claim if book.has_no_loop() and book.has_no_long_line() {
    (back + forward > 250) == book.would_have_long_line(changed, parents)
  }

  if not book.has_no_loop() or not book.has_no_long_line() { return }
  if back + forward > 250 {
    leads_through_parents(book, changed, changed)
    other_lines_stay(book, changed, parents, parents.sire, 250 - forward)
    other_lines_stay(book, changed, parents, parents.dam, 250 - forward)
    new_line_extends(book, changed, parents, changed, forward)
  } else {
    prove every bird: Ring { not book.would_have_line(changed, parents, bird, 251) } by {
      new_line_is_bounded(book, changed, parents, back, forward, bird, 0, 251)
    }
  }
}

// ## Once the pedigree is saved, the lines are those that it would have had

spec fn is_changed_to(before: Studbook, after: Studbook, changed: Ring, parents: Parents) -> Bool {
  every bird: Ring {
    after.recorded_parents(bird)
      == if bird == changed { parents } else { before.recorded_parents(bird) }
  }
}

proof fn line_is_as_foreseen(
  before: Studbook,
  after: Studbook,
  changed: Ring,
  parents: Parents,
  start: Ring?,
  steps: Int,
) {
  decreases max(steps, 0)
  require is_changed_to(before, after, changed, parents)
  claim before.would_have_line(changed, parents, start, steps)
    == (start is some(bird) and after.has_line(bird, :to_parents, steps))

  bird = start else return
  if steps <= 0 { return }
  line_is_as_foreseen(before, after, changed, parents, after.recorded_parents(bird).sire, steps - 1)
  line_is_as_foreseen(before, after, changed, parents, after.recorded_parents(bird).dam, steps - 1)
}

proof fn lines_are_as_foreseen(before: Studbook, after: Studbook, changed: Ring, parents: Parents) {
  require is_changed_to(before, after, changed, parents)
  claim if not before.would_have_long_line(changed, parents) { after.has_no_long_line() }

  prove every bird: Ring {
    if after.has_line(bird, :to_parents, 251) {
      before.would_have_line(changed, parents, bird, 251)
    }
  } by {
    line_is_as_foreseen(before, after, changed, parents, bird, 251)
  }
}
