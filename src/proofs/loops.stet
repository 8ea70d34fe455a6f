// Why a pedigree that passes the search can't make any bird its own ancestor.
part of studbook

proof fn leads_through_parents(book: Studbook, start: Ring?, target: Ring) {
  claim book.leads_to(start, target)
    == (start is some(bird) and (bird == target or book.descends_from(bird, target)))
}

proof fn lines_join(book: Studbook, start: Ring?, middle: Ring, target: Ring, steps: Int) {
  decreases max(steps, 0)
  require book.leads_to(middle, target)
  claim if book.leads_within(start, middle, steps) { book.leads_to(start, target) }

  bird = start else return
  if steps <= 0 { return }
  lines_join(book, book.recorded_parents(bird).sire, middle, target, steps - 1)
  lines_join(book, book.recorded_parents(bird).dam, middle, target, steps - 1)
}

// Only the parents of `changed` differ, and neither of its new ones led to it.
spec fn is_safe_change(before: Studbook, after: Studbook, changed: Ring) -> Bool {
  not before.leads_to(after.recorded_parents(changed).sire, changed)
    and not before.leads_to(after.recorded_parents(changed).dam, changed)
    and every bird: Ring {
      bird == changed or after.recorded_parents(bird) == before.recorded_parents(bird)
    }
}

// A new line goes on from the changed bird's new parents, so it can't end at a bird that led to the
// changed one. And it has to start at such a bird.
proof fn new_lines_pass_the_change(
  before: Studbook,
  after: Studbook,
  changed: Ring,
  start: Ring?,
  target: Ring,
  steps: Int,
) {
  decreases max(steps, 0)
  require is_safe_change(before, after, changed)
  claim if after.leads_within(start, target, steps) and not before.leads_to(start, target) {
    before.leads_to(start, changed) and not before.leads_to(target, changed)
  }

  bird = start else return
  leads_through_parents(before, start, target)
  if steps <= 0 { return }

  Parents { sire, dam } = after.recorded_parents(bird)
  new_lines_pass_the_change(before, after, changed, sire, target, steps - 1)
  new_lines_pass_the_change(before, after, changed, dam, target, steps - 1)
  if bird == changed and before.leads_to(target, changed) {
    prove every more: Steps {
      not before.leads_within(sire, target, more.count)
        and not before.leads_within(dam, target, more.count)
    } by {
      // Either parent, if it led to the target, would lead on to the changed bird.
      lines_join(before, sire, target, changed, more.count)
      lines_join(before, dam, target, changed, more.count)
    }
  }
}

proof fn bird_gains_no_loop(before: Studbook, after: Studbook, changed: Ring, bird: Ring) {
  require is_safe_change(before, after, changed)
  claim if after.descends_from(bird, bird) { before.descends_from(bird, bird) }

  if before.descends_from(bird, bird) { return }
  Parents { sire, dam } = after.recorded_parents(bird)
  prove every steps: Steps {
    not after.leads_within(sire, bird, steps.count)
      and not after.leads_within(dam, bird, steps.count)
  } by {
    new_lines_pass_the_change(before, after, changed, sire, bird, steps.count)
    new_lines_pass_the_change(before, after, changed, dam, bird, steps.count)
  }
}

proof fn no_loop_is_added(before: Studbook, after: Studbook, changed: Ring) {
  require is_safe_change(before, after, changed)
  claim if before.has_no_loop() { after.has_no_loop() }

  prove every bird: Ring {
    if after.descends_from(bird, bird) { before.descends_from(bird, bird) }
  } by {
    bird_gains_no_loop(before, after, changed, bird)
  }
}
