// Why a change that alters no parents, such as assigning a pedigree or forgetting some history,
// makes no loop and no long line.
part of studbook

proof fn same_parents_lead_alike(
  before: Studbook,
  after: Studbook,
  start: Ring?,
  target: Ring,
  steps: Int,
) {
  decreases max(steps, 0)
  require after.keeps_parents_of(before)
  claim after.leads_within(start, target, steps) == before.leads_within(start, target, steps)
}

proof fn same_parents_have_same_lines(before: Studbook, after: Studbook, steps: Int) {
  decreases max(steps, 0)
  require after.keeps_parents_of(before)
  claim every bird: Ring {
    after.has_line(bird, :to_parents, steps) == before.has_line(bird, :to_parents, steps)
  }

  if steps > 0 { same_parents_have_same_lines(before, after, steps - 1) }
}

proof fn same_parents_keep_it_sound(before: Studbook, after: Studbook) {
  require after.keeps_parents_of(before)
  claim if before.has_no_loop() { after.has_no_loop() }
  claim if before.has_no_long_line() { after.has_no_long_line() }

  same_parents_have_same_lines(before, after, 251)
  prove every bird: Ring {
    if after.descends_from(bird, bird) { before.descends_from(bird, bird) }
  } by {
    same_parents_have_same_ancestors(before, after, after.recorded_parents(bird).sire, bird)

    // A loop could as well run through the dam.
    same_parents_have_same_ancestors(before, after, after.recorded_parents(bird).dam, bird)
  }
}

proof fn same_parents_have_same_ancestors(
  before: Studbook,
  after: Studbook,
  start: Ring?,
  target: Ring,
) {
  require after.keeps_parents_of(before)
  claim after.leads_to(start, target) == before.leads_to(start, target)

  prove every steps: Steps {
    after.leads_within(start, target, steps.count)
      == before.leads_within(start, target, steps.count)
  } by {
    same_parents_lead_alike(before, after, start, target, steps.count)
  }
}
