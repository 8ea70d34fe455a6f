// Why a rename keeps every line of descent, and makes no loop and no long line.
//
// It first gives the new ring the old one's parents, which is checked as any new pedigree is. The
// two rings are then twins, so it makes no difference to a line which of them a child names.
part of studbook

// In `twins`, the two rings have the same parents. `after` has only the new one.
spec fn drops_twin(twins: Studbook, after: Studbook, old_ring: Ring, new_ring: Ring) -> Bool {
  old_ring != new_ring
    and twins.recorded_parents(old_ring) == twins.recorded_parents(new_ring)
    and every bird: Ring {
      after.recorded_parents(bird)
        == if bird == old_ring {
          Parents {}
        } else {
          twins.recorded_parents(bird).renamed(old_ring, new_ring)
        }
    }
}

proof fn twins_have_every_line(
  twins: Studbook,
  after: Studbook,
  old_ring: Ring,
  new_ring: Ring,
  start: Ring,
  steps: Int,
) {
  decreases max(steps, 0)
  require drops_twin(twins, after, old_ring, new_ring)
  claim if after.has_line(start, :to_parents, steps) { twins.has_line(start, :to_parents, steps) }

  if steps <= 0 { return }
  prove twins.has_line(old_ring, :to_parents, steps - 1)
    == twins.has_line(new_ring, :to_parents, steps - 1)
  if after.recorded_parents(start).sire is some(sire) {
    twins_have_every_line(twins, after, old_ring, new_ring, sire, steps - 1)
  }

  if after.recorded_parents(start).dam is some(dam) {
    twins_have_every_line(twins, after, old_ring, new_ring, dam, steps - 1)
  }
}

proof fn twins_have_every_ancestor(
  twins: Studbook,
  after: Studbook,
  old_ring: Ring,
  new_ring: Ring,
  start: Ring?,
  target: Ring,
  steps: Int,
) {
  decreases max(steps, 0)
  require drops_twin(twins, after, old_ring, new_ring)
  claim if after.leads_within(renamed(start, old_ring, new_ring), target, steps) {
    twins.leads_to(start, target) or (target == new_ring and twins.leads_to(start, old_ring))
  }

  bird = start else return
  leads_through_parents(twins, start, target)
  if steps <= 0 { return }

  Parents { sire, dam } = twins.recorded_parents(bird)
  twins_have_every_ancestor(twins, after, old_ring, new_ring, sire, target, steps - 1)
  twins_have_every_ancestor(twins, after, old_ring, new_ring, dam, target, steps - 1)
}

proof fn twin_leaves_no_loop(
  twins: Studbook,
  after: Studbook,
  old_ring: Ring,
  new_ring: Ring,
  bird: Ring,
) {
  require drops_twin(twins, after, old_ring, new_ring), twins.has_no_loop()
  claim not after.descends_from(bird, bird)

  Parents { sire, dam } = twins.recorded_parents(bird)
  prove every steps: Steps {
    not after.leads_within(after.recorded_parents(bird).sire, bird, steps.count)
      and not after.leads_within(after.recorded_parents(bird).dam, bird, steps.count)
  } by {
    twins_have_every_ancestor(twins, after, old_ring, new_ring, sire, bird, steps.count)
    twins_have_every_ancestor(twins, after, old_ring, new_ring, dam, bird, steps.count)
  }
}

proof fn dropping_a_twin_keeps_it_sound(
  twins: Studbook,
  after: Studbook,
  old_ring: Ring,
  new_ring: Ring,
) {
  require drops_twin(twins, after, old_ring, new_ring)
  claim if twins.has_no_loop() { after.has_no_loop() }
  claim if twins.has_no_long_line() { after.has_no_long_line() }

  prove every bird: Ring {
    if after.has_line(bird, :to_parents, 251) { twins.has_line(bird, :to_parents, 251) }
  } by {
    twins_have_every_line(twins, after, old_ring, new_ring, bird, 251)
  }

  if not twins.has_no_loop() { return }
  prove every bird: Ring { not after.descends_from(bird, bird) } by {
    twin_leaves_no_loop(twins, after, old_ring, new_ring, bird)
  }
}

proof fn line_is_renamed(
  before: Studbook,
  after: Studbook,
  old_ring: Ring,
  new_ring: Ring,
  start: Ring?,
  sides: [Side],
) {
  decreases sides.size
  require after.is_renamed_from(before, old_ring, new_ring)
  claim if before.ancestor_by(start, sides) is some(ancestor) {
    after.ancestor_by(renamed(start, old_ring, new_ring), sides)
      == renamed(ancestor, old_ring, new_ring)
  }

  bird = start else return
  side = sides.first() else return
  line_is_renamed(
    before,
    after,
    old_ring,
    new_ring,
    before.recorded_parents(bird).on(side),
    sides[1..],
  )
}

proof fn lines_are_renamed(before: Studbook, after: Studbook, old_ring: Ring, new_ring: Ring) {
  require after.is_renamed_from(before, old_ring, new_ring)
  claim after.keeps_lines_of(before, old_ring, new_ring)

  prove every bird: Ring, sides: List<Side> {
    if before.ancestor_by(bird, sides) is some(ancestor) {
      after.ancestor_by(renamed(bird, old_ring, new_ring), sides)
        == renamed(ancestor, old_ring, new_ring)
    }
  } by {
    line_is_renamed(before, after, old_ring, new_ring, bird, sides)
  }
}
