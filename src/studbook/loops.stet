// Finds out whether new parents would make a bird its own ancestor.
part of studbook

fn Studbook.would_loop(self, bird: Ring, parents: Parents) -> Bool {
  claim result == (@leads_to(parents.sire, bird) or @leads_to(parents.dam, bird))

  var ruled_out = Set<Ring>()
  @search(parents.sire, bird, edit ruled_out) or @search(parents.dam, bird, edit ruled_out)
}

// Returns whether `target` is `start` or one of its ancestors. `ruled_out` has the birds that were
// searched already, since an inbred bird has far more lines than ancestors.
fn Studbook.search(self, start: Ring?, target: Ring, edit ruled_out: Set<Ring>) -> Bool {
  proved require every bird in ruled_out { not @leads_to(bird, target) }
  claim every bird in ruled_out { not @leads_to(bird, target) }
  claim result == @leads_to(start, target)

  proof leads_through_parents(self, start, target)
  bird = start else return false
  if bird == target { return true }
  if ruled_out.has(bird) { return false }

  Parents { sire, dam } = @parents(bird)

  // allow(may-not-terminate): a saved studbook has no loop, as state.stet proves.
  if @search(sire, target, edit ruled_out) or @search(dam, target, edit ruled_out) { return true }
  ruled_out.add(bird)
  false
}

// ## The terms of the claims

// `target` is `start`, or is its ancestor no more than `steps` generations back.
spec fn Studbook.leads_within(self, start: Ring?, target: Ring, steps: Int) -> Bool {
  decreases max(steps, 0)

  bird = start else return false
  if bird == target { return true }
  if steps <= 0 { return false }
  @leads_within(@recorded_parents(bird).sire, target, steps - 1)
    or @leads_within(@recorded_parents(bird).dam, target, steps - 1)
}

spec fn Studbook.leads_to(self, start: Ring?, target: Ring) -> Bool {
  any steps: Steps { @leads_within(start, target, steps.count) }
}

spec fn Studbook.descends_from(self, bird: Ring, ancestor: Ring) -> Bool {
  @leads_to(@recorded_parents(bird).sire, ancestor)
    or @leads_to(@recorded_parents(bird).dam, ancestor)
}

// No bird is its own ancestor.
pub spec fn Studbook.has_no_loop(self) -> Bool {
  every bird: Ring { not @descends_from(bird, bird) }
}
