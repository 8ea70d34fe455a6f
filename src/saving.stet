// Saves a request's change, so that the request gets a true reply even if memory runs out.
import error
import tasks
import server/rules
import server/slots
import ./names { Name, Ring }
import ./refusal { Refusal }
import ./state { State, database }
import ./studbook { Pedigree }

// A rename holds each of the bird's young in memory until it's saved. A larger one runs alone.
const max_young_at_once = 10_000

// The change has a task of its own, since a task that runs out of memory is ended.
pub fn save<T: Copy + Owned, E: Copy + Owned>(change: concurrent fn(edit State) -> T fails E) -> T {
  tasks.isolated(() => {
    database.change(rules.no_caller(), (state, _) => change(edit state))
  }) catch tasks.StopReport(report) {
    cause: error.Cause = if report.reason is :memory { :no_memory } else { :unknown }
    fail error.outcome_unknown("the change was stopped", cause, :store)
  }
}

pub fn save_rename(loft: Name, old_ring: Ring, new_ring: Ring) {
  queue_by_family_size(old_ring, () => {
    refuse_if_out_of_memory(old_ring, () => {
      save(state => state.studbook.rename(loft, old_ring, new_ring))
    })
  })
}

// Runs a rename of this bird once there's room for its young beside those of other renames.
fn queue_by_family_size(bird: Ring, rename: fn() fails Refusal | error.Error) {
  young = database.state().studbook.child_count(bird)
  slots.run_when_free_by_size("renames", young, max_young_at_once, forever, rename)
    else fail error.stopped("the rename was canceled")
}

// Runs a rename of this bird. If memory runs out, it's refused, but only if it surely wasn't saved.
fn refuse_if_out_of_memory(bird: Ring, rename: fn() fails Refusal | error.Error) {
  pedigree = database.state().studbook.pedigree(bird)
  rename() catch error.Error(failure) {
    if failure.cause is :no_memory and (failure.had_no_effect() or still_has(bird, pedigree)) {
      fail Refusal.no_memory
    }

    fail failure
  }
}

// This reads in a change, since that comes after any that's still on its way to the disk. A
// pedigree that was renamed and then published again differs in its `last_change`.
fn still_has(bird: Ring, pedigree: Pedigree?) -> Bool {
  pedigree is not none and save(state => state.studbook.pedigree(bird)) == pedigree
}
