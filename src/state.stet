// All that the broker saves.
import server/saved_state
import server/store
import ./arrivals { Arrivals }
import ./names { Ring }
import ./studbook { Studbook }

pub type State { pub studbook: Studbook = Studbook(), pub arrivals: Arrivals = Arrivals() }

pub State is store.Tables

pub const database = saved_state.Database<State>.new()

pub State is saved_state.Stored {
  fn rules(before: State, after: State, edit _tx: saved_state.Tx) {
    // Every change to the store has to prove that it makes no bird its own ancestor.
    proved require if before.studbook.has_no_loop() { after.studbook.has_no_loop() }

    // It may not remove a pedigree, except by one whole rename. If it gives one to another loft, it
    // may change no parents.
    proved require after.studbook.keeps_owners_of(before.studbook)
      or after.studbook.keeps_parents_of(before.studbook)
      or any old_ring: Ring, new_ring: Ring {
        after.studbook.is_renamed_from(before.studbook, old_ring, new_ring)
      }

    // Nor may it lose an arrival, change its loft, bird or release, or count one twice.
    proved require after.arrivals.keeps_clockings_of(before.arrivals)
    proved require if before.arrivals.is_valid() { after.arrivals.is_valid() }

    // It may not rewrite the past, which followers' lists are worked out from.
    proved require if before.studbook.has_valid_history() {
      after.studbook.keeps_past_of(before.studbook)
    }

    proved require if before.arrivals.has_valid_history() {
      after.arrivals.keeps_past_of(before.arrivals)
    }

    // It has to keep the limits too. The quota of pedigrees is claimed by Studbook's methods.
    proved require if before.studbook.has_no_loop() and before.studbook.has_no_long_line() {
      after.studbook.has_no_long_line()
    }

    proved require if before.arrivals.is_valid() and before.arrivals.is_within(1_000_000) {
      after.arrivals.is_within(1_000_000)
    }
  }
}

// A point in the state's past, by how many of each kind of write there had been.
pub data Version { arrivals: Size, arrival_changes: Size, pedigree_changes: Size }

pub fn Version.includes(self, other: Version) -> Bool {
  @arrivals >= other.arrivals
    and @arrival_changes >= other.arrival_changes
    and @pedigree_changes >= other.pedigree_changes
}

// The latest version that both include.
pub fn Version.common_with(self, other: Version) -> Version {
  Version {
    arrivals: min(@arrivals, other.arrivals),
    arrival_changes: min(@arrival_changes, other.arrival_changes),
    pedigree_changes: min(@pedigree_changes, other.pedigree_changes),
  }
}

pub fn State.version(self) -> Version {
  Version {
    arrivals: @arrivals.latest,
    arrival_changes: @arrivals.history.revision(),
    pedigree_changes: @studbook.history.revision(),
  }
}

pub fn State.remembers_before(self, version: Version) -> Bool {
  @arrivals.history.oldest_revision() < version.arrival_changes
    or @studbook.history.oldest_revision() < version.pedigree_changes
}

pub fn State.forget_some_before(edit self, version: Version) {
  @arrivals.forget_some_before(version.arrival_changes)
  @studbook.forget_some_before(version.pedigree_changes)
}

pub proof fn new_state_has_no_loop() { claim State {}.studbook.has_no_loop() }

pub proof fn new_state_has_valid_arrivals() { claim State {}.arrivals.is_valid() }

pub proof fn new_state_has_valid_history() {
  claim State {}.studbook.has_valid_history() and State {}.arrivals.has_valid_history()
}

pub proof fn new_state_is_within_limits() {
  claim State {}.studbook.has_no_long_line()
  claim State {}.arrivals.is_within(1_000_000)
}
