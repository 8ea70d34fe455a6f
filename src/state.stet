// All that the broker saves.
import server/saved_state
import server/store
import ./arrivals { Arrivals }
import ./studbook { Studbook }

pub type State { pub studbook: Studbook = Studbook(), pub arrivals: Arrivals = Arrivals() }

pub State is store.Tables

pub const database = saved_state.Database<State>.new()

pub State is saved_state.Stored {
  fn rules(before: State, after: State, edit _tx: saved_state.Tx) {
    // Every change to the store has to prove that it makes no bird its own ancestor.
    proved require if before.studbook.has_no_loop() { after.studbook.has_no_loop() }

    // Nor may it lose or alter an arrival, count one twice, or take a loft past its quota of them.
    proved require after.arrivals.keeps_all_of(before.arrivals)
    proved require if before.has_valid_arrivals() { after.has_valid_arrivals() }
  }
}

spec fn State.has_valid_arrivals(self) -> Bool {
  @arrivals.is_valid() and @arrivals.is_within(1_000_000)
}

pub proof fn new_state_has_no_loop() { claim State {}.studbook.has_no_loop() }

pub proof fn new_state_has_valid_arrivals() { claim State {}.has_valid_arrivals() }
