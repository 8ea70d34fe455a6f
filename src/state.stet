// All that the broker saves.
import server/saved_state
import server/store
import ./arrivals { Arrivals }
import ./studbook { Studbook }

pub type State { pub studbook: Studbook = Studbook(), pub arrivals: Arrivals = Arrivals() }

pub State is store.Tables

pub const database = saved_state.Database<State>.new()

pub State is saved_state.Stored {
  fn rules(before: State, after: State, edit _tx: saved_state.Tx) {
    // Every change to the store has to prove that it makes no bird its own ancestor.
    proved require if before.studbook.has_no_loop() { after.studbook.has_no_loop() }
  }
}

pub proof fn new_state_has_no_loop() { claim State {}.studbook.has_no_loop() }
