// What's saved on disk.
import server/saved_state
import server/store
import ./supply { Supply }

pub type State { pub supply: Supply = Supply() }

pub State is store.Tables

pub State is saved_state.Stored {
  // Supply keeps its own rules.
  fn rules(_before: State, _after: State, edit _tx: saved_state.Tx) {}
}

pub const database = saved_state.Database<State>.new()
