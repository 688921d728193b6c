// What the station remembers, and how each request changes it.
import server/saved_state
import server/store
import ./tag { Tag }

pub type State { handled_at: store.Table<Tag, Moment> = store.Table() }

pub State is store.Tables

pub const database = saved_state.Database<State>.new()

pub State is saved_state.Stored {
  fn rules(_before: State, _after: State, edit _tx: saved_state.Tx) {}
}

// Records that someone has handled this fish and put it back in the river.
pub fn State.mark_handled(edit self, tag: Tag, now: Moment) {
  // A clock that was set back mustn't shorten the fish's rest.
  @handled_at.put(tag, max(now, @handled_at.get(tag) else now))
}
