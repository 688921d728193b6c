// What the station remembers. The parts say how each request changes it.
part state/passages, state/reads, state/reports, state/rules

import time
import server/saved_state
import server/store
import ./pace
import ./plan { Celsius, Name, Places, Plan, Station, max_gap_seconds }
import ./sampling
import ./tag { Tag }
import ./tallies { Tallies, is_followed }
import ./verdict { Reason, Verdict }

pub type State {
  // Each fish's latest passage.
  passages: store.Table<Tag, Passage, store.InMemory, PassageIndexes> = store.Table(),

  // The fish that were diverted and haven't been reported yet, with the studies that they're for.
  pub readonly tank: store.Table<Tag, List<Name>> = store.Table(),

  // The day on which each of those was credited. A fish that an older build listed has none.
  credited_on: store.Table<Tag, time.Date> = store.Table(),
  handled_at: store.Table<Tag, Moment> = store.Table(),
  pub readonly tallies: Tallies = Tallies(),
}

pub State is store.Tables

pub fn State.new() -> State { State {} }

pub const database = saved_state.Database<State>.new()
