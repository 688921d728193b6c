// How many fish each study has had. Other modules can add to these only through `record`.
import time
import server/store
import ./plan { Name, Study }
import ./sampling { Standing }

pub type Tallies {
  season: store.Table<Name, Size> = store.Table(),

  // Earlier days are kept, so that a clock that's set back can't renew a quota.
  daily: store.Table<(Name, time.Date), Size> = store.Table(),
}

pub Tallies is store.Tables

pub fn Tallies.new() -> Tallies { Tallies {} }

pub fn Tallies.standing(self, name: Name, study: Study, day: time.Date) -> Standing {
  Standing {
    name,
    study,
    day,
    taken_today: @daily.get((name, day)) else 0,
    taken_in_season: @season.get(name) else 0,
  }
}

// Credits each of these studies with one fish.
pub fn Tallies.record(edit self, credited: [Name], day: time.Date) {
  for name in credited {
    @season.put(name, (@season.get(name) else 0) + 1)
    @daily.put((name, day), (@daily.get((name, day)) else 0) + 1)
  }
}
