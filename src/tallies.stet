// How many fish each study has had. Other modules can add to these only through `record`.
import time
import server/store
import ./plan { Name, Study }
import ./sampling { Standing }
import ./verdict { Verdict }

data Season { taken: Size = 0, skipped: Size = 0 }

pub type Tallies {
  season: store.Table<Name, Season> = store.Table(),

  // Earlier days are kept, so that a clock that's set back can't renew a quota.
  daily: store.Table<(Name, time.Date), Size> = store.Table(),
}

pub Tallies is store.Tables

pub fn Tallies.new() -> Tallies { Tallies {} }

pub fn Tallies.standing(self, name: Name, study: Study, day: time.Date) -> Standing {
  season = @season.get(name) else Season {}
  Standing {
    name,
    study,
    day,
    taken_today: @daily.get((name, day)) else 0,
    taken_in_season: season.taken,
    skipped: season.skipped,
  }
}

pub fn Tallies.standings(self, studies: Map<Name, Study>, day: time.Date) -> List<Standing> {
  studies.map((name, study) => @standing(name, study, day))
}

// Counts one passage. Each study that follows this group either takes the fish or skips it.
pub fn Tallies.record(
  edit self,
  studies: Map<Name, Study>,
  group: Name,
  day: time.Date,
  verdict: Verdict,
) {
  for name, study in studies {
    season = @season.get(name) else Season {}
    if verdict.credits(name) {
      @season.put(name, Season { taken: season.taken + 1, skipped: 0 })
      @daily.put((name, day), (@daily.get((name, day)) else 0) + 1)
    } else if study.groups.has(group) and study.is_in_season(day) {
      @season.put(name, Season { ..season, skipped: season.skipped + 1 })
    }
  }
}
