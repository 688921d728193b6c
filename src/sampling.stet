// Decides which studies get a fish that could safely be diverted.
import time
import ./plan { Name, Study }
import ./verdict { Verdict }

// Where a study stands on one day.
pub data Standing {
  name: Name,
  study: Study,
  day: time.Date,
  taken_today: Size,
  taken_in_season: Size,
}

// Whether the study may have another fish today.
fn Standing.is_open(self) -> Bool {
  @study.is_in_season(@day)
    and @taken_today < @study.daily_quota
    and @taken_in_season < @study.season_quota
}

fn Standing.wants(self, group: Name) -> Bool { @study.groups.has(group) and @is_open() }

// One fish serves every study that wants it.
pub fn choose(standings: [Standing], group: Name) -> Verdict {
  takers = standings.filter(standing => standing.wants(group))
  if takers.is_empty() { return :pass(:not_wanted) }
  :divert(takers.map(taker => taker.name))
}
