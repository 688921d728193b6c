// Decides which studies get a fish that could safely be diverted.
import time
import ./plan { Name, Places, Quota, Study }
import ./verdict { Verdict }

// Where a study stands on one day.
pub data Standing {
  name: Name,
  study: Study,
  day: time.Date,
  taken_today: Size,
  taken_in_season: Size,
  skipped: Size,  // the fish of its groups that have gone by since it last took one
}

// How many fish the study should have by the end of the day, at an even pace. It's rounded up, so
// that a small study can start on its first day.
fn target(study: Study, day: time.Date) -> Quota {
  days_so_far = day.day_number() - study.first_day.day_number() + 1
  season_days = study.last_day.day_number() - study.first_day.day_number() + 1
  if days_so_far <= 0 { return 0 }
  if days_so_far >= season_days { return study.season_quota }
  (study.season_quota * days_so_far).ceil_div(season_days)
}

pub fn Standing.shortfall(self) -> Quota { max(target(@study, @day) - @taken_in_season, 0) }

// Whether the study may have another fish today.
fn Standing.is_open(self) -> Bool {
  @study.is_in_season(@day) and @taken_today < @study.daily_quota and @shortfall() > 0
}

// Whether the study asked for this group, is in season, has some of the day's quota left, is behind
// an even pace, and has waited out its interval.
pub spec fn Standing.is_due(self, group: Name) -> Bool {
  days_so_far = @day.day_number() - @study.first_day.day_number() + 1
  season_days = @study.last_day.day_number() - @study.first_day.day_number() + 1
  @study.groups.has(group)
    and 1 <= days_so_far <= season_days
    and @taken_today < @study.daily_quota
    and @taken_in_season * season_days < @study.season_quota * days_so_far
    and @skipped + 1 >= @study.interval
}

// A study that's due a fish stays due until it gets one.
fn Standing.wants(self, group: Name) -> Bool {
  claim result == @is_due(group)

  @study.groups.has(group) and @is_open() and @skipped >= @study.interval - 1
}

// Compares shortfalls as shares of each study's sample, so that a large study can't always outrank
// a small one.
fn Standing.is_further_behind(self, other: Standing) -> Bool {
  @shortfall() * other.study.season_quota > other.shortfall() * @study.season_quota
}

// One fish serves every study that wants it. But a place is held for each open study that's further
// behind than all of those. At most half the tank is held, since their fish may never come.
pub fn choose(standings: [Standing], group: Name, room: Places, tank_places: Places) -> Verdict {
  claim if result is :divert(names) {
    not names.is_empty()
      and (every standing in standings {
        if standing.is_due(group) { names.has(standing.name) }
      })
      and every name in names {
        any standing in standings { standing.name == name and standing.is_due(group) }
      }
  }

  claim every standing in standings {
    if standing.is_due(group) and 2 * room > tank_places { result is :divert(_) }
  }

  takers = standings.filter(standing => standing.wants(group))
  if takers.is_empty() { return :pass(:not_wanted) }

  needier = standings.count(
    other => other.is_open() and takers.all(taker => other.is_further_behind(taker))
  )
  if room <= min(needier, tank_places / 2) { return :pass(:room_held) }
  :divert(takers.map(taker => taker.name))
}
