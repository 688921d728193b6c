// Decides which studies get a fish that could safely be diverted.
import time
import ./hours { Hours, Minute }
import ./plan { Name, Places, Quota, Study }
import ./verdict { Verdict }

// Where a study stands at one minute of one day.
pub data Standing {
  name: Name,
  study: Study,
  day: time.Date,
  minute: Minute,
  target: Quota,  // how many fish it should have by tonight
  taken_today: Size,
  taken_in_season: Size,
  skipped: Size,  // the fish of its groups that have gone by since it last took one
}

pub fn Standing.shortfall(self) -> Quota {
  // It's the fewest fish that would catch the study up.
  claim @taken_in_season + result >= @target
  claim result == 0 or @taken_in_season + result - 1 < @target

  max(@target - @taken_in_season, 0)
}

// Whether it's within these hours, and they've released at least this many of today's fish.
pub spec fn Standing.has_released(self, hours: Hours, fish: Int) -> Bool {
  opaque
  on_other_days = @taken_in_season - @taken_today
  share = min(max(@target - on_other_days, 0), @study.daily_quota)
  (from, until) = (hours.from.minutes, hours.until.minutes)
  from <= @minute < until and (fish - 1) * (until - from) < share * (@minute - from + 1)
}

// How many more fish the study may have at this minute, by these hours.
pub fn Standing.ready(self, hours: Hours) -> Quota {
  claim result == 0 or @has_released(hours, @taken_today + result)
  claim if @study.is_in_season(@day) {
    not @has_released(hours, @taken_today + result + 1)
  } else {
    result == 0
  }

  // Hours only ever hold a study back.
  claim result <= @shortfall() and (result == 0 or @taken_today + result <= @study.daily_quota)

  if not @study.is_in_season(@day) { return 0 }
  share = (@target - (@taken_in_season - @taken_today)).clamp(0, @study.daily_quota)
  max(hours.released(share, @minute) - @taken_today, 0)
}

// Whether the study is in season, has some of the day's quota left, and is short of its target. If
// it has hours, they must also have released its next fish.
pub spec fn Standing.may_take_more(self) -> Bool {
  @study.first_day.day_number() <= @day.day_number() <= @study.last_day.day_number()
    and @taken_today < @study.daily_quota
    and @taken_in_season < @target
    and if @study.hours is some(hours) { @has_released(hours, @taken_today + 1) } else { true }
}

// Taking a fish doesn't change the day's share, so that fish is still within what's been released.
pub proof fn stays_within_release(before: Standing, after: Standing) {
  require before.may_take_more(), after.study.daily_quota == before.study.daily_quota
  require after.target == before.target, after.minute == before.minute
  require after.taken_today == before.taken_today + 1
  require after.taken_in_season == before.taken_in_season + 1
  claim if before.study.hours is some(hours) {
    hours.from.minutes <= after.minute < hours.until.minutes
      and after.has_released(hours, after.taken_today)
  }
}

// Whether the study may have another fish just now.
fn Standing.is_open(self) -> Bool {
  claim result == @may_take_more()

  if @study.hours is some(hours) { return @ready(hours) > 0 }
  @study.is_in_season(@day) and @taken_today < @study.daily_quota and @shortfall() > 0
}

// Whether the study asked for this group, may take more, and has waited out its interval.
pub spec fn Standing.is_due(self, group: Name) -> Bool {
  @study.groups.has(group) and @may_take_more() and @skipped + 1 >= @study.interval
}

// A study that's due a fish stays due until it gets one.
fn Standing.wants(self, group: Name) -> Bool {
  claim result == @is_due(group)

  @study.groups.has(group) and @is_open() and @skipped >= @study.interval - 1
}

// Compares shortfalls as shares of each study's sample, so that a large study can't always outrank
// a small one.
fn Standing.is_further_behind(self, other: Standing) -> Bool {
  @shortfall() * other.study.season_quota > other.shortfall() * @study.season_quota
}

// Whether this study lacks a greater share of its sample than every study that's due the fish.
pub spec fn Standing.outranks(self, standings: [Standing], group: Name) -> Bool {
  every other in standings {
    if other.is_due(group) {
      other.shortfall() * @study.season_quota < @shortfall() * other.study.season_quota
    }
  }
}

// How many of the tank's places a fish of this group may not have.
pub spec fn held_places(standings: [Standing], group: Name, tank_places: Places) -> Int {
  needier =
    standings.count(standing => standing.may_take_more() and standing.outranks(standings, group))
  min(needier, tank_places / 2)
}

// One fish serves every study that wants it. But a place is held for each open study that's further
// behind than all of those. At most half the tank is held, since their fish may never come.
pub fn choose(standings: [Standing], group: Name, room: Places, tank_places: Places) -> Verdict {
  claim if result is :divert(names) {
    not names.is_empty()
      and (every standing in standings {
        if standing.is_due(group) { names.has(standing.name) }
      })
      and every name in names {
        any standing in standings { standing.name == name and standing.is_due(group) }
      }
  }

  claim every standing in standings {
    if standing.is_due(group) and 2 * room > tank_places { result is :divert(_) }
  }

  spec is_wanted = any standing in standings { standing.is_due(group) }
  claim match result {
    :pass(:not_wanted) => not is_wanted
    :pass(:room_held) => is_wanted and room <= held_places(standings, group, tank_places)
    :pass(_) => false
    :divert(_) => room > held_places(standings, group, tank_places)
  }

  // The study that's furthest behind is never refused a free place.
  claim every neediest in standings {
    if neediest.is_due(group) and room > 0 and result is :pass(_) {
      any other in standings {
        other.shortfall() * neediest.study.season_quota
          > neediest.shortfall() * other.study.season_quota
      }
    }
  }

  takers = standings.filter(standing => standing.wants(group))
  if takers.is_empty() { return :pass(:not_wanted) }

  prove every other in standings {
    takers.all(taker => other.is_further_behind(taker)) == other.outranks(standings, group)
  }

  needier = standings.count(
    other => other.is_open() and takers.all(taker => other.is_further_behind(taker))
  )
  if room <= min(needier, tank_places / 2) { return :pass(:room_held) }
  :divert(takers.map(taker => taker.name))
}
