// How many fish each study has had. Only `record` and `take_back` can change these.
import time
import server/store
import ./hours { Minute }
import ./pace
import ./plan { Name, Places, Study }
import ./sampling { Standing }
import ./verdict { Verdict }

data Season { taken: Size = 0, skipped: Size = 0 }

pub type Tallies {
  season: store.Table<Name, Season> = store.Table(),

  // Earlier days are kept, so that a clock that's set back can't renew a quota.
  daily: store.Table<(Name, time.Date), Size> = store.Table(),
}

pub Tallies is store.Tables

pub fn Tallies.new() -> Tallies { Tallies {} }

pub spec fn Tallies.taken(self, name: Name) -> Int { @season.row(name)?.taken else 0 }

pub spec fn Tallies.taken_on(self, name: Name, day: time.Date) -> Int {
  @daily.row((name, day)) else 0
}

pub spec fn Tallies.skipped(self, name: Name) -> Int { @season.row(name)?.skipped else 0 }

// Whether a fish of this group counts toward the study's interval on this day.
pub spec fn is_followed(
  studies: Map<Name, Study>,
  name: Name,
  group: Name,
  day: time.Date,
) -> Bool {
  studies.get(name) is some(study)
    and study.groups.has(group)
    and study.first_day.day_number() <= day.day_number() <= study.last_day.day_number()
}

pub fn Tallies.standing(
  self,
  name: Name,
  study: Study,
  day: time.Date,
  minute: Minute,
) -> Standing {
  claim result.name == name
    and result.study == study
    and result.day == day
    and result.minute == minute
  claim result.taken_today == @taken_on(name, day) and result.taken_in_season == @taken(name)
  claim result.skipped == @skipped(name) and result.target == pace.target(study, day)

  season = @season.get(name) else Season {}
  Standing {
    name,
    study,
    day,
    minute,
    target: pace.target(study, day),
    taken_today: @daily.get((name, day)) else 0,
    taken_in_season: season.taken,
    skipped: season.skipped,
  }
}

pub spec fn Tallies.is_due(
  self,
  studies: Map<Name, Study>,
  name: Name,
  group: Name,
  day: time.Date,
  minute: Minute,
) -> Bool {
  studies.get(name) is some(study) and @standing(name, study, day, minute).is_due(group)
}

pub spec fn Tallies.held_places(
  self,
  studies: Map<Name, Study>,
  group: Name,
  day: time.Date,
  minute: Minute,
  tank_places: Places,
) -> Int {
  sampling.held_places(
    studies.map((name, study) => @standing(name, study, day, minute)),
    group,
    tank_places,
  )
}

// Decides on a fish that could safely be diverted.
pub fn Tallies.choose(
  self,
  studies: Map<Name, Study>,
  group: Name,
  day: time.Date,
  minute: Minute,
  room: Places,
  tank_places: Places,
) -> Verdict {
  claim if result is :divert(names) {
    not names.is_empty() and every name: Name {
      names.has(name) == @is_due(studies, name, group, day, minute)
    }
  }

  claim every name: Name {
    if @is_due(studies, name, group, day, minute) and 2 * room > tank_places {
      result.credits(name)
    }
  }

  claim every name, study in studies {
    if result.credits(name) {
      @taken(name) < study.season_quota and @taken_on(name, day) < study.daily_quota
    }
  }

  spec is_wanted = any name: Name { @is_due(studies, name, group, day, minute) }
  claim match result {
    :pass(:not_wanted) => not is_wanted
    :pass(:room_held) =>
      is_wanted and room <= @held_places(studies, group, day, minute, tank_places)
    :pass(_) => false
    :divert(_) => room > @held_places(studies, group, day, minute, tank_places)
  }

  standings = studies.map((name, study) => @standing(name, study, day, minute))
  sampling.choose(standings, group, room, tank_places)
}

// Counts one passage. Each study that follows this group either takes the fish or skips it.
pub fn Tallies.record(
  edit self,
  studies: Map<Name, Study>,
  group: Name,
  day: time.Date,
  verdict: Verdict,
) {
  claim every name: Name {
    @taken(name)
      == (old self).taken(name) + if studies.has(name) and verdict.credits(name) { 1 } else { 0 }
  }

  claim every name: Name, other: time.Date {
    @taken_on(name, other)
      == (old self).taken_on(name, other)
        + if other == day and studies.has(name) and verdict.credits(name) { 1 } else { 0 }
  }

  claim every name: Name {
    @skipped(name)
      == if studies.has(name) and verdict.credits(name) {
        0
      } else {
        (old self).skipped(name) + if is_followed(studies, name, group, day) { 1 } else { 0 }
      }
  }

  for name, study in studies {
    invariant every each: Name, other: time.Date {
      @taken_on(each, other)
        == (old self).taken_on(each, other)
          + if other == day
              and studies.has(each)
              and not _rest.has(each)
              and verdict.credits(each) {
                1
              } else {
                0
              }
    }

    season = @season.get(name) else Season {}
    if verdict.credits(name) {
      @season.put(name, Season { taken: one_more(season.taken), skipped: 0 })
      @daily.put((name, day), one_more(@daily.get((name, day)) else 0))
    } else if study.groups.has(group) and study.is_in_season(day) {
      @season.put(name, Season { ..season, skipped: one_more(season.skipped) })
    }
  }
}

// Takes back one fish that these studies were credited with on this day.
pub fn Tallies.take_back(edit self, names: [Name], day: time.Date) {
  claim @lacks_one_fish_of(old self, names, day)
  claim every name: Name { @skipped(name) == (old self).skipped(name) }

  // As in `record`, a study counts once however often it's named.
  credited = Set.of(names)
  for name in credited {
    invariant every each: Name, other: time.Date {
      @taken_on(each, other)
        == (old self).taken_on(each, other)
          - if other == day and names.has(each) and not _rest.has(each) { 1 } else { 0 }
    }

    season = @season.get(name) else Season {}
    @season.put(name, Season { ..season, taken: one_fewer(season.taken) })
    @daily.put((name, day), one_fewer(@daily.get((name, day)) else 0))
  }
}

// Whether just these studies have lost a fish, one each, from the season and from just this day.
pub spec fn Tallies.lacks_one_fish_of(
  self,
  before: Tallies,
  names: [Name],
  day: time.Date,
) -> Bool {
  (every name: Name {
    @taken(name) == before.taken(name) - if names.has(name) { 1 } else { 0 }
  })
    and every name: Name, other: time.Date {
      @taken_on(name, other)
        == before.taken_on(name, other) - if other == day and names.has(name) { 1 } else { 0 }
    }
}

// Whether this study has one fish fewer than before, for the season and for this day.
pub fn Tallies.has_lost_a_fish(self, before: Tallies, name: Name, day: time.Date) -> Bool {
  (@season.get(name)?.taken else 0) + 1 == before.season.get(name)?.taken
    and (@daily.get((name, day)) else 0) + 1 == before.daily.get((name, day))
}

// Whether every fish that was counted before is still counted.
pub spec fn Tallies.keeps_counts_of(self, before: Tallies) -> Bool {
  every name: Name, day: time.Date {
    @taken(name) >= before.taken(name) and @taken_on(name, day) >= before.taken_on(name, day)
  }
}

fn one_more(count: Size) -> Size { Size.of(count + 1) else panic("no run has 2^56 fish") }

fn one_fewer(count: Size) -> Size { Size.of(count - 1) else panic("a credited fish was counted") }
