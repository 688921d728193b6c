// The operator's plan: the station's limits, the release groups, and what each study wants.
import json { Json }
import settings
import time
import ./hours { Hours, Minute }
import ./tag { Tag, parse_tag }

// These keep every reply within one datagram.
pub const max_studies = 100
pub const max_name_size = 32

pub const max_gap_seconds = 3_600

// Dates only cover the years 0 to 9999. These are the numbers of their first and last days.
pub const earliest_day = -719_528
pub const latest_day = 2_932_896

pub type Name = Text where is_name(it), "must be 1 to 32 lower-case letters, digits or hyphens"
pub type Quota = Int where 0 <= it <= 1_000_000
pub type Interval = Int where 1 <= it <= 1_000_000
pub type Places = Int where 0 <= it <= 1_000_000
pub type Percent = Int where 0 <= it <= 100
pub type Celsius = Decimal(4)

// A higher limit was probably meant as Fahrenheit.
type WaterLimit = Celsius where it <= 30, "must be at most 30 degrees Celsius"

type RestHours = Int where 1 <= it <= 24 * 366
type GapSeconds = Int where 1 <= it <= max_gap_seconds
type OffsetMinutes = Int where -12 * 60 <= it <= 14 * 60

fn is_name(text: Str) -> Bool {
  1 <= text.size <= max_name_size and text.bytes.all(c => c is 'a'..='z' | '0'..='9' | '-')
}

pub data Station {
  tank_places: Places,
  max_water_celsius: WaterLimit,    // Anything above this is too warm.
  rest_hours: RestHours,            // how long a fish is left alone after it's handled
  passage_gap_seconds: GapSeconds,  // the longest silence between two reads of one passage
  utc_offset_minutes: OffsetMinutes,
}

// How much of the run should have passed by the end of a day.
pub data Point { day: time.Date, percent: Percent }

type Timing = List<Point>
  where it.size <= 366, "timing can have at most 366 points",
    every i in 1..it.size { it[i - 1].day < it[i].day },
    "each day in timing must be later than the one before",
    every i in 1..it.size { it[i - 1].percent <= it[i].percent },
    "a percent in timing can't go down"

// Both days are part of the study's season.
pub data Study {
  groups: List<Name>,
  first_day: time.Date,
  last_day: time.Date,
  season_quota: Quota,
  daily_quota: Quota,
  interval: Interval,    // With 5, it takes at most every fifth fish of its groups.
  timing: Timing = [],   // With no points, the pace is even.
  hours: Hours? = none,  // With none, it takes each day's fish as soon as they come.
}
  where first_day <= last_day, "first_day can't be after last_day",
    every point in timing { first_day <= point.day <= last_day },
    "timing's days must be in the season",
    every point in timing { point.day != last_day or point.percent == 100 },
    "timing must be 100 on last_day"

pub data Plan { station: Station, studies: Map<Name, Study>, group_by_tag: Map<Tag, Name> }

data PlanFile is Json { station: Station, groups: Map<Name, List<Text>>, studies: Map<Name, Study> }

pub fn load(path: Path) -> Plan {
  // Every study has a fish that it could get, so no place in the tank is held for nobody.
  claim if succeeds {
    every _, study in result.studies {
      any _, group in result.group_by_tag { study.groups.has(group) }
    }
  }

  from_file(settings.json_file<PlanFile>(path))
}

fn from_file(file: PlanFile) -> Plan {
  if file.studies.size > max_studies { fail invalid("there are over {max_studies} studies") }
  for name, study in file.studies {
    if study.groups.first_where(group => not file.groups.has(group)) is some(unknown) {
      fail invalid("the study {name} asks for {unknown}, which isn't a group")
    }

    if not study.groups.any(group => file.groups.get(group) is some(tags) and not tags.is_empty()) {
      fail invalid("the study {name} needs a group with at least one tag")
    }
  }

  Plan { station: file.station, studies: file.studies, group_by_tag: index_tags(file.groups) }
}

fn index_tags(groups: Map<Name, List<Text>>) -> Map<Tag, Name> {
  // Each tag that a group lists is found in that group.
  claim if succeeds {
    every group, words in groups {
      every word in words { parse_tag(word) is some(tag) and result.get(tag) == group }
    }
  }

  var group_by_tag = Map<Tag, Name>()
  for group, words in groups {
    for word in words {
      tag = parse_tag(word) else fail invalid("{word} in the group {group} isn't a tag")
      if group_by_tag.get(tag) is some(other) and other != group {
        fail invalid("the tag {tag} is in both {other} and {group}")
      }

      group_by_tag[tag] = group
    }
  }

  group_by_tag
}

fn invalid(reason: LogLine) -> settings.Invalid { settings.invalid("--plan", reason) }

pub fn Station.passage_gap(self) -> Duration { 1s * @passage_gap_seconds }

// The offset is fixed, so every day is 24 hours long.
pub fn Station.day_of(self, moment: Moment) -> time.Date {
  spec days = (moment.ms() + 60_000 * @utc_offset_minutes).floor_div(86_400_000)
  claim if earliest_day <= days <= latest_day { result.day_number() == days }

  time.date(moment + 1m * @utc_offset_minutes)
}

pub fn Station.minute_of(self, moment: Moment) -> Minute {
  spec minutes = moment.ms().floor_div(60_000) + @utc_offset_minutes
  claim if earliest_day <= minutes.floor_div(1_440) <= latest_day {
    result == minutes.floor_mod(1_440)
  }

  time.time_of_day(moment + 1m * @utc_offset_minutes).ms_since_midnight() / 60_000
}

pub fn Study.is_in_season(self, day: time.Date) -> Bool {
  @first_day.day_number() <= day.day_number() <= @last_day.day_number()
}
