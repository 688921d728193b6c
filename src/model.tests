// Compares the station with a slow model, which works everything out afresh from a diary of events.
// The model is written from README.md, and shares no logic with the station.
import random
import time
import ./hours { ClockTime, Hours }
import ./plan { Celsius, Name, Plan, Point, Station, Study }
import ./state { Read, State }
import ./tag { Tag }
import ./verdict { Reason, Verdict }

// Times are in seconds, and days are counted from 1970.
type Event {
  tag: Tag,
  at: Int,
  kind: Kind,
  was_missed: Bool = false,    // It diverted a fish that never reached the tank.
  is_forgotten: Bool = false,  // It's a read whose time and verdict went with a missed DIVERT.
}

type Kind = first_read(Verdict) | repeat(Verdict) | handled

type Model { plan: Plan, diary: List<Event> = [] }

fn Model.day(self, at: Int) -> Int { (at + 60 * @plan.station.utc_offset_minutes) / 86_400 }

fn is_sample(event: Event, name: Name) -> Bool {
  event.kind is :first_read(:divert(names)) and names.has(name)
}

fn is_credit(event: Event, name: Name) -> Bool { is_sample(event, name) and not event.was_missed }

fn Model.tank(self) -> Set<Tag> {
  var tank = Set<Tag>()
  for event in @diary {
    if event.kind is :first_read(:divert(_)) and not event.was_missed { tank.add(event.tag) }
    if event.kind is :handled { tank.swap_remove(event.tag) }
  }

  tank
}

fn Model.is_in_season(self, study: Study, at: Int) -> Bool {
  study.first_day.day_number() <= @day(at) <= study.last_day.day_number()
}

// The part of the run that has passed by the end of the day, as a numerator and a denominator.
fn part_passed(study: Study, today: Int) -> (Int, Int) {
  var passed = 0, days_begun = 0, days = 0
  for day in study.first_day.through(study.last_day) {
    days += 1
    if day.day_number() <= today { days_begun += 1 }
    stated = study.timing.first_where(point => point.day == day)?.percent
    percent = if day == study.last_day { 100 } else { stated else continue }
    if today <= day.day_number() {
      return (passed * days + (percent - passed) * days_begun, 100 * days)
    }

    (passed, days_begun, days) = (percent, 0, 0)
  }

  (1, 1)
}

// Counts up to the first whole number of fish that's at least this part of them.
fn part_of(fish: Int, part: Int, whole: Int) -> Int {
  var count = 0
  while count * whole < fish * part { count += 1 }
  count
}

fn Model.target(self, study: Study, at: Int) -> Int {
  (part, whole) = part_passed(study, @day(at))
  part_of(study.season_quota, part, whole)
}

fn Model.shortfall(self, name: Name, study: Study, at: Int) -> Int {
  max(@target(study, at) - @diary.count(event => is_credit(event, name)), 0)
}

// The most fish that a study with these hours may have had today.
fn Model.released(self, name: Name, study: Study, hours: Hours, at: Int) -> Int {
  midnight = 86_400 * @day(at) - 60 * @plan.station.utc_offset_minutes
  (start, end) = (midnight + 60 * hours.from.minutes, midnight + 60 * hours.until.minutes)
  if at < start or at >= end { return 0 }
  on_other_days = @diary.count(event => is_credit(event, name) and @day(event.at) != @day(at))
  share = (@target(study, at) - on_other_days).clamp(0, study.daily_quota)
  part_of(share, 1 + (at - start) / 60, (end - start) / 60)
}

fn Model.is_open(self, name: Name, study: Study, at: Int) -> Bool {
  today = @diary.count(event => is_credit(event, name) and @day(event.at) == @day(at))
  if study.hours is some(hours) {
    return @is_in_season(study, at) and today < @released(name, study, hours, at)
  }

  @is_in_season(study, at) and today < study.daily_quota and @shortfall(name, study, at) > 0
}

fn Model.is_due(self, name: Name, study: Study) -> Bool {
  var position = 1
  for event in reverse @diary {
    if is_sample(event, name) { break }
    :first_read(verdict) = event.kind else continue
    if verdict == :pass(:recently_handled) or not @is_in_season(study, event.at) { continue }
    if @plan.group_by_tag.get(event.tag) is some(group) and study.groups.has(group) {
      position += 1
    }
  }

  position >= study.interval
}

// A handling came after all of the fish's earlier events, whatever the clock said.
fn Model.is_resting(self, tag: Tag, at: Int) -> Bool {
  latest =
    @diary.find_last_where(event => event.tag == tag and event.kind is :handled) else return false
  @diary[..latest + 1].any(
    event => event.tag == tag
      and not event.is_forgotten
      and at < event.at + 3_600 * @plan.station.rest_hours
  )
}

fn Model.objection_to(self, water: Celsius?) -> Reason? {
  match water {
    some(celsius) if -2 <= celsius <= @plan.station.max_water_celsius => none
    some(celsius) if celsius >= -2 => :too_warm
    else => :no_temperature
  }
}

fn Model.judge(self, tag: Tag, water: Celsius?, at: Int) -> Verdict {
  station = @plan.station
  if @is_resting(tag, at) or @tank().has(tag) { return :pass(:recently_handled) }
  group = @plan.group_by_tag.get(tag) else return :pass(:unknown_tag)
  if @objection_to(water) is some(reason) { return :pass(reason) }
  if @tank().size >= station.tank_places { return :pass(:tank_full) }

  var takers = List<Name>(), greatest_need = 0.0, needs = List<F64>()
  for name, study in @plan.studies {
    if not @is_open(name, study, at) { continue }
    need = F64(@shortfall(name, study, at)) / F64(study.season_quota)
    needs.push(need)
    if study.groups.has(group) and @is_due(name, study) {
      takers.push(name)
      if need > greatest_need { greatest_need = need }
    }
  }

  if takers.is_empty() { return :pass(:not_wanted) }
  room = station.tank_places - @tank().size
  is_held = needs.count(need => need > greatest_need) >= room and 2 * room <= station.tank_places
  if is_held { :pass(:room_held) } else { :divert(takers) }
}

// Whether this time is soon enough after any of the reads in the fish's latest passage.
fn Model.continues_passage(self, tag: Tag, at: Int) -> Bool {
  for event in reverse @diary {
    if event.tag != tag { continue }
    if at <= event.at + @plan.station.passage_gap_seconds { return true }
    if event.kind is :first_read(_) { break }
  }

  false
}

fn Model.read(edit self, tag: Tag, water: Celsius?, at: Int) -> Verdict {
  if @diary.last_where(event => event.tag == tag) is some(latest)
      and not latest.is_forgotten
      and latest.kind is :first_read(earlier) | :repeat(earlier)
      and @continues_passage(tag, at) {
    var verdict = copy earlier
    if verdict is :divert(_) and @objection_to(water) is some(reason) { verdict = :pass(reason) }
    @diary.push(Event { tag, at, kind: :repeat(verdict) })
    return verdict
  }

  verdict = @judge(tag, water, at)
  @diary.push(Event { tag, at, kind: :first_read(verdict) })
  verdict
}

// Returns whether the report is accepted.
fn Model.miss(edit self, tag: Tag, at: Int) -> Bool {
  if not @tank().has(tag) { return false }
  began = @diary.last_where(event => event.tag == tag and event.kind is :first_read(_))
  if began?.kind is some(:first_read(:divert(_))) and @continues_passage(tag, at) { return false }

  latest = @diary.last_where(event => event.tag == tag) else panic("it was read")
  was_left_diverted = latest.kind is :first_read(:divert(_)) | :repeat(:divert(_))
  for i in reverse 0..@diary.size {
    edit event = @diary[i]
    if event.tag != tag { continue }
    if event.kind is :handled { break }
    if event.kind is :first_read(:divert(_)) { event.was_missed = true }
    if was_left_diverted { event.is_forgotten = true }
  }

  true
}

const opening_day = time.Date { year: 2027, month: 5, day: 1 }
const groups: List<Name> = ["x", "y", "z"]
const waters: List<Celsius?> = [none, -2.0001, -2, 20.0001, 20, 12, 12, 12, 12, 12, 12, 12]

// Mostly forward, and often just at the end of a passage or a rest.
const clock_steps = [0, 0, 0, 1, 1, 59, 60, 61, 600, 3_599, 3_600, 30_000, -100, -20_000]

fn fish(number: Int) -> Tag { "3DD.{number.zero_pad(10)}" }

fn days_after(day: time.Date, days: Int) -> time.Date {
  day.plus_days(days) else panic("it's in range")
}

// Half the time it's empty.
fn random_timing(study: Study, edit rng: random.Rng) -> List<Point> {
  var timing = List<Point>(), percent = 0
  if rng.below(2) == 0 { return timing }
  for day in study.first_day.through(study.last_day) {
    percent = if day == study.last_day {
      100
    } else {
      min(percent + [0, 7, 33, 60][rng.below(4)], 100)
    }

    if rng.below(2) == 0 { timing.push(Point { day, percent }) }
  }

  timing
}

// Half the time there are none.
fn random_hours(edit rng: random.Rng) -> Hours? {
  if rng.below(2) == 0 { return none }
  from = [0, 1, 480, rng.below(1_440)][rng.below(4)]
  until = [1_440, from + 1 + rng.below(1_440 - from)][rng.below(2)]
  Hours { from: ClockTime { minutes: from }, until: ClockTime { minutes: until } }
}

// Fish 12 is in no group.
fn random_plan(edit rng: random.Rng) -> Plan {
  var studies = Map<Name, Study>(), group_by_tag = Map<Tag, Name>()
  for number in 0..12 { group_by_tag[fish(number)] = groups[number % 3] }
  for number in 0..1 + rng.below(4) {
    first_day = days_after(opening_day, rng.below(2))
    studies["study-{number}"] = Study {
      groups: [groups[rng.below(3)], groups[rng.below(3)]],
      first_day,
      last_day: days_after(first_day, rng.below(5)),
      season_quota: rng.below(25),
      daily_quota: rng.below(8),
      interval: 1 + rng.below(3),
    }
  }

  for _, edit study in studies {
    study.timing = random_timing(study, edit rng)
    study.hours = random_hours(edit rng)
  }

  station = Station {
    tank_places: rng.below(6),
    max_water_celsius: 20,
    rest_hours: 1,
    passage_gap_seconds: 60,
    utc_offset_minutes: 60 * (rng.below(17) - 8),
  }

  Plan { station, studies, group_by_tag }
}

// Groups and seasons stay as they are, since the model reads its whole diary by the present ones.
fn change_limits(edit plan: Plan, edit rng: random.Rng) {
  plan.station.tank_places = rng.below(6)
  plan.station.rest_hours = 1 + rng.below(3)
  plan.station.passage_gap_seconds = [1, 60, 3_600][rng.below(3)]
  for _, edit study in plan.studies {
    study.season_quota = rng.below(25)
    study.daily_quota = rng.below(8)
    study.interval = 1 + rng.below(3)
    study.timing = random_timing(study, edit rng)
    study.hours = random_hours(edit rng)
  }
}

fn expect_same_counts(state: State, model: Model) {
  for name, study in model.plan.studies {
    credits = model.diary.filter(event => is_credit(event, name))
    for day in study.first_day.through(study.last_day) {
      standing = state.tallies.standing(name, study, day, 0)
      expect standing.taken_in_season == credits.size
      expect standing.taken_today == credits.count(event => model.day(event.at) == day.day_number())
    }
  }
}

// Plays a few random days on both, and returns the verdicts.
fn compare(seed: u64, changes_limits: Bool = false, reports_misses: Bool = false) -> List<Verdict> {
  var rng = random.new(seed), state = State(), verdicts = List<Verdict>()
  var model = Model { plan: random_plan(edit rng) }, at = 86_400 * opening_day.day_number()
  for _ in 0..250 {
    if changes_limits and rng.below(20) == 0 { change_limits(edit model.plan, edit rng) }
    at += clock_steps[rng.below(clock_steps.size)]
    (tag, now) = (fish(rng.below(13)), Moment.from_seconds(at))
    if rng.below(5) == 0 {
      expect state.mark_handled(tag, now) == model.tank().has(tag)
      model.diary.push(Event { tag, at, kind: :handled })
    } else if reports_misses and rng.below(4) == 0 {
      expect state.mark_missed(model.plan.station, tag, now, now) == model.miss(tag, at)
      expect_same_counts(state, model)
    } else {
      water = waters[rng.below(waters.size)]
      verdict = state.answer(model.plan, Read { tag, water }, now, now)
      expect verdict == model.read(tag, water, at)
      verdicts.push(verdict)
    }

    expect state.tank.all().keys() == model.tank().keys().sorted()
  }

  verdicts
}

test "the station agrees with the model, on runs that reach every kind of verdict" {
  var verdicts = List<Verdict>()
  for seed in 0..150 { verdicts.append(compare(u64(seed))) }

  for reason in Reason.all {
    expect verdicts.count(verdict => verdict == :pass(reason)) > 20
  }

  expect verdicts.count(verdict => verdict is :divert(names) and names.size > 1) > 20
}

test "the station agrees with the model while its limits are raised and cut" (seed: u64) {
  _ = compare(seed, changes_limits: true)
}

test "the station agrees with the model while the crew reports missed fish" (seed: u64) {
  _ = compare(seed, changes_limits: true, reports_misses: true)
}
