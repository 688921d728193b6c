import time
import ./hours { ClockTime, Hours }
import ./plan { Interval, Places, Point, Quota, Study }

const first_day = time.Date { year: 2027, month: 5, day: 1 }
const noon = first_day.start_of_day() + 12h

fn day(number: Int) -> time.Date { first_day.plus_days(number - 1) else panic("it's in range") }

// Fish 0 to 99 are wild, 100 to 199 are from a hatchery, and the rest are in no group.
fn fish(number: Int) -> Tag { "3DD.{number.zero_pad(10)}" }

fn study(
  groups: List<Name> = ["wild"],
  days: Int = 1,
  season_quota: Quota = 100,
  daily_quota: Quota = 100,
  interval: Interval = 1,
) -> Study {
  Study { groups, first_day, last_day: day(days), season_quota, daily_quota, interval }
}

type Ladder { plan: Plan, state: State = State {}, now: Moment = noon }

fn Ladder.new(studies: [(Name, Study)], tank_places: Places = 100) -> Ladder {
  var group_by_tag = Map<Tag, Name>()
  for number in 0..200 {
    group_by_tag[fish(number)] = if number < 100 { "wild" } else { "hatchery" }
  }

  station = Station {
    tank_places,
    max_water_celsius: 21,
    rest_hours: 2,
    passage_gap_seconds: 60,
    utc_offset_minutes: 0,
  }

  Ladder { plan: Plan { station, studies: Map.of_pairs(studies), group_by_tag } }
}

fn Ladder.read(edit self, number: Int, water: Celsius? = 12) -> Verdict {
  @state.answer(@plan, Read { tag: fish(number), water }, @now, @now)
}

fn Ladder.handle(edit self, number: Int) { _ = @state.mark_handled(fish(number), @now) }

fn Ladder.miss(edit self, number: Int) -> Bool {
  @state.mark_missed(@plan.station, fish(number), @now, @now)
}

// Reads each of these fish, and returns the ones that were diverted.
fn Ladder.run(edit self, first: Int, last: Int) -> List<Int> {
  var diverted = List<Int>()
  for number in first..=last {
    if @read(number) is :divert(_) { diverted.push(number) }
  }

  diverted
}

test "a fish is credited to each study that asked for its group" {
  var ladder = Ladder([("a", study()), ("b", study(groups: ["wild", "hatchery"]))])
  expect ladder.read(0) == :divert(["a", "b"])
  expect ladder.read(100) == :divert(["b"])
  expect ladder.read(200) == :pass(:unknown_tag)
}

test "a study takes fish only in its season" {
  var ladder = Ladder([("a", study())])
  ladder.now = noon - 12h - 1ms
  expect ladder.read(0) == :pass(:not_wanted)
  ladder.now = noon - 12h
  expect ladder.read(1) == :divert(["a"])
  ladder.now = noon + 12h - 1ms
  expect ladder.read(2) == :divert(["a"])
  ladder.now = noon + 12h
  expect ladder.read(3) == :pass(:not_wanted)
}

test "a study stops at its quota, while others carry on" {
  var ladder = Ladder([
    ("daily", study(daily_quota: 1)),
    ("season", study(season_quota: 2)),
    ("paused", study(daily_quota: 0)),
  ])
  expect ladder.read(0) == :divert(["daily", "season"])
  expect ladder.read(1) == :divert(["season"])
  expect ladder.read(2) == :pass(:not_wanted)
}

test "a daily quota is renewed by a new day, but not by setting the clock back" {
  var ladder = Ladder([("a", study(days: 2, daily_quota: 2))])
  expect ladder.run(0, 4) == [0, 1]
  ladder.now += 24h
  expect ladder.run(5, 9) == [5, 6]
  ladder.now -= 24h
  expect ladder.run(10, 14) == []
}

test "every fish passes unless the water is known to be cool enough" {
  var ladder = Ladder([("a", study())])
  expect ladder.read(0, water: 21.0001) == :pass(:too_warm)
  expect ladder.read(1, water: none) == :pass(:no_temperature)
  expect ladder.read(2, water: -127) == :pass(:no_temperature)
  expect ladder.read(3, water: 21) == :divert(["a"])
  expect ladder.read(4, water: -2) == :divert(["a"])
}

test "a full tank takes nothing until one of its own fish is handled" {
  var ladder = Ladder([("a", study())], tank_places: 2)
  expect ladder.run(0, 1) == [0, 1]
  ladder.handle(50)
  expect ladder.read(2) == :pass(:tank_full)

  ladder.handle(0)
  ladder.handle(0)
  expect ladder.run(3, 9) == [3]
}

test "a handled fish passes until it has rested" {
  var ladder = Ladder([("a", study())])
  for number in [0, 1] { ladder.handle(number) }
  ladder.now = noon - 5h
  ladder.handle(0)

  ladder.now = noon + 2h - 1ms
  expect ladder.read(0) == :pass(:recently_handled)
  ladder.now = noon + 2h
  expect ladder.read(1) == :divert(["a"])
}

test "a fish that's still listed in the tank passes when it comes by again" {
  var ladder = Ladder([("a", study())])
  expect ladder.read(0) == :divert(["a"])
  ladder.now += 5h
  expect ladder.read(0) == :pass(:recently_handled)
}

test "repeated reads get the same verdict and count once, even if the fish filled the tank" {
  var ladder = Ladder([("a", study(daily_quota: 2))], tank_places: 1)
  for _ in 0..5 {
    expect ladder.read(0) == :divert(["a"])
    ladder.now += 60s
  }

  ladder.handle(0)
  expect ladder.run(1, 3) == [1]
}

test "a passage keeps its verdict when the water cools, or the tank or the day changes" {
  var ladder = Ladder([("a", study(days: 2))], tank_places: 1)
  ladder.now = noon + 12h - 1s
  expect ladder.read(0, water: 22) == :pass(:too_warm)
  expect ladder.read(1) == :divert(["a"])
  expect ladder.read(2) == :pass(:tank_full)

  ladder.now += 2s
  expect ladder.read(1) == :divert(["a"])
  ladder.handle(1)
  expect ladder.read(0) == :pass(:too_warm)
  expect ladder.read(2) == :pass(:tank_full)
}

test "a withdrawn DIVERT neither gives the study its turn back nor counts toward the next" {
  var ladder = Ladder([("a", study(interval: 3))])
  expect ladder.run(0, 2) == [2]
  expect ladder.read(2, water: 22) == :pass(:too_warm)
  expect ladder.run(2, 8) == [5, 8]
}

test "a longer silence begins a new passage" {
  var ladder = Ladder([("a", study())])
  expect ladder.read(0, water: 22) == :pass(:too_warm)
  ladder.now += 60s + 1ms
  expect ladder.read(0) == :divert(["a"])
}

test "a clock that goes back and returns doesn't split a passage" {
  (interval, verdict) = each((1, Verdict.divert(["a"])), (2, Verdict.pass(:not_wanted)))
  var ladder = Ladder([("a", study(interval: interval))])
  for now in [noon, noon - 2m, noon + 1s] {
    ladder.now = now
    expect ladder.read(0) == verdict
  }

  ladder.now += 60s + 1ms
  expect ladder.read(0) != verdict
}

test "a fish that's handled and put back at once isn't diverted again" {
  var ladder = Ladder([("a", study())])
  expect ladder.read(0) == :divert(["a"])
  ladder.handle(0)
  expect ladder.read(0) == :pass(:recently_handled)
}

test "a study takes every third fish of its own groups, however often each is read" {
  var ladder = Ladder([("a", study(interval: 3))])
  expect ladder.run(0, 1) == []
  expect ladder.run(0, 1) == []
  expect ladder.run(100, 110) == []
  expect ladder.run(2, 10) == [2, 5, 8]
}

test "a study whose turn falls in warm water takes the next fish, and only that one" {
  var ladder = Ladder([("a", study(interval: 3))])
  for number in 0..7 { expect ladder.read(number, water: 25) == :pass(:too_warm) }
  expect ladder.run(7, 11) == [7, 10]
}

test "fish that are resting, or come before the season, don't count toward an interval" {
  var ladder = Ladder([("a", study(interval: 2))])
  ladder.now = noon - 24h
  expect ladder.run(0, 0) == []
  ladder.now = noon
  ladder.handle(1)
  expect ladder.run(1, 3) == [3]
}

// Returns how many fish are diverted on each day, when these many arrive.
fn daily_catch(sampled: Study, arrivals: [Int]) -> List<Int> {
  var ladder = Ladder([("a", sampled)]), next = 0, catches = List<Int>()
  for count in arrivals {
    catches.push(ladder.run(next, next + count - 1).size)
    next += count
    ladder.now += 24h
  }

  catches
}

test "a sample is spread evenly, even if the first day could fill it" {
  expect daily_catch(study(days: 4, season_quota: 10), [20; 5]) == [3, 2, 3, 2, 0]
  expect daily_catch(study(days: 6, season_quota: 2), [9; 6]) == [1, 0, 0, 1, 0, 0]
}

test "a shortfall is made up as fast as the daily quota allows" {
  sampled = study(days: 6, season_quota: 12, daily_quota: 4)
  expect daily_catch(sampled, [0, 1, 9, 9, 9, 9]) == [0, 1, 4, 3, 2, 2]
}

test "a sample follows its timing, and takes nothing while the run is level" {
  timing =
    [(1, 0), (3, 70), (4, 70)].map(((number, percent)) => Point { day: day(number), percent })
  sampled = Study { ..study(days: 6, season_quota: 10), timing }
  expect daily_catch(sampled, [9; 7]) == [0, 4, 3, 0, 2, 1, 0]
}

test "the longest season and the largest quota keep their pace" {
  longest = Study {
    ..study(season_quota: 1_000_000),
    first_day: time.Date { year: 0, month: 1, day: 1 },
    last_day: time.Date { year: 9999, month: 12, day: 31 },
  }

  expect Tallies().standing("a", longest, first_day, 0).shortfall() == 202_734
  timed = Study { ..longest, timing: [Point { day: first_day, percent: 99 }] }
  expect Tallies().standing("a", timed, day(2), 0).shortfall() == 990_001
}

test "the tank's last place is held for a small study that's further behind than a large one" {
  var ladder = Ladder(
    [("large", study()), ("small", study(groups: ["hatchery"], season_quota: 2))],
    tank_places: 4,
  )
  expect ladder.run(0, 2) == [0, 1, 2]
  expect ladder.read(3) == :pass(:room_held)
  expect ladder.read(100) == :divert(["small"])
}

test "no place is held for a study that's level, ahead, or finished for the day" {
  other = study(groups: ["hatchery"], season_quota: 2)
  var level = Ladder([("a", study()), ("b", other)], tank_places: 2)
  for number in 0..50 {
    expect level.read(number) == :divert(["a"])
    level.handle(number)
  }

  expect level.read(100) == :divert(["b"])
  expect level.read(50) == :divert(["a"])

  var ahead = Ladder([("a", study()), ("b", other)], tank_places: 2)
  expect ahead.read(100) == :divert(["b"])
  expect ahead.read(0) == :divert(["a"])

  var finished = Ladder([("a", study()), ("b", Study { ..other, daily_quota: 0 })], tank_places: 2)
  expect finished.run(0, 2) == [0, 1]
}

test "a place is held by a study's timing, and not by an even pace" {
  (percent, usable) = each((0, 2), (10, 2), (90, 1))
  timing = [Point { day: first_day, percent }]
  timed = Study { ..study(groups: ["hatchery"], days: 2), timing }
  var ladder = Ladder([("a", study(days: 2)), ("timed", timed)], tank_places: 2)
  expect ladder.run(0, 4).size == usable
}

test "studies whose fish never come hold at most half the tank" {
  absent = study(groups: ["hatchery"])
  (tank_places, usable) = each((1, 1), (2, 1), (5, 3), (10, 7))
  var ladder = Ladder([("a", study()), ("b", absent), ("c", absent), ("d", absent)], tank_places)
  expect ladder.run(0, 20).size == usable
}

// These begin at noon.
fn afternoon(minutes: Int) -> Hours {
  Hours { from: ClockTime { minutes: 720 }, until: ClockTime { minutes: 720 + minutes } }
}

test "a day's share is released through the hours, and a missed turn waits until they end" {
  var ladder = Ladder([("a", Study { ..study(season_quota: 10), hours: afternoon(4) })])
  for (after, first, taken) in [
    (-1ms, 0, 0),
    (0s, 10, 3),
    (1m - 1ms, 20, 0),
    (2m, 30, 5),
    (4m, 40, 0),
  ] {
    ladder.now = noon + after
    expect ladder.run(first, first + 9).size == taken
  }
}

test "hours of one minute release the whole share at once" {
  var ladder = Ladder([("a", Study { ..study(daily_quota: 5), hours: afternoon(1) })])
  expect ladder.run(0, 9).size == 5
}

test "setting the clock back releases no fish twice, and a later day's fish come off the share" {
  var ladder = Ladder([("a", Study { ..study(days: 2, season_quota: 8), hours: afternoon(4) })])
  ladder.now = noon + 24h
  expect ladder.run(0, 9).size == 2
  for (after, first, taken) in [(1m, 10, 1), (0m, 20, 0), (1m, 30, 0), (3m, 40, 1)] {
    ladder.now = noon + after
    expect ladder.run(first, first + 9).size == taken
  }
}

test "no place is held for a study that's outside its hours, or waiting for its next release" {
  small = Study { ..study(groups: ["hatchery"], season_quota: 4), hours: afternoon(4) }
  (after, usable) = each((-1m, 2), (0m, 2), (1m, 1), (4m, 2))
  var ladder = Ladder([("a", study()), ("small", small)], tank_places: 2)
  expect ladder.read(100) == :divert(["small"])
  ladder.handle(100)
  for number in 0..50 {
    expect ladder.read(number) == :divert(["a"])
    ladder.handle(number)
  }

  ladder.now += after
  expect ladder.run(50, 59).size == usable
}

test "a fish's day of credit is the station's day at its first read, and is kept while it's listed" {
  var ladder = Ladder([("a", study(days: 2))])
  ladder.plan.station.utc_offset_minutes = -60
  for now in [noon + 13h - 1s, noon + 13h] {
    ladder.now = now
    expect ladder.read(0) == :divert(["a"])
    expect ladder.state.credited_on.get(fish(0)) == first_day
  }

  ladder.handle(0)
  expect not ladder.state.credited_on.has(fish(0))
}
