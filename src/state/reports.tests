// Returns the study's fish on this day, and in the season.
fn Ladder.counts(self, name: Name, day_number: Int = 1) -> (Int, Int) {
  standing = @state.tallies.standing(name, study(), day(day_number), 0)
  (standing.taken_today, standing.taken_in_season)
}

test "a missed fish comes off its own studies' counts, once" {
  var ladder = Ladder([("a", study()), ("b", study(groups: ["wild", "hatchery"]))])
  expect ladder.run(98, 100) == [98, 99, 100]
  ladder.now += 2m
  for is_accepted in [true, false, false] {
    expect ladder.miss(100) == is_accepted
    expect ladder.counts("a") == (2, 2) and ladder.counts("b") == (2, 2)
  }
}

test "a fish that's sampled twice and then missed gives back only its second credit" {
  var ladder = Ladder([("a", study(days: 3))])
  expect ladder.read(0) == :divert(["a"])
  ladder.handle(0)
  ladder.now += 24h
  expect ladder.read(0) == :divert(["a"])

  ladder.now += 24h
  ladder.plan.station.utc_offset_minutes = each(0, 840)
  expect ladder.miss(0) and not ladder.miss(0)
  expect [1, 2, 3].map(number => ladder.counts("a", number)) == [(1, 1), (0, 1), (0, 1)]
}

test "a missed fish doesn't change a study's interval" {
  var ladder = Ladder([("a", study(interval: 3))])
  expect ladder.run(0, 3) == [2]
  ladder.now += 2m
  expect ladder.miss(2)
  expect ladder.run(4, 8) == [5, 8]
}

test "a fish can't be reported missed until its DIVERT is over" {
  var ladder = Ladder([("a", study())])
  expect ladder.read(0) == :divert(["a"])
  for now in [noon - 5h, noon, noon + 60s, noon + 120s] {
    ladder.now = now
    expect not ladder.miss(0)
    expect ladder.read(0) == :divert(["a"]) and ladder.counts("a") == (1, 1)
  }

  ladder.now += 60s + 1ms
  expect ladder.miss(0)
}

test "neither a longer gap nor an earlier clock sends a missed fish to a full tank" {
  var ladder = Ladder([("a", study())], tank_places: 1)
  expect ladder.read(0) == :divert(["a"])
  ladder.now += 2m
  expect ladder.miss(0)
  expect ladder.read(1) == :divert(["a"])

  if each(true, false) {
    ladder.plan.station.passage_gap_seconds = 3_600
  } else {
    ladder.now = noon
  }

  expect ladder.read(0) == :pass(:tank_full)
}

test "a fish whose DIVERT was withdrawn can't be reported missed until that passage is over" {
  (water, reason) = each<(Celsius?, Reason)>((25, :too_warm), (none, :no_temperature))
  var ladder = Ladder([("a", study())])
  expect ladder.read(0) == :divert(["a"])
  expect ladder.read(0, water) == :pass(reason)
  for now in [noon - 5h, noon, noon + 60s, noon + 120s] {
    ladder.now = now
    expect not ladder.miss(0)
    expect ladder.read(0) == :pass(reason) and ladder.counts("a") == (1, 1)
  }

  ladder.now += 60s + 1ms
  expect ladder.miss(0) and ladder.counts("a") == (0, 0)
  expect ladder.read(0) == :divert(["a"])
}

test "a fish can be reported missed during a later passage, and passes until that ends" {
  var ladder = Ladder([("a", study())])
  expect ladder.read(0) == :divert(["a"])
  ladder.now += 2m
  expect ladder.read(0, water: 25) == :pass(:recently_handled)
  expect ladder.miss(0)
  expect ladder.read(0) == :pass(:recently_handled) and ladder.counts("a") == (0, 0)

  ladder.now += 61s
  expect ladder.read(0) == :divert(["a"])
}
