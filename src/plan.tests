const example: Str = embed "../plan.example.json"

fn parse(text: Str) -> Plan { from_file(json.decode_strict<PlanFile>(text)) }

// Returns what's wrong with the example plan once `good` is replaced by `bad`.
fn complaint(good: Str, bad: Str) -> Text {
  _ = parse(example.replace(good, bad)) catch e { return "{e}" }
  "nothing"
}

test "a tag's release group is found, however the plan spells it" {
  plan = parse(example.replace("3DD.00000000B2", "3dd.00000000b2"))
  expect plan.group_by_tag.get("3DD.00000000A1") == "snake-wild"
  expect plan.group_by_tag.get("3DD.00000000B2") == "yakima-hatchery"
  expect plan.group_by_tag.get("3DD.00000000C1") is none
}

test "a plan with a mistake is refused, and the message says where" {
  expect complaint("00B1", "00a1").contains("is in both")
  expect complaint("00B1", "00B").contains("isn't a tag")
  expect complaint(`["snake-wild"]`, `["snake"]`).contains("isn't a group")
  expect complaint("2027-06-30", "2026-06-30").contains("first_day can't be after last_day")
  expect complaint(`"interval": 2`, `"interval": 0`).contains("interval")
  expect complaint(`"daily_quota": 2`, `"daily_quota": -1`).contains("daily_quota")
  expect complaint(`"rest_hours": 72,`, "").contains("rest_hours")
  expect complaint("genetics", "two words").contains("lower-case letters")
  expect complaint("genetics", "telemetry").contains("appears twice")
}

const group_choices: List<List<Name>> = [[], ["x"], ["y"], ["x", "x"], ["x", "y"], ["y", "x"]]

test "a plan is accepted just when each study could get a fish, or else names one that couldn't" {
  var file = json.decode<PlanFile>(example), fishless = List<Name>()
  file.groups["x"] = if each(true, false) { ["3DD.00000000C1"] } else { [] }
  file.groups["y"] = if each(true, false) { ["3DD.00000000C2"] } else { [] }
  for name, edit study in file.studies {
    study.groups = each(group_choices)
    if study.groups.sum(group => file.groups.get(group)?.size else 0) == 0 { fishless.push(name) }
  }

  _ = from_file(file) catch e {
    expect fishless.any(name => "{e}".contains(name))
    return
  }

  expect fishless.is_empty()
}

test "a plan has at most 100 studies" {
  var file = json.decode<PlanFile>(example)
  study = file.studies.values()[0]
  while file.studies.size < 100 { file.studies["study-{file.studies.size}"] = study }
  expect from_file(file).studies.size == 100

  file.studies["one-more"] = study
  expect from_file(file) fails _
}

test "a timing has at most 366 points" {
  size = each(366, 367)
  days =
    time.Date { year: 2026, month: 1, day: 1 }.through(time.Date { year: 2027, month: 6, day: 1 })
  points = days[..size].map(day => "\{\"day\": \"{day}\", \"percent\": 50}").join(",")
  found =
    complaint(`"first_day": "2027-01-01"`, "\"first_day\": \"2026-01-01\", \"timing\": [{points}]")
  expect if size == 366 {
    found == "nothing"
  } else {
    found.contains("timing") and found.contains("366")
  }
}

test "a study's hours are read as minutes since midnight" {
  hours = `"hours": {"from": "08:30", "until": "24:00"}`
  plan = parse(example.replace(`"interval": 2`, "\"interval\": 2, {hours}"))
  expect plan.studies.get("telemetry")?.hours is some(read)
    and (read.from.minutes, read.until.minutes) == (510, 1_440)
  expect plan.studies.get("genetics")?.hours is none
}

test "a day begins at the station's midnight" {
  station = parse(example).station
  midnight = time.parse("2027-03-02T00:00:00-08:00") else panic("that's a time")
  expect "{station.day_of(midnight - 1ms)}" == "2027-03-01"
  expect "{station.day_of(midnight)}" == "2027-03-02"
  expect station.minute_of(midnight - 1ms) == 1_439 and station.minute_of(midnight) == 0
}
