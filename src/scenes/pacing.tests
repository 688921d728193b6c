// A study's `timing`, and then its `hours`.
import tasks
import server/scenarios { set_disk_fault, wait }
import ../main { expect_plan_is_refused, restart_with, with_server }
import ./helpers { a1, a2, a3, a4, b1, b2, send, set_clock }
import ./plans {
  TestPlan, hours_json, office_hours, plan_with_only_run, plan_with_run, timing_json,
}

with scenarios

const run_timing = timing_json([
  ("2027-01-04", "0"),
  ("2027-01-07", "10"),
  ("2027-01-10", "80"),
  ("2027-01-12", "80"),
])

fn timed_run(timing: Str) -> TestPlan { plan_with_only_run().add("studies.run.timing", timing) }

fn run_with_hours(hours: Str = office_hours) -> TestPlan {
  plan_with_only_run().add("studies.run.hours", hours)
}

test "a study's shortfall follows its timing" {
  with_server(timed_run(run_timing), () => {
    set_clock(4)
    expect send("READ {a1} 14.5") == "PASS {a1} not_wanted"
    for (day, shortfall) in [
      (4, 0),
      (5, 2),
      (6, 4),
      (7, 5),
      (8, 17),
      (10, 40),
      (12, 40),
      (13, 42),
      (20, 50),
      (21, 50),
    ] {
      set_clock(day)
      expect send("STUDY run")
        == "STUDY run 2027-01-{day.zero_pad(2)} today=0/3 season=0/50 shortfall={shortfall}"
    }
  })
}

test "an empty timing is the even pace" {
  with_server(each(plan_with_only_run(), timed_run("[]")), () => {
    set_clock(7)
    expect send("STUDY run") == "STUDY run 2027-01-07 today=0/3 season=0/50 shortfall=18"
  })
}

test "a run can be over on its first day or its last" {
  (day, shortfall) = each(("2027-01-01", 50), ("2027-01-20", 3))
  with_server(timed_run(timing_json([(day, "100")])), () => {
    set_clock(1)
    expect send("STUDY run").ends_with("shortfall={shortfall}")
  })
}

test "a study that a new timing puts ahead keeps its fish, and waits" {
  with_server(timed_run(run_timing), () => {
    set_clock(5)
    for tag in [a1, a2] { expect send("READ {tag} 14.5") == "DIVERT {tag} run" }
    expect send("READ {a3} 14.5") == "PASS {a3} not_wanted"

    restart_with(timed_run(timing_json([("2027-01-06", "2")])))
    set_clock(6)
    expect send("STUDY run") == "STUDY run 2027-01-06 today=0/3 season=2/50 shortfall=0"
    expect send("READ {a3} 14.5") == "PASS {a3} not_wanted"

    set_clock(7)
    expect send("STUDY run").ends_with("shortfall=3")
    expect send("READ {a3} 14.5") == "DIVERT {a3} run"
  })
}

const bad_timings: List<(List<(Text, Text)>, Text)> = [
  ([("2026-12-31", "0")], "timing's days must be in the season"),
  ([("2027-01-21", "100")], "timing's days must be in the season"),
  ([("2027-01-07", "10"), ("2027-01-07", "10")], "each day in timing must be later"),
  ([("2027-01-10", "10"), ("2027-01-07", "10")], "each day in timing must be later"),
  ([("2027-01-07", "50"), ("2027-01-10", "49")], "a percent in timing can't go down"),
  ([("2027-01-07", "-1")], "percent must be 0 to 100"),
  ([("2027-01-07", "101")], "percent must be 0 to 100"),
  ([("2027-01-07", "2.5")], "percent must be a whole number"),
  ([("2027-01-20", "99")], "timing must be 100 on last_day"),
]

test "the server won't start with a timing that breaks a rule, and names the field" {
  (points, complaint) = each(bad_timings)
  expect_plan_is_refused(timed_run(timing_json(points)), complaint)
}

test "the server won't start with hours that break a rule, and names the field" {
  (hours, complaint) = each(
    (hours_json("08:00", "08:00"), "in hours, from must be earlier than until"),
    (hours_json("20:00", "06:00"), "in hours, from must be earlier than until"),
    (hours_json("24:00", "24:00"), "in hours, from must be earlier than until"),
    (hours_json("8:00", "14:00"), "from must be HH:MM"),
    (hours_json("08:60", "14:00"), "from must be HH:MM"),
    (hours_json("08:00", "24:01"), "until must be HH:MM"),
    (Text(`{"from": "08:00"}`), "until is needed"),
  )
  expect_plan_is_refused(run_with_hours(hours), complaint)
}

fn expect_study_ends(day: Int, clock: Str, ending: Str) {
  set_clock(day, clock)
  expect send("STUDY run").ends_with(" {ending}")
}

test "a study with hours is told how many fish are ready, and gets just those" {
  with_server(run_with_hours(), () => {
    set_clock(7, "07:59:59")
    expect send("STUDY run") == "STUDY run 2027-01-07 today=0/3 season=0/50 shortfall=18 ready=0"
    expect send("READ {a1} 14.5") == "PASS {a1} not_wanted"

    expect_study_ends(7, "08:00:00", "ready=1")
    expect send("READ {a1} 14.5") == "PASS {a1} not_wanted"  // It's the same passage.
    expect send("READ {a2} 14.5") == "DIVERT {a2} run"

    set_clock(7, "09:59:59")
    expect send("READ {a3} 14.5") == "PASS {a3} not_wanted"
    set_clock(7, "10:00:00")
    expect send("READ {a4} 14.5") == "DIVERT {a4} run"

    expect_study_ends(7, "13:59:59", "today=2/3 season=2/50 shortfall=16 ready=1")
    expect_study_ends(7, "14:00:00", "ready=0")
    expect send("READ {a1} 14.5") == "PASS {a1} not_wanted"
  })
}

test "a day's share is what's left of tonight's target, and not the daily quota" {
  plan = run_with_hours().set("studies.run.season_quota", 40).set("studies.run.daily_quota", 10)
  with_server(plan, () => {
    set_clock(1, "08:00:00")
    expect send("READ {a1} 14.5") == "DIVERT {a1} run"
    set_clock(1, "10:59:00")
    expect send("READ {a2} 14.5") == "PASS {a2} not_wanted"
    expect_study_ends(1, "11:00:00", "shortfall=1 ready=1")

    for (clock, ready) in [("08:00:00", 1), ("10:00:00", 2), ("12:00:00", 3)] {
      expect_study_ends(2, clock, "shortfall=3 ready={ready}")
    }
  })
}

test "timing sets the share that hours release, and they can last all day" {
  with_server(timed_run(run_timing).add("studies.run.hours", hours_json("00:00", "24:00")), () => {
    for (clock, ready) in [("11:59:00", 1), ("12:00:00", 2), ("23:59:59", 2)] {
      expect_study_ends(5, clock, "shortfall=2 ready={ready}")
    }
  })
}

test "what's ready ignores the interval and the tank, but is nothing after the season" {
  plan = run_with_hours().set("studies.run.interval", 9).set("station.tank_places", 0)
  with_server(plan, () => {
    expect_study_ends(20, "12:00:00", "shortfall=50 ready=3")
    expect_study_ends(21, "12:00:00", "shortfall=50 ready=0")
  })
}

test "a fish counts toward the interval at any hour, and the end of the hours withdraws nothing" {
  with_server(run_with_hours().set("studies.run.interval", 2), () => {
    set_clock(7, "07:00:00")
    expect send("READ {a1} 14.5") == "PASS {a1} not_wanted"
    for clock in ["13:59:50", "14:00:10"] {
      set_clock(7, clock)
      expect send("READ {a2} 14.5") == "DIVERT {a2} run"
    }

    set_clock(7, "14:00:20")
    expect send("READ {a2} 25") == "PASS {a2} too_warm"
  })
}

// Two places in the tank, the example's genetics, and then run with its hours.
fn run_beside_genetics() -> TestPlan {
  plan_with_run()
    .remove("studies.telemetry")
    .add("studies.run.hours", office_hours)
    .set("station.tank_places", 2)
}

test "a place is held for a study only within its hours" {
  (clock, position, detail) =
    each(("07:00:00", "DIVERT", "genetics"), ("08:00:00", "PASS", "room_held"))
  with_server(run_beside_genetics(), () => {
    set_clock(7, clock)
    expect send("READ {b1} 14.5") == "DIVERT {b1} genetics"
    expect send("READ {b2} 14.5") == "{position} {b2} {detail}"
  })
}

test "a study shares another's fish only within its hours" {
  (clock, studies) = each(("07:00:00", "genetics"), ("08:00:00", "genetics,run"))
  with_server(run_beside_genetics(), () => {
    set_clock(7, clock)
    expect send("READ {a1} 14.5") == "DIVERT {a1} {studies}"
  })
}

test "of several fish that arrive at once, only one gets the turn that's been released" {
  with_server(run_with_hours(), () => {
    set_clock(7, "08:00:00")
    replies = simulate(only: [], () => {
      tasks.map_index(3, i => send("READ {[a1, a2, a3][i]} 12", client: "antenna-{i}"))
    })

    expect replies.count(reply => reply.starts_with("DIVERT")) == 1
    expect replies.count(reply => reply.ends_with("not_wanted")) == 2
  })
}

test "a fish that can't be saved until a study's hours have ended isn't taken" {
  with_server(run_with_hours(), () => {
    set_clock(7, "13:59:50")
    set_disk_fault(:full)
    expect send("READ {a1} 14.5") == "RETRY {a1}"

    set_disk_fault(:ok)
    wait(20s)
    expect send("READ {a1} 14.5") == "PASS {a1} not_wanted"
  })
}

test "a study that new hours put ahead keeps its fish, and waits" {
  with_server(plan_with_only_run(), () => {
    set_clock(7, "07:00:00")
    for tag in [a1, a2] { expect send("READ {tag} 14.5") == "DIVERT {tag} run" }

    restart_with(run_with_hours())
    expect_study_ends(7, "08:00:00", "today=2/3 season=2/50 shortfall=16 ready=0")
    expect send("READ {a3} 14.5") == "PASS {a3} not_wanted"
    expect_study_ends(7, "12:00:00", "ready=1")
    expect send("READ {a3} 14.5") == "DIVERT {a3} run"
  })
}
