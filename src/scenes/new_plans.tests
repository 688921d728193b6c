// Restarts on the same data with a changed plan.
import server/scenarios { move_clock, wait }
import ../main { restart_with, with_server }
import ./helpers { a1, a2, a3, b1, b2, b3, c1, divert_two_for_genetics, send }
import ./plans { example_plan }

with scenarios

test "a quota that's cut to what's used, or below, gets nothing more until it's raised" {
  (quota, value, counts) = each(
    ("daily_quota", 2, "today=2/2 season=2/730 shortfall=118"),
    ("daily_quota", 1, "today=2/1 season=2/730 shortfall=118"),
    ("season_quota", 2, "today=2/3 season=2/2 shortfall=0"),
    ("season_quota", 0, "today=2/3 season=2/0 shortfall=0"),
  )
  with_server(() => {
    divert_two_for_genetics()
    restart_with(example_plan().set("studies.genetics.{quota}", value))
    expect send("READ {a1} 12") == "PASS {a1} not_wanted"
    expect send("READ {a2} 12") == "DIVERT {a2} telemetry"
    expect send("STUDY genetics") == "STUDY genetics 2027-03-01 {counts}"

    restart_with(example_plan())
    expect send("HANDLED {a2}") == "HANDLED {a2}"  // The last place is held.
    expect send("READ {b3} 12") == "DIVERT {b3} genetics"
    expect send("READ {a3} 12") == "PASS {a3} not_wanted"
  })
}

test "a tank that's cut below its fish keeps them, and takes no more until a place is free" {
  with_server(() => {
    divert_two_for_genetics()
    restart_with(example_plan().set("station.tank_places", 1))
    expect send("READ {a1} 12") == "PASS {a1} tank_full"
    expect send("TANK") == "TANK 2/1\n{b1} genetics\n{b2} genetics"

    expect send("HANDLED {b1}") == "HANDLED {b1}"
    expect send("READ {a2} 12") == "PASS {a2} tank_full"
    expect send("HANDLED {b2}") == "HANDLED {b2}"
    expect send("READ {a3} 12") == "DIVERT {a3} genetics,telemetry"
  })
}

test "a study's counts go with its name, even through a plan that leaves it out" {
  with_server(() => {
    divert_two_for_genetics()
    restart_with(example_plan().rename("genetics", "diet"))
    expect send("READ {b1} 12") == "DIVERT {b1} genetics"
    expect send("READ {b3} 12") == "DIVERT {b3} diet"
    expect send("STUDY diet").contains("today=1/3 season=1/730")
    expect send("STUDY genetics") == "ERROR unknown_study"

    wait(3h)  // A cleanup mustn't take its counts either.
    restart_with(example_plan())
    expect send("STUDY genetics").contains("today=2/3 season=2/730")
  })
}

test "a new interval counts the fish that were skipped under the old one" {
  with_server(() => {
    expect send("READ {a1} 12") == "DIVERT {a1} genetics"
    restart_with(example_plan().set("studies.telemetry.interval", 3))
    expect send("READ {a2} 12") == "DIVERT {a2} genetics"
    expect send("READ {a3} 12") == "DIVERT {a3} genetics,telemetry"
  })
}

test "a new plan can lengthen a rest that was over, but only its water limit changes a verdict" {
  with_server(() => {
    expect send("HANDLED {a1}") == "HANDLED {a1} unlisted"
    move_clock(73h)
    divert_two_for_genetics()

    plan = example_plan().set("station.rest_hours", 74).set("station.max_water_celsius", 10)
    restart_with(plan.rename(b1, c1))
    expect send("READ {a1} 9") == "PASS {a1} recently_handled"
    for tag in [b1, b2] {
      expect send("READ {tag} 10") == "DIVERT {tag} genetics"
      expect send("READ {tag} 12") == "PASS {tag} too_warm"
    }

    expect send("READ {b3} 12") == "PASS {b3} too_warm"
    expect send("STUDY genetics").contains("today=2/3 season=2/730")
  })
}
