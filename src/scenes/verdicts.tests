// Repeated reads, withdrawn DIVERTs, and reads that come at once.
import tasks
import server/scenarios { power_loss, start, wait }
import ../main { with_server }
import ./helpers { a1, b1, b2, b3, c1, send, set_clock }
import ./plans { example_plan }

with scenarios

test "a PASS keeps its reason, whichever way the water goes" {
  with_server(() => {
    for water in ["25", "14.5"] { expect send("READ {a1} {water}") == "PASS {a1} too_warm" }
    for water in ["14.5", "25"] { expect send("READ {c1} {water}") == "PASS {c1} unknown_tag" }
  })
}

test "neither another fish's warm read nor a full tank withdraws a DIVERT" {
  with_server(example_plan().set("station.tank_places", 1), () => {
    expect send("READ {a1} 14.5") == "DIVERT {a1} genetics"
    expect send("READ {b1} 25") == "PASS {b1} too_warm"
    expect send("READ {b2} 14.5") == "PASS {b2} tank_full"
    expect send("READ {a1} 14.5") == "DIVERT {a1} genetics"
  })
}

test "a fish that lingers passes once the water is too warm, and keeps its place and its credit" {
  with_server(() => {
    set_clock(7)
    for water in ["14.5", "21", "-2"] { expect send("READ {a1} {water}") == "DIVERT {a1} genetics" }

    for water in ["21.0001", "14.5", "-"] {
      expect send("READ {a1} {water}") == "PASS {a1} too_warm"
    }

    expect send("TANK") == "TANK 1/4\n{a1} genetics"
    expect send("STUDY genetics") == "STUDY genetics 2027-01-07 today=1/3 season=1/730 shortfall=13"

    wait(61s)
    expect send("READ {a1} 14.5") == "PASS {a1} recently_handled"
  })
}

test "a fish that lingers passes once the probe fails, and a restart doesn't undo that" {
  broken = each("-", "-2.0001")
  with_server(() => {
    expect send("READ {a1} 14.5") == "DIVERT {a1} genetics"
    expect send("READ {a1} {broken}") == "PASS {a1} no_temperature"

    power_loss()
    start([])
    for water in ["14.5", "25"] {
      expect send("READ {a1} {water}") == "PASS {a1} no_temperature"
    }
  })
}

test "a temperature that can't be read withdraws a DIVERT, and the fish stays listed" {
  broken = each(" NaN", " 25.12345", " 14.50001", " 12,5", " probe fault", "")
  with_server(() => {
    set_clock(7)
    expect send("READ {b1} 14.5") == "DIVERT {b1} genetics"
    expect send("READ {b1}{broken}") == "PASS {b1} no_temperature"
    expect send("READ {b1} 14.5") == "PASS {b1} no_temperature"
    expect send("TANK") == "TANK 1/4\n{b1} genetics"
  })
}

test "antennas that read one fish at once get one verdict, and it counts once" {
  with_server(() => {
    replies = simulate(only: [], () => {
      tasks.map_index(3, i => send("READ {b1} 12", client: "antenna-{i}"))
    })

    expect replies.all(reply => reply == "DIVERT {b1} genetics")

    // That left two of the day's three.
    expect send("READ {b2} 12").starts_with("DIVERT")
    expect send("READ {b3} 12").starts_with("DIVERT")
  })
}

test "if one of several antennas reads warm water at once, the DIVERT is withdrawn for good" {
  (diverted, passed) = ("DIVERT {b1} genetics", "PASS {b1} too_warm")
  with_server(() => {
    expect send("READ {b1} 12") == diverted
    replies = simulate(only: [], () => {
      tasks.map_index(3, i => send("READ {b1} {[12, 25, 12][i]}", client: "antenna-{i}"))
    })

    expect replies[1] == passed and replies.all(reply => reply == diverted or reply == passed)
    expect send("READ {b1} 12") == passed
    expect send("STUDY genetics").contains("today=1/3 season=1/730")
  })
}

test "of several fish that arrive at once, only one gets the last place or the last of a quota" {
  limit = each("station.tank_places", "studies.genetics.daily_quota")
  with_server(example_plan().set(limit, 1), () => {
    replies = simulate(only: [], () => {
      tasks.map_index(3, i => send("READ {[b1, b2, b3][i]} 12", client: "antenna-{i}"))
    })

    expect replies.count(reply => reply.starts_with("DIVERT")) == 1
    expect replies.count(reply => reply.starts_with("PASS")) == 2
  })
}
