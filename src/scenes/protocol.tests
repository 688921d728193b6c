// What a datagram may hold, and what the replies say.
import tasks
import server/scenarios { main_host, move_clock, stored_rows, wait }
import ../main { with_server }
import ./helpers { a1, a2, b1, b2, b3, c1, send, send_datagram, set_clock, token }
import ./plans { example_plan, tags_json }

with scenarios

test "a reply gives the gate's position, with the studies or the reason" {
  with_server(() => {
    expect send("READ 3dd.00000000b1 14.5\r\n") == "DIVERT {b1} genetics"
    expect send("READ {a1} 14.5") == "DIVERT {a1} genetics"
    expect send("READ {a2} 14.5") == "DIVERT {a2} genetics,telemetry"
    expect send("READ {b2} 21.0625") == "PASS {b2} too_warm"
    expect send("READ {b3} -") == "PASS {b3} no_temperature"
    expect send("READ {c1} -0.5") == "PASS {c1} unknown_tag"
  })
}

test "a reply names its studies in the plan's order" {
  with_server(example_plan().rename("genetics", "zoology"), () => {
    set_clock(7)
    expect send("READ {a1} 14.5") == "DIVERT {a1} zoology"
    expect send("READ {a2} 14.5") == "DIVERT {a2} zoology,telemetry"
    expect send("TANK") == "TANK 2/4\n{a1} zoology\n{a2} zoology,telemetry"
  })
}

test "the crew sees what's in the tank, and a team sees how its study stands" {
  with_server(() => {
    for tag in [a2, a1] { expect send("READ {tag} 12").starts_with("DIVERT") }

    expect send("TANK") == "TANK 2/4\n{a1} genetics,telemetry\n{a2} genetics"
    expect send("TANK {a1}") == "TANK 2/4\n{a2} genetics"
    expect send("HANDLED {a1}") == "HANDLED {a1}"
    expect send("TANK") == "TANK 1/4\n{a2} genetics"

    expect send("STUDY genetics")
      == "STUDY genetics 2027-03-01 today=2/3 season=2/730 shortfall=118"
    move_clock(23h)
    expect send("STUDY genetics")
      == "STUDY genetics 2027-03-02 today=0/3 season=2/730 shortfall=120"
    for name in ["diet", "Diet!"] { expect send("STUDY {name}") == "ERROR unknown_study" }
  })
}

test "TANK lists 16 fish at a time in the order of their tags, and goes on after any tag" {
  tags = List.filled_by(18, i => "3DD.00000000{10 + i}")
  lines = tags.map(tag => "\n{tag} genetics")
  plan = example_plan()
    .set("station.tank_places", 20)
    .set("studies.genetics.daily_quota", 20)
    .set("studies.genetics.season_quota", 7_300)
    .set("groups.yakima-hatchery", tags_json(tags + [b1, b2, b3]))
  with_server(plan, () => {
    set_clock(7)
    for tag in reverse tags { expect send("READ {tag} 14.5") == "DIVERT {tag} genetics" }

    expect send("TANK") == "TANK 18/20{lines[..16].join("")}"
    expect send("TANK 3DD.0000000025") == "TANK 18/20{lines[16..].join("")}"
    expect send("TANK 3DD.000000001f") == "TANK 18/20{lines[10..].join("")}"
    expect send("TANK 3DD.0000000027") == "TANK 18/20"
    expect send("TANK x") == "ERROR bad_tag"
  })
}

test "a malformed request is told what's wrong" {
  with_server(() => {
    expect send("HANDLED") == "ERROR bad_request"
    expect send("HANDLED salmon") == "ERROR bad_tag"
  })
}

test "a request in lower case, or with the wrong number of words, changes nothing" {
  with_server(() => {
    set_clock(7)
    for request in ["read {b1} 14.5", "READ x", "STUDY", "STUDY genetics now", "TANK {b1} now"] {
      expect send(request) == "ERROR bad_request"
    }

    expect send_datagram(token) == "ERROR bad_request"
    expect send("STUDY Genetics") == "ERROR unknown_study"
    expect send("TANK") == "TANK 0/4"
  })
}

test "a temperature can be written in any usual way, and any blanks can part the words" {
  with_server(() => {
    set_clock(7)
    for water in ["+14.5", "14.500000", ".5", "2.1e1"] {
      expect send("READ {b1} {water}") == "DIVERT {b1} genetics"
    }

    expect send("READ\t{b1}  14.5") == "DIVERT {b1} genetics"
    expect send("READ {b1} 2.5e1") == "PASS {b1} too_warm"
  })
}

test "a temperature that can't be read is no temperature" {
  water = each("", "warm", "NaN", "12,5", "21.00001", "9".repeat(30))
  with_server(() => {
    expect send("READ {a1} {water}") == "PASS {a1} no_temperature"
  })
}

test "a read whose temperature can't be read still counts, unless it has no good tag" {
  with_server(() => {
    set_clock(7)
    expect send("READ {a1} NaN") == "PASS {a1} no_temperature"
    expect send("READ {a2} 14.5") == "DIVERT {a2} genetics,telemetry"
    expect send("READ {c1} NaN") == "PASS {c1} unknown_tag"
    expect send("READ x NaN") == "ERROR bad_tag"
    expect send("READ") == "ERROR bad_request"
  })
}

test "a datagram without the token gets no reply, and changes nothing" {
  with_server(() => {
    for prefix in ["", " ", "0123456789abcde ", "0123456789abcdeX ", "{token}0 "] {
      expect send_datagram("{prefix}HANDLED {a1}") == ""
    }

    expect stored_rows("handled_at").is_empty()
  })
}

test "a datagram of over 512 bytes gets no reply, changes nothing, and doesn't spoil the next" {
  with_server(() => {
    for size in [513, 1_024, 65_507] {
      for request in ["READ {b1} 12", "HANDLED {b1}", "TANK"] {
        expect send_datagram("{token} {request}".pad_end(size)) == ""
      }
    }

    // If this were cut to fit, 25 degrees would become 2.
    expect send_datagram("{token} READ {b1}".pad_end(511) + "25") == ""
    expect stored_rows("passages").is_empty() and stored_rows("handled_at").is_empty()

    longest = "{token} READ {b1}".pad_end(510) + "25"
    expect send_datagram(longest) == "PASS {b1} too_warm"
  })
}

test "datagrams of over 512 bytes that waited get no reply, and don't hide a request's wait" {
  with_server(() => {
    main_host().pause(3s)
    replies = tasks.map_index(101, i => {
      if i == 100 { wait(1s) }
      request = "{token} READ {b1} 12".pad_end(if i == 100 { 512 } else { 513 })
      send_datagram(request, client: "antenna-{i}")
    })

    expect replies[..100].all(reply => reply == "") and replies[100] == "RETRY {b1}"
  })
}
