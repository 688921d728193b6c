// The crew's reports: HANDLED, and then MISSED.
import tasks
import server/scenarios {
  move_clock, power_loss, set_disk_fault, start, stored_rows, wait, write_file,
}
import ../main { restart_with, with_machine, with_server }
import ./helpers {
  a1, a2, a3, a4, b1, b2, b3, c1, divert_two_for_genetics, send, send_datagram, set_clock,
}
import ./plans { example_plan, office_hours }

with scenarios

test "HANDLED says when its fish wasn't listed, and still starts its rest" {
  with_server(() => {
    set_clock(7)
    expect send("READ {b1} 14.5") == "DIVERT {b1} genetics"
    expect send("HANDLED 3DD.0000000081") == "HANDLED 3DD.0000000081 unlisted"
    expect send("TANK") == "TANK 1/4\n{b1} genetics"

    expect send("HANDLED {b1}") == "HANDLED {b1}"
    expect send("HANDLED {b1}") == "HANDLED {b1} unlisted"
    expect send("HANDLED {b2}") == "HANDLED {b2} unlisted"
    expect send("READ {b2} 14.5") == "PASS {b2} recently_handled"
  })
}

test "a report of handling outlasts a power failure" {
  with_server(() => {
    expect send("HANDLED 3dd.00000000a1\n") == "HANDLED {a1} unlisted"
    power_loss()
    start([])
    expect stored_rows("handled_at").size == 1
  })
}

test "a fish that's handled while the clock is behind still rests once the clock is put right" {
  with_server(() => {
    expect send("READ {b1} 12") == "DIVERT {b1} genetics"
    power_loss()
    move_clock(-96h)
    start([])
    expect send("HANDLED {b1}") == "HANDLED {b1}"

    move_clock(96h)
    expect send("READ {b1} 12") == "PASS {b1} recently_handled"
  })
}

test "of several reports that one fish was handled at once, just one finds it listed" {
  with_server(() => {
    expect send("READ {b1} 14.5") == "DIVERT {b1} genetics"
    replies = simulate(only: [], () => {
      tasks.map_index(3, i => send("HANDLED {b1}", client: "crew-{i}"))
    })

    expect replies.count(reply => reply == "HANDLED {b1}") == 1
    expect replies.count(reply => reply == "HANDLED {b1} unlisted") == 2
  })
}

fn expect_only_a1_counts() {
  expect send("TANK") == "TANK 1/4\n{a1} genetics"
  expect send("STUDY genetics").ends_with(" today=1/3 season=1/730 shortfall=13")
  expect send("STUDY telemetry").ends_with(" today=0/2 season=0/200 shortfall=8")
}

test "a missed fish gives back its place and its credit for good, and can be sampled again" {
  with_server(() => {
    set_clock(7, "08:00:00")
    expect send("READ {a1} 14.5") == "DIVERT {a1} genetics"
    expect send("READ {a2} 14.5") == "DIVERT {a2} genetics,telemetry"
    set_clock(7, "08:30:00")
    expect send("MISSED {a2}") == "MISSED {a2}"
    expect_only_a1_counts()

    power_loss()
    start([])
    expect send("MISSED {a2}") == "REFUSED {a2}"
    expect_only_a1_counts()
    set_clock(7, "09:00:00")
    expect send("READ {a2} 14.5") == "DIVERT {a2} genetics"
    expect send("READ {a3} 14.5") == "DIVERT {a3} genetics,telemetry"
  })
}

test "a fish that was missed yesterday doesn't come off today's count" {
  with_server(() => {
    set_clock(7, "23:50:00")
    expect send("READ {b1} 14.5") == "DIVERT {b1} genetics"
    set_clock(8, "06:00:00")
    expect send("READ {b2} 14.5") == "DIVERT {b2} genetics"
    set_clock(8, "07:00:00")
    expect send("MISSED {b1}") == "MISSED {b1}"
    expect send("STUDY genetics") == "STUDY genetics 2027-01-08 today=1/3 season=1/730 shortfall=15"
  })
}

test "a study with hours can replace a missed fish at once" {
  with_server(example_plan().add("studies.genetics.hours", office_hours), () => {
    set_clock(7, "08:00:00")
    expect send("READ {b1} 14.5") == "DIVERT {b1} genetics"
    set_clock(7, "08:20:00")
    expect send("READ {b2} 14.5") == "PASS {b2} not_wanted"

    set_clock(7, "08:30:00")
    expect send("MISSED {b1}") == "MISSED {b1}"
    expect send("STUDY genetics").ends_with(" today=0/3 season=0/730 shortfall=14 ready=1")
    expect send("READ {b3} 14.5") == "DIVERT {b3} genetics"
  })
}

test "a study that has left the plan loses a missed fish too" {
  with_server(() => {
    divert_two_for_genetics()
    restart_with(example_plan().rename("genetics", "diet").rename(b1, c1))
    expect send("READ {b3} 14.5") == "DIVERT {b3} diet"
    wait(3h)  // A cleanup mustn't take the day of its credit.
    expect send("MISSED {b1}") == "MISSED {b1}"
    expect send("STUDY diet").contains("today=1/3 season=1/730")

    restart_with(example_plan())
    expect send("STUDY genetics").contains("today=1/3 season=1/730")
  })
}

test "MISSED is refused for a fish that isn't listed, and a malformed one is told what's wrong" {
  with_server(() => {
    set_clock(7, "08:00:00")
    expect send("READ {b1} 14.5") == "DIVERT {b1} genetics"
    set_clock(7, "08:10:00")
    expect send("HANDLED {b1}") == "HANDLED {b1}"

    set_clock(7, "08:30:00")
    rows = stored_rows()
    for tag in [b1, a4] { expect send("MISSED {tag}") == "REFUSED {tag}" }
    expect send("STUDY genetics").ends_with(" today=1/3 season=1/730 shortfall=13")
    expect send("MISSED x") == "ERROR bad_tag"
    expect send("MISSED") == "ERROR bad_request"
    expect stored_rows() == rows
  })
}

test "a fish whose DIVERT was withdrawn can be reported missed, which frees a full tank" {
  with_server(example_plan().set("station.tank_places", 1), () => {
    set_clock(7, "08:00:00")
    expect send("READ {b1} 14.5") == "DIVERT {b1} genetics"
    set_clock(7, "08:00:10")
    expect send("READ {b1} 25") == "PASS {b1} too_warm"
    set_clock(7, "09:00:00")
    expect send("READ {b2} 14.5") == "PASS {b2} tank_full"

    set_clock(7, "10:00:00")
    expect send("MISSED {b1}") == "MISSED {b1}"
    expect send("READ {b3} 14.5") == "DIVERT {b3} genetics"
    expect send("STUDY genetics").ends_with(" today=1/3 season=1/730 shortfall=13")
  })
}

test "a fish whose DIVERT was withdrawn keeps its place until that passage is over" {
  with_server(example_plan().set("station.tank_places", 1), () => {
    set_clock(7, "08:00:00")
    expect send("READ {b1} 14.5") == "DIVERT {b1} genetics"
    set_clock(7, "08:00:10")
    expect send("READ {b1} 25") == "PASS {b1} too_warm"
    set_clock(7, "08:00:20")
    expect send("MISSED {b1}") == "REFUSED {b1}"
    expect send("READ {b2} 14.5") == "PASS {b2} tank_full"

    start([])
    set_clock(7, "08:01:05")
    expect send("MISSED {b1}") == "REFUSED {b1}"
    set_clock(7, "08:02:00")
    expect send("READ {b1} 14.5") == "PASS {b1} recently_handled"
    expect send("MISSED {b1}") == "MISSED {b1}"
    expect send("READ {b3} 14.5") == "DIVERT {b3} genetics"
  })
}

test "reads that can't be saved hold off a report, but a refused report doesn't hold off the next" {
  with_server(() => {
    expect send("READ {b1} 14.5") == "DIVERT {b1} genetics"
    set_disk_fault(:full)
    wait(40s)
    expect send("READ {b1} 12") == "RETRY {b1}"

    set_disk_fault(:ok)
    wait(40s)
    expect send("MISSED {b1}") == "REFUSED {b1}"
    expect send("READ {b1} 14.5") == "DIVERT {b1} genetics"
    for word in ["REFUSED", "MISSED"] {
      wait(40s)
      expect send("MISSED {b1}") == "{word} {b1}"
    }
  })
}

test "unsaved reads hold off a report even if a new plan has taken the fish out of its group" {
  (water, verdict) = each(("12", "DIVERT {b1} genetics"), ("25", "PASS {b1} too_warm"))
  with_server(() => {
    expect send("READ {b1} 14.5") == "DIVERT {b1} genetics"
    restart_with(example_plan().rename(b1, c1))
    expect send("READ {b1} {water}") == verdict
    set_disk_fault(:full)
    wait(40s)
    expect send("READ {b1} 12") == "RETRY {b1}"

    set_disk_fault(:ok)
    wait(40s)
    expect send("MISSED {b1}") == "REFUSED {b1}"
    expect send("READ {b1} 12") == verdict
  })
}

// The last build without MISSED saved this, after it diverted B1 at 08:00 on 2027-01-07. The zeros
// that padded its log are left off.
const data_before_missed = embed "../../test/data-before-missed/"

test "a fish that an older build listed can only be cleared as handled" {
  with_machine(() => {
    for (name, bytes) in data_before_missed { write_file("data/{name}", bytes) }
    set_clock(7, "10:00:00")
    start([])
    expect send("MISSED {b1}") == "REFUSED {b1}"
    expect send("TANK") == "TANK 1/4\n{b1} genetics"
    expect send("HANDLED {b1}") == "HANDLED {b1}"
    expect send("TANK") == "TANK 0/4"

    // Its next diversion has a day.
    set_clock(11)
    expect send("READ {b1} 14.5") == "DIVERT {b1} genetics"
    wait(2m)
    expect send("MISSED {b1}") == "MISSED {b1}"
    expect send("STUDY genetics").contains("today=0/3 season=1/730")
  })
}

test "of several reports of one fish at once, at most one takes back its credit" {
  words = ["MISSED", "MISSED", each("MISSED", "HANDLED")]
  with_server(() => {
    divert_two_for_genetics()
    move_clock(2m)
    replies = simulate(only: [], () => {
      tasks.map_index(3, i => send("{words[i]} {b1}", client: "crew-{i}"))
    })

    accepted = replies.count(reply => reply == "MISSED {b1}")
    refused = replies.count(reply => reply == "REFUSED {b1}")
    expect accepted + refused == words.count(word => word == "MISSED")
    expect accepted == 1 or (accepted == 0 and replies[2] == "HANDLED {b1}")
    expect send("STUDY genetics").contains("today={2 - accepted}/3 season={2 - accepted}/730")
    expect send("TANK") == "TANK 1/4\n{b2} genetics"
  })
}

test "a fish that comes back just as it's reported is listed and credited only if it's diverted" {
  with_server(() => {
    expect send("READ {b1} 14.5") == "DIVERT {b1} genetics"
    wait(each(59s, 59.9s, 61s))  // The reply came a tenth of a second ago.
    (report, verdict) = simulate(only: [], () => {
      tasks.all(
        () => send("MISSED {b1}", client: "crew"),
        () => send("READ {b1} 12", client: "antenna"),
      )
    })

    if verdict == "DIVERT {b1} genetics" {
      expect send("TANK") == "TANK 1/4\n{b1} genetics"
      expect send("STUDY genetics").contains("today=1/3 season=1/730")
    } else {
      expect report == "MISSED {b1}" and verdict == "PASS {b1} recently_handled"
      expect send("TANK") == "TANK 0/4"
      expect send("STUDY genetics").contains("today=0/3 season=0/730")
    }
  })
}

test "whatever fails, a report that was accepted stands, and sending it again takes nothing more" {
  (missed, refused) = ("MISSED {b1}", "REFUSED {b1}")
  with_server(() => {
    divert_two_for_genetics()
    move_clock(2m)
    first = simulate(() => send(missed, client: "crew"))
    expect first == missed or first == "RETRY {b1}" or first == ""

    second = send(missed)
    expect second == refused or (second == missed and first != missed)
    power_loss()
    start([])
    expect send("STUDY genetics").contains("today=1/3 season=1/730")
    expect send("TANK") == "TANK 1/4\n{b2} genetics"
  })
}

test "a report takes nothing back without the token, or while the disk is full" {
  with_server(() => {
    expect send("READ {b1} 14.5") == "DIVERT {b1} genetics"
    move_clock(2m)
    expect send_datagram("MISSED {b1}") == ""
    set_disk_fault(:full)
    expect send("MISSED {b1}") == "RETRY {b1}"
    expect send("STUDY genetics").contains("today=1/3 season=1/730")

    set_disk_fault(:ok)
    expect send("MISSED 3dd.00000000b1\r\n") == "MISSED {b1}"
  })
}
