// Power failures, disks that fail or stall, and a server that freezes.
import tasks
import server/scenarios { main_host, move_clock, power_loss, set_disk_fault, start, wait }
import ../main { with_server }
import ./helpers { a1, a2, b1, b2, b3, c1, send }
import ./plans { example_plan }

with scenarios

test "passages, counts, the tank and rests all outlast a power failure" {
  with_server(() => {
    expect send("READ {b1} 12") == "DIVERT {b1} genetics"
    expect send("READ {a1} 25") == "PASS {a1} too_warm"
    expect send("HANDLED {b2}") == "HANDLED {b2} unlisted"

    power_loss()
    start([])
    expect send("READ {b1} 12") == "DIVERT {b1} genetics"
    expect send("READ {a1} 12") == "PASS {a1} too_warm"
    expect send("READ {b2} 12") == "PASS {b2} recently_handled"
    expect send("READ {a2} 12") == "DIVERT {a2} genetics,telemetry"
    expect send("STUDY genetics").contains("today=2/3 season=2/730")
    expect send("TANK").starts_with("TANK 2/4")
  })
}

// This runs many times, with a crash, a power loss or a bad disk at each write and sync in turn.
test "whatever fails, a verdict that was sent stands, and the fish counts once" {
  // `simulate` can take a minute to end a fault, and the passage has to last through that.
  with_server(example_plan().set("station.passage_gap_seconds", 3_600), () => {
    diverted = "DIVERT {b1} genetics"
    first = simulate(() => send("READ {b1} 12", client: "first"))
    expect first == diverted or first == "RETRY {b1}" or first == ""
    if first == diverted { expect send("TANK") == "TANK 1/4\n{b1} genetics" }

    expect send("READ {b1} 12") == diverted
    power_loss()
    start([])
    expect send("STUDY genetics").contains("today=1/3 season=1/730")
    expect send("TANK") == "TANK 1/4\n{b1} genetics"
  })
}

test "whatever fails, a warm read isn't diverted, and a withdrawal that was sent stands" {
  (diverted, passed) = ("DIVERT {b1} genetics", "PASS {b1} too_warm")
  with_server(example_plan().set("station.passage_gap_seconds", 3_600), () => {
    expect send("READ {b1} 12") == diverted
    warm = simulate(() => send("READ {b1} 25", client: "warm"))
    expect warm == passed or warm == "RETRY {b1}" or warm == ""

    power_loss()
    start([])
    if warm == passed { expect send("READ {b1} 12") == passed }
    expect send("STUDY genetics").contains("today=1/3 season=1/730")
    expect send("TANK") == "TANK 1/4\n{b1} genetics"
  })
}

test "no fish is diverted or counted while the disk is full" {
  with_server(() => {
    set_disk_fault(:full)
    expect send("READ {b1} 12") == "RETRY {b1}"
    expect send("TANK") == "TANK 0/4"

    set_disk_fault(:ok)
    expect send("READ {b1} 12") == "DIVERT {b1} genetics"
  })
}

test "a withdrawal isn't sent, and doesn't stand, until it's saved" {
  with_server(() => {
    expect send("READ {b1} 12") == "DIVERT {b1} genetics"
    set_disk_fault(:full)
    expect send("READ {b1} 25") == "RETRY {b1}"

    set_disk_fault(:ok)
    expect send("READ {b1} 12") == "DIVERT {b1} genetics"
    expect send("READ {b1} 25") == "PASS {b1} too_warm"
  })
}

test "a read that runs out of time behind a slow write isn't counted" {
  with_server(() => {
    set_disk_fault(:slow(3s))
    (writing, waiting) = tasks.all(
      () => send("READ {b1} 12", client: "first"),
      () => {
        wait(1s)
        send("READ {b2} 12", client: "second")
      },
    )
    expect writing == "DIVERT {b1} genetics"
    expect waiting == "RETRY {b2}"

    set_disk_fault(:ok)
    wait(10s)
    expect send("TANK") == "TANK 1/4\n{b1} genetics"
  })
}

test "a verdict that takes seven seconds to save is still sent" {
  with_server(() => {
    set_disk_fault(:slow(7s))
    expect send("READ {b1} 12", patience: 1m) == "DIVERT {b1} genetics"
    set_disk_fault(:ok)
  })
}

// A scene's slowest sync takes 30 seconds.
type StallSeconds = Int where 1 <= it <= 30

// Has the disk take this long over whatever it's asked to sync in the next moment.
fn stall_disk(seconds: StallSeconds) {
  set_disk_fault(:slow(1s * seconds))
  wait(200ms)
  set_disk_fault(:ok)
}

test "however long the disk stalls, each read is answered, and counts only if it's told to divert" (
  stall: StallSeconds,
  later: [StallSeconds; 2],
) {
  with_server(() => {
    tags = [b1, b2, b3]
    delays = [0s, 1s * later[0], 1s * later[1]]
    (_, replies) = tasks.all(
      () => stall_disk(stall),
      () => tasks.map_index(3, i => {
        wait(delays[i])
        send("READ {tags[i]} 12", client: "antenna-{i}", patience: 1m)
      }),
    )

    tank = send("TANK")
    for i, tag in tags {
      is_diverted = replies[i] == "DIVERT {tag} genetics"
      expect is_diverted or (replies[i] == "RETRY {tag}" and 0s < delays[i] < 1s * stall)
      expect tank.contains(tag) == is_diverted
    }
  })
}

// The server goes on receiving during a verdict's sync. Any other call on a stalled disk freezes
// it.
type Stall = sync | freeze

// A time in steps of 300 ms, which keep clear of the half second that a request may wait.
type Steps = Int where 1 <= it <= 12

test "however the disk stalls, a request that waits over half a second changes nothing" (
  stall: Stall,
  length: Steps,
  sent: [Steps; 3],
) {
  requests = [
    (b1, "READ {b1} 12", "DIVERT {b1} genetics"),
    (b2, "HANDLED {b2}", "HANDLED {b2}"),
    (b3, "MISSED {b3}", "MISSED {b3}"),
  ]
  with_server(() => {
    for tag in [b2, b3] { expect send("READ {tag} 14.5") == "DIVERT {tag} genetics" }
    move_clock(2m)
    tank_before = send("TANK")
    match stall {
      :sync => set_disk_fault(:slow(300ms * length))
      :freeze => main_host().pause(300ms * length)
    }

    (_, replies) = tasks.all(
      () => send("READ {c1} 12", patience: 1m),
      () => tasks.map_index(3, i => {
        wait(300ms * sent[i])
        set_disk_fault(:ok)
        send(requests[i].1, client: "caller-{i}", patience: 1m)
      }),
    )

    tank = send("TANK")
    for i, (tag, _, done) in requests {
      waited = 300ms * (length - sent[i])
      is_in_doubt = stall is :freeze and waited >= 0s and 300ms * length > 500ms
      expect replies[i] == done or replies[i] == "RETRY {tag}"
      if waited > 500ms {
        expect replies[i] != done
      } else if not is_in_doubt {
        expect replies[i] == done
      }

      expect (tank.contains(tag) != tank_before.contains(tag)) == (replies[i] == done)
    }
  })
}

test "reads that can't be saved still hold their passage together" {
  with_server(example_plan().set("studies.genetics.interval", 2), () => {
    expect send("READ {b1} 12") == "PASS {b1} not_wanted"
    set_disk_fault(:full)
    wait(40s)
    expect send("READ {b1} 12") == "RETRY {b1}"

    set_disk_fault(:ok)
    wait(40s)
    expect send("READ {b1} 12") == "PASS {b1} not_wanted"
    expect send("READ {b2} 12") == "DIVERT {b2} genetics"
  })
}

table DiskHealth | fault: scenarios.DiskFault {
  working        | :ok
  full           | :full
  failing        | :error
  slow           | :slow(3s)
}

// These are shorter than a gap of two seconds, even if a read is a little late.
type PauseTenths = Int where 1 <= it <= 19

// Has the disk behave in this way, and reads the fish after this pause.
data Reread { disk: DiskHealth, pause: PauseTenths }

test "whatever the disk does, a passage lasts as long as its reads keep coming, and no longer" (
  rereads: [Reread; 6],
  is_wanted: Bool,
) {
  plan = example_plan()
    .set("station.passage_gap_seconds", 2)
    .set("studies.genetics.interval", if is_wanted { 1 } else { 2 })
  (read, diverted) = ("READ {b1} 12", "DIVERT {b1} genetics")
  (verdict, next_verdict) = if is_wanted {
    (diverted, "PASS {b1} recently_handled")
  } else {
    ("PASS {b1} not_wanted", diverted)
  }

  with_server(plan, () => {
    expect send(read) == verdict
    replies = tasks.map_index(rereads.size, i => {
      // The first reply came a tenth of a second ago.
      wait(100ms * (rereads[..i + 1].sum(reread => reread.pause) - 1))
      set_disk_fault(rereads[i].disk.fault, optional: true)
      send(read, client: "antenna-{i}", patience: 1m)
    })

    expect replies.all(reply => reply == verdict or reply == "RETRY {b1}")

    // A read that's lost after a longer silence doesn't bring the passage back.
    set_disk_fault(:full, optional: true)
    wait(2s + 100ms)
    expect send(read) == "RETRY {b1}"
    set_disk_fault(:ok)
    wait(1s)
    expect send(read) == next_verdict
  })
}

test "whenever the server freezes, a fish that lingers counts once and keeps its place" (
  pauses: [PauseTenths; 4],
  freeze_at: Steps,
  length: Steps,
) {
  (diverted, retry) = ("DIVERT {b1} genetics", "RETRY {b1}")
  with_server(example_plan().set("station.passage_gap_seconds", 2), () => {
    for tag in [b2, b1] { expect send("READ {tag} 14.5") == "DIVERT {tag} genetics" }
    _ = tasks.all(
      () => {
        wait(300ms * freeze_at)
        main_host().pause(300ms * length)
      },
      // These go on until after the latest freeze.
      () => tasks.each_index(pauses.size + 4, i => {
        wait(100ms * ((pauses[..] + [19; 4])[..i + 1].sum(pause => Int(pause)) - 1))
        verdict = send("READ {b1} 12", client: "antenna-{i}")
        expect verdict == diverted or verdict == retry
      }),
      () => tasks.each_index(7, i => {
        wait(1s * i)
        reply = send("MISSED {b1}", client: "crew-{i}")
        expect reply == "REFUSED {b1}" or reply == retry
      }),
    )

    expect send("READ {b1} 14.5") == "DIVERT {b1} genetics"

    // The freeze doesn't keep a silent fish's passage going.
    expect send("MISSED {b2}") == "MISSED {b2}"
  })
}
