// These tests run the real main on a simulated network, disk and clock.
import net
import system
import tasks
import server/scenarios {
  checkpoint, main_host, move_clock, power_loss, send_sigterm, set_disk_fault, start, start_command,
  stored_rows, wait, write_file,
}
import ./scenes/helpers { a1, a2, b1, b2, b3, c1, send, send_datagram, set_clock, token }
import ./scenes/plans { TestPlan, example_plan, plan_with_run, tags_json }

with scenarios

// Runs a scene in which the server is already listening. Tests of races need this one, since
// `simulate` can hold up a server that the scene itself started for long enough to get a RETRY.
pub fn with_server(plan: TestPlan = example_plan(), scene: fn()) {
  run_scene(plan, token, autostart: true, scene)
}

// Runs a scene on a machine that has this plan and token, where the server hasn't been started.
pub fn with_machine(plan: TestPlan = example_plan(), station_token: Text? = token, scene: fn()) {
  run_scene(plan, station_token, autostart: false, scene)
}

fn run_scene(plan: TestPlan, station_token: Text?, autostart: Bool, scene: fn()) {
  var settings = arguments(scenarios.port)
  if station_token is some(text) { settings.push("STATION_TOKEN={text}") }
  scenarios.run(
    main,
    autostart,
    settings: settings.map(setting => setting[..]),
    files: [("plan.json", plan.text())],
    scene,
  )
}

// Restarts the server on the same data.
pub fn restart_with(plan: TestPlan) {
  write_file("plan.json", plan.text())
  start([])
}

// Starts a server without waiting for it to listen, so that the test can see it exit.
fn launch(variables: Str = "", port: net.Port = scenarios.port) -> scenarios.HostProcess {
  start_command("{variables} {arguments(port).join(" ")}".trim())
}

fn arguments(port: net.Port) -> List<Text> {
  ["--listen", "127.0.0.1:{port}", "--plan", "plan.json"]
}

pub fn expect_plan_is_refused(plan: TestPlan, complaint: Str) {
  with_machine(plan, () => {
    since = checkpoint()
    expect launch().wait_for_exit(5s) == 2
    expect since.was_logged(complaint)
  })
}

test "a shutdown is prompt" {
  with_server(() => {
    since = checkpoint()
    send_sigterm()
    expect since.exit_codes() == [0] and checkpoint().at - since.at < 1000
  })
}

test "with DATA_THERE, the server starts only on data that it has opened before" {
  with_machine(() => {
    expect launch("DATA_THERE=1").wait_for_exit(5s) is some(code) and code != 0
    for variables in ["", "DATA_THERE=1"] {
      server = launch(variables)
      wait(1s)
      expect send("TANK") == "TANK 0/4"
      server.signal(:term)
      expect server.wait_for_exit(5s) == 0
    }
  })
}

test "the server won't start without a long enough token" {
  with_machine(station_token: each<Text?>(none, "short"), () => {
    since = checkpoint()
    expect launch().wait_for_exit(5s) == 2
    expect since.was_logged("STATION_TOKEN")
  })
}

test "the server won't start with a token that no request could carry, and doesn't log it" {
  (unusable, complaint) = each(
    ("{token} {token}", "can't contain a space"),
    (" {token}", "can't contain a space"),
    ("{token} ", "can't contain a space"),
    (token.pad_end(474, 'x'), "at most 473 bytes"),
    (system.decode_file_name(concat([token, [0xe9]])), "must be UTF-8"),
  )
  with_machine(station_token: unusable, () => {
    since = checkpoint()
    expect launch().wait_for_exit(5s) == 2
    expect since.was_logged(complaint) and not since.was_logged(token)
  })
}

type VariableByte = u8 where it != 0

test "a token is either refused at startup, or works just as it was set" (
  ending: [VariableByte; 3],
) {
  bytes = concat([token, ending.map(byte => u8(byte))])
  with_machine(station_token: system.decode_file_name(bytes), () => {
    exit_code = launch().wait_for_exit(1s)
    if bytes.utf8() is none or bytes.has(' ') {
      expect exit_code == 2
    } else {
      expect send_datagram(concat([bytes, " TANK"])) == "TANK 0/4"
    }
  })
}

test "the longest token leaves room for a study's longest name" {
  (longest, name) = (token.pad_end(473, 'x'), "g".repeat(32))
  with_server(example_plan().rename("genetics", name), () => {
    start(["STATION_TOKEN={longest}"])
    expect send_datagram("{longest} READ {b1} 12.0625\r\n") == "DIVERT {b1} {name}"
    expect send_datagram("{longest} STUDY {name}").contains("today=1/3")
    expect send("TANK") == ""
  })
}

test "the server won't start on a plan with a mistake" {
  expect_plan_is_refused(example_plan().rename(b1, a1), "is in both")
}

test "the server won't start with a water limit above 30" {
  plan = example_plan().set("station.max_water_celsius", each("70", "30.0001"))
  expect_plan_is_refused(plan, "max_water_celsius")
}

test "the water limit can be 30" {
  with_server(example_plan().set("station.max_water_celsius", 30), () => {
    expect send("READ {a1} 30") == "DIVERT {a1} genetics"
  })
}

test "the server won't start with a study that can never get a fish" {
  plan = plan_with_run().add("groups.late", "[]").set("studies.run.groups", each("[]", `["late"]`))
  expect_plan_is_refused(plan, "the study run")
}

test "a study can have an empty group beside one with tags" {
  plan = plan_with_run()
    .add("groups.late", "[]")
    .set("studies.run.groups", `["late", "yakima-hatchery"]`)
  with_server(plan, () => {
    set_clock(7)
    expect send("READ {b1} 14.5") == "DIVERT {b1} genetics,run"
  })
}

test "passages, counts, the tank and rests all outlast a power failure" {
  with_server(() => {
    expect send("READ {b1} 12") == "DIVERT {b1} genetics"
    expect send("READ {a1} 25") == "PASS {a1} too_warm"
    expect send("HANDLED {b2}") == "HANDLED {b2} unlisted"

    power_loss()
    start([])
    expect send("READ {b1} 12") == "DIVERT {b1} genetics"
    expect send("READ {a1} 12") == "PASS {a1} too_warm"
    expect send("READ {b2} 12") == "PASS {b2} recently_handled"
    expect send("READ {a2} 12") == "DIVERT {a2} genetics,telemetry"
    expect send("STUDY genetics").contains("today=2/3 season=2/730")
    expect send("TANK").starts_with("TANK 2/4")
  })
}

// This runs many times, with a crash, a power loss or a bad disk at each write and sync in turn.
test "whatever fails, a verdict that was sent stands, and the fish counts once" {
  // `simulate` can take a minute to end a fault, and the passage has to last through that.
  with_server(example_plan().set("station.passage_gap_seconds", 3_600), () => {
    diverted = "DIVERT {b1} genetics"
    first = simulate(() => send("READ {b1} 12", client: "first"))
    expect first == diverted or first == "RETRY {b1}" or first == ""
    if first == diverted { expect send("TANK") == "TANK 1/4\n{b1} genetics" }

    expect send("READ {b1} 12") == diverted
    power_loss()
    start([])
    expect send("STUDY genetics").contains("today=1/3 season=1/730")
    expect send("TANK") == "TANK 1/4\n{b1} genetics"
  })
}

test "whatever fails, a warm read isn't diverted, and a withdrawal that was sent stands" {
  (diverted, passed) = ("DIVERT {b1} genetics", "PASS {b1} too_warm")
  with_server(example_plan().set("station.passage_gap_seconds", 3_600), () => {
    expect send("READ {b1} 12") == diverted
    warm = simulate(() => send("READ {b1} 25", client: "warm"))
    expect warm == passed or warm == "RETRY {b1}" or warm == ""

    power_loss()
    start([])
    if warm == passed { expect send("READ {b1} 12") == passed }
    expect send("STUDY genetics").contains("today=1/3 season=1/730")
    expect send("TANK") == "TANK 1/4\n{b1} genetics"
  })
}

test "a withdrawal isn't sent, and doesn't stand, until it's saved" {
  with_server(() => {
    expect send("READ {b1} 12") == "DIVERT {b1} genetics"
    set_disk_fault(:full)
    expect send("READ {b1} 25") == "RETRY {b1}"

    set_disk_fault(:ok)
    expect send("READ {b1} 12") == "DIVERT {b1} genetics"
    expect send("READ {b1} 25") == "PASS {b1} too_warm"
  })
}

test "no fish is diverted or counted while the disk is full" {
  with_server(() => {
    set_disk_fault(:full)
    expect send("READ {b1} 12") == "RETRY {b1}"
    expect send("TANK") == "TANK 0/4"

    set_disk_fault(:ok)
    expect send("READ {b1} 12") == "DIVERT {b1} genetics"
  })
}

test "a read that runs out of time behind a slow write isn't counted" {
  with_server(() => {
    set_disk_fault(:slow(3s))
    (writing, waiting) = tasks.all(
      () => send("READ {b1} 12", client: "first"),
      () => {
        wait(1s)
        send("READ {b2} 12", client: "second")
      },
    )
    expect writing == "DIVERT {b1} genetics"
    expect waiting == "RETRY {b2}"

    set_disk_fault(:ok)
    wait(10s)
    expect send("TANK") == "TANK 1/4\n{b1} genetics"
  })
}

test "a verdict that takes seven seconds to save is still sent" {
  with_server(() => {
    set_disk_fault(:slow(7s))
    expect send("READ {b1} 12", patience: 1m) == "DIVERT {b1} genetics"
    set_disk_fault(:ok)
  })
}

// A scene's slowest sync takes 30 seconds.
type StallSeconds = Int where 1 <= it <= 30

// Has the disk take this long over whatever it's asked to sync in the next moment.
fn stall_disk(seconds: StallSeconds) {
  set_disk_fault(:slow(1s * seconds))
  wait(200ms)
  set_disk_fault(:ok)
}

test "however long the disk stalls, each read is answered, and counts only if it's told to divert" (
  stall: StallSeconds,
  later: [StallSeconds; 2],
) {
  with_server(() => {
    tags = [b1, b2, b3]
    delays = [0s, 1s * later[0], 1s * later[1]]
    (_, replies) = tasks.all(
      () => stall_disk(stall),
      () => tasks.map_index(3, i => {
        wait(delays[i])
        send("READ {tags[i]} 12", client: "antenna-{i}", patience: 1m)
      }),
    )

    tank = send("TANK")
    for i, tag in tags {
      is_diverted = replies[i] == "DIVERT {tag} genetics"
      expect is_diverted or (replies[i] == "RETRY {tag}" and 0s < delays[i] < 1s * stall)
      expect tank.contains(tag) == is_diverted
    }
  })
}

// The server goes on receiving during a verdict's sync. Any other call on a stalled disk freezes
// it.
type Stall = sync | freeze

// A time in steps of 300 ms, which keep clear of the half second that a request may wait.
type Steps = Int where 1 <= it <= 12

test "however the disk stalls, a request that waits over half a second changes nothing" (
  stall: Stall,
  length: Steps,
  sent: [Steps; 3],
) {
  requests = [
    (b1, "READ {b1} 12", "DIVERT {b1} genetics"),
    (b2, "HANDLED {b2}", "HANDLED {b2}"),
    (b3, "MISSED {b3}", "MISSED {b3}"),
  ]
  with_server(() => {
    for tag in [b2, b3] { expect send("READ {tag} 14.5") == "DIVERT {tag} genetics" }
    move_clock(2m)
    tank_before = send("TANK")
    match stall {
      :sync => set_disk_fault(:slow(300ms * length))
      :freeze => main_host().pause(300ms * length)
    }

    (_, replies) = tasks.all(
      () => send("READ {c1} 12", patience: 1m),
      () => tasks.map_index(3, i => {
        wait(300ms * sent[i])
        set_disk_fault(:ok)
        send(requests[i].1, client: "caller-{i}", patience: 1m)
      }),
    )

    tank = send("TANK")
    for i, (tag, _, done) in requests {
      waited = 300ms * (length - sent[i])
      is_in_doubt = stall is :freeze and waited >= 0s and 300ms * length > 500ms
      expect replies[i] == done or replies[i] == "RETRY {tag}"
      if waited > 500ms {
        expect replies[i] != done
      } else if not is_in_doubt {
        expect replies[i] == done
      }

      expect (tank.contains(tag) != tank_before.contains(tag)) == (replies[i] == done)
    }
  })
}

test "reads that can't be saved still hold their passage together" {
  with_server(example_plan().set("studies.genetics.interval", 2), () => {
    expect send("READ {b1} 12") == "PASS {b1} not_wanted"
    set_disk_fault(:full)
    wait(40s)
    expect send("READ {b1} 12") == "RETRY {b1}"

    set_disk_fault(:ok)
    wait(40s)
    expect send("READ {b1} 12") == "PASS {b1} not_wanted"
    expect send("READ {b2} 12") == "DIVERT {b2} genetics"
  })
}

table DiskHealth | fault: scenarios.DiskFault {
  working        | :ok
  full           | :full
  failing        | :error
  slow           | :slow(3s)
}

// These are shorter than a gap of two seconds, even if a read is a little late.
type PauseTenths = Int where 1 <= it <= 19

// Has the disk behave in this way, and reads the fish after this pause.
data Reread { disk: DiskHealth, pause: PauseTenths }

test "whatever the disk does, a passage lasts as long as its reads keep coming, and no longer" (
  rereads: [Reread; 6],
  is_wanted: Bool,
) {
  plan = example_plan()
    .set("station.passage_gap_seconds", 2)
    .set("studies.genetics.interval", if is_wanted { 1 } else { 2 })
  (read, diverted) = ("READ {b1} 12", "DIVERT {b1} genetics")
  (verdict, next_verdict) = if is_wanted {
    (diverted, "PASS {b1} recently_handled")
  } else {
    ("PASS {b1} not_wanted", diverted)
  }

  with_server(plan, () => {
    expect send(read) == verdict
    replies = tasks.map_index(rereads.size, i => {
      // The first reply came a tenth of a second ago.
      wait(100ms * (rereads[..i + 1].sum(reread => reread.pause) - 1))
      set_disk_fault(rereads[i].disk.fault, optional: true)
      send(read, client: "antenna-{i}", patience: 1m)
    })

    expect replies.all(reply => reply == verdict or reply == "RETRY {b1}")

    // A read that's lost after a longer silence doesn't bring the passage back.
    set_disk_fault(:full, optional: true)
    wait(2s + 100ms)
    expect send(read) == "RETRY {b1}"
    set_disk_fault(:ok)
    wait(1s)
    expect send(read) == next_verdict
  })
}

test "whenever the server freezes, a fish that lingers counts once and keeps its place" (
  pauses: [PauseTenths; 4],
  freeze_at: Steps,
  length: Steps,
) {
  (diverted, retry) = ("DIVERT {b1} genetics", "RETRY {b1}")
  with_server(example_plan().set("station.passage_gap_seconds", 2), () => {
    for tag in [b2, b1] { expect send("READ {tag} 14.5") == "DIVERT {tag} genetics" }
    _ = tasks.all(
      () => {
        wait(300ms * freeze_at)
        main_host().pause(300ms * length)
      },
      // These go on until after the latest freeze.
      () => tasks.each_index(pauses.size + 4, i => {
        wait(100ms * ((pauses[..] + [19; 4])[..i + 1].sum(pause => Int(pause)) - 1))
        verdict = send("READ {b1} 12", client: "antenna-{i}")
        expect verdict == diverted or verdict == retry
      }),
      () => tasks.each_index(7, i => {
        wait(1s * i)
        reply = send("MISSED {b1}", client: "crew-{i}")
        expect reply == "REFUSED {b1}" or reply == retry
      }),
    )

    expect send("READ {b1} 14.5") == "DIVERT {b1} genetics"

    // The freeze doesn't keep a silent fish's passage going.
    expect send("MISSED {b2}") == "MISSED {b2}"
  })
}

test "a shutdown lets a verdict that's being saved reach the gate" {
  with_server(() => {
    set_disk_fault(:slow(200ms))
    (reply, _) = tasks.all(
      () => send("READ {b1} 12"),
      () => {
        wait(50ms)
        send_sigterm()
      },
    )
    expect reply == "DIVERT {b1} genetics"
  })
}

test "old passages are cleaned up, but the tank and the rests are kept" {
  with_server(() => {
    expect send("READ {b1} 12") == "DIVERT {b1} genetics"
    expect send("HANDLED {b2}") == "HANDLED {b2} unlisted"
    expect stored_rows("passages").size == 1

    wait(3h)
    expect stored_rows("passages").is_empty()
    for tag in [b1, b2] { expect send("READ {tag} 12").ends_with("recently_handled") }
  })
}

test "a passage keeps its verdict through a cleanup" {
  with_server(() => {
    expect send("READ {a1} 25") == "PASS {a1} too_warm"
    wait(2h - 20s)
    expect send("READ {b1} 12") == "DIVERT {b1} genetics"
    expect send("READ {b2} 25") == "PASS {b2} too_warm"
    expect stored_rows("passages").size == 3

    wait(40s)
    expect stored_rows("passages").size == 2
    expect send("READ {b1} 12") == "DIVERT {b1} genetics"
    expect send("READ {b2} 12") == "PASS {b2} too_warm"
  })
}

// With an interval of 2, a passage that counted twice would turn from PASS to DIVERT.
fn hour_gap_and_every_second_fish() -> TestPlan {
  example_plan().set("station.passage_gap_seconds", 3_600).set("studies.genetics.interval", 2)
}

fn read_b1_and_b2_on_a_full_disk() {
  set_disk_fault(:full)
  for tag in [b1, b2] { expect send("READ {tag} 14.5") == "RETRY {tag}" }

  set_disk_fault(:ok)
}

test "reads that can't be saved hold their passage together through a cleanup" {
  with_server(hour_gap_and_every_second_fish(), () => {
    set_clock(7, "08:00:00")
    wait(50m)
    expect send("READ {b1} 14.5") == "PASS {b1} not_wanted"
    expect send("READ {b2} 14.5") == "DIVERT {b2} genetics"
    wait(40m)
    read_b1_and_b2_on_a_full_disk()

    wait(40m)
    expect send("MISSED {b2}") == "REFUSED {b2}"
    expect send("READ {b1} 14.5") == "PASS {b1} not_wanted"
    expect send("READ {b2} 14.5") == "DIVERT {b2} genetics"
    expect send("READ {b3} 14.5") == "PASS {b3} not_wanted"
  })
}

// What becomes of a read that comes 50 minutes after the last.
type Fate = saved | disk_full | waits_an_hour

test "whatever becomes of its reads, a cleanup forgets a passage only once they've stopped" {
  fates = [each(Fate.all), each(Fate.all), each(Fate.all)]
  with_server(hour_gap_and_every_second_fish(), () => {
    expect send("READ {c1} 14.5") == "PASS {c1} unknown_tag"
    for fate in [Fate.saved] + fates[..] + [Fate.saved] {
      wait(50m)
      match fate {
        :saved => {
          expect send("READ {b1} 14.5") == "PASS {b1} not_wanted"
          expect send("READ {b2} 14.5") == "DIVERT {b2} genetics"
        }
        :disk_full => read_b1_and_b2_on_a_full_disk()
        :waits_an_hour => {
          main_host().pause(1h)
          tasks.each_index(2, i => {
            tag = [b1, b2][i]
            expect send("READ {tag} 14.5", client: "antenna-{i}", patience: 2h) == "RETRY {tag}"
          })
        }
      }

      expect send("MISSED {b2}") == "REFUSED {b2}"
    }

    expect stored_rows("passages").size == 2
    wait(3h)
    expect stored_rows("passages").is_empty()
  })
}

test "a cleanup that fails is tried again, and the server carries on" {
  with_server(() => {
    since = checkpoint()
    expect send("READ {a1} 25") == "PASS {a1} too_warm"
    wait(2h - 20s)
    set_disk_fault(:full)
    wait(40s)
    expect since.was_logged("can't remove old passages")

    set_disk_fault(:ok)
    wait(61m)
    expect stored_rows("passages").is_empty()
    expect send("READ {a1} 12") == "DIVERT {a1} genetics,telemetry"
  })
}

test "a read that waits behind a cleanup's slow sync isn't counted" {
  with_server(() => {
    expect send("READ {c1} 14.5") == "PASS {c1} unknown_tag"
    wait(2h - 5s)
    set_disk_fault(:slow(20s))
    wait(10s)
    expect send("READ {b1} 12", patience: 1m) == "RETRY {b1}"

    set_disk_fault(:ok)
    wait(1m)
    expect send("TANK") == "TANK 0/4"
  })
}

test "one cleanup goes on past its first batch" {
  with_server(() => {
    for number in 0..1_001 {
      expect send("READ 3DE.{number.zero_pad(10)} 12").ends_with("unknown_tag")
    }

    move_clock(1h)
    expect stored_rows("passages").size == 1_001
    wait(1h)
    expect stored_rows("passages").is_empty()
  })
}

test "a cleanup gets past a whole batch of passages that are still going" {
  tags = List.filled_by(1_000, number => "3DE.{number.zero_pad(10)}")
  with_server(hour_gap_and_every_second_fish().add("groups.late", tags_json(tags)), () => {
    wait(50m)
    for tag in tags { expect send("READ {tag} 12") == "PASS {tag} not_wanted" }
    expect send("READ {c1} 14.5") == "PASS {c1} unknown_tag"
    wait(40m)
    set_disk_fault(:full)
    for tag in tags { expect send("READ {tag} 12") == "RETRY {tag}" }

    set_disk_fault(:ok)
    wait(40m)
    expect stored_rows("passages").size == 1_000
  })
}
