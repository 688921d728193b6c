// These tests run the real main on a simulated network, disk and clock.
import net
import system
import tasks
import server/scenarios {
  checkpoint, main_host, move_clock, send_sigterm, set_disk_fault, start, start_command,
  stored_rows, wait, write_file,
}
import ./scenes/helpers { a1, b1, b2, b3, c1, send, send_datagram, set_clock, token }
import ./scenes/plans { TestPlan, example_plan, plan_with_run, tags_json }

with scenarios

// Runs a scene in which the server is already listening. Tests of races need this one, since
// `simulate` can hold up a server that the scene itself started for long enough to get a RETRY.
pub fn with_server(plan: TestPlan = example_plan(), scene: fn()) {
  run_scene(plan, token, autostart: true, scene)
}

// Runs a scene on a machine that has this plan and token, where the server hasn't been started.
pub fn with_machine(plan: TestPlan = example_plan(), station_token: Text? = token, scene: fn()) {
  run_scene(plan, station_token, autostart: false, scene)
}

fn run_scene(plan: TestPlan, station_token: Text?, autostart: Bool, scene: fn()) {
  var settings = arguments(scenarios.port)
  if station_token is some(text) { settings.push("STATION_TOKEN={text}") }
  scenarios.run(
    main,
    autostart,
    settings: settings.map(setting => setting[..]),
    files: [("plan.json", plan.text())],
    scene,
  )
}

// Restarts the server on the same data.
pub fn restart_with(plan: TestPlan) {
  write_file("plan.json", plan.text())
  start([])
}

// Starts a server without waiting for it to listen, so that the test can see it exit.
fn launch(variables: Str = "", port: net.Port = scenarios.port) -> scenarios.HostProcess {
  start_command("{variables} {arguments(port).join(" ")}".trim())
}

fn arguments(port: net.Port) -> List<Text> {
  ["--listen", "127.0.0.1:{port}", "--plan", "plan.json"]
}

pub fn expect_plan_is_refused(plan: TestPlan, complaint: Str) {
  with_machine(plan, () => {
    since = checkpoint()
    expect launch().wait_for_exit(5s) == 2
    expect since.was_logged(complaint)
  })
}

test "a shutdown is prompt" {
  with_server(() => {
    since = checkpoint()
    send_sigterm()
    expect since.exit_codes() == [0] and checkpoint().at - since.at < 1000
  })
}

test "with DATA_THERE, the server starts only on data that it has opened before" {
  with_machine(() => {
    expect launch("DATA_THERE=1").wait_for_exit(5s) is some(code) and code != 0
    for variables in ["", "DATA_THERE=1"] {
      server = launch(variables)
      wait(1s)
      expect send("TANK") == "TANK 0/4"
      server.signal(:term)
      expect server.wait_for_exit(5s) == 0
    }
  })
}

test "the server won't start without a long enough token" {
  with_machine(station_token: each<Text?>(none, "short"), () => {
    since = checkpoint()
    expect launch().wait_for_exit(5s) == 2
    expect since.was_logged("STATION_TOKEN")
  })
}

test "the server won't start with a token that no request could carry, and doesn't log it" {
  (unusable, complaint) = each(
    ("{token} {token}", "can't contain a space"),
    (" {token}", "can't contain a space"),
    ("{token} ", "can't contain a space"),
    (token.pad_end(474, 'x'), "at most 473 bytes"),
    (system.decode_file_name(concat([token, [0xe9]])), "must be UTF-8"),
  )
  with_machine(station_token: unusable, () => {
    since = checkpoint()
    expect launch().wait_for_exit(5s) == 2
    expect since.was_logged(complaint) and not since.was_logged(token)
  })
}

type VariableByte = u8 where it != 0

test "a token is either refused at startup, or works just as it was set" (
  ending: [VariableByte; 3],
) {
  bytes = concat([token, ending.map(byte => u8(byte))])
  with_machine(station_token: system.decode_file_name(bytes), () => {
    exit_code = launch().wait_for_exit(1s)
    if bytes.utf8() is none or bytes.has(' ') {
      expect exit_code == 2
    } else {
      expect send_datagram(concat([bytes, " TANK"])) == "TANK 0/4"
    }
  })
}

test "the longest token leaves room for a study's longest name" {
  (longest, name) = (token.pad_end(473, 'x'), "g".repeat(32))
  with_server(example_plan().rename("genetics", name), () => {
    start(["STATION_TOKEN={longest}"])
    expect send_datagram("{longest} READ {b1} 12.0625\r\n") == "DIVERT {b1} {name}"
    expect send_datagram("{longest} STUDY {name}").contains("today=1/3")
    expect send("TANK") == ""
  })
}

test "the server won't start on a plan with a mistake" {
  expect_plan_is_refused(example_plan().rename(b1, a1), "is in both")
}

test "the server won't start with a water limit above 30" {
  plan = example_plan().set("station.max_water_celsius", each("70", "30.0001"))
  expect_plan_is_refused(plan, "max_water_celsius")
}

test "the water limit can be 30" {
  with_server(example_plan().set("station.max_water_celsius", 30), () => {
    expect send("READ {a1} 30") == "DIVERT {a1} genetics"
  })
}

test "the server won't start with a study that can never get a fish" {
  plan = plan_with_run().add("groups.late", "[]").set("studies.run.groups", each("[]", `["late"]`))
  expect_plan_is_refused(plan, "the study run")
}

test "a study can have an empty group beside one with tags" {
  plan = plan_with_run()
    .add("groups.late", "[]")
    .set("studies.run.groups", `["late", "yakima-hatchery"]`)
  with_server(plan, () => {
    set_clock(7)
    expect send("READ {b1} 14.5") == "DIVERT {b1} genetics,run"
  })
}

test "a shutdown lets a verdict that's being saved reach the gate" {
  with_server(() => {
    set_disk_fault(:slow(200ms))
    (reply, _) = tasks.all(
      () => send("READ {b1} 12"),
      () => {
        wait(50ms)
        send_sigterm()
      },
    )
    expect reply == "DIVERT {b1} genetics"
  })
}

test "old passages are cleaned up, but the tank and the rests are kept" {
  with_server(() => {
    expect send("READ {b1} 12") == "DIVERT {b1} genetics"
    expect send("HANDLED {b2}") == "HANDLED {b2} unlisted"
    expect stored_rows("passages").size == 1

    wait(3h)
    expect stored_rows("passages").is_empty()
    for tag in [b1, b2] { expect send("READ {tag} 12").ends_with("recently_handled") }
  })
}

test "a passage keeps its verdict through a cleanup" {
  with_server(() => {
    expect send("READ {a1} 25") == "PASS {a1} too_warm"
    wait(2h - 20s)
    expect send("READ {b1} 12") == "DIVERT {b1} genetics"
    expect send("READ {b2} 25") == "PASS {b2} too_warm"
    expect stored_rows("passages").size == 3

    wait(40s)
    expect stored_rows("passages").size == 2
    expect send("READ {b1} 12") == "DIVERT {b1} genetics"
    expect send("READ {b2} 12") == "PASS {b2} too_warm"
  })
}

// With an interval of 2, a passage that counted twice would turn from PASS to DIVERT.
fn hour_gap_and_every_second_fish() -> TestPlan {
  example_plan().set("station.passage_gap_seconds", 3_600).set("studies.genetics.interval", 2)
}

fn read_b1_and_b2_on_a_full_disk() {
  set_disk_fault(:full)
  for tag in [b1, b2] { expect send("READ {tag} 14.5") == "RETRY {tag}" }

  set_disk_fault(:ok)
}

test "reads that can't be saved hold their passage together through a cleanup" {
  with_server(hour_gap_and_every_second_fish(), () => {
    set_clock(7, "08:00:00")
    wait(50m)
    expect send("READ {b1} 14.5") == "PASS {b1} not_wanted"
    expect send("READ {b2} 14.5") == "DIVERT {b2} genetics"
    wait(40m)
    read_b1_and_b2_on_a_full_disk()

    wait(40m)
    expect send("MISSED {b2}") == "REFUSED {b2}"
    expect send("READ {b1} 14.5") == "PASS {b1} not_wanted"
    expect send("READ {b2} 14.5") == "DIVERT {b2} genetics"
    expect send("READ {b3} 14.5") == "PASS {b3} not_wanted"
  })
}

// What becomes of a read that comes 50 minutes after the last.
type Fate = saved | disk_full | waits_an_hour

test "whatever becomes of its reads, a cleanup forgets a passage only once they've stopped" {
  fates = [each(Fate.all), each(Fate.all), each(Fate.all)]
  with_server(hour_gap_and_every_second_fish(), () => {
    expect send("READ {c1} 14.5") == "PASS {c1} unknown_tag"
    for fate in [Fate.saved] + fates[..] + [Fate.saved] {
      wait(50m)
      match fate {
        :saved => {
          expect send("READ {b1} 14.5") == "PASS {b1} not_wanted"
          expect send("READ {b2} 14.5") == "DIVERT {b2} genetics"
        }
        :disk_full => read_b1_and_b2_on_a_full_disk()
        :waits_an_hour => {
          main_host().pause(1h)
          tasks.each_index(2, i => {
            tag = [b1, b2][i]
            expect send("READ {tag} 14.5", client: "antenna-{i}", patience: 2h) == "RETRY {tag}"
          })
        }
      }

      expect send("MISSED {b2}") == "REFUSED {b2}"
    }

    expect stored_rows("passages").size == 2
    wait(3h)
    expect stored_rows("passages").is_empty()
  })
}

test "a cleanup that fails is tried again, and the server carries on" {
  with_server(() => {
    since = checkpoint()
    expect send("READ {a1} 25") == "PASS {a1} too_warm"
    wait(2h - 20s)
    set_disk_fault(:full)
    wait(40s)
    expect since.was_logged("can't remove old passages")

    set_disk_fault(:ok)
    wait(61m)
    expect stored_rows("passages").is_empty()
    expect send("READ {a1} 12") == "DIVERT {a1} genetics,telemetry"
  })
}

test "a read that waits behind a cleanup's slow sync isn't counted" {
  with_server(() => {
    expect send("READ {c1} 14.5") == "PASS {c1} unknown_tag"
    wait(2h - 5s)
    set_disk_fault(:slow(20s))
    wait(10s)
    expect send("READ {b1} 12", patience: 1m) == "RETRY {b1}"

    set_disk_fault(:ok)
    wait(1m)
    expect send("TANK") == "TANK 0/4"
  })
}

test "one cleanup goes on past its first batch" {
  with_server(() => {
    for number in 0..1_001 {
      expect send("READ 3DE.{number.zero_pad(10)} 12").ends_with("unknown_tag")
    }

    move_clock(1h)
    expect stored_rows("passages").size == 1_001
    wait(1h)
    expect stored_rows("passages").is_empty()
  })
}

test "a cleanup gets past a whole batch of passages that are still going" {
  tags = List.filled_by(1_000, number => "3DE.{number.zero_pad(10)}")
  with_server(hour_gap_and_every_second_fish().add("groups.late", tags_json(tags)), () => {
    wait(50m)
    for tag in tags { expect send("READ {tag} 12") == "PASS {tag} not_wanted" }
    expect send("READ {c1} 14.5") == "PASS {c1} unknown_tag"
    wait(40m)
    set_disk_fault(:full)
    for tag in tags { expect send("READ {tag} 12") == "RETRY {tag}" }

    set_disk_fault(:ok)
    wait(40m)
    expect stored_rows("passages").size == 1_000
  })
}
