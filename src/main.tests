// A scene runs the real main on a simulated network, disk and clock. This file has the ways to
// begin one, and the tests of starting and stopping. Each other subject has a file in scenes/.
import net
import system
import tasks
import server/scenarios {
  checkpoint, move_clock, send_sigterm, set_disk_fault, start, start_command, wait, write_file,
}
import ./scenes/helpers { a1, b1, b2, b3, c1, send, send_datagram, set_clock, token }
import ./scenes/plans { TestPlan, example_plan, plan_with_run, tags_json }

with scenarios

// Runs a scene in which the server is already listening. Tests of races need this one, since
// `simulate` can hold up a server that the scene itself started for long enough to get a RETRY.
pub fn with_server(plan: TestPlan = example_plan(), scene: fn()) {
  run_scene(plan, token, autostart: true, scene)
}

// Runs a scene on a machine that has this plan and token, where the server hasn't been started.
pub fn with_machine(plan: TestPlan = example_plan(), station_token: Text? = token, scene: fn()) {
  run_scene(plan, station_token, autostart: false, scene)
}

fn run_scene(plan: TestPlan, station_token: Text?, autostart: Bool, scene: fn()) {
  var settings = arguments(scenarios.port)
  if station_token is some(text) { settings.push("STATION_TOKEN={text}") }
  scenarios.run(
    main,
    autostart,
    settings: settings.map(setting => setting[..]),
    files: [("plan.json", plan.text())],
    scene,
  )
}

// Restarts the server on the same data.
pub fn restart_with(plan: TestPlan) {
  write_file("plan.json", plan.text())
  start([])
}

// Starts a server without waiting for it to listen, so that the test can see it exit.
fn launch(variables: Str = "", port: net.Port = scenarios.port) -> scenarios.HostProcess {
  start_command("{variables} {arguments(port).join(" ")}".trim())
}

fn arguments(port: net.Port) -> List<Text> {
  ["--listen", "127.0.0.1:{port}", "--plan", "plan.json"]
}

pub fn expect_plan_is_refused(plan: TestPlan, complaint: Str) {
  with_machine(plan, () => {
    since = checkpoint()
    expect launch().wait_for_exit(5s) == 2
    expect since.was_logged(complaint)
  })
}

const readme: Str = embed "../README.md"

test "the example in README.md gets the replies that it shows, whatever the date" {
  var plan = example_plan()
  for study in ["genetics", "telemetry"] {
    plan = plan
      .set("studies.{study}.first_day", `"0001-01-01"`)
      .set("studies.{study}.last_day", `"9999-12-31"`)
  }

  steps = readme.lines().filter_map(line => line.strip_prefix("    ask "))
  expect steps.size == 5
  with_server(plan, () => {
    move_clock(24h * each(-20_000, 0, 200, 400, 20_000))
    for step in steps {
      (request, reply) = step.cut('#')
      expect send(request.trim()) == reply?.trim()
    }
  })
}

test "with DATA_THERE, the server starts only on data that it has opened before" {
  with_machine(() => {
    expect launch("DATA_THERE=1").wait_for_exit(5s) is some(code) and code != 0
    for variables in ["", "DATA_THERE=1"] {
      server = launch(variables)
      wait(1s)
      expect send("TANK") == "TANK 0/4"
      server.signal(:term)
      expect server.wait_for_exit(5s) == 0
    }
  })
}

test "a second server on the same data exits with 3, and the first carries on" {
  with_server(() => {
    set_clock(7)
    expect send("READ {b1} 14.5") == "DIVERT {b1} genetics"
    expect launch(port: 8091).wait_for_exit(1m) == 3
    expect send("TANK") == "TANK 1/4\n{b1} genetics"
  })
}

test "the server won't start without a long enough token" {
  with_machine(station_token: each<Text?>(none, "short"), () => {
    since = checkpoint()
    expect launch().wait_for_exit(5s) == 2
    expect since.was_logged("STATION_TOKEN")
  })
}

test "the server won't start with a token that no request could carry, and doesn't log it" {
  (unusable, complaint) = each(
    ("{token} {token}", "can't contain a space"),
    (" {token}", "can't contain a space"),
    ("{token} ", "can't contain a space"),
    (token.pad_end(474, 'x'), "at most 473 bytes"),
    (system.decode_file_name(concat([token, [0xe9]])), "must be UTF-8"),
  )
  with_machine(station_token: unusable, () => {
    since = checkpoint()
    expect launch().wait_for_exit(5s) == 2
    expect since.was_logged(complaint) and not since.was_logged(token)
  })
}

type VariableByte = u8 where it != 0

test "a token is either refused at startup, or works just as it was set" (
  ending: [VariableByte; 3],
) {
  bytes = concat([token, ending.map(byte => u8(byte))])
  with_machine(station_token: system.decode_file_name(bytes), () => {
    exit_code = launch().wait_for_exit(1s)
    if bytes.utf8() is none or bytes.has(' ') {
      expect exit_code == 2
    } else {
      expect send_datagram(concat([bytes, " TANK"])) == "TANK 0/4"
    }
  })
}

test "the longest token leaves room for a study's longest name" {
  (longest, name) = (token.pad_end(473, 'x'), "g".repeat(32))
  with_server(example_plan().rename("genetics", name), () => {
    start(["STATION_TOKEN={longest}"])
    expect send_datagram("{longest} READ {b1} 12.0625\r\n") == "DIVERT {b1} {name}"
    expect send_datagram("{longest} STUDY {name}").contains("today=1/3")
    expect send("TANK") == ""
  })
}

test "the server won't start on a plan with a mistake" {
  expect_plan_is_refused(example_plan().rename(b1, a1), "is in both")
}

test "the server won't start with a water limit above 30" {
  plan = example_plan().set("station.max_water_celsius", each("70", "30.0001"))
  expect_plan_is_refused(plan, "max_water_celsius")
}

test "the water limit can be 30" {
  with_server(example_plan().set("station.max_water_celsius", 30), () => {
    expect send("READ {a1} 30") == "DIVERT {a1} genetics"
  })
}

test "the water limit can be below -2, and then no fish is diverted" {
  with_server(example_plan().set("station.max_water_celsius", -3), () => {
    set_clock(7)
    expect send("READ {b1} -2") == "PASS {b1} too_warm"
    expect send("READ {b2} -2.5") == "PASS {b2} no_temperature"
    expect send("READ {b3} -3") == "PASS {b3} no_temperature"
  })
}

test "the server won't start with a study that can never get a fish" {
  plan = plan_with_run().add("groups.late", "[]").set("studies.run.groups", each("[]", `["late"]`))
  expect_plan_is_refused(plan, "the study run")
}

test "a study can have an empty group beside one with tags" {
  plan = plan_with_run()
    .add("groups.late", "[]")
    .set("studies.run.groups", `["late", "yakima-hatchery"]`)
  with_server(plan, () => {
    set_clock(7)
    expect send("READ {b1} 14.5") == "DIVERT {b1} genetics,run"
  })
}

test "a plan can have no studies, and a group can list a tag twice" {
  plan = example_plan()
    .set("studies", `{}`)
    .set("groups.yakima-hatchery", tags_json([b1, b2, b3, b1.lower_ascii()]))
  with_server(plan, () => {
    set_clock(7)
    expect send("READ {b1} 14.5") == "PASS {b1} not_wanted"
    expect send("HANDLED {c1}") == "HANDLED {c1} unlisted"
    expect send("READ {c1} 14.5") == "PASS {c1} recently_handled"
  })
}

test "a shutdown is prompt" {
  with_server(() => {
    since = checkpoint()
    send_sigterm()
    expect since.exit_codes() == [0] and checkpoint().at - since.at < 1000
  })
}

test "a shutdown lets a verdict that's being saved reach the gate" {
  with_server(() => {
    set_disk_fault(:slow(200ms))
    (reply, _) = tasks.all(
      () => send("READ {b1} 12"),
      () => {
        wait(50ms)
        send_sigterm()
      },
    )
    expect reply == "DIVERT {b1} genetics"
  })
}
