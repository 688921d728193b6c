// Has strace delay one write of the built server, which freezes it, and sends requests meanwhile.
//
// It runs in an empty folder, with the program's path in PROGRAM and a free port in PORT.
import exec
import io
import net
import settings
import tasks
import time

const example_plan: Str = embed "../plan.example.json"

const token = "0123456789abcdef"
const b1 = "3DD.00000000B1"
const b2 = "3DD.00000000B2"
const b3 = "3DD.00000000B3"

type CannotTrace {}

// The example plan, moved so that it's around noon on the seventh day of a season of 365.
fn plan_text(gap_seconds: Int = 60, interval: Int = 1) -> Text {
  offset = 720 - time.time_of_day(Clock.now()).ms_since_midnight() / 60_000
  noon = Clock.now() + 1m * offset
  example_plan
    .replace("2027-01-01", "FIRST")
    .replace("2027-06-30", "2027-12-31")
    .replace("2027-12-31", "{time.date(noon + 24h * 358)}")
    .replace("FIRST", "{time.date(noon - 24h * 6)}")
    .replace("-480", "{offset}")
    .replace(`"passage_gap_seconds": 60`, "\"passage_gap_seconds\": {gap_seconds}")
    .replace(`"interval": 1`, "\"interval\": {interval}")
}

fn server_port() -> net.Port { settings.port("PORT") else panic("PORT isn't set") }

// Starts a server with its data in `folder`, and has its next write take this long.
fn with_stalled_server<E>(folder: Str, plan: Str, stall: Duration, scenario: fn() fails E) {
  io.save("plan.json", plan)
  program = Env.get("PROGRAM") else panic("PROGRAM isn't set")
  command =
    exec.any_program(program, ["--listen", "127.0.0.1:{server_port()}", "--plan", "plan.json"])
  options = exec.Start {
    output: :pipe,
    settings: [
      exec.EnvVar { name: "STATION_TOKEN", value: "0123456789abcdef" },
      exec.any_env("DATA", folder),
    ],
  }

  :started(server) = exec.start(command, options) else panic("the server didn't start")
  if Exec.stream(server, :output)?.next() is none { panic("the server didn't listen") }

  delay = "inject=pwrite64:delay_enter={stall.micros()}:when=1"
  trace_command =
    exec.any_program("strace", ["-f", "-o", "/dev/null", "-p", "{Exec.pid(server)}", "-e", delay])
  :started(tracer) = exec.start(trace_command, exec.Start { error: :pipe }) else fail CannotTrace {}
  news = Exec.stream(tracer, :error)?.next() else fail CannotTrace {}
  if not news.contains("attached") { fail CannotTrace {} }

  _ = tasks.sleep(200ms)  // It reports that just before it starts to watch calls.
  scenario()
  _ = exec.stop(tracer, :term, 10s)
  if exec.stop(server, :term, 10s) is not :exited(0) { panic("the server didn't stop cleanly") }
}

fn connect() -> net.Socket {
  :ok(socket) = Udp.connect("127.0.0.1", server_port()) else panic("there's no socket")
  socket
}

fn ask(request: Str) -> Text {
  socket = connect()
  _ = Udp.write(socket, "{token} {request}")
  var bytes = List<u8>()
  received = tasks.limit_waits(30s, () => Udp.receive(socket, edit bytes, 65_507))
  if received is not :ok(_, _) { panic("{request} got no reply") }
  bytes.utf8_lossy().trim_end()
}

fn check(request: Str, expected: Str) {
  reply = ask(request)
  if reply != expected { panic("{request} should get {expected}, but got {reply}") }
}

// Sends each request at its time, without waiting for the replies to the others.
fn check_timed(steps: [(Duration, Text, Text)]) {
  tasks.each_index(steps.size, i => {
    (at, request, expected) = steps[i]
    _ = tasks.sleep(at)
    check(request, expected)
  })
}

fn only_the_fish_being_written_is_credited() {
  with_stalled_server("credit", plan_text(), 4s, () => {
    check_timed([
      (0s, "READ {b1} 14.5", "DIVERT {b1} genetics"),
      (1s, "READ {b2} 14.5", "RETRY {b2}"),
      (2s, "READ {b3} 14.5", "RETRY {b3}"),
      (6s, "TANK", "TANK 1/4\n{b1} genetics"),
    ])
    standing = ask("STUDY genetics")
    if not standing.ends_with(" today=1/3 season=1/730 shortfall=13") { panic("got {standing}") }
    check("READ {b2} 14.5", "DIVERT {b2} genetics")
  })
}

fn a_passage_outlasts_the_stall() {
  with_stalled_server("passage", plan_text(gap_seconds: 5, interval: 2), 8s, () => {
    check_timed([
      (0s, "READ {b1} 14.5", "PASS {b1} not_wanted"),
      (2s, "READ {b1} 14.5", "RETRY {b1}"),
      (4s, "READ {b1} 14.5", "RETRY {b1}"),
      (6s, "READ {b1} 14.5", "RETRY {b1}"),
      (10s, "READ {b1} 14.5", "PASS {b1} not_wanted"),
    ])
    check("READ {b2} 14.5", "DIVERT {b2} genetics")
  })
}

fn a_passage_outlasts_a_full_socket() {
  with_stalled_server("overflow", plan_text(gap_seconds: 4, interval: 2), 5s, () => {
    _ = tasks.all(
      () => check_timed([
        (0s, "READ {b1} 14.5", "PASS {b1} not_wanted"),
        (7s, "READ {b1} 14.5", "PASS {b1} not_wanted"),
      ]),
      () => {
        _ = tasks.sleep(1s)
        socket = connect()
        for _ in 0..10_000 { _ = Udp.write(socket, "{token} READ 3DD.00000000C1 14.5") }
        for _ in 0..3 {
          _ = tasks.sleep(1s)
          _ = Udp.write(socket, "{token} READ {b1} 14.5")  // There's no room for it.
        }
      },
    )
    check("READ {b2} 14.5", "DIVERT {b2} genetics")
  })
}

fn a_waiting_report_frees_no_place() {
  with_stalled_server("report", plan_text(gap_seconds: 5), 8s, () => {
    check_timed([
      (0s, "READ {b1} 14.5", "DIVERT {b1} genetics"),
      (2s, "MISSED {b1}", "RETRY {b1}"),
      (10s, "TANK", "TANK 1/4\n{b1} genetics"),
    ])
  })
}

fn main() {
  {
    only_the_fish_being_written_is_credited()
    a_passage_outlasts_the_stall()
    a_passage_outlasts_a_full_socket()
    a_waiting_report_frees_no_place()
  } catch CannotTrace(_) {
    skip_file = Env.get("SKIP_FILE") else panic("SKIP_FILE isn't set")
    io.save("{skip_file}", "strace can't attach to a process here")
  }
}
