// Runs the built server on real sockets, with the largest replies and a million tags. Several
// antennas read the same fish at once, and then the server is killed and started again. Last,
// every study is given hours and the longest timing, and its first fish are reported missed.
//
// It runs in an empty folder, with the program's path in PROGRAM and a free port in PORT.
import exec
import io
import net
import settings
import tasks
import time

const token = "0123456789abcdef"
const tag_count = 1_000_000
const fish_count = 200
const quota = 150

fn fish(number: Int) -> Text { "3DD.{number.zero_pad(10)}" }

fn study_names() -> List<Text> { List.filled_by(100, number => number.zero_pad(32)) }

// The season's quota is reached before the day's, and by today its pace has caught up with it. So
// the counts are the same even if midnight comes during the run.
fn even_study() -> Text {
  """
    \{"groups": ["all"], "first_day": "0001-01-01", "last_day": "{time.date(Clock.now() + 48h)}",
     "season_quota": {quota}, "daily_quota": 1000000, "interval": 1}
    """
}

// Its target is 500,000 today and tomorrow, so even the first minute of a day releases enough.
fn paced_study() -> Text {
  points = List.filled_by(366, number => {
    day = time.date(Clock.now() + 24h * (number - 364))
    "\{\"day\": \"{day}\", \"percent\": {min(number, 50)}}"
  })

  """
    \{"groups": ["all"], "first_day": "0001-01-01", "last_day": "9999-12-31",
     "season_quota": 1000000, "daily_quota": 1000000, "interval": 1,
     "timing": [{points.join(",")}], "hours": \{"from": "00:00", "until": "24:00"}}
    """
}

fn largest_plan(study: Str, gap_seconds: Int = 3_600) -> Text {
  tags = List.filled_by(tag_count, number => "\"{fish(number)}\"").join(",")
  studies = study_names().map(name => "\"{name}\": {study}").join(",")
  """
    \{"station": \{"tank_places": 1000000, "max_water_celsius": 21, "rest_hours": 72,
                 "passage_gap_seconds": {gap_seconds}, "utc_offset_minutes": 0},
     "groups": \{"all": [{tags}]}, "studies": \{{studies}}}
    """
}

fn start_server(port: net.Port) -> exec.Child {
  program = Env.get("PROGRAM") else panic("PROGRAM isn't set")
  command = exec.any_program(program, ["--listen", "127.0.0.1:{port}", "--plan", "plan.json"])
  options = exec.Start {
    output: :pipe,
    error: :inherit,
    settings: [exec.EnvVar { name: "STATION_TOKEN", value: "0123456789abcdef" }],
  }

  :started(server) = exec.start(command, options) else panic("the server didn't start")
  if Exec.stream(server, :output)?.next() is none { panic("the server didn't listen") }
  server
}

// Asks again when it's told to, as a client should, since this machine's disk may be busy.
fn ask(port: net.Port, request: Str) -> Text {
  :ok(socket) = Udp.connect("127.0.0.1", port) else panic("there's no socket")
  for _ in 0..20 {
    _ = Udp.write(socket, "{token} {request}")
    var bytes = List<u8>()
    received = tasks.limit_waits(20s, () => Udp.receive(socket, edit bytes, 65_507))
    if received is not :ok(_, _) { panic("{request} got no reply") }
    if not bytes.starts_with("RETRY") { return bytes.utf8_lossy().trim_end() }
  }

  panic("{request} was never saved")
}

fn check(reply: Str, expected: Str) {
  if reply != expected { panic("expected {expected}, but got {reply}") }
}

// A real socket can cut a datagram to fit, which would leave a valid request here.
fn check_is_ignored(port: net.Port, request: Str, size: Size) {
  :ok(socket) = Udp.connect("127.0.0.1", port) else panic("there's no socket")
  if Udp.write(socket, "{token} {request}".pad_end(size)) is not :sent { panic("it wasn't sent") }
  var bytes = List<u8>()
  received = tasks.limit_waits(500ms, () => Udp.receive(socket, edit bytes, 65_507))
  if received is not :timed_out { panic("a datagram of {size} bytes wasn't ignored") }
}

fn expected_verdict(number: Int) -> Text {
  if number >= quota { return "PASS {fish(number)} not_wanted" }
  "DIVERT {fish(number)} {study_names().join(",")}"
}

fn main() {
  port = settings.port("PORT") else panic("PORT isn't set")
  io.save("plan.json", largest_plan(even_study()))

  first = start_server(port)
  for size in [513, 9_000] { check_is_ignored(port, "HANDLED {fish(0)}", size) }
  for number in 0..fish_count {
    for reply in tasks.map_index(3, _ => ask(port, "READ {fish(number)} 12.5")) {
      check(reply, expected_verdict(number))
    }
  }

  _ = exec.stop(first, :kill, 10s)
  second = start_server(port)
  for number in [0, quota - 1, quota, tag_count - 1] {
    check(ask(port, "READ {fish(number)} 12.5"), expected_verdict(number))
  }

  page = List.filled_by(16, number => "{fish(number)} {study_names().join(",")}").join("\n")
  check(ask(port, "TANK".pad_end(512 - token.size - 1)), "TANK {quota}/1000000\n{page}")
  if exec.stop(second, :term, 10s) is not :exited(0) { panic("the server didn't stop cleanly") }

  io.save("plan.json", largest_plan(paced_study(), gap_seconds: 1))
  third = start_server(port)
  for number in fish_count..fish_count + 50 {
    check(ask(port, "READ {fish(number)} 12.5"), "DIVERT {fish(number)} {study_names().join(",")}")
  }

  standing = ask(port, "STUDY {study_names()[99]}")
  if not standing.contains(" season=200/1000000 shortfall=499800 ready=") {
    panic("got {standing}")
  }

  _ = tasks.sleep(1s)  // so that the first fish's passages are over
  for number in 0..quota {
    for word in ["MISSED", "REFUSED"] {
      check(ask(port, "MISSED {fish(number)}"), "{word} {fish(number)}")
    }
  }

  left = ask(port, "STUDY {study_names()[99]}")
  if not left.contains(" season=50/1000000 shortfall=499950 ready=") { panic("got {left}") }

  if exec.stop(third, :term, 10s) is not :exited(0) { panic("the server didn't stop cleanly") }
}
