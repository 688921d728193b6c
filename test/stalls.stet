// Has strace delay one write of the built server, which freezes it, and sends requests meanwhile.
import exec
import io
import tasks
import time
import ./server { ask, check, connect, token }

const b1 = "3DD.00000000B1"
const b2 = "3DD.00000000B2"
const b3 = "3DD.00000000B3"

type CannotTrace {}

// A real clock can't be set, so the plan is fitted to it. The station's time is around noon, far
// from a change of day, on the seventh day of a season of 365. The study is the example's genetics.
fn plan_text(gap_seconds: Int = 60, interval: Int = 1) -> Text {
  offset = 720 - time.time_of_day(Clock.now()).ms_since_midnight() / 60_000
  noon = Clock.now() + 1m * offset
  (first_day, last_day) = (time.date(noon - 24h * 6), time.date(noon + 24h * 358))
  """
    \{"station": \{"tank_places": 4, "max_water_celsius": 21, "rest_hours": 72,
                 "passage_gap_seconds": {gap_seconds}, "utc_offset_minutes": {offset}},
     "groups": \{"all": ["{b1}", "{b2}", "{b3}"]},
     "studies": \{"genetics": \{"groups": ["all"], "first_day": "{first_day}", "last_day": "{last_day}",
                              "season_quota": 730, "daily_quota": 3, "interval": {interval}}}}
    """
}

// Starts a server with its data in `folder`, and has its next write take this long.
fn with_stalled_server<E>(folder: Str, plan: Str, stall: Duration, scenario: fn() fails E) {
  child = server.start(plan, folder)
  delay = "inject=pwrite64:delay_enter={stall.micros()}:when=1"
  trace_command =
    exec.any_program("strace", ["-f", "-o", "/dev/null", "-p", "{Exec.pid(child)}", "-e", delay])
  :started(tracer) = exec.start(trace_command, exec.Start { error: :pipe }) else fail CannotTrace {}
  news = Exec.stream(tracer, :error)?.next() else fail CannotTrace {}
  if not news.contains("attached") { fail CannotTrace {} }

  _ = tasks.sleep(200ms)  // It reports that just before it starts to watch calls.
  scenario()
  _ = exec.stop(tracer, :term, 10s)
  server.stop(child)
}

// Sends each request at its time, without waiting for the replies to the others.
fn check_timed(steps: [(Duration, Text, Text)]) {
  tasks.each_index(steps.size, i => {
    (at, request, expected) = steps[i]
    _ = tasks.sleep(at)
    check(request, expected)
  })
}

fn only_the_fish_being_written_is_credited() {
  with_stalled_server("credit", plan_text(), 4s, () => {
    check_timed([
      (0s, "READ {b1} 14.5", "DIVERT {b1} genetics"),
      (1s, "READ {b2} 14.5", "RETRY {b2}"),
      (2s, "READ {b3} 14.5", "RETRY {b3}"),
      (6s, "TANK", "TANK 1/4\n{b1} genetics"),
    ])
    standing = ask("STUDY genetics")
    if not standing.ends_with(" today=1/3 season=1/730 shortfall=13") { panic("got {standing}") }
    check("READ {b2} 14.5", "DIVERT {b2} genetics")
  })
}

fn a_passage_outlasts_the_stall() {
  with_stalled_server("passage", plan_text(gap_seconds: 5, interval: 2), 8s, () => {
    check_timed([
      (0s, "READ {b1} 14.5", "PASS {b1} not_wanted"),
      (2s, "READ {b1} 14.5", "RETRY {b1}"),
      (4s, "READ {b1} 14.5", "RETRY {b1}"),
      (6s, "READ {b1} 14.5", "RETRY {b1}"),
      (10s, "READ {b1} 14.5", "PASS {b1} not_wanted"),
    ])
    check("READ {b2} 14.5", "DIVERT {b2} genetics")
  })
}

fn a_passage_outlasts_a_full_socket() {
  with_stalled_server("overflow", plan_text(gap_seconds: 4, interval: 2), 5s, () => {
    _ = tasks.all(
      () => check_timed([
        (0s, "READ {b1} 14.5", "PASS {b1} not_wanted"),
        (7s, "READ {b1} 14.5", "PASS {b1} not_wanted"),
      ]),
      () => {
        _ = tasks.sleep(1s)
        socket = connect()
        for _ in 0..10_000 { _ = Udp.write(socket, "{token} READ 3DD.00000000C1 14.5") }
        for _ in 0..3 {
          _ = tasks.sleep(1s)
          _ = Udp.write(socket, "{token} READ {b1} 14.5")  // There's no room for it.
        }
      },
    )
    check("READ {b2} 14.5", "DIVERT {b2} genetics")
  })
}

fn a_waiting_report_frees_no_place() {
  with_stalled_server("report", plan_text(gap_seconds: 5), 8s, () => {
    check_timed([
      (0s, "READ {b1} 14.5", "DIVERT {b1} genetics"),
      (2s, "MISSED {b1}", "RETRY {b1}"),
      (10s, "TANK", "TANK 1/4\n{b1} genetics"),
    ])
  })
}

fn main() {
  {
    only_the_fish_being_written_is_credited()
    a_passage_outlasts_the_stall()
    a_passage_outlasts_a_full_socket()
    a_waiting_report_frees_no_place()
  } catch CannotTrace(_) {
    skip_file = Env.get("SKIP_FILE") else panic("SKIP_FILE isn't set")
    io.save("{skip_file}", "strace can't attach to a process here")
  }
}
