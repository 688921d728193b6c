// Runs the built server on real sockets, with the largest replies and a million tags. Each story
// goes on from the data that the one before it left.
import exec
import tasks
import time
import ./server { ask, check, token }

// This machine's disk may be busy, so a change may get RETRY before it's saved.
const tries = 20

const tag_count = 1_000_000
const fish_count = 200
const quota = 150

fn fish(number: Int) -> Text { "3DD.{number.zero_pad(10)}" }

fn study_names() -> List<Text> { List.filled_by(100, number => number.zero_pad(32)) }

// What a DIVERT or a line of TANK says of a fish that every study took.
fn listing(number: Int) -> Text { "{fish(number)} {study_names().join(",")}" }

// The season's quota is reached before the day's, and by today its pace has caught up with it. So
// the counts are the same even if midnight comes during the run.
fn even_study() -> Text {
  """
    \{"groups": ["all"], "first_day": "0001-01-01", "last_day": "{time.date(Clock.now() + 48h)}",
     "season_quota": {quota}, "daily_quota": 1000000, "interval": 1}
    """
}

// Its target is 500,000 today and tomorrow, so even the first minute of a day releases enough.
fn paced_study() -> Text {
  points = List.filled_by(366, number => {
    day = time.date(Clock.now() + 24h * (number - 364))
    "\{\"day\": \"{day}\", \"percent\": {min(number, 50)}}"
  })

  """
    \{"groups": ["all"], "first_day": "0001-01-01", "last_day": "9999-12-31",
     "season_quota": 1000000, "daily_quota": 1000000, "interval": 1,
     "timing": [{points.join(",")}], "hours": \{"from": "00:00", "until": "24:00"}}
    """
}

fn largest_plan(study: Str, gap_seconds: Int = 3_600) -> Text {
  tags = List.filled_by(tag_count, number => "\"{fish(number)}\"").join(",")
  studies = study_names().map(name => "\"{name}\": {study}").join(",")
  """
    \{"station": \{"tank_places": 1000000, "max_water_celsius": 21, "rest_hours": 72,
                 "passage_gap_seconds": {gap_seconds}, "utc_offset_minutes": 0},
     "groups": \{"all": [{tags}]}, "studies": \{{studies}}}
    """
}

fn check_read(number: Int, is_diverted: Bool) {
  verdict = if is_diverted { "DIVERT {listing(number)}" } else { "PASS {fish(number)} not_wanted" }
  check("READ {fish(number)} 12.5", verdict, tries)
}

fn check_last_study_has(counts: Str) {
  standing = ask("STUDY {study_names()[99]}")
  if not standing.contains(" {counts} ready=") { panic("expected {counts}, but got {standing}") }
}

// Fills out the request with spaces, so that its datagram has this many bytes.
fn padded(request: Str, size: Size) -> Text { request.pad_end(size - token.size - 1) }

// A real socket can cut a datagram to fit, which would leave a valid request here.
fn long_datagrams_are_ignored() {
  for size in [513, 9_000] {
    reply = server.try_asking(padded("HANDLED {fish(0)}", size), 500ms)
    if reply is not none { panic("a datagram of {size} bytes wasn't ignored") }
  }
}

fn antennas_that_read_a_fish_at_once_count_it_once() {
  for number in 0..fish_count {
    tasks.each_index(3, _ => check_read(number, is_diverted: number < quota))
  }
}

fn verdicts_and_counts_outlast_a_kill() {
  for number in [0, quota - 1, quota, tag_count - 1] {
    check_read(number, is_diverted: number < quota)
  }
}

fn the_longest_request_gets_the_longest_reply() {
  page = List.filled_by(16, number => listing(number)).join("\n")
  check(padded("TANK", 512), "TANK {quota}/1000000\n{page}")
}

fn studies_with_hours_and_the_longest_timing_take_fish() {
  for number in fish_count..fish_count + 50 { check_read(number, is_diverted: true) }
  check_last_study_has("season=200/1000000 shortfall=499800")
}

fn missed_fish_are_taken_back_once() {
  _ = tasks.sleep(1s)  // so that the first fish's passages are over
  for number in 0..quota {
    for word in ["MISSED", "REFUSED"] {
      check("MISSED {fish(number)}", "{word} {fish(number)}", tries)
    }
  }

  check_last_study_has("season=50/1000000 shortfall=499950")
}

fn main() {
  even_plan = largest_plan(even_study())
  first = server.start(even_plan)
  long_datagrams_are_ignored()
  antennas_that_read_a_fish_at_once_count_it_once()
  _ = exec.stop(first, :kill, 10s)

  second = server.start(even_plan)
  verdicts_and_counts_outlast_a_kill()
  the_longest_request_gets_the_longest_reply()
  server.stop(second)

  third = server.start(largest_plan(paced_study(), gap_seconds: 1))
  studies_with_hours_and_the_longest_timing_take_fish()
  missed_fish_are_taken_back_once()
  server.stop(third)
}
