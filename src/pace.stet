// How many fish a study should have had by now.
import time
import ./plan { Percent, Quota, Study, Timing }

// A season can begin on the first day of the year 0.
const day_before_any_season = -719_529

// A day's number, and the percent of the run that has passed by its end. Point 0 is the day before
// the season, then come those of `timing`, and the last is the season's last day.
spec fn run_point(study: Study, index: Int) -> (Int, Int) {
  if index <= 0 { return (study.first_day.day_number() - 1, 0) }
  point = study.timing.get(index - 1) else return (study.last_day.day_number(), 100)
  (point.day.day_number(), point.percent)
}

// Whether this many fish are the quota's share, rounded up, on a day between two points. The run
// rises by the same amount each day from one to the other.
spec fn is_share(fish: Int, quota: Int, day: Int, from: (Int, Int), to: (Int, Int)) -> Bool {
  opaque
  ((start, low), (end, high)) = (from, to)
  whole = 100 * (end - start)
  (fish - 1) * whole < quota * (low * (end - day) + high * (day - start)) <= fish * whole
}

// How many fish the study should have by the end of the day. It's rounded up, so that a small study
// can start as soon as its run does.
pub fn target(study: Study, day: time.Date) -> Quota {
  spec quota = study.season_quota
  spec tonight = day.day_number()
  claim result <= quota
  claim if tonight < study.first_day.day_number() { result == 0 }
  claim if tonight >= study.last_day.day_number() { result == quota }
  claim every i in 0..study.timing.size + 1 {
    if run_point(study, i).0 < tonight <= run_point(study, i + 1).0 {
      is_share(result, quota, tonight, run_point(study, i), run_point(study, i + 1))
    }
  }

  // With no points, that's an even pace.
  spec elapsed = tonight - study.first_day.day_number() + 1
  spec length = study.last_day.day_number() - study.first_day.day_number() + 1
  claim if study.timing.is_empty() {
    result == (quota * elapsed.clamp(0, length)).ceil_div(length)
  }

  // No day uses up fish that a team kept for after a later point, or withholds any that it wanted
  // by an earlier one.
  claim every point in study.timing {
    (if tonight <= point.day.day_number() { 100 * (result - 1) < quota * point.percent })
      and (if tonight >= point.day.day_number() { 100 * result >= quota * point.percent })
  }

  if day < study.first_day { return 0 }
  if day > study.last_day { return study.season_quota }

  // Since neighbours are in order, so are any two points.
  prove every j in 0..study.timing.size {
    every i in 0..j {
      study.timing[i].day < study.timing[j].day
        and study.timing[i].percent <= study.timing[j].percent
    }
  }

  next = study.timing.partition_point(point => point.day < day)
  from = match study.timing.get(next - 1) {
    some(point) => (point.day.day_number(), point.percent)
    none => (study.first_day.day_number() - 1, 0)
  }

  to = match study.timing.get(next) {
    some(point) => (point.day.day_number(), point.percent)
    none => (study.last_day.day_number(), 100)
  }

  share_between(study.season_quota, day.day_number(), from, to)
}

fn share_between(
  quota: Quota,
  day: time.DayNumber,
  from: (Int, Percent),
  to: (time.DayNumber, Percent),
) -> Quota {
  require day_before_any_season <= from.0 < day <= to.0, from.1 <= to.1
  claim is_share(result, quota, day, from, to)
  claim quota * from.1 <= 100 * result and 100 * (result - 1) < quota * to.1
  claim if day == to.0 { quota * to.1 <= 100 * result }
  claim if from.1 == 0 and to.1 == 100 {
    result == (quota * (day - from.0)).ceil_div(to.0 - from.0)
  }

  ((start, low), (end, high)) = (from, to)
  (days_so_far, days) = (day - start, end - start)
  (quota * (low * days + (high - low) * days_so_far)).ceil_div(100 * days)
}
