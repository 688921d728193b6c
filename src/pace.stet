// How many fish a study should have had by now.
import time
import ./plan { Percent, Quota, Study }

// A day's number, and the percent of the run that has passed by its end. Point 0 is the day before
// the season, then come those of `timing`, and the last is the season's last day.
spec fn run_point(study: Study, index: Int) -> (Int, Int) {
  if index <= 0 { return (study.first_day.day_number() - 1, 0) }
  point = study.timing.get(index - 1) else return (study.last_day.day_number(), 100)
  (point.day.day_number(), point.percent)
}

// How many fish the study should have by the end of the day. It's rounded up, so that a small study
// can start as soon as its run does.
pub fn target(study: Study, day: time.Date) -> Quota {
  spec quota = study.season_quota
  spec tonight = day.day_number()
  claim if tonight < study.first_day.day_number() { result == 0 }
  claim if tonight >= study.last_day.day_number() { result == quota }

  // Between neighbouring points, the run rises by the same amount each day.
  claim every i in 0..study.timing.size + 1 {
    (start, low) = run_point(study, i)
    (end, high) = run_point(study, i + 1)
    if start < tonight <= end {
      result == (quota * (low * (end - tonight) + high * (tonight - start))).ceil_div(
        100 * (end - start)
      )
    }
  }

  // With no points, that's an even pace.
  spec elapsed = tonight - study.first_day.day_number() + 1
  spec length = study.last_day.day_number() - study.first_day.day_number() + 1
  claim if study.timing.is_empty() {
    result == (quota * elapsed.clamp(0, length)).ceil_div(length)
  }

  // No day uses up fish that a team kept for after a later point, or withholds any that it wanted
  // by an earlier one.
  claim every point in study.timing {
    (if tonight <= point.day.day_number() { 100 * (result - 1) < quota * point.percent })
      and (if tonight >= point.day.day_number() { 100 * result >= quota * point.percent })
  }

  if day < study.first_day { return 0 }
  if day >= study.last_day { return study.season_quota }

  next = study.timing.partition_point(point => point.day < day)
  (start, low) = match study.timing.get(next - 1) {
    some(point) => (point.day.day_number(), point.percent)
    none => (study.first_day.day_number() - 1, 0)
  }

  (end, high) = match study.timing.get(next) {
    some(point) => (point.day.day_number(), point.percent)
    none => (study.last_day.day_number(), 100)
  }

  (days_so_far, days) = (day.day_number() - start, end - start)
  (study.season_quota * (low * days + (high - low) * days_so_far)).ceil_div(100 * days)
}
