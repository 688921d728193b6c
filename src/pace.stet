// How many fish a study should have had by now.
import time
import ./plan { Percent, Quota, Study, earliest_day, latest_day }

// The percent of the run that has passed by the end of a day. It's like the plan's Point, but has
// the day's number, since the day before a season may be too early to have a date.
data RunPoint { day: Int where earliest_day - 1 <= it <= latest_day, percent: Percent }

// Point 0 is the day before the season, then come those of `timing`, and the last is the season's
// last day.
spec fn run_point(study: Study, index: Int) -> RunPoint {
  if index <= 0 {
    return RunPoint { day: study.first_day.day_number() - 1, percent: 0 }
  }

  match study.timing.get(index - 1) {
    some(point) => RunPoint { day: point.day.day_number(), percent: point.percent }
    none => RunPoint { day: study.last_day.day_number(), percent: 100 }
  }
}

// Whether this many fish are the quota's share, rounded up, on a day between two points. The run
// rises by the same amount each day from one to the other.
spec fn is_share(fish: Int, quota: Int, day: Int, from: RunPoint, to: RunPoint) -> Bool {
  opaque
  whole = 100 * (to.day - from.day)
  part = from.percent * (to.day - day) + to.percent * (day - from.day)
  (fish - 1) * whole < quota * part <= fish * whole
}

// How many fish the study should have by the end of the day. It's rounded up, so that a small study
// can start as soon as its run does.
pub fn target(study: Study, day: time.Date) -> Quota {
  spec quota = study.season_quota
  spec tonight = day.day_number()
  claim result <= quota
  claim if tonight < study.first_day.day_number() { result == 0 }
  claim if tonight >= study.last_day.day_number() { result == quota }
  claim every i in 0..study.timing.size + 1 {
    if run_point(study, i).day < tonight <= run_point(study, i + 1).day {
      is_share(result, quota, tonight, run_point(study, i), run_point(study, i + 1))
    }
  }

  // With no points, that's an even pace.
  spec elapsed = tonight - study.first_day.day_number() + 1
  spec length = study.last_day.day_number() - study.first_day.day_number() + 1
  claim if study.timing.is_empty() {
    result == (quota * elapsed.clamp(0, length)).ceil_div(length)
  }

  // No day uses up fish that a team kept for after a later point, or withholds any that it wanted
  // by an earlier one.
  claim every point in study.timing {
    (if tonight <= point.day.day_number() { 100 * (result - 1) < quota * point.percent })
      and (if tonight >= point.day.day_number() { 100 * result >= quota * point.percent })
  }

  if day < study.first_day { return 0 }
  if day > study.last_day { return study.season_quota }

  // Since neighbours are in order, so are any two points.
  prove every j in 0..study.timing.size {
    every i in 0..j {
      study.timing[i].day < study.timing[j].day
        and study.timing[i].percent <= study.timing[j].percent
    }
  }

  next = study.timing.partition_point(point => point.day < day)
  from = match study.timing.get(next - 1) {
    some(point) => RunPoint { day: point.day.day_number(), percent: point.percent }
    none => RunPoint { day: study.first_day.day_number() - 1, percent: 0 }
  }

  to = match study.timing.get(next) {
    some(point) => RunPoint { day: point.day.day_number(), percent: point.percent }
    none => RunPoint { day: study.last_day.day_number(), percent: 100 }
  }

  share_between(study.season_quota, day.day_number(), from, to)
}

fn share_between(quota: Quota, day: time.DayNumber, from: RunPoint, to: RunPoint) -> Quota {
  require from.day < day <= to.day, from.percent <= to.percent
  claim is_share(result, quota, day, from, to)
  claim quota * from.percent <= 100 * result and 100 * (result - 1) < quota * to.percent
  claim if day == to.day { quota * to.percent <= 100 * result }
  claim if from.percent == 0 and to.percent == 100 {
    result == (quota * (day - from.day)).ceil_div(to.day - from.day)
  }

  (days_so_far, days) = (day - from.day, to.day - from.day)
  rise = to.percent - from.percent
  (quota * (from.percent * days + rise * days_so_far)).ceil_div(100 * days)
}
