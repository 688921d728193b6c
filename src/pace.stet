// How many fish a study should have had by now.
import time
import ./plan { Quota, Study }

// How many fish the study should have by the end of the day, at an even pace. It's rounded up, so
// that a small study can start on its first day.
pub fn target(study: Study, day: time.Date) -> Quota {
  spec elapsed = day.day_number() - study.first_day.day_number() + 1
  spec length = study.last_day.day_number() - study.first_day.day_number() + 1
  claim result == (study.season_quota * elapsed.clamp(0, length)).ceil_div(length)

  days_so_far = day.day_number() - study.first_day.day_number() + 1
  season_days = study.last_day.day_number() - study.first_day.day_number() + 1
  if days_so_far <= 0 { return 0 }
  if days_so_far >= season_days { return study.season_quota }
  (study.season_quota * days_so_far).ceil_div(season_days)
}
