// These return how long the fish's visit has lasted. Only the second notes a read.
fn LatestVisits.length(
  self,
  tag: Tag,
  gap: Duration,
  since: MonotonicTime,
  now: MonotonicTime,
) -> Duration {
  now - @start(tag, gap, since)
}

fn LatestVisits.read(
  edit self,
  tag: Tag,
  gap: Duration,
  since: MonotonicTime,
  now: MonotonicTime,
) -> Duration {
  @add_read(tag, gap, since, now)
  @length(tag, gap, now, now)
}

test "a visit lasts through silences of up to the gap, and each fish has its own" {
  var visits = LatestVisits()
  (fish, other, start) = ("3DD.00000000A1", "3DD.00000000A2", Clock.monotonic())
  expect visits.read(fish, 1m, start, start) == 0s
  expect visits.read(fish, 1m, start + 1m, start + 1m) == 1m
  expect visits.read(fish, 1m, start + 2m, start + 2m) == 2m
  expect visits.length(fish, 1m, start + 3m, start + 3m) == 3m
  expect visits.length(fish, 1m, start + 3m + 1ms, start + 3m + 1ms) == 0s
  expect visits.read(other, 1m, start + 3m, start + 3m) == 0s
  expect visits.read(fish, 1m, start + 3m + 1ms, start + 3m + 1ms) == 0s
}

test "a read that waited goes on with the visit that its fish had when the wait began" {
  var visits = LatestVisits()
  (fish, start) = ("3DD.00000000A1", Clock.monotonic())
  expect visits.read(fish, 1m, start, start) == 0s
  expect visits.length(fish, 1m, start + 1m, start + 10m) == 10m
  expect visits.read(fish, 1m, start + 1m, start + 10m) == 10m
  expect visits.read(fish, 1m, start + 11m, start + 11m) == 11m
  expect visits.read(fish, 1m, start + 13m, start + 20m) == 7m
}

type Source = this_fish | other_fish | lost
type Seconds = Int where 0 <= it <= 4

// After this silence, a read came at some time during this stall.
data Step { source: Source, silence: Seconds, stall: Seconds }

test "a visit goes back to the last long silence in the reads that may have been the fish's" (
  steps: List<Step>,
) {
  (fish, other, gap) = ("3DD.00000000A1", "3DD.00000000A2", 3s)
  var visits = LatestVisits()
  var now = Clock.monotonic()
  var reads = List<(MonotonicTime, MonotonicTime)>()
  for step in steps {
    since = now + 1s * step.silence
    now = since + 1s * step.stall
    var began = since
    for (earliest, latest) in reverse reads {
      if began - latest > gap { break }
      began = earliest
    }

    expect visits.length(fish, gap, since, now) == now - began
    match step.source {
      :this_fish => expect visits.read(fish, gap, since, now) == now - began
      :other_fish => visits.add_read(other, gap, since, now)
      :lost => visits.add_lost(gap, since, now)
    }

    if step.source is not :other_fish { reads.push((since, now)) }
  }
}
