test "a visit lasts through silences of up to the gap, and each fish has its own" {
  var visits = LatestVisits()
  (fish, other, start) = ("3DD.00000000A1", "3DD.00000000A2", Clock.monotonic())
  expect visits.add_read(fish, 1m, start, start) == 0s
  expect visits.add_read(fish, 1m, start + 1m, start + 1m) == 1m
  expect visits.add_read(fish, 1m, start + 2m, start + 2m) == 2m
  expect visits.length(fish, 1m, start + 3m, start + 3m) == 3m
  expect visits.length(fish, 1m, start + 3m + 1ms, start + 3m + 1ms) == 0s
  expect visits.add_read(other, 1m, start + 3m, start + 3m) == 0s
  expect visits.add_read(fish, 1m, start + 3m + 1ms, start + 3m + 1ms) == 0s
}

test "a read that waited goes on with the visit that its fish had when the wait began" {
  var visits = LatestVisits()
  (fish, start) = ("3DD.00000000A1", Clock.monotonic())
  expect visits.add_read(fish, 1m, start, start) == 0s
  expect visits.length(fish, 1m, start + 1m, start + 10m) == 10m
  expect visits.add_read(fish, 1m, start + 1m, start + 10m) == 10m
  expect visits.add_read(fish, 1m, start + 11m, start + 11m) == 11m
  expect visits.add_read(fish, 1m, start + 13m, start + 20m) == 7m
}
