test "a visit lasts through silences of up to the gap, and each fish has its own" {
  var visits = LatestVisits()
  (fish, other, start) = ("3DD.00000000A1", "3DD.00000000A2", Clock.monotonic())
  expect visits.add_read(fish, 1m, start) == 0s
  expect visits.add_read(fish, 1m, start + 1m) == 1m
  expect visits.add_read(fish, 1m, start + 2m) == 2m
  expect visits.length(fish, 1m, start + 3m) == 3m
  expect visits.length(fish, 1m, start + 3m + 1ms) == 0s
  expect visits.add_read(other, 1m, start + 3m) == 0s
  expect visits.add_read(fish, 1m, start + 3m + 1ms) == 0s
}
