// One datagram comes and one is taken each millisecond, behind a queue of this many.
test "a flood neither hides a request's wait nor makes it seem to grow for ever" {
  queued = each(0, 1, max_queued - 1, max_queued)
  start = Clock.monotonic()
  var looks = Looks(start)
  for number in 0..5 * max_queued {
    came = start + 1ms * number
    looks.add(came + 1ms * queued, was_empty: false)
    expect came - 1ms * 3 * max_queued <= looks.since() <= came
  }

  looks.add(start + 1h, was_empty: true)
  expect looks.since() == start + 1h
}
