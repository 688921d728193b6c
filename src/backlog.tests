// One datagram comes and one is taken each millisecond, behind a queue of this many.
test "a flood neither hides a request's wait nor makes it seem to grow for ever" {
  queued = each(0, 1, max_queued - 1, max_queued)
  start = Clock.monotonic()
  var backlog = SocketBacklog(start)
  for number in 0..5 * max_queued {
    came = start + 1ms * number
    backlog.note_look(came + 1ms * queued, was_empty: false)
    expect came - 1ms * 3 * max_queued <= backlog.waiting_since() <= came
  }

  backlog.note_look(start + 1h, was_empty: true)
  expect backlog.waiting_since() == start + 1h
}
