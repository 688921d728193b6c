test "only passages that are over are forgotten, a batch at a time" {
  var ladder = Ladder([("a", study())])
  ladder.plan.station.passage_gap_seconds = 3_600
  _ = ladder.run(0, 3)
  ladder.now += 1ms
  _ = ladder.read(0)

  ladder.now += 1h
  for removed in [2, 1, 0] {
    tags = ladder.state.old_passages(ladder.now, 2)
    expect tags.size == removed
    for (arrived, is_kept) in [(noon + 1h, true), (ladder.now, false)] {
      arrivals = Map.of(tags + [fish(0)], tag => (copy tag, arrived))
      ladder.state.forget_passages(arrivals, ladder.now)
      expect tags.all(tag => ladder.state.has_passage(tag) == is_kept)
    }
  }

  expect ladder.read(0) == :divert(["a"])
}
