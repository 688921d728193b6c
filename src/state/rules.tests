// Returns whether the store's rules allow this edit, just after fish 0 was diverted and fish 1 was
// handled.
fn is_allowed(make_edit: fn(edit State), now: Moment = noon) -> Bool {
  var ladder = Ladder([("a", study())])
  _ = ladder.read(0)
  ladder.handle(1)

  var after = copy ladder.state, tx = saved_state.fake_tx("", now)
  make_edit(edit after)
  saved_state.run_rules(ladder.state, after, edit tx)
  tx.broken_rule is none
}

test "the store refuses to lose track of a fish" {
  expect is_allowed(state => { _ = state.mark_handled(fish(0), noon) })
  expect not is_allowed(state => state.tank.remove(fish(0)))
  expect not is_allowed(state => {
    state.tank.remove(fish(0))
    state.handled_at.put(fish(0), noon)
  })

  expect not is_allowed(state => state.passages.remove(fish(0)), now: noon + 1h)
  expect is_allowed(state => state.passages.remove(fish(0)), now: noon + 1h + 1ms)
}

test "the store lets a missed fish go only with its credit, and with a DIVERT that's over" {
  (station, later) = (Ladder([]).plan.station, noon + 2m)
  for (now, is_over) in [(noon + 1s, false), (later, true)] {
    expect is_allowed(state => { _ = state.mark_missed(station, fish(0), later, later) }, now)
      == is_over
  }

  (takes_credit, ends_passage) = (each(true, false), each(true, false))
  was_allowed = is_allowed(state => {
    state.tank.remove(fish(0))
    if takes_credit { state.tallies.take_back(["a"], first_day) }
    if ends_passage { state.passages.remove(fish(0)) }
  }, now: later)

  expect was_allowed == (takes_credit and ends_passage)
}

test "the store keeps a fish's place through the passage that diverted it, but not a later one" {
  (reason, after_read) =
    (each(Reason.too_warm, Reason.no_temperature, Reason.recently_handled), each(1s, 2m))
  var ladder = Ladder([("a", study())])
  _ = ladder.read(0)
  ladder.state.rewrite_passage(:pass(reason), noon)
  before = copy ladder.state
  ladder.now += 2m
  expect ladder.miss(0)

  var tx = saved_state.fake_tx("", noon + after_read)
  saved_state.run_rules(before, ladder.state, edit tx)
  expect (tx.broken_rule is none) == (reason == :recently_handled or after_read == 2m)
}

fn State.rewrite_passage(edit self, verdict: Verdict, last_read: Moment) {
  @passages.put(fish(0), Passage { verdict, last_read })
}

test "the store refuses to change a passage, except as a later read would" {
  (diverted, passed) = (Verdict.divert(["a"]), Verdict.pass(:recently_handled))
  expect is_allowed(state => state.rewrite_passage(diverted, noon + 1s), now: noon + 1s)
  expect is_allowed(state => state.rewrite_passage(passed, noon + 2m), now: noon + 2m)
  expect not is_allowed(state => state.rewrite_passage(passed, noon + 1s), now: noon + 1s)
  expect not is_allowed(state => state.rewrite_passage(passed, noon), now: noon + 2m)
  expect not is_allowed(state => state.rewrite_passage(diverted, noon - 2m), now: noon - 2m)
}

test "within a passage, the store lets only a DIVERT change, and only to pass for the water" {
  verdicts = Reason.all.map(reason => Verdict.pass(reason)) + [:divert(["a"]), :divert(["b"])]
  (earlier, later) = (each(verdicts), each(verdicts))
  var before = State()
  before.rewrite_passage(earlier, noon)
  var after = copy before, tx = saved_state.fake_tx("", noon)
  after.rewrite_passage(later, noon)
  saved_state.run_rules(before, after, edit tx)

  is_for_water = later == :pass(:too_warm) or later == :pass(:no_temperature)
  expect (tx.broken_rule is none) == (later == earlier or (earlier is :divert(_) and is_for_water))
}

test "the store refuses to shorten a rest" {
  expect not is_allowed(state => state.handled_at.remove(fish(1)))
  expect not is_allowed(state => state.handled_at.put(fish(1), noon - 1h), now: noon - 1h)
  expect not is_allowed(state => { _ = state.mark_handled(fish(2), noon - 1h) })
  expect is_allowed(state => { _ = state.mark_handled(fish(1), noon + 1h) }, now: noon + 1h)
}
