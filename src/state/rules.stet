// What no change may do to the saved data. Each rule is proved for every change that the server can
// make. They're worded apart from the code that they check, so that one slip can't change both.
part of state

// The store doesn't know the plan, so the rules allow for any gap that a plan can have.
const shortest_gap = 1s
const longest_gap = 1h

pub State is saved_state.Stored {
  // This runs after every change, and nothing is saved if a rule is broken.
  fn rules(before: State, after: State, edit tx: saved_state.Tx) {
    now: Moment = tx.now
    kept_departures = tx.keeps_rule(
      "a fish that leaves the tank begins its rest and ends its passage, or its credit is taken back",
      fish_leave_only_when_reported(before, after, now),
    )
    proved require kept_departures

    kept_places = tx.keeps_rule(
      "only handling frees a fish's place during the passage in which it was diverted",
      arriving_fish_keep_their_places(before, after, now),
    )
    proved require kept_places

    kept_passages = tx.keeps_rule(
      "a passage is forgotten only once it's over, or its fish is reported handled or missed",
      no_passage_is_forgotten_early(before, after, now),
    )
    proved require kept_passages

    kept_verdicts = tx.keeps_rule(
      "a passage's time never goes back, and its verdict changes only to pass for the water",
      verdicts_change_only_for_the_water(before, after, now),
    )
    proved require kept_verdicts

    kept_rests = tx.keeps_rule(
      "a handling is never forgotten or backdated",
      no_rest_is_shortened(before, after, now),
    )
    proved require kept_rests

    // This one is only proved, since testing it would read two rows a study for each verdict.
    if not tx.skips_proof {
      proved require counts_fall_only_by_one_missed_fish(before, after)
    }
  }
}

fn fish_leave_only_when_reported(before: State, after: State, now: Moment) -> Bool {
  after.tank.all_changes(before.tank, (tag, _, studies) => {
    studies is not none
      or (after.has_just_handled(tag, now) and not after.passages.has(tag))
      or after.has_cleared_as_missed(before, tag)
  })
}

fn arriving_fish_keep_their_places(before: State, after: State, now: Moment) -> Bool {
  after.tank.all_changes(before.tank, (tag, _, studies) => {
    passage = before.passages.get(tag) else return true
    was_diverted_in_it = passage.verdict is :divert(_) | :pass(:too_warm | :no_temperature)
    studies is not none
      or after.has_just_handled(tag, now)
      or not was_diverted_in_it
      or now - passage.last_read > shortest_gap
  })
}

fn no_passage_is_forgotten_early(before: State, after: State, now: Moment) -> Bool {
  after.passages.all_changes(before.passages, (tag, was, passage) => {
    passage is not none
      or (was is some(ended) and now - ended.last_read > longest_gap)
      or after.has_just_handled(tag, now)
      or (was is some(ended)
        and now - ended.last_read > shortest_gap
        and after.has_cleared_as_missed(before, tag))
  })
}

fn verdicts_change_only_for_the_water(before: State, after: State, now: Moment) -> Bool {
  after.passages.all_changes(before.passages, (_, was, passage) => {
    (some(earlier), some(later)) = (was, passage) else return true
    is_withdrawn =
      earlier.verdict is :divert(_) and later.verdict is :pass(:too_warm | :no_temperature)
    may_be_a_new_passage = now - earlier.last_read > shortest_gap
    later.last_read == max(earlier.last_read, now)
      and (later.verdict == earlier.verdict or is_withdrawn or may_be_a_new_passage)
  })
}

fn no_rest_is_shortened(before: State, after: State, now: Moment) -> Bool {
  after.handled_at.all_changes(before.handled_at, (tag, was, handled) => {
    last_read = before.passages.get(tag)?.last_read else now
    handled == max(now, max(was else now, last_read))
  })
}

spec fn counts_fall_only_by_one_missed_fish(before: State, after: State) -> Bool {
  after.tallies.keeps_counts_of(before.tallies)
    or any tag: Tag { after.has_lost_exactly_the_credit_of(before, tag) }
}

// Whether the fish's rest begins no earlier than now.
fn State.has_just_handled(self, tag: Tag, now: Moment) -> Bool {
  @handled_at.get(tag) is some(then) and then >= now
}

// Whether the fish has left the list, each of its studies has lost it, and it has no DIVERT.
fn State.has_cleared_as_missed(self, before: State, tag: Tag) -> Bool {
  studies = before.tank.get(tag) else return false
  day = before.credited_on.get(tag) else return false
  not @tank.has(tag)
    and studies.all(name => @tallies.has_lost_a_fish(before.tallies, name, day))
    and @passages.get(tag)?.verdict is not some(:divert(_))
}

// Whether the fish has left the list, and the counts have lost exactly the credit that it gave.
spec fn State.has_lost_exactly_the_credit_of(self, before: State, tag: Tag) -> Bool {
  before.tank.row(tag) is some(studies)
    and before.credited_on.row(tag) is some(day)
    and @tank.row(tag) is none
    and @tallies.lacks_one_fish_of(before.tallies, studies, day)
}
