// The crew's reports that a fish was handled or missed.
part of state

// Records that someone has handled this fish and put it back in the river. Returns whether it was
// listed in the tank.
pub fn State.mark_handled(edit self, tag: Tag, now: Moment) -> Bool {
  claim result == ((old @tank).row(tag) is not none)

  // The fish's rest runs from now at the earliest, and its next read begins a new passage.
  claim @handled_at.row(tag) is some(then) and then >= now
  claim if (old @handled_at).row(tag) is some(earlier) {
    @handled_at.row(tag) is some(then) and then >= earlier
  }

  claim @passages.row(tag) is none and @tank.row(tag) is none and @credited_on.row(tag) is none

  // Whatever the clock says, the fish is left alone for a whole rest after it was last read.
  claim every station: Station, moment: Moment {
    if (old @passages).row(tag) is some(passage)
        and moment - passage.last_read < 1h * station.rest_hours {
      @is_resting_or_listed(station, tag, moment)
    }
  }

  // Nothing else changes.
  claim @handled_at.differs_only_at(old @handled_at, tag)
    and @passages.differs_only_at(old @passages, tag)
    and @tank.differs_only_at(old @tank, tag)
    and @credited_on.differs_only_at(old @credited_on, tag)
    and identical(@tallies, old @tallies)

  was_listed = @tank.has(tag)
  @handled_at.put(tag, @rest_start(tag, now))
  @tank.remove(tag)
  @credited_on.remove(tag)

  // If it's put back beside the antenna, its old verdict mustn't send it to the tank again.
  @passages.remove(tag)
  was_listed
}

// A clock that was set back mustn't shorten the fish's rest.
fn State.rest_start(self, tag: Tag, now: Moment) -> Moment {
  last_handled = @handled_at.get(tag) else now
  last_read = @passages.get(tag)?.last_read else now
  max(now, max(last_handled, last_read))
}

// Whether a read of a fish that arrived at this time would repeat a DIVERT, in safe water.
spec fn State.would_repeat_a_divert(self, station: Station, tag: Tag, arrived: Moment) -> Bool {
  @is_repeat(station, tag, arrived) and @passages.row(tag)?.verdict is some(:divert(_))
}

// Records that a listed fish never reached the tank, or returns false to refuse the report.
// `arrived` is what `answer` would be given for a read that came with the report.
pub fn State.mark_missed(
  edit self,
  station: Station,
  tag: Tag,
  arrived: Moment,
  now: Moment,
) -> Bool {
  spec before = old self
  claim result
    == (before.tank.row(tag) is not none
      and before.credited_on.row(tag) is not none
      and not (before.is_listed_by_latest_passage(tag)
        and before.is_repeat(station, tag, silence_end(arrived, now))))

  claim if not result { identical(self, before) }

  // The fish is no longer listed, so the same report would now be refused.
  claim if result {
    @has_lost_exactly_the_credit_of(before, tag) and @credited_on.row(tag) is none
  }

  // Under no plan or clock can the old verdict send the fish to a tank that has no place for it.
  claim every any_station: Station, moment: Moment {
    if result { not @would_repeat_a_divert(any_station, tag, moment) }
  }

  // A passage that's still going is left as it was, so it can't count twice.
  claim if before.is_repeat(station, tag, silence_end(arrived, now)) {
    identical(@passages, before.passages)
  }

  // No rest, interval or other fish is touched.
  claim every name: Name { @tallies.skipped(name) == before.tallies.skipped(name) }
  claim identical(@handled_at, before.handled_at)
    and @passages.differs_only_at(before.passages, tag)
    and @tank.differs_only_at(before.tank, tag)
    and @credited_on.differs_only_at(before.credited_on, tag)

  studies = @tank.get(tag) else return false
  day = @credited_on.get(tag) else return false
  if @passages.get(tag) is some(passage) {
    // The fish may be on its way in, so it still needs its place and its studies.
    if passage.is_divert_or_withdrawal() and passage.includes(station, arrived, now) {
      return false
    }

    // A longer gap, or a clock that's set back, mustn't revive the DIVERT.
    if passage.verdict is :divert(_) { @passages.remove(tag) }
  }

  @tallies.take_back(studies, day)
  @tank.remove(tag)
  @credited_on.remove(tag)
  true
}
