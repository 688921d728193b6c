// What makes several reads one passage, and when a passage is forgotten.
part of state

// One fish's way past the antennas, which may read it many times. visits.stet says how it differs
// from a visit, and what `arrived` and `now` are.
data Passage { verdict: Verdict, last_read: Moment }

// How long the fish went unread before it arrived. If the clock was set back while its request
// waited, `arrived` can be later than `now`. The earlier time is taken, so that the change can't
// end the passage.
fn Passage.silence(self, arrived: Moment, now: Moment) -> Duration {
  min(arrived, now) - @last_read
}

// The same choice of time, for claims.
spec fn silence_end(arrived: Moment, now: Moment) -> Moment { min(arrived, now) }

// A passage goes on for as long as its reads keep coming.
fn Passage.includes(self, station: Station, arrived: Moment, now: Moment) -> Bool {
  @silence(arrived, now) <= station.passage_gap()
}

// For a fish that's listed, this picks out the passage that diverted it, since all of its later
// ones are `recently_handled`.
fn Passage.is_divert_or_withdrawal(self) -> Bool {
  @verdict is :divert(_) | :pass(:too_warm | :no_temperature)
}

data PassageIndexes { last_read: store.Index<Moment> }

PassageIndexes is store.Indexes<Tag, Passage> {
  fn add_keys(edit self, _tag: Tag, passage: Passage) { @last_read.add(passage.last_read) }
}

spec fn State.is_repeat(self, station: Station, tag: Tag, arrived: Moment) -> Bool {
  @passages.row(tag) is some(passage)
    and arrived - passage.last_read <= 1s * station.passage_gap_seconds
}

// Whether the fish is listed, and its latest passage is the one that diverted it. `answer` claims
// that this is what these verdicts mean.
spec fn State.is_listed_by_latest_passage(self, tag: Tag) -> Bool {
  @tank.row(tag) is not none
    and @passages.row(tag)?.verdict is some(:divert(_) | :pass(:too_warm | :no_temperature))
}

pub fn State.has_passage(self, tag: Tag) -> Bool { @passages.has(tag) }

spec fn State.is_over(self, tag: Tag, now: Moment) -> Bool {
  @passages.row(tag) is some(passage) and now - passage.last_read > 1h
}

// Returns up to `limit` fish whose passages would be over under any plan, going by the saved reads.
pub fn State.old_passages(self, now: Moment, limit: Size) -> List<Tag> {
  claim every tag in result { @is_over(tag, now) }

  // A short list means that there are no more.
  claim result.size <= limit
  claim if result.size < limit {
    every tag: Tag {
      if @is_over(tag, now) { result.has(tag) }
    }
  }

  @passages.all_by(it => it.last_read).before(now - 1s * max_gap_seconds).limit(limit).keys()
}

// Removes those of these fish's passages that are over under any plan. Each fish's arrival is what
// `answer` would be given for a read that came now.
pub fn State.forget_passages(edit self, arrivals: Map<Tag, Moment>, now: Moment) {
  claim identical(self, State { ..old self, passages: @passages })

  // Each passage is left just as it was, or else was over and is gone.
  claim every tag: Tag {
    if arrivals.get(tag) is some(arrived) and (old self).is_over(tag, silence_end(arrived, now)) {
      @passages.row(tag) is none
    } else {
      @passages.row(tag) == (old @passages).row(tag)
    }
  }

  // No plan would have taken such a read as a repeat of a passage that's gone.
  claim every station: Station, tag: Tag {
    arrived = silence_end(arrivals.get(tag) else now, now)
    if (old self).is_repeat(station, tag, arrived) { @is_repeat(station, tag, arrived) }
  }

  for tag, arrived in arrivals {
    passage = @passages.get(tag) else continue
    if passage.silence(arrived, now) > 1s * max_gap_seconds { @passages.remove(tag) }
  }
}
