// How long each fish has been at the antennas. It's kept in memory, so that it includes the reads
// that couldn't be saved.
//
// A request came at some time from `since` until now, and is given the benefit of that doubt: a
// silence is measured up to `since`, and the next one from now.
import ./plan { Plan }
import ./tag { Tag }

// A run of reads with no silence longer than the plan's gap.
data Visit { first_read: MonotonicTime, last_read: MonotonicTime }

pub type LatestVisits {
  by_tag: Map<Tag, Visit> = Map(),
  lost: Visit? = none,  // the datagrams that a stall lost, which may have been any fish's reads
}

pub fn LatestVisits.new() -> LatestVisits { LatestVisits {} }

pub shared port Visits = LatestVisits { add_read, add_lost, length }

// When the silence before a request ended, counting lost reads.
spec fn LatestVisits.silence_end(self, gap: Duration, since: MonotonicTime) -> MonotonicTime {
  match @lost {
    some(lost) if since - lost.last_read <= gap => lost.first_read
    else => since
  }
}

// Returns how long ago the fish's visit began, or would have if this request were a read.
pub fn LatestVisits.length(
  self,
  tag: Tag,
  gap: Duration,
  since: MonotonicTime,
  now: MonotonicTime,
) -> Duration {
  spec end = @silence_end(gap, since)
  claim match @by_tag.get(tag) {
    some(visit) if end - visit.last_read <= gap => result == now - visit.first_read
    else => result == now - end
  }

  now - @start(tag, gap, since)
}

fn LatestVisits.start(self, tag: Tag, gap: Duration, since: MonotonicTime) -> MonotonicTime {
  visit_start(@by_tag.get(tag), gap, visit_start(@lost, gap, since))
}

// Returns when the latest visit began if a read at this time is part of it, or else that time.
fn visit_start(latest: Visit?, gap: Duration, at: MonotonicTime) -> MonotonicTime {
  if latest is some(visit) and at - visit.last_read <= gap { visit.first_read } else { at }
}

// Returns how long ago the visit began.
pub fn LatestVisits.add_read(
  edit self,
  tag: Tag,
  gap: Duration,
  since: MonotonicTime,
  now: MonotonicTime,
) -> Duration {
  // Only a silence longer than the gap ends a visit, and it always does.
  spec end = (old self).silence_end(gap, since)
  claim match (old @by_tag).get(tag) {
    some(visit) if end - visit.last_read <= gap => result == now - visit.first_read
    else => result == now - end
  }

  claim @by_tag.get(tag) is some(visit)
    and visit.last_read == now
    and now - visit.first_read == result
  claim every other: Tag {
    other == tag or @by_tag.get(other) == (old @by_tag).get(other)
  }

  claim @lost == old @lost

  first_read = @start(tag, gap, since)
  @by_tag[tag] = Visit { first_read, last_read: now }
  now - first_read
}

pub fn LatestVisits.add_lost(edit self, gap: Duration, since: MonotonicTime, now: MonotonicTime) {
  @lost = Visit { first_read: visit_start(@lost, gap, since), last_read: now }
}

// Notes that any fish may have been read.
pub fn note_lost_reads(plan: Plan, since: MonotonicTime) {
  Visits.add_lost(1s * plan.station.passage_gap_seconds, since, Clock.monotonic())
}

// Notes that the fish was read, and returns when it arrived.
pub fn note_read(plan: Plan, tag: Tag, is_listed: Bool, since: MonotonicTime) -> Moment {
  claim before Visits.add_read(noted, gap, from, now) {
    noted == tag
      and gap == 1s * plan.station.passage_gap_seconds
      and from == since
      and Clock.monotonic() returned now
  }

  claim if plan.group_by_tag.has(tag) or is_listed {
    any Visits.add_read(_, _, _, _) returned length {
      any Clock.now() returned now { result == now - length }
    }
  } else {
    Clock.now() returned result
  }

  // Any other fish always passes, and has no place. Leaving it out limits the map's size.
  if not plan.group_by_tag.has(tag) and not is_listed { return Clock.now() }
  Clock.now()
    - Visits.add_read(tag, 1s * plan.station.passage_gap_seconds, since, Clock.monotonic())
}

// Returns what `note_read` would, but notes nothing, so it doesn't keep a visit going.
pub fn arrival(plan: Plan, tag: Tag, since: MonotonicTime) -> Moment {
  claim before Visits.length(asked, gap, from, now) {
    asked == tag
      and gap == 1s * plan.station.passage_gap_seconds
      and from == since
      and Clock.monotonic() returned now
  }

  claim any Visits.length(_, _, _, _) returned length {
    any Clock.now() returned now { result == now - length }
  }

  Clock.now() - Visits.length(tag, 1s * plan.station.passage_gap_seconds, since, Clock.monotonic())
}
