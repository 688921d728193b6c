// When a fish arrived at the antennas.
//
// A *passage* is saved in the state. It has the fish's verdict, and the time of its last saved
// read. A *visit* is kept here, in memory. It has no verdict, but it follows all of the fish's
// reads, including those that got RETRY and those that the socket lost. Both end after a silence
// longer than the plan's gap. A request belongs to a passage if the fish's visit began within the
// gap of that passage's last read, and so reads that weren't saved keep a passage going.
//
// A request has these times, from the earliest to the latest:
//
//   arrived  When the fish's visit began. With no visit under way, it's the same instant as `since`.
//   since    The earliest that the request can have come, which backlog.stet works out.
//   now      In this file, when the server received the request. In the state, when its turn to be
//            saved came.
//
// A request came at some time from `since` until it was received, and is given the benefit of that
// doubt: the silence before it is measured up to `since`, and the next one from its receipt.
//
// This file uses the monotonic clock, and the state uses the wall clock, which the operator may
// set. `arrival` goes from one to the other, by taking the visit's length off the wall clock's
// time.
import ./plan { Plan }
import ./tag { Tag }

// A run of reads with no silence longer than the plan's gap.
data Visit { first_read: MonotonicTime, last_read: MonotonicTime }

pub type LatestVisits {
  by_tag: Map<Tag, Visit> = Map(),
  lost: Visit? = none,  // the datagrams that a stall lost, which may have been any fish's reads
}

pub fn LatestVisits.new() -> LatestVisits { LatestVisits {} }

pub shared port Visits = LatestVisits { add_read, add_lost, start }

// When the visit that a request belongs to began. Only a silence longer than the gap ends a visit,
// and it always does. Lost datagrams break a silence, as reads do.
spec fn LatestVisits.began(self, tag: Tag, gap: Duration, since: MonotonicTime) -> MonotonicTime {
  silence_end = match @lost {
    some(lost) if since - lost.last_read <= gap => lost.first_read
    else => since
  }

  match @by_tag.get(tag) {
    some(visit) if silence_end - visit.last_read <= gap => visit.first_read
    else => silence_end
  }
}

// Returns when the fish's visit began, or would have if this request were a read.
pub fn LatestVisits.start(self, tag: Tag, gap: Duration, since: MonotonicTime) -> MonotonicTime {
  claim result == @began(tag, gap, since)

  visit_start(@by_tag.get(tag), gap, visit_start(@lost, gap, since))
}

// Returns when the latest visit began if a read at this time is part of it, or else that time.
fn visit_start(latest: Visit?, gap: Duration, at: MonotonicTime) -> MonotonicTime {
  if latest is some(visit) and at - visit.last_read <= gap { visit.first_read } else { at }
}

pub fn LatestVisits.add_read(
  edit self,
  tag: Tag,
  gap: Duration,
  since: MonotonicTime,
  now: MonotonicTime,
) {
  claim @by_tag.get(tag) == Visit { first_read: (old self).began(tag, gap, since), last_read: now }
  claim every other: Tag {
    other == tag or @by_tag.get(other) == (old @by_tag).get(other)
  }

  claim @lost == old @lost

  @by_tag[tag] = Visit { first_read: @start(tag, gap, since), last_read: now }
}

pub fn LatestVisits.add_lost(edit self, gap: Duration, since: MonotonicTime, now: MonotonicTime) {
  @lost = Visit { first_read: visit_start(@lost, gap, since), last_read: now }
}

// Returns when the fish arrived. It notes nothing, so it doesn't keep a visit going.
pub fn arrival(plan: Plan, tag: Tag, since: MonotonicTime) -> Moment {
  claim before Visits.start(asked, gap, from) {
    asked == tag and gap == 1s * plan.station.passage_gap_seconds and from == since
  }

  claim any Visits.start(_, _, _) returned began {
    any Clock.monotonic() returned now {
      any Clock.now() returned wall_time { result == wall_time - (now - began) }
    }
  }

  began = Visits.start(tag, plan.station.passage_gap(), since)
  Clock.now() - (Clock.monotonic() - began)
}

// Notes that the fish was read, and returns when it arrived.
pub fn note_read(plan: Plan, tag: Tag, is_listed: Bool, since: MonotonicTime) -> Moment {
  claim before Visits.add_read(noted, gap, from, now) {
    noted == tag
      and gap == 1s * plan.station.passage_gap_seconds
      and from == since
      and Clock.monotonic() returned now
  }

  claim before arrival(given, _, _) { identical(given, plan) }
  claim if plan.group_by_tag.has(tag) or is_listed {
    Visits.add_read called and arrival(tag: tag, since: since) returned result
  } else {
    Clock.now() returned result
  }

  // Any other fish always passes, and has no place. Leaving it out limits the map's size.
  if not plan.group_by_tag.has(tag) and not is_listed { return Clock.now() }
  arrived = arrival(plan, tag, since)
  Visits.add_read(tag, plan.station.passage_gap(), since, Clock.monotonic())
  arrived
}

// Notes that any fish may have been read.
pub fn note_lost_reads(plan: Plan, since: MonotonicTime) {
  Visits.add_lost(plan.station.passage_gap(), since, Clock.monotonic())
}
