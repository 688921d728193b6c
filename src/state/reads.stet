// How a read gets its verdict.
part of state

// No river is colder, but a broken probe can say that it is.
const coldest_water: Celsius = -2

// An antenna's read of a tag. `water` is none if the controller has no temperature.
pub data Read { tag: Tag, water: Celsius? }

spec fn State.is_resting_or_listed(self, station: Station, tag: Tag, now: Moment) -> Bool {
  @tank.row(tag) is not none
    or (@handled_at.row(tag) is some(then) and now - then < 1h * station.rest_hours)
}

spec fn State.is_due(self, plan: Plan, name: Name, tag: Tag, now: Moment) -> Bool {
  (day, minute) = (plan.station.day_of(now), plan.station.minute_of(now))
  plan.group_by_tag.get(tag) is some(group)
    and @tallies.is_due(plan.studies, name, group, day, minute)
}

// README.md's reasons that come from a read's temperature.
spec fn Read.reason_to_pass(self, station: Station) -> Reason? {
  celsius = @water else return :no_temperature
  if celsius < -2 { return :no_temperature }
  if celsius > station.max_water_celsius { :too_warm } else { none }
}

// README.md's table of the reasons for a new passage to pass. It's none if the fish is diverted.
spec fn State.reason_to_pass(self, plan: Plan, read: Read, now: Moment) -> Reason? {
  station = plan.station
  if @is_resting_or_listed(station, read.tag, now) { return :recently_handled }
  group = plan.group_by_tag.get(read.tag) else return :unknown_tag
  if read.reason_to_pass(station) is some(reason) { return reason }
  if @tank.size() >= station.tank_places { return :tank_full }

  if every name: Name { not @is_due(plan, name, read.tag, now) } { return :not_wanted }
  (today, minute) = (station.day_of(now), station.minute_of(now))
  held = @tallies.held_places(plan.studies, group, today, minute, station.tank_places)
  if @tank.size() + held >= station.tank_places { :room_held } else { none }
}

// Judges a passage at its first read, and repeats that verdict unless the water withdraws it. The
// fish has been at the antennas since `arrived`, though its reads since may not have been saved.
pub fn State.answer(edit self, plan: Plan, read: Read, arrived: Moment, now: Moment) -> Verdict {
  spec before = old self
  spec station = plan.station
  spec is_repeat = before.is_repeat(station, read.tag, silence_end(arrived, now))

  // **Repeats.** Every read is remembered, and one that follows soon enough counts for nothing.
  claim @passages.row(read.tag) == Passage {
    verdict: result,
    last_read: max(now, before.passages.row(read.tag)?.last_read else now),
  }

  claim @passages.differs_only_at(before.passages, read.tag)
  claim if is_repeat {
    identical(@tallies, before.tallies) and identical(@tank, before.tank)
  }

  // The only change that a passage's verdict can make is from DIVERT to PASS, for the water.
  claim if is_repeat and before.passages.row(read.tag) is some(passage) {
    match (passage.verdict, read.reason_to_pass(station)) {
      (:divert(_), some(reason)) => result == :pass(reason)
      else => result == passage.verdict
    }
  }

  // The passage that diverts a fish is known as such to its end, withdrawn or not, and no other is.
  claim @is_listed_by_latest_passage(read.tag)
    == if is_repeat { before.is_listed_by_latest_passage(read.tag) } else { result is :divert(_) }

  // Whatever the clock says, no read brings the end of a passage forward.
  claim every tag: Tag, moment: Moment {
    if before.is_repeat(station, tag, moment) { @is_repeat(station, tag, moment) }
  }

  // **Welfare.** Whatever came before, no read sends a fish to the tank unless its water is safe.
  claim if result is :divert(_) {
    read.water is some(celsius) and -2 <= celsius <= station.max_water_celsius
  }

  // No plan can make it safe above 30 °C.
  claim if result is :divert(_) { read.water is some(celsius) and celsius <= 30 }

  // No passage is diverted if its fish is resting or listed, or would have no place.
  claim if not is_repeat and result is :divert(_) {
    not before.is_resting_or_listed(station, read.tag, now)
      and @tank.size() == before.tank.size() + 1
      and @tank.size() <= station.tank_places
  }

  claim if not is_repeat and result is :divert(names) {
    @tank.row(read.tag) == names and @tank.differs_only_at(before.tank, read.tag)
  }

  claim if result is :pass(_) { identical(@tank, before.tank) }
  claim identical(@handled_at, before.handled_at)

  // **Credit.** The studies that the verdict names gain one fish each, and no other count changes.
  spec today = station.day_of(now)
  claim every name: Name {
    @tallies.taken(name)
      == before.tallies.taken(name) + if not is_repeat and result.credits(name) { 1 } else { 0 }
  }

  claim every name: Name, day: time.Date {
    @tallies.taken_on(name, day)
      == before.tallies.taken_on(name, day)
        + if not is_repeat and result.credits(name) and day == today { 1 } else { 0 }
  }

  // The day of that credit is kept with the fish, and no later read moves it.
  claim if not is_repeat and result is :divert(_) {
    @credited_on.row(read.tag) == today
      and @credited_on.differs_only_at(before.credited_on, read.tag)
  } else {
    identical(@credited_on, before.credited_on)
  }

  // **Quotas.** A study that gains a fish is still within both of its quotas.
  claim every name, study in plan.studies {
    if not is_repeat and result.credits(name) {
      @tallies.taken(name) <= study.season_quota
        and @tallies.taken_on(name, today) <= study.daily_quota
    }
  }

  // **Pace.** It's also still within tonight's target.
  claim every name, study in plan.studies {
    if not is_repeat and result.credits(name) { @tallies.taken(name) <= pace.target(study, today) }
  }

  // If it has hours, this minute is one of them, and it's within what they've released.
  spec minute = station.minute_of(now)
  claim every name, study in plan.studies {
    if not is_repeat and result.credits(name) and study.hours is some(hours) {
      hours.from.minutes <= minute < hours.until.minutes
        and @tallies.standing(name, study, today, minute)
          .has_released(hours, @tallies.taken_on(name, today))
    }
  } by {
    sampling.stays_within_release(
      before.tallies.standing(name, study, today, minute),
      @tallies.standing(name, study, today, minute),
    )
  }

  // **Intervals.** A study's interval starts again with each fish that it takes. Any other fish
  // that it follows counts once, whatever the verdict, unless it's resting or listed.
  spec is_counted = not is_repeat and not before.is_resting_or_listed(station, read.tag, now)
  claim every name: Name {
    @tallies.skipped(name)
      == if is_counted and result.credits(name) {
        0
      } else if is_counted
          and plan.group_by_tag.get(read.tag) is some(group)
          and is_followed(plan.studies, name, group, today) {
            before.tallies.skipped(name) + 1
          } else {
            before.tallies.skipped(name)
          }
  }

  // **Sampling.** A fish is diverted for just the studies that are due it, and never for none.
  claim if not is_repeat and result is :divert(names) {
    not names.is_empty()
      and every name: Name { names.has(name) == before.is_due(plan, name, read.tag, now) }
  }

  // A fish that a study is due is diverted if that's safe, and over half of the tank is free.
  claim every name: Name {
    if not is_repeat
        and before.is_due(plan, name, read.tag, now)
        and not before.is_resting_or_listed(station, read.tag, now)
        and read.water is some(celsius)
        and -2 <= celsius <= station.max_water_celsius
        and 2 * before.tank.size() < station.tank_places {
      result.credits(name)
    }
  }

  // **Reasons.** A new passage passes for the first reason that applies, and is diverted if none
  // does.
  claim if not is_repeat {
    match before.reason_to_pass(plan, read, now) {
      some(reason) => result == :pass(reason)
      none => result is :divert(_)
    }
  }

  verdict = @ongoing_verdict(plan.station, read, arrived, now) else @judge(plan, read, now)

  // A clock that was set back mustn't end the passage early.
  last_read = max(now, @passages.get(read.tag)?.last_read else now)
  @passages.put(read.tag, Passage { verdict, last_read })
  verdict
}

fn State.ongoing_verdict(
  self,
  station: Station,
  read: Read,
  arrived: Moment,
  now: Moment,
) -> Verdict? {
  passage = try @passages.get(read.tag)
  if not passage.includes(station, arrived, now) { return none }

  // The fish may already be through the gate, so it keeps its place and its studies their credit.
  if passage.verdict is :divert(_) and water_hazard(station, read.water) is some(reason) {
    return :pass(reason)
  }

  passage.verdict
}

fn State.judge(edit self, plan: Plan, read: Read, now: Moment) -> Verdict {
  if @was_recently_handled(plan.station, read.tag, now) { return :pass(:recently_handled) }
  group = plan.group_by_tag.get(read.tag) else return :pass(:unknown_tag)
  (day, minute) = (plan.station.day_of(now), plan.station.minute_of(now))
  verdict: Verdict = match @hazard(plan.station, read.water) {
    some(reason) => :pass(reason)
    none => @tallies.choose(
      plan.studies,
      group,
      day,
      minute,
      @room(plan.station),
      plan.station.tank_places,
    )
  }

  @tallies.record(plan.studies, group, day, verdict)
  if verdict is :divert(studies) {
    @tank.insert(read.tag, studies)
    @credited_on.put(read.tag, day)
  }

  verdict
}

// A fish that's read while it's listed in the tank was let go before the crew could report it.
fn State.was_recently_handled(self, station: Station, tag: Tag, now: Moment) -> Bool {
  @tank.has(tag) or (@handled_at.get(tag) is some(then) and now - then < 1h * station.rest_hours)
}

// Returns why no fish can be diverted just now, if that's so.
fn State.hazard(self, station: Station, water: Celsius?) -> Reason? {
  if water_hazard(station, water) is some(reason) { return reason }
  if @room(station) == 0 { :tank_full } else { none }
}

fn water_hazard(station: Station, water: Celsius?) -> Reason? {
  celsius = water else return :no_temperature
  if celsius < coldest_water { return :no_temperature }
  if celsius > station.max_water_celsius { :too_warm } else { none }
}

// A new plan can leave the tank with more fish than places.
fn State.room(self, station: Station) -> Places { max(station.tank_places - @tank.size(), 0) }
