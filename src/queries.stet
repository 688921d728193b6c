// Answers TANK and STUDY, which tell the crew and the research teams how things stand.
import ./plan { Name, Plan }
import ./protocol
import ./state { State }
import ./tag { Tag }

// A fish's line can name every study, and a page has to fit in one datagram.
const fish_per_page = 16

// Lists the tank's fish in the order of their tags, from the first one past `after`.
pub fn tank(state: State, plan: Plan, after: Tag?) -> Text {
  var reply = protocol.tank_line(state.tank.size(), plan.station.tank_places)
  for row in state.tank.all()
      .after(if after is some(tag) { tag } else { "" })
      .limit(fish_per_page) {
    protocol.add_fish_line(edit reply, row.key(), row.value())
  }

  reply
}

pub fn study(state: State, plan: Plan, name: Name, now: Moment) -> Text {
  wanted = plan.studies.get(name) else return protocol.error_line(:unknown_study)
  (day, minute) = (plan.station.day_of(now), plan.station.minute_of(now))
  protocol.study_line(state.tallies.standing(name, wanted, day, minute))
}
