// The replies that tell the crew and the research teams how things stand.
import ./plan { Name, Plan }
import ./state { State }
import ./tag { Tag }

// A fish's line can name every study, and a page has to fit in one datagram.
const fish_per_page = 16

// Lists the tank's fish in the order of their tags, from the first one past `after`.
pub fn tank(state: State, plan: Plan, after: Tag?) -> Text {
  var reply = "TANK {state.tank.size()}/{plan.station.tank_places}"
  for row in state.tank.all()
      .after(if after is some(tag) { tag } else { "" })
      .limit(fish_per_page) {
    reply.add("\n{row.key()} {row.value().join(",")}")
  }

  reply
}

pub fn study(state: State, plan: Plan, name: Name, now: Moment) -> Text? {
  wanted = try plan.studies.get(name)
  standing =
    state.tallies.standing(name, wanted, plan.station.day_of(now), plan.station.minute_of(now))
  today = "{standing.taken_today}/{wanted.daily_quota}"
  season = "{standing.taken_in_season}/{wanted.season_quota}"
  ready = if wanted.hours is some(hours) { " ready={standing.ready(hours)}" } else { "" }
  "STUDY {name} {standing.day} today={today} season={season} shortfall={standing.shortfall()}{ready}"
}
