// The plans that scenes run with. Each is the example with some changes, and a change that finds
// nothing to act on fails the test.
import json

const example_text: Str = embed "../../plan.example.json"

// It's kept as JSON, so that a test can make one that the server will refuse.
pub type TestPlan { tree: json.Tree }

pub fn example_plan() -> TestPlan { TestPlan { tree: parse(example_text) } }

// The example with a third study, run. It samples snake-wild for the first 20 days of 2027.
pub fn plan_with_run() -> TestPlan {
  example_plan().add(
    "studies.run",
    """
      \{"groups": ["snake-wild"], "first_day": "2027-01-01", "last_day": "2027-01-20",
       "season_quota": 50, "daily_quota": 3, "interval": 1}
      """,
  )
}

pub fn plan_with_only_run() -> TestPlan {
  plan_with_run().remove("studies.genetics").remove("studies.telemetry")
}

pub fn TestPlan.text(self) -> Text { @tree.json() }

// Changes a field, such as station.tank_places. The value is a number, or text that's JSON.
pub fn TestPlan.set<T: Shown>(take self, path: Str, value: T) -> TestPlan {
  expect @has(path)
  @put(path, "{value}")
}

// Adds a field after the others.
pub fn TestPlan.add(take self, path: Str, value: Str) -> TestPlan {
  expect not @has(path)
  @put(path, value)
}

pub fn TestPlan.remove(take self, path: Str) -> TestPlan {
  expect @tree.remove_at(path.split('.').list()) is not none
  self
}

// Renames a study or a tag, which keeps its place in the plan.
pub fn TestPlan.rename(self, from: Str, to: Str) -> TestPlan {
  expect @text().contains(json.quote(from))
  TestPlan { tree: parse(@text().replace(json.quote(from), json.quote(to))) }
}

fn TestPlan.has(self, path: Str) -> Bool {
  var tree = copy @tree
  tree.remove_at(path.split('.').list()) is not none
}

fn TestPlan.put(take self, path: Str, value: Str) -> TestPlan {
  expect @tree.put_at(path.split('.').list(), parse(value))
  self
}

fn parse(text: Str) -> json.Tree { json.Tree.read_json(text) else panic("{text} isn't JSON") }

// These return JSON, for a group's tags and for a study's `timing` and `hours`.
pub fn tags_json(tags: [Text]) -> Text { "[{tags.map(tag => json.quote(tag)).join(", ")}]" }

pub fn timing_json(points: [(Text, Text)]) -> Text {
  items = points.map(((day, percent)) => "\{\"day\": \"{day}\", \"percent\": {percent}}")
  "[{items.join(", ")}]"
}

pub fn hours_json(from: Str, until: Str) -> Text {
  "\{\"from\": \"{from}\", \"until\": \"{until}\"}"
}

pub const office_hours = hours_json("08:00", "14:00")
