// Carries out a request. A change is on disk before its reply is sent.
import semaphore
import server/rules
import ./plan { Plan }
import ./protocol
import ./reports
import ./state { State, database }
import ./tag { Tag }

// The store would queue any number of changes behind a stalled disk, and so credit studies with
// fish that swam by before their verdicts came. So changes take turns, and give up if they wait too
// long.
pub shared port Turns = semaphore.Semaphore

const max_wait = 500ms

pub fn respond(plan: Plan, line: [u8]) -> Text {
  request = protocol.parse(line) catch mistake { return protocol.error_line(mistake) }
  match request {
    :read(read) =>
      save(read.tag, (state, now) => protocol.verdict_line(read.tag, state.answer(plan, read, now)))
    :handled(tag) => save(tag, (state, now) => {
      state.mark_handled(tag, now)
      "HANDLED {tag}"
    })
    :tank(after) => reports.tank(database.state(), plan, after)
    :study(name) => reports.study(database.state(), plan, name, Clock.now())
      else protocol.error_line(:unknown_study)
  }
}

// Makes a change, and returns its reply. A change that fails may still have been saved, so the
// client is told only to ask again.
fn save(tag: Tag, change: pure fn(edit State, Moment) -> Text) -> Text {
  semaphore.with_permit(Turns, max_wait, () => {
    database.change(rules.no_caller(), (state, tx) => change(edit state, tx.now))
  }) catch e {
    Log.line("can't save a change for {tag}: {e}")
    "RETRY {tag}"
  }
}
