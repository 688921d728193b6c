// Carries out a request. A change is on disk before its reply is sent.
import semaphore
import tasks
import server/rules
import server/saved_state
import ./plan { Plan }
import ./protocol
import ./queries
import ./state { Read, State, database }
import ./tag { Tag }
import ./visits

// The store would queue any number of changes behind a stalled disk, and so credit studies with
// fish that swam by before their verdicts came. So changes take turns, and give up if they wait too
// long.
pub shared port Turns = semaphore.Semaphore

pub const max_wait = 500ms

spec fn was_saved(reply: Text) -> Bool { saved_state.Database<State>.change<Text> returned reply }

// The request came no earlier than `since`.
pub fn respond(plan: Plan, line: [u8], since: MonotonicTime) -> Text {
  // Only the fish that the line names is judged or marked, and by the temperature that it gives.
  claim before State.answer(_, judged_by, read, _, _) {
    protocol.spells_read(line, read) and identical(judged_by, plan)
  }

  claim before State.mark_handled(_, tag, _) { protocol.spells_handled(line, tag) }
  claim before State.mark_missed(_, station, tag, _, _) {
    protocol.spells_missed(line, tag) and station == plan.station
  }

  // Nor is it judged or marked if the request may have waited for over half a second.
  claim before State.answer { is_late(since) returned false }
  claim before State.mark_handled { is_late(since) returned false }
  claim before State.mark_missed { is_late(since) returned false }

  // Every read is noted, even one that can't be saved, and that's how its fish's arrival is known.
  claim every read: Read {
    if protocol.spells_read(line, read) { visits.note_read(tag: read.tag, since: since) called }
  }

  claim before State.answer(_, _, read, arrived, _) {
    visits.note_read(tag: read.tag, since: since) returned arrived
  }

  // A report allows for those reads, but isn't one of them.
  claim before State.mark_missed(_, _, tag, arrived, _) {
    visits.arrival(tag: tag, since: since) returned arrived
  }

  claim every tag: Tag {
    if protocol.spells_missed(line, tag) { visits.Visits.add_read never called }
  }

  // A reply tells what was done once that's saved. It's RETRY only if the save or its wait failed.
  claim every read: Read {
    if protocol.spells_read(line, read) {
      (semaphore.with_permit failed and result == "RETRY {read.tag}")
        or (was_saved(result)
          and any State.answer(_, _, _, _, _) returned verdict {
            result == protocol.verdict_line(read.tag, verdict)
          })
    }
  }

  claim every tag: Tag {
    if protocol.spells_handled(line, tag) {
      (semaphore.with_permit failed and result == "RETRY {tag}")
        or (was_saved(result) and State.mark_handled returned true and result == "HANDLED {tag}")
        or (was_saved(result)
          and State.mark_handled returned false
          and result == "HANDLED {tag} unlisted")
    }
  }

  claim every tag: Tag {
    if protocol.spells_missed(line, tag) {
      (semaphore.with_permit failed and result == "RETRY {tag}")
        or (was_saved(result) and State.mark_missed returned true and result == "MISSED {tag}")
        or (was_saved(result) and State.mark_missed returned false and result == "REFUSED {tag}")
    }
  }

  request = protocol.parse(line) catch mistake { return protocol.error_line(mistake) }
  match request {
    :read(read) => {
      arrived = visits.note_read(plan, read.tag, database.state().tank.has(read.tag), since)
      save(read.tag, since, (state, now) => {
        protocol.verdict_line(read.tag, state.answer(plan, read, arrived, now))
      })
    }
    :handled(tag) => save(tag, since, (state, now) => {
      protocol.handled_line(tag, was_listed: state.mark_handled(tag, now))
    })
    :missed(tag) => {
      arrived = visits.arrival(plan, tag, since)
      save(tag, since, (state, now) => {
        protocol.missed_line(tag, was_accepted: state.mark_missed(plan.station, tag, arrived, now))
      })
    }
    :tank(after) => queries.tank(database.state(), plan, after)
    :study(name) => queries.study(database.state(), plan, name, Clock.now())
  }
}

// Makes a change, and returns its reply. A change that fails may still have been saved, so the
// client is told only to ask again.
fn save(tag: Tag, since: MonotonicTime, change: pure fn(edit State, Moment) -> Text) -> Text {
  semaphore.with_permit(Turns, since + max_wait - Clock.monotonic(), () => {
    database.change(rules.no_caller(), (state, tx) => {
      // The server may have been frozen at any point until now, with no chance to time out.
      if is_late(since) { fail tasks.CancelReason.timed_out }
      change(edit state, tx.now)
    })
  }) catch e {
    Log.line("can't save a change for {tag}: {e}")
    protocol.retry_line(tag)
  }
}

fn is_late(since: MonotonicTime) -> Bool {
  claim any Clock.monotonic() returned now { result == (now - since > 500ms) }

  Clock.monotonic() - since > max_wait
}
