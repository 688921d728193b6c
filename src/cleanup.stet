// Removes old passages, so that the store doesn't grow with every tag that's ever read.
import semaphore
import tasks
import server/rules
import ./backlog { Backlog }
import ./plan { Plan }
import ./requests { Turns }
import ./state { database }
import ./visits

// Reads wait for each batch.
const batch_size = 1_000

// Runs until it's canceled.
pub fn run(plan: Plan) {
  while tasks.sleep(1h) is :woke {
    forget_old_passages(plan) catch e { Log.line("can't remove old passages: {e}") }
  }
}

fn forget_old_passages(plan: Plan) {
  var kept: Size = 0  // passages that unsaved reads have kept going, which each batch finds again
  loop {
    limit = kept + batch_size
    tags = database.state().old_passages(Clock.now(), limit)

    // After a stall, reads may still be waiting to be received. So each fish is given the arrival
    // that such a read would have.
    since = Backlog.waiting_since()
    arrivals = Map.of(tags, tag => (copy tag, visits.arrival(plan, tag, since)))
    semaphore.with_permit(Turns, () => {
      database.change(rules.no_caller(), (state, tx) => state.forget_passages(arrivals, tx.now))
    })

    if tags.size < limit { return }
    kept = tags.count(tag => database.state().has_passage(tag))
  }
}
