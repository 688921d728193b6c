// Removes old passages, so that the store doesn't grow with every tag that's ever read.
import semaphore
import tasks
import server/rules
import ./requests { Turns }
import ./state { database }

// Reads wait for each batch.
const batch_size = 1_000

// Runs until it's canceled.
pub fn run() {
  while tasks.sleep(1h) is :woke {
    forget_old_passages() catch e { Log.line("can't remove old passages: {e}") }
  }
}

fn forget_old_passages() {
  loop {
    removed = semaphore.with_permit(Turns, () => {
      database.change(
        rules.no_caller(),
        (state, tx) => state.forget_old_passages(tx.now, batch_size),
      )
    })

    if removed < batch_size { return }
  }
}
