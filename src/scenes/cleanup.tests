// The hourly removal of old passages.
import tasks
import server/scenarios { checkpoint, main_host, move_clock, set_disk_fault, stored_rows, wait }
import ../main { with_server }
import ./helpers { a1, b1, b2, b3, c1, send, set_clock }
import ./plans { TestPlan, example_plan, tags_json }

with scenarios

test "old passages are cleaned up, but the tank and the rests are kept" {
  with_server(() => {
    expect send("READ {b1} 12") == "DIVERT {b1} genetics"
    expect send("HANDLED {b2}") == "HANDLED {b2} unlisted"
    expect stored_rows("passages").size == 1

    wait(3h)
    expect stored_rows("passages").is_empty()
    for tag in [b1, b2] { expect send("READ {tag} 12").ends_with("recently_handled") }
  })
}

test "a passage keeps its verdict through a cleanup" {
  with_server(() => {
    expect send("READ {a1} 25") == "PASS {a1} too_warm"
    wait(2h - 20s)
    expect send("READ {b1} 12") == "DIVERT {b1} genetics"
    expect send("READ {b2} 25") == "PASS {b2} too_warm"
    expect stored_rows("passages").size == 3

    wait(40s)
    expect stored_rows("passages").size == 2
    expect send("READ {b1} 12") == "DIVERT {b1} genetics"
    expect send("READ {b2} 12") == "PASS {b2} too_warm"
  })
}

// With an interval of 2, a passage that counted twice would turn from PASS to DIVERT.
fn hour_gap_and_every_second_fish() -> TestPlan {
  example_plan().set("station.passage_gap_seconds", 3_600).set("studies.genetics.interval", 2)
}

fn read_b1_and_b2_on_a_full_disk() {
  set_disk_fault(:full)
  for tag in [b1, b2] { expect send("READ {tag} 14.5") == "RETRY {tag}" }

  set_disk_fault(:ok)
}

test "reads that can't be saved hold their passage together through a cleanup" {
  with_server(hour_gap_and_every_second_fish(), () => {
    set_clock(7, "08:00:00")
    wait(50m)
    expect send("READ {b1} 14.5") == "PASS {b1} not_wanted"
    expect send("READ {b2} 14.5") == "DIVERT {b2} genetics"
    wait(40m)
    read_b1_and_b2_on_a_full_disk()

    wait(40m)
    expect send("MISSED {b2}") == "REFUSED {b2}"
    expect send("READ {b1} 14.5") == "PASS {b1} not_wanted"
    expect send("READ {b2} 14.5") == "DIVERT {b2} genetics"
    expect send("READ {b3} 14.5") == "PASS {b3} not_wanted"
  })
}

// What becomes of a read that comes 50 minutes after the last.
type Fate = saved | disk_full | waits_an_hour

test "whatever becomes of its reads, a cleanup forgets a passage only once they've stopped" {
  fates = [each(Fate.all), each(Fate.all), each(Fate.all)]
  with_server(hour_gap_and_every_second_fish(), () => {
    expect send("READ {c1} 14.5") == "PASS {c1} unknown_tag"
    for fate in [Fate.saved] + fates[..] + [Fate.saved] {
      wait(50m)
      match fate {
        :saved => {
          expect send("READ {b1} 14.5") == "PASS {b1} not_wanted"
          expect send("READ {b2} 14.5") == "DIVERT {b2} genetics"
        }
        :disk_full => read_b1_and_b2_on_a_full_disk()
        :waits_an_hour => {
          main_host().pause(1h)
          tasks.each_index(2, i => {
            tag = [b1, b2][i]
            expect send("READ {tag} 14.5", client: "antenna-{i}", patience: 2h) == "RETRY {tag}"
          })
        }
      }

      expect send("MISSED {b2}") == "REFUSED {b2}"
    }

    expect stored_rows("passages").size == 2
    wait(3h)
    expect stored_rows("passages").is_empty()
  })
}

test "a cleanup that fails is tried again, and the server carries on" {
  with_server(() => {
    since = checkpoint()
    expect send("READ {a1} 25") == "PASS {a1} too_warm"
    wait(2h - 20s)
    set_disk_fault(:full)
    wait(40s)
    expect since.was_logged("can't remove old passages")

    set_disk_fault(:ok)
    wait(61m)
    expect stored_rows("passages").is_empty()
    expect send("READ {a1} 12") == "DIVERT {a1} genetics,telemetry"
  })
}

test "a read that waits behind a cleanup's slow sync isn't counted" {
  with_server(() => {
    expect send("READ {c1} 14.5") == "PASS {c1} unknown_tag"
    wait(2h - 5s)
    set_disk_fault(:slow(20s))
    wait(10s)
    expect send("READ {b1} 12", patience: 1m) == "RETRY {b1}"

    set_disk_fault(:ok)
    wait(1m)
    expect send("TANK") == "TANK 0/4"
  })
}

test "one cleanup goes on past its first batch" {
  with_server(() => {
    for number in 0..1_001 {
      expect send("READ 3DE.{number.zero_pad(10)} 12").ends_with("unknown_tag")
    }

    move_clock(1h)
    expect stored_rows("passages").size == 1_001
    wait(1h)
    expect stored_rows("passages").is_empty()
  })
}

test "a cleanup gets past a whole batch of passages that are still going" {
  tags = List.filled_by(1_000, number => "3DE.{number.zero_pad(10)}")
  with_server(hour_gap_and_every_second_fish().add("groups.late", tags_json(tags)), () => {
    wait(50m)
    for tag in tags { expect send("READ {tag} 12") == "PASS {tag} not_wanted" }
    expect send("READ {c1} 14.5") == "PASS {c1} unknown_tag"
    wait(40m)
    set_disk_fault(:full)
    for tag in tags { expect send("READ {tag} 12") == "RETRY {tag}" }

    set_disk_fault(:ok)
    wait(40m)
    expect stored_rows("passages").size == 1_000
  })
}
