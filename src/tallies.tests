const day = time.Date { year: 2027, month: 5, day: 1 }

// Returns whether this edit keeps the counts of a study that has two fish.
fn keeps_counts(make_edit: fn(edit Tallies)) -> Bool {
  var before = Tallies()
  before.season.put("a", Season { taken: 2, skipped: 1 })
  before.daily.put(("a", day), 2)

  var after = copy before
  make_edit(edit after)
  after.keeps_counts_of(before)
}

test "a count may go up, but can't go down or be removed" {
  for taken in 1..=3 {
    expect keeps_counts(tallies => tallies.season.put("a", Season { taken })) == (taken >= 2)
    expect keeps_counts(tallies => tallies.daily.put(("a", day), taken)) == (taken >= 2)
  }

  expect not keeps_counts(tallies => tallies.season.remove("a"))
  expect not keeps_counts(tallies => tallies.daily.remove(("a", day)))
}
