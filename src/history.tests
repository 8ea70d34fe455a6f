type Key = Int where 0 <= it <= 2

// Each change writes its own number in the row, which starts as 0.
fn expect_every_revision(keys: [Key]) {
  var history = History<Int, Int>(), rows = [0; 3], copies: List<[Int; 3]> = [[0; 3]]
  for index, key in keys {
    history.record(key, rows[key])
    rows[key] = index + 1
    copies.push(rows)
  }

  expect history.revision() == keys.size
  for revision, expected in copies {
    for key in 0..3 {
      expect (history.row_at(key, revision) else rows[key]) == expected[key]
    }
  }
}

test "a history agrees with a copy of the table at each revision" (keys: List<Key>) {
  expect_every_revision(keys)
}

test "a row that changed 100,000 times can be read at each revision, without walking them all" {
  expect_every_revision(List.filled_by(100_000, i => Key(if i % 100 == 0 { 1 } else { 0 })))
}

type Step = change(Key) | forget(kept: Key)

test "forgetting leaves the later revisions as they were, and in the end leaves no rows" (
  steps: List<Step>,
) {
  var whole = History<Int, Int>(), tidy = History<Int, Int>()
  for index, step in steps {
    match step {
      :change(key) => {
        whole.record(key, index)
        tidy.record(key, index)
      }
      :forget(kept) => tidy.forget_some_before(max(tidy.revision() - 4 * kept, 0))
    }

    for revision in tidy.oldest_revision()..=tidy.revision() {
      for key in 0..3 {
        expect tidy.row_at(key, revision) == whole.row_at(key, revision)
      }
    }
  }

  while tidy.oldest_revision() < tidy.revision() { tidy.forget_some_before(tidy.revision()) }
  expect tidy.changes.size() == 0 and tidy.last_changes.size() == 0
}
