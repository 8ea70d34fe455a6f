type Key = Int where 0 <= it <= 2

// Each row holds the number of its last change, or 0 if there's no row. `copies` has the rows at
// each revision.
data Tracked {
  history: History<Int, Size> = History(),
  rows: [Size; 3] = [0; 3],
  copies: List<[Size; 3]> = [[0; 3]],
}

fn Tracked.last_change(self, key: Int, revision: Size) -> Size {
  if @rows[key] > 0 { @rows[key] } else { @history.removal_since(key, revision) }
}

fn Tracked.change(edit self, key: Key) {
  @rows[key] = @history.record(key, @rows[key], @last_change(key, @history.oldest_revision()))
  @copies.push(@rows)
}

fn Tracked.remove(edit self, key: Key) {
  @history.record_removal(key, @rows[key], @last_change(key, @history.oldest_revision()))
  @rows[key] = 0
  @copies.push(@rows)
}

fn Tracked.expect_revisions_from(self, oldest: Size) {
  for revision in oldest..@copies.size {
    for key, row in @rows {
      former = @history.row_at(@last_change(key, revision), revision)
      expect (former else row) == @copies[revision][key]
    }
  }
}

type Step = change(Key) | remove(Key) | forget(kept: Key)

test "a history agrees with a copy of the table at each revision that it was told to keep" (
  steps: List<Step>,
) {
  var tracked = Tracked {}, oldest: Size = 0
  for step in steps {
    match step {
      :change(key) => tracked.change(key)
      :remove(key) => tracked.remove(key)
      :forget(kept) => {
        oldest = max(oldest, tracked.history.revision() - 4 * kept)
        tracked.history.forget_some_before(oldest)
      }
    }

    tracked.expect_revisions_from(oldest)
    expect tracked.history.changes.size() == tracked.history.revision() - oldest
    expect tracked.history.removals.all().values().all(removal => removal.number > oldest)
  }
}

test "a row that changed 100,000 times can be read at each revision, without walking them all" {
  var tracked = Tracked {}
  for index in 0..100_000 {
    tracked.change(if index % 100 == 0 { 1 } else { 0 })
  }

  tracked.expect_revisions_from(0)
}
