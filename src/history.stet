// What a table's rows were before they were changed. It's on disk, so it takes no more memory
// however far back it goes. The table's owner keeps the number of each row's last change, which is
// 0 if there was none. Once a row is removed, that number is kept here.
part proofs/history

import server/store

// Other writers wait while changes are forgotten.
const max_forgotten_at_once = 1_000

// Changes are numbered from 1, and revision n is the table as it stood after change n.
//
// `previous` is the number of the same key's change before this one, or 0. `shortcut` is that of
// its change `stride` changes back. The strides are those of a skew-binary list, so any of a key's
// n changes can be reached in about 2 log n steps.
data Change<K, V> { key: K, former: V, previous: Size, shortcut: Size, stride: Int }
  where shortcut <= previous

// The changes after number `forgotten` are kept, up to number `latest`. None after number
// `last_removal` removed a row.
data Span { forgotten: Size = 0, latest: Size = 0, last_removal: Size = 0 }

// The last change that removed a key's row.
data Removal { number: Size }

pub type History<K: store.SavedKey + Key + Copy + Owned + store.Row, V: Copy + Owned + store.Row> {
  changes: store.Table<Int, Change<K, V>, store.OnDisk> = store.Table(),
  removals: store.Table<K, Removal, store.OnDisk> = store.Table(),

  // This is a table of one row, since writing a plain field would wake every subscriber.
  spans: store.Table<Int, Span> = store.Table(),
}

const only_row = 0

pub History<K, V> is store.Tables

pub fn History.new() -> History<K, V> { History {} }

fn History.span(self) -> Span { @spans.get(only_row) else Span {} }

pub fn History.revision(self) -> Size { @span().latest }

pub fn History.oldest_revision(self) -> Size { @span().forgotten }

// Adds a change to the row with this key, which was `former` until now. Returns the change's
// number.
pub fn History.record(edit self, key: K, take former: V, previous: Size) -> Size {
  claim result == @revision() and result == (old self).revision() + 1
  claim @oldest_revision() == (old self).oldest_revision() and @keeps_past_of(old self)
  claim @keeps_removals_of(old self)
  claim if (old self).is_valid() and previous < result {
    @is_valid() and every revision: Size {
      if @oldest_revision() <= revision < result {
        identical(
          @former(result, revision),
          some((old self).former(previous, revision) else old former),
        )
      }
    }
  }

  span = @span()
  number = span.latest + 1
  (shortcut, stride) = @shortcut_after(previous)
  @changes.insert(number, Change { key, former, previous, shortcut, stride })
  @spans.put(only_row, Span { ..span, latest: number })
  number
}

// Adds a change that removes the row with this key.
pub fn History.record_removal(edit self, key: K, take former: V, previous: Size) {
  number = @record(key, former, previous)
  @removals.put(key, Removal { number })
  @spans.put(only_row, Span { ..@span(), last_removal: number })
}

// The number of the last change that removed this key's row, or 0 if none has since the revision.
// It reads no disk unless some row has been removed since.
pub fn History.removal_since(self, key: K, revision: Int) -> Size {
  claim result == @recorded_removal(key, revision)

  if @span().last_removal <= revision { return 0 }
  if @removals.get(key) is some(removal) and removal.number > revision { removal.number } else { 0 }
}

// The shortcut and the stride for the change that follows `previous`. Two equal strides are joined.
fn History.shortcut_after(self, previous: Size) -> (Size, Int) {
  claim if @is_valid() {
    result.0 <= previous and every revision: Size {
      if @oldest_revision() <= revision < result.0 {
        identical(@former(result.0, revision), @former(previous, revision))
      }
    }
  }

  if previous > 0
      and @changes.get(previous) is some(near)
      and @changes.get(near.shortcut) is some(far)
      and near.stride == far.stride {
    return (far.shortcut, 1 + near.stride + far.stride)
  }

  (previous, 1)
}

// Forgets the oldest of the changes that only the revisions before this one need.
pub fn History.forget_some_before(edit self, revision: Size) {
  claim @revision() == (old self).revision() and @keeps_past_of(old self)
  claim (old self).oldest_revision()
    <= @oldest_revision()
    <= max(revision, (old self).oldest_revision())
  claim if (old self).is_valid() { @is_valid() }
  claim @keeps_removals_of(old self)

  span = @span()
  last = min(min(revision, span.latest), span.forgotten + max_forgotten_at_once)
  if last <= span.forgotten { return }

  for key in @changed_keys(span.forgotten, min(last, span.last_removal)) {
    invariant every other: K {
      @removals.row(other) == (old @removals).row(other)
        or (@removals.row(other) is none and ((old @removals).row(other)?.number else 0) <= last)
    }

    if @removals.get(key) is some(removal) and removal.number <= last { @removals.remove(key) }
  }

  for number in span.forgotten + 1..last + 1 { @changes.remove(number) }
  @spans.put(only_row, Span { ..span, forgotten: last })
  proof @same_changes_keep_the_past(old self)
}

// Returns what a row was at that revision, or none if it hasn't changed since.
pub fn History.row_at(self, last_change: Size, revision: Size) -> V? {
  claim result == @former(last_change, revision)

  var number = last_change
  var row: V? = none
  while number > revision {
    invariant (@former(number, revision) else row) == @former(last_change, revision)

    change = @change(number)
    if change.previous >= number { panic("a change leads only to earlier ones") }
    number = if change.shortcut > revision { change.shortcut } else { change.previous }
    row = change.former
  }

  row
}

// The keys whose rows were changed between the two revisions, once each.
pub fn History.changed_keys(self, earlier: Size, later: Size) -> List<K> {
  var keys = Set<K>()
  for number in earlier + 1..=later { keys.add(@change(number).key) }
  keys.keys()
}

fn History.change(self, number: Int) -> Change<K, V> {
  @changes.get(number) else panic("every change that's asked for is kept")
}

// ## The terms of the claims

// It has just the changes in its span, and each leads only to earlier ones. No removal comes after
// the one that the span has as the last.
pub spec fn History.is_valid(self) -> Bool {
  @span().last_removal <= @revision()
    and (every key: K { (@removals.row(key)?.number else 0) <= @span().last_removal })
    and @oldest_revision() <= @revision()
    and every number: Int {
      (@changes.row(number) is not none) == (@oldest_revision() < number <= @revision())
        and if @changes.row(number) is some(change) { change.previous < number }
    }
}

pub spec fn History.keeps_past_of(self, earlier: History<K, V>) -> Bool {
  every number: Size, revision: Size {
    if number <= earlier.revision() and revision >= @oldest_revision() {
      identical(@former(number, revision), earlier.former(number, revision))
    }
  }
}

pub spec fn History.recorded_removal(self, key: K, revision: Int) -> Size {
  number = @removals.row(key)?.number else 0
  if min(number, @span().last_removal) > revision { number } else { 0 }
}

pub spec fn History.keeps_removals_of(self, earlier: History<K, V>) -> Bool {
  every key: K, revision: Size {
    if revision >= @oldest_revision() {
      @recorded_removal(key, revision) == earlier.recorded_removal(key, revision)
    }
  }
}

// What was replaced by the first change after `revision`, among this one and its key's earlier
// ones.
pub spec fn History.former(self, number: Size, revision: Int) -> V? {
  decreases number

  if number <= revision { return none }
  change = @changes.row(number) else return none
  earlier = if change.shortcut > revision { change.shortcut } else { change.previous }
  if earlier >= number { return none }
  @former(earlier, revision) else change.former
}
