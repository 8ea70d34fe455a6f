// Why adding and forgetting changes leaves the revisions between them as they were.
part of history

proof fn History.reads_alike(self, other: History<K, V>, number: Size, revision: Int) {
  decreases number
  require every n: Int {
    if revision < n <= number { identical(@changes.row(n), other.changes.row(n)) }
  }

  claim identical(@former(number, revision), other.former(number, revision))

  change = @changes.row(number) else return
  if change.shortcut < number { @reads_alike(other, change.shortcut, revision) }
  if change.previous < number { @reads_alike(other, change.previous, revision) }
}

proof fn History.same_changes_keep_the_past(self, earlier: History<K, V>) {
  require every n: Int {
    if @oldest_revision() < n <= earlier.revision() {
      identical(@changes.row(n), earlier.changes.row(n))
    }
  }

  claim @keeps_past_of(earlier)

  prove every number: Size, revision: Size {
    if number <= earlier.revision() and revision >= @oldest_revision() {
      identical(@former(number, revision), earlier.former(number, revision))
    }
  } by {
    if number <= earlier.revision() and revision >= @oldest_revision() {
      @reads_alike(earlier, number, revision)
    }
  }
}
