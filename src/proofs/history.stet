// Why forgetting changes leaves the later revisions as they were.
part of history

proof fn History.same_changes_keep_the_past(self, earlier: History<K, V>) {
  require every n: Int {
    if @oldest_revision() < n <= earlier.revision() {
      identical(@changes.row(n), earlier.changes.row(n))
    }
  }

  claim @keeps_past_of(earlier)
}
