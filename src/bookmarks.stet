// Tracks the versions that followers' lists are at, and clears away the history before them all.
// Corrections have no quota, so otherwise they could fill the disk.
import tasks
import server/rules
import ./state { Version, database }

const tidy_interval = 1m

pub shared port Bookmarks = Marks { place, remove, oldest }

// The history is kept from its version on until this is dropped, even by a panic.
pub unique type Bookmark { id: Int } cleanup Bookmarks.remove(id)

pub type Marks { versions: Map<Int, Version> = Map(), last_id: Int = 0 }

pub fn Marks.new() -> Marks { Marks {} }

fn Marks.place(edit self, version: Version) -> Bookmark {
  @last_id += 1
  @versions[@last_id] = version
  Bookmark { id: @last_id }
}

fn Marks.remove(edit self, id: Int) { _ = @versions.swap_remove(id) }

// A follower who comes later starts from `now` or after, so he needs nothing older either.
fn Marks.oldest(self, now: Version) -> Version {
  claim now.includes(result) and every _, version in @versions { version.includes(result) }

  var oldest = now
  for _, version in @versions { oldest = oldest.common_with(version) }
  oldest
}

pub fn keep_history_tidy() {
  while tasks.sleep(tidy_interval) is :woke {
    forget_unneeded_history() catch failure { Log.line("couldn't clear old history: {failure}") }
  }
}

fn forget_unneeded_history() {
  oldest = Bookmarks.oldest(database.state().version())
  while database.state().remembers_before(oldest) {
    database.change(rules.no_caller(), (state, _) => state.forget_some_before(oldest))
  }
}
