// One connection's watches, and the sending of their notices.
import server/listener { Connection }
import server/saved_state
import server/slots
import server/store
import ./bookmarks { Bookmark, Bookmarks }
import ./descent { Bloodline }
import ./feed { Watch }
import ./follow { Follower }
import ./probe { Probe }
import ./protocol { WatchKind }
import ./refusal { Refusal }
import ./share { Minimum }
import ./state { State, Version, database }
import ./subscription { Subscription }
import ./turns { Turns }

const max_watches = 100

// An arrival wakes every subscriber, and each batch holds the bird's whole ancestry in memory.
const max_batches_at_once = 4
const max_batches_per_address = 2

pub type Watchlist {
  watches: List<Subscription> = [],
  last_id: Int = 0,
  bookmark: Bookmark? = none,
  turns: Turns,
}

pub fn Watchlist.new() -> Watchlist { Watchlist { turns: Turns() } }

pub fn Watchlist.is_empty(self) -> Bool { @watches.is_empty() }

pub fn Watchlist.is_behind(self, state: State) -> Bool {
  @watches.any(watch => watch.is_behind(state))
}

// Returns the watch's id, and the number of the arrival that it starts after. With no `after`,
// that's the latest.
pub fn Watchlist.add(
  edit self,
  kind: WatchKind,
  bloodline: Bloodline,
  minimum: Minimum,
  after: Size?,
) -> (Int, Size) {
  now = database.state().version()
  if after is some(number) and number > now.arrivals { fail Refusal.no_arrival }
  if @watches.size >= max_watches { fail Refusal.many_watches }

  @last_id += 1
  watch = Watch { id: @last_id, bloodline, minimum }
  start = after else now.arrivals
  @watches.push(match kind {
    :watch => :watching(watch, start)
    :follow => :following(Follower(watch, start, now))
  })

  @move_bookmark()  // This has to come before any wait, or `now` could be forgotten.
  (@last_id, start)
}

pub fn Watchlist.remove(edit self, id: Int) {
  index = @watches.find_where(watch => watch.id() == id) else fail Refusal.no_watch
  _ = @watches.remove(index)
}

// Keeps just the history that this connection's followers need.
fn Watchlist.move_bookmark(edit self) {
  var oldest: Version? = none
  for watch in @watches {
    if watch is :following(follower) {
      oldest = oldest?.common_with(follower.told) else follower.told
    }
  }

  @bookmark = oldest.map(version => Bookmarks.place(version))
}

// ## Sending notices

// Sends as many as are due before the connection's next request.
pub fn Watchlist.send_notices(edit self, edit connection: Connection, edit probe: Probe) {
  is_request_waiting = connection.buffered().has('\n')
  had_turn = @turns.offer(
    edit @watches,
    is_request_waiting,
    watch => send_batch(edit watch, edit connection, edit probe),
  )
  if had_turn { @move_bookmark() }
}

// A client that has closed its sending side, as at the end of a pipe, may still be reading. It gets
// the arrivals that there are by now, and a follower gets the changes too.
pub fn Watchlist.catch_up(edit self, edit connection: Connection, edit probe: Probe) {
  claim if succeeds {
    any saved_state.Database<State>.state(_) returned saved {
      every watch in @watches {
        match watch {
          :watching(_, through) => through >= saved.arrivals.latest
          :following(follower) => follower.told.arrivals >= saved.arrivals.latest
            and follower.told.arrival_changes >= saved.arrivals.history.revision()
            and follower.told.pedigree_changes >= saved.studbook.history.revision()
        }
      }
    }
  }

  now = database.state().version()
  while not @watches.all(watch => watch.has_reached(now)) {
    @turns.go_round(
      edit @watches,
      none,
      watch => send_batch(edit watch, edit connection, edit probe),
    )
    @move_bookmark()
  }
}

// Returns false if the watch is up to date.
fn send_batch(edit watch: Subscription, edit connection: Connection, edit probe: Probe) -> Bool {
  if not watch.is_behind(database.state()) { return false }

  (text, next) = probe.during(edit connection, () => read_batch(watch))
  connection.send(text)
  connection.flush()  // Otherwise it's held back while requests wait.
  connection.mark_idle()
  watch = next
  true
}

// No batch is begun in a shutdown, so the goodbye follows the one that's being sent.
fn read_batch(watch: Subscription) -> (Text, Subscription) {
  batch = slots.run_when_free(
    "batches",
    () => if listener.is_draining() { none } else { max_batches_at_once },
    forever,
    max_per_tenant: max_batches_per_address,
    () => store.read_state(database.state(), state => watch.next_batch(state)),
  )

  batch else fail listener.EndReason.draining  // Only a shutdown leaves it without a slot.
}
