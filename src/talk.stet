// Handles one connection. A write is confirmed only once it's on disk, and a read sees only what's
// on disk.
import error
import net
import server/auth_throttle
import server/listener
import server/saved_state
import server/slots
import server/store
import ./access { Access, Club }
import ./arrivals { Arrival }
import ./bookmarks { Bookmark, Bookmarks }
import ./descent { Bloodline }
import ./feed { Watch }
import ./follow { Follower }
import ./names { Name }
import ./probe { Probe }
import ./protocol { WatchKind, unknown_parent }
import ./refusal { Refusal }
import ./saving { save, save_rename }
import ./share { Minimum }
import ./state { State, Version, database }
import ./studbook
import ./subscription { Subscription }
import ./turns { Turns }

const max_line_size = 1_024
const max_watches = 100

// An arrival wakes every subscriber, and each batch holds the bird's whole ancestry in memory.
const max_batches_at_once = 4
const max_batches_per_address = 2

pub const options: listener.Options = listener.Options {
  request_read_timeout: 30s,
  shutdown_timeout: 4s,

  // A subscriber who isn't reading holds a batch, which can end with a notice of over 600 KB. The
  // listener lets in only as many connections as could all do that at once.
  memory_per_connection: 1 << 20,
}

// The watches that are each to have a batch, by their ids. Newer ones wait for the next round, so
// that adding watches can't hold up the old ones.
data Round { after: Int, through: Int }

fn Round.has(self, watch: Subscription) -> Bool { @after < watch.id() <= @through }

type Session {
  access: Access = Access(),
  watches: List<Subscription> = [],
  last_watch_id: Int = 0,
  rest_of_round: Round? = none,
  bookmark: Bookmark? = none,
  probe: Probe,
}

pub fn handle_connection(edit connection: listener.Connection, club: Club) {
  var session = Session { probe: Probe() }
  session.converse(edit connection, club) catch error.Error(failure) {
    Log.line("the store failed: {failure}")
    connection.send("ERR down the broker's storage failed, so try again later\n")
  }
}

fn Session.converse(edit self, edit connection: listener.Connection, club: Club) {
  var turns = Turns()
  loop {
    is_request_waiting = connection.buffered().has('\n')
    turns.offer(is_request_waiting, deadline => @send_notices(edit connection, deadline))
    connection.idle_timeout = @idle_timeout()
    connection.mark_idle()  // A shutdown doesn't wait for a connection that is between requests.
    input = @next_line(edit connection) catch listener.EndReason(:closed) {
      return @catch_up(edit connection)
    }

    line = (input else continue).utf8_lossy()
    if not protocol.is_login(line) { @access.admit() }
    reply = @respond(connection.socket, club, line) catch Refusal(refusal) {
      if refusal.ends_connection() { return connection.send(refusal.reply()) }
      refusal.reply()
    }

    connection.send(reply)
    @probe.after_reply(edit connection)
  }
}

// A subscriber may only listen, and a loft may wait all day for its next bird.
fn Session.idle_timeout(self) -> Duration {
  if not @watches.is_empty() {
    forever
  } else if @access.loft is not none {
    24h
  } else {
    options.idle_timeout
  }
}

// Returns none if, before a line comes, there's a write that a watch hasn't looked at.
fn Session.next_line(self, edit connection: listener.Connection) -> List<u8>? {
  if @watches.is_empty() { return connection.read_line(max_line_size) }
  news = database.watch(state => @watches.any(watch => watch.is_behind(state)))
  connection.read_line_or(max_line_size, news.key, () => news.is_due())
}

// Sends one batch for each watch that's behind. If that passes the deadline, it leaves the rest of
// the round for the next call.
fn Session.send_notices(edit self, edit connection: listener.Connection, deadline: MonotonicTime?) {
  round = @rest_of_round.take() else Round { after: 0, through: @last_watch_id }
  for edit watch in @watches {
    if not round.has(watch) or not watch.is_behind(database.state()) { continue }
    (text, next) = @probe.during(edit connection, () => read_batch(watch))
    connection.send(text)
    connection.flush()  // Otherwise it's held back while requests wait.
    connection.mark_idle()
    watch = next

    if deadline is some(time) and Clock.monotonic() >= time {
      @rest_of_round = Round { ..round, after: watch.id() }
      break
    }
  }

  @move_bookmark()
}

// Keeps just the history that this connection's followers need.
fn Session.move_bookmark(edit self) {
  var oldest: Version? = none
  for watch in @watches {
    if watch is :following(follower) {
      oldest = oldest?.common_with(follower.told) else follower.told
    }
  }

  @bookmark = oldest.map(version => Bookmarks.place(version))
}

// A client that has closed its sending side, as at the end of a pipe, may still be reading. It gets
// the arrivals that there are by now, and a follower gets the changes too.
fn Session.catch_up(edit self, edit connection: listener.Connection) {
  claim if succeeds {
    any saved_state.Database<State>.state(_) returned saved {
      every watch in @watches {
        match watch {
          :watching(plain) => plain.after >= saved.arrivals.latest
          :following(follower) => follower.told.arrivals >= saved.arrivals.latest
            and follower.told.arrival_changes >= saved.arrivals.history.revision()
            and follower.told.pedigree_changes >= saved.studbook.history.revision()
        }
      }
    }
  }

  now = database.state().version()
  while not @watches.all(watch => watch.has_reached(now)) {
    @send_notices(edit connection, deadline: none)
  }
}

// No batch is begun in a shutdown, so the goodbye follows the one that's being sent.
fn read_batch(watch: Subscription) -> (Text, Subscription) {
  batch = slots.run_when_free(
    "batches",
    () => if listener.is_draining() { none } else { max_batches_at_once },
    forever,
    max_per_tenant: max_batches_per_address,
    () => store.read_state(database.state(), state => watch.next_batch(state)),
  )

  batch else fail listener.EndReason.draining  // Only a shutdown leaves it without a slot.
}

fn Session.respond(edit self, socket: net.Conn, club: Club, line: Str) -> Text {
  proved require @access.is_admitted() or protocol.is_login(line)

  // Nothing is saved without a login, and a connection is a loft's only if it gave that loft's
  // token.
  claim if old @access.loft is none { saved_state.Database.change never called }
  claim @access.loft == old @access.loft
    or any auth_throttle.verify_token_text(_, _, _) returned outcome {
      outcome is :valid(name) and @access.loft is some(loft) and loft == name
    }

  // It publishes, renames, corrects and withdraws under that loft's name, and no other.
  claim before studbook.Studbook.publish(loft: publisher) { old @access.loft == publisher }
  claim before studbook.Studbook.rename(loft: renamer) { old @access.loft == renamer }
  claim before arrivals.Arrivals.record(arrival: recorded) { old @access.loft == recorded.loft }
  claim before arrivals.Arrivals.correct(loft: corrector) { old @access.loft == corrector }
  claim before arrivals.Arrivals.withdraw(loft: withdrawer, keeper: keeper) {
    old @access.loft == withdrawer and keeper == club.keeper
  }

  // A pedigree changes lofts only as the keeper asked, and only to a loft of the club.
  claim before studbook.Studbook.assign {
    old @access.loft is not none and old @access.loft == club.keeper
  }

  claim before studbook.Studbook.assign(bird: moved, recipient: recipient) {
    any protocol.parse(_) returned :assign(asked, word) {
      moved == asked and if recipient is some(name) { name == word and club.lofts.has(name) }
    }
  }

  match protocol.parse(line) {
    :login(token) => {
      loft = @access.log_in(socket, token, club)
      "OK loft={loft}\n"
    }
    :bird(bird, parents) => {
      loft = @access.require_loft()
      save(state => state.studbook.publish(loft, bird, parents))
      "OK\n"
    }
    :assign(bird, word) => {
      loft = @access.require_loft()
      if club.keeper != loft { fail Refusal.not_keeper }
      recipient = if club.lofts.has(word) { Name.of(word) } else { none }
      save(state => state.studbook.assign(bird, recipient))
      "OK\n"
    }
    :rename(old_ring, new_ring) => {
      loft = @access.require_loft()
      save_rename(loft, old_ring, new_ring)
      "OK\n"
    }
    :pedigree(bird) => {
      pedigree = database.state().studbook.pedigree(bird) else fail Refusal.no_pedigree
      sire = pedigree.parents.sire else unknown_parent
      dam = pedigree.parents.dam else unknown_parent
      "OK sire={sire} dam={dam} loft={pedigree.loft}\n"
    }
    :arrival(bird, race, flight) => {
      loft = @access.require_loft()
      arrival = Arrival { loft, bird, race, flight }
      number = save(state => state.arrivals.record(arrival))
      "OK arrival={number} speed={flight.speed_text()}\n"
    }
    :correct(number, correction) => {
      loft = @access.require_loft()
      arrival = save(state => state.arrivals.correct(loft, number, correction))
      "OK arrival={number} speed={arrival.flight.speed_text()}\n"
    }
    :withdraw(number) => {
      loft = @access.require_loft()
      save(state => state.arrivals.withdraw(loft, number, club.keeper))
      "OK\n"
    }
    :watch(kind, bloodline, minimum, after) => {
      watch = @add_watch(kind, bloodline, minimum, after)
      "OK watch={watch.id} after={watch.after}\n"
    }
    :unwatch(id) => {
      index = @watches.find_where(watch => watch.id() == id) else fail Refusal.no_watch
      _ = @watches.remove(index)
      "OK\n"
    }
  }
}

// With no `after`, the watch starts with the next arrival.
fn Session.add_watch(
  edit self,
  kind: WatchKind,
  bloodline: Bloodline,
  minimum: Minimum,
  after: Size?,
) -> Watch {
  now = database.state().version()
  if after is some(number) and number > now.arrivals { fail Refusal.no_arrival }
  if @watches.size >= max_watches { fail Refusal.many_watches }

  @last_watch_id += 1
  watch = Watch { id: @last_watch_id, bloodline, minimum, after: after else now.arrivals }
  @watches.push(match kind {
    :watch => :watching(watch)
    :follow => :following(Follower(watch, now))
  })

  @move_bookmark()  // This has to come before any wait, or `now` could be forgotten.
  watch
}

pub fn send_goodbye(socket: net.Conn, reason: listener.EndReason) {
  word = match reason {
    :full => "full"
    :idle => "idle"
    :draining => "shutdown"
    :too_long => "too_long"
    :stopped(_) | :closed | :aborted => return
  }

  _ = Net.write(socket, "BYE {word}\n")
}
