// Handles one connection. A write is confirmed only once it's on disk, and a read sees only what's
// on disk.
import error
import net
import server/auth_throttle
import server/listener
import server/saved_state
import ./access { Access, Club }
import ./arrivals { Arrival }
import ./names { Name }
import ./probe { Probe }
import ./protocol { unknown_parent }
import ./refusal { Refusal }
import ./saving { save, save_rename }
import ./state { database }
import ./studbook
import ./watchlist { Watchlist }

const max_line_size = 1_024

pub const options: listener.Options = listener.Options {
  request_read_timeout: 30s,
  shutdown_timeout: 4s,

  // A subscriber who isn't reading holds a batch, which can end with a notice of over 600 KB. The
  // listener lets in only as many connections as could all do that at once.
  memory_per_connection: 1 << 20,
}

type Session { access: Access = Access(), watchlist: Watchlist, probe: Probe }

pub fn handle_connection(edit connection: listener.Connection, club: Club) {
  var session = Session { watchlist: Watchlist(), probe: Probe() }
  session.converse(edit connection, club) catch error.Error(failure) {
    Log.line("the store failed: {failure}")
    connection.send("ERR down the broker's storage failed, so try again later\n")
  }
}

fn Session.converse(edit self, edit connection: listener.Connection, club: Club) {
  loop {
    @watchlist.send_notices(edit connection, edit @probe)
    connection.idle_timeout = @idle_timeout()
    connection.mark_idle()  // A shutdown doesn't wait for a connection that is between requests.
    input = @next_line(edit connection) catch listener.EndReason(:closed) {
      return @watchlist.catch_up(edit connection, edit @probe)
    }

    line = (input else continue).utf8_lossy()
    if not protocol.is_login(line) { @access.admit() }
    reply = @respond(connection.socket, club, line) catch Refusal(refusal) {
      if refusal.ends_connection() { return connection.send(refusal.reply()) }
      refusal.reply()
    }

    connection.send(reply)
    @probe.after_reply(edit connection)
  }
}

// A subscriber may only listen, and a loft may wait all day for its next bird.
fn Session.idle_timeout(self) -> Duration {
  if not @watchlist.is_empty() {
    forever
  } else if @access.loft is not none {
    24h
  } else {
    options.idle_timeout
  }
}

// Returns none if, before a line comes, there's a write that a watch hasn't looked at.
fn Session.next_line(self, edit connection: listener.Connection) -> List<u8>? {
  if @watchlist.is_empty() { return connection.read_line(max_line_size) }
  news = database.watch(state => @watchlist.is_behind(state))
  connection.read_line_or(max_line_size, news.key, () => news.is_due())
}

fn Session.respond(edit self, socket: net.Conn, club: Club, line: Str) -> Text {
  proved require @access.is_admitted() or protocol.is_login(line)

  // Nothing is saved without a login, and a connection is a loft's only if it gave that loft's
  // token.
  claim if old @access.loft is none { saved_state.Database.change never called }
  claim @access.loft == old @access.loft
    or any auth_throttle.verify_token_text(_, _, _) returned outcome {
      outcome is :valid(name) and @access.loft is some(loft) and loft == name
    }

  // It publishes, renames, corrects and withdraws under that loft's name, and no other.
  claim before studbook.Studbook.publish(loft: publisher) { old @access.loft == publisher }
  claim before studbook.Studbook.rename(loft: renamer) { old @access.loft == renamer }
  claim before arrivals.Arrivals.record(arrival: recorded) { old @access.loft == recorded.loft }
  claim before arrivals.Arrivals.correct(loft: corrector) { old @access.loft == corrector }
  claim before arrivals.Arrivals.withdraw(loft: withdrawer, keeper: keeper) {
    old @access.loft == withdrawer and keeper == club.keeper
  }

  // A pedigree changes lofts only as the keeper asked, and only to a loft of the club.
  claim before studbook.Studbook.assign {
    old @access.loft is not none and old @access.loft == club.keeper
  }

  claim before studbook.Studbook.assign(bird: moved, recipient: recipient) {
    any protocol.parse(_) returned :assign(asked, word) {
      moved == asked and if recipient is some(name) { name == word and club.lofts.has(name) }
    }
  }

  match protocol.parse(line) {
    :login(token) => {
      loft = @access.log_in(socket, token, club)
      "OK loft={loft}\n"
    }
    :bird(bird, parents) => {
      loft = @access.require_loft()
      save(state => state.studbook.publish(loft, bird, parents))
      "OK\n"
    }
    :assign(bird, word) => {
      loft = @access.require_loft()
      if club.keeper != loft { fail Refusal.not_keeper }
      recipient = if club.lofts.has(word) { Name.of(word) } else { none }
      save(state => state.studbook.assign(bird, recipient))
      "OK\n"
    }
    :rename(old_ring, new_ring) => {
      loft = @access.require_loft()
      save_rename(loft, old_ring, new_ring)
      "OK\n"
    }
    :pedigree(bird) => {
      pedigree = database.state().studbook.pedigree(bird) else fail Refusal.no_pedigree
      sire = pedigree.parents.sire else unknown_parent
      dam = pedigree.parents.dam else unknown_parent
      "OK sire={sire} dam={dam} loft={pedigree.loft}\n"
    }
    :arrival(bird, race, flight) => {
      loft = @access.require_loft()
      arrival = Arrival { loft, bird, race, flight }
      number = save(state => state.arrivals.record(arrival))
      "OK arrival={number} speed={flight.speed_text()}\n"
    }
    :correct(number, correction) => {
      loft = @access.require_loft()
      arrival = save(state => state.arrivals.correct(loft, number, correction))
      "OK arrival={number} speed={arrival.flight.speed_text()}\n"
    }
    :withdraw(number) => {
      loft = @access.require_loft()
      save(state => state.arrivals.withdraw(loft, number, club.keeper))
      "OK\n"
    }
    :watch(kind, bloodline, minimum, after) => {
      watch = @watchlist.add(kind, bloodline, minimum, after)
      "OK watch={watch.id} after={watch.after}\n"
    }
    :unwatch(id) => {
      @watchlist.remove(id)
      "OK\n"
    }
  }
}

pub fn send_goodbye(socket: net.Conn, reason: listener.EndReason) {
  word = match reason {
    :full => "full"
    :idle => "idle"
    :draining => "shutdown"
    :too_long => "too_long"
    :stopped(_) | :closed | :aborted => return
  }

  _ = Net.write(socket, "BYE {word}\n")
}
