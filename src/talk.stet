// Runs one connection, from its first line to its goodbye.
import error
import net
import server/listener
import ./access { Access, Club }
import ./commands { respond }
import ./probe { Probe }
import ./protocol
import ./refusal { Refusal }
import ./state { database }
import ./watchlist { Watchlist }

const max_line_size = 1_024

pub const options: listener.Options = listener.Options {
  request_read_timeout: 30s,
  shutdown_timeout: 4s,

  // A subscriber who isn't reading holds a batch, which can end with a notice of over 600 KB. The
  // listener lets in only as many connections as could all do that at once.
  memory_per_connection: 1 << 20,
}

pub fn handle_connection(edit connection: listener.Connection, club: Club) {
  var access = Access()  // A visitor keeps his place until even the last line is sent.
  converse(edit connection, edit access, club) catch error.Error(failure) {
    Log.line("the store failed: {failure}")
    connection.send("ERR down the broker's storage failed, so try again later\n")
  }
}

fn converse(edit connection: listener.Connection, edit access: Access, club: Club) {
  var watchlist = Watchlist(), probe = Probe()
  loop {
    watchlist.send_notices(edit connection, edit probe)
    connection.idle_timeout = idle_timeout(access, watchlist)
    connection.mark_idle()  // A shutdown doesn't wait for a connection that is between requests.
    input = next_line(edit connection, watchlist) catch listener.EndReason(:closed) {
      return watchlist.catch_up(edit connection, edit probe)
    }

    line = (input else continue).utf8_lossy()
    if not protocol.is_login(line) { access.admit() }
    reply = respond(
      line,
      edit access,
      edit watchlist,
      connection.socket,
      club,
    ) catch Refusal(refusal) {
      if refusal.ends_connection() { return connection.send(refusal.reply()) }
      refusal.reply()
    }

    connection.send(reply)
    probe.after_reply(edit connection)
  }
}

// A subscriber may only listen, and a loft may wait all day for its next bird.
fn idle_timeout(access: Access, watchlist: Watchlist) -> Duration {
  if not watchlist.is_empty() {
    forever
  } else if access.loft is not none {
    24h
  } else {
    options.idle_timeout
  }
}

// Returns none if, before a line comes, there's a write that a watch hasn't looked at.
fn next_line(edit connection: listener.Connection, watchlist: Watchlist) -> List<u8>? {
  if watchlist.is_empty() { return connection.read_line(max_line_size) }
  news = database.watch(state => watchlist.is_behind(state))
  connection.read_line_or(max_line_size, news.key, () => news.is_due())
}

pub fn send_goodbye(socket: net.Conn, reason: listener.EndReason) {
  word = match reason {
    :full => "full"
    :idle => "idle"
    :draining => "shutdown"
    :too_long => "too_long"
    :stopped(_) | :closed | :aborted => return
  }

  _ = Net.write(socket, "BYE {word}\n")
}
