// Handles one connection. A write is confirmed only once it's on disk, and a read sees only what's
// on disk.
import error
import net
import server/auth_throttle
import server/config
import server/listener
import server/rules
import ./arrivals { Arrival }
import ./names { Name }
import ./protocol { unknown_parent }
import ./refusal { Refusal }
import ./state { database }

const max_line_size = 1_024

pub const options: listener.Options = listener.Options {
  request_read_timeout: 30s,
  shutdown_timeout: 4s,
}

// A loft may wait all day for its next bird.
const loft_idle_timeout = 24h

type Session { loft: Name? = none }

pub fn handle_connection(edit connection: listener.Connection, lofts: config.Tokens) {
  var session = Session {}
  loop {
    connection.mark_idle()  // A shutdown doesn't wait for a connection that is between requests.
    line = connection.read_line(max_line_size)
    reply = session.respond(edit connection, lofts, line.utf8_lossy()) catch e {
      match e {
        Refusal(refusal) if refusal.ends_connection() =>
          return connection.send(refusal_line(refusal))
        Refusal(refusal) => refusal_line(refusal)
        error.Error(failure) => {
          Log.line("the store failed: {failure}")
          return connection.send("ERR down the broker's storage failed, so try again later\n")
        }
      }
    }

    connection.send(reply)
  }
}

fn refusal_line(refusal: Refusal) -> Text { "ERR {refusal.name} {refusal.message}\n" }

fn Session.respond(
  edit self,
  edit connection: listener.Connection,
  lofts: config.Tokens,
  line: Str,
) -> Text {
  match protocol.parse(line) {
    :login(token) => {
      loft = identify_loft(connection.socket, token, lofts)
      @loft = loft
      connection.idle_timeout = loft_idle_timeout
      "OK loft={loft}\n"
    }
    :bird(bird, parents) => {
      loft = @loft else fail Refusal.login_needed
      database.change(rules.no_caller(), (state, _) => state.studbook.publish(loft, bird, parents))
      "OK\n"
    }
    :pedigree(bird) => {
      pedigree = database.state().studbook.pedigree(bird) else fail Refusal.no_pedigree
      sire = pedigree.parents.sire else unknown_parent
      dam = pedigree.parents.dam else unknown_parent
      "OK sire={sire} dam={dam} loft={pedigree.loft}\n"
    }
    :arrival(bird, race, flight) => {
      loft = @loft else fail Refusal.login_needed
      arrival = Arrival { loft, bird, race, flight }
      number = database.change(rules.no_caller(), (state, _) => state.arrivals.record(arrival))
      "OK arrival={number} speed={flight.speed_text()}\n"
    }
  }
}

fn identify_loft(socket: net.Conn, token: Str, lofts: config.Tokens) -> Name {
  match auth_throttle.verify_token_text(socket, token, lofts) {
    :valid(name) => Name.of(name) else panic("main checks every loft's name")
    :invalid => fail Refusal.bad_token
    :try_later => fail Refusal.try_later
  }
}

pub fn send_goodbye(socket: net.Conn, reason: listener.EndReason) {
  word = match reason {
    :full => "full"
    :idle => "idle"
    :draining => "shutdown"
    :too_long => "too_long"
    :stopped(_) | :closed | :aborted => return
  }

  _ = Net.write(socket, "BYE {word}\n")
}
