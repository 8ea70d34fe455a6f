// Handles one connection. A write is confirmed only once it's on disk, and a read sees only what's
// on disk.
import error
import net
import server/listener
import server/rules
import ./protocol { Request, unknown_parent }
import ./refusal { Refusal }
import ./state { database }

const max_line_size = 1_024

pub const options: listener.Options = listener.Options {
  request_read_timeout: 30s,
  shutdown_timeout: 4s,
}

pub fn handle_connection(edit connection: listener.Connection) {
  loop {
    connection.mark_idle()  // A shutdown doesn't wait for a connection that is between requests.
    line = connection.read_line(max_line_size)
    reply = respond(protocol.parse(line.utf8_lossy())) catch e {
      match e {
        // The client may be speaking another protocol, so its later lines mustn't run as commands.
        Refusal(:unknown_command) => return connection.send(refusal_line(:unknown_command))
        Refusal(refusal) => refusal_line(refusal)
        error.Error(failure) => {
          Log.line("the store failed: {failure}")
          return connection.send("ERR down the broker's storage failed, so try again later\n")
        }
      }
    }

    connection.send(reply)
  }
}

fn refusal_line(refusal: Refusal) -> Text { "ERR {refusal.name} {refusal.message}\n" }

fn respond(request: Request) -> Text {
  match request {
    :bird(bird, parents) => {
      database.change(rules.no_caller(), (state, _) => state.studbook.publish(bird, parents))
      "OK\n"
    }
    :pedigree(bird) => {
      pedigree = database.state().studbook.pedigree(bird) else fail Refusal.no_pedigree
      parents = pedigree.parents
      "OK sire={parents.sire else unknown_parent} dam={parents.dam else unknown_parent}\n"
    }
  }
}

pub fn send_goodbye(socket: net.Conn, reason: listener.EndReason) {
  word = match reason {
    :full => "full"
    :idle => "idle"
    :draining => "shutdown"
    :too_long => "too_long"
    :stopped(_) | :closed | :aborted => return
  }

  _ = Net.write(socket, "BYE {word}\n")
}
