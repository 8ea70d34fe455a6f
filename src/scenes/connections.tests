// Reading lines, and the reasons for which the broker ends a connection.
import server/listener
import server/scenarios { checkpoint, close, send_sigterm, wait, write_bytes }
import ../main { room_for, with_broker, with_limits }
import ./clients { Loft, expect_ok, log_in, outcome, receive, send }
import ./samples { arrival_of }

with scenarios

test "a line that isn't a command closes the connection, and the lines after it aren't run" {
  with_broker(() => {
    reply = write_bytes("stranger", "HELLO\nPEDIGREE HEN\n", 1s)
    expect reply.bytes() == "ERR unknown_command there's no such command\n"
    expect reply.is_closed()
  })
}

test "a line can have 1,024 bytes, and no more" {
  with_broker(() => {
    expect outcome("fan", "PEDIGREE HEN".pad_end(1_024)) == "no_pedigree"
    expect send("fan", "PEDIGREE HEN".pad_end(1_025)) == "BYE too_long"
  })
}

test "a request can have tabs, extra spaces and CR LF, and a reply ends with just LF" {
  with_broker(() => {
    reply = write_bytes("jan", "bird\tkid  -\then\r\nPEDIGREE KID\r\n", 10s)
    expect reply.bytes() == "OK\nOK sire=- dam=HEN loft=jan\n"
  })
}

test "a shutdown says goodbye to an idle client" {
  with_broker(() => {
    expect outcome("fan", "PEDIGREE HEN") == "no_pedigree"
    since = checkpoint()
    send_sigterm()
    expect since.exit_codes() == [0]
    expect receive("fan") == "BYE shutdown"
  })
}

// A login needs no visitor's place, so only the lack of a connection can refuse it.
test "a client for whom there's no room is told so" {
  request = each("PEDIGREE HEN", "LOGIN {Loft.jan.token()}")
  limits = listener.Options { ..room_for(1), evict_when_full: :never }
  with_limits(limits, :local, () => {
    expect receive("first") == ""
    expect send("second", request) == "BYE full"
  })
}

test "a connection is closed after a minute of silence, or a day if it's logged in" {
  (connection, allowed) = each(("fan", 1m), ("jan", 24h))
  with_broker(() => {
    // A watch that has ended doesn't keep the connection open.
    expect_ok(connection, ["WATCH HEN 1", "UNWATCH 1"])
    wait(allowed - 5s, jumps: 4)
    expect not write_bytes(connection, "", 1s).is_closed()

    reply = write_bytes(connection, "", 10s)
    expect reply.bytes() == "BYE idle\n"
    expect reply.is_closed()
  })
}

test "a line that's begun has 30 seconds to end, even on a connection with a watch" {
  with_broker(() => {
    expect_ok("fan", ["WATCH HEN 1"])
    expect not write_bytes("fan", "PEDIGREE", 25s).is_closed()
    expect write_bytes("fan", " HEN", 10s).bytes() == "BYE idle\n"
  })
}

// Half of a distance is still a distance.
test "a request that's cut off by a lost connection isn't run" {
  with_broker(() => {
    _ = write_bytes("jan", arrival_of("KID").trim_suffix("000"), 1s)
    close("jan")

    log_in("again", :jan)
    expect send("again", arrival_of("KID")) == "OK arrival=1 speed=1200.000"
  })
}
