// A client on a plain socket. Unlike a scene's named connections, it can close just its sending
// side, and can stop reading while more is on its way.
import net
import tasks
import server/listener

pub type Caller { pub socket: net.Conn, pub connection: listener.Connection }

// Connects, and sends the requests in one write.
pub fn Caller.new(requests: Str) -> Caller {
  socket = net.connect("127.0.0.1", 8090) catch failure { panic("no connection: {failure}") }
  _ = Net.write(socket, requests)
  connection = listener.wrap_outgoing(socket.id(), forever)
  Caller { socket, connection }
}

// Reads up to the end of that many notices, and no further.
pub fn Caller.read_notices(edit self, count: Int) -> Text {
  var heard = "", ends = 0
  while ends < count {
    line = @connection.read_line(1_000).utf8_lossy() catch reason {
      panic("the connection ended after {ends} notices: {reason}")
    }

    heard.add("{line}\n")
    if line == "END" { ends += 1 }
  }

  heard
}

// Reads for that long, or until the broker closes. Returns each line with the silence before it.
// Nothing more can be read once the time has run out.
pub fn Caller.listen(edit self, time: Duration) -> List<(Duration, Text)> {
  var heard = List<(Duration, Text)>()
  tasks.limit_waits(time, () => {
    loop {
      since = Clock.monotonic()
      line = @connection.read_line(1_000) catch _ { return }
      heard.push((Clock.monotonic() - since, line.utf8_lossy()))
    }
  })

  heard
}
