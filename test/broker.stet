// Starts the built broker for a script, and talks to it on real sockets. The test runner starts
// each script in an empty folder, and sets PROGRAM and PORT.
import exec
import net
import settings
import tasks
import server/listener { Connection }

pub const loft_names: List<Text> = ["jan", "els", "piet"]
const lofts = "jan:jan-0123456789abcdef,els:els-0123456789abcdef,piet:piet-0123456789abcdef"

pub fn start(memory: Setting, folder: Path = "data") -> exec.Child {
  program = Env.get("PROGRAM") else panic("PROGRAM isn't set")
  port = settings.port("PORT") else panic("PORT isn't set")
  command = exec.any_program(program, ["--listen", "127.0.0.1:{port}", "--data", "{folder}"])
  options = exec.Start {
    output: :pipe,
    error: :inherit,
    settings: [
      exec.EnvVar { name: "LOFTS", value: lofts },
      exec.EnvVar { name: "KEEPER", value: "piet" },
      exec.EnvVar { name: "STET_MEMORY", value: memory },
    ],
  }

  :started(process) = exec.start(command, options) else panic("the broker didn't start")
  if Exec.stream(process, :output)?.next() is none { panic("the broker didn't start") }
  process
}

pub fn stop(process: exec.Child) {
  if exec.stop(process, :term, 10s) is not :exited(0) { panic("the broker didn't stop cleanly") }
}

// Runs the scenario on a broker with 256 MB. `folder` has to be one that the script hasn't used.
pub fn with_fresh_broker<E>(folder: Path, scenario: fn() fails E) {
  process = start(memory: "256M", folder: folder)
  scenario()
  stop(process)
}

pub type Client {
  pub socket: net.Conn,
  pub connection: Connection,
  has_ended_input: Bool = false,
  is_in_notice: Bool = false,
}

pub fn connect() -> Client {
  socket = net.connect("127.0.0.1", settings.port("PORT") else panic("PORT isn't set"))
  connection = listener.wrap_outgoing(socket.id(), 120s)
  Client { socket, connection }
}

pub fn log_in(loft: Str) -> Client {
  var client = connect()
  client.request("LOGIN {loft}-0123456789abcdef")
  client
}

// Closes just the sending side.
pub fn Client.end_input(edit self) {
  Net.shutdown(@socket)
  @has_ended_input = true
}

// Skips WAIT, but only where the broker may send it.
pub fn Client.read_line(edit self) -> Text {
  loop {
    line = @connection.read_line(16 << 10).utf8_lossy()
    if line == "WAIT" and @has_ended_input and not @is_in_notice { continue }
    @is_in_notice = line.cut(' ').0 is "MATCH" | "UPDATE" | "PATH" | "MORE"
    return line
  }
}

pub fn Client.expect_line(edit self, part: Str) {
  line = @read_line()
  if not line.contains(part) { panic("expected {part}, and got {line}") }
}

pub fn Client.expect_close(edit self) {
  line = @read_line() catch :closed { return }
  panic("expected the connection to close, and got {line}")
}

pub fn Client.request(edit self, line: Str, reply: Str = "OK") {
  @connection.send("{line}\n")
  @expect_line(reply)
}

// Reads a whole notice of that kind, and returns its arrival's number.
pub fn Client.read_notice(edit self, kind: Str) -> Text {
  line = @read_line()
  [word, _, arrival, ..] = line.words().list() else panic("expected {kind}, and got {line}")
  if word != kind { panic("expected {kind}, and got {line}") }
  while kind != "DROP" and @read_line() != "END" {}
  arrival.trim_prefix("arrival=")
}

// Sends `count` groups of the loft's requests over several connections. Each group keeps its order.
pub fn send_all(
  loft_name: Str,
  count: Int,
  connections: Int = 16,
  group: concurrent fn(Int) -> List<Text>,
) {
  _ = tasks.map_index(connections, worker => {
    var loft = log_in(loft_name)
    for index in worker..count by connections {
      for request in group(index) { loft.request(request) }
    }
  })
}

pub const the_flight = "Bourges 2026-05-30T07:00:00+02:00 2026-05-30T13:10:30+02:00 480250"

pub fn arrival_of(bird: Str, year: Int = 2026) -> Text {
  "ARRIVAL {bird} Noyon {year}-05-03T08:00:00Z {year}-05-03T11:00:00Z 220000"
}

// 10,000 birds in 25 generations, 20,000 arrivals of the youngest, and then one of LAST.
pub fn publish_club() {
  // Every fifth generation comes last, so that most pedigrees have few relatives to be checked.
  order = List.filled_by(25, older => older).sorted_by(older => older % 5 == 4)
  send_all("jan", 10_000, connections: 50, index => {
    (older, i) = (order[index / 400], index % 400)
    ["BIRD G{older + 1}-{i} G{older}-{2 * i % 400} G{older}-{2 * i % 400 + 1}"]
  })

  send_all("jan", 20_000, connections: 50, index => {
    released = "2026-04-01T07:{(index / 400).zero_pad(2)}:00Z"
    ["ARRIVAL G25-{index % 400} Noyon {released} 2026-04-01T09:00:00Z 150000"]
  })

  var jan = log_in("jan")
  jan.request("ARRIVAL LAST {the_flight}", "OK arrival=20001 ")
}
