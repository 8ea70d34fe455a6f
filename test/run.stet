// Runs the built broker at its largest sizes, on real sockets and with a limit on its memory.
// The test runner starts this in an empty folder, and sets PROGRAM and PORT.
import exec
import net
import settings
import tasks
import server/listener { Connection }

const lofts = "jan:jan-0123456789abcdef,els:els-0123456789abcdef"

type Client { socket: net.Conn, connection: Connection }

fn connect() -> Client {
  socket = net.connect("127.0.0.1", settings.port("PORT") else panic("PORT isn't set"))
  connection = listener.wrap_outgoing(socket.id(), 120s)
  Client { socket, connection }
}

fn log_in(loft: Str) -> Client {
  var client = connect()
  client.request("LOGIN {loft}-0123456789abcdef")
  client
}

fn Client.expect_line(edit self, part: Str) {
  line = @connection.read_line(16 << 10).utf8_lossy()
  if not line.contains(part) { panic("expected {part}, and got {line}") }
}

fn Client.expect_close(edit self) {
  line = @connection.read_line(16 << 10) catch :closed { return }
  panic("expected the connection to close, and got {line.utf8_lossy()}")
}

fn Client.request(edit self, line: Str, reply: Str = "OK") {
  @connection.send("{line}\n")
  @expect_line(reply)
}

fn arrival_of(bird: Str, year: Int = 2026) -> Text {
  "ARRIVAL {bird} Noyon {year}-05-03T08:00:00Z {year}-05-03T11:00:00Z 220000"
}

fn longest_ring(sex: Str, generation: Int) -> Text { "{sex}-{generation}".pad_end(32, 'X') }

// Brother is mated to sister for 250 generations, which makes 2^249 paths to the first hen.
fn try_deepest_pedigree() {
  var loft = log_in("jan"), fan = connect()
  for generation in 1..=250 {
    parents = "{longest_ring("COCK", generation - 1)} {longest_ring("HEN", generation - 1)}"
    for sex in ["COCK", "HEN"] {
      loft.request("BIRD {longest_ring(sex, generation)} {parents}")
    }
  }

  youngest = longest_ring("COCK", 250)
  loft.request("BIRD CHICK {youngest} -", "ERR too_deep")
  fan.request("WATCH {longest_ring("HEN", 0)} 1/2")
  loft.request(arrival_of(youngest))

  fan.expect_line(
    "share=1/2 paths=904625697166532776746648320380374280103671755200316906558262375061821325312"
  )
  for _ in 0..64 { fan.expect_line("PATH ") }
  fan.expect_line("MORE ")
  fan.expect_line("END")
}

// A loft spends its whole quota on one bird's ancestors, and many subscribers trace them at once.
fn try_widest_pedigree() {
  _ = tasks.map_index(100, worker => {
    var loft = log_in("els")
    for number in worker + 1..=50_000 by 100 {
      loft.request("BIRD T{number} T{2 * number} T{2 * number + 1}")
    }
  })

  var fans = List.filled_by(100, _ => connect()), loft = log_in("els")
  for edit fan in fans { fan.request("WATCH T99999 0") }
  loft.request("BIRD EXTRA - -", "ERR over_quota")
  loft.request(arrival_of("T1"))
  for edit fan in fans {
    for part in ["share=1/65536 paths=1", "PATH 1/65536 T1 dam T3 ", "END"] {
      fan.expect_line(part)
    }
  }
}

// A subscriber asks for many batches of arrivals, and closes his sending side at once. His other
// watch is up to date.
fn try_long_catch_up() {
  _ = tasks.map_index(100, worker => {
    var loft = log_in("jan")
    for year in 2_000 + worker..7_000 by 100 { loft.request(arrival_of("VETERAN", year)) }
  })

  var fan = connect()
  fan.request("WATCH VETERAN 1")
  fan.request("WATCH VETERAN 1 AFTER 0")
  Net.shutdown(fan.socket)

  // The two arrivals before these are of other birds.
  for number in 3..=5_002 {
    for part in [" watch=2 arrival={number} ", "PATH 1/1 VETERAN", "END"] { fan.expect_line(part) }
  }

  fan.expect_close()
}

fn main() {
  program = Env.get("PROGRAM") else panic("PROGRAM isn't set")
  port = settings.port("PORT") else panic("PORT isn't set")
  command = exec.any_program(program, ["--listen", "127.0.0.1:{port}"])
  start = exec.Start {
    output: :pipe,
    error: :inherit,
    settings: [
      exec.EnvVar { name: "LOFTS", value: lofts },
      exec.EnvVar { name: "STET_MEMORY", value: "256M" },
    ],
  }

  :started(broker) = exec.start(command, start) else panic("the broker didn't start")
  if Exec.stream(broker, :output)?.next() is none { panic("the broker didn't start") }

  try_deepest_pedigree()
  try_widest_pedigree()
  try_long_catch_up()

  if exec.stop(broker, :term, 10s) is not :exited(0) { panic("the broker didn't stop cleanly") }
}
