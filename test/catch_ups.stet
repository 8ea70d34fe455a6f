// Fans catch up on a club's whole season, in which there's nothing to send for a long time.
import tasks
import ./broker { Client, arrival_of, connect, log_in }

const visitor_count = 96

const last_match = "arrival=20001 bird=LAST loft=jan race=Bourges arrived=2026-05-30T11:10:30.000Z"
  + " metres=480250 speed=1296.221 share=1/1 paths=1"

fn ask(requests: Str) -> Client {
  var fan = connect()
  fan.connection.send(requests)
  fan
}

fn expect_watches(edit fan: Client, count: Int) {
  for id in 1..=count { fan.expect_line("OK watch={id} after=0") }
}

fn is_every_place_free() -> Bool {
  var fans = List.filled_by(visitor_count, _ => ask("WATCH X 0\n"))
  for edit fan in fans {
    reply = fan.read_line() catch _ { return false }
    if reply != "OK watch=1 after=20001" { return false }
  }

  true
}

// A connection's work is done by the task that holds its place, so the two end together.
fn try_leaving(request: Str, count: Int, replies_read: Int) {
  _ = tasks.map_index(visitor_count, _ => {
    var stranger = ask("{request}\n".repeat(count))
    expect_watches(edit stranger, replies_read)
  })

  closed = Clock.monotonic()
  while not is_every_place_free() {
    _ = tasks.sleep(1s)
    if Clock.monotonic() - closed > 15s { panic("closed connections still hold places") }
  }

  _ = tasks.sleep(1s)  // The fans who looked for places give them up.
}

fn try_waiting_for_the_last(ends_input: Bool) {
  var fan = ask("WATCH LAST 1 AFTER 0\nFOLLOW LAST 1 AFTER 0\n".repeat(10))
  if ends_input { fan.end_input() }

  var replies = 0, matched = Set<Int>()
  while matched.size < 20 {
    line = fan.read_line()
    if line == "OK watch={replies + 1} after=0" {
      replies += 1
      continue
    }

    (watch, rest) = line.trim_prefix("MATCH watch=").cut(' ')
    id = watch.to_int() else panic("expected a notice, and got {line}")
    if id > replies or not matched.add(id) or rest != last_match { panic("didn't expect {line}") }
    for part in ["PATH 1/1 LAST", "END"] { fan.expect_line(part) }
  }

  if ends_input { fan.expect_close() } else { fan.request("UNWATCH 1") }
}

fn try_watches_together(command: Str) {
  sent = Clock.monotonic()
  var fan = ask("{command} NOBODY 0 AFTER 0\n".repeat(100))
  expect_watches(edit fan, 100)
  if Clock.monotonic() - sent > 2s { panic("the replies took over two seconds") }
  for id in 1..=100 { fan.connection.send("UNWATCH {id}\n") }
  for _ in 1..=100 { fan.expect_line("OK") }
}

// Returns the time at which the notice came. The reply to his last request ends the reading.
fn read_lookups(edit fan: Client) -> MonotonicTime {
  var line = fan.read_line()
  while line.starts_with("ERR no_pedigree ") { line = fan.read_line() }
  if not line.starts_with("MATCH watch=1 arrival=20002 ") { panic("didn't expect {line}") }

  heard = Clock.monotonic()
  while fan.read_line() != "OK" {}
  heard
}

fn try_endless_lookups() {
  var fan = connect()
  fan.request("WATCH KID 1")
  socket = fan.socket.id()
  began = Clock.monotonic()
  (heard, _, published) = tasks.all(
    () => read_lookups(edit fan),
    () => {
      while Clock.monotonic() - began < 4s { _ = Net.write(socket, "PEDIGREE KID\n".repeat(1_000)) }
      _ = Net.write(socket, "UNWATCH 1\n")
    },
    () => {
      var jan = log_in("jan")
      _ = tasks.sleep(1s)
      jan.request(arrival_of("KID"))
      Clock.monotonic()
    },
  )

  if heard - published > 1s or heard - began > 4s { panic("the notice waited for the lookups") }
}

fn main() {
  process = broker.start(memory: "256M")
  broker.publish_club()
  for command in ["WATCH", "FOLLOW"] { try_watches_together(command) }
  try_leaving("WATCH NOBODY 0 AFTER 0", 100, replies_read: 0)
  for count in [10, 100] {
    try_leaving("FOLLOW NOBODY 0 AFTER 0", count, replies_read: count)
  }

  for ends_input in [true, false] { try_waiting_for_the_last(ends_input) }
  try_endless_lookups()  // This is last, since it saves an arrival.
  broker.stop(process)
}
