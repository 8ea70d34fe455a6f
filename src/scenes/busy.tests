// How replies and notices take turns, and how a client's leaving is noticed, when work is slow.
import tasks
import server/scenarios { close, set_disk_fault, wait, write_bytes }
import server/slots
import ../main { broker_settings, main_with, room_for, with_broker }
import ../protocol { WatchKind }
import ./caller { Caller }
import ./clients { expect_ok, log_in, matched, pedigrees, receive, send }
import ./samples { arrival_of, fly }

with scenarios

// How long a batch may have to wait for other subscribers' batches.
table Load | delay: Duration {
  light    | 30ms
  heavy    | 700ms
  swamped  | 40s
}

// Work takes no time in a scene, so here other work keeps taking all the slots for batches. There
// are places for three visitors.
fn main_under(load: Load) -> u8 {
  tasks.cancel_when(
    () => main_with(room_for(4), :local),
    () => {
      _ = tasks.map_index(4, _ => {
        while slots.run_when_free("batches", () => 4, forever, () => tasks.sleep(load.delay))
          is some(:woke) {}
      })
    },
  )
}

// Arrival 1 is HEN's.
fn with_busy_broker(load: Load, scenario: fn()) {
  scenarios.run(() => main_under(load), settings: broker_settings(), () => {
    log_in("jan", :jan)
    expect_ok("jan", [arrival_of("HEN")])
    scenario()
  })
}

table Ask       | line: Str {
  watch_hen     | "WATCH HEN 1 AFTER 0"
  follow_hen    | "FOLLOW HEN 1 AFTER 0"
  watch_nobody  | "WATCH NOBODY 0 AFTER 0"
  follow_nobody | "FOLLOW NOBODY 0 AFTER 0"
  look_up       | "PEDIGREE HEN"
}

type Repeats = Int where 1 <= it <= 25
type Asks = List<(Ask, Repeats)> where it.size <= 4

// Requests that are sent in one write.
data Burst { asks: Asks, has_unfinished_line: Bool }

fn Burst.requests(self) -> List<Ask> { @asks.flat_map(it => List.filled(it.1, it.0)) }

fn Burst.text(self) -> Text {
  lines = @requests().map(ask => "{ask.line}\n").join("")
  if @has_unfinished_line { "{lines}PEDIGREE" } else { lines }
}

// Expects each request's reply in order, each watch's notice after its reply, and nothing else.
fn expect_answers(requests: [Ask], heard: [Text]) {
  var replies = List<Text>(), matching = List<Text>(), id = 0
  for ask in requests {
    if ask is :look_up {
      replies.push("ERR no_pedigree nobody has published that bird's pedigree")
    } else {
      id += 1
      replies.push("OK watch={id} after=0")
      if ask is :watch_hen | :follow_hen { matching.push("watch={id}") }
    }
  }

  expect heard.filter(line => is_reply(line)) == replies
  expect heard.size == replies.size + 3 * matching.size
  for watch in matching {
    at = heard.find_where(line => line.starts_with("MATCH {watch} arrival=1 ")) else panic("missed")
    expect heard[..at].has("OK {watch} after=0")
    expect heard[at + 1] == "PATH 1/1 HEN" and heard[at + 2] == "END"
  }
}

fn is_reply(line: Str) -> Bool { line.starts_with("OK") or line.starts_with("ERR") }

type Tenths = Int where 1 <= it <= 50

test "however a visitor leaves, and however busy the broker is, his place is soon free" (
  load: Load,
  burst: Burst,
  ends_input_first: Bool,
  reads: Bool,
  stay: Tenths,
) {
  with_busy_broker(load, () => {
    _ = tasks.map_index(3, _ => {
      var caller = Caller(burst.text())
      if ends_input_first { Net.shutdown(caller.socket) }
      if reads { _ = caller.listen(100ms * stay) } else { _ = tasks.sleep(100ms * stay) }
    })

    wait(15s)
    for number in 0..3 {
      expect send("fan-{number}", "WATCH X 0") == "OK watch=1 after=1"
    }
  })
}

test "a loft that leaves with many slow requests unanswered soon costs no more work" {
  with_broker(() => {
    set_disk_fault(:slow(500ms))
    _ = write_bytes("jan", List.filled_by(100, i => arrival_of("KID-{i}") + "\n").join(""), 100ms)
    close("jan")

    wait(15s)
    so_far = send("fan", "WATCH HEN 1")
    wait(15s)
    expect send("later", "WATCH HEN 1") == so_far
  })
}

test "a fan gets every match, and WAIT only after his input has ended and a silent second" (
  load: Load,
  burst: Burst,
  ends_input: Bool,
) {
  with_busy_broker(load, () => {
    var caller = Caller(burst.text()), requests = burst.requests()
    if ends_input {
      Net.shutdown(caller.socket)
    } else if burst.has_unfinished_line {
      _ = tasks.sleep(20s)  // He has 30 seconds to end it.
      _ = Net.write(caller.socket, " HEN\n")
      requests.push(:look_up)
    }

    heard = caller.listen(1s + load.delay * requests.count(ask => ask is not :look_up))
    for (silence, line) in heard {
      if line == "WAIT" { expect ends_input and silence >= 1s }
    }

    expect_answers(requests, heard.map(it => it.1).filter(line => line != "WAIT"))
    if ends_input { expect caller.connection.read_line(1_000) fails :closed }
  })
}

test "requests that are sent together wait for one batch at most, or a moment's worth" (
  load: Load,
  burst: Burst,
) {
  with_busy_broker(load, () => {
    var caller = Caller(burst.text())
    heard = caller.listen(load.delay + 200ms)
    expect heard.count(it => is_reply(it.1)) == burst.requests().size
    if not burst.asks.is_empty() { expect heard[0].0 < 100ms }
  })
}

test "a client with many slow requests waiting still gets each notice within a second" (
  kind: WatchKind,
  watches: Repeats,
  after: Tenths,
) {
  with_broker(() => {
    expect_ok("els", List.filled(watches, "{kind.name} HEN 1"))
    set_disk_fault(:slow(50ms))
    _ = write_bytes("els", List.filled_by(200, i => "BIRD KID-{i} - -\n").join(""), 100ms * after)
    expect_ok("jan", [arrival_of("HEN")])
    expect matched(receive("els"), "watch") == List.filled_by(watches, i => "{i + 1}")
    expect pedigrees(["KID-199"]) == ["no_pedigree"]
  })
}

// Each old watch has ten batches to go, and each batch uses up the notices' turn.
test "a later watch gets its turn while the earlier ones are still catching up" {
  with_busy_broker(:heavy, () => {
    fly("jan", "STRAY", 2_500)
    var fan = Caller("WATCH NOBODY 0 AFTER 0\n".repeat(2) + "WATCH KID 1\n")
    wait(1s)

    expect_ok("jan", [arrival_of("KID")])
    expect fan.listen(5s).any(it => it.1.starts_with("MATCH watch=3 arrival=2502 "))
  })
}

test "requests that are sent together don't go ahead of notices that take no time" {
  with_broker(() => {
    heard = send("jan", "WATCH HEN 1\n{arrival_of("HEN")}\nUNWATCH 1")
    expect matched(heard, "arrival") == ["1"]
  })
}
