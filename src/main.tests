// A scene runs the real broker on a simulated network, disk and clock. This file has the ways to
// start one, and the tests of starting. The other scenes are in scenes/.
import runtime
import sim
import server/scenarios {
  checkpoint, close, kill, main_host, power_loss, send_sigterm, set_disk_fault, start, wait,
  write_bytes, write_bytes_until,
}
import server/slots
import ./families { FancierList }
import ./protocol { WatchKind }
import ./scenes/clients {
  Loft, brings, expect_ok, expect_refusals, headings, log_in, matched, outcome, pedigrees, receive,
  send,
}
import ./scenes/public_network { PublicNetwork }
import ./scenes/samples { arrival_of, fly, kid_notice, publish_inbred_family, the_fix, the_flight }

with scenarios

pub fn broker_settings() -> List<Text> {
  tokens = Loft.all.map(loft => "{loft.name}:{loft.token()}").join(",")
  ["LOFTS={tokens}", "KEEPER=piet", "--listen", "127.0.0.1:8090"]
}

// Starts the broker, with a connection for each loft, which has its name and is logged in.
pub fn with_broker(scenario: fn()) {
  with_settings(broker_settings(), () => {
    for loft in Loft.all { log_in(loft.name, loft) }
    scenario()
  })
}

// Starts it with nobody connected.
pub fn with_settings(given: [Text], scenario: fn()) {
  scenarios.run(main, settings: given, scenario)
}

// The broker wrote these before it had corrections. Jan had published the arrivals of A, B and C
// with the flight, and HEN as the dam of A and B.
const old_files = embed "../test/old_data/"

// Starts it on those files, with just jan logged in.
pub fn with_old_data(scenario: fn()) {
  paths = old_files.map(file => "data/{file.0}")
  files = List.filled_by(paths.size, i => (paths[i][..], old_files[i].1))
  scenarios.run(main, settings: broker_settings(), files: files, () => {
    log_in("jan", :jan)
    scenario()
  })
}

// All the clients share one address, as they do behind a tunnel.
pub type SharedAddress = local | public

// What main does, but with other limits on the connections.
pub fn main_with(limits: listener.Options, address: SharedAddress) -> u8 {
  {
    match address {
      :local => run_broker(limits)
      :public => with Net = PublicNetwork {} { run_broker(limits) }
    }
  } catch _ {
    return 1
  }

  0
}

pub fn room_for(connections: Int) -> listener.Options {
  listener.Options { ..talk.options, max_connections: connections }
}

// Starts the broker with those limits, and with nobody connected.
pub fn with_limits(limits: listener.Options, address: SharedAddress, scenario: fn()) {
  scenarios.run(() => main_with(limits, address), settings: broker_settings(), scenario)
}

test "the broker doesn't start if a loft's name could break a notice" {
  with_broker(() => {
    send_sigterm()
    since = checkpoint()
    start(["LOFTS=jan share=1:{Loft.jan.token()}"])
    expect since.exit_codes() == [2]
    expect since.was_logged("a loft's name is one word")
  })
}

test "the broker saves in the folder that --data names" {
  with_settings(broker_settings() + ["--data", "club"], () => {
    log_in("jan", :jan)
    expect_ok("jan", ["BIRD KID COCK HEN"])
    paths = main_host().edit_disk(disk => disk.files.keys())
    expect not paths.is_empty() and paths.all(path => path.starts_with("club/"))
  })
}

test "the broker doesn't start if the keeper isn't a loft" {
  name = each("nobody", "PIET", "piet,jan", "?")
  with_broker(() => {
    send_sigterm()
    since = checkpoint()
    start(["KEEPER={name}"])
    expect since.exit_codes() == [2]
    expect since.was_logged("KEEPER")
  })
}

// ## Watches

test "a fancier hears how his hen's descendant flew in another loft" {
  with_broker(() => {
    expect send("fan", "WATCH hen 1/4") == "OK watch=1 after=0"
    expect_ok("jan", ["BIRD SON COCK HEN", "BIRD DAUGHTER - HEN"])
    expect_ok("els", ["BIRD NIECE - DAUGHTER", "BIRD KID SON NIECE", arrival_of("KID")])
    expect receive("fan") == """
      MATCH watch=1 arrival=1 bird=KID loft=els race=Quievrain arrived=2026-05-03T07:40:00.000Z metres=120000 speed=1200.000 share=3/8 paths=2
      PATH 1/4 KID sire SON dam HEN
      PATH 1/8 KID dam NIECE dam DAUGHTER dam HEN
      END
      """
    expect receive("jan") == ""
  })
}

test "each watch hears of just the later arrivals that reach its minimum" {
  with_broker(() => {
    expect_ok("jan", ["BIRD SON COCK HEN", "BIRD GRANDSON SON -", arrival_of("HEN")])
    expect send("half", "WATCH HEN 1/2") == "OK watch=1 after=1"
    expect_ok("any", ["WATCH HEN 0"])
    expect_ok("pair", ["WATCH COCK+HEN 1/2"])

    expect_ok("els", [arrival_of("GRANDSON"), arrival_of("STRAY"), arrival_of("SON")])
    expect matched(receive("half"), "bird") == ["SON"]
    expect matched(receive("any"), "bird") == ["GRANDSON", "SON"]
    expect matched(receive("pair"), "share") == ["1/2", "1/1"]
  })
}

test "a correction changes the share of a descendant's later arrivals, unless it's refused" {
  with_broker(() => {
    expect_ok("fan", ["WATCH HEN 0"])
    expect_ok("jan", [
      "BIRD SON - HEN",
      "BIRD A SON -",
      "BIRD B SON -",
      "BIRD C SON -",
      arrival_of("A"),
    ])
    expect outcome("jan", "BIRD SON A -") == "own_ancestor"
    expect_ok("jan", [arrival_of("B"), "BIRD AUNT - HEN", "BIRD SON - AUNT", arrival_of("C")])
    expect matched(receive("fan"), "share") == ["1/4", "1/4", "1/8"]
  })
}

test "a watch lasts through silence, and ends with UNWATCH" {
  is_loft = each(false, true)
  with_broker(() => {
    if is_loft { log_in("fan", :els) }
    expect_ok("fan", ["WATCH HEN 1", "WATCH HEN 0", "WATCH HEN+COCK 0", "UNWATCH 2"])
    expect outcome("fan", "UNWATCH 2") == "no_watch"
    wait(48h, jumps: 4)

    log_in("later", :jan)
    expect_ok("later", [arrival_of("HEN")])
    expect matched(receive("fan"), "watch") == ["1", "3"]
    send_sigterm()
    expect receive("fan") == "BYE shutdown"
  })
}

test "a connection can have 100 watches, and no more" {
  with_broker(() => {
    expect send("fan", "WATCH HEN 0\n".repeat(100).trim_end()).ends_with("OK watch=100 after=0")
    expect outcome("fan", "WATCH HEN 0") == "many_watches"

    // Ending one makes room for another, which gets a number that no watch has had.
    expect_ok("fan", ["UNWATCH 7"])
    expect send("fan", "WATCH HEN 0") == "OK watch=101 after=0"
  })
}

test "when lofts publish and repeat at once, a new watch hears of each arrival after its start" {
  with_broker(() => {
    log_in("jan-again", :jan)
    (_, first_reply) = simulate(
      only: [],
      () => tasks.all(
        () => tasks.map(["jan", "els", "piet", "jan-again"], loft => send(loft, arrival_of("HEN"))),
        () => send("fan", "WATCH HEN 1"),
      ),
    )

    after = first_reply.lines()[0].trim_prefix("OK watch=1 after=").to_int() else panic("no start")
    expect matched("{first_reply}\n{receive("fan")}", "arrival")
      == List.filled_by(3 - after, i => "{after + i + 1}")
  })
}

test "whatever fails, a subscriber never hears of an arrival that's then lost" {
  with_broker(() => {
    expect_ok("fan", ["WATCH HEN 1"])
    heard = simulate(() => {
      _ = send("jan", arrival_of("HEN"))
      receive("fan")
    })

    if heard.contains("MATCH") { expect send("other", "WATCH HEN 1") == "OK watch=1 after=1" }
  })
}

// ## Catching up

test "a subscriber goes on from where he was after a power failure, by the latest pedigrees" {
  with_broker(() => {
    expect_ok("jan", ["BIRD SON - HEN", arrival_of("HEN"), arrival_of("SON"), arrival_of("LATE")])
    expect_ok("jan", ["BIRD LATE SON -"])
    power_loss()
    start([])

    expect outcome("fan", "WATCH HEN 0 AFTER 4") == "no_arrival"
    missed = send("fan", "WATCH HEN 0 AFTER 1")
    expect missed.starts_with("OK watch=1 after=1\n")
    expect matched(missed, "bird") == ["SON", "LATE"]

    log_in("again", :els)
    expect_ok("again", [arrival_of("SON")])
    expect matched(receive("fan"), "arrival") == ["4"]
  })
}

// Reads until the notice of the given arrival has come whole.
fn receive_through(connection: Str, number: Int) -> Text {
  reply = write_bytes_until(connection, "", 30s, so_far => {
    so_far.bytes().contains("arrival={number} ") and so_far.bytes().ends_with("END\n")
  })

  reply.bytes().utf8_lossy()
}

test "a subscriber who stops reading for a while holds up nobody, and misses nothing" {
  with_broker(() => {
    publish_inbred_family()
    for fan in ["slow", "quick"] { expect_ok(fan, ["WATCH HEN-0 0"]) }
    var heard = ""
    for number in 1..=30 {
      expect_ok("jan", ["BIRD KID-{number} COCK-7 HEN-7", arrival_of("KID-{number}")])
      heard.add(receive_through("quick", number))
    }

    expect heard.size > 128 << 10  // This is more than the simulated network holds.
    expect matched(heard, "arrival") == List.filled_by(30, i => "{i + 1}")
    expect receive_through("slow", 30) == heard
  })
}

// The strays fill more than two batches, so the old watch needs several turns with no new arrival.
test "a watch that's far behind catches up beside one that's up to date" {
  with_broker(() => {
    expect_ok("jan", [arrival_of("HEN")])
    fly("jan", "STRAY", 520)
    expect_ok("els", [arrival_of("HEN")])

    (requests, behind) =
      each(("WATCH HEN 1\nWATCH HEN 1 AFTER 0", "2"), ("WATCH HEN 1 AFTER 0\nWATCH HEN 1", "1"))
    missed = send("fan", requests)
    expect matched(missed, "arrival") == ["1", "522"]
    expect matched(missed, "watch") == [behind, behind]

    expect_ok("piet", [arrival_of("HEN")])
    news = receive("fan")
    expect matched(news, "arrival") == ["523", "523"]
    expect matched(news, "watch") == ["1", "2"]
  })
}

test "a subscriber who reads nothing for a minute is disconnected, and can catch up" {
  with_broker(() => {
    publish_inbred_family()
    expect_ok("jan", ["BIRD KID COCK-7 HEN-7"])
    for fan in ["slow", "stalled"] { expect_ok(fan, ["WATCH HEN-0 0"]) }
    fly("jan", "KID", 30)

    wait(50s)
    heard = receive_through("slow", 30)
    expect matched(heard, "arrival") == List.filled_by(30, i => "{i + 1}")

    wait(20s)
    expect write_bytes("stalled", "", 1s).is_closed()
    expect send("again", "WATCH HEN-0 0 AFTER 0") == "OK watch=1 after=0\n{heard.trim_end()}"
  })
}

// ## A busy broker

// How long a batch may have to wait for other subscribers' batches.
table Load | delay: Duration {
  light    | 30ms
  heavy    | 700ms
  swamped  | 40s
}

// Work takes no time in a scene, so here other work keeps taking all the slots for batches. There
// are places for three visitors.
fn main_under(load: Load) -> u8 {
  tasks.cancel_when(
    () => main_with(room_for(4), :local),
    () => {
      _ = tasks.map_index(4, _ => {
        while slots.run_when_free("batches", () => 4, forever, () => tasks.sleep(load.delay))
          is some(:woke) {}
      })
    },
  )
}

// Arrival 1 is HEN's.
fn with_busy_broker(load: Load, scenario: fn()) {
  scenarios.run(() => main_under(load), settings: broker_settings(), () => {
    log_in("jan", :jan)
    expect_ok("jan", [arrival_of("HEN")])
    scenario()
  })
}

table Ask       | line: Str {
  watch_hen     | "WATCH HEN 1 AFTER 0"
  follow_hen    | "FOLLOW HEN 1 AFTER 0"
  watch_nobody  | "WATCH NOBODY 0 AFTER 0"
  follow_nobody | "FOLLOW NOBODY 0 AFTER 0"
  look_up       | "PEDIGREE HEN"
}

type Repeats = Int where 1 <= it <= 25
type Asks = List<(Ask, Repeats)> where it.size <= 4

// Requests that are sent in one write.
data Burst { asks: Asks, has_unfinished_line: Bool }

fn Burst.requests(self) -> List<Ask> { @asks.flat_map(it => List.filled(it.1, it.0)) }

fn Burst.text(self) -> Text {
  lines = @requests().map(ask => "{ask.line}\n").join("")
  if @has_unfinished_line { "{lines}PEDIGREE" } else { lines }
}

// Expects each request's reply in order, each watch's notice after its reply, and nothing else.
fn expect_answers(requests: [Ask], heard: [Text]) {
  var replies = List<Text>(), matching = List<Text>(), id = 0
  for ask in requests {
    if ask is :look_up {
      replies.push("ERR no_pedigree nobody has published that bird's pedigree")
    } else {
      id += 1
      replies.push("OK watch={id} after=0")
      if ask is :watch_hen | :follow_hen { matching.push("watch={id}") }
    }
  }

  expect heard.filter(line => is_reply(line)) == replies
  expect heard.size == replies.size + 3 * matching.size
  for watch in matching {
    at = heard.find_where(line => line.starts_with("MATCH {watch} arrival=1 ")) else panic("missed")
    expect heard[..at].has("OK {watch} after=0")
    expect heard[at + 1] == "PATH 1/1 HEN" and heard[at + 2] == "END"
  }
}

fn is_reply(line: Str) -> Bool { line.starts_with("OK") or line.starts_with("ERR") }

// Unlike a scene's named connections, this one can close just its sending side.
type Caller { socket: net.Conn, connection: listener.Connection }

fn Caller.new(burst: Burst) -> Caller {
  socket = net.connect("127.0.0.1", 8090) catch failure { panic("no connection: {failure}") }
  _ = Net.write(socket, burst.text())
  connection = listener.wrap_outgoing(socket.id(), forever)
  Caller { socket, connection }
}

// Reads for that long, or until the broker closes. Returns each line with the silence before it.
fn Caller.listen(edit self, time: Duration) -> List<(Duration, Text)> {
  var heard = List<(Duration, Text)>()
  tasks.limit_waits(time, () => {
    loop {
      since = Clock.monotonic()
      line = @connection.read_line(1_000) catch _ { return }
      heard.push((Clock.monotonic() - since, line.utf8_lossy()))
    }
  })

  heard
}

type Tenths = Int where 1 <= it <= 50

test "however a visitor leaves, and however busy the broker is, his place is soon free" (
  load: Load,
  burst: Burst,
  ends_input_first: Bool,
  reads: Bool,
  stay: Tenths,
) {
  with_busy_broker(load, () => {
    _ = tasks.map_index(3, _ => {
      var caller = Caller(burst)
      if ends_input_first { Net.shutdown(caller.socket) }
      if reads { _ = caller.listen(100ms * stay) } else { _ = tasks.sleep(100ms * stay) }
    })

    wait(15s)
    for number in 0..3 {
      expect send("fan-{number}", "WATCH X 0") == "OK watch=1 after=1"
    }
  })
}

test "a loft that leaves with many slow requests unanswered soon costs no more work" {
  with_broker(() => {
    set_disk_fault(:slow(500ms))
    _ = write_bytes("jan", List.filled_by(100, i => arrival_of("KID-{i}") + "\n").join(""), 100ms)
    close("jan")

    wait(15s)
    so_far = send("fan", "WATCH HEN 1")
    wait(15s)
    expect send("later", "WATCH HEN 1") == so_far
  })
}

test "a fan gets every match, and WAIT only after his input has ended and a silent second" (
  load: Load,
  burst: Burst,
  ends_input: Bool,
) {
  with_busy_broker(load, () => {
    var caller = Caller(burst), requests = burst.requests()
    if ends_input {
      Net.shutdown(caller.socket)
    } else if burst.has_unfinished_line {
      _ = tasks.sleep(20s)  // He has 30 seconds to end it.
      _ = Net.write(caller.socket, " HEN\n")
      requests.push(:look_up)
    }

    heard = caller.listen(1s + load.delay * requests.count(ask => ask is not :look_up))
    for (silence, line) in heard {
      if line == "WAIT" { expect ends_input and silence >= 1s }
    }

    expect_answers(requests, heard.map(it => it.1).filter(line => line != "WAIT"))
    if ends_input { expect caller.connection.read_line(1_000) fails :closed }
  })
}

test "requests that are sent together wait for one batch at most, or a moment's worth" (
  load: Load,
  burst: Burst,
) {
  with_busy_broker(load, () => {
    var caller = Caller(burst)
    heard = caller.listen(load.delay + 200ms)
    expect heard.count(it => is_reply(it.1)) == burst.requests().size
    if not burst.asks.is_empty() { expect heard[0].0 < 100ms }
  })
}

test "a client with many slow requests waiting still gets each notice within a second" (
  kind: WatchKind,
  watches: Repeats,
  after: Tenths,
) {
  with_broker(() => {
    expect_ok("els", List.filled(watches, "{kind.name} HEN 1"))
    set_disk_fault(:slow(50ms))
    _ = write_bytes("els", List.filled_by(200, i => "BIRD KID-{i} - -\n").join(""), 100ms * after)
    expect_ok("jan", [arrival_of("HEN")])
    expect matched(receive("els"), "watch") == List.filled_by(watches, i => "{i + 1}")
    expect pedigrees(["KID-199"]) == ["no_pedigree"]
  })
}

test "requests that are sent together don't go ahead of notices that take no time" {
  with_broker(() => {
    heard = send("jan", "WATCH HEN 1\n{arrival_of("HEN")}\nUNWATCH 1")
    expect matched(heard, "arrival") == ["1"]
  })
}

// ## Following

test "FOLLOW hears of an arrival's correction, and WATCH doesn't" {
  with_broker(() => {
    expect send("fan", "FOLLOW HEN 1/4") == "OK watch=1 after=0"
    expect send("fan", "WATCH HEN 1/4") == "OK watch=2 after=0"
    expect brings("jan", "BIRD KID - HEN") == ""
    heard = brings("jan", "ARRIVAL KID {the_flight}0")
    expect matched(heard, "watch") == ["1", "2"]
    expect matched(heard, "speed") == ["12962.213", "12962.213"]

    expect brings("jan", "CORRECT 1 {the_fix}") == kid_notice("UPDATE", "1/2", ["1/2 KID dam HEN"])
    expect brings("jan", "CORRECT 1 {the_fix}") == ""
    expect outcome("jan", "ARRIVAL KID {the_flight}0") == "conflict"
    expect brings("jan", "ARRIVAL KID {the_flight}") == ""
  })
}

test "any loft's pedigree can add an arrival to a list, change it or drop it" {
  (by_sire, by_dam) = ("1/4 KID sire COCK dam HEN", "1/4 KID dam MUM dam HEN")
  with_broker(() => {
    expect_ok("fan", ["follow hen 1/4"])
    expect brings("jan", "ARRIVAL KID {the_flight}") == ""
    expect brings("jan", "BIRD KID COCK MUM") == ""
    expect brings("els", "BIRD MUM - HEN") == kid_notice("MATCH", "1/4", [by_dam])
    expect brings("piet", "BIRD COCK - HEN") == kid_notice("UPDATE", "1/2", [by_sire, by_dam])
    for pedigree in ["HEN A B", "COCK OLD HEN", "AUNT - HEN"] {
      expect brings("piet", "BIRD {pedigree}") == ""
    }

    expect brings("els", "BIRD MUM - OTHER") == kid_notice("UPDATE", "1/4", [by_sire])
    expect brings("piet", "BIRD COCK OLD AUNT") == "DROP watch=1 arrival=1"
    expect brings("jan", "WITHDRAW 1") == ""
  })
}

test "a changed path is an update, but only above the watch's start and until UNWATCH" {
  with_broker(() => {
    expect_ok("fan", ["FOLLOW COCK+HEN 1/2"])
    expect brings("jan", "BIRD KID - HEN") == ""
    expect brings("jan", "ARRIVAL KID {the_flight}")
      == kid_notice("MATCH", "1/2", ["1/2 KID dam HEN"])
    expect send("second", "FOLLOW COCK+HEN 1/2") == "OK watch=1 after=1"
    expect brings("jan", "BIRD KID COCK -") == kid_notice("UPDATE", "1/2", ["1/2 KID sire COCK"])

    expect outcome("jan", "BIRD COCK KID -") == "own_ancestor"
    expect brings("piet", "ASSIGN KID els") == ""
    expect send("fan", "UNWATCH 1") == "OK"
    expect brings("jan", "WITHDRAW 1") == ""
    expect receive("second") == ""
  })
}

test "a withdrawn arrival is dropped, and only a follower hears that it's put back" {
  with_broker(() => {
    expect_ok("fan", ["FOLLOW KID 1"])
    expect brings("jan", "ARRIVAL KID {the_flight}") == kid_notice("MATCH", "1/1", ["1/1 KID"])
    expect brings("piet", "WITHDRAW 1") == "DROP watch=1 arrival=1"
    expect brings("jan", "WITHDRAW 1") == ""
    expect send("fan", "WATCH KID 1 AFTER 0") == "OK watch=2 after=0"
    expect headings(brings("els", "ARRIVAL KID {the_flight}"))
      == ["MATCH watch=1 arrival=2", "MATCH watch=2 arrival=2"]
    expect brings("jan", "CORRECT 1 {the_fix}") == kid_notice("MATCH", "1/1", ["1/1 KID"])
  })
}

test "FOLLOW and WATCH share the limit of 100" {
  with_broker(() => {
    expect send("fan", "WATCH HEN 0\n".repeat(99) + "FOLLOW HEN 0")
      .ends_with("OK watch=100 after=0")
    for command in ["WATCH", "FOLLOW"] {
      expect outcome("fan", "{command} HEN 0") == "many_watches"
    }
  })
}

test "arrivals that an older broker saved can be corrected, withdrawn and followed" {
  with_old_data(() => {
    expect matched(send("fan", "FOLLOW HEN 0 AFTER 0"), "arrival") == ["1", "2"]
    expect brings("jan", "WITHDRAW 1") == "DROP watch=1 arrival=1"
    expect send("jan", "CORRECT 2 Noyon 2026-05-30T09:00:00+02:00 150000")
      == "OK arrival=2 speed=1250.000"
    expect headings(receive("fan")) == ["UPDATE watch=1 arrival=2"]
    expect headings(brings("jan", "BIRD C - HEN")) == ["MATCH watch=1 arrival=3"]

    kill()
    start([])
    heard = send("again", "FOLLOW HEN 0 AFTER 0")
    expect matched(heard, "arrival") == ["2", "3"]
      and matched(heard, "race") == ["Noyon", "Bourges"]
    log_in("els", :els)
    expect send("els", arrival_of("D")) == "OK arrival=4 speed=1200.000"
  })
}

// Reads until nothing more comes, and expects the list that a new watch gets. Both are watch 1.
fn expect_true_list(fan: Str, heard_so_far: Str, watch: Str) {
  var followed = FancierList {}, watched = FancierList {}
  followed.read(heard_so_far + receive(fan))
  watched.read(send("checker", watch).cut('\n').1 else "")
  expect followed == watched
}

test "when lofts mend at once as a follower starts, his list ends up true" {
  with_broker(() => {
    expect_ok("jan", ["BIRD KID COCK MUM", "BIRD SIB - HEN", arrival_of("KID"), arrival_of("SIB")])
    requests = [
      "CORRECT 1 {the_fix}\nCORRECT 2 {the_fix}",
      "BIRD MUM - HEN\n{arrival_of("MUM")}",
      "WITHDRAW 2\nBIRD COCK - HEN",
    ]
    (_, first_reply) = simulate(
      only: [],
      () => tasks.all(
        () => tasks.map_index(3, i => send(Loft.all[i].name, requests[i])),
        () => send("fan", "FOLLOW HEN 0 AFTER 0"),
      ),
    )

    heard = "{first_reply}\n".trim_prefix("OK watch=1 after=0\n")
    expect_true_list("fan", heard, "WATCH HEN 0 AFTER 0")
  })
}

test "a follower who stops reading partway through a change holds up nobody, and ends up true" {
  with_broker(() => {
    publish_inbred_family()
    expect_ok("fan", ["FOLLOW HEN-0 0"])
    fly("jan", "KID", 60)

    // The first of these brings several batches, which is more than the simulated network holds.
    expect_ok("jan", ["BIRD KID COCK-7 HEN-7", "WITHDRAW 1", "WITHDRAW 60", "BIRD KID - HEN-7"])
    expect_ok("jan", ["CORRECT 59 {the_fix}", arrival_of("HEN-3"), "BIRD HEN-7 - HEN-0"])
    expect_true_list("fan", "", "WATCH HEN-0 0 AFTER 0")
  })
}

// Stops the broker, and looks in what it saved.
fn left_history_behind() -> Bool {
  send_sigterm()
  main_host().run_function(() => {
    {
      with saved_state.Store = saved_state_disk.open_in(database, "data") {
        saved = database.state()
        saved.remembers_before(saved.version())
      }
    } catch failure {
      panic("the data didn't open: {failure}")
    }
  })
}

type LaggingFan = stay_behind | catch_up | leave

// The broker tidies up every minute, so it does so while the fan isn't reading.
test "history is kept while a follower is behind, and cleared once he catches up or leaves" {
  fan_does = each(LaggingFan.all)
  with_broker(() => {
    publish_inbred_family()
    fly("jan", "KID", 60)
    expect_ok("fan", ["FOLLOW HEN-0 0 AFTER 0", "FOLLOW STRAY 0"])
    expect_ok("other", ["FOLLOW STRAY 0"])
    wait(30s)
    expect_ok("jan", ["BIRD KID COCK-7 HEN-7", "WITHDRAW 60", "BIRD KID - HEN-0"])
    expect_ok("jan", ["RENAME HEN-3 HEN-THREE"])
    wait(40s)

    match fan_does {
      :stay_behind => {}
      :catch_up => expect_true_list("fan", "", "WATCH HEN-0 0 AFTER 0")
      :leave => close("fan")
    }

    if fan_does is not :stay_behind { wait(70s) }
    expect left_history_behind() == (fan_does is :stay_behind)
  })
}

test "whatever fails, a follower never hears of a withdrawal that's then lost" {
  with_broker(() => {
    expect_ok("jan", [arrival_of("HEN")])
    expect_ok("fan", ["FOLLOW HEN 1 AFTER 0"])
    heard = simulate(() => {
      _ = send("jan", "WITHDRAW 1")
      receive("fan")
    })

    if heard.contains("DROP") {
      expect send("other", "WATCH HEN 1 AFTER 0") == "OK watch=1 after=0"
    }
  })
}

// ## Renaming

const not_yours = "ERR not_yours that pedigree or arrival belongs to another loft"

test "a rename moves a pedigree, mends the children's, and frees the old ring" {
  with_broker(() => {
    expect_ok("jan", ["BIRD MUN COCK HEN", "BIRD KID - MUN", "BIRD SIS PA MUN"])
    expect send("jan", "rename mun mum") == "OK"
    expect pedigrees(["MUM", "KID", "SIS", "MUN"]) == [
      "OK sire=COCK dam=HEN loft=jan",
      "OK sire=- dam=MUM loft=jan",
      "OK sire=PA dam=MUM loft=jan",
      "no_pedigree",
    ]

    expect outcome("jan", "rename mun mum") == "no_pedigree"
    expect send("els", "BIRD MUN A B") == "OK"
    expect send("fan", "PEDIGREE MUN") == "OK sire=A dam=B loft=els"
  })
}

test "every line runs through the new ring, and a watch keeps the old one" {
  paths = ["1/4 KID sire DAD dam HEN", "1/8 KID dam MUM sire DAD dam HEN"]
  with_broker(() => {
    expect_ok("fan", ["WATCH HEN 1/4", "WATCH DAF 0"])
    expect_ok("jan", ["BIRD DAF - HEN", "BIRD MUM DAF -", "BIRD KID DAF MUM", "RENAME DAF DAD"])
    expect brings("jan", "ARRIVAL KID {the_flight}") == kid_notice("MATCH", "3/8", paths)
  })
}

test "another loft's bird that named the new ring gains its lines" {
  with_broker(() => {
    expect_ok("els", ["BIRD SOLD - MUM", "ARRIVAL SOLD {the_flight}"])
    expect_ok("jan", ["BIRD MUN - HEN", "RENAME MUN MUM"])
    expect send("fan", "WATCH HEN 0 AFTER 0") == """
      OK watch=1 after=0
      MATCH watch=1 arrival=1 bird=SOLD loft=els race=Bourges arrived=2026-05-30T11:10:30.000Z metres=480250 speed=1296.221 share=1/4 paths=1
      PATH 1/4 SOLD dam MUM dam HEN
      END
      """
  })
}

test "arrivals keep the rings that they were published with" {
  with_broker(() => {
    expect_ok("jan", ["BIRD KIT - HEN", "ARRIVAL KIT {the_flight}", "ARRIVAL KID {the_flight}"])
    expect send("jan", "RENAME KIT KID") == "OK"
    for (watch, expected) in [("HEN 0", "2 KID 1/2"), ("KIT 1", "1 KIT 1/1")] {
      heard = send("fan", "WATCH {watch} AFTER 0")
      fields = ["arrival", "bird", "share"].flat_map(field => matched(heard, field))
      expect fields.join(" ") == expected
    }
  })
}

test "a rename gets the first refusal that applies, and changes nothing" {
  with_broker(() => {
    expect_ok("jan", ["BIRD A - HEN", "BIRD B - HEN"])
    expect_ok("els", ["BIRD C - -"])
    published = pedigrees(["A", "B", "C"])
    expect_refusals([
      ("fan", "RENAME A", "bad_arguments"),
      ("fan", "RENAME ? ? ?", "bad_arguments"),
      ("fan", "RENAME A -", "bad_ring"),
      ("fan", "RENAME ? ?", "bad_ring"),
      ("fan", "RENAME A a", "same_bird"),
      ("fan", "RENAME NONE B", "login_needed"),
      ("els", "RENAME A B", "not_yours"),
      ("piet", "RENAME A B", "not_yours"),
      ("jan", "RENAME HEN B", "no_pedigree"),
      ("jan", "RENAME A B", "ring_taken"),
      ("jan", "RENAME A C", "ring_taken"),
    ])

    expect pedigrees(["A", "B", "C"]) == published
  })
}

test "a bird can't be renamed while another loft's pedigree names it" {
  (loft, remedy) = each(("els", "BIRD SOLD - MUM"), ("piet", "ASSIGN SOLD jan"))
  birds = ["MUN", "MUM", "KID", "SOLD"]
  with_broker(() => {
    expect_ok("jan", ["BIRD MUN - HEN", "BIRD KID SOLD MUN", arrival_of("KID")])
    expect_ok("els", ["BIRD SOLD - MUN"])
    published = pedigrees(birds)
    expect outcome("jan", "RENAME MUN KID") == "ring_taken"
    expect outcome("jan", "RENAME MUN MUM") == "not_yours"
    expect pedigrees(birds) == published

    expect_ok(loft, [remedy])
    expect send("jan", "RENAME MUN MUM") == "OK"
    expect matched(send("fan", "WATCH HEN 0 AFTER 0"), "share") == ["3/8"]
  })
}

test "a blocked rename names the first child that's another loft's, and that loft" {
  blocked = "ERR not_yours the pedigree of its child"
  with_broker(() => {
    expect_ok("jan", ["BIRD MUN - HEN", "BIRD A - MUN"])
    expect_ok("els", ["BIRD S9 - MUN"])
    expect_ok("piet", ["BIRD s10 MUN -"])
    expect send("jan", "RENAME MUN MUM") == "{blocked} S10 belongs to piet"
    expect send("els", "RENAME MUN MUM") == not_yours

    expect_ok("piet", ["ASSIGN S10 jan"])
    expect send("jan", "RENAME MUN MUM") == "{blocked} S9 belongs to els"
    expect_ok("els", ["BIRD S9 - MUM"])
    expect send("jan", "RENAME MUN MUM") == "OK"
  })
}

// Their order in ASCII differs from that of numbers, and from that in lower case.
const odd_rings: List<Text> = ["s10", "S9", "S", "s_", "Sz", "S-1", "S.1", "S/1", "9", "a", "B"]

type OddRing = Int where 0 <= it <= 10
type Brood = List<(OddRing, Loft, Bool)> where it.size <= 8

test "whoever has the children, a loft that asks each loft that it's told of can rename" (
  brood: Brood,
) {
  with_broker(() => {
    expect_ok("jan", ["BIRD MUN - -"])
    var owners = Map<Text, Loft>()
    for (index, loft, is_sire) in brood {
      ring = odd_rings[index]
      if owners.has(ring.upper_ascii()) { continue }
      owners[ring.upper_ascii()] = loft
      expect_ok(loft.name, ["BIRD {ring} {if is_sire { "MUN -" } else { "- MUN" }}"])
    }

    for child in owners.keys().sorted().filter(ring => owners[ring] is not :jan) {
      owner = owners[child].name
      expect send("jan", "RENAME MUN MUM")
        == "ERR not_yours the pedigree of its child {child} belongs to {owner}"
      expect send("jan", "BIRD {child} - MUM") == not_yours
      expect_ok(owner, ["BIRD {child} - MUM"])
    }

    expect send("jan", "RENAME MUN MUM") == "OK"
  })
}

test "a follower hears of a rename as one change, and of the old ring's next pedigree" {
  with_broker(() => {
    expect_ok("jan", ["BIRD MUN - HEN", "BIRD KID - MUN", "ARRIVAL KID {the_flight}"])
    expect_ok("fan", ["FOLLOW HEN 0 AFTER 0", "FOLLOW MUN 0 AFTER 0"])
    expect brings("jan", "RENAME MUN MUM")
      == kid_notice("UPDATE", "1/4", ["1/4 KID dam MUM dam HEN"]) + "\nDROP watch=2 arrival=1"
    expect headings(brings("els", arrival_of("MUN"))) == ["MATCH watch=2 arrival=2"]
    expect headings(brings("els", "BIRD MUN - HEN")) == ["MATCH watch=1 arrival=2"]
  })
}

test "a pedigree that an older broker saved can be renamed" {
  with_old_data(() => {
    expect_ok("fan", ["FOLLOW HEN 0 AFTER 0"])
    expect headings(brings("jan", "RENAME A C"))
      == ["DROP watch=1 arrival=1", "MATCH watch=1 arrival=3"]
    kill()
    start([])
    expect pedigrees(["A", "C"]) == ["no_pedigree", "OK sire=- dam=HEN loft=jan"]
  })
}

const mistyped_family: List<Str> = ["BIRD MUN - HEN", "BIRD KID - MUN", "BIRD SIS PA MUN"]

// Returns the ring that the family's mother has, and expects every pedigree to agree.
fn ring_of_mother() -> Text {
  (ring, other) = if pedigrees(["MUN"]) == ["no_pedigree"] {
    ("MUM", "MUN")
  } else {
    ("MUN", "MUM")
  }

  expect pedigrees([ring, other, "KID", "SIS"]) == [
    "OK sire=- dam=HEN loft=jan",
    "no_pedigree",
    "OK sire=- dam={ring} loft=jan",
    "OK sire=PA dam={ring} loft=jan",
  ]

  ring
}

test "whatever fails, a confirmed rename is kept, and no rename is half made" {
  with_broker(() => {
    expect_ok("jan", mistyped_family)
    reply = simulate(() => send("jan", "RENAME MUN MUM"))

    is_renamed = ring_of_mother() == "MUM"
    if reply == "OK" { expect is_renamed }

    log_in("again", :jan)
    expect outcome("again", "RENAME MUN MUM") == if is_renamed { "no_pedigree" } else { "OK" }
    expect ring_of_mother() == "MUM"
  })
}

const swap_of_rings: List<Str> = ["RENAME A T", "RENAME B A", "RENAME T B"]

test "a swap survives sending each rename again by itself, and all three again swap it back" {
  with_broker(() => {
    expect_ok("jan", ["BIRD A - HA", "BIRD B - HB"])
    for request in swap_of_rings {
      for reply in ["OK", "no_pedigree"] { expect outcome("jan", request) == reply }
    }

    expect pedigrees(["A", "B"]) == ["OK sire=- dam=HB loft=jan", "OK sire=- dam=HA loft=jan"]
    expect_ok("jan", swap_of_rings)
    expect pedigrees(["A", "B"]) == ["OK sire=- dam=HA loft=jan", "OK sire=- dam=HB loft=jan"]
  })
}

test "a rename that races with another loft's child leaves it alone, and no fan sees half of it" {
  with_broker(() => {
    expect_ok("jan", mistyped_family)
    expect_ok("jan", [arrival_of("KID"), arrival_of("SIS")])
    requests = [
      ("jan", "RENAME MUN MUM"),
      ("els", "BIRD SOLD - MUN"),
      ("fan", "WATCH HEN 0 AFTER 0"),
    ]
    replies = simulate(only: [], () => tasks.map(requests, it => outcome(it.0, it.1)))

    ring = ring_of_mother()
    expect replies[0] == if ring == "MUM" { "OK" } else { "not_yours" }
    expect pedigrees(["SOLD"]) == ["OK sire=- dam=MUN loft=els"]
    expect ["MUN", ring[..]].any(seen => replies[2].count(" dam {seen} dam HEN") == 2)
  })
}

test "of two lofts that rename to one ring at once, just one gets it" {
  with_broker(() => {
    lofts = ["jan", "els"]
    for loft in lofts { expect_ok(loft, ["BIRD {loft} - -"]) }
    replies = simulate(only: [], () => tasks.map(lofts, loft => outcome(loft, "RENAME {loft} NEW")))
    expect replies.sorted() == ["OK", "ring_taken"]
  })
}

// ## Short of memory

type Kilobytes = Int where 64 <= it <= 256
type FamilySize = Int where 1 <= it <= 200

test "wherever a rename runs out of memory, it gets a reply that's true" (
  memory: Kilobytes,
  young: FamilySize,
) {
  sim.allow_panics(1)

  // A scene's process has no limit on memory, so here each connection has one.
  limits = listener.Options { ..room_for(8), limits: tasks.Limits { memory: memory << 10 } }
  with_limits(limits, :local, () => {
    log_in("jan", :jan)
    expect_ok("jan", mistyped_family)
    for i in 0..young { expect_ok("jan", ["BIRD KID-{i} - MUN"]) }

    reply = outcome("jan", "RENAME MUN MUM")
    ring = ring_of_mother()
    expect reply == if ring == "MUM" { "OK" } else { "no_memory" }
    for i in 0..young {
      expect send("jan", "PEDIGREE KID-{i}") == "OK sire=- dam={ring} loft=jan"
    }
  })
}

test "while the store has no memory to grow, a rename that adds data is refused until it has" {
  longer = "MUM".pad_end(32, 'X')
  with_broker(() => {
    expect_ok("jan", mistyped_family)
    for i in 0..400 { expect_ok("jan", ["BIRD KID-{i} - MUN"]) }
    runtime.simulate_memory_shortage(true)
    expect outcome("jan", "RENAME MUN {longer}") == "no_memory"
    expect outcome("jan", "RENAME MUN KID") == "ring_taken"
    expect outcome("els", "BIRD NEW - -") == "down"
    expect ring_of_mother() == "MUN"

    runtime.simulate_memory_shortage(false)
    expect send("jan", "RENAME MUN {longer}") == "OK"

    // A full disk isn't a lack of memory.
    set_disk_fault(:full)
    expect outcome("jan", "RENAME {longer} MUN") == "down"
  })
}
