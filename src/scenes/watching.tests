// What a WATCH is sent, as arrivals come and when it catches up.
import tasks
import server/scenarios { power_loss, send_sigterm, start, wait, write_bytes, write_bytes_until }
import ../main { with_broker }
import ./clients { expect_ok, log_in, matched, outcome, receive, send }
import ./samples { arrival_of, fly, publish_inbred_family }

with scenarios

test "a fancier hears how his hen's descendant flew in another loft" {
  with_broker(() => {
    expect send("fan", "WATCH hen 1/4") == "OK watch=1 after=0"
    expect_ok("jan", ["BIRD SON COCK HEN", "BIRD DAUGHTER - HEN"])
    expect_ok("els", ["BIRD NIECE - DAUGHTER", "BIRD KID SON NIECE", arrival_of("KID")])
    expect receive("fan") == """
      MATCH watch=1 arrival=1 bird=KID loft=els race=Quievrain arrived=2026-05-03T07:40:00.000Z metres=120000 speed=1200.000 share=3/8 paths=2
      PATH 1/4 KID sire SON dam HEN
      PATH 1/8 KID dam NIECE dam DAUGHTER dam HEN
      END
      """
    expect receive("jan") == ""
  })
}

test "each watch hears of just the later arrivals that reach its minimum" {
  with_broker(() => {
    expect_ok("jan", ["BIRD SON COCK HEN", "BIRD GRANDSON SON -", arrival_of("HEN")])
    expect send("half", "WATCH HEN 1/2") == "OK watch=1 after=1"
    expect_ok("any", ["WATCH HEN 0"])
    expect_ok("pair", ["WATCH COCK+HEN 1/2"])

    expect_ok("els", [arrival_of("GRANDSON"), arrival_of("STRAY"), arrival_of("SON")])
    expect matched(receive("half"), "bird") == ["SON"]
    expect matched(receive("any"), "bird") == ["GRANDSON", "SON"]
    expect matched(receive("pair"), "share") == ["1/2", "1/1"]
  })
}

test "a correction changes the share of a descendant's later arrivals, unless it's refused" {
  with_broker(() => {
    expect_ok("fan", ["WATCH HEN 0"])
    expect_ok("jan", [
      "BIRD SON - HEN",
      "BIRD A SON -",
      "BIRD B SON -",
      "BIRD C SON -",
      arrival_of("A"),
    ])
    expect outcome("jan", "BIRD SON A -") == "own_ancestor"
    expect_ok("jan", [arrival_of("B"), "BIRD AUNT - HEN", "BIRD SON - AUNT", arrival_of("C")])
    expect matched(receive("fan"), "share") == ["1/4", "1/4", "1/8"]
  })
}

test "a watch lasts through silence, and ends with UNWATCH" {
  is_loft = each(false, true)
  with_broker(() => {
    if is_loft { log_in("fan", :els) }
    expect_ok("fan", ["WATCH HEN 1", "WATCH HEN 0", "WATCH HEN+COCK 0", "UNWATCH 2"])
    expect outcome("fan", "UNWATCH 2") == "no_watch"
    wait(48h, jumps: 4)

    log_in("later", :jan)
    expect_ok("later", [arrival_of("HEN")])
    expect matched(receive("fan"), "watch") == ["1", "3"]
    send_sigterm()
    expect receive("fan") == "BYE shutdown"
  })
}

test "a connection can have 100 watches, and no more" {
  with_broker(() => {
    expect send("fan", "WATCH HEN 0\n".repeat(100).trim_end()).ends_with("OK watch=100 after=0")
    expect outcome("fan", "WATCH HEN 0") == "many_watches"

    // Ending one makes room for another, which gets a number that no watch has had.
    expect_ok("fan", ["UNWATCH 7"])
    expect send("fan", "WATCH HEN 0") == "OK watch=101 after=0"
  })
}

test "when lofts publish and repeat at once, a new watch hears of each arrival after its start" {
  with_broker(() => {
    log_in("jan-again", :jan)
    (_, first_reply) = simulate(
      only: [],
      () => tasks.all(
        () => tasks.map(["jan", "els", "piet", "jan-again"], loft => send(loft, arrival_of("HEN"))),
        () => send("fan", "WATCH HEN 1"),
      ),
    )

    after = first_reply.lines()[0].trim_prefix("OK watch=1 after=").to_int() else panic("no start")
    expect matched("{first_reply}\n{receive("fan")}", "arrival")
      == List.filled_by(3 - after, i => "{after + i + 1}")
  })
}

test "whatever fails, a subscriber never hears of an arrival that's then lost" {
  with_broker(() => {
    expect_ok("fan", ["WATCH HEN 1"])
    heard = simulate(() => {
      _ = send("jan", arrival_of("HEN"))
      receive("fan")
    })

    if heard.contains("MATCH") { expect send("other", "WATCH HEN 1") == "OK watch=1 after=1" }
  })
}

// ## Catching up

test "a subscriber goes on from where he was after a power failure, by the latest pedigrees" {
  with_broker(() => {
    expect_ok("jan", ["BIRD SON - HEN", arrival_of("HEN"), arrival_of("SON"), arrival_of("LATE")])
    expect_ok("jan", ["BIRD LATE SON -"])
    power_loss()
    start([])

    expect outcome("fan", "WATCH HEN 0 AFTER 4") == "no_arrival"
    missed = send("fan", "WATCH HEN 0 AFTER 1")
    expect missed.starts_with("OK watch=1 after=1\n")
    expect matched(missed, "bird") == ["SON", "LATE"]

    log_in("again", :els)
    expect_ok("again", [arrival_of("SON")])
    expect matched(receive("fan"), "arrival") == ["4"]
  })
}

// Reads until the notice of the given arrival has come whole.
fn receive_through(connection: Str, number: Int) -> Text {
  reply = write_bytes_until(connection, "", 30s, so_far => {
    so_far.bytes().contains("arrival={number} ") and so_far.bytes().ends_with("END\n")
  })

  reply.bytes().utf8_lossy()
}

test "a subscriber who stops reading for a while holds up nobody, and misses nothing" {
  with_broker(() => {
    publish_inbred_family()
    for fan in ["slow", "quick"] { expect_ok(fan, ["WATCH HEN-0 0"]) }
    var heard = ""
    for number in 1..=30 {
      expect_ok("jan", ["BIRD KID-{number} COCK-7 HEN-7", arrival_of("KID-{number}")])
      heard.add(receive_through("quick", number))
    }

    expect heard.size > 128 << 10  // This is more than the simulated network holds.
    expect matched(heard, "arrival") == List.filled_by(30, i => "{i + 1}")
    expect receive_through("slow", 30) == heard
  })
}

// The strays fill more than two batches, so the old watch needs several turns with no new arrival.
test "a watch that's far behind catches up beside one that's up to date" {
  with_broker(() => {
    expect_ok("jan", [arrival_of("HEN")])
    fly("jan", "STRAY", 520)
    expect_ok("els", [arrival_of("HEN")])

    (requests, behind) =
      each(("WATCH HEN 1\nWATCH HEN 1 AFTER 0", "2"), ("WATCH HEN 1 AFTER 0\nWATCH HEN 1", "1"))
    missed = send("fan", requests)
    expect matched(missed, "arrival") == ["1", "522"]
    expect matched(missed, "watch") == [behind, behind]

    expect_ok("piet", [arrival_of("HEN")])
    news = receive("fan")
    expect matched(news, "arrival") == ["523", "523"]
    expect matched(news, "watch") == ["1", "2"]
  })
}

test "a subscriber who reads nothing for a minute is disconnected, and can catch up" {
  with_broker(() => {
    publish_inbred_family()
    expect_ok("jan", ["BIRD KID COCK-7 HEN-7"])
    for fan in ["slow", "stalled"] { expect_ok(fan, ["WATCH HEN-0 0"]) }
    fly("jan", "KID", 30)

    wait(50s)
    heard = receive_through("slow", 30)
    expect matched(heard, "arrival") == List.filled_by(30, i => "{i + 1}")

    wait(20s)
    expect write_bytes("stalled", "", 1s).is_closed()
    expect send("again", "WATCH HEN-0 0 AFTER 0") == "OK watch=1 after=0\n{heard.trim_end()}"
  })
}
