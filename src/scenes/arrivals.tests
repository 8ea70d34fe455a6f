// Publishing, correcting and withdrawing arrivals.
import server/scenarios { main_host, power_loss, send_sigterm, start }
import ../main { with_broker }
import ./clients { expect_ok, expect_refusals, log_in, matched, outcome, receive, send }
import ./samples { arrival_of, the_fix, the_flight }

with scenarios

test "an arrival is numbered once, and a repeat can't change it" {
  with_broker(() => {
    expect outcome("fan", arrival_of("KID")) == "login_needed"
    expect send("jan", arrival_of("KID")) == "OK arrival=1 speed=1200.000"
    expect send("jan", arrival_of("kid")) == "OK arrival=1 speed=1200.000"
    expect outcome("jan", arrival_of("KID", 130_000)) == "conflict"
    expect send("jan", arrival_of("OTHER", 130_000)) == "OK arrival=2 speed=1300.000"
  })
}

test "an arrival's times are kept to the microsecond, in whatever zone they're written" {
  request = "ARRIVAL HEN Pau 2026-05-03T08:00:00.000001+02:00 2026-05-03T09:40:00.000001+02:00 100"
  in_utc = "ARRIVAL HEN Pau 2026-05-03T06:00:00.000001Z 2026-05-03T07:40:00.000001Z 100"
  with_broker(() => {
    expect_ok("jan", [request])
    power_loss()
    start([])

    log_in("again", :jan)
    expect send("again", in_utc) == "OK arrival=1 speed=1.000"
    expect outcome("again", in_utc.replace("40:00.000001", "40:00.000002")) == "conflict"
    expect send("again", in_utc.replace(".000001", ".000002")) == "OK arrival=2 speed=1.000"
    expect matched(send("fan", "WATCH HEN 1 AFTER 0"), "arrived")
      == ["2026-05-03T07:40:00.000001Z", "2026-05-03T07:40:00.000002Z"]
  })
}

test "whatever fails, a confirmed arrival is kept, and a retry doesn't count twice" {
  with_broker(() => {
    reply = simulate(() => send("jan", arrival_of("KID")))

    log_in("again", :jan)
    if reply.starts_with("OK") { expect outcome("again", arrival_of("KID", 5)) == "conflict" }
    expect send("again", arrival_of("KID")) == "OK arrival=1 speed=1200.000"
    expect send("again", arrival_of("NEXT")) == "OK arrival=2 speed=1200.000"
  })
}

test "after an older copy of the folder is restored, arrivals' numbers are used again" {
  with_broker(() => {
    expect_ok("jan", ["ARRIVAL A {the_flight}"])
    send_sigterm()
    backup = main_host().edit_disk(disk => copy disk.files)
    start([])
    log_in("later", :jan)
    expect send("later", "ARRIVAL B {the_flight}") == "OK arrival=2 speed=1296.221"

    send_sigterm()
    main_host().edit_disk(disk => { disk.files = backup })
    start([])
    expect outcome("fan", "WATCH C 1 AFTER 2") == "no_arrival"
    log_in("restored", :jan)
    expect send("restored", "ARRIVAL C {the_flight}") == "OK arrival=2 speed=1296.221"
  })
}

// ## Mending arrivals

test "a loft corrects a mistyped distance, and a repeat is compared with the correction" {
  with_broker(() => {
    expect_ok("fan", ["WATCH KID 1"])
    expect_ok("jan", ["ARRIVAL KID {the_flight}0"])
    expect matched(receive("fan"), "speed") == ["12962.213"]

    for _ in 0..2 {
      expect send("jan", "CORRECT 1 {the_fix}") == "OK arrival=1 speed=1296.221"
    }

    expect outcome("jan", "ARRIVAL KID {the_flight}0") == "conflict"
    expect send("jan", "ARRIVAL KID {the_flight}") == "OK arrival=1 speed=1296.221"
    expect receive("fan") == ""
    expect matched(send("fan", "WATCH KID 1 AFTER 0"), "speed") == ["1296.221"]
  })
}

test "mending an arrival gets the first refusal that applies, and the connection goes on" {
  at_release = "Bourges 2026-05-30T05:00:00Z"
  with_broker(() => {
    expect_ok("jan", ["ARRIVAL KID {the_flight}"])
    expect_refusals([
      ("fan", "WITHDRAW", "bad_arguments"),
      ("fan", "WITHDRAW x", "bad_number"),
      ("fan", "WITHDRAW 9", "login_needed"),
      ("els", "WITHDRAW 0", "no_arrival"),
      ("els", "WITHDRAW 2", "no_arrival"),
      ("els", "WITHDRAW 1", "not_yours"),
      ("fan", "CORRECT 1", "bad_arguments"),
      ("fan", "CORRECT x ? ? 0", "bad_number"),
      ("fan", "CORRECT 1 ? ? 0", "bad_race"),
      ("fan", "CORRECT 1 Bourges ? 0", "bad_time"),
      ("fan", "CORRECT 1 {at_release} 0", "bad_distance"),
      ("fan", "CORRECT 9 {at_release} 5", "login_needed"),
      ("els", "CORRECT 0 {at_release} 5", "no_arrival"),
      ("els", "CORRECT 2 {at_release} 5", "no_arrival"),
      ("els", "CORRECT 1 {at_release} 5", "not_yours"),
      ("piet", "CORRECT 1 {at_release} 5", "not_yours"),
      ("jan", "CORRECT 1 {at_release} 5", "too_early"),
    ])

    expect matched(send("fan", "WATCH KID 1 AFTER 0"), "speed") == ["1296.221"]
  })
}

test "whatever fails, an arrival's confirmed correction is kept, and can be sent again" {
  with_broker(() => {
    expect_ok("jan", ["ARRIVAL KID {the_flight}0"])
    reply = simulate(() => send("jan", "CORRECT 1 {the_fix}"))

    shown = matched(send("fan", "WATCH KID 1 AFTER 0"), "metres")
    if reply.starts_with("OK") or shown != ["4802500"] { expect shown == ["480250"] }

    log_in("again", :jan)
    expect send("again", "CORRECT 1 {the_fix}") == "OK arrival=1 speed=1296.221"
    expect send("again", "ARRIVAL NEXT {the_flight}") == "OK arrival=2 speed=1296.221"
  })
}

test "a withdrawn arrival matches no watch and can't be repeated, until it's corrected" {
  withdrawer = each("jan", "piet")
  with_broker(() => {
    expect_ok("jan", ["ARRIVAL KID {the_flight}"])
    for loft in [withdrawer, "jan"] { expect send(loft, "WITHDRAW 1") == "OK" }
    for flight in [the_flight, "Pau 2026-05-30T05:00:00Z 2026-05-30T06:00:00Z 5"] {
      expect outcome("jan", "ARRIVAL KID {flight}") == "withdrawn"
    }

    expect send("fan", "WATCH KID 1 AFTER 0") == "OK watch=1 after=0"
    expect send("jan", "CORRECT 1 {the_fix}") == "OK arrival=1 speed=1296.221"
    expect matched(send("fan", "WATCH KID 1 AFTER 0"), "watch") == ["2"]
  })
}

test "whatever fails, a confirmed withdrawal is kept, and can be sent again" {
  with_broker(() => {
    expect_ok("jan", [arrival_of("KID")])
    reply = simulate(() => send("piet", "WITHDRAW 1"))

    log_in("again", :jan)
    if reply == "OK" { expect outcome("again", arrival_of("KID")) == "withdrawn" }
    expect send("again", "WITHDRAW 1") == "OK"
    expect outcome("again", arrival_of("KID")) == "withdrawn"
  })
}
