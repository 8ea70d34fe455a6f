// The keeper's ASSIGN, which gives a pedigree to another loft.
import tasks
import server/scenarios { kill, send_sigterm, start }
import ../main { broker_settings, with_broker, with_settings }
import ./clients { Loft, expect_ok, expect_refusals, log_in, outcome, receive, send }

with scenarios

test "the keeper gets a pedigree back to its breeder, who alone can then correct it" {
  with_broker(() => {
    expect_ok("fan", ["WATCH HEN 1/4"])
    expect_ok("els", ["BIRD SOLD - WRONG"])
    for loft in ["jan", "piet"] { expect outcome(loft, "BIRD SOLD - HEN") == "not_yours" }

    expect send("piet", "assign sold jan") == "OK"
    expect send("piet", "PEDIGREE SOLD") == "OK sire=- dam=WRONG loft=jan"
    expect send("jan", "BIRD SOLD - HEN") == "OK"
    expect outcome("els", "BIRD SOLD - WRONG") == "not_yours"

    expect_ok("els", [
      "ARRIVAL SOLD Bourges 2026-05-30T07:00:00+02:00 2026-05-30T13:10:30+02:00 480250",
    ])
    expect receive("fan") == """
      MATCH watch=1 arrival=1 bird=SOLD loft=els race=Bourges arrived=2026-05-30T11:10:30.000Z metres=480250 speed=1296.221 share=1/2 paths=1
      PATH 1/2 SOLD dam HEN
      END
      """
  })
}

test "an assignment gets the first refusal that applies, and the connection goes on" {
  with_broker(() => {
    expect_ok("els", ["BIRD SOLD - WRONG"])
    expect_refusals([
      ("fan", "ASSIGN SOLD", "bad_arguments"),
      ("fan", "ASSIGN ? jan els", "bad_arguments"),
      ("fan", "ASSIGN ? jan", "bad_ring"),
      ("fan", "ASSIGN SOLD jan", "login_needed"),
      ("els", "ASSIGN SOLD jan", "not_keeper"),
      ("els", "ASSIGN NONE nobody", "not_keeper"),
      ("piet", "ASSIGN NONE nobody", "no_pedigree"),
      ("piet", "ASSIGN SOLD JAN", "no_loft"),
      ("piet", "ASSIGN SOLD ?", "no_loft"),
    ])

    log_in("piet", :jan)
    expect outcome("piet", "ASSIGN SOLD jan") == "not_keeper"
    expect send("fan", "PEDIGREE SOLD") == "OK sire=- dam=WRONG loft=els"
  })
}

test "a pedigree can be taken from a loft that has left, and stays moved once there's no keeper" {
  with_broker(() => {
    expect_ok("els", ["BIRD SOLD - WRONG"])
    send_sigterm()
    start(["LOFTS=jan:{Loft.jan.token()},piet:{Loft.piet.token()}"])
    log_in("keeper", :piet)
    expect outcome("keeper", "ASSIGN SOLD els") == "no_loft"
    expect send("keeper", "ASSIGN SOLD jan") == "OK"

    kill()
    start(["KEEPER="])
    expect send("fan", "PEDIGREE SOLD") == "OK sire=- dam=WRONG loft=jan"
    expect outcome("fan", "ASSIGN SOLD piet") == "login_needed"
    log_in("again", :piet)
    expect outcome("again", "ASSIGN SOLD piet") == "not_keeper"
  })
}

test "there's no keeper if KEEPER isn't set" {
  with_settings(broker_settings().filter(it => not it.starts_with("KEEPER")), () => {
    for loft in Loft.all {
      log_in(loft.name, loft)
      expect outcome(loft.name, "ASSIGN SOLD jan") == "not_keeper"
    }
  })
}

test "whatever fails, a confirmed assignment is kept, and one can be sent again" {
  with_broker(() => {
    expect_ok("els", ["BIRD SOLD - WRONG"])
    reply = simulate(() => send("piet", "ASSIGN SOLD jan"))

    shown = send("fan", "PEDIGREE SOLD")
    if reply == "OK" or shown != "OK sire=- dam=WRONG loft=els" {
      expect shown == "OK sire=- dam=WRONG loft=jan"
    }

    log_in("again", :piet)
    expect send("again", "ASSIGN SOLD jan") == "OK"
    expect send("fan", "PEDIGREE SOLD") == "OK sire=- dam=WRONG loft=jan"
  })
}

test "a correction that races with an assignment is either kept or refused" {
  with_broker(() => {
    expect_ok("els", ["BIRD SOLD - WRONG"])
    (assigned, corrected) = simulate(
      only: [],
      () => tasks.all(
        () => send("piet", "ASSIGN SOLD jan"),
        () => outcome("els", "BIRD SOLD - HEN"),
      ),
    )

    expect assigned == "OK" and corrected is "OK" | "not_yours"
    dam = if corrected == "OK" { "HEN" } else { "WRONG" }
    expect send("fan", "PEDIGREE SOLD") == "OK sire=- dam={dam} loft=jan"
  })
}
