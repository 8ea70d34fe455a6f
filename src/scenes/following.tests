// What a FOLLOW is sent as pedigrees and arrivals change, and the history that it needs.
import tasks
import server/saved_state
import server/saved_state_disk
import server/scenarios { close, kill, main_host, send_sigterm, start, wait }
import ../fancier_list { FancierList }
import ../main { with_broker, with_old_data }
import ../state { database }
import ./caller { Caller }
import ./clients { Loft, brings, expect_ok, headings, log_in, matched, outcome, receive, send }
import ./samples { arrival_of, fly, kid_notice, publish_inbred_family, the_fix, the_flight }

with scenarios

test "FOLLOW hears of an arrival's correction, and WATCH doesn't" {
  with_broker(() => {
    expect send("fan", "FOLLOW HEN 1/4") == "OK watch=1 after=0"
    expect send("fan", "WATCH HEN 1/4") == "OK watch=2 after=0"
    expect brings("jan", "BIRD KID - HEN") == ""
    heard = brings("jan", "ARRIVAL KID {the_flight}0")
    expect matched(heard, "watch") == ["1", "2"]
    expect matched(heard, "speed") == ["12962.213", "12962.213"]

    expect brings("jan", "CORRECT 1 {the_fix}") == kid_notice("UPDATE", "1/2", ["1/2 KID dam HEN"])
    expect brings("jan", "CORRECT 1 {the_fix}") == ""
    expect outcome("jan", "ARRIVAL KID {the_flight}0") == "conflict"
    expect brings("jan", "ARRIVAL KID {the_flight}") == ""
  })
}

test "any loft's pedigree can add an arrival to a list, change it or drop it" {
  (by_sire, by_dam) = ("1/4 KID sire COCK dam HEN", "1/4 KID dam MUM dam HEN")
  with_broker(() => {
    expect_ok("fan", ["follow hen 1/4"])
    expect brings("jan", "ARRIVAL KID {the_flight}") == ""
    expect brings("jan", "BIRD KID COCK MUM") == ""
    expect brings("els", "BIRD MUM - HEN") == kid_notice("MATCH", "1/4", [by_dam])
    expect brings("piet", "BIRD COCK - HEN") == kid_notice("UPDATE", "1/2", [by_sire, by_dam])
    for pedigree in ["HEN A B", "COCK OLD HEN", "AUNT - HEN"] {
      expect brings("piet", "BIRD {pedigree}") == ""
    }

    expect brings("els", "BIRD MUM - OTHER") == kid_notice("UPDATE", "1/4", [by_sire])
    expect brings("piet", "BIRD COCK OLD AUNT") == "DROP watch=1 arrival=1"
    expect brings("jan", "WITHDRAW 1") == ""
  })
}

test "a changed path is an update, but only above the watch's start and until UNWATCH" {
  with_broker(() => {
    expect_ok("fan", ["FOLLOW COCK+HEN 1/2"])
    expect brings("jan", "BIRD KID - HEN") == ""
    expect brings("jan", "ARRIVAL KID {the_flight}")
      == kid_notice("MATCH", "1/2", ["1/2 KID dam HEN"])
    expect send("second", "FOLLOW COCK+HEN 1/2") == "OK watch=1 after=1"
    expect brings("jan", "BIRD KID COCK -") == kid_notice("UPDATE", "1/2", ["1/2 KID sire COCK"])

    expect outcome("jan", "BIRD COCK KID -") == "own_ancestor"
    expect brings("piet", "ASSIGN KID els") == ""
    expect send("fan", "UNWATCH 1") == "OK"
    expect brings("jan", "WITHDRAW 1") == ""
    expect receive("second") == ""
  })
}

test "a withdrawn arrival is dropped, and only a follower hears that it's put back" {
  with_broker(() => {
    expect_ok("fan", ["FOLLOW KID 1"])
    expect brings("jan", "ARRIVAL KID {the_flight}") == kid_notice("MATCH", "1/1", ["1/1 KID"])
    expect brings("piet", "WITHDRAW 1") == "DROP watch=1 arrival=1"
    expect brings("jan", "WITHDRAW 1") == ""
    expect send("fan", "WATCH KID 1 AFTER 0") == "OK watch=2 after=0"
    expect headings(brings("els", "ARRIVAL KID {the_flight}"))
      == ["MATCH watch=1 arrival=2", "MATCH watch=2 arrival=2"]
    expect brings("jan", "CORRECT 1 {the_fix}") == kid_notice("MATCH", "1/1", ["1/1 KID"])
  })
}

test "an update lists the paths afresh, and has no MORE once they all fit" {
  with_broker(() => {
    publish_inbred_family()
    expect_ok("fan", ["FOLLOW HEN-0 1/4"])
    expect brings("jan", "BIRD KID COCK-7 HEN-7") == ""

    first = brings("jan", "ARRIVAL KID {the_flight}")
    listed = first.lines()
    expect listed[0].starts_with("MATCH ") and listed[0].ends_with(" share=1/2 paths=128")
    expect listed[1..65].all(line => line.starts_with("PATH 1/256 KID "))
    expect listed[65..] == ["MORE 1/4 paths=64", "END"]

    second = brings("jan", "BIRD HEN-1 COCK-0 -")
    updated = second.lines()
    expect updated[0].starts_with("UPDATE ") and updated[0].ends_with(" share=1/4 paths=64")
    for line in updated[1..65] {
      expect line.starts_with("PATH 1/256 KID ") and line.ends_with(" sire COCK-1 dam HEN-0")
    }

    expect updated[65..] == ["END"]
  })
}

test "a bird's own loft can't withdraw another loft's report of it, but the keeper can" {
  with_broker(() => {
    expect_ok("jan", ["BIRD KID - HEN"])
    expect_ok("fan", ["FOLLOW HEN 0"])
    expect matched(brings("els", "ARRIVAL KID {the_flight}"), "loft") == ["els"]

    expect send("jan", "WITHDRAW 1")
      == "ERR not_yours that pedigree or arrival belongs to another loft"
    expect receive("fan") == ""
    expect send("piet", "WITHDRAW 1") == "OK"
    expect receive("fan") == "DROP watch=1 arrival=1"
  })
}

test "FOLLOW and WATCH share the limit of 100" {
  with_broker(() => {
    expect send("fan", "WATCH HEN 0\n".repeat(99) + "FOLLOW HEN 0")
      .ends_with("OK watch=100 after=0")
    for command in ["WATCH", "FOLLOW"] {
      expect outcome("fan", "{command} HEN 0") == "many_watches"
    }
  })
}

test "arrivals that an older broker saved can be corrected, withdrawn and followed" {
  with_old_data(() => {
    expect matched(send("fan", "FOLLOW HEN 0 AFTER 0"), "arrival") == ["1", "2"]
    expect brings("jan", "WITHDRAW 1") == "DROP watch=1 arrival=1"
    expect send("jan", "CORRECT 2 Noyon 2026-05-30T09:00:00+02:00 150000")
      == "OK arrival=2 speed=1250.000"
    expect headings(receive("fan")) == ["UPDATE watch=1 arrival=2"]
    expect headings(brings("jan", "BIRD C - HEN")) == ["MATCH watch=1 arrival=3"]

    kill()
    start([])
    heard = send("again", "FOLLOW HEN 0 AFTER 0")
    expect matched(heard, "arrival") == ["2", "3"]
      and matched(heard, "race") == ["Noyon", "Bourges"]
    log_in("els", :els)
    expect send("els", arrival_of("D")) == "OK arrival=4 speed=1200.000"
  })
}

// Reads until nothing more comes, and expects the list that a new watch gets. Both are watch 1.
fn expect_true_list(fan: Str, heard_so_far: Str, watch: Str) {
  var followed = FancierList {}, watched = FancierList {}
  followed.read(heard_so_far + receive(fan))
  watched.read(send("checker", watch).cut('\n').1 else "")
  expect followed == watched
}

test "when lofts mend at once as a follower starts, his list ends up true" {
  with_broker(() => {
    expect_ok("jan", ["BIRD KID COCK MUM", "BIRD SIB - HEN", arrival_of("KID"), arrival_of("SIB")])
    requests = [
      "CORRECT 1 {the_fix}\nCORRECT 2 {the_fix}",
      "BIRD MUM - HEN\n{arrival_of("MUM")}",
      "WITHDRAW 2\nBIRD COCK - HEN",
    ]
    (_, first_reply) = simulate(
      only: [],
      () => tasks.all(
        () => tasks.map_index(3, i => send(Loft.all[i].name, requests[i])),
        () => send("fan", "FOLLOW HEN 0 AFTER 0"),
      ),
    )

    heard = "{first_reply}\n".trim_prefix("OK watch=1 after=0\n")
    expect_true_list("fan", heard, "WATCH HEN 0 AFTER 0")
  })
}

test "a follower who stops reading partway through a change holds up nobody, and ends up true" {
  with_broker(() => {
    publish_inbred_family()
    expect_ok("fan", ["FOLLOW HEN-0 0"])
    fly("jan", "KID", 60)

    // The first of these brings several batches, which is more than the simulated network holds.
    expect_ok("jan", ["BIRD KID COCK-7 HEN-7", "WITHDRAW 1", "WITHDRAW 60", "BIRD KID - HEN-7"])
    expect_ok("jan", ["CORRECT 59 {the_fix}", arrival_of("HEN-3"), "BIRD HEN-7 - HEN-0"])
    expect_true_list("fan", "", "WATCH HEN-0 0 AFTER 0")
  })
}

// Stops the broker, and looks in what it saved.
fn left_history_behind() -> Bool {
  send_sigterm()
  main_host().run_function(() => {
    {
      with saved_state.Store = saved_state_disk.open_in(database, "data") {
        saved = database.state()
        saved.remembers_before(saved.version())
      }
    } catch failure {
      panic("the data didn't open: {failure}")
    }
  })
}

type LaggingFan = stay_behind | catch_up | leave

// The broker tidies up every minute, so it does so while the fan isn't reading.
test "history is kept while a follower is behind, and cleared once he catches up or leaves" {
  fan_does = each(LaggingFan.all)
  with_broker(() => {
    publish_inbred_family()
    fly("jan", "KID", 60)
    expect_ok("fan", ["FOLLOW HEN-0 0 AFTER 0", "FOLLOW STRAY 0"])
    expect_ok("other", ["FOLLOW STRAY 0"])
    wait(30s)
    expect_ok("jan", ["BIRD KID COCK-7 HEN-7", "WITHDRAW 60", "BIRD KID - HEN-0"])
    expect_ok("jan", ["RENAME HEN-3 HEN-THREE"])
    wait(40s)

    match fan_does {
      :stay_behind => {}
      :catch_up => expect_true_list("fan", "", "WATCH HEN-0 0 AFTER 0")
      :leave => close("fan")
    }

    if fan_does is not :stay_behind { wait(70s) }
    expect left_history_behind() == (fan_does is :stay_behind)
  })
}

// The broker tidies up during the pause, when watch 1 is up to date and watch 2 is partway through.
test "a connection keeps the history for whichever of its followers is furthest behind" {
  with_broker(() => {
    started = Clock.monotonic()
    publish_inbred_family()
    fly("jan", "KID", 100)
    var fan = Caller("FOLLOW STRAY 0\nFOLLOW HEN-0 0 AFTER 0\n")
    wait(30s - (Clock.monotonic() - started))
    expect_ok("jan", ["BIRD KID COCK-7 HEN-7"])

    var heard = fan.read_notices(30)
    wait(40s)
    heard.add(fan.read_notices(70))
    expect headings(heard) == List.filled_by(100, i => "MATCH watch=2 arrival={i + 1}")
    expect heard.count(" share=1/2 paths=128\n") == 100

    _ = Net.write(fan.socket, "UNWATCH 1\n")
    expect fan.listen(1s).map(it => it.1) == ["OK"]
  })
}

test "whatever fails, a follower never hears of a withdrawal that's then lost" {
  with_broker(() => {
    expect_ok("jan", [arrival_of("HEN")])
    expect_ok("fan", ["FOLLOW HEN 1 AFTER 0"])
    heard = simulate(() => {
      _ = send("jan", "WITHDRAW 1")
      receive("fan")
    })

    if heard.contains("DROP") {
      expect send("other", "WATCH HEN 1 AFTER 0") == "OK watch=1 after=0"
    }
  })
}
