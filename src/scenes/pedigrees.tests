// Publishing, correcting and looking up pedigrees.
import tasks
import server/scenarios { power_loss, set_disk_fault, start, write_bytes }
import ../main { with_broker }
import ./clients { Loft, expect_ok, log_in, outcome, send }

with scenarios

test "another loft can repeat a pedigree, but can't change it or take it over" {
  with_broker(() => {
    expect send("jan", "BIRD KID COCK HEN") == "OK"
    expect send("els", "BIRD KID COCK HEN") == "OK"
    expect outcome("els", "BIRD KID COCK OTHER") == "not_yours"
    expect send("fan", "PEDIGREE KID") == "OK sire=COCK dam=HEN loft=jan"
  })
}

test "a pedigree and its correction survive a power failure" {
  with_broker(() => {
    expect send("jan", "BIRD KID COCK HEN") == "OK"
    expect send("jan", "bird kid - hen") == "OK"
    power_loss()
    start([])
    expect send("fan", "PEDIGREE Kid") == "OK sire=- dam=HEN loft=jan"
  })
}

test "whatever fails, a confirmed correction is kept, and no correction is half made" {
  with_broker(() => {
    expect_ok("jan", ["BIRD KID COCK HEN"])
    reply = simulate(() => send("jan", "BIRD KID OTHER -"))

    shown = send("fan", "PEDIGREE KID")
    if reply == "OK" or shown != "OK sire=COCK dam=HEN loft=jan" {
      expect shown == "OK sire=OTHER dam=- loft=jan"
    }

    log_in("again", :jan)
    expect send("again", "BIRD KID OTHER -") == "OK"
    expect send("fan", "PEDIGREE KID") == "OK sire=OTHER dam=- loft=jan"
  })
}

test "a malformed pedigree is refused, and the connection goes on" {
  with_broker(() => {
    expect outcome("jan", "BIRD KID COCK") == "bad_arguments"
    expect outcome("jan", "BIRD - COCK HEN") == "bad_ring"
    expect outcome("jan", "BIRD KID hen HEN") == "same_bird"
    expect outcome("jan", "PEDIGREE KID") == "no_pedigree"
  })
}

test "a pedigree that can't be saved isn't confirmed or shown" {
  with_broker(() => {
    set_disk_fault(:full)
    reply = write_bytes("jan", "BIRD KID COCK HEN\nPEDIGREE KID\n", 10s)
    expect reply.bytes() == "ERR down the broker's storage failed, so try again later\n"
    expect reply.is_closed()
    expect outcome("fan", "PEDIGREE KID") == "no_pedigree"
  })
}

test "of three pedigrees sent at once that would close a loop, just one is refused" {
  with_broker(() => {
    requests = ["BIRD A B -", "BIRD B - C", "BIRD C A -"]
    replies =
      simulate(only: [], () => tasks.map_index(3, i => outcome(Loft.all[i].name, requests[i])))
    expect replies.sorted() == ["OK", "OK", "own_ancestor"]
  })
}
