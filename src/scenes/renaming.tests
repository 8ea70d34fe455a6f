// RENAME, with its refusals, its races and its crashes.
import runtime
import sim
import tasks
import server/listener
import server/scenarios { kill, set_disk_fault, start }
import ../main { room_for, with_broker, with_limits, with_old_data }
import ./clients {
  Loft, brings, expect_ok, expect_refusals, headings, log_in, matched, outcome, pedigrees, send,
}
import ./samples { arrival_of, kid_notice, the_flight }

with scenarios

const not_yours = "ERR not_yours that pedigree or arrival belongs to another loft"

test "a rename moves a pedigree, mends the children's, and frees the old ring" {
  with_broker(() => {
    expect_ok("jan", ["BIRD MUN COCK HEN", "BIRD KID - MUN", "BIRD SIS PA MUN"])
    expect send("jan", "rename mun mum") == "OK"
    expect pedigrees(["MUM", "KID", "SIS", "MUN"]) == [
      "OK sire=COCK dam=HEN loft=jan",
      "OK sire=- dam=MUM loft=jan",
      "OK sire=PA dam=MUM loft=jan",
      "no_pedigree",
    ]

    expect outcome("jan", "rename mun mum") == "no_pedigree"
    expect send("els", "BIRD MUN A B") == "OK"
    expect send("fan", "PEDIGREE MUN") == "OK sire=A dam=B loft=els"
  })
}

test "every line runs through the new ring, and a watch keeps the old one" {
  paths = ["1/4 KID sire DAD dam HEN", "1/8 KID dam MUM sire DAD dam HEN"]
  with_broker(() => {
    expect_ok("fan", ["WATCH HEN 1/4", "WATCH DAF 0"])
    expect_ok("jan", ["BIRD DAF - HEN", "BIRD MUM DAF -", "BIRD KID DAF MUM", "RENAME DAF DAD"])
    expect brings("jan", "ARRIVAL KID {the_flight}") == kid_notice("MATCH", "3/8", paths)
  })
}

test "another loft's bird that named the new ring gains its lines" {
  with_broker(() => {
    expect_ok("els", ["BIRD SOLD - MUM", "ARRIVAL SOLD {the_flight}"])
    expect_ok("jan", ["BIRD MUN - HEN", "RENAME MUN MUM"])
    expect send("fan", "WATCH HEN 0 AFTER 0") == """
      OK watch=1 after=0
      MATCH watch=1 arrival=1 bird=SOLD loft=els race=Bourges arrived=2026-05-30T11:10:30.000Z metres=480250 speed=1296.221 share=1/4 paths=1
      PATH 1/4 SOLD dam MUM dam HEN
      END
      """
  })
}

test "a rename to a parent's ring joins the two birds' young, and renaming back doesn't part them" {
  requests = ["BIRD A1 - HEN", "BIRD A2 - A1", "BIRD B2 - B1", "RENAME A1 B1", "RENAME B1 A1"]
  with_broker(() => {
    for request in requests { expect send("jan", request) == "OK" }
    for shown in pedigrees(["A2", "B2"]) { expect shown == "OK sire=- dam=A1 loft=jan" }
  })
}

test "a mistyped parent can be renamed once it has a pedigree" {
  with_broker(() => {
    expect_ok("jan", ["BIRD KID - HEM"])
    expect outcome("jan", "RENAME HEM HEN") == "no_pedigree"

    expect_ok("jan", ["BIRD HEM - -"])
    expect send("jan", "RENAME HEM HEN") == "OK"
    expect pedigrees(["KID", "HEN"]) == ["OK sire=- dam=HEN loft=jan", "OK sire=- dam=- loft=jan"]
  })
}

test "arrivals keep the rings that they were published with" {
  with_broker(() => {
    expect_ok("jan", ["BIRD KIT - HEN", "ARRIVAL KIT {the_flight}", "ARRIVAL KID {the_flight}"])
    expect send("jan", "RENAME KIT KID") == "OK"
    for (watch, expected) in [("HEN 0", "2 KID 1/2"), ("KIT 1", "1 KIT 1/1")] {
      heard = send("fan", "WATCH {watch} AFTER 0")
      fields = ["arrival", "bird", "share"].flat_map(field => matched(heard, field))
      expect fields.join(" ") == expected
    }
  })
}

test "a rename gets the first refusal that applies, and changes nothing" {
  with_broker(() => {
    expect_ok("jan", ["BIRD A - HEN", "BIRD B - HEN"])
    expect_ok("els", ["BIRD C - -"])
    published = pedigrees(["A", "B", "C"])
    expect_refusals([
      ("fan", "RENAME A", "bad_arguments"),
      ("fan", "RENAME ? ? ?", "bad_arguments"),
      ("fan", "RENAME A -", "bad_ring"),
      ("fan", "RENAME ? ?", "bad_ring"),
      ("fan", "RENAME A a", "same_bird"),
      ("fan", "RENAME NONE B", "login_needed"),
      ("els", "RENAME A B", "not_yours"),
      ("piet", "RENAME A B", "not_yours"),
      ("jan", "RENAME HEN B", "no_pedigree"),
      ("jan", "RENAME A B", "ring_taken"),
      ("jan", "RENAME A C", "ring_taken"),
    ])

    expect pedigrees(["A", "B", "C"]) == published
  })
}

test "a bird can't be renamed while another loft's pedigree names it" {
  (loft, remedy) = each(("els", "BIRD SOLD - MUM"), ("piet", "ASSIGN SOLD jan"))
  birds = ["MUN", "MUM", "KID", "SOLD"]
  with_broker(() => {
    expect_ok("jan", ["BIRD MUN - HEN", "BIRD KID SOLD MUN", arrival_of("KID")])
    expect_ok("els", ["BIRD SOLD - MUN"])
    published = pedigrees(birds)
    expect outcome("jan", "RENAME MUN KID") == "ring_taken"
    expect outcome("jan", "RENAME MUN MUM") == "not_yours"
    expect pedigrees(birds) == published

    expect_ok(loft, [remedy])
    expect send("jan", "RENAME MUN MUM") == "OK"
    expect matched(send("fan", "WATCH HEN 0 AFTER 0"), "share") == ["3/8"]
  })
}

test "a blocked rename names the first child that's another loft's, and that loft" {
  blocked = "ERR not_yours the pedigree of its child"
  with_broker(() => {
    expect_ok("jan", ["BIRD MUN - HEN", "BIRD A - MUN"])
    expect_ok("els", ["BIRD S9 - MUN"])
    expect_ok("piet", ["BIRD s10 MUN -"])
    expect send("jan", "RENAME MUN MUM") == "{blocked} S10 belongs to piet"
    expect send("els", "RENAME MUN MUM") == not_yours

    expect_ok("piet", ["ASSIGN S10 jan"])
    expect send("jan", "RENAME MUN MUM") == "{blocked} S9 belongs to els"
    expect_ok("els", ["BIRD S9 - MUM"])
    expect send("jan", "RENAME MUN MUM") == "OK"
  })
}

// Their order in ASCII differs from that of numbers, and from that in lower case.
const odd_rings: List<Text> = ["s10", "S9", "S", "s_", "Sz", "S-1", "S.1", "S/1", "9", "a", "B"]

type OddRing = Int where 0 <= it <= 10
type Brood = List<(OddRing, Loft, Bool)> where it.size <= 8

test "whoever has the children, a loft that asks each loft that it's told of can rename" (
  brood: Brood,
) {
  with_broker(() => {
    expect_ok("jan", ["BIRD MUN - -"])
    var owners = Map<Text, Loft>()
    for (index, loft, is_sire) in brood {
      ring = odd_rings[index]
      if owners.has(ring.upper_ascii()) { continue }
      owners[ring.upper_ascii()] = loft
      expect_ok(loft.name, ["BIRD {ring} {if is_sire { "MUN -" } else { "- MUN" }}"])
    }

    for child in owners.keys().sorted().filter(ring => owners[ring] is not :jan) {
      owner = owners[child].name
      expect send("jan", "RENAME MUN MUM")
        == "ERR not_yours the pedigree of its child {child} belongs to {owner}"
      expect send("jan", "BIRD {child} - MUM") == not_yours
      expect_ok(owner, ["BIRD {child} - MUM"])
    }

    expect send("jan", "RENAME MUN MUM") == "OK"
  })
}

test "a follower hears of a rename as one change, and of the old ring's next pedigree" {
  with_broker(() => {
    expect_ok("jan", ["BIRD MUN - HEN", "BIRD KID - MUN", "ARRIVAL KID {the_flight}"])
    expect_ok("fan", ["FOLLOW HEN 0 AFTER 0", "FOLLOW MUN 0 AFTER 0"])
    expect brings("jan", "RENAME MUN MUM")
      == kid_notice("UPDATE", "1/4", ["1/4 KID dam MUM dam HEN"]) + "\nDROP watch=2 arrival=1"
    expect headings(brings("els", arrival_of("MUN"))) == ["MATCH watch=2 arrival=2"]
    expect headings(brings("els", "BIRD MUN - HEN")) == ["MATCH watch=1 arrival=2"]
  })
}

test "a pedigree that an older broker saved can be renamed" {
  with_old_data(() => {
    expect_ok("fan", ["FOLLOW HEN 0 AFTER 0"])
    expect headings(brings("jan", "RENAME A C"))
      == ["DROP watch=1 arrival=1", "MATCH watch=1 arrival=3"]
    kill()
    start([])
    expect pedigrees(["A", "C"]) == ["no_pedigree", "OK sire=- dam=HEN loft=jan"]
  })
}

const mistyped_family: List<Str> = ["BIRD MUN - HEN", "BIRD KID - MUN", "BIRD SIS PA MUN"]

// Returns the ring that the family's mother has, and expects every pedigree to agree.
fn ring_of_mother() -> Text {
  (ring, other) = if pedigrees(["MUN"]) == ["no_pedigree"] {
    ("MUM", "MUN")
  } else {
    ("MUN", "MUM")
  }

  expect pedigrees([ring, other, "KID", "SIS"]) == [
    "OK sire=- dam=HEN loft=jan",
    "no_pedigree",
    "OK sire=- dam={ring} loft=jan",
    "OK sire=PA dam={ring} loft=jan",
  ]

  ring
}

test "whatever fails, a confirmed rename is kept, and no rename is half made" {
  with_broker(() => {
    expect_ok("jan", mistyped_family)
    reply = simulate(() => send("jan", "RENAME MUN MUM"))

    is_renamed = ring_of_mother() == "MUM"
    if reply == "OK" { expect is_renamed }

    log_in("again", :jan)
    expect outcome("again", "RENAME MUN MUM") == if is_renamed { "no_pedigree" } else { "OK" }
    expect ring_of_mother() == "MUM"
  })
}

const swap_of_rings: List<Str> = ["RENAME A T", "RENAME B A", "RENAME T B"]

test "a swap survives sending each rename again by itself, and all three again swap it back" {
  with_broker(() => {
    expect_ok("jan", ["BIRD A - HA", "BIRD B - HB"])
    for request in swap_of_rings {
      for reply in ["OK", "no_pedigree"] { expect outcome("jan", request) == reply }
    }

    expect pedigrees(["A", "B"]) == ["OK sire=- dam=HB loft=jan", "OK sire=- dam=HA loft=jan"]
    expect_ok("jan", swap_of_rings)
    expect pedigrees(["A", "B"]) == ["OK sire=- dam=HA loft=jan", "OK sire=- dam=HB loft=jan"]
  })
}

test "a rename that races with another loft's child leaves it alone, and no fan sees half of it" {
  with_broker(() => {
    expect_ok("jan", mistyped_family)
    expect_ok("jan", [arrival_of("KID"), arrival_of("SIS")])
    requests = [
      ("jan", "RENAME MUN MUM"),
      ("els", "BIRD SOLD - MUN"),
      ("fan", "WATCH HEN 0 AFTER 0"),
    ]
    replies = simulate(only: [], () => tasks.map(requests, it => outcome(it.0, it.1)))

    ring = ring_of_mother()
    expect replies[0] == if ring == "MUM" { "OK" } else { "not_yours" }
    expect pedigrees(["SOLD"]) == ["OK sire=- dam=MUN loft=els"]
    expect ["MUN", ring[..]].any(seen => replies[2].count(" dam {seen} dam HEN") == 2)
  })
}

test "of two lofts that rename to one ring at once, just one gets it" {
  with_broker(() => {
    lofts = ["jan", "els"]
    for loft in lofts { expect_ok(loft, ["BIRD {loft} - -"]) }
    replies = simulate(only: [], () => tasks.map(lofts, loft => outcome(loft, "RENAME {loft} NEW")))
    expect replies.sorted() == ["OK", "ring_taken"]
  })
}

// ## Short of memory

type Kilobytes = Int where 64 <= it <= 256
type FamilySize = Int where 1 <= it <= 200

test "wherever a rename runs out of memory, it gets a reply that's true" (
  memory: Kilobytes,
  young: FamilySize,
) {
  sim.allow_panics(1)

  // A scene's process has no limit on memory, so here each connection has one.
  limits = listener.Options { ..room_for(8), limits: tasks.Limits { memory: memory << 10 } }
  with_limits(limits, :local, () => {
    log_in("jan", :jan)
    expect_ok("jan", mistyped_family)
    for i in 0..young { expect_ok("jan", ["BIRD KID-{i} - MUN"]) }

    reply = outcome("jan", "RENAME MUN MUM")
    ring = ring_of_mother()
    expect reply == if ring == "MUM" { "OK" } else { "no_memory" }
    for i in 0..young {
      expect send("jan", "PEDIGREE KID-{i}") == "OK sire=- dam={ring} loft=jan"
    }
  })
}

test "while the store has no memory to grow, a rename that adds data is refused until it has" {
  longer = "MUM".pad_end(32, 'X')
  with_broker(() => {
    expect_ok("jan", mistyped_family)
    for i in 0..400 { expect_ok("jan", ["BIRD KID-{i} - MUN"]) }
    runtime.simulate_memory_shortage(true)
    expect outcome("jan", "RENAME MUN {longer}") == "no_memory"
    expect outcome("jan", "RENAME MUN KID") == "ring_taken"
    expect outcome("els", "BIRD NEW - -") == "down"
    expect ring_of_mother() == "MUN"

    runtime.simulate_memory_shortage(false)
    expect send("jan", "RENAME MUN {longer}") == "OK"

    // A full disk isn't a lack of memory.
    set_disk_fault(:full)
    expect outcome("jan", "RENAME {longer} MUN") == "down"
  })
}
