// Runs the built broker at its largest sizes, on real sockets and with a limit on its memory.
import file_details
import io
import tasks
import ./broker { Client, arrival_of, connect, log_in }
import ./deepest

fn try_deepest_pedigree() {
  var loft = log_in("jan"), fan = connect()
  deepest.publish(edit loft, arrivals: 0)
  loft.request("BIRD CHICK {deepest.youngest} -", "ERR too_deep")

  fan.request("WATCH {deepest.first_hen} 1/2")
  loft.request(arrival_of(deepest.youngest))
  deepest.expect_notice(edit fan, 1)
}

// A loft spends its whole quota on one bird's ancestors, and many subscribers trace them at once.
fn try_widest_pedigree() {
  _ = tasks.map_index(100, worker => {
    var loft = log_in("els")
    for number in worker + 1..=50_000 by 100 {
      loft.request("BIRD T{number} T{2 * number} T{2 * number + 1}")
    }
  })

  var fans = List.filled_by(100, number => if number < 96 { connect() } else { log_in("piet") })
  var loft = log_in("els")
  for edit fan in fans { fan.request("WATCH T99999 0") }
  loft.request("BIRD EXTRA - -", "ERR over_quota")
  loft.request(arrival_of("T1"))
  for edit fan in fans {
    for part in ["share=1/65536 paths=1", "PATH 1/65536 T1 dam T3 ", "END"] {
      fan.expect_line(part)
    }
  }
}

fn follow_both() -> List<Client> {
  var fans = List.filled_by(16, _ => connect())
  for edit fan in fans {
    for founder in [deepest.first_hen, "T99999"] {
      fan.request("FOLLOW {founder} 0 AFTER 0")
      _ = fan.read_notice("MATCH")
    }
  }

  fans
}

fn expect_both_updated(edit fans: List<Client>) {
  for edit fan in fans {
    updated = List.filled_by(2, _ => fan.read_notice("UPDATE"))
    if updated.sorted() != ["1", "2"] { panic("the updates were for {updated}") }
  }
}

// Each correction changes the longest notice, or has the widest pedigree traced in two versions.
fn try_following_both() {
  var fans = follow_both(), jan = log_in("jan"), els = log_in("els")
  jan.request("BIRD {deepest.ring("COCK", 1)} - -")
  els.request("BIRD T1 T3 T2")
  expect_both_updated(edit fans)
}

// The same two are renamed. After that, an earlier version's rings with no pedigree are looked up
// on disk, and the widest has 50,000 of those.
fn try_renaming_both() {
  var fans = follow_both(), jan = log_in("jan"), els = log_in("els")
  jan.request("RENAME {deepest.youngest} {deepest.first_hen}", "ERR own_ancestor")
  jan.request("RENAME {deepest.ring("HEN", 1)} DAUGHTER")
  els.request("RENAME T3 THIRD")
  expect_both_updated(edit fans)
}

// Els has used up her quota on the widest pedigree.
fn try_assigning_at_quota() {
  var jan = log_in("jan"), els = log_in("els"), keeper = log_in("piet")
  jan.request("BIRD SOLD - WRONG")
  keeper.request("ASSIGN SOLD els", "ERR over_quota")
  for request in ["ASSIGN T1 els", "ASSIGN T1 jan", "ASSIGN SOLD els"] { keeper.request(request) }
  els.request("BIRD NEW - -", "ERR over_quota")
}

// A subscriber asks for many batches of arrivals, and closes his sending side at once. His other
// watch is up to date.
fn try_long_catch_up() {
  _ = tasks.map_index(100, worker => {
    var loft = log_in("jan")
    for year in 2_000 + worker..7_000 by 100 { loft.request(arrival_of("VETERAN", year)) }
  })

  var fan = connect()
  fan.request("WATCH VETERAN 1")
  fan.request("WATCH VETERAN 1 AFTER 0")
  fan.end_input()

  // The two arrivals before these are of other birds.
  for number in 3..=5_002 {
    for part in [" watch=2 arrival={number} ", "PATH 1/1 VETERAN", "END"] { fan.expect_line(part) }
  }

  fan.expect_close()
}

fn expect_private(path: Path) {
  details = file_details.metadata(path, follow: false) else panic("{path} is missing")
  if details.mode & 0o077 != 0 { panic("other users have access to {path}") }
}

fn main() {
  process = broker.start(memory: "256M")
  try_deepest_pedigree()
  try_widest_pedigree()
  try_following_both()
  try_renaming_both()
  try_assigning_at_quota()
  try_long_catch_up()
  broker.stop(process)

  expect_private("data")
  for entry in io.walk("data", enter: _ => true) { expect_private(entry.path) }
}
