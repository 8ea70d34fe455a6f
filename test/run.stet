// Runs the built broker at its largest sizes, on real sockets and with a limit on its memory. Each
// step has a broker to itself, and publishes all that it needs.
import file_details
import io
import ./broker { Client, arrival_of, connect, log_in, send_all, with_fresh_broker }
import ./deepest

// ## The largest pedigrees

const widest_founder = "T99999"

// Els spends her whole quota on T1's ancestors.
fn publish_widest() {
  send_all("els", 50_000, connections: 100, index => {
    number = index + 1
    ["BIRD T{number} T{2 * number} T{2 * number + 1}"]
  })
}

// Arrival 1 is of jan's bird with the deepest pedigree, and arrival 2 of els's with the widest.
fn publish_deepest_and_widest() {
  var jan = log_in("jan"), els = log_in("els")
  deepest.publish(edit jan, arrivals: 1)
  publish_widest()
  els.request(arrival_of("T1"))
}

fn follow_deepest_and_widest() -> List<Client> {
  var fans = List.filled_by(16, _ => connect())
  for edit fan in fans {
    for founder in [deepest.first_hen, widest_founder] {
      fan.request("FOLLOW {founder} 0 AFTER 0")
      _ = fan.read_notice("MATCH")
    }
  }

  fans
}

fn expect_deepest_and_widest_updated(edit fans: List<Client>) {
  for edit fan in fans {
    updated = List.filled_by(2, _ => fan.read_notice("UPDATE"))
    if updated.sorted() != ["1", "2"] { panic("the updates were for {updated}") }
  }
}

// ## The steps

fn try_deepest_pedigree() {
  var loft = log_in("jan"), fan = connect()
  deepest.publish(edit loft, arrivals: 0)
  loft.request("BIRD CHICK {deepest.youngest} -", "ERR too_deep")

  fan.request("WATCH {deepest.first_hen} 1/2")
  loft.request(arrival_of(deepest.youngest))
  deepest.expect_notice(edit fan, 1)
}

// Many subscribers trace it at once.
fn try_widest_pedigree() {
  publish_widest()

  var fans = List.filled_by(100, number => if number < 96 { connect() } else { log_in("piet") })
  var loft = log_in("els")
  for edit fan in fans { fan.request("WATCH {widest_founder} 0") }
  loft.request("BIRD EXTRA - -", "ERR over_quota")
  loft.request(arrival_of("T1"))
  for edit fan in fans {
    for part in ["share=1/65536 paths=1", "PATH 1/65536 T1 dam T3 ", "END"] {
      fan.expect_line(part)
    }
  }
}

// Each correction changes the longest notice, or has the widest pedigree traced in two versions.
fn try_correcting_followed_pedigrees() {
  publish_deepest_and_widest()

  var fans = follow_deepest_and_widest(), jan = log_in("jan"), els = log_in("els")
  jan.request("BIRD {deepest.ring("COCK", 1)} - -")
  els.request("BIRD T1 T3 T2")
  expect_deepest_and_widest_updated(edit fans)
}

// After a rename, an earlier version's rings with no pedigree are looked up on disk, and the widest
// pedigree has 50,000 of those.
fn try_renaming_followed_pedigrees() {
  publish_deepest_and_widest()

  var fans = follow_deepest_and_widest(), jan = log_in("jan"), els = log_in("els")
  jan.request("RENAME {deepest.youngest} {deepest.first_hen}", "ERR own_ancestor")
  jan.request("RENAME {deepest.ring("HEN", 1)} DAUGHTER")
  els.request("RENAME T3 THIRD")
  expect_deepest_and_widest_updated(edit fans)
}

fn try_assigning_at_quota() {
  publish_widest()

  var jan = log_in("jan"), els = log_in("els"), keeper = log_in("piet")
  jan.request("BIRD SOLD - WRONG")
  keeper.request("ASSIGN SOLD els", "ERR over_quota")
  for request in ["ASSIGN T1 els", "ASSIGN T1 jan", "ASSIGN SOLD els"] { keeper.request(request) }
  els.request("BIRD NEW - -", "ERR over_quota")
}

// A subscriber asks for many batches of arrivals, and closes his sending side at once. His other
// watch is up to date.
fn try_long_catch_up() {
  publish_deepest_and_widest()  // His catch-up has to pass over these two arrivals.
  send_all("jan", 5_000, connections: 100, index => [arrival_of("VETERAN", 2_000 + index)])

  var fan = connect()
  fan.request("WATCH VETERAN 1")
  fan.request("WATCH VETERAN 1 AFTER 0")
  fan.end_input()
  for number in 3..=5_002 {
    for part in [" watch=2 arrival={number} ", "PATH 1/1 VETERAN", "END"] { fan.expect_line(part) }
  }

  fan.expect_close()
}

fn expect_private(path: Path) {
  details = file_details.metadata(path, follow: false) else panic("{path} is missing")
  if details.mode & 0o077 != 0 { panic("other users have access to {path}") }
}

// Whatever a step saves, the machine's other users mustn't be able to open it.
fn run_step<E>(folder: Path, step: fn() fails E) {
  with_fresh_broker(folder, step)
  expect_private(folder)
  for entry in io.walk(folder, enter: _ => true) { expect_private(entry.path) }
}

fn main() {
  run_step("deepest", try_deepest_pedigree)
  run_step("widest", try_widest_pedigree)
  run_step("correcting", try_correcting_followed_pedigrees)
  run_step("renaming", try_renaming_followed_pedigrees)
  run_step("assigning", try_assigning_at_quota)
  run_step("catching_up", try_long_catch_up)
}
