// A loft at its quota renames birds with many young, and the broker is killed after each rename.
import exec
import ./broker { arrival_of, connect, log_in, longest_ring, send_all }

const memory: Setting = "256M"

fn restart(process: exec.Child) -> exec.Child {
  if exec.stop(process, :kill, 10s) is not :killed(_) { panic("the broker wasn't killed") }
  broker.start(memory)
}

fn rename_large_family() {
  var jan = log_in("jan")
  jan.request("BIRD MUN - HEN")
  send_all("jan", 49_999, i => ["BIRD J{i + 1} - {if i < 2_500 { "MUN" } else { "-" }}"])

  sent = Clock.monotonic()
  jan.request("RENAME MUN MUM")
  if Clock.monotonic() - sent > 10s { panic("the rename took over ten seconds") }
}

fn expect_large_family() {
  var jan = log_in("jan"), els = log_in("els")
  jan.request("PEDIGREE MUM", "OK sire=- dam=HEN loft=jan")
  for number in 1..=2_500 {
    jan.request("PEDIGREE J{number}", "OK sire=- dam=MUM loft=jan")
  }

  jan.request("PEDIGREE MUN", "ERR no_pedigree")
  jan.request("BIRD MUN - -", "ERR over_quota")
  els.request("BIRD MUN - -")
}

const cock = longest_ring("COCK", 0)
const mistyped_hen = longest_ring("HEM", 0)
const hen = longest_ring("HEN", 0)

// All the rest of the loft's pedigrees are the hen's young, and a fan follows her dam.
fn rename_largest_family() {
  var piet = log_in("piet")
  piet.request("BIRD {mistyped_hen} - GRANDDAM")
  send_all("piet", 49_999, i => ["BIRD {longest_ring("KID", i)} {cock} {mistyped_hen}"])
  piet.request(arrival_of(longest_ring("KID", 0)))

  var fan = connect()
  fan.request("FOLLOW GRANDDAM 0 AFTER 0")
  _ = fan.read_notice("MATCH")
  piet.request("RENAME {mistyped_hen} {hen}")
  for part in ["UPDATE", "dam {hen} dam GRANDDAM", "END"] { fan.expect_line(part) }
}

fn expect_largest_family() {
  var fan = connect()
  for i in 0..49_999 {
    fan.request("PEDIGREE {longest_ring("KID", i)}", "OK sire={cock} dam={hen} loft=piet")
  }
}

fn main() {
  var process = broker.start(memory)
  rename_large_family()
  process = restart(process)
  expect_large_family()

  rename_largest_family()
  process = restart(process)
  expect_largest_family()
  broker.stop(process)
}
