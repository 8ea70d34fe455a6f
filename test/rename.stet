// A loft at its quota renames birds with many young, and the broker is killed after each rename.
import exec
import ./broker { arrival_of, connect, log_in, send_all }
import ./large_family { Family, granddam }

const memory: Setting = "256M"

fn kill_and_restart(process: exec.Child) -> exec.Child {
  if exec.stop(process, :kill, 10s) is not :killed(_) { panic("the broker wasn't killed") }
  broker.start(memory)
}

// Jan fills his quota, and 2,500 of his birds are MUN's young.
fn rename_at_quota() {
  var jan = log_in("jan")
  jan.request("BIRD MUN - HEN")
  send_all("jan", 49_999, i => ["BIRD J{i + 1} - {if i < 2_500 { "MUN" } else { "-" }}"])

  sent = Clock.monotonic()
  jan.request("RENAME MUN MUM")
  if Clock.monotonic() - sent > 10s { panic("the rename took over ten seconds") }
}

fn expect_renamed_at_quota() {
  var jan = log_in("jan"), els = log_in("els")
  jan.request("PEDIGREE MUM", "OK sire=- dam=HEN loft=jan")
  for number in 1..=2_500 {
    jan.request("PEDIGREE J{number}", "OK sire=- dam=MUM loft=jan")
  }

  jan.request("PEDIGREE MUN", "ERR no_pedigree")
  jan.request("BIRD MUN - -", "ERR over_quota")
  els.request("BIRD MUN - -")
}

fn rename_while_followed(edit family: Family) {
  var piet = log_in("piet"), fan = connect()
  piet.request(arrival_of(family.child(0)))
  fan.request("FOLLOW {granddam} 0 AFTER 0")
  _ = fan.read_notice("MATCH")

  family.send_rename(may_lack_memory: false)
  for part in ["UPDATE", "dam {family.hen} dam {granddam}", "END"] { fan.expect_line(part) }
}

fn main() {
  var process = broker.start(memory)
  rename_at_quota()
  process = kill_and_restart(process)
  expect_renamed_at_quota()

  // The largest rename has to fit in memory beside that one full loft.
  var largest = Family("piet", young: 49_999)
  rename_while_followed(edit largest)
  process = kill_and_restart(process)
  largest.reconnect()
  largest.expect_pedigrees()
  broker.stop(process)
}
