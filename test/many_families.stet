// Catches up on the arrivals of many unrelated families, whose pedigrees the broker has room for.
// It has no room to trace them all at once.
import ./broker { arrival_of, connect, log_in, send_all }

const families_per_loft = 5
const pedigrees_per_family = 10_000

// Publishes the ancestors of `family`-1, and its arrival. One of the oldest is HEN's daughter.
fn publish_family(loft_name: Str, family: Str) {
  send_all(loft_name, pedigrees_per_family - 1, connections: 20, index => {
    number = index + 1
    ["BIRD {family}-{number} {family}-{2 * number} {family}-{2 * number + 1}"]
  })

  var loft = log_in(loft_name)
  loft.request("BIRD {family}-{pedigrees_per_family} - HEN")
  loft.request(arrival_of("{family}-1"))
}

fn main() {
  process = broker.start(memory: "64M")
  for loft in broker.loft_names {
    for family in 0..families_per_loft { publish_family(loft, "{loft}-{family}") }
  }

  var fan = connect()
  fan.request("WATCH HEN 0 AFTER 0")
  for number in 1..=broker.loft_names.size * families_per_loft {
    for part in [" arrival={number} ", "PATH 1/16384 ", "END"] { fan.expect_line(part) }
  }

  // A follower traces each family in two versions.
  count = broker.loft_names.size * families_per_loft
  fan.request("FOLLOW HEN 0 AFTER 0")
  for _ in 0..count { _ = fan.read_notice("MATCH") }
  for loft in broker.loft_names {
    send_all(loft, families_per_loft, family => [
      "BIRD {loft}-{family}-1 {loft}-{family}-3 {loft}-{family}-2",
    ])
  }

  for _ in 0..count { _ = fan.read_notice("UPDATE") }
  broker.stop(process)
}
