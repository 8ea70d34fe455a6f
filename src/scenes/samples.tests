// The flights and the family that many scenes use.
import server/scenarios { write_bytes_until }
import ./clients { expect_ok }

// The words of an ARRIVAL after its ring. A 0 on the end makes a mistyped distance.
pub const the_flight = "Bourges 2026-05-30T07:00:00+02:00 2026-05-30T13:10:30+02:00 480250"

// The words of a CORRECT after its number, which make an arrival that flight.
pub const the_fix = "Bourges 2026-05-30T13:10:30+02:00 480250"

// Watch 1's notice of arrival 1, which is KID's with the flight.
pub fn kid_notice(kind: Str, share: Str, paths: [Str]) -> Text {
  "{kind} watch=1 arrival=1 bird=KID loft=jan race=Bourges arrived=2026-05-30T11:10:30.000Z"
    + " metres=480250 speed=1296.221 share={share} paths={paths.size}\n"
    + paths.map(path => "PATH {path}\n").join("")
    + "END"
}

// A flight of 100 minutes.
pub fn arrival_of(bird: Str, metres: Int = 120_000) -> Text {
  "ARRIVAL {bird} Quievrain 2026-05-03T08:00:00+02:00 2026-05-03T09:40:00+02:00 {metres}"
}

// Publishes arrivals of the bird, a year apart, without waiting for each reply.
pub fn fly(loft: Str, bird: Str, count: Int) {
  requests = List.filled_by(count, i => arrival_of(bird).replace("2026", "{1_000 + i}") + "\n")
  replies = write_bytes_until(loft, requests.join(""), 60s, so_far => {
    so_far.bytes().count(byte => byte == '\n') == count
  })

  expect replies.bytes().utf8_lossy().count("OK arrival=") == count
}

// A child of COCK-7 and HEN-7 has 128 paths to HEN-0, so its notice is long.
pub fn publish_inbred_family() {
  for generation in 1..=7 {
    parents = "COCK-{generation - 1} HEN-{generation - 1}"
    expect_ok("jan", ["BIRD COCK-{generation} {parents}", "BIRD HEN-{generation} {parents}"])
  }
}
