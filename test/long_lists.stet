// Strangers follow far more arrivals than the broker's memory could list, and stop reading. Then a
// loft changes every one of those notices, over and over.
import ./broker { Client, arrival_of, connect, log_in, send_all }

const stranger_count = 10
const arrival_count = 20_000
const change_count = 5_000

fn stall() -> Client {
  var stranger = connect()
  for _ in 0..100 { stranger.request("FOLLOW HEN+COCK 0") }
  stranger
}

fn main() {
  process = broker.start(memory: "64M")
  var loft = log_in("jan"), fan = connect()
  loft.request("BIRD KID - HEN")
  strangers = List.filled_by(stranger_count, _ => stall())
  send_all("jan", arrival_count / 20, bird => {
    ["BIRD B{bird} KID -"] + List.filled_by(20, year => arrival_of("B{bird}", 2_000 + year))
  })

  fan.request("FOLLOW HEN 0 AFTER 0")
  for _ in 0..arrival_count { _ = fan.read_notice("MATCH") }

  // None of the later changes brings the hen back, so the fan hears of just the first.
  loft.request("BIRD KID - -")
  for change in 0..change_count {
    loft.request(if change % 2 == 0 { "BIRD KID COCK -" } else { "BIRD KID - -" })
  }

  fan.end_input()
  for _ in 0..arrival_count { _ = fan.read_notice("DROP") }
  fan.expect_close()

  for stranger in take strangers { Net.close(take stranger.socket) }
  broker.stop(process)
}
