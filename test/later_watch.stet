// A fan's last watch hears of a new arrival while his 99 others are catching up on a whole season.
import ./broker { connect, log_in }

fn main() {
  process = broker.start(memory: "256M")
  broker.publish_club()

  var fan = connect(), jan = log_in("jan")
  fan.connection.send("WATCH NOBODY 0 AFTER 0\n".repeat(99) + "WATCH KID 1\n")
  for id in 1..=100 { fan.expect_line("OK watch={id} ") }

  published = Clock.monotonic()
  jan.request("ARRIVAL KID {broker.the_flight}")
  fan.expect_line("MATCH watch=100 arrival=20002 ")
  if Clock.monotonic() - published > 5s { panic("the notice waited for the other watches") }

  Net.close(take fan.socket)
  broker.stop(process)
}
