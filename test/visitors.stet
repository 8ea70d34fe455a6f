// Crowds the built broker with visitors. At 256 MB it has 128 connections, and they may hold 96.
import ./broker { Client, connect, log_in }

fn watch_hen() -> Client {
  var visitor = connect()
  visitor.request("WATCH HEN 0", "OK watch=1 after=0")
  visitor
}

fn expect_no_place() {
  var visitor = connect()
  visitor.request("WATCH HEN 0", "BYE full")
  visitor.expect_close()
}

fn try_race_day() {
  var visitors = List.filled_by(96, _ => watch_hen())
  for _ in 96..200 { expect_no_place() }

  var jan = log_in("jan")
  jan.request("BIRD KID - HEN")
  jan.request("ARRIVAL KID Bourges 2026-05-30T07:00:00+02:00 2026-05-30T13:10:30+02:00 480250")
  for edit visitor in visitors {
    for part in ["speed=1296.221 share=1/2", "PATH 1/2 KID dam HEN", "END"] {
      visitor.expect_line(part)
    }

    visitor.request("UNWATCH 1")  // A second notice would come before this reply.
  }
}

fn main() {
  process = broker.start(memory: "256M")
  try_race_day()
  broker.stop(process)
}
