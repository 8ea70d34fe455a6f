// Crowds the built broker with visitors. At 256 MB it has 128 connections, and they may hold 96.
import tasks
import ./broker { Client, connect, log_in, with_fresh_broker }

fn watch_hen() -> Client {
  var visitor = connect()
  visitor.request("WATCH HEN 0", "OK watch=1 after=0")
  visitor
}

fn expect_no_place() {
  var visitor = connect()
  visitor.request("WATCH HEN 0", "BYE full")
  visitor.expect_close()
}

fn try_race_day() {
  var visitors = List.filled_by(96, _ => watch_hen())
  for _ in 96..200 { expect_no_place() }

  var jan = log_in("jan")
  jan.request("BIRD KID - HEN")
  jan.request("ARRIVAL KID {broker.the_flight}")
  for edit visitor in visitors {
    for part in ["speed=1296.221 share=1/2", "PATH 1/2 KID dam HEN", "END"] {
      visitor.expect_line(part)
    }

    visitor.request("UNWATCH 1")  // A second notice would come before this reply.
  }
}

fn try_giving_up_places() {
  var visitors = List.filled_by(96, _ => connect())
  for edit visitor in visitors { visitor.request("PEDIGREE HEN", "ERR no_pedigree") }
  expect_no_place()

  var els = log_in("els")
  els.request("WATCH HEN 0", "OK watch=1 after=0")

  visitors[0].request("LOGIN jan-0123456789abcdef", "OK loft=jan")
  Net.reset_on_close(visitors[95].socket)
  visitors.truncate(94)
  _ = tasks.sleep(1s)

  _newcomers = List.filled_by(3, _ => watch_hen())
  expect_no_place()
}

fn try_unfinished_lines() {
  var visitors = List.filled_by(96, _ => watch_hen())
  _strangers = List.filled_by(200, number => {
    stranger = connect()
    if number % 2 == 0 { _ = Net.write(stranger.socket, "WAT") }
    stranger
  })

  _ = tasks.sleep(6s)
  _jan = log_in("jan")
  for edit visitor in visitors { visitor.request("UNWATCH 1") }
}

fn main() {
  with_fresh_broker("race_day", try_race_day)
  with_fresh_broker("giving_up", try_giving_up_places)
  with_fresh_broker("unfinished", try_unfinished_lines)
}
