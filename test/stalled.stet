// Strangers ask for the longest notices that there are, and don't read them. Together they ask for
// more than the broker's memory.
import tasks
import ./broker { Client, arrival_of, connect, log_in, longest_ring }

const stranger_count = 120
const fan_count = 16

// Their notices are more than the system's buffers take for one socket.
const arrival_count = 20

fn catch_up_request() -> Text { "WATCH {longest_ring("HEN", 0)} 0 AFTER 0" }

// A stranger either gets his watch, or is told that there's no room.
fn stall() -> Client {
  var stranger = connect()
  stranger.connection.send("{catch_up_request()}\n")
  reply = stranger.connection.read_line(100).utf8_lossy()
  if reply != "OK watch=1 after=0" and reply != "BYE full" { panic("a stranger got {reply}") }
  stranger
}

fn expect_notice(edit fan: Client, number: Int) {
  fan.expect_line(" arrival={number} ")
  for _ in 0..64 { fan.expect_line("PATH ") }
  for part in ["MORE ", "END"] { fan.expect_line(part) }
}

fn main() {
  process = broker.start(memory: "64M")
  youngest = longest_ring("COCK", 250)
  var loft = log_in("jan")

  // Half of the fans are lofts, since visitors alone can't fill the broker.
  var fans =
    List.filled_by(fan_count, number => if number % 2 == 0 { connect() } else { log_in("els") })
  loft.publish_deepest_pedigree()
  for year in 2_000..2_000 + arrival_count { loft.request(arrival_of(youngest, year)) }
  for edit fan in fans { fan.request("WATCH OTHER 0") }

  strangers = List.filled_by(stranger_count, _ => stall())

  // Watches take turns, so the strangers have all stalled before the fans have caught up.
  tasks.each(edit fans, (_, fan) => {
    fan.request(catch_up_request())
    for number in 1..=arrival_count { expect_notice(edit fan, number) }
  })

  loft.request(arrival_of(youngest))
  for edit fan in fans { expect_notice(edit fan, arrival_count + 1) }

  for stranger in take strangers { Net.close(take stranger.socket) }
  broker.stop(process)
}
