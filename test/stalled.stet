// Strangers ask for the longest notices that there are, and don't read them. Together they ask for
// more than the broker's memory.
import tasks
import ./broker { Client, arrival_of, connect, log_in }
import ./deepest

const stranger_count = 120
const fan_count = 16

// Their notices are more than the system's buffers take for one socket.
const arrival_count = 20

// A stranger either gets his watch, or is told that there's no room.
fn stall() -> Client {
  var stranger = connect()
  stranger.connection.send("{deepest.catch_up_request}\n")
  reply = stranger.connection.read_line(100).utf8_lossy()
  if reply != "OK watch=1 after=0" and reply != "BYE full" { panic("a stranger got {reply}") }
  stranger
}

fn main() {
  process = broker.start(memory: "64M")
  var loft = log_in("jan")

  // Half of the fans are lofts, since visitors alone can't fill the broker.
  var fans =
    List.filled_by(fan_count, number => if number % 2 == 0 { connect() } else { log_in("els") })
  deepest.publish(edit loft, arrival_count)
  for edit fan in fans { fan.request("WATCH OTHER 0") }

  strangers = List.filled_by(stranger_count, _ => stall())

  // Watches take turns, so the strangers have all stalled before the fans have caught up.
  tasks.each(edit fans, (_, fan) => {
    fan.request(deepest.catch_up_request)
    for number in 1..=arrival_count { deepest.expect_notice(edit fan, number) }
  })

  loft.request(arrival_of(deepest.youngest))
  for edit fan in fans { deepest.expect_notice(edit fan, arrival_count + 1) }

  for stranger in take strangers { Net.close(take stranger.socket) }
  broker.stop(process)
}
