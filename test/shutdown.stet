// Shuts the built broker down while a subscriber on a slow link is far behind.
import tasks
import ./broker { Client, connect, log_in }
import ./deepest

// Each has a notice of 600 KB, so together they take far longer to read than a shutdown waits.
const arrival_count = 200

fn read_slowly_until_goodbye(edit fan: Client) {
  var previous = ""
  loop {
    line = fan.read_line() catch reason { panic("expected a goodbye, and got {reason}") }

    if line == "BYE shutdown" and previous == "END" { return fan.expect_close() }
    previous = line
    _ = tasks.sleep(1ms)
  }
}

fn main() {
  process = broker.start(memory: "256M")
  var loft = log_in("jan"), fan = connect()
  deepest.publish(edit loft, arrival_count)

  fan.request(deepest.catch_up_request)
  fan.end_input()
  fan.expect_line("MATCH ")
  _ = tasks.all(() => read_slowly_until_goodbye(edit fan), () => broker.stop(process))
}
