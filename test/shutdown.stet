// Shuts the built broker down while a subscriber on a slow link is far behind.
import tasks
import ./broker { Client, arrival_of, connect, log_in, longest_ring }

// Each has a notice of 600 KB, so together they take far longer to read than a shutdown waits.
const arrival_count = 200

fn read_slowly_until_goodbye(edit fan: Client) {
  var previous = ""
  loop {
    line = fan.read_line() catch reason { panic("expected a goodbye, and got {reason}") }

    if line == "BYE shutdown" and previous == "END" { return fan.expect_close() }
    previous = line
    _ = tasks.sleep(1ms)
  }
}

fn main() {
  process = broker.start(memory: "256M")
  var loft = log_in("jan"), fan = connect()
  loft.publish_deepest_pedigree()
  for year in 2_000..2_000 + arrival_count {
    loft.request(arrival_of(longest_ring("COCK", 250), year))
  }

  fan.request("WATCH {longest_ring("HEN", 0)} 0 AFTER 0")
  fan.end_input()
  fan.expect_line("MATCH ")
  _ = tasks.all(() => read_slowly_until_goodbye(edit fan), () => broker.stop(process))
}
