import sim
import tasks

test "a connection that panics gives up its place" with Visitors = Places(2) {
  sim.allow_panics(1)
  tasks.isolated(() => {
    place = Visitors.take_place()
    expect place is not none and Visitors.take_place() is none
    panic("a bug in one connection")
  }) catch _ {}

  expect Visitors.take_place() is not none
}
