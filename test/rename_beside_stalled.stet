// Visitors who don't read leave 256 MB with little room for the largest rename.
import ./broker
import ./large_family { Family, stall_visitors }

fn main() {
  process = broker.start(memory: "256M")
  var family = Family("jan", young: 9_999), visitors = stall_visitors()
  family.rename_five_times(may_lack_memory: false)

  family.grow_to(49_999)
  family.rename_five_times(may_lack_memory: true)
  visitors.clear()
  broker.stop(process)
}
