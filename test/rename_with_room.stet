// 512 MB has room for the largest renames, even with full lofts and visitors who don't read.
import tasks
import ./broker
import ./large_family { Family, stall_visitors }

fn main() {
  process = broker.start(memory: "512M")

  // The rest of els's quota is for the pedigree that the visitors ask for.
  var families: List<Family> = [
    Family("jan", 49_999),
    Family("els", 49_499),
    Family("piet", 49_999),
  ]
  var visitors = stall_visitors()
  families[0].rename_five_times(may_lack_memory: false)
  tasks.each(edit families, (_, family) => family.rename(may_lack_memory: false))
  visitors.clear()
  broker.stop(process)
}
