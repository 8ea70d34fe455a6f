// Three lofts fill their quotas, which leaves 256 MB with little room for the largest rename.
import tasks
import ./broker
import ./large_family { Family }

fn main() {
  process = broker.start(memory: "256M")
  var families = broker.loft_names.map(loft => Family(loft, young: 9_999))
  families[0].rename_five_times(may_lack_memory: false)

  for edit family in families { family.grow_to(49_999) }
  families[0].rename_five_times(may_lack_memory: true)
  tasks.each(edit families, (_, family) => family.rename(may_lack_memory: true))
  broker.stop(process)
}
