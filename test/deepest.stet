// The deepest pedigree that there can be. Brother is mated to sister for 250 generations, which
// makes 2^249 paths to the first hen. With the longest rings, each notice has over 600 KB.
import ./broker { Client, arrival_of }

pub fn ring(sex: Str, generation: Int) -> Text { "{sex}-{generation}".pad_end(32, 'X') }

pub const first_hen = ring("HEN", 0)
pub const youngest = ring("COCK", 250)

pub const catch_up_request = "WATCH {first_hen} 0 AFTER 0"

// Publishes the pedigree, and that many arrivals of the youngest, one a year from 2000 on.
pub fn publish(edit loft: Client, arrivals: Int) {
  for generation in 1..=250 {
    parents = "{ring("COCK", generation - 1)} {ring("HEN", generation - 1)}"
    for sex in ["COCK", "HEN"] { loft.request("BIRD {ring(sex, generation)} {parents}") }
  }

  for year in 2_000..2_000 + arrivals { loft.request(arrival_of(youngest, year)) }
}

const path_count = "904625697166532776746648320380374280103671755200316906558262375061821325312"

// Expects the notice that a watch of the first hen gets for that arrival of the youngest.
pub fn expect_notice(edit fan: Client, number: Int) {
  line = fan.read_line()
  if not line.contains(" arrival={number} ")
      or not line.ends_with(" share=1/2 paths={path_count}") {
    panic("expected arrival {number} with all its paths, and got {line}")
  }

  for _ in 0..64 { fan.expect_line("PATH ") }
  for part in ["MORE ", "END"] { fan.expect_line(part) }
}
