import tasks
import ./families
import ./flight { Flight }
import ./follow { Follower }
import ./names { Name, Ring }
import ./studbook { Parents, Studbook }
import ./talk

// Records `count` arrivals of the bird, a day apart.
fn fly(edit state: State, bird: Ring, count: Int) {
  for day in 0..count {
    released = Moment.epoch() + 24h * day
    flight = Flight { released, arrived: released + 100m, metres: 120_000 }
    _ = state.arrivals.record(Arrival { loft: "jan", bird, race: "Noyon", flight })
  }
}

fn watch_of(ancestor: Ring) -> Watch {
  minimum = Minimum.parse("0") else panic("0 is a minimum")
  Watch { id: 1, bloodline: :ancestor(ancestor), minimum }
}

test "a notice lists 64 paths, and adds up the rest" {
  var state = State { studbook: families.inbred_book(9) }
  fly(edit state, "COCK-9", 1)

  batch = watch_of("HEN-0").next_batch(state, after: 0)
  lines = batch.text.lines()
  expect lines[0].ends_with(" share=1/2 paths=256")
  expect lines[1..65].all(line => line.starts_with("PATH 1/512 COCK-9 "))
  expect lines[65..] == ["MORE 3/8 paths=192", "END"]
}

// COCK-1's notices are short, so its batches end by their count. COCK-7's end by their size.
test "no arrival is skipped or repeated between batches" {
  (bird, count) = each(("COCK-1", 600), ("COCK-7", 30))
  var state = State { studbook: families.inbred_book(7) }
  fly(edit state, bird, count)

  watch = watch_of("HEN-0")
  var after = 0, heard = List<Text>(), batches = 0
  while after < count {
    batch = watch.next_batch(state, after)
    for word in batch.text.words() {
      if word.starts_with("arrival=") { heard.push(word) }
    }

    after = batch.through
    batches += 1
  }

  expect batches > 1
  expect heard == List.filled_by(count, i => "arrival={i + 1}")
}

// Publishes the ancestors of `family`-1, with none of them in two places.
fn publish_tree(edit book: Studbook, family: Name, pedigrees: Int) {
  for number in 1..=pedigrees {
    parents = Parents { sire: "{family}-{2 * number}", dam: "{family}-{2 * number + 1}" }
    book.publish(family, "{family}-{number}", parents)
  }
}

// Each arrival takes little memory by itself. Either all the ancestors or all the notices together
// would take more than a batch is given here.
test "a batch's memory doesn't grow with the number of arrivals that a watch is behind" {
  set_time_limit(120s)
  (family_count, pedigrees, inbred_arrivals) = each((256, 400, 0), (10, 10_000, 0), (0, 0, 150))
  var state = State { studbook: families.inbred_book(250) }
  fly(edit state, "COCK-250", inbred_arrivals)
  for family in 0..family_count {
    publish_tree(edit state.studbook, "F{family}", pedigrees)
    fly(edit state, "F{family}-1", 1)
  }

  limits = tasks.Limits { memory: 20 << 20 }
  watch = watch_of("HEN-0")
  var after = 0
  while after < state.arrivals.latest {
    through = tasks.isolated(limits: limits, () => watch.next_batch(state, after).through)
    expect through > after
    after = through
  }
}

fn longest_ring(sex: Str, generation: Int) -> Ring { families.inbred_ring(sex, generation, 32) }

// By hand, 100 of the longest watches and a connection's buffers measure about 150 KB.
const room_beside_batch = 256 << 10

type Generations = List<Generation> where it.size <= 3
type Generation = Int where 0 <= it <= 250

// The longest notice comes last, when the others may have nearly filled the batch.
test "any batch fits in the memory that's allowed for a connection" (earlier: Generations) {
  var state = State { studbook: families.inbred_book(250, ring_size: 32) }
  for generation in earlier { fly(edit state, longest_ring("HEN", generation), 1) }
  fly(edit state, longest_ring("COCK", 250), 1)

  batch = watch_of(longest_ring("HEN", 0)).next_batch(state, after: 0)
  expect batch.text.size + room_beside_batch <= talk.options.memory_per_connection

  // Swapping the oldest birds' parents gives a follower an update of each of those notices.
  var follower = Follower(watch_of(longest_ring("HEN", 0)), 0, state.version())
  while follower.told != state.version() { _ = follower.next_batch(state) }
  swapped = Parents { sire: longest_ring("HEN", 0), dam: longest_ring("COCK", 0) }
  for sex in ["COCK", "HEN"] { state.studbook.publish("jan", longest_ring(sex, 1), swapped) }
  expect follower.next_batch(state).size + room_beside_batch <= talk.options.memory_per_connection
}
