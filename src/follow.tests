import ./families { Bird, Mating }
import ./fancier_list { FancierList }
import ./share { Minimum }
import ./writes { Write }

// The list that a new WATCH from the same start would give.
fn watched_list(watch: Watch, start: Size, state: State) -> FancierList {
  var list = FancierList {}, after = start
  while after < state.arrivals.latest {
    batch = watch.next_batch(state, after)
    list.read(batch.text)
    after = batch.through
  }

  list
}

data Fancier { follower: Follower, list: FancierList = FancierList {} }

// Batches are small, so that writes fall in the middle of a pass.
fn Fancier.read_batch(edit self, state: State) { @list.read(@follower.next_batch(state, limit: 2)) }

fn Fancier.expect_true_list(edit self, state: State) {
  while @follower.told != state.version() { @read_batch(state) }
  expect @list == watched_list(@follower.watch, @follower.start, state)
}

// With an inbred family that has flown, most writes change a notice.
fn flown_family() -> State {
  var state = State {}
  for mating in families.overlapping_generations() { Write.breed(mating).apply(edit state) }
  for bird in Bird.all.reversed() { Write.arrive(bird, 1).apply(edit state) }
  state
}

type Step =
  | write(Write)
  | breed(Mating)
  | rename(Bird)
  | read_batch
  | give_up_search
  | forget
  | catch_up

type Eighths = Int where 0 <= it <= 4
type After = Int where 0 <= it <= 7

test "wherever writes fall among his batches, a follower's list ends up as a new watch's" (
  first: Bird,
  second: Bird,
  eighths: Eighths,
  after: After,
  steps: List<Step>,
) {
  var state = flown_family()
  minimum = Minimum.parse("{eighths}/8") else panic("that's a minimum")
  watch = Watch { id: 1, bloodline: :pair(first.ring(), second.ring()), minimum }
  var fancier = Fancier { follower: Follower(watch, after, state.version()) }
  for step in steps {
    match step {
      :write(write) => write.apply(edit state)
      :breed(mating) => Write.breed(mating).apply(edit state)
      :rename(bird) => {
        // It takes the first ring that it can, which is often one that another bird has left.
        for other in Bird.all.reversed() { Write.rename(bird, other).apply(edit state) }
      }
      :forget => state.forget_some_before(fancier.follower.told)
      :read_batch => fancier.read_batch(state)
      :give_up_search => fancier.follower.search_budget = 0
      :catch_up => fancier.expect_true_list(state)
    }
  }

  fancier.expect_true_list(state)
}
