import ./families { Bird, Mating }
import ./writes { Write }

fn dam_of(chick: Bird, dam: Bird?) -> Write { :breed(Mating { chick, sire: none, dam }) }

// A's line runs through B to C, and D's through E to F. They arrive in that order, and then G.
fn two_families() -> State {
  var state = State {}
  for write in [dam_of(:b, :a), dam_of(:c, :b), dam_of(:e, :d), dam_of(:f, :e)] {
    write.apply(edit state)
  }

  for bird in Bird.all { Write.arrive(bird, 1).apply(edit state) }
  state
}

fn search_of_a(state: State, earlier: Version, later: Version, steps: Int = 100) -> List<Int> {
  bloodline = Bloodline.ancestor("A")
  var search = Search { state, bloodline, earlier, later, steps_left: steps }
  search.arrivals(0, 10)
}

test "a search finds only the mended arrivals, and those below a changed bird of the bloodline" {
  cases: List<(Write, List<Int>)> = [
    (:withdraw(3), [3]),
    (dam_of(:b, none), [2, 3]),
    (dam_of(:e, :a), [5, 6]),
    (dam_of(:e, :g), []),
    (dam_of(:a, :g), []),
  ]
  for (write, expected) in cases {
    var state = two_families()
    earlier = state.version()
    write.apply(edit state)
    expect search_of_a(state, earlier, state.version()) == expected
    expect search_of_a(state, earlier, state.version(), steps: 0) fails OutOfSteps {}
  }
}

test "a search finds a bird that has left the family since the later version" {
  var state = two_families()
  earlier = state.version()
  dam_of(:b, none).apply(edit state)
  later = state.version()
  dam_of(:c, :g).apply(edit state)
  expect search_of_a(state, earlier, later) == [2, 3]
}
