import ./families { Bird }
import ./writes { Write }

test "an edition reads as the state did at its version" (writes: List<Write>) {
  var state = State {}, copies: List<State> = [State {}]
  for write in writes {
    write.apply(edit state)
    copies.push(copy state)
  }

  for earlier in copies {
    edition = Edition { state, version: earlier.version() }
    for bird in Bird.all {
      expect edition.parents(bird.ring()) == earlier.studbook.parents(bird.ring())
    }

    for number in 1..=earlier.arrivals.latest {
      expect edition.arrival(number) == earlier.arrivals.at(number)
    }
  }
}

test "a write that's repeated at once makes no new version" (writes: List<Write>) {
  var state = State {}
  for write in writes {
    write.apply(edit state)
    version = state.version()
    write.apply(edit state)
    expect state.version() == version
  }
}
