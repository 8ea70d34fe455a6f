// Reads the pedigrees and the arrivals, either as they stand or as they stood at an earlier
// version.
import ./arrivals { Arrival }
import ./names { Ring }
import ./state { State, Version }
import ./studbook { Parents }

pub data Edition { state: read State, version: Version? = none }

// Both are unknown if the bird had no pedigree.
pub fn Edition.parents(self, bird: Ring) -> Parents {
  claim result == @recorded_parents(bird)

  version = @version else return @state.studbook.parents(bird)
  @state.studbook.parents_at(bird, version.pedigree_changes)
}

pub fn Edition.latest_arrival(self) -> Size { @version?.arrivals else @state.arrivals.latest }

pub fn Edition.arrival(self, number: Int) -> Arrival {
  claim result == @numbered(number)

  version = @version else return @state.arrivals.at(number)
  @state.arrivals.as_of(number, version.arrival_changes)
}

// ## The terms of the claims

pub spec fn Edition.recorded_parents(self, bird: Ring) -> Parents {
  version = @version else return @state.studbook.recorded_parents(bird)
  @state.studbook.recorded_parents_at(bird, version.pedigree_changes)
}

pub spec fn Edition.numbered(self, number: Int) -> Arrival? {
  version = @version else return @state.arrivals.numbered(number)
  @state.arrivals.numbered_at(number, version.arrival_changes)
}
