// Works out how much of a bloodline a bird has.
part proofs/descent

import big { Nat, power }
import ./edition { Edition }
import ./names { Ring }
import ./share { Share }
import ./studbook { Steps }

// What a subscriber watches.
pub type Bloodline = ancestor(Ring) | pair(Ring, Ring)

pub fn Bloodline.has_founder(self, bird: Ring) -> Bool {
  claim result == (self == :ancestor(bird) or (self is :pair(cock, hen) and [cock, hen].has(bird)))

  match self {
    :ancestor(ancestor) => bird == ancestor
    :pair(first, second) => bird == first or bird == second
  }
}

pub data Descent {
  share: Share,
  path_count: Nat,
  shortest_path: Size?,  // In steps from child to parent. It's none if there's no path.
}

fn Descent.unrelated() -> Descent {
  Descent { share: Share.nothing(), path_count: Nat.zero(), shortest_path: none }
}

fn Descent.of_founder() -> Descent {
  Descent { share: Share.whole(), path_count: Nat.from_u64(1), shortest_path: 0 }
}

fn Descent.of_child(sire: Descent, dam: Descent) -> Descent {
  shortest = match (sire.shortest_path, dam.shortest_path) {
    (some(by_sire), some(by_dam)) => some(min(by_sire, by_dam))
    (by_sire, by_dam) => by_sire else by_dam
  }

  Descent {
    share: Share.of_child(sire.share, dam.share),
    path_count: sire.path_count.add(dam.path_count),
    shortest_path: shortest.map(steps => Size(steps + 1)),
  }
}

// The birds that have been traced so far, for one edition and one bloodline. With it each ancestor
// is visited once, however many lines lead through it.
pub type Traced = Map<Ring, Descent>

// Adds up every line from `start` back to a founder. An unknown parent is a `start` of none.
pub fn trace_back(
  edition: Edition,
  bloodline: Bloodline,
  start: Ring?,
  edit traced: Traced,
) -> Descent {
  proved require is_traced_exactly(edition, bloodline, traced)
  claim is_traced_exactly(edition, bloodline, traced)
  claim is_exact_share(edition, bloodline, start, result.share)
  claim has_exact_paths(edition, bloodline, start, result)

  bird = start else return Descent.unrelated()
  if traced.get(bird) is some(known) { return known }

  // A line ends at the first founder, or one who descends from the other would count twice.
  descent = if bloodline.has_founder(bird) {
    Descent.of_founder()
  } else {
    parents = edition.parents(bird)

    // allow(may-not-terminate): a saved studbook has no loop, as state.stet proves.
    sire = trace_back(edition, bloodline, parents.sire, edit traced)
    dam = trace_back(edition, bloodline, parents.dam, edit traced)
    child = Descent.of_child(sire, dam)
    proof child_share_is_exact(edition, bloodline, bird, child.share, sire.share, dam.share)
    child
  }

  traced[bird] = descent
  descent
}

// ## The terms of the claims

// A pedigree that's written out in full has 2^`generation` places that many generations back. This
// counts those that are a founder's, or lie behind one. It follows each line separately, so an
// ancestor on both sides counts through both.
pub spec fn bloodline_places(
  edition: Edition,
  bloodline: Bloodline,
  start: Ring?,
  generation: Int,
) -> Int {
  decreases max(generation, 0)

  bird = start else return 0
  if bloodline.has_founder(bird) { return power(2, generation) }
  if generation <= 0 { return 0 }
  bloodline_places(edition, bloodline, edition.recorded_parents(bird).sire, generation - 1)
    + bloodline_places(edition, bloodline, edition.recorded_parents(bird).dam, generation - 1)
}

// `fraction` is the bloodline's part of the places, however much further back one looks.
pub spec fn is_exact_share(
  edition: Edition,
  bloodline: Bloodline,
  start: Ring?,
  fraction: Share,
) -> Bool {
  every back: Steps {
    if back.count >= fraction.halvings {
      fraction.places(back.count) == bloodline_places(edition, bloodline, start, back.count)
    }
  }
}

// How many paths of no more than `steps` steps lead from `start` to the first founder on their way.
pub spec fn paths_within(edition: Edition, bloodline: Bloodline, start: Ring?, steps: Int) -> Int {
  decreases max(steps + 1, 0)
  claim result >= 0

  bird = start else return 0
  if steps < 0 { return 0 }
  if bloodline.has_founder(bird) { return 1 }
  paths_within(edition, bloodline, edition.recorded_parents(bird).sire, steps - 1)
    + paths_within(edition, bloodline, edition.recorded_parents(bird).dam, steps - 1)
}

// `descent` has the number of paths, however much further back one looks, and the shortest's
// length.
pub spec fn has_exact_paths(
  edition: Edition,
  bloodline: Bloodline,
  start: Ring?,
  descent: Descent,
) -> Bool {
  (every back: Steps {
    if back.count >= descent.share.halvings {
      descent.path_count.value() == paths_within(edition, bloodline, start, back.count)
    }
  }) and is_shortest_path(edition, bloodline, start, descent.shortest_path)
}

pub spec fn is_shortest_path(
  edition: Edition,
  bloodline: Bloodline,
  start: Ring?,
  shortest: Size?,
) -> Bool {
  every back: Steps {
    (paths_within(edition, bloodline, start, back.count) > 0)
      == (shortest is some(steps) and steps <= back.count)
  }
}

pub spec fn is_traced_exactly(edition: Edition, bloodline: Bloodline, traced: Traced) -> Bool {
  every bird, descent in traced {
    is_exact_share(edition, bloodline, bird, descent.share)
      and has_exact_paths(edition, bloodline, bird, descent)
  }
}

// The places that the paths of up to `longest` steps fill. Each step halves a path's part.
spec fn places_of_paths(
  edition: Edition,
  bloodline: Bloodline,
  bird: Ring,
  generation: Int,
  longest: Int,
) -> Int {
  decreases max(longest + 1, 0)

  if longest < 0 { return 0 }
  count = paths_within(edition, bloodline, bird, longest)
    - paths_within(edition, bloodline, bird, longest - 1)
  count * power(2, generation - longest)
    + places_of_paths(edition, bloodline, bird, generation, longest - 1)
}

// The paths that are counted account for all of the share.
pub proof fn share_is_sum_of_paths(
  edition: Edition,
  bloodline: Bloodline,
  bird: Ring,
  generation: Size,
) {
  claim bloodline_places(edition, bloodline, bird, generation)
    == places_of_paths(edition, bloodline, bird, generation, generation)

  paths_fill_places(edition, bloodline, bird, generation, generation)
}
