// Why half of each parent's exact share is the child's, and why its paths add up to that share.
part of descent

proof fn child_share_is_exact(
  edition: Edition,
  bloodline: Bloodline,
  bird: Ring,
  child: Share,
  sire: Share,
  dam: Share,
) {
  require not bloodline.has_founder(bird), share.is_child_share(child, sire, dam)
  require is_exact_share(edition, bloodline, edition.recorded_parents(bird).sire, sire)
  require is_exact_share(edition, bloodline, edition.recorded_parents(bird).dam, dam)
  claim is_exact_share(edition, bloodline, bird, child)

  prove every back: Steps {
    if back.count >= child.halvings {
      child.places(back.count) == bloodline_places(edition, bloodline, bird, back.count)
    }
  } by {
    share.child_has_places_of_both(child, sire, dam, back.count)
  }
}

// One generation further back, each place is doubled, and each path that ends there adds one.
proof fn each_path_adds_a_place(
  edition: Edition,
  bloodline: Bloodline,
  start: Ring?,
  generation: Int,
) {
  decreases max(generation, 0)
  require generation >= 0
  claim bloodline_places(edition, bloodline, start, generation)
    == (if generation == 0 {
      0
    } else {
      2 * bloodline_places(edition, bloodline, start, generation - 1)
    })
      + paths_within(edition, bloodline, start, generation)
      - paths_within(edition, bloodline, start, generation - 1)

  bird = start else return
  if generation == 0 { return }
  each_path_adds_a_place(edition, bloodline, edition.recorded_parents(bird).sire, generation - 1)
  each_path_adds_a_place(edition, bloodline, edition.recorded_parents(bird).dam, generation - 1)
}

proof fn paths_fill_places(
  edition: Edition,
  bloodline: Bloodline,
  bird: Ring,
  generation: Int,
  longest: Int,
) {
  decreases max(longest, 0)
  require 0 <= longest <= generation
  claim places_of_paths(edition, bloodline, bird, generation, longest)
    == bloodline_places(edition, bloodline, bird, longest) * power(2, generation - longest)

  each_path_adds_a_place(edition, bloodline, bird, longest)
  if longest > 0 {
    paths_fill_places(edition, bloodline, bird, generation, longest - 1)
  }
}

pub proof fn places_double(edition: Edition, bloodline: Bloodline, start: Ring?, generation: Int) {
  decreases max(generation, 0)
  require generation >= 0
  claim bloodline_places(edition, bloodline, start, generation + 1)
    >= 2 * bloodline_places(edition, bloodline, start, generation)

  bird = start else return
  if generation == 0 { return }
  places_double(edition, bloodline, edition.recorded_parents(bird).sire, generation - 1)
  places_double(edition, bloodline, edition.recorded_parents(bird).dam, generation - 1)
}
