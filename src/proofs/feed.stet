// Why one comparison of the exact share tells whether any generation has the minimum.
part of feed

proof fn enough_stays_enough(
  edition: Edition,
  bloodline: Bloodline,
  bird: Ring,
  minimum: Minimum,
  near: Int,
  far: Int,
) {
  decreases max(far - near, 0)
  claim if 0 <= near <= far
      and is_enough(bloodline_places(edition, bloodline, bird, near), near, minimum) {
    is_enough(bloodline_places(edition, bloodline, bird, far), far, minimum)
  }

  if near < 0 or far <= near { return }
  descent.places_double(edition, bloodline, bird, far - 1)
  enough_stays_enough(edition, bloodline, bird, minimum, near, far - 1)
}

proof fn any_generation_decides(fraction: Share, minimum: Minimum, generation: Int) {
  require generation >= fraction.halvings
  claim is_enough(fraction.places(generation), generation, minimum)
    == is_enough(fraction.numerator.value(), fraction.halvings, minimum)

  prove power(2, generation)
    == power(2, fraction.halvings) * power(2, generation - fraction.halvings)
}

proof fn exact_share_decides(
  edition: Edition,
  bloodline: Bloodline,
  bird: Ring,
  fraction: Share,
  minimum: Minimum,
) {
  require is_exact_share(edition, bloodline, bird, fraction)

  spec reaches = is_enough(fraction.numerator.value(), fraction.halvings, minimum)
  claim reaches == has_minimum(edition, bloodline, bird, minimum)

  prove every back: Steps {
    if back.count >= 0
        and is_enough(bloodline_places(edition, bloodline, bird, back.count), back.count, minimum) {
      reaches
    }
  } by {
    enough_stays_enough(
      edition,
      bloodline,
      bird,
      minimum,
      back.count,
      max(back.count, fraction.halvings),
    )
    any_generation_decides(fraction, minimum, max(back.count, fraction.halvings))
  }
}
