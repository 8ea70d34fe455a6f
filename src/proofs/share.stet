// What holds of a share in one generation holds in each earlier one, where every place is doubled.
part of share

proof fn places_scale(share: Share, near: Int, far: Int) {
  require share.halvings <= near <= far
  claim share.places(far) == share.places(near) * power(2, far - near)
}

proof fn places_fit(share: Share, generation: Int) {
  require generation >= share.halvings
  claim share.places(generation) <= power(2, generation)
}

pub proof fn child_has_places_of_both(child: Share, sire: Share, dam: Share, generation: Int) {
  require is_child_share(child, sire, dam), generation >= child.halvings
  claim child.places(generation) == sire.places(generation - 1) + dam.places(generation - 1)

  places_scale(sire, child.halvings - 1, generation - 1)
  places_scale(dam, child.halvings - 1, generation - 1)
}

pub proof fn rest_has_other_places(rest: Share, whole: Share, taken: Share, generation: Int) {
  require is_difference(rest, whole, taken), generation >= rest.halvings
  claim rest.places(generation) == whole.places(generation) - taken.places(generation)

  places_scale(whole, rest.halvings, generation)
  places_scale(taken, rest.halvings, generation)
}
