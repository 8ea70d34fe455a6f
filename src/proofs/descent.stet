// Why half of each parent's exact share is the child's.
part of descent

proof fn child_share_is_exact(
  book: Studbook,
  bloodline: Bloodline,
  bird: Ring,
  child: Share,
  sire: Share,
  dam: Share,
) {
  require not bloodline.has_founder(bird), share.is_child_share(child, sire, dam)
  require is_exact_share(book, bloodline, book.recorded_parents(bird).sire, sire)
  require is_exact_share(book, bloodline, book.recorded_parents(bird).dam, dam)
  claim is_exact_share(book, bloodline, bird, child)

  prove every back: Steps {
    if back.count >= child.halvings {
      child.places(back.count) == bloodline_places(book, bloodline, bird, back.count)
    }
  } by {
    share.child_has_places_of_both(child, sire, dam, back.count)
  }
}
