// Why growing and cutting the branches leaves just the shortest paths, once each.
part of paths

spec fn Family.has_branch(self, branch: Branch) -> Bool {
  end_of(@book, @bloodline, @bird, branch.sides) == branch.tip
    and branch.route == route_of(@book, @bloodline, @bird, branch.sides)
    and branch.steps == branch.sides.size
    and is_shortest_path(@book, @bloodline, branch.tip, branch.steps_left)
}

spec fn Family.has_branches(self, branches: [Branch]) -> Bool {
  are_apart(branches) and every branch in branches { @has_branch(branch) }
}

proof fn founder_needs_no_steps(book: Studbook, bloodline: Bloodline, bird: Ring, steps: Size) {
  claim if is_shortest_path(book, bloodline, bird, steps) {
    bloodline.has_founder(bird) == (steps == 0)
  }

  prove (paths_within(book, bloodline, bird, 0) > 0) == bloodline.has_founder(bird)
}

// ## No path comes twice

// The two have forked, so they can't grow into the same path.
spec fn is_apart(first: [Side], second: [Side]) -> Bool {
  any step in 0..min(first.size, second.size) { first[step] != second[step] }
}

spec fn are_apart(branches: [Branch]) -> Bool {
  every first in 0..branches.size {
    every second in 0..branches.size {
      first == second or is_apart(branches[first].sides, branches[second].sides)
    }
  }
}

proof fn twigs_stay_apart(grown: [Branch], branches: [Branch], at: Int, twigs: [Branch]) {
  require 0 <= at < branches.size, are_apart(grown), are_apart(branches), are_apart(twigs)
  require every twig in twigs { branches[at].sides.is_prefix_of(twig.sides) }
  require every twig in grown { is_apart(twig.sides, branches[at].sides) }
  claim are_apart(grown + twigs)
  claim every twig in twigs {
    every later in at + 1..branches.size { is_apart(twig.sides, branches[later].sides) }
  }
}

// ## The share of the unlisted paths

spec fn is_rest(rest: Share, whole: Share, listed: [FamilyPath]) -> Bool {
  rest.halvings >= whole.halvings and every back: Steps {
    if back.count >= rest.halvings {
      listed.sum(path => path.share.places(back.count)) + rest.places(back.count)
        == whole.places(back.count)
    }
  }
}

proof fn rest_shrinks(smaller: Share, rest: Share, whole: Share, listed: [FamilyPath], at: Int) {
  require 0 <= at < listed.size, is_rest(rest, whole, listed[..at])
  require share.is_difference(smaller, rest, listed[at].share)
  claim is_rest(smaller, whole, listed[..at + 1])

  prove every back: Steps {
    if back.count >= smaller.halvings {
      listed[..at + 1].sum(path => path.share.places(back.count)) + smaller.places(back.count)
        == whole.places(back.count)
    }
  } by {
    share.rest_has_other_places(smaller, rest, listed[at].share, back.count)
  }
}
