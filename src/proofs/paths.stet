// Why growing and cutting the branches leaves just the shortest paths, once each.
part of paths

spec fn Family.has_branch(self, branch: Branch) -> Bool {
  end_of(@edition, @bloodline, @bird, branch.sides) == branch.tip
    and branch.route == route_of(@edition, @bloodline, @bird, branch.sides)
    and branch.steps == branch.sides.size
    and is_shortest_path(@edition, @bloodline, branch.tip, branch.steps_left)
}

spec fn Family.has_branches(self, branches: [Branch]) -> Bool {
  are_apart(branches) and every branch in branches { @has_branch(branch) }
}

proof fn founder_needs_no_steps(edition: Edition, bloodline: Bloodline, bird: Ring, steps: Size) {
  claim if is_shortest_path(edition, bloodline, bird, steps) {
    bloodline.has_founder(bird) == (steps == 0)
  }
}

// ## No path comes twice

// The two have forked, so they can't grow into the same path.
spec fn is_apart(first: [Side], second: [Side]) -> Bool {
  any step in 0..min(first.size, second.size) { first[step] != second[step] }
}

spec fn are_apart(branches: [Branch]) -> Bool {
  every first in 0..branches.size {
    every second in 0..branches.size {
      first == second or is_apart(branches[first].sides, branches[second].sides)
    }
  }
}

// ## The share of the unlisted paths

spec fn is_rest(rest: Share, whole: Share, listed: [FamilyPath]) -> Bool {
  rest.halvings >= whole.halvings and every back: Steps {
    if back.count >= rest.halvings {
      listed.sum(path => path.share.places(back.count)) + rest.places(back.count)
        == whole.places(back.count)
    }
  }
}

proof fn rest_shrinks(smaller: Share, rest: Share, whole: Share, listed: [FamilyPath], at: Int) {
  require 0 <= at < listed.size, is_rest(rest, whole, listed[..at])
  require share.is_difference(smaller, rest, listed[at].share)
  claim is_rest(smaller, whole, listed[..at + 1])

  prove every back: Steps {
    if back.count >= smaller.halvings {
      listed[..at + 1].sum(path => path.share.places(back.count)) + smaller.places(back.count)
        == whole.places(back.count)
    }
  } by {
    share.rest_has_other_places(smaller, rest, listed[at].share, back.count)
  }
}

// ## No shorter path is dropped

// How many paths of no more than `steps` steps these branches can grow into.
spec fn Family.paths_through(self, branches: [Branch], steps: Int) -> Int {
  branches.sum(branch => paths_within(@edition, @bloodline, branch.tip, steps - branch.steps))
}

spec fn Family.lead_to_as_many(self, grown: [Branch], branches: [Branch]) -> Bool {
  every back: Steps {
    @paths_through(grown, back.count) == @paths_through(branches, back.count)
  }
}

// Up to any length, the branches lead to all of the bird's paths, or at least to `limit` of them.
spec fn Family.has_enough(self, branches: [Branch], limit: Int) -> Bool {
  every back: Steps {
    min(limit, @paths_through(branches, back.count))
      == min(limit, paths_within(@edition, @bloodline, @bird, back.count))
  }
}

spec fn is_shortest_first(branches: [Branch]) -> Bool {
  every later, branch in branches {
    every earlier in 0..later {
      branches[earlier].steps + branches[earlier].steps_left <= branch.steps + branch.steps_left
    }
  }
}

// If a dropped branch has a path within some length, then so has each of those that are kept.
proof fn cut_leaves_enough(family: Family, branches: [Branch], limit: Size) {
  require every branch in branches { family.has_branch(branch) }
  require is_shortest_first(branches), family.has_enough(branches, limit)
  claim family.has_enough(branches[..min(limit, branches.size)], limit)

  if limit >= branches.size { return }
  prove every back: Steps {
    min(limit, family.paths_through(branches[..limit], back.count))
      == min(limit, family.paths_through(branches, back.count))
  }
}

proof fn whole_branches_are_paths(family: Family, branches: [Branch], limit: Size) {
  require every branch in branches { family.bloodline.has_founder(branch.tip) }
  require family.has_enough(branches, limit), branches.size <= limit
  claim every back: Steps {
    branches.count(branch => branch.steps <= back.count)
      == min(limit, paths_within(family.edition, family.bloodline, family.bird, back.count))
  }
}
