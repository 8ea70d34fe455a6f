// Lists the family paths behind a share. Their number can double with each generation, so only the
// shortest are spelled out, and the rest are added up.
part proofs/paths

import big { Nat }
import ./descent {
  Bloodline, Traced, bloodline_places, is_shortest_path, is_traced_exactly, paths_within,
}
import ./edition { Edition }
import ./names { Ring }
import ./share { Share }
import ./studbook { Steps }

// Enough for every path in a pedigree of six generations.
const max_listed_paths = 64

pub type Side = sire | dam

// `route` leads from the bird back to a founder, as in "KID sire SON dam HEN". `sides` has the
// turns that it takes.
pub data FamilyPath { route: Text, share: Share, sides: ProofOnly<List<Side>> }

pub data Paths { listed: List<FamilyPath>, unlisted_count: Nat, unlisted_share: Share }

// The start of a path. It has taken `steps` to get to `tip`, and needs at least `steps_left` more.
data Branch { route: Text, tip: Ring, steps: Size, steps_left: Size, sides: ProofOnly<List<Side>> }

// A bird, and what has been traced of its ancestors.
type Family {
  edition: read Edition,
  bloodline: read Bloodline,
  traced: read Traced,
  bird: read Ring,
}
  claim is_traced_exactly(@edition, @bloodline, @traced)

// Returns the paths of a bird that has been traced. The listed ones have the largest share first.
pub fn behind(
  edition: Edition,
  bloodline: Bloodline,
  traced: Traced,
  bird: Ring,
  limit: Size = max_listed_paths,
) -> Paths {
  proved require is_traced_exactly(edition, bloodline, traced)
  claim result.are_real(edition, bloodline, bird)
  claim result.add_up(edition, bloodline, bird)
  claim result.are_largest(edition, bloodline, bird, limit)

  whole = traced[bird]
  branches = Family { edition, bloodline, traced, bird }.shortest_branches(limit)
  listed = branches.map(branch => FamilyPath {
    route: branch.route,
    share: Share.of_path(branch.steps),
    sides: branch.sides,
  })

  unlisted_count =
    whole.path_count.checked_sub(Nat.from_u64(u64(listed.size))) else panic("each path was counted")
  unlisted_share = share_without(whole.share, listed)
  Paths { listed, unlisted_count, unlisted_share }
}

fn share_without(whole: Share, listed: [FamilyPath]) -> Share {
  claim is_rest(result, whole, listed)

  var rest = whole
  for at, path in listed {
    smaller = rest.minus(path.share) else panic("each path is a part of the share")
    proof rest_shrinks(smaller, rest, whole, listed, at)
    rest = smaller
  }

  rest
}

// Grows the branches a generation at a time. Each is sure to give a path of just the length that it
// promises, so any beyond the `limit` most promising can be dropped at once.
fn Family.shortest_branches(self, limit: Size) -> List<Branch> {
  claim @has_branches(result) and every branch in result {
    @bloodline.has_founder(branch.tip) and branch.steps_left == 0
  }

  claim is_shortest_first(result) and result.size <= limit
  claim every back: Steps {
    result.count(branch => branch.steps <= back.count)
      == min(limit, paths_within(@edition, @bloodline, @bird, back.count))
  }

  steps_left = @traced[@bird].shortest_path else return []
  var branches: List<Branch> = [
    Branch { route: @bird, tip: @bird, steps: 0, steps_left, sides: proof_only([]) },
  ]
  while branches.any(branch => branch.steps_left > 0) {
    invariant @has_branches(branches) and is_shortest_first(branches)
    invariant @has_enough(branches, limit)

    branches = @grow_all(branches)
    branches.sort_by(branch => branch.steps + branch.steps_left)
    proof cut_leaves_enough(self, branches, limit)
    branches.truncate(limit)
  }

  prove every branch in branches { @bloodline.has_founder(branch.tip) } by {
    founder_needs_no_steps(@edition, @bloodline, branch.tip, branch.steps_left)
  }

  proof whole_branches_are_paths(self, branches[..min(limit, branches.size)], limit)
  branches.first_items(limit)
}

fn Family.grow_all(self, branches: [Branch]) -> List<Branch> {
  proved require @has_branches(branches)
  claim @has_branches(result) and @lead_to_as_many(result, branches)

  var grown = List<Branch>()
  for at, branch in branches {
    invariant every twig in grown {
      every later in at..branches.size { is_apart(twig.sides, branches[later].sides) }
    }

    twigs = @grow(branch)
    grown.append(twigs)
  }

  grown
}

// Returns a branch for each parent that leads to a founder, or this one if it has reached one.
fn Family.grow(self, branch: Branch) -> List<Branch> {
  proved require @has_branch(branch)
  claim @has_branches(result) and every twig in result { branch.sides.is_prefix_of(twig.sides) }
  claim @lead_to_as_many(result, [branch])

  if branch.steps_left == 0 { return [branch] }

  proof founder_needs_no_steps(@edition, @bloodline, branch.tip, branch.steps_left)
  parents = @edition.parents(branch.tip)
  var grown = List<Branch>()
  if branch.step_to(:sire, parents.sire, @traced) is some(twig) { grown.push(twig) }
  if branch.step_to(:dam, parents.dam, @traced) is some(twig) { grown.push(twig) }
  grown
}

// Returns none if the parent is unknown, or leads to no founder.
fn Branch.step_to(self, side: Side, parent: Ring?, traced: Traced) -> Branch? {
  tip = try parent
  steps_left = try traced[tip].shortest_path
  Branch {
    route: "{@route} {side.name} {tip}",
    tip,
    steps: @steps + 1,
    steps_left,
    sides: proof_only(@sides + [side]),
  }
}

// ## The terms of the claims

// Where these turns lead from `bird`. It's none if they go past a founder or to an unknown parent.
spec fn end_of(edition: Edition, bloodline: Bloodline, bird: Ring, sides: [Side]) -> Ring? {
  side = sides.last() else return bird
  child = end_of(edition, bloodline, bird, sides[..sides.size - 1]) else return none
  if bloodline.has_founder(child) { return none }
  match side {
    :sire => edition.recorded_parents(child).sire
    :dam => edition.recorded_parents(child).dam
  }
}

// The bird's ring, and then each turn with the ring that it leads to.
spec fn route_of(edition: Edition, bloodline: Bloodline, bird: Ring, sides: [Side]) -> [u8] {
  side = sides.last() else return bird.bytes
  parent = end_of(edition, bloodline, bird, sides) else return []
  turn = if side is :sire { " sire " } else { " dam " }
  route_of(edition, bloodline, bird, sides[..sides.size - 1]) + turn.bytes + parent.bytes
}

// Each listed path follows the pedigrees to a founder, and is halved at each step. None comes
// twice.
pub spec fn Paths.are_real(self, edition: Edition, bloodline: Bloodline, bird: Ring) -> Bool {
  every index, path in @listed {
    end_of(edition, bloodline, bird, path.sides) is some(end)
      and bloodline.has_founder(end)
      and path.route == route_of(edition, bloodline, bird, path.sides)
      and path.share.numerator.value() == 1
      and path.share.halvings == path.sides.size
      and every earlier in 0..index { @listed[earlier].sides != path.sides }
  }
}

// The listed paths and the rest come to the bird's number of paths, and to all of its share.
pub spec fn Paths.add_up(self, edition: Edition, bloodline: Bloodline, bird: Ring) -> Bool {
  every back: Steps {
    if back.count >= @unlisted_share.halvings {
      @listed.size + @unlisted_count.value() == paths_within(edition, bloodline, bird, back.count)
        and @listed.sum(path => path.share.places(back.count)) + @unlisted_share.places(back.count)
          == bloodline_places(edition, bloodline, bird, back.count)
    }
  }
}

// The listed paths are the `limit` shortest, or all that there are, with the shortest first.
pub spec fn Paths.are_largest(
  self,
  edition: Edition,
  bloodline: Bloodline,
  bird: Ring,
  limit: Int,
) -> Bool {
  (every index in 1..@listed.size {
    @listed[index - 1].share.halvings <= @listed[index].share.halvings
  })
    and every back: Steps {
      @listed.count(path => path.share.halvings <= back.count)
        == min(limit, paths_within(edition, bloodline, bird, back.count))
    }
}
