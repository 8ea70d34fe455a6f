// Lists the family paths behind a share. Their number can double with each generation, so only the
// shortest are spelled out, and the rest are added up.
import big { Nat }
import ./descent { Traced }
import ./names { Ring }
import ./share { Share }
import ./studbook { Studbook }

// Enough for every path in a pedigree of six generations.
const max_listed_paths = 64

// `route` leads from the bird back to a founder, as in "KID sire SON dam HEN".
pub data FamilyPath { route: Text, share: Share }

pub data Paths { listed: List<FamilyPath>, unlisted_count: Nat, unlisted_share: Share }

// The start of a path. It has taken `steps` to get to `tip`, and needs at least `steps_left` more.
data Branch { route: Text, tip: Ring, steps: Size, steps_left: Size }

// Returns the paths of a bird that has been traced. The listed ones have the largest share first.
pub fn behind(book: Studbook, traced: Traced, bird: Ring, limit: Size = max_listed_paths) -> Paths {
  whole = traced[bird]
  var listed = List<FamilyPath>(), unlisted_share = whole.share
  for branch in shortest_branches(book, traced, bird, limit) {
    path = FamilyPath { route: branch.route, share: Share.of_path(branch.steps) }
    unlisted_share = unlisted_share.minus(path.share) else panic("each path is a part of the share")
    listed.push(path)
  }

  unlisted_count =
    whole.path_count.checked_sub(Nat.from_u64(u64(listed.size))) else panic("each path was counted")
  Paths { listed, unlisted_count, unlisted_share }
}

// Grows the branches a generation at a time. Each is sure to give a path of just the length that it
// promises, so any beyond the `limit` most promising can be dropped at once.
fn shortest_branches(book: Studbook, traced: Traced, bird: Ring, limit: Size) -> List<Branch> {
  steps_left = traced[bird].shortest_path else return []
  var branches: List<Branch> = [Branch { route: bird, tip: bird, steps: 0, steps_left }]
  while branches.any(branch => branch.steps_left > 0) {
    branches = branches.flat_map(branch => branch.grow(book, traced))
    branches.sort_by(branch => branch.steps + branch.steps_left)
    branches.truncate(limit)
  }

  branches.first_items(limit)
}

// Returns a branch for each parent that leads to a founder, or this one if it has reached one.
fn Branch.grow(self, book: Studbook, traced: Traced) -> List<Branch> {
  if @steps_left == 0 { return [self] }

  parents = book.parents(@tip)
  var grown = List<Branch>()
  for (side, parent) in [("sire", parents.sire), ("dam", parents.dam)] {
    tip = parent else continue
    steps_left = traced[tip].shortest_path else continue
    grown.push(Branch { route: "{@route} {side} {tip}", tip, steps: @steps + 1, steps_left })
  }

  grown
}
