// The published pedigrees. Only this module can change one.
part proofs/studbook

import server/store
import ./names { Name, Ring }
import ./refusal { Refusal }

// The most steps from child to parent in any one line. The sport is about 200 years old, and a
// generation takes a year. This bounds every recursion over ancestors, and the size of a share.
pub const max_generations = 250

const max_pedigrees_per_loft = 50_000

// A parent that's none is unknown. One that's named needn't have a pedigree of its own.
pub data Parents { sire: Ring? = none, dam: Ring? = none }

fn Parents.known(self) -> List<Ring> { [@sire, @dam].filter_map(parent => parent) }

// `loft` published it first, and is the only one that can correct it.
pub data Pedigree { loft: Name, parents: Parents }

data PedigreeIndexes { loft: store.Index<Name>, parent: store.Index<Ring> }

PedigreeIndexes is store.Indexes<Ring, Pedigree> {
  fn add_keys(edit self, _bird: Ring, pedigree: Pedigree) {
    @loft.add(pedigree.loft)
    for parent in pedigree.parents.known() { @parent.add(parent) }
  }
}

pub type Studbook {
  pedigrees: store.Table<Ring, Pedigree, store.InMemory, PedigreeIndexes> = store.Table(),
}

pub Studbook is store.Tables

pub fn Studbook.new() -> Studbook { Studbook {} }

pub fn Studbook.pedigree(self, bird: Ring) -> Pedigree? { @pedigrees.get(bird) }

// Both are unknown if the bird has no pedigree.
pub fn Studbook.parents(self, bird: Ring) -> Parents {
  claim result == @recorded_parents(bird)

  @pedigrees.get(bird)?.parents else Parents {}
}

// Publishes a bird's pedigree, or corrects it. Any loft may repeat one as it stands, since a
// bought bird's card shows pedigrees that its breeder may have published already.
pub fn Studbook.publish(
  edit self,
  loft: Name,
  bird: Ring,
  parents: Parents,
  quota: Int = max_pedigrees_per_loft,
) {
  spec is_change = (old @pedigrees).row(bird)?.parents != parents
  spec owner = (old @pedigrees).row(bird)?.loft else loft
  spec makes_loop =
    (old self).leads_to(parents.sire, bird) or (old self).leads_to(parents.dam, bird)
  spec has_parent_twice = parents.sire is not none and parents.sire == parents.dam
  spec is_allowed = not is_change or (loft == owner and not makes_loop and not has_parent_twice)

  claim is_allowed == (succeeds or fails :too_deep or fails :over_quota)
  claim if succeeds { @pedigrees.row(bird) == Pedigree { loft: owner, parents } }
  claim if fails or loft != owner { identical(self, old self) }
  claim every other: Ring {
    other == bird or @pedigrees.row(other) == (old @pedigrees).row(other)
  }

  claim (fails :own_ancestor) == (is_change and loft == owner and makes_loop)
  claim if (old self).has_no_loop() { @has_no_loop() }

  if @pedigrees.get(bird) is some(current) {
    if current.parents == parents { return }
    if current.loft != loft { fail Refusal.not_yours }
  }

  var ruled_out = Set<Ring>()
  if @search(parents.sire, bird, edit ruled_out) or @search(parents.dam, bird, edit ruled_out) {
    fail Refusal.own_ancestor
  }

  if parents.sire is not none and parents.sire == parents.dam { fail Refusal.same_bird }
  if @longest_line(bird, parents) > max_generations { fail Refusal.too_deep }
  if not @pedigrees.has(bird) and @pedigrees.count_by(it => it.loft, loft) >= quota {
    fail Refusal.over_quota
  }

  @pedigrees.put(bird, Pedigree { loft, parents })
  proof no_loop_is_added(old self, self, bird)
}

// Returns whether `target` is `start` or one of its ancestors. `ruled_out` has the birds that were
// searched already, since an inbred bird has far more lines than ancestors.
fn Studbook.search(self, start: Ring?, target: Ring, edit ruled_out: Set<Ring>) -> Bool {
  proved require every bird in ruled_out { not @leads_to(bird, target) }
  claim every bird in ruled_out { not @leads_to(bird, target) }
  claim result == @leads_to(start, target)

  proof leads_through_parents(self, start, target)
  bird = start else return false
  if bird == target { return true }
  if ruled_out.has(bird) { return false }

  Parents { sire, dam } = @parents(bird)

  // allow(may-not-terminate): a saved studbook has no loop, as state.stet proves.
  if @search(sire, target, edit ruled_out) or @search(dam, target, edit ruled_out) { return true }
  ruled_out.add(bird)
  false
}

// ## The length of a line

type Direction = to_parents | to_children

// How many steps the longest line through `bird` would have, if these were its parents. They
// mustn't make a loop.
fn Studbook.longest_line(self, bird: Ring, parents: Parents) -> Int {
  var above = Map<Ring, Int>(), below = Map<Ring, Int>()
  @generations(parents.known(), :to_parents, edit above)
    + @generations(@relatives(bird, :to_children), :to_children, edit below)
}

// How many generations there are from `birds` on, including their own.
fn Studbook.generations(
  self,
  birds: [Ring],
  direction: Direction,
  edit counted: Map<Ring, Int>,
) -> Int {
  var most = 0
  for bird in birds {
    if not counted.has(bird) {
      // allow(may-not-terminate): a saved studbook has no loop, as state.stet proves.
      further = @generations(@relatives(bird, direction), direction, edit counted)
      counted[bird] = further + 1
    }

    most = max(most, counted[bird])
  }

  most
}

fn Studbook.relatives(self, bird: Ring, direction: Direction) -> List<Ring> {
  match direction {
    :to_parents => @parents(bird).known()
    :to_children => @pedigrees.all_with_key(it => it.parent, bird).keys()
  }
}

// ## The terms of the claims

pub spec fn Studbook.recorded_parents(self, bird: Ring) -> Parents {
  @pedigrees.row(bird)?.parents else Parents {}
}

// A number of generations, which has no upper limit as an Int has.
pub spec data Steps { count: Int }

// `target` is `start`, or is its ancestor no more than `steps` generations back.
spec fn Studbook.leads_within(self, start: Ring?, target: Ring, steps: Int) -> Bool {
  decreases max(steps, 0)

  bird = start else return false
  if bird == target { return true }
  if steps <= 0 { return false }
  @leads_within(@recorded_parents(bird).sire, target, steps - 1)
    or @leads_within(@recorded_parents(bird).dam, target, steps - 1)
}

spec fn Studbook.leads_to(self, start: Ring?, target: Ring) -> Bool {
  any steps: Steps { @leads_within(start, target, steps.count) }
}

spec fn Studbook.descends_from(self, bird: Ring, ancestor: Ring) -> Bool {
  @leads_to(@recorded_parents(bird).sire, ancestor)
    or @leads_to(@recorded_parents(bird).dam, ancestor)
}

// No bird is its own ancestor.
pub spec fn Studbook.has_no_loop(self) -> Bool {
  every bird: Ring { not @descends_from(bird, bird) }
}
