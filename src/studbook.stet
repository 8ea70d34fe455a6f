// The published pedigrees. Only this module can change one.
part studbook/generations, studbook/loops, studbook/past, studbook/renaming
part proofs/generations, proofs/loops, proofs/renaming, proofs/same_parents

import server/store
import ./history { History }
import ./names { Name, Ring }
import ./refusal { ForeignChild, Refusal }

const max_pedigrees_per_loft = 50_000

// A parent that's none is unknown. One that's named needn't have a pedigree of its own.
pub data Parents { sire: Ring? = none, dam: Ring? = none }

fn Parents.known(self) -> List<Ring> {
  claim every bird: Ring { result.has(bird) == @has(bird) }

  [@sire, @dam].filter_map(parent => parent)
}

spec fn Parents.has(self, bird: Ring) -> Bool { @sire == bird or @dam == bird }

// `loft` published it first or was assigned it, and is the only one that can correct it.
// `last_change` is in the history. It's kept here so that tracing unchanged pedigrees reads no
// disk.
pub data Pedigree { loft: Name, parents: Parents, last_change: Size = 0 }

data PedigreeIndexes { loft: store.Index<Name>, parent: store.Index<Ring> }

PedigreeIndexes is store.Indexes<Ring, Pedigree> {
  fn add_keys(edit self, _bird: Ring, pedigree: Pedigree) {
    claim every loft: Name {
      @loft.has(loft) == ((old @loft).has(loft) or loft == pedigree.loft)
    }

    claim every bird: Ring {
      @parent.has(bird) == ((old @parent).has(bird) or pedigree.parents.has(bird))
    }

    @loft.add(pedigree.loft)
    for parent in pedigree.parents.known() { @parent.add(parent) }
  }
}

pub type Studbook {
  pedigrees: store.Table<Ring, Pedigree, store.InMemory, PedigreeIndexes> = store.Table(),
  pub readonly history: History<Ring, Parents> = History(),
}

pub Studbook is store.Tables

pub fn Studbook.new() -> Studbook { Studbook {} }

pub fn Studbook.pedigree(self, bird: Ring) -> Pedigree? { @pedigrees.get(bird) }

// Both are unknown if the bird has no pedigree.
pub fn Studbook.parents(self, bird: Ring) -> Parents {
  claim result == @recorded_parents(bird)

  @pedigrees.get(bird)?.parents else Parents {}
}

pub fn Studbook.children(self, bird: Ring) -> List<Ring> { @relatives(bird, :to_children) }

pub fn Studbook.child_count(self, bird: Ring) -> Size { @pedigrees.count_by(it => it.parent, bird) }

// Publishes a bird's pedigree, or corrects it. Any loft may repeat one as it stands, since a
// bought bird's card shows pedigrees that its breeder may have published already.
pub fn Studbook.publish(
  edit self,
  loft: Name,
  bird: Ring,
  parents: Parents,
  quota: u32 = max_pedigrees_per_loft,
) {
  spec is_change = (old @pedigrees).row(bird)?.parents != parents
  spec owner = (old @pedigrees).row(bird)?.loft else loft
  spec makes_loop =
    (old self).leads_to(parents.sire, bird) or (old self).leads_to(parents.dam, bird)
  spec has_parent_twice = parents.sire is not none and parents.sire == parents.dam
  spec is_valid = loft == owner and not makes_loop and not has_parent_twice
  spec is_too_deep = (old self).would_have_long_line(bird, parents)
  spec has_room = (old @pedigrees).row(bird) is not none or (old self).count_of(loft) < quota
  spec was_sound = (old self).has_no_loop() and (old self).has_no_long_line()

  claim (not is_change or is_valid) == (succeeds or fails :too_deep or fails :over_quota)
  claim if was_sound {
    (fails :too_deep) == (is_change and is_valid and is_too_deep)
  }

  claim (fails :over_quota) == (is_valid and not has_room and not fails :too_deep)
  claim if succeeds {
    @pedigrees.row(bird) is some(saved) and saved.loft == owner and saved.parents == parents
  }

  claim if fails or loft != owner { identical(self, old self) }
  claim every other: Ring {
    other == bird or @pedigrees.row(other) == (old @pedigrees).row(other)
  }

  claim (fails :own_ancestor) == (is_change and loft == owner and makes_loop)
  claim if (old self).has_no_loop() { @has_no_loop() }
  claim if was_sound { @has_no_long_line() }
  claim if (old self).has_valid_history() { @keeps_past_of(old self) }
  claim if (old self).is_within(quota) { @is_within(quota) }

  if @pedigrees.get(bird) is some(current) {
    if current.parents == parents { return }
    if current.loft != loft { fail Refusal.not_yours(none) }
  }

  if @would_loop(bird, parents) { fail Refusal.own_ancestor }
  if parents.sire is not none and parents.sire == parents.dam { fail Refusal.same_bird }
  if @longest_line(bird, parents) > max_generations { fail Refusal.too_deep }
  if not @pedigrees.has(bird) and @pedigrees.count_by(it => it.loft, loft) >= quota {
    fail Refusal.over_quota
  }

  @set_pedigree(loft, bird, parents)
  proof no_loop_is_added(old self, self, bird)
  proof lines_are_as_foreseen(old self, self, bird, parents)
}

// Gives a bird's pedigree to `recipient`, which is none if the club has no such loft.
pub fn Studbook.assign(
  edit self,
  bird: Ring,
  recipient: Name?,
  quota: u32 = max_pedigrees_per_loft,
) {
  spec owner = (old @pedigrees).row(bird)?.loft
  spec is_full = recipient is some(loft) and (old self).count_of(loft) >= quota

  claim (fails :no_pedigree) == (owner is none)
  claim (fails :no_loft) == (owner is not none and recipient is none)
  claim (fails :over_quota) == (owner is not none and recipient != owner and is_full)
  claim succeeds
    == (owner is not none and recipient is not none and (recipient == owner or not is_full))
  claim if succeeds { @pedigrees.row(bird)?.loft == recipient }
  claim if fails or recipient == owner { identical(self, old self) }
  claim every other: Ring {
    other == bird or @pedigrees.row(other) == (old @pedigrees).row(other)
  }

  claim if (old self).has_no_loop() { @has_no_loop() }
  claim if (old self).has_no_long_line() { @has_no_long_line() }
  claim if (old self).is_within(quota) { @is_within(quota) }
  claim if (old self).has_valid_history() { @keeps_past_of(old self) }

  pedigree = @pedigrees.get(bird) else fail Refusal.no_pedigree
  loft = recipient else fail Refusal.no_loft
  if pedigree.loft == loft { return }
  if @pedigrees.count_by(it => it.loft, loft) >= quota { fail Refusal.over_quota }
  @pedigrees.put(bird, Pedigree { ..pedigree, loft })
  proof same_parents_keep_it_sound(old self, self)
}

// ## The terms of the claims

pub spec fn Studbook.recorded_parents(self, bird: Ring) -> Parents {
  @pedigrees.row(bird)?.parents else Parents {}
}

spec fn Studbook.has_pedigree(self, bird: Ring, loft: Name, parents: Parents) -> Bool {
  @pedigrees.row(bird) is some(saved) and saved.loft == loft and saved.parents == parents
}

// A number of generations, which has no upper limit as an Int has.
pub spec data Steps { count: Int }

// Each of the earlier pedigrees is still there, and belongs to the same loft.
pub spec fn Studbook.keeps_owners_of(self, earlier: Studbook) -> Bool {
  every bird: Ring {
    if earlier.pedigrees.row(bird) is some(pedigree) { @pedigrees.row(bird)?.loft == pedigree.loft }
  }
}

// The same birds have pedigrees as earlier, with the same parents.
pub spec fn Studbook.keeps_parents_of(self, earlier: Studbook) -> Bool {
  every bird: Ring {
    @pedigrees.row(bird)?.parents == earlier.pedigrees.row(bird)?.parents
  }
}

spec fn Studbook.count_of(self, loft: Name) -> Int {
  @pedigrees.rows_with(it => it.loft, loft).size()
}

spec fn Studbook.is_within(self, quota: Int) -> Bool {
  opaque

  every loft: Name { @count_of(loft) <= quota }
}
