// The published pedigrees. Only this module can change one.
part studbook/generations, studbook/loops
part proofs/generations, proofs/loops, proofs/renaming, proofs/same_parents

import server/store
import ./history { History }
import ./names { Name, Ring }
import ./refusal { ForeignChild, Refusal }

const max_pedigrees_per_loft = 50_000

// A parent that's none is unknown. One that's named needn't have a pedigree of its own.
pub data Parents { sire: Ring? = none, dam: Ring? = none }

fn Parents.known(self) -> List<Ring> {
  claim every bird: Ring { result.has(bird) == @has(bird) }

  [@sire, @dam].filter_map(parent => parent)
}

fn Parents.replacing(self, old_ring: Ring, new_ring: Ring) -> Parents {
  Parents {
    sire: if @sire == old_ring { new_ring } else { @sire },
    dam: if @dam == old_ring { new_ring } else { @dam },
  }
}

spec fn Parents.has(self, bird: Ring) -> Bool { @sire == bird or @dam == bird }

// `loft` published it first or was assigned it, and is the only one that can correct it.
// `last_change` is in the history. It's kept here so that tracing unchanged pedigrees reads no
// disk.
pub data Pedigree { loft: Name, parents: Parents, last_change: Size = 0 }

data PedigreeIndexes { loft: store.Index<Name>, parent: store.Index<Ring> }

PedigreeIndexes is store.Indexes<Ring, Pedigree> {
  fn add_keys(edit self, _bird: Ring, pedigree: Pedigree) {
    claim every loft: Name {
      @loft.has(loft) == ((old @loft).has(loft) or loft == pedigree.loft)
    }

    claim every bird: Ring {
      @parent.has(bird) == ((old @parent).has(bird) or pedigree.parents.has(bird))
    }

    @loft.add(pedigree.loft)
    for parent in pedigree.parents.known() { @parent.add(parent) }
  }
}

pub type Studbook {
  pedigrees: store.Table<Ring, Pedigree, store.InMemory, PedigreeIndexes> = store.Table(),
  pub readonly history: History<Ring, Parents> = History(),
}

pub Studbook is store.Tables

pub fn Studbook.new() -> Studbook { Studbook {} }

pub fn Studbook.pedigree(self, bird: Ring) -> Pedigree? { @pedigrees.get(bird) }

// Both are unknown if the bird has no pedigree.
pub fn Studbook.parents(self, bird: Ring) -> Parents {
  claim result == @recorded_parents(bird)

  @pedigrees.get(bird)?.parents else Parents {}
}

pub fn Studbook.parents_at(self, bird: Ring, revision: Size) -> Parents {
  claim result == @recorded_parents_at(bird, revision)

  pedigree = @pedigrees.get(bird) else {
    return @history.row_at(@history.removal_since(bird, revision), revision) else Parents {}
  }

  @history.row_at(pedigree.last_change, revision) else pedigree.parents
}

pub fn Studbook.forget_some_before(edit self, revision: Size) {
  claim @keeps_owners_of(old self) and @keeps_parents_of(old self)
  claim if (old self).has_no_loop() { @has_no_loop() }
  claim if (old self).has_no_long_line() { @has_no_long_line() }
  claim if (old self).has_valid_history() { @keeps_past_of(old self) }

  @history.forget_some_before(revision)
  proof same_parents_keep_it_sound(old self, self)
}

pub fn Studbook.children(self, bird: Ring) -> List<Ring> { @relatives(bird, :to_children) }

pub fn Studbook.child_count(self, bird: Ring) -> Size { @pedigrees.count_by(it => it.parent, bird) }

// Publishes a bird's pedigree, or corrects it. Any loft may repeat one as it stands, since a
// bought bird's card shows pedigrees that its breeder may have published already.
pub fn Studbook.publish(
  edit self,
  loft: Name,
  bird: Ring,
  parents: Parents,
  quota: u32 = max_pedigrees_per_loft,
) {
  spec is_change = (old @pedigrees).row(bird)?.parents != parents
  spec owner = (old @pedigrees).row(bird)?.loft else loft
  spec makes_loop =
    (old self).leads_to(parents.sire, bird) or (old self).leads_to(parents.dam, bird)
  spec has_parent_twice = parents.sire is not none and parents.sire == parents.dam
  spec is_valid = loft == owner and not makes_loop and not has_parent_twice
  spec is_too_deep = (old self).would_have_long_line(bird, parents)
  spec has_room = (old @pedigrees).row(bird) is not none or (old self).count_of(loft) < quota
  spec was_sound = (old self).has_no_loop() and (old self).has_no_long_line()

  claim (not is_change or is_valid) == (succeeds or fails :too_deep or fails :over_quota)
  claim if was_sound {
    (fails :too_deep) == (is_change and is_valid and is_too_deep)
  }

  claim (fails :over_quota) == (is_valid and not has_room and not fails :too_deep)
  claim if succeeds {
    @pedigrees.row(bird) is some(saved) and saved.loft == owner and saved.parents == parents
  }

  claim if fails or loft != owner { identical(self, old self) }
  claim every other: Ring {
    other == bird or @pedigrees.row(other) == (old @pedigrees).row(other)
  }

  claim (fails :own_ancestor) == (is_change and loft == owner and makes_loop)
  claim if (old self).has_no_loop() { @has_no_loop() }
  claim if was_sound { @has_no_long_line() }
  claim if (old self).has_valid_history() { @keeps_past_of(old self) }
  claim if (old self).is_within(quota) { @is_within(quota) }

  if @pedigrees.get(bird) is some(current) {
    if current.parents == parents { return }
    if current.loft != loft { fail Refusal.not_yours(none) }
  }

  if @would_loop(bird, parents) { fail Refusal.own_ancestor }
  if parents.sire is not none and parents.sire == parents.dam { fail Refusal.same_bird }
  if @longest_line(bird, parents) > max_generations { fail Refusal.too_deep }
  if not @pedigrees.has(bird) and @pedigrees.count_by(it => it.loft, loft) >= quota {
    fail Refusal.over_quota
  }

  @set_pedigree(loft, bird, parents)
  proof no_loop_is_added(old self, self, bird)
  proof lines_are_as_foreseen(old self, self, bird, parents)
}

// Gives a bird's pedigree to `recipient`, which is none if the club has no such loft.
pub fn Studbook.assign(
  edit self,
  bird: Ring,
  recipient: Name?,
  quota: u32 = max_pedigrees_per_loft,
) {
  spec owner = (old @pedigrees).row(bird)?.loft
  spec is_full = recipient is some(loft) and (old self).count_of(loft) >= quota

  claim (fails :no_pedigree) == (owner is none)
  claim (fails :no_loft) == (owner is not none and recipient is none)
  claim (fails :over_quota) == (owner is not none and recipient != owner and is_full)
  claim succeeds
    == (owner is not none and recipient is not none and (recipient == owner or not is_full))
  claim if succeeds { @pedigrees.row(bird)?.loft == recipient }
  claim if fails or recipient == owner { identical(self, old self) }
  claim every other: Ring {
    other == bird or @pedigrees.row(other) == (old @pedigrees).row(other)
  }

  claim if (old self).has_no_loop() { @has_no_loop() }
  claim if (old self).has_no_long_line() { @has_no_long_line() }
  claim if (old self).is_within(quota) { @is_within(quota) }
  claim if (old self).has_valid_history() { @keeps_past_of(old self) }

  pedigree = @pedigrees.get(bird) else fail Refusal.no_pedigree
  loft = recipient else fail Refusal.no_loft
  if pedigree.loft == loft { return }
  if @pedigrees.count_by(it => it.loft, loft) >= quota { fail Refusal.over_quota }
  @pedigrees.put(bird, Pedigree { ..pedigree, loft })
  proof same_parents_keep_it_sound(old self, self)
}

// Moves a pedigree to the new ring, and has the bird's children name that in place of the old one.
// The new ring may have children of its own, whose lines then go on through the bird's parents.
pub fn Studbook.rename(edit self, loft: Name, old_ring: Ring, new_ring: Ring) {
  spec owner = (old @pedigrees).row(old_ring)?.loft
  spec parents = (old self).recorded_parents(old_ring)
  spec is_free = (old @pedigrees).row(new_ring) is none
  spec makes_loop =
    (old self).leads_to(parents.sire, new_ring) or (old self).leads_to(parents.dam, new_ring)
  spec suits_children = every child: Ring {
    if (old @pedigrees).row(child) is some(young) and young.parents.has(old_ring) {
      young.loft == loft and not young.parents.has(new_ring)
    }
  }

  spec is_valid = owner == loft and is_free and suits_children and not makes_loop
  spec was_sound = (old self).has_no_loop() and (old self).has_no_long_line()

  claim (fails :no_pedigree) == (owner is none)
  claim (fails :ring_taken) == (owner == loft and not is_free)
  claim is_valid == (succeeds or fails :too_deep)
  claim if was_sound {
    (fails :too_deep) == (is_valid and (old self).would_have_long_line(new_ring, parents))
  }

  // If other lofts' pedigrees block it, the refusal names the first of them, and its loft.
  claim (fails :not_yours(none)) == (owner is not none and owner != loft)
  claim if fails :not_yours(some(blocker)) { (old self).is_first_blocker(blocker, loft, old_ring) }

  // It happens whole or not at all, and no bird loses a line of descent.
  claim if fails { identical(self, old self) }
  claim if succeeds { @is_renamed_from(old self, old_ring, new_ring) }
  claim if succeeds { @keeps_lines_of(old self, old_ring, new_ring) }

  // No other loft's pedigree changes.
  claim every bird: Ring {
    if (old @pedigrees).row(bird) is some(theirs) and theirs.loft != loft {
      @pedigrees.row(bird) == theirs
    }
  }

  claim if (old self).has_no_loop() { @has_no_loop() }
  claim if was_sound { @has_no_long_line() }
  claim if (old self).has_valid_history() { @keeps_past_of(old self) }

  pedigree = @pedigrees.get(old_ring) else fail Refusal.no_pedigree
  if pedigree.loft != loft { fail Refusal.not_yours(none) }
  if @pedigrees.has(new_ring) { fail Refusal.ring_taken }

  // Another loft's pedigree can't be changed, and leaving it behind would cut the lines through it.
  children = @children(old_ring)
  if children.filter(child => @pedigrees.get(child)?.loft != loft).min() is some(child) {
    theirs = @pedigrees.get(child) else panic("a child has a pedigree")
    fail Refusal.not_yours(ForeignChild { child, owner: theirs.loft })
  }

  if @would_loop(new_ring, pedigree.parents) { fail Refusal.own_ancestor }
  if children.any(child => @parents(child).known().has(new_ring)) { fail Refusal.same_bird }
  if @longest_line(new_ring, pedigree.parents) > max_generations { fail Refusal.too_deep }

  @set_pedigree(loft, new_ring, pedigree.parents)
  proof no_loop_is_added(old self, self, new_ring)
  proof lines_are_as_foreseen(old self, self, new_ring, parents)

  spec twins = self
  @move_children(loft, old_ring, new_ring)
  @remove_pedigree(old_ring)
  proof dropping_a_twin_keeps_it_sound(twins, self, old_ring, new_ring)
  proof lines_are_renamed(old self, self, old_ring, new_ring)
}

fn Studbook.move_children(edit self, loft: Name, old_ring: Ring, new_ring: Ring) {
  proved require every child: Ring {
    if @recorded_parents(child).has(old_ring) { @pedigrees.row(child)?.loft == loft }
  }

  claim every bird: Ring {
    if (old self).recorded_parents(bird).has(old_ring) {
      @has_pedigree(bird, loft, (old self).recorded_parents(bird).renamed(old_ring, new_ring))
    } else {
      @pedigrees.row(bird) == (old @pedigrees).row(bird)
    }
  }

  claim @adds_to_past_of(old self)

  children = @children(old_ring)
  for done, child in children {
    invariant every bird: Ring {
      if children[..done].has(bird) {
        @has_pedigree(bird, loft, (old self).recorded_parents(bird).renamed(old_ring, new_ring))
      } else {
        @pedigrees.row(bird) == (old @pedigrees).row(bird)
      }
    }

    @set_pedigree(loft, child, @parents(child).replacing(old_ring, new_ring))
  }
}

fn Studbook.set_pedigree(edit self, loft: Name, bird: Ring, parents: Parents) {
  claim @has_pedigree(bird, loft, parents) and @pedigrees.differs_only_at(old @pedigrees, bird)
  claim @adds_to_past_of(old self)

  last_change = @history.record(bird, @parents(bird), @last_change(bird))
  @pedigrees.put(bird, Pedigree { loft, parents, last_change })
}

fn Studbook.remove_pedigree(edit self, bird: Ring) {
  claim @pedigrees.row(bird) is none and @pedigrees.differs_only_at(old @pedigrees, bird)
  claim @adds_to_past_of(old self)

  @history.record_removal(bird, @parents(bird), @last_change(bird))
  @pedigrees.remove(bird)
}

// A ring's history goes on from where it was, even if a rename has left it without a pedigree.
fn Studbook.last_change(self, bird: Ring) -> Size {
  @pedigrees.get(bird)?.last_change else @history.removal_since(bird, @history.oldest_revision())
}

// ## The terms of the claims

pub spec fn Studbook.recorded_parents(self, bird: Ring) -> Parents {
  @pedigrees.row(bird)?.parents else Parents {}
}

pub spec fn Studbook.recorded_parents_at(self, bird: Ring, revision: Int) -> Parents {
  pedigree = @pedigrees.row(bird) else {
    return @history.former(@history.recorded_removal(bird, revision), revision) else Parents {}
  }

  @history.former(pedigree.last_change, revision) else pedigree.parents
}

pub spec fn Studbook.has_valid_history(self) -> Bool {
  @history.is_valid() and every bird: Ring {
    if @pedigrees.row(bird) is some(pedigree) { pedigree.last_change <= @history.revision() }
  }
}

// Each earlier revision that isn't forgotten reads as it did, and the last of them reads as
// `earlier` stood.
pub spec fn Studbook.keeps_past_of(self, earlier: Studbook) -> Bool {
  @has_valid_history()
    and @history.revision() >= earlier.history.revision()
    and every bird: Ring, revision: Size {
      if @history.oldest_revision() <= revision <= earlier.history.revision() {
        @recorded_parents_at(bird, revision) == earlier.recorded_parents_at(bird, revision)
          and if revision == earlier.history.revision() {
            @recorded_parents_at(bird, revision) == earlier.recorded_parents(bird)
          }
      }
    }
}

// It keeps the past, and has forgotten none of it.
spec fn Studbook.adds_to_past_of(self, earlier: Studbook) -> Bool {
  opaque

  @history.oldest_revision() == earlier.history.oldest_revision()
    and if earlier.has_valid_history() { @keeps_past_of(earlier) }
}

spec fn Studbook.has_pedigree(self, bird: Ring, loft: Name, parents: Parents) -> Bool {
  @pedigrees.row(bird) is some(saved) and saved.loft == loft and saved.parents == parents
}

// A number of generations, which has no upper limit as an Int has.
pub spec data Steps { count: Int }

// Each of the earlier pedigrees is still there, and belongs to the same loft.
pub spec fn Studbook.keeps_owners_of(self, earlier: Studbook) -> Bool {
  every bird: Ring {
    if earlier.pedigrees.row(bird) is some(pedigree) { @pedigrees.row(bird)?.loft == pedigree.loft }
  }
}

// The same birds have pedigrees as earlier, with the same parents.
pub spec fn Studbook.keeps_parents_of(self, earlier: Studbook) -> Bool {
  every bird: Ring {
    @pedigrees.row(bird)?.parents == earlier.pedigrees.row(bird)?.parents
  }
}

spec fn renamed(bird: Ring?, old_ring: Ring, new_ring: Ring) -> Ring? {
  if bird == old_ring { new_ring } else { bird }
}

spec fn Parents.renamed(self, old_ring: Ring, new_ring: Ring) -> Parents {
  Parents { sire: renamed(@sire, old_ring, new_ring), dam: renamed(@dam, old_ring, new_ring) }
}

// The new ring had no pedigree, and now stands wherever the old one did. Nothing else differs.
pub spec fn Studbook.is_renamed_from(
  self,
  earlier: Studbook,
  old_ring: Ring,
  new_ring: Ring,
) -> Bool {
  earlier.pedigrees.row(old_ring) is not none
    and earlier.pedigrees.row(new_ring) is none
    and @pedigrees.row(old_ring) is none
    and every bird: Ring {
      was = if bird == new_ring { old_ring } else { bird }
      if bird != old_ring {
        @pedigrees.row(bird)?.loft == earlier.pedigrees.row(was)?.loft
          and @recorded_parents(bird) == earlier.recorded_parents(was).renamed(old_ring, new_ring)
      }
    }
}

spec fn Studbook.is_first_blocker(self, blocker: ForeignChild, loft: Name, bird: Ring) -> Bool {
  @recorded_parents(blocker.child).has(bird)
    and @pedigrees.row(blocker.child)?.loft == blocker.owner
    and blocker.owner != loft
    and every child: Ring {
      if @recorded_parents(child).has(bird) and child < blocker.child {
        @pedigrees.row(child)?.loft == loft
      }
    }
}

type Side = sire | dam

spec fn Parents.on(self, side: Side) -> Ring? {
  if side is :sire { @sire } else { @dam }
}

// The bird that's reached by going from child to parent on each of these sides in turn.
spec fn Studbook.ancestor_by(self, start: Ring?, sides: [Side]) -> Ring? {
  decreases sides.size

  bird = start else return none
  side = sides.first() else return bird
  @ancestor_by(@recorded_parents(bird).on(side), sides[1..])
}

// Each line that led to an ancestor still leads to that one, with the new ring for the old.
spec fn Studbook.keeps_lines_of(self, earlier: Studbook, old_ring: Ring, new_ring: Ring) -> Bool {
  every bird: Ring, sides: List<Side> {
    if earlier.ancestor_by(bird, sides) is some(ancestor) {
      @ancestor_by(renamed(bird, old_ring, new_ring), sides)
        == renamed(ancestor, old_ring, new_ring)
    }
  }
}

spec fn Studbook.count_of(self, loft: Name) -> Int {
  @pedigrees.rows_with(it => it.loft, loft).size()
}

spec fn Studbook.is_within(self, quota: Int) -> Bool {
  opaque

  every loft: Name { @count_of(loft) <= quota }
}
