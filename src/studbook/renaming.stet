// Mends a mistyped ring.
part of studbook

// Moves a pedigree to the new ring, and has the bird's children name that in place of the old one.
// The new ring may have children of its own, whose lines then go on through the bird's parents.
pub fn Studbook.rename(edit self, loft: Name, old_ring: Ring, new_ring: Ring) {
  spec owner = (old @pedigrees).row(old_ring)?.loft
  spec parents = (old self).recorded_parents(old_ring)
  spec is_free = (old @pedigrees).row(new_ring) is none
  spec makes_loop =
    (old self).leads_to(parents.sire, new_ring) or (old self).leads_to(parents.dam, new_ring)
  spec suits_children = every child: Ring {
    if (old @pedigrees).row(child) is some(young) and young.parents.has(old_ring) {
      young.loft == loft and not young.parents.has(new_ring)
    }
  }

  spec is_valid = owner == loft and is_free and suits_children and not makes_loop
  spec was_sound = (old self).has_no_loop() and (old self).has_no_long_line()

  claim (fails :no_pedigree) == (owner is none)
  claim (fails :ring_taken) == (owner == loft and not is_free)
  claim is_valid == (succeeds or fails :too_deep)
  claim if was_sound {
    (fails :too_deep) == (is_valid and (old self).would_have_long_line(new_ring, parents))
  }

  // If other lofts' pedigrees block it, the refusal names the first of them, and its loft.
  claim (fails :not_yours(none)) == (owner is not none and owner != loft)
  claim if fails :not_yours(some(blocker)) { (old self).is_first_blocker(blocker, loft, old_ring) }

  // It happens whole or not at all, and no bird loses a line of descent.
  claim if fails { identical(self, old self) }
  claim if succeeds { @is_renamed_from(old self, old_ring, new_ring) }
  claim if succeeds { @keeps_lines_of(old self, old_ring, new_ring) }

  // No other loft's pedigree changes.
  claim every bird: Ring {
    if (old @pedigrees).row(bird) is some(theirs) and theirs.loft != loft {
      @pedigrees.row(bird) == theirs
    }
  }

  claim if (old self).has_no_loop() { @has_no_loop() }
  claim if was_sound { @has_no_long_line() }
  claim if (old self).has_valid_history() { @keeps_past_of(old self) }

  pedigree = @pedigrees.get(old_ring) else fail Refusal.no_pedigree
  if pedigree.loft != loft { fail Refusal.not_yours(none) }
  if @pedigrees.has(new_ring) { fail Refusal.ring_taken }

  // Another loft's pedigree can't be changed, and leaving it behind would cut the lines through it.
  children = @children(old_ring)
  if children.filter(child => @pedigrees.get(child)?.loft != loft).min() is some(child) {
    theirs = @pedigrees.get(child) else panic("a child has a pedigree")
    fail Refusal.not_yours(ForeignChild { child, owner: theirs.loft })
  }

  if @would_loop(new_ring, pedigree.parents) { fail Refusal.own_ancestor }
  if children.any(child => @parents(child).known().has(new_ring)) { fail Refusal.same_bird }
  if @longest_line(new_ring, pedigree.parents) > max_generations { fail Refusal.too_deep }

  @set_pedigree(loft, new_ring, pedigree.parents)
  proof no_loop_is_added(old self, self, new_ring)
  proof lines_are_as_foreseen(old self, self, new_ring, parents)

  spec twins = self
  @move_children(loft, old_ring, new_ring)
  @remove_pedigree(old_ring)
  proof dropping_a_twin_keeps_it_sound(twins, self, old_ring, new_ring)
  proof lines_are_renamed(old self, self, old_ring, new_ring)
}

fn Studbook.move_children(edit self, loft: Name, old_ring: Ring, new_ring: Ring) {
  proved require every child: Ring {
    if @recorded_parents(child).has(old_ring) { @pedigrees.row(child)?.loft == loft }
  }

  claim every bird: Ring {
    if (old self).recorded_parents(bird).has(old_ring) {
      @has_pedigree(bird, loft, (old self).recorded_parents(bird).renamed(old_ring, new_ring))
    } else {
      @pedigrees.row(bird) == (old @pedigrees).row(bird)
    }
  }

  claim @adds_to_past_of(old self)

  children = @children(old_ring)
  for done, child in children {
    invariant every bird: Ring {
      if children[..done].has(bird) {
        @has_pedigree(bird, loft, (old self).recorded_parents(bird).renamed(old_ring, new_ring))
      } else {
        @pedigrees.row(bird) == (old @pedigrees).row(bird)
      }
    }

    @set_pedigree(loft, child, @parents(child).replacing(old_ring, new_ring))
  }
}

fn Parents.replacing(self, old_ring: Ring, new_ring: Ring) -> Parents {
  Parents {
    sire: if @sire == old_ring { new_ring } else { @sire },
    dam: if @dam == old_ring { new_ring } else { @dam },
  }
}

// ## The terms of the claims

spec fn renamed(bird: Ring?, old_ring: Ring, new_ring: Ring) -> Ring? {
  if bird == old_ring { new_ring } else { bird }
}

spec fn Parents.renamed(self, old_ring: Ring, new_ring: Ring) -> Parents {
  Parents { sire: renamed(@sire, old_ring, new_ring), dam: renamed(@dam, old_ring, new_ring) }
}

// The new ring had no pedigree, and now stands wherever the old one did. Nothing else differs.
pub spec fn Studbook.is_renamed_from(
  self,
  earlier: Studbook,
  old_ring: Ring,
  new_ring: Ring,
) -> Bool {
  earlier.pedigrees.row(old_ring) is not none
    and earlier.pedigrees.row(new_ring) is none
    and @pedigrees.row(old_ring) is none
    and every bird: Ring {
      was = if bird == new_ring { old_ring } else { bird }
      if bird != old_ring {
        @pedigrees.row(bird)?.loft == earlier.pedigrees.row(was)?.loft
          and @recorded_parents(bird) == earlier.recorded_parents(was).renamed(old_ring, new_ring)
      }
    }
}

spec fn Studbook.is_first_blocker(self, blocker: ForeignChild, loft: Name, bird: Ring) -> Bool {
  @recorded_parents(blocker.child).has(bird)
    and @pedigrees.row(blocker.child)?.loft == blocker.owner
    and blocker.owner != loft
    and every child: Ring {
      if @recorded_parents(child).has(bird) and child < blocker.child {
        @pedigrees.row(child)?.loft == loft
      }
    }
}

type Side = sire | dam

spec fn Parents.on(self, side: Side) -> Ring? {
  if side is :sire { @sire } else { @dam }
}

// The bird that's reached by going from child to parent on each of these sides in turn.
spec fn Studbook.ancestor_by(self, start: Ring?, sides: [Side]) -> Ring? {
  decreases sides.size

  bird = start else return none
  side = sides.first() else return bird
  @ancestor_by(@recorded_parents(bird).on(side), sides[1..])
}

// Each line that led to an ancestor still leads to that one, with the new ring for the old.
spec fn Studbook.keeps_lines_of(self, earlier: Studbook, old_ring: Ring, new_ring: Ring) -> Bool {
  every bird: Ring, sides: List<Side> {
    if earlier.ancestor_by(bird, sides) is some(ancestor) {
      @ancestor_by(renamed(bird, old_ring, new_ring), sides)
        == renamed(ancestor, old_ring, new_ring)
    }
  }
}
