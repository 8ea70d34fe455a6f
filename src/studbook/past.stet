// Records what each change of parents replaced, so that earlier revisions can be read.
part of studbook

pub fn Studbook.parents_at(self, bird: Ring, revision: Size) -> Parents {
  claim result == @recorded_parents_at(bird, revision)

  pedigree = @pedigrees.get(bird) else {
    return @history.row_at(@history.removal_since(bird, revision), revision) else Parents {}
  }

  @history.row_at(pedigree.last_change, revision) else pedigree.parents
}

pub fn Studbook.forget_some_before(edit self, revision: Size) {
  claim @keeps_owners_of(old self) and @keeps_parents_of(old self)
  claim if (old self).has_no_loop() { @has_no_loop() }
  claim if (old self).has_no_long_line() { @has_no_long_line() }
  claim if (old self).has_valid_history() { @keeps_past_of(old self) }

  @history.forget_some_before(revision)
  proof same_parents_keep_it_sound(old self, self)
}

fn Studbook.set_pedigree(edit self, loft: Name, bird: Ring, parents: Parents) {
  claim @has_pedigree(bird, loft, parents) and @pedigrees.differs_only_at(old @pedigrees, bird)
  claim @adds_to_past_of(old self)

  last_change = @history.record(bird, @parents(bird), @last_change(bird))
  @pedigrees.put(bird, Pedigree { loft, parents, last_change })
}

fn Studbook.remove_pedigree(edit self, bird: Ring) {
  claim @pedigrees.row(bird) is none and @pedigrees.differs_only_at(old @pedigrees, bird)
  claim @adds_to_past_of(old self)

  @history.record_removal(bird, @parents(bird), @last_change(bird))
  @pedigrees.remove(bird)
}

// A ring's history goes on from where it was, even if a rename has left it without a pedigree.
fn Studbook.last_change(self, bird: Ring) -> Size {
  @pedigrees.get(bird)?.last_change else @history.removal_since(bird, @history.oldest_revision())
}

// ## The terms of the claims

pub spec fn Studbook.recorded_parents_at(self, bird: Ring, revision: Int) -> Parents {
  pedigree = @pedigrees.row(bird) else {
    return @history.former(@history.recorded_removal(bird, revision), revision) else Parents {}
  }

  @history.former(pedigree.last_change, revision) else pedigree.parents
}

pub spec fn Studbook.has_valid_history(self) -> Bool {
  @history.is_valid() and every bird: Ring {
    if @pedigrees.row(bird) is some(pedigree) { pedigree.last_change <= @history.revision() }
  }
}

// Each earlier revision that isn't forgotten reads as it did, and the last of them reads as
// `earlier` stood.
pub spec fn Studbook.keeps_past_of(self, earlier: Studbook) -> Bool {
  @has_valid_history()
    and @history.revision() >= earlier.history.revision()
    and every bird: Ring, revision: Size {
      if @history.oldest_revision() <= revision <= earlier.history.revision() {
        @recorded_parents_at(bird, revision) == earlier.recorded_parents_at(bird, revision)
          and if revision == earlier.history.revision() {
            @recorded_parents_at(bird, revision) == earlier.recorded_parents(bird)
          }
      }
    }
}

// It keeps the past, and has forgotten none of it.
spec fn Studbook.adds_to_past_of(self, earlier: Studbook) -> Bool {
  opaque

  @history.oldest_revision() == earlier.history.oldest_revision()
    and if earlier.has_valid_history() { @keeps_past_of(earlier) }
}
