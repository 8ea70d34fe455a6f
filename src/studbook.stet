// The published pedigrees. Only this module can change one.
import server/store
import ./names { Ring }
import ./refusal { Refusal }

// A parent that's none is unknown. One that's named needn't have a pedigree of its own.
pub data Parents { sire: Ring? = none, dam: Ring? = none }

pub data Pedigree { parents: Parents }

pub type Studbook { pedigrees: store.Table<Ring, Pedigree> = store.Table() }

pub Studbook is store.Tables

pub fn Studbook.new() -> Studbook { Studbook {} }

pub fn Studbook.pedigree(self, bird: Ring) -> Pedigree? { @pedigrees.get(bird) }

// Publishes a bird's pedigree, or corrects it.
pub fn Studbook.publish(edit self, bird: Ring, parents: Parents) {
  if parents.sire is not none and parents.sire == parents.dam { fail Refusal.same_bird }
  @pedigrees.put(bird, Pedigree { parents })
}
