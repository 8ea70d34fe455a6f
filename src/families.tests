// Studbooks for the tests, and a slow model of descent that follows every line by itself.
import ./names { Ring }
import ./studbook { Parents, Studbook }

// Each pedigree is "BIRD SIRE DAM", with - for an unknown parent.
pub fn book_of(pedigrees: [Str]) -> Studbook {
  var book = Studbook()
  for pedigree in pedigrees {
    [some(bird), sire, dam] =
      pedigree.words().map(word => Ring.of(word)) else panic("not a pedigree")
    book.publish("jan", bird, Parents { sire, dam })
  }

  book
}

// A ring such as HEN-3, padded to `size`.
pub fn inbred_ring(sex: Str, generation: Int, size: Size) -> Ring {
  "{sex}-{generation}".pad_end(size, 'X')
}

// Brother is mated to sister in each generation, from COCK-0 and HEN-0 on.
pub fn inbred_book(generations: Int, ring_size: Size = 0) -> Studbook {
  var book = Studbook()
  for generation in 1..=generations {
    sire = inbred_ring("COCK", generation - 1, ring_size)
    dam = inbred_ring("HEN", generation - 1, ring_size)
    for sex in ["COCK", "HEN"] {
      book.publish("jan", inbred_ring(sex, generation, ring_size), Parents { sire, dam })
    }
  }

  book
}

// With so few birds, generated pedigrees are often inbred, corrected or circular.
pub type Bird = a | b | c | d | e | f | g

pub fn Bird.ring(self) -> Ring { @name.upper_ascii() }

pub data Mating { chick: Bird, sire: Bird?, dam: Bird? }

pub fn Mating.parents(self) -> Parents {
  Parents { sire: @sire.map(bird => bird.ring()), dam: @dam.map(bird => bird.ring()) }
}

// Each bird from C on is the child of the two before it, so its lines are of many lengths.
pub fn overlapping_generations() -> List<Mating> {
  birds = Bird.all
  List.filled_by(5, i => Mating { chick: birds[i + 2], sire: birds[i + 1], dam: birds[i] })
}

// The latest mating for a chick is the one that counts.
pub data Model { matings: List<Mating> = [] }

// No line among seven birds has more than six steps, so a share is a whole number of 64ths.
pub data Line { text: Text, sixty_fourths: Int }

pub fn share_text(sixty_fourths: Int) -> Text {
  common = sixty_fourths.gcd(64)
  "{sixty_fourths / common}/{64 / common}"
}

pub fn Model.lines(self, start: Bird?, founders: [Bird]) -> List<Line> {
  bird = start else return []
  if founders.has(bird) { return [Line { text: bird.ring(), sixty_fourths: 64 }] }

  mating = @matings.last_where(it => it.chick == bird) else return []
  var lines = List<Line>()
  for (side, parent) in [("sire", mating.sire), ("dam", mating.dam)] {
    for line in @lines(parent, founders) {
      lines.push(Line {
        text: "{bird.ring()} {side} {line.text}",
        sixty_fourths: line.sixty_fourths / 2,
      })
    }
  }

  lines
}

// Publishes the matings in a studbook and a model, and expects both to refuse the same ones.
pub fn breed(matings: [Mating]) -> (Studbook, Model) {
  var book = Studbook(), model = Model {}
  for mating in matings {
    if [mating.sire, mating.dam].any(parent => not model.lines(parent, [mating.chick]).is_empty()) {
      expect book.publish("jan", mating.chick.ring(), mating.parents()) fails :own_ancestor
    } else if mating.sire is not none and mating.sire == mating.dam {
      expect book.publish("jan", mating.chick.ring(), mating.parents()) fails :same_bird
    } else {
      book.publish("jan", mating.chick.ring(), mating.parents())
      model.matings.push(mating)
    }
  }

  (book, model)
}
