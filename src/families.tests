// Studbooks for the tests, and a slow model of descent that follows every line by itself.
import ./arrivals { Arrival, Correction }
import ./flight { Flight }
import ./names { Ring }
import ./state { State }
import ./studbook { Parents, Studbook }

// Each pedigree is "BIRD SIRE DAM", with - for an unknown parent.
pub fn book_of(pedigrees: [Str]) -> Studbook {
  var book = Studbook()
  for pedigree in pedigrees {
    [some(bird), sire, dam] =
      pedigree.words().map(word => Ring.of(word)) else panic("not a pedigree")
    book.publish("jan", bird, Parents { sire, dam })
  }

  book
}

// Brother is mated to sister in each generation, from COCK-0 and HEN-0 on.
pub fn inbred_book(generations: Int) -> Studbook {
  var book = Studbook()
  for generation in 1..=generations {
    parents = Parents { sire: "COCK-{generation - 1}", dam: "HEN-{generation - 1}" }
    book.publish("jan", "COCK-{generation}", parents)
    book.publish("jan", "HEN-{generation}", parents)
  }

  book
}

// With so few birds, generated pedigrees are often inbred, corrected or circular.
pub type Bird = a | b | c | d | e | f | g

pub fn Bird.ring(self) -> Ring { @name.upper_ascii() }

pub data Mating { chick: Bird, sire: Bird?, dam: Bird? }

pub fn Mating.parents(self) -> Parents {
  Parents { sire: @sire.map(bird => bird.ring()), dam: @dam.map(bird => bird.ring()) }
}

// The latest mating for a chick is the one that counts.
pub data Model { matings: List<Mating> = [] }

// No line among seven birds has more than six steps, so a share is a whole number of 64ths.
pub data Line { text: Text, sixty_fourths: Int }

pub fn share_text(sixty_fourths: Int) -> Text {
  common = sixty_fourths.gcd(64)
  "{sixty_fourths / common}/{64 / common}"
}

pub fn Model.lines(self, start: Bird?, founders: [Bird]) -> List<Line> {
  bird = start else return []
  if founders.has(bird) { return [Line { text: bird.ring(), sixty_fourths: 64 }] }

  mating = @matings.last_where(it => it.chick == bird) else return []
  var lines = List<Line>()
  for (side, parent) in [("sire", mating.sire), ("dam", mating.dam)] {
    for line in @lines(parent, founders) {
      lines.push(Line {
        text: "{bird.ring()} {side} {line.text}",
        sixty_fourths: line.sixty_fourths / 2,
      })
    }
  }

  lines
}

// Publishes the matings in a studbook and a model, and expects both to refuse the same ones.
pub fn breed(matings: [Mating]) -> (Studbook, Model) {
  var book = Studbook(), model = Model {}
  for mating in matings {
    if [mating.sire, mating.dam].any(parent => not model.lines(parent, [mating.chick]).is_empty()) {
      expect book.publish("jan", mating.chick.ring(), mating.parents()) fails :own_ancestor
    } else if mating.sire is not none and mating.sire == mating.dam {
      expect book.publish("jan", mating.chick.ring(), mating.parents()) fails :same_bird
    } else {
      book.publish("jan", mating.chick.ring(), mating.parents())
      model.matings.push(mating)
    }
  }

  (book, model)
}

// These are few too, so that generated writes often meet the same arrival, or undo each other.
pub type Few = Int where 1 <= it <= 4

pub type Write =
  | breed(Mating)
  | rename(old_bird: Bird, new_bird: Bird)
  | arrive(Bird, day: Few)
  | correct(number: Few, metres: Few)
  | withdraw(number: Few)

// One that's refused is left out.
pub fn Write.apply(self, edit state: State) {
  arrived = Moment.epoch() + 24h * 5
  {
    match self {
      :breed(mating) => state.studbook.publish("jan", mating.chick.ring(), mating.parents())
      :rename(old_bird, new_bird) => state.studbook.rename("jan", old_bird.ring(), new_bird.ring())
      :arrive(bird, day) => {
        flight = Flight { released: Moment.epoch() + 24h * day, arrived, metres: 1 }
        _ = state.arrivals.record(Arrival { loft: "jan", bird: bird.ring(), race: "Pau", flight })
      }
      :correct(number, metres) => {
        _ = state.arrivals.correct("jan", number, Correction { race: "Pau", arrived, metres })
      }
      :withdraw(number) => state.arrivals.withdraw("jan", number, none)
    }
  } catch _ {}
}

// What a fancier has been told of each arrival, by its watch and its number.
pub data FancierList { notices: Map<(Text, Text), Text> = Map() }

// Applies whole notices, and expects each to make sense and to change the list.
pub fn FancierList.read(edit self, text: Str) {
  var notice = ""
  for line in text.lines() {
    notice.add("{line}\n")
    if line == "END" or line.starts_with("DROP ") { @apply(replace(edit notice, "")) }
  }

  expect notice == ""
}

fn FancierList.apply(edit self, notice: Str) {
  [kind, watch, arrival, ..] = notice.words().list() else panic("not a notice")
  key: (Text, Text) = (watch, arrival)
  listed = @notices.swap_remove(key)
  expect if listed is none { kind == "MATCH" } else { kind is "UPDATE" | "DROP" }
  if kind == "DROP" { return }

  expect notice.trim_prefix(kind) != listed
  @notices[key] = notice.trim_prefix(kind)
}
