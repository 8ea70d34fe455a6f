// Writes to the state, for the tests to generate.
import ./arrivals { Arrival, Correction }
import ./families { Bird, Mating }
import ./flight { Flight }
import ./state { State }

// With so few values, generated writes often meet the same arrival, or undo each other.
pub type Few = Int where 1 <= it <= 4

pub type Write =
  | breed(Mating)
  | rename(old_bird: Bird, new_bird: Bird)
  | arrive(Bird, day: Few)
  | correct(number: Few, metres: Few)
  | withdraw(number: Few)

// One that's refused is left out.
pub fn Write.apply(self, edit state: State) {
  arrived = Moment.epoch() + 24h * 5
  {
    match self {
      :breed(mating) => state.studbook.publish("jan", mating.chick.ring(), mating.parents())
      :rename(old_bird, new_bird) => state.studbook.rename("jan", old_bird.ring(), new_bird.ring())
      :arrive(bird, day) => {
        flight = Flight { released: Moment.epoch() + 24h * day, arrived, metres: 1 }
        _ = state.arrivals.record(Arrival { loft: "jan", bird: bird.ring(), race: "Pau", flight })
      }
      :correct(number, metres) => {
        _ = state.arrivals.correct("jan", number, Correction { race: "Pau", arrived, metres })
      }
      :withdraw(number) => state.arrivals.withdraw("jan", number, none)
    }
  } catch _ {}
}
