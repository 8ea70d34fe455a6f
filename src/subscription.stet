// What a connection needs of a watch, whether WATCH or FOLLOW made it.
import ./feed { Watch }
import ./follow { Follower }
import ./state { State, Version }

// A WATCH has dealt with the arrivals up to number `through`.
pub type Subscription = watching(watch: Watch, through: Size) | following(Follower)

pub fn Subscription.id(self) -> Int {
  match self {
    :watching(watch, _) => watch.id
    :following(follower) => follower.watch.id
  }
}

pub fn Subscription.has_reached(self, version: Version) -> Bool {
  match self {
    :watching(_, through) => through >= version.arrivals
    :following(follower) => follower.told.includes(version)
  }
}

// For a WATCH this reads only the number of arrivals, so that no other write wakes its connection.
pub fn Subscription.is_behind(self, state: State) -> Bool {
  match self {
    :watching(_, through) => through < state.arrivals.latest
    :following(_) => not @has_reached(state.version())
  }
}

// Returns the next notices, and the subscription as it is once they're sent.
pub fn Subscription.next_batch(take self, state: State) -> (Text, Subscription) {
  match take self {
    :watching(watch, through) => {
      batch = watch.next_batch(state, through)
      (batch.text, :watching(watch, batch.through))
    }
    :following(follower) => {
      var next = follower
      text = next.next_batch(state)
      (text, :following(next))
    }
  }
}
