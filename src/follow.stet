// Keeps a follower's list true.
//
// The list isn't stored. It's what his watch matched at one version of the state, so it can be
// worked out again from the history. A *pass* takes it to a later version, by comparing the notices
// of the two in order of number. So a follower takes the same memory however long his list is, and
// however far behind he is.
import ./edition { Edition }
import ./feed { Watch, max_batch_arrivals }
import ./state { State, Version }

// The list is as of `target` for the arrivals up to number `through`, and as of `told` for the
// rest. Between passes, the two versions are the same. The watch's `after` never moves.
pub type Follower {
  pub readonly watch: Watch,
  pub readonly told: Version,
  target: Version,
  through: Size,
}

// His list starts empty, as if no arrival had come since the watch's `after`.
pub fn Follower.new(watch: Watch, now: Version) -> Follower {
  told = Version { ..now, arrivals: watch.after }
  Follower { watch, told, target: told, through: watch.after }
}

// Returns the next notices to send, and counts them as sent.
pub fn Follower.next_batch(edit self, state: State, limit: Size = max_batch_arrivals) -> Text {
  if @told == @target {
    @target = state.version()
    @through = @watch.after
  }

  numbers = @next_numbers(limit)
  listed = @notices_at(state, @told, numbers)
  matching = @notices_at(state, @target, numbers[..listed.size])

  var text = ""
  for index, notice in matching {
    text.add(difference(@watch.id, numbers[index], listed[index], notice))
    @through = numbers[index]
  }

  if matching.size == numbers.size and numbers.size < limit { @told = @target }
  text
}

// The next arrivals to compare. There are `limit` of them, unless they're the last of the pass.
fn Follower.next_numbers(self, limit: Size) -> List<Int> {
  List.filled_by(min(@target.arrivals - @through, limit), i => @through + 1 + i)
}

fn Follower.notices_at(self, state: State, version: Version, numbers: [Int]) -> List<Text?> {
  @watch.notice_texts(Edition { state, version }, numbers)
}

// What to send of an arrival, given its MATCH notice as it's listed and as it should be.
fn difference(watch_id: Int, number: Int, listed: Text?, matching: Text?) -> Text {
  if listed == matching { return "" }
  notice = matching else return "DROP watch={watch_id} arrival={number}\n"
  if listed is none { notice } else { "UPDATE{notice.trim_prefix("MATCH")}" }
}
