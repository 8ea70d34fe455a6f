// Keeps a follower's list true.
//
// The list isn't stored. It's what his watch matched at one version of the state, so it can be
// worked out again from the history. A *pass* takes it to a later version, by comparing the notices
// of the two in order of number. So a follower takes the same memory however long his list is, and
// however far behind he is.
import ./affected { OutOfSteps, Search }
import ./edition { Edition }
import ./feed { Watch, max_batch_arrivals }
import ./state { State, Version }

// There's no room to keep what a search finds, so each batch searches again. A pass gives that up
// once it has cost about as much as comparing every arrival would, but no sooner than this.
const min_search_budget = 1_000

// This bounds the memory of one search.
const max_search_steps = 50_000

// The list is as of `target` for the arrivals up to number `through`, and as of `told` for the
// rest. Between passes, the two versions are the same. The watch's `after` never moves.
pub type Follower {
  pub readonly watch: Watch,
  pub readonly told: Version,
  target: Version,
  through: Size,
  search_budget: Int = 0,
}

// His list starts empty, as if no arrival had come since the watch's `after`.
pub fn Follower.new(watch: Watch, now: Version) -> Follower {
  told = Version { ..now, arrivals: watch.after }
  Follower { watch, told, target: told, through: watch.after }
}

// Returns the next notices to send, and counts them as sent.
pub fn Follower.next_batch(edit self, state: State, limit: Size = max_batch_arrivals) -> Text {
  if @told == @target {
    @target = state.version()
    @through = @watch.after
    @search_budget = max(@told.arrivals - @watch.after, min_search_budget)
  }

  numbers = @next_numbers(state, limit)
  listed = @notices_at(state, @told, numbers)
  matching = @notices_at(state, @target, numbers[..listed.size])

  var text = ""
  for index, notice in matching {
    text.add(difference(@watch.id, numbers[index], listed[index], notice))
    @through = numbers[index]
  }

  if matching.size == numbers.size and numbers.size < limit { @told = @target }
  text
}

// The next arrivals to compare. There are `limit` of them, unless they're the last of the pass.
fn Follower.next_numbers(edit self, state: State, limit: Size) -> List<Int> {
  found = @search(state, limit) else return numbers_after(@through, @target.arrivals, limit)
  found + numbers_after(@told.arrivals, @target.arrivals, limit - found.size)
}

// The next of the older arrivals that may have changed, or none if each has to be compared.
fn Follower.search(edit self, state: State, limit: Size) -> List<Int>? {
  if @through >= @told.arrivals or @search_budget == 0 { return none }

  steps = min(@search_budget, max_search_steps)
  var search = Search {
    state,
    bloodline: @watch.bloodline,
    earlier: @told,
    later: @target,
    steps_left: steps,
  }

  found = search.arrivals(@through, limit) catch OutOfSteps(_) {
    @search_budget = 0
    return none
  }

  @search_budget -= steps - search.steps_left
  found
}

fn numbers_after(after: Int, last: Int, limit: Int) -> List<Int> {
  List.filled_by(min(last - after, limit), index => after + 1 + index)
}

fn Follower.notices_at(self, state: State, version: Version, numbers: [Int]) -> List<Text?> {
  @watch.notice_texts(Edition { state, version }, numbers)
}

// What to send of an arrival, given its MATCH notice as it's listed and as it should be.
fn difference(watch_id: Int, number: Int, listed: Text?, matching: Text?) -> Text {
  if listed == matching { return "" }
  notice = matching else return "DROP watch={watch_id} arrival={number}\n"
  if listed is none { notice } else { "UPDATE{notice.trim_prefix("MATCH")}" }
}
