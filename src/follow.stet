// Keeps a follower's list true.
//
// The list isn't stored. It's what his watch matched at one version of the state, so it can be
// worked out again from the history. A *pass* takes it to a later version, by comparing the notices
// of the two in order of number. So a follower takes the same memory however long his list is, and
// however far behind he is.
import ./affected { OutOfSteps, Search }
import ./budget { max_batch_arrivals }
import ./edition { Edition }
import ./feed { Watch, match_heading, update_heading }
import ./state { State, Version }

// There's no room to keep what a search finds, so each batch searches again. A pass gives that up
// once it has cost about as much as comparing every arrival would, but no sooner than this.
const min_search_budget = 1_000

// This bounds the memory of one search.
const max_search_steps = 50_000

// The list is as of `target` for the arrivals up to number `through`, and as of `told` for the
// rest. Between passes, the two versions are the same. He follows only those after number `start`.
pub type Follower {
  pub readonly watch: Watch,
  start: Size,
  pub readonly told: Version,
  target: Version,
  through: Size,
  search_budget: Int = 0,
}
  claim @start <= @through

// His list starts empty, as if no arrival had come since number `start`.
pub fn Follower.new(watch: Watch, start: Size, now: Version) -> Follower {
  told = Version { ..now, arrivals: start }
  Follower { watch, start, told, target: told, through: start }
}

// The body of an arrival's notice as it's on his list, and as it should be.
data Comparison { number: Int, listed: Text?, matching: Text? }

// Returns the next notices to send, and counts them as sent.
pub fn Follower.next_batch(edit self, state: State, limit: Size = max_batch_arrivals) -> Text {
  @compare_next(state, limit).map(comparison => comparison.notice(@watch.id)).join("")
}

fn Comparison.notice(self, watch_id: Int) -> Text {
  if @listed == @matching { return "" }
  body = @matching else return "DROP watch={watch_id} arrival={@number}\n"
  heading = if @listed is none { match_heading } else { update_heading }
  "{heading}{body}"
}

fn Follower.compare_next(edit self, state: State, limit: Size) -> List<Comparison> {
  claim every index, comparison in result {
    (comparison.listed is not none) == (old self).lists(state, comparison.number)
      and (comparison.matching is not none) == @lists(state, comparison.number)
      and every earlier in 0..index { result[earlier].number != comparison.number }
  }

  if @told == @target {
    @target = state.version()
    @through = @start
    @search_budget = max(@told.arrivals - @start, min_search_budget)
  }

  numbers = @next_numbers(state, limit)

  // One version is traced after the other, so this takes no more memory than a WATCH's batch.
  listed = @watch.notice_bodies(Edition { state, version: @told }, numbers)
  matching = @watch.notice_bodies(Edition { state, version: @target }, numbers[..listed.size])

  if not matching.is_empty() { @through = numbers[matching.size - 1] }
  if matching.size == numbers.size and numbers.size < limit { @told = @target }
  List.filled_by(matching.size, index => Comparison {
    number: numbers[index],
    listed: listed[index],
    matching: matching[index],
  })
}

// The next arrivals to compare. There are `limit` of them, unless they're the last of the pass.
fn Follower.next_numbers(edit self, state: State, limit: Size) -> List<Int> {
  claim affected.are_rising(result, @through)

  found = @search(state, limit) else return numbers_after(@through, @target.arrivals, limit)
  found + numbers_after(@told.arrivals, @target.arrivals, limit - found.size)
}

// The next of the older arrivals that may have changed, or none if each has to be compared.
fn Follower.search(edit self, state: State, limit: Size) -> List<Int>? {
  if @through >= @told.arrivals or @search_budget == 0 { return none }

  steps = min(@search_budget, max_search_steps)
  var search = Search {
    state,
    bloodline: @watch.bloodline,
    earlier: @told,
    later: @target,
    steps_left: steps,
  }

  found = search.arrivals(@through, limit) catch OutOfSteps(_) {
    @search_budget = 0
    return none
  }

  @search_budget -= steps - search.steps_left
  found
}

fn numbers_after(after: Int, last: Int, limit: Int) -> List<Int> {
  List.filled_by(min(last - after, limit), index => after + 1 + index)
}

// ## The terms of the claims

spec fn Follower.lists(self, state: State, number: Int) -> Bool {
  version = if number <= @through { @target } else { @told }
  number > @start and @watch.matches(Edition { state, version }, number)
}
