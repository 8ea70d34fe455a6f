// Picks out the arrivals that a subscriber watches for, and writes his notices.
//
// A watch has a position in the saved arrivals, and not a queue. So a slow subscriber holds up
// nobody, takes no more memory than a quick one, and misses nothing.
part proofs/feed

import big { power }
import time
import ./arrivals { Arrival }
import ./budget { Budget, max_batch_arrivals }
import ./descent {
  Bloodline, Descent, Traced, bloodline_places, has_exact_paths, is_exact_share, is_traced_exactly,
  trace_back,
}
import ./edition { Edition }
import ./names { Ring }
import ./paths { Paths }
import ./share { Minimum, Share }
import ./state { State }
import ./studbook { Steps }

pub const match_heading = "MATCH "
pub const update_heading = "UPDATE "

// What a subscriber has asked to hear of, by WATCH or by FOLLOW.
pub data Watch { id: Int, bloodline: Bloodline, minimum: Minimum }

// All that a subscriber is told of one arrival.
pub data Notice { watch_id: Int, number: Int, arrival: Arrival, descent: Descent, family: Paths }

// The notices for a watch's next arrivals, up to number `through`, and the text that they're sent
// as.
pub data Batch { notices: ProofOnly<List<Notice>>, text: Text, through: Size }

// Returns the batch that goes on from arrival number `after`.
pub fn Watch.next_batch(self, state: State, after: Size) -> Batch {
  spec current = Edition { state }

  claim if after < state.arrivals.latest {
    after < result.through <= state.arrivals.latest
  } else {
    result.through == after
  }

  claim result.notices.map(notice => notice.number)
    == range_list(after + 1, result.through + 1).filter(number => @matches(current, number))
  claim every notice in result.notices { notice.is_true(self, current) }
  claim result.text == result.notices.flat_map(notice => match_heading.bytes + notice.body().bytes)

  edition = Edition { state }
  last = min(state.arrivals.latest, after + max_batch_arrivals)
  var notices: ProofOnly<List<Notice>> = proof_only([])
  var text = "", number = after

  // This can't outlast the batch, since a pedigree may be corrected before the next one.
  var traced = Traced(), budget = Budget()
  while number < last and budget.has_room() {
    // What was traced for one arrival is still exact for the next.
    invariant is_traced_exactly(edition, @bloodline, traced)

    number += 1
    size_before = text.size
    if @notice_of(edition, number, edit traced) is some(notice) {
      text.add(match_heading)
      text.add(notice.body())
      notices = proof_only(notices + [notice])
    }

    budget.count_arrival(text.size - size_before, traced.size)
  }

  Batch { notices, text, through: number }
}

// Returns the notices' bodies for as many of these arrivals as one batch has room for, with none
// for each that doesn't match, or that came after this edition.
pub fn Watch.notice_bodies(self, edition: Edition, numbers: [Int]) -> List<Text?> {
  claim min(numbers.size, 1) <= result.size <= numbers.size
  claim every index, body in result { (body is not none) == @matches(edition, numbers[index]) }

  var bodies = List<Text?>()
  var traced = Traced(), budget = Budget()
  while bodies.size < numbers.size and budget.has_room() {
    number = numbers[bodies.size]
    notice = if 1 <= number <= edition.latest_arrival() {
      @notice_of(edition, number, edit traced)
    } else {
      none
    }

    body = notice?.body()
    bytes = if body is some(text) { match_heading.size + text.size } else { 0 }
    budget.count_arrival(bytes, traced.size)
    bodies.push(body)
  }

  bodies
}

// Returns none if the arrival with this number is withdrawn, or doesn't reach the watch's minimum.
fn Watch.notice_of(self, edition: Edition, number: Int, edit traced: Traced) -> Notice? {
  proved require 1 <= number <= edition.latest_arrival()
  proved require is_traced_exactly(edition, @bloodline, traced)
  claim is_traced_exactly(edition, @bloodline, traced)
  claim (result is not none) == @matches(edition, number)
  claim if result is some(notice) { notice.number == number and notice.is_true(self, edition) }

  arrival = edition.arrival(number)
  if arrival.is_withdrawn { return none }

  descent = trace_back(edition, @bloodline, arrival.bird, edit traced)
  proof exact_share_decides(edition, @bloodline, arrival.bird, descent.share, @minimum)
  if not descent.share.reaches(@minimum) { return none }

  family = paths.behind(edition, @bloodline, traced, arrival.bird)
  Notice { watch_id: @id, number, arrival, descent, family }
}

// All that follows the heading, which is the same in a MATCH and in an UPDATE.
fn Notice.body(self) -> Text { "{@summary()}{path_lines(@family)}END\n" }

fn Notice.summary(self) -> Text {
  flight = @arrival.flight
  "watch={@watch_id} arrival={@number} bird={@arrival.bird} loft={@arrival.loft}"
    + " race={@arrival.race} arrived={time.format(flight.arrived)} metres={flight.metres}"
    + " speed={flight.speed_text()} share={@descent.share.text()} paths={@descent.path_count}\n"
}

fn path_lines(family: Paths) -> Text {
  var lines = ""
  for path in family.listed { lines.add("PATH {path.share.text()} {path.route}\n") }
  if not family.unlisted_count.is_zero() {
    lines.add("MORE {family.unlisted_share.text()} paths={family.unlisted_count}\n")
  }

  lines
}

// ## The terms of the claims

pub spec fn Watch.matches(self, edition: Edition, number: Int) -> Bool {
  opaque

  1 <= number <= edition.latest_arrival()
    and edition.numbered(number) is some(arrival)
    and not arrival.is_withdrawn
    and has_minimum(edition, @bloodline, arrival.bird, @minimum)
}

// Far enough back, the bloodline has some of the places in the bird's pedigree, and at least the
// minimum part of them.
spec fn has_minimum(edition: Edition, bloodline: Bloodline, bird: Ring, minimum: Minimum) -> Bool {
  any back: Steps {
    back.count >= 0
      and is_enough(bloodline_places(edition, bloodline, bird, back.count), back.count, minimum)
  }
}

spec fn is_enough(places: Int, generation: Int, minimum: Minimum) -> Bool {
  places > 0
    and places * minimum.denominator.value() >= minimum.numerator.value() * power(2, generation)
}

spec fn Notice.is_true(self, watch: Watch, edition: Edition) -> Bool {
  opaque

  (bloodline, bird) = (watch.bloodline, @arrival.bird)
  @watch_id == watch.id
    and @arrival == edition.numbered(@number)
    and is_exact_share(edition, bloodline, bird, @descent.share)
    and has_exact_paths(edition, bloodline, bird, @descent)
    and @family.are_real(edition, bloodline, bird)
    and @family.are_largest(edition, bloodline, bird, 64)
    and @family.add_up(edition, bloodline, bird)
}
