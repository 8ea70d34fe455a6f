// Reads a line into a request. README.md describes the protocol.
import time
import ./arrivals { Correction }
import ./descent { Bloodline }
import ./flight { Flight, Metres }
import ./names { Name, Ring }
import ./refusal { Refusal }
import ./share { Minimum }
import ./studbook { Parents }

pub const unknown_parent = "-"

pub type WatchKind = watch | follow

pub type Request =
  | login(token: Text)
  | bird(bird: Ring, parents: Parents)
  | assign(bird: Ring, loft: Text)
  | rename(old_ring: Ring, new_ring: Ring)
  | pedigree(bird: Ring)
  | arrival(bird: Ring, race: Name, flight: Flight)
  | correct(number: Int, correction: Correction)
  | withdraw(number: Int)
  | watch(kind: WatchKind, bloodline: Bloodline, minimum: Minimum, after: Size?)
  | unwatch(id: Int)

pub fn parse(line: Str) -> Request {
  claim is_login(line) == (succeeds and result is :login(_))

  words = line.words().list()
  command = words.first() else fail Refusal.unknown_command
  arguments = words[1..]
  match command.upper_ascii() {
    // The token is all the rest of the line, so a malformed login fails as a wrong token does.
    "LOGIN" => :login(line.trim().trim_prefix(command).trim())
    "BIRD" => {
      [bird, sire, dam] = arguments else fail Refusal.bad_arguments
      :bird(parse_ring(bird), Parents { sire: parse_parent(sire), dam: parse_parent(dam) })
    }
    "ASSIGN" => {
      [bird, loft] = arguments else fail Refusal.bad_arguments
      :assign(parse_ring(bird), loft)
    }
    "RENAME" => {
      [old_word, new_word] = arguments else fail Refusal.bad_arguments
      (old_ring, new_ring) = (parse_ring(old_word), parse_ring(new_word))
      if old_ring == new_ring { fail Refusal.same_bird }
      :rename(old_ring, new_ring)
    }
    "PEDIGREE" => :pedigree(parse_ring(only_argument(arguments)))
    "ARRIVAL" => {
      [bird, race, released, arrived, metres] = arguments else fail Refusal.bad_arguments
      :arrival(parse_ring(bird), parse_race(race), parse_flight(released, arrived, metres))
    }
    "CORRECT" => {
      [number, race, arrived, metres] = arguments else fail Refusal.bad_arguments
      :correct(parse_number(number), parse_correction(race, arrived, metres))
    }
    "WITHDRAW" => :withdraw(parse_number(only_argument(arguments)))
    "WATCH" => parse_watch(:watch, arguments)
    "FOLLOW" => parse_watch(:follow, arguments)
    "UNWATCH" => :unwatch(parse_number(only_argument(arguments)))
    else => fail Refusal.unknown_command
  }
}

pub fn is_login(line: Str) -> Bool { line.words().first()?.upper_ascii() == "LOGIN" }

fn only_argument(arguments: [Str]) -> Str {
  [argument] = arguments else fail Refusal.bad_arguments
  argument
}

fn parse_ring(word: Str) -> Ring { names.parse_ring(word) else fail Refusal.bad_ring }

fn parse_parent(word: Str) -> Ring? {
  if word == unknown_parent { none } else { parse_ring(word) }
}

fn parse_race(word: Str) -> Name { Name.of(word) else fail Refusal.bad_race }

fn parse_time(word: Str) -> Moment { time.parse(word) else fail Refusal.bad_time }

fn parse_distance(word: Str) -> Metres {
  number = word.parse_digits(10) else fail Refusal.bad_distance
  Metres.of(number) else fail Refusal.bad_distance
}

fn parse_flight(release_time: Str, arrival_time: Str, distance: Str) -> Flight {
  released = parse_time(release_time)
  arrived = parse_time(arrival_time)
  metres = parse_distance(distance)
  if arrived <= released { fail Refusal.too_early }
  Flight { released, arrived, metres }
}

fn parse_correction(race: Str, arrived: Str, metres: Str) -> Correction {
  Correction {
    race: parse_race(race),
    arrived: parse_time(arrived),
    metres: parse_distance(metres),
  }
}

fn parse_watch(kind: WatchKind, arguments: [Str]) -> Request {
  match arguments {
    [bloodline, minimum] => :watch(kind, parse_bloodline(bloodline), parse_minimum(minimum), none)
    [bloodline, minimum, keyword, after] if keyword.upper_ascii() == "AFTER" => {
      :watch(kind, parse_bloodline(bloodline), parse_minimum(minimum), parse_number(after))
    }
    else => fail Refusal.bad_arguments
  }
}

fn parse_bloodline(word: Str) -> Bloodline {
  (before, after) = word.cut('+')
  first = parse_ring(before)
  second = parse_ring(after else return :ancestor(first))
  if first == second { fail Refusal.same_bird }
  :pair(first, second)
}

fn parse_minimum(word: Str) -> Minimum { Minimum.parse(word) else fail Refusal.bad_share }

fn parse_number(word: Str) -> Size {
  number = word.parse_digits(10) else fail Refusal.bad_number
  Size.of(number) else fail Refusal.bad_number
}
