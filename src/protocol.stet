// Reads a line into a request. README.md describes the protocol.
import ./names { Ring }
import ./refusal { Refusal }
import ./studbook { Parents }

pub const unknown_parent = "-"

pub type Request = login(token: Text) | bird(bird: Ring, parents: Parents) | pedigree(bird: Ring)

pub fn parse(line: Str) -> Request {
  words = line.words().list()
  command = words.first() else fail Refusal.unknown_command
  arguments = words[1..]
  match command.upper_ascii() {
    "LOGIN" => :login(only_argument(arguments))
    "BIRD" => {
      [bird, sire, dam] = arguments else fail Refusal.bad_arguments
      :bird(parse_ring(bird), Parents { sire: parse_parent(sire), dam: parse_parent(dam) })
    }
    "PEDIGREE" => :pedigree(parse_ring(only_argument(arguments)))
    else => fail Refusal.unknown_command
  }
}

fn only_argument(arguments: [Str]) -> Str {
  [argument] = arguments else fail Refusal.bad_arguments
  argument
}

fn parse_ring(word: Str) -> Ring { names.parse_ring(word) else fail Refusal.bad_ring }

fn parse_parent(word: Str) -> Ring? {
  if word == unknown_parent { none } else { parse_ring(word) }
}
