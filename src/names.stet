// The names that clients give to things. Each is one word, so that none can break a line of the
// protocol when it's sent on to another client.

const max_name_size = 32

pub type Name = Text where is_name(it)

// A bird is known by its ring number. It's kept in upper case, so that two spellings are one bird.
pub type Ring = Text where is_name(it) and it == it.upper_ascii()

fn is_name(text: Str) -> Bool {
  1 <= text.size <= max_name_size
    and (text[0].is_letter() or text[0].is_digit())
    and text.bytes.all(byte => byte.is_letter() or byte.is_digit() or byte is '-' | '_' | '.' | '/')
}

pub fn parse_ring(word: Str) -> Ring? { Ring.of(word.upper_ascii()) }

expect parse_ring("be24-6012345") == "BE24-6012345"
expect parse_ring("A".repeat(32)) is not none
expect parse_ring("A".repeat(33)) is none
expect parse_ring(each("", "-", "?", "A+B", "A=B", "A\rB", "É")) is none
