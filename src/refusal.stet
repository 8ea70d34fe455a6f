// Why a request was refused. The client gets "ERR", the case's name and its message.
pub table Refusal | message: Str {
  unknown_command | "there's no such command"
  bad_arguments   | "the command has too few or too many words"
  bad_ring        | "a ring is up to 32 letters, digits and -_./ and starts with a letter or digit"
  same_bird       | "the two birds have to differ"
  no_pedigree     | "nobody has published that bird's pedigree"
  own_ancestor    | "that would make the bird its own ancestor"
}
