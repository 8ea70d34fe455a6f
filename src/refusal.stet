// Why a request was refused.
import ./names { Name, Ring }

// Another loft's pedigree that blocks a rename, so that the refusal can say whom to ask.
pub data ForeignChild { child: Ring, owner: Name }

pub table Refusal          | message: Str {
  unknown_command          | "there's no such command"
  bad_arguments            | "the command has too few or too many words"
  bad_ring                 | "a ring is up to 32 letters, digits and -_./ and starts with a letter or digit"
  same_bird                | "the two birds have to differ"
  no_pedigree              | "nobody has published that bird's pedigree"
  ring_taken               | "the new ring already has a pedigree"
  own_ancestor             | "that would make the bird its own ancestor"
  not_yours(ForeignChild?) | "that pedigree or arrival belongs to another loft"
  login_needed             | "only a loft that has logged in can publish or change anything"
  not_keeper               | "only the keeper of the studbook can assign a pedigree"
  no_loft                  | "no loft has that name"
  bad_token                | "no loft has that token"
  try_later                | "there have been too many wrong tokens from this address"
  too_deep                 | "that would make a line of more than 250 generations"
  over_quota               | "the loft already has as many as it may"
  no_memory                | "the broker has no memory for that rename now, so nothing was changed"
  bad_race                 | "a race is up to 32 letters, digits and -_./ and starts with a letter or digit"
  bad_time                 | "a time is written as 2026-05-30T07:00:00+02:00"
  bad_distance             | "a distance is a whole number of metres from 1 to 20040000"
  too_early                | "a bird has to arrive after its release"
  conflict                 | "the loft has published another arrival for that bird and release"
  withdrawn                | "that arrival is withdrawn, and CORRECT puts it back"
  bad_share                | "a minimum share is a fraction from 0 to 1, such as 1/8"
  bad_number               | "that isn't a whole number"
  no_watch                 | "this connection has no such watch"
  many_watches             | "a connection can have 100 watches"
  no_arrival               | "no arrival has that number yet"
}

pub fn Refusal.reply(self) -> Text {
  explanation: Text = if self is :not_yours(some(blocker)) {
    "the pedigree of its child {blocker.child} belongs to {blocker.owner}"
  } else {
    @message
  }

  "ERR {@name} {explanation}\n"
}

// After an unknown command, the client may be speaking another protocol. After a failed login, its
// next lines were meant for another loft than the connection's. So neither's later lines may run.
pub fn Refusal.ends_connection(self) -> Bool { self is :unknown_command | :bad_token | :try_later }
