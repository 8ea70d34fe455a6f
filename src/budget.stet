// The limits of one batch of notices.

// A batch ends at either limit, so that the subscriber's other watches and commands get a turn.
pub const max_batch_arrivals = 256
const max_batch_bytes = 64 << 10

// It also ends once it holds this many ancestors besides those of its first arrival. Those don't
// count, so that the birds of one huge family can still share the work of tracing it.
const max_further_ancestors = 50_000

// What a batch has used so far.
pub type Budget { bytes: Int = 0, further_ancestors: Int = 0, ancestors_of_first: Size? = none }

pub fn Budget.new() -> Budget { Budget {} }

pub fn Budget.has_room(self) -> Bool {
  @bytes < max_batch_bytes and @further_ancestors < max_further_ancestors
}

// `bytes` is the size of this arrival's notice, and `ancestors` is how many the whole batch holds.
pub fn Budget.count_arrival(edit self, bytes: Int, ancestors: Size) {
  of_first = @ancestors_of_first else ancestors
  @ancestors_of_first = of_first
  @further_ancestors = ancestors - of_first
  @bytes += bytes
}
