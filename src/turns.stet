// Shares a connection's time among its requests and each of its watches, so that none waits long.
//
// Notices go ahead of each request until they have taken a whole turn. The requests that are
// waiting then have a turn to themselves. The watches share the notices' time in *rounds*, of one
// batch each. A round that outlasts a turn goes on in the next.
import ./subscription { Subscription }

const turn = 50ms

// The watches that are each to have a batch, by their ids. Newer ones wait for the next round, so
// that adding watches can't hold up the old ones.
data Round { after: Int, through: Int }

fn Round.has(self, watch: Subscription) -> Bool { @after < watch.id() <= @through }

pub type Turns {
  time_for_notices: Duration,
  requests_until: MonotonicTime,
  rest_of_round: Round? = none,
}

pub fn Turns.new() -> Turns {
  Turns { time_for_notices: turn, requests_until: Clock.monotonic() }
}

// Goes round the watches for what's left of the notices' turn. Returns false, having done nothing,
// if it's the requests' turn.
pub fn Turns.offer<E>(
  edit self,
  edit watches: [Subscription],
  is_request_waiting: Bool,
  send_batch: fn(edit Subscription) -> Bool fails E,
) -> Bool {
  began = Clock.monotonic()
  if is_request_waiting and began < @requests_until { return false }
  if not is_request_waiting { @time_for_notices = turn }

  deadline = began + @time_for_notices
  @go_round(edit watches, deadline, send_batch)

  ended = Clock.monotonic()
  if ended < deadline {
    @time_for_notices = deadline - ended
  } else {
    @time_for_notices = turn
    @requests_until = ended + turn
  }

  true
}

// Goes on with the round, or begins one, until it ends or a batch passes the deadline. The watches
// are in order of id, and `send_batch` returns false for one that's up to date.
pub fn Turns.go_round<E>(
  edit self,
  edit watches: [Subscription],
  deadline: MonotonicTime?,
  send_batch: fn(edit Subscription) -> Bool fails E,
) {
  round = @rest_of_round.take() else Round { after: 0, through: watches.last()?.id() else 0 }
  for edit watch in watches {
    if not round.has(watch) { continue }
    has_sent = send_batch(edit watch)
    if has_sent and deadline is some(time) and Clock.monotonic() >= time {
      @rest_of_round = Round { ..round, after: watch.id() }
      return
    }
  }
}
