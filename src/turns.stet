// Shares a connection's time between its notices and its requests, so that neither waits long.
//
// Notices go ahead of each request until they have taken a whole turn. The requests that are
// waiting then have a turn to themselves.

const turn = 50ms

pub type Turns { time_for_notices: Duration, requests_until: MonotonicTime }

pub fn Turns.new() -> Turns {
  Turns { time_for_notices: turn, requests_until: Clock.monotonic() }
}

// Calls `send_notices` with the time at which it should stop, unless it's the requests' turn.
pub fn Turns.offer<E>(
  edit self,
  is_request_waiting: Bool,
  send_notices: fn(MonotonicTime) fails E,
) {
  began = Clock.monotonic()
  if not is_request_waiting { @time_for_notices = turn } else if began < @requests_until { return }

  deadline = began + @time_for_notices
  send_notices(deadline)

  ended = Clock.monotonic()
  if ended < deadline {
    @time_for_notices = deadline - ended
  } else {
    @time_for_notices = turn
    @requests_until = ended + turn
  }
}
