// Finds out that a client has gone, while the broker works for him and has nothing to send.
//
// One who has closed his connection looks like one who has closed only his sending side, until
// something is sent. His system then resets the connection, and the write after that fails.
import tasks
import server/listener { Connection }

// A client is promised a silent second before WAIT, and the line before it may reach him late.
const interval = 1.25s

const never_woken = tasks.Notify.new()

// What the last check saw, and when the next is due.
pub type Probe { due: MonotonicTime, bytes_written: Int = 0, has_input_ended: Bool = false }

pub fn Probe.new() -> Probe { Probe { due: Clock.monotonic() + interval } }

// Replies are held back while more requests wait. Sending them now and then is probe enough.
pub fn Probe.after_reply(edit self, edit connection: Connection) {
  if Clock.monotonic() >= @due { @check(edit connection) }
}

// Does some of a catch-up's work, and gives it up if the client has gone. On a busy broker, just
// the wait for a turn can be long, so the checks go on meanwhile.
pub fn Probe.during<R, E>(
  edit self,
  edit connection: Connection,
  work: concurrent fn() -> R fails E,
) -> R {
  connection.flush()
  (_, outcome) = tasks.all(
    () => @keep_checking(edit connection),
    () => {
      done = work()
      tasks.cancel_siblings()
      done
    },
  )

  outcome
}

fn Probe.keep_checking(edit self, edit connection: Connection) {
  while Clock.monotonic() >= @due or tasks.sleep(@due - Clock.monotonic()) is :woke {
    // The end of the work mustn't cut a line short.
    tasks.uncanceled(forever, () => {
      if @has_input_ended and Net.bytes_written(connection.socket) == @bytes_written {
        connection.send("WAIT\n")
      }

      @check(edit connection)
    })
  }
}

fn Probe.check(edit self, edit connection: Connection) {
  connection.flush()
  connection.mark_idle()
  @bytes_written = Net.bytes_written(connection.socket)
  if connection.wait_for(never_woken, 0s, () => false) is :peer_closed { @has_input_ended = true }
  @due = Clock.monotonic() + interval
}
