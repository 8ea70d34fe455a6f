// The visitors' places, and the connections that are kept for the lofts.
import tasks
import server/scenarios { close, wait, write_bytes }
import ../main { SharedAddress, room_for, with_limits }
import ./clients { Loft, expect_ok, log_in, outcome, send }

with scenarios

type ConnectionCount = Int where 1 <= it <= 9

type Move = watch | ask_in_vain | talk_nonsense | log_in | guess_token | hang_up
type ClientNumber = Int where 0 <= it <= 9
type Moves = List<(ClientNumber, Move)> where it.size <= 30
type Role = visitor | loft

data PlainRoom { connections: Int, roles: Map<Text, Role> = Map() }

fn PlainRoom.admits(self, client: Str, move: Move) -> Bool {
  if @roles.has(client) { return true }
  if @roles.size == @connections { return false }
  visitors = @roles.count((_, role) => role is :visitor)
  move is :log_in | :guess_token or 4 * (visitors + 1) <= 3 * @connections
}

fn PlainRoom.hang_up(edit self, client: Str) {
  close(client)
  wait(100ms)
  _ = @roles.swap_remove(client)
}

// Makes the move here and on the real broker.
fn PlainRoom.act(edit self, client: Str, move: Move) {
  (request, answer) = match move {
    :watch => ("WATCH HEN 0", "OK watch=")
    :ask_in_vain => ("PEDIGREE ?", "ERR bad_ring ")
    :talk_nonsense => ("HELLO", "ERR unknown_command ")
    :log_in => (" login {Loft.jan.token()}", "OK loft=jan")
    :guess_token => ("LOGIN nobody-0123456789abcdef", "ERR bad_token ")
    :hang_up => {
      _ = write_bytes(client, "", 100ms)  // He may not have connected yet.
      return @hang_up(client)
    }
  }

  reply = write_bytes(client, "{request}\n", 1s)
  if not @admits(client, move) {
    expect reply.bytes() == "BYE full\n" and reply.is_closed()
    return @hang_up(client)
  }

  expect reply.bytes().utf8_lossy().starts_with(answer)
  expect reply.is_closed() == (move is :talk_nonsense | :guess_token)
  if reply.is_closed() { return @hang_up(client) }
  @roles[client] = if move is :log_in { :loft } else { @roles.get(client) else :visitor }
}

test "whoever came and went, visitors get just their three quarters, and lofts the rest" (
  connections: ConnectionCount,
  address: SharedAddress,
  moves: Moves,
) {
  with_limits(room_for(connections), address, () => {
    var plain = PlainRoom { connections }
    for (number, move) in moves { plain.act("client-{number}", move) }
    for number in 0..connections { plain.act("fan-{number}", :watch) }
    for number in 0..connections { plain.act("loft-{number}", :log_in) }
    expect plain.roles.size == connections
    for client, _ in plain.roles { expect outcome(client, "PEDIGREE HEN") == "no_pedigree" }
  })
}

test "lofts get every free place, though they share a public address with the visitors" {
  with_limits(room_for(128), :public, () => {
    for number in 0..96 { expect_ok("fan-{number}", ["WATCH HEN 0"]) }
    for number in 0..32 { log_in("loft-{number}", :jan) }
  })
}

test "of visitors who ask at once, just one gets the last place" {
  with_limits(room_for(8), :local, () => {
    for number in 0..5 { expect_ok("fan-{number}", ["WATCH HEN 0"]) }
    replies = simulate(only: [], () => tasks.map_index(3, i => send("late-{i}", "WATCH HEN 0")))
    expect replies.sorted() == ["BYE full", "BYE full", "OK watch=1 after=0"]
  })
}
