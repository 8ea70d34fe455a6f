// How a scene's lofts and fans talk to the broker, and read what it sends.
//
// A connection is known by a name. It's opened when it's first used, and then stays open.
import server/scenarios { write_bytes }

// The club's lofts. Piet is the keeper.
pub type Loft = jan | els | piet

pub fn Loft.token(self) -> Text { "{@name}-0123456789abcdef" }

// ## Sending requests

// Sends a request, and returns what comes back.
pub fn send(connection: Str, request: Str) -> Text {
  write_bytes(connection, "{request}\n", 10s).bytes().utf8_lossy().trim_end()
}

// Returns the name of the request's refusal, or the whole reply if it isn't refused.
pub fn outcome(connection: Str, request: Str) -> Text {
  reply = send(connection, request)
  ["ERR", name, ..] = reply.words().list() else return reply
  name
}

pub fn expect_ok(connection: Str, requests: [Str]) {
  for request in requests { expect send(connection, request).starts_with("OK") }
}

// Each case is a connection, its request and the refusal's name. The connection has to stay open.
pub fn expect_refusals(cases: [(Text, Text, Text)]) {
  for (connection, request, name) in cases {
    reply = write_bytes(connection, "{request}\n", 10s)
    expect reply.bytes().starts_with("ERR {name} ") and not reply.is_closed()
  }
}

pub fn log_in(connection: Str, loft: Loft) {
  expect send(connection, "LOGIN {loft.token()}") == "OK loft={loft.name}"
}

// Returns each bird's pedigree, or the name of its refusal.
pub fn pedigrees(birds: [Str]) -> List<Text> {
  birds.map(bird => outcome("reader", "PEDIGREE {bird}"))
}

// ## Reading notices

// Returns what has arrived on the connection, or does within a second.
pub fn receive(connection: Str) -> Text {
  write_bytes(connection, "", 1s).bytes().utf8_lossy().trim_end()
}

// Returns what the connection "fan" is sent for a loft's request.
pub fn brings(loft: Str, request: Str) -> Text {
  expect_ok(loft, [request])
  receive("fan")
}

// Returns one field of each MATCH line in the text.
pub fn matched(text: Str, field: Str) -> List<Text> {
  var values = List<Text>()
  for line in text.lines() {
    if not line.starts_with("MATCH ") { continue }
    for word in line.words() {
      if word.strip_prefix("{field}=") is some(value) { values.push(value) }
    }
  }

  values
}

// Returns the kind, the watch and the arrival of each notice in the text.
pub fn headings(text: Str) -> List<Text> {
  text.lines()
    .filter(line => line.contains(" arrival="))
    .map(line => line.words().list()[..3].join(" "))
}
