// A hen with up to a whole quota of young, whose loft renames her to and fro.
import tasks
import ./broker { Client, arrival_of, connect, log_in, send_all }
import ./deepest

// Every family's hen has this dam.
pub const granddam = "GD"

pub type Family {
  loft: Text,
  client: Client,
  pub readonly hen: Text,
  other_ring: Text,
  young: Int = 0,
}

fn ring(loft: Str, name: Str) -> Text {
  "{loft.first_bytes(1)}{name}".upper_ascii().pad_end(32, 'X')
}

pub fn Family.new(loft: Str, young: Int) -> Family {
  var family = Family {
    loft,
    client: log_in(loft),
    hen: ring(loft, "HEM"),
    other_ring: ring(loft, "HEN"),
  }

  family.client.request("BIRD {family.hen} - {granddam}")
  family.grow_to(young)
  family
}

fn Family.cock(self) -> Text { ring(@loft, "COCK") }

pub fn Family.child(self, index: Int) -> Text { ring(@loft, "{index}-") }

pub fn Family.grow_to(edit self, young: Int) {
  parents = "{@cock()} {@hen}"
  send_all(@loft, young - @young, i => ["BIRD {@child(@young + i)} {parents}"])
  @young = young
}

pub fn Family.reconnect(edit self) { @client = log_in(@loft) }

pub fn Family.send_rename(edit self, may_lack_memory: Bool) {
  @client.connection.send("RENAME {@hen} {@other_ring}\n")
  reply = @client.read_line() catch reason { panic("the rename got no reply: {reason}") }
  if reply == "OK" {
    swap(edit @hen, edit @other_ring)
  } else if not may_lack_memory or not reply.starts_with("ERR no_memory ") {
    panic("the rename got {reply}")
  }
}

// Expects the hen and all her young to have the ring that was last confirmed.
pub fn Family.expect_pedigrees(edit self) {
  @client.request("PEDIGREE {@hen}", "OK sire=- dam={granddam} loft={@loft}")
  @client.request("PEDIGREE {@other_ring}", "ERR no_pedigree")

  expected = "OK sire={@cock()} dam={@hen} loft={@loft}"
  lookups = List.filled_by(@young, i => "PEDIGREE {@child(i)}\n")
  for chunk in lookups.chunks(500) {
    @client.connection.send(chunk.join(""))
    for _ in chunk { @client.expect_line(expected) }
  }
}

// Expects the reply to be true of all the young, which are looked up on the same connection.
pub fn Family.rename(edit self, may_lack_memory: Bool) {
  @send_rename(may_lack_memory)
  @expect_pedigrees()
}

pub fn Family.rename_five_times(edit self, may_lack_memory: Bool) {
  for time in 0..5 {
    if time > 0 { _ = tasks.sleep(2s) }
    @rename(may_lack_memory)
  }
}

// 90 visitors ask for the longest notices that there are, and don't read them.
pub fn stall_visitors() -> List<Client> {
  var els = log_in("els"), visitors = List.filled_by(90, _ => connect())
  deepest.publish(edit els, arrivals: 40)
  for edit visitor in visitors { visitor.connection.send("{deepest.catch_up_request}\n") }

  _ = tasks.sleep(15s)
  visitors
}
