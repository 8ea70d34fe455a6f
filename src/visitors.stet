// The places for visitors, who are served without a login. Other connections are kept for lofts.

pub shared port Visitors = Places { take_place, give_up }

// A place is given up when this is dropped, even by a panic.
pub unique type Place { id: Int } cleanup Visitors.give_up(id)

pub type Places { connections: Size, held: Set<Int> = Set(), last_id: Int = 0 }
  claim 4 * @held.size <= 3 * @connections
  claim every id in @held { id <= @last_id }

pub fn Places.new(connections: Size) -> Places { Places { connections } }

fn Places.take_place(edit self) -> Place? {
  claim (result is none) == (4 * ((old @held).size + 1) > 3 * @connections)
  claim @held.size == (old @held).size + if result is none { 0 } else { 1 }
  claim every id: Int { @held.has(id) == ((old @held).has(id) or result?.id == id) }

  if @held.size >= @connections * 3 / 4 { return none }
  @last_id += 1
  @held.add(@last_id)
  Place { id: @last_id }
}

// A cleanup may run twice, so no id is used again.
fn Places.give_up(edit self, id: Int) {
  claim every other: Int { @held.has(other) == ((old @held).has(other) and other != id) }

  @held.swap_remove(id)
}
