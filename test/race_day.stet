// Twenty fans each follow one dam, late in a season, while a loft publishes and corrects pedigrees.
import tasks
import ./broker { Client, arrival_of, connect, send_all }

const dam_count = 20
const bird_count = 2_500
const arrivals_per_bird = 20

fn dam_of(bird: Int) -> Text { "H{bird % dam_count + 1}" }

type Fan { client: Client, list: Set<Text> = Set() }

fn Fan.expect_matches(edit self, count: Int) {
  for _ in 0..count {
    if not @list.add(@client.read_notice("MATCH")) { panic("a listed arrival got a MATCH") }
  }
}

fn Fan.expect_drops(edit self, count: Int) {
  for _ in 0..count {
    if not @list.swap_remove(@client.read_notice("DROP")) {
      panic("an unlisted arrival got a DROP")
    }
  }
}

fn Fan.expect_nothing_else(edit self) {
  @client.end_input()
  @client.expect_close()
}

fn follow_the_season() -> List<Fan> {
  send_all("jan", bird_count, bird => {
    ["BIRD OLD-{bird} - {dam_of(bird)}"]
      + List.filled_by(arrivals_per_bird, year => arrival_of("OLD-{bird}", 2_000 + year))
  })

  tasks.map_index(dam_count, dam => {
    var fan = Fan { client: connect() }
    fan.client.request("FOLLOW {dam_of(dam)} 0 AFTER 0")
    fan.expect_matches(2_500)
    fan
  })
}

fn try_late_pedigrees(edit fans: List<Fan>) {
  send_all("jan", bird_count, bird => [
    arrival_of("NEW-{bird}"),
    "BIRD NEW-{bird} - {dam_of(bird)}",
  ])
  published = Clock.monotonic()
  for edit fan in fans { fan.expect_matches(125) }
  if Clock.monotonic() - published > 10s { panic("the notices took over ten seconds") }
}

// Nobody reads until the loft has every reply, and H1's fan reads nothing for twenty seconds.
fn try_giving_all_one_dam(edit fans: List<Fan>) {
  stalled = Clock.monotonic()
  send_all("jan", bird_count, bird => ["BIRD OLD-{bird} - H1"])
  fans[1].client.end_input()
  for edit fan in fans[1..] {
    fan.expect_drops(2_500)
    fan.expect_nothing_else()
  }

  _ = tasks.sleep(20s - (Clock.monotonic() - stalled))
  fans[0].expect_matches(47_500)
  fans[0].expect_nothing_else()
}

fn main() {
  process = broker.start(memory: "256M")
  var fans = follow_the_season()
  try_late_pedigrees(edit fans)
  try_giving_all_one_dam(edit fans)
  broker.stop(process)
}
