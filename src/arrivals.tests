fn arrival(loft: Name, bird: Ring, day: Int = 0) -> Arrival {
  released = Moment.epoch() + 24h * day
  Arrival {
    loft,
    bird,
    race: "Noyon",
    flight: Flight { released, arrived: released + 3h, metres: 220_000 },
  }
}

test "an arrival is a new one if its bird, its loft or its release differs" {
  var arrivals = Arrivals()
  expect arrivals.record(arrival("jan", "A")) == 1
  expect arrivals.record(arrival("jan", "B")) == 2
  expect arrivals.record(arrival("els", "A")) == 3
  expect arrivals.record(arrival("jan", "A", day: 7)) == 4
  expect arrivals.record(arrival("jan", "A")) == 1
  expect arrivals.latest == 4
}

test "a second arrival with another race, time or distance is refused, and the first one stands" {
  first = arrival("jan", "A")
  second = each(
    Arrival { ..first, race: "Bourges" },
    Arrival { ..first, flight: Flight { ..first.flight, arrived: first.flight.arrived - 1us } },
    Arrival { ..first, flight: Flight { ..first.flight, metres: 220_001 } },
  )

  var arrivals = Arrivals()
  expect arrivals.record(first) == 1
  expect arrivals.record(second) fails :conflict
  expect arrivals.latest == 1 and arrivals.at(1) == first
}

// No test publishes this many, and the proof would allow a lower quota.
expect max_arrivals_per_loft == 1_000_000

test "a loft at its quota can still repeat an arrival, and doesn't hold up another loft" {
  var arrivals = Arrivals()
  expect arrivals.record(arrival("jan", "A"), quota: 1) == 1
  expect arrivals.record(arrival("jan", "B"), quota: 1) fails :over_quota
  expect arrivals.record(arrival("jan", "A"), quota: 1) == 1
  expect arrivals.record(arrival("els", "B"), quota: 1) == 2
}

test "a loft at its quota can withdraw and correct, which takes no number and makes no room" {
  var arrivals = Arrivals()
  first = arrival("jan", "A")
  expect arrivals.record(first, quota: 1) == 1

  arrivals.withdraw("jan", 1, none)
  expect arrivals.record(first, quota: 1) fails :withdrawn
  expect arrivals.record(arrival("jan", "B"), quota: 1) fails :over_quota

  correction = Correction { race: "Pau", arrived: first.flight.released + 1us, metres: 5 }
  expect arrivals.correct("jan", 1, correction).race == "Pau"
  expect arrivals.record(arrival("jan", "B"), quota: 1) fails :over_quota
  expect arrivals.record(arrival("els", "B"), quota: 1) == 2
}
