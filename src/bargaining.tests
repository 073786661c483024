import ./samples { at, sample_flight, sample_policy }

// Weighs each offer in turn, and says what the agent answered.
fn answers(offers: [Int], max_counter_offers: u32, flight: Flight = sample_flight()) -> Text {
  var so_far = Bargaining { asked: flight.preferred }, words = List<Text>()
  for offer in offers {
    match weigh(flight, sample_policy(max_counter_offers), so_far, at(offer)) {
      :accept(time) => words.push("accept {(time - at(0)) / 1m}")
      :walk_away => words.push("walk away")
      :counter(next) => {
        words.push("counter {(next.asked - at(0)) / 1m}")
        so_far = next
      }
    }
  }

  words.join(", ")
}

// A flight whose window ends at minute 30.
fn flight_from(earliest: Int, preferred: Int) -> Flight {
  Flight { ..sample_flight(), earliest: at(earliest), preferred: at(preferred) }
}

test "an offer within the tolerance is accepted at once" {
  minute = each(-5, 0, 5)
  expect answers([minute], 2) == "accept {minute}"
}

test "a worse offer inside the window is met halfway" {
  expect answers([6], 2) == "counter 3"
  expect answers([-15], 2) == "counter -7"
  expect answers([30, 20, 12], 2) == "counter 15, counter 10, accept 12"
}

test "the agent takes the time that it asked for" {
  expect answers([30, 15], 9) == "counter 15, accept 15"
  expect answers([45, 7], 9) == "counter 7, accept 7"
}

test "when the offers stop improving, the best one is accepted" {
  expect answers([12, each(12, -12, 20, 45)], 9) == "counter 6, accept 12"
}

test "an offer outside the window is countered with its middle, and then its far end" {
  expect answers([31, 31, 31], 2) == "counter 7, counter -15, walk away"
  expect answers([-16, -16, 25], 2) == "counter 7, counter 30, accept 25"
  expect answers([40, 40, 8], 2, flight_from(5, preferred: 20)) == "counter 17, counter 5, accept 8"
}

test "after the middle, the ends take turns" {
  expect answers([60; 5], 4, flight_from(5, preferred: 10))
    == "counter 17, counter 5, counter 30, counter 5, walk away"
}

test "the middle isn't asked for if it's the preferred time" {
  expect answers([60; 5], 4, flight_from(0, preferred: 15))
    == "counter 0, counter 30, counter 0, counter 30, walk away"
}

test "without counter-offers, the window alone decides" {
  expect answers([-15], 0) == "accept -15"
  expect answers([30], 0) == "accept 30"
  expect answers([each(-16, 31)], 0) == "walk away"
}

test "a tolerance that's wider than the window doesn't widen it" {
  policy = Policy { ..sample_policy(0), tolerance: 24h }
  expect weigh(sample_flight(), policy, Bargaining { asked: at(0) }, at(31)) == :walk_away
}

test "any offers are answered inside the window" (
  flight: Flight,
  policy: Policy,
  offers: [Moment],
) {
  var so_far = Bargaining { asked: flight.preferred }
  for offer in offers {
    match weigh(flight, policy, so_far, offer) {
      :accept(time) => expect flight.earliest <= time <= flight.latest and offers.has(time)
      :walk_away => expect not flight.earliest <= offer <= flight.latest
      :counter(next) => {
        expect flight.earliest <= next.asked <= flight.latest
        so_far = next
      }
    }
  }
}
