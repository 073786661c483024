import ./protocol { Answer }
import ./samples { at, id, reply, sample_flight, sample_policy, sent, slot }

const round_time = sample_policy().round_time

// A negotiation with its outbox, and a clock that the test moves.
type Bench { negotiation: Negotiation, outbox: Outbox, now: MonotonicTime }

// Begins with the request made, as message 1.
fn Bench.new(policy: Policy = sample_policy(), flight: Flight = sample_flight()) -> Bench {
  var bench = Bench {
    negotiation: Negotiation(flight, policy),
    outbox: Outbox(),
    now: Clock.monotonic(),
  }

  bench.wait(0s)
  bench
}

fn Bench.wait(edit self, time: Duration) {
  @now += time
  @negotiation.tick(@now, edit @outbox)
}

fn Bench.hear(edit self, in_reply_to: Int, answer: Answer) {
  @negotiation.hear(reply(in_reply_to, answer), @now, edit @outbox)
}

fn Bench.state(self) -> State { @negotiation.state() }

fn Bench.sent(self) -> Text {
  @outbox.unsent.map(message => "{message.kind.name} {(message.slot.time - at(0)) / 1m}").join(", ")
}

test "a slot is held once it's offered, accepted and confirmed" {
  var bench = Bench()
  expect bench.state() == :awaiting_offer
  bench.hear(1, :offer(slot(20)))
  expect bench.state() == :awaiting_offer
  bench.hear(2, :offer(slot(10)))
  expect bench.state() == :awaiting_confirmation(slot(10))
  bench.hear(3, :confirmation(slot(10)))
  expect bench.state() == :confirmed(slot(10))
  expect bench.sent() == "request 0, counter_offer 10, confirm 10"
  expect bench.negotiation.history == [
    sent(1, :request, 0),
    :offered(slot(20)),
    sent(2, :counter_offer, 10),
    :offered(slot(10)),
    sent(3, :confirm, 10),
    :confirmed(slot(10)),
  ]
}

test "the agent gives up when no offer is inside the window" {
  var bench = Bench()
  for number in 1..=3 { bench.hear(number, :offer(slot(45))) }
  expect bench.state() == :gave_up(:no_acceptable_offer)
  expect bench.sent() == "request 0, counter_offer 7, counter_offer -15"
}

test "a retry asks for the middle of the window again" {
  var bench = Bench()
  bench.hear(1, :offer(slot(45)))
  bench.wait(round_time)
  bench.hear(3, :offer(slot(45)))
  expect bench.sent() == "request 0, counter_offer 7, request 0, counter_offer 7"
}

test "a declined request isn't made again" {
  var bench = Bench()
  bench.hear(1, :decline)
  expect bench.state() == :gave_up(:declined) and bench.sent() == "request 0"
}

test "a declined counter-offer falls back on the best offer" {
  var bench = Bench()
  bench.hear(1, :offer(slot(20)))
  bench.hear(2, :decline)
  expect bench.state() == :awaiting_confirmation(slot(20))
}

test "a declined confirm uses a retry" {
  var bench = Bench()
  bench.hear(1, :offer(slot(0)))
  bench.hear(2, :decline)
  bench.hear(4, :offer(slot(5)))
  bench.hear(5, :decline)
  expect bench.state() == :gave_up(:declined)
  expect bench.sent() == "request 0, confirm 0, release 0, request 0, confirm 5, release 5"
}

test "a reply to another round is recorded, and changes nothing" {
  var bench = Bench()
  bench.hear(1, :offer(slot(20)))
  stray = reply(each(1, 3), each(:offer(slot(0)), :decline))
  bench.hear(stray.in_reply_to, stray.answer)
  expect bench.state() == :awaiting_offer and bench.sent() == "request 0, counter_offer 10"
  expect bench.negotiation.history.last() == :ignored(stray)
}

test "an old decline, or any offer, doesn't end the wait for a confirmation" {
  var bench = Bench()
  bench.hear(1, :offer(slot(20)))
  bench.hear(2, :offer(slot(10)))
  (in_reply_to, answer) = each(
    (1, Answer.decline),
    (2, Answer.decline),
    (4, Answer.decline),
    (2, Answer.offer(slot(0))),
    (3, Answer.offer(slot(0))),
  )
  bench.hear(in_reply_to, answer)
  expect bench.negotiation.history.last() == :ignored(reply(in_reply_to, answer))
  expect bench.sent() == "request 0, counter_offer 10, confirm 10"

  bench.hear(3, :confirmation(slot(10)))
  expect bench.state() == :confirmed(slot(10))
}

test "an offer for another airport or movement is ignored" {
  var bench = Bench()
  bench.hear(
    1,
    :offer(each(Slot { ..slot(0), airport: "LGW" }, Slot { ..slot(0), movement: :landing })),
  )
  expect bench.state() == :awaiting_offer and bench.sent() == "request 0"
}

test "silence is retried as often as the policy says" {
  retries = each(0, 1, 3)
  var bench = Bench(sample_policy(max_retries: u32(retries)))
  for _ in 0..=retries {
    bench.wait(round_time - 1us)
    expect bench.state() == :awaiting_offer
    bench.wait(1us)
  }

  expect bench.state() == :gave_up(:no_answer)
  expect bench.outbox.unsent.size == retries + 1
}

test "a flight that's requested again gets all its retries back" {
  var bench = Bench(sample_policy(max_retries: 2))
  for _ in 0..3 { bench.wait(round_time) }
  expect bench.state() == :gave_up(:no_answer)

  bench.negotiation.reopen(sample_flight())
  bench.wait(0s)
  for _ in 0..3 {
    expect bench.state() == :awaiting_offer
    bench.wait(round_time)
  }

  expect bench.state() == :gave_up(:no_answer) and bench.outbox.unsent.size == 2 * 3
}

test "each round has its own deadline" {
  var bench = Bench(sample_policy(max_retries: 0))
  bench.wait(round_time - 1s)
  bench.hear(1, :offer(slot(20)))
  bench.wait(round_time - 1s)
  bench.hear(2, :offer(slot(10)))
  bench.wait(round_time - 1us)
  bench.hear(3, :confirmation(slot(10)))
  expect bench.state() == :confirmed(slot(10))
  bench.wait(24h)
  expect bench.state() == :confirmed(slot(10))
}

test "an offer that has lapsed is no fallback" {
  var bench = Bench()
  bench.hear(1, :offer(slot(20)))
  bench.wait(round_time)
  bench.hear(3, :decline)
  expect bench.state() == :gave_up(:declined)
  expect bench.sent() == "request 0, counter_offer 10, request 0"
}

test "a confirmation at the deadline is refused, even before a tick" {
  var bench = Bench(sample_policy(max_retries: 0))
  bench.hear(1, :offer(slot(0)))
  bench.now += round_time
  bench.hear(2, :confirmation(slot(0)))
  expect bench.state() == :gave_up(:no_answer)
  expect bench.negotiation.history[3..] == [
    :lapsed,
    sent(3, :release, 0),
    :gave_up(:no_answer),
    :refused(slot(0)),
    sent(4, :release, 0),
  ]
}

test "a late confirmation that crosses a new request is refused, whenever it comes" {
  late_step = each(0..3)
  var bench = Bench()
  bench.hear(1, :offer(slot(0)))
  bench.wait(round_time)
  expect bench.sent() == "request 0, confirm 0, release 0, request 0"

  if late_step == 0 { bench.hear(2, :confirmation(slot(0))) }
  bench.hear(4, :offer(slot(5)))
  confirm = bench.outbox.unsent.size
  if late_step == 1 { bench.hear(2, :confirmation(slot(0))) }
  bench.hear(confirm, :confirmation(slot(5)))
  if late_step == 2 { bench.hear(2, :confirmation(slot(0))) }

  expect bench.state() == :confirmed(slot(5))
  expect bench.negotiation.history.has(:refused(slot(0)))
  expect bench.negotiation.history.count(event => event is :confirmed(_)) == 1
}

test "a late confirmation of a slot that's been accepted again neither holds nor releases it" {
  var bench = Bench()
  bench.hear(1, :offer(slot(0)))
  bench.wait(round_time)
  bench.hear(4, :offer(slot(0)))
  bench.hear(2, :confirmation(slot(0)))
  expect bench.state() == :awaiting_confirmation(slot(0))

  for number in [5, 5, 2] { bench.hear(number, :confirmation(slot(0))) }
  expect bench.state() == :confirmed(slot(0))
  expect bench.sent() == "request 0, confirm 0, release 0, request 0, confirm 0"
}

test "a confirmation of a slot that was only asked for is refused" {
  var bench = Bench()
  bench.hear(1, :confirmation(slot(0)))
  expect bench.state() == :awaiting_offer and bench.sent() == "request 0, release 0"
}

test "a confirmation of another slot is refused, and the round stays open" {
  other = each(slot(1), Slot { ..slot(0), airport: "LGW" }, Slot { ..slot(0), movement: :landing })
  var bench = Bench()
  bench.hear(1, :offer(slot(0)))
  bench.hear(2, :confirmation(other))
  expect bench.state() == :awaiting_confirmation(slot(0))
  expect bench.outbox.unsent[2] == Message { number: 3, flight: id, kind: :release, slot: other }

  bench.hear(2, :confirmation(slot(0)))
  expect bench.state() == :confirmed(slot(0))
}

// One move of a coordinator that keeps to no rules. It answers the newest round or the one before.
type Minute = Int where -20 <= it <= 35
type Move = offer(Minute) | confirm_latest | confirm(Minute) | decline | stall

test "whatever the coordinator does, the rounds run out" (moves: [(Move, Bool)]) {
  var bench = Bench(sample_policy(max_counter_offers: 2, max_retries: 2))
  for (move, is_stale) in moves {
    rounds = bench.outbox.unsent.filter(message => message.kind != :release)
    round = rounds[if is_stale and rounds.size > 1 { rounds.size - 2 } else { rounds.size - 1 }]
    match move {
      :offer(minute) => bench.hear(round.number, :offer(slot(minute)))
      :confirm_latest => bench.hear(round.number, :confirmation(round.slot))
      :confirm(minute) => bench.hear(round.number, :confirmation(slot(minute)))
      :decline => bench.hear(round.number, :decline)
      :stall => bench.wait(round_time * 6 / 10)
    }
  }

  for _ in 0..3 { bench.wait(round_time) }
  expect bench.negotiation.is_settled()

  // Each of the three tries has at most a request, two counter-offers and a confirm.
  expect bench.outbox.unsent.count(message => message.kind == :request) <= 3
  expect bench.outbox.unsent.count(message => message.kind != :release) <= 3 * 4
}

test "a flight gets a slot if its window has a free one, wherever the others are" (
  times: [Minute; 4],
  others: [Minute],
  offers_nearest: Bool,
  breaks_ties_late: Bool,
) {
  window = times[..3].sorted()
  flight = Flight {
    ..sample_flight(),
    earliest: at(window[0]),
    preferred: at(window[1]),
    latest: at(window[2]),
  }

  // There's always a slot the next day, so the coordinator never has to decline.
  inside = window[0] + times[3].floor_mod(window[2] - window[0] + 1)
  var free = others.map(minute => at(minute)).filter(time => not flight.is_in_window(time))
  free.extend([at(inside), at(24 * 60)])
  free.sort()
  if breaks_ties_late { free.reverse() }

  var bench = Bench(sample_policy(max_counter_offers: 2, max_retries: 0), flight)
  while bench.state() is :awaiting_offer and bench.outbox.unsent.last() is some(message) {
    asked = message.slot.time
    offer = free
        .filter(time => offers_nearest or time >= asked)
        .min_by(time => (time - asked).abs())
      else panic("there's a slot the next day")
    bench.hear(message.number, :offer(flight.slot_at(offer)))
  }

  expect bench.state() == :awaiting_confirmation(slot(inside))
}
