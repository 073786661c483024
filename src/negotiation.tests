import ./protocol { Answer }
import ./samples { at, sample_flight, sample_policy, slot }

// A negotiation with its outbox, and a clock that the test moves.
type Bench { negotiation: Negotiation, outbox: Outbox, now: MonotonicTime }

// Begins with the request made, as message 1.
fn Bench.new(policy: Policy = sample_policy()) -> Bench {
  var bench = Bench {
    negotiation: Negotiation(sample_flight(), policy),
    outbox: Outbox(),
    now: Clock.monotonic(),
  }

  bench.wait(0s)
  bench
}

fn Bench.wait(edit self, time: Duration) {
  @now += time
  @negotiation.tick(@now, edit @outbox)
}

fn Bench.hear(edit self, in_reply_to: Int, answer: Answer) {
  @negotiation.hear(Reply { flight: "BA1", in_reply_to, answer }, @now, edit @outbox)
}

fn Bench.state(self) -> State { @negotiation.state() }

fn Bench.sent(self) -> Text {
  @outbox.unsent.map(message => "{message.kind.name} {(message.slot.time - at(0)) / 1m}").join(", ")
}

fn sent(number: Int, kind: MessageKind, minute: Int) -> Event {
  :sent(Message { number, flight: "BA1", kind, slot: slot(minute) })
}

test "a slot is held once it's offered, accepted and confirmed" {
  var bench = Bench()
  expect bench.state() == :awaiting_offer
  bench.hear(1, :offer(slot(20)))
  expect bench.state() == :awaiting_offer
  bench.hear(2, :offer(slot(10)))
  expect bench.state() == :awaiting_confirmation(slot(10))
  bench.hear(3, :confirmation(slot(10)))
  expect bench.state() == :confirmed(slot(10))
  expect bench.sent() == "request 0, counter_offer 10, confirm 10"
  expect bench.negotiation.history == [
    sent(1, :request, 0),
    :offered(slot(20)),
    sent(2, :counter_offer, 10),
    :offered(slot(10)),
    sent(3, :confirm, 10),
    :confirmed(slot(10)),
  ]
}

test "the agent gives up when no offer is inside the window" {
  var bench = Bench()
  for number in 1..=3 { bench.hear(number, :offer(slot(45))) }
  expect bench.state() == :gave_up(:no_acceptable_offer)
  expect bench.sent() == "request 0, counter_offer 30, counter_offer -15"
}

test "a declined request isn't made again" {
  var bench = Bench()
  bench.hear(1, :decline)
  expect bench.state() == :gave_up(:declined) and bench.sent() == "request 0"
}

test "a declined counter-offer falls back on the best offer" {
  var bench = Bench()
  bench.hear(1, :offer(slot(20)))
  bench.hear(2, :decline)
  expect bench.state() == :awaiting_confirmation(slot(20))
}

test "a declined confirm uses a retry" {
  var bench = Bench()
  bench.hear(1, :offer(slot(0)))
  bench.hear(2, :decline)
  bench.hear(4, :offer(slot(5)))
  bench.hear(5, :decline)
  expect bench.state() == :gave_up(:declined)
  expect bench.sent() == "request 0, confirm 0, release 0, request 0, confirm 5, release 5"
}

test "a reply to another round is recorded, and changes nothing" {
  var bench = Bench()
  bench.hear(1, :offer(slot(20)))
  reply = Reply { flight: "BA1", in_reply_to: each(1, 3), answer: each(:offer(slot(0)), :decline) }
  bench.hear(reply.in_reply_to, reply.answer)
  expect bench.state() == :awaiting_offer and bench.sent() == "request 0, counter_offer 10"
  expect bench.negotiation.history.last() == :ignored(reply)
}

test "an offer for another airport or movement is ignored" {
  var bench = Bench()
  bench.hear(
    1,
    :offer(each(Slot { ..slot(0), airport: "LGW" }, Slot { ..slot(0), movement: :landing })),
  )
  expect bench.state() == :awaiting_offer and bench.sent() == "request 0"
}
