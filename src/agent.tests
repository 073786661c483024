import sim
import tasks
import ./flight { Slot }
import ./protocol { Answer }
import ./samples { at, sample_flight, sample_policy, slot }

// Returns an agent that has made a request for each flight, numbered from 1.
fn agent_with(ids: [Str]) -> Agent {
  sim.set_max_delay(0ms)
  var agent = Agent(sample_policy(max_retries: 0))
  for id in ids { agent.request(sample_flight(id)) }
  _ = agent.tick()
  agent
}

fn Agent.answer(edit self, flight: Str, in_reply_to: Int, answer: Answer) {
  @hear(Reply { flight, in_reply_to, answer })
}

test "a queued flight has no deadline until its request is made" {
  var agent = agent_with([])
  agent.request(sample_flight())
  _ = tasks.sleep(1h)
  expect agent.state("BA1") == :queued and agent.unsent().is_empty()
  expect agent.tick() == Backlog { flights: 1, messages: 1 }
  expect agent.state("BA1") == :awaiting_offer
}

test "flights are negotiated apart" {
  var agent = agent_with(["BA1", "AF2"])
  agent.answer("BA1", 2, :offer(slot(0)))
  expect agent.state("BA1") == :awaiting_offer and agent.state("AF2") == :awaiting_offer

  _ = tasks.sleep(5s)
  agent.answer("AF2", 2, :offer(slot(0)))
  _ = tasks.sleep(5s)
  expect agent.tick() == Backlog { flights: 1, messages: 1 }
  agent.answer("AF2", 3, :confirmation(slot(0)))
  expect agent.flight_ids() == ["BA1", "AF2"]
  expect agent.state("BA1") == :gave_up(:no_answer) and agent.state("AF2") == :confirmed(slot(0))
}

test "a flight that's under way or confirmed can't be requested again" {
  var agent = agent_with(["BA1"])
  expect agent.request(sample_flight()) fails :already_negotiating
  agent.answer("BA1", 1, :offer(slot(0)))
  expect agent.request(sample_flight()) fails :already_negotiating
  agent.answer("BA1", 2, :confirmation(slot(0)))
  expect agent.request(sample_flight()) fails RequestError.already_confirmed(slot(0))
  expect agent.state("BA1") == :confirmed(slot(0))
}

test "a flight that gave up can ask for another window, and its old confirmation is refused" {
  var agent = agent_with(["BA1"])
  agent.answer("BA1", 1, :offer(slot(0)))
  _ = tasks.sleep(10s)
  _ = agent.tick()
  agent.request(Flight { ..sample_flight(), preferred: at(60), earliest: at(60), latest: at(90) })
  _ = agent.tick()
  agent.answer("BA1", 4, :offer(slot(60)))
  agent.answer("BA1", 2, :confirmation(slot(0)))
  agent.answer("BA1", 5, :confirmation(slot(60)))
  expect agent.state("BA1") == :confirmed(slot(60))
  expect agent.history("BA1") is some(history)
    and history.has(:offered(slot(0)))
    and history.has(:refused(slot(0)))
}

test "a confirmation for an unknown flight is released, and not recorded" {
  var agent = agent_with([])
  agent.answer("ZZ9", 1, :offer(slot(0)))
  agent.answer("ZZ9", 1, :confirmation(slot(0)))
  expect agent.unsent() == [Message { number: 1, flight: "ZZ9", kind: :release, slot: slot(0) }]
  expect agent.state("ZZ9") is none and agent.history("ZZ9") is none
}

test "a message stays unsent until it's marked" {
  var agent = agent_with(["BA1", "AF2", "LH3"])
  agent.mark_sent(2)
  agent.mark_sent(1)
  expect agent.unsent().map(message => message.number) == [3]
}

test "after an outage, only releases and the open round are sent" {
  var agent = agent_with(["BA1"])
  agent.answer("BA1", 1, :offer(slot(20)))
  agent.answer("BA1", 2, :offer(slot(10)))
  _ = tasks.sleep(10s)
  _ = agent.tick()
  agent.request(Flight { ..sample_flight(), preferred: at(60), earliest: at(60), latest: at(90) })
  expect agent.tick() == Backlog { flights: 1, messages: 2 }
  expect agent.unsent() == [
    Message { number: 4, flight: "BA1", kind: :release, slot: slot(10) },
    Message { number: 5, flight: "BA1", kind: :request, slot: slot(60) },
  ]
}

test "a message is withheld from its deadline on, even before a tick" {
  agent = agent_with(["BA1"])
  _ = tasks.sleep(9s)
  expect agent.unsent().size == 1
  _ = tasks.sleep(1s)
  expect agent.unsent().is_empty()
}

test "a save of a state that no agent could be in is refused, though its checksum is right" {
  var agent = agent_with(["BA1", "AF2"])
  agent.answer("BA1", 1, :offer(slot(0)))
  agent.answer("AF2", 2, :offer(slot(5)))
  agent.answer("BA1", 3, :confirmation(slot(0)))
  var saved = bytes.try_decode<SavedAgent>(agent.save()[4..]) else panic("the save is whole")
  expect Agent.restore(seal(bytes.encode(saved))) succeeds

  match each(0..15) {
    0 => saved.flights[1].flight.id = "BA1"
    1 => saved.flights[0].history.push(:confirmed(slot(0)))
    2 => saved.flights[0].state = :confirmed(slot(1))
    3 => saved.flights[0].state = :queued
    4 => saved.flights[1].state = :confirmed(slot(5))
    5 => saved.flights[1].state = :awaiting_confirmation(slot(31))
    6 => saved.flights[1].state = :awaiting_confirmation(Slot { ..slot(5), airport: "LGW" })
    7 => saved.flights[1].retries = 1
    8 => saved.outbox.unsent.swap(1, 2)
    9 => saved.flights[0].state = :cancelled
    10 => saved.flights[1].history.extend([:confirmed(slot(0)), :cancelled])
    11 => saved.outbox.unsent[1].number = 1
    12 => saved.outbox.unsent[0].number = 0
    13 => saved.outbox.last_number = 3
    else => saved.outbox.last_number = -1
  }

  expect Agent.restore(seal(bytes.encode(saved))) fails BadSave {}
}

test "a save of a move that no agent could be in is refused, though its checksum is right" {
  var agent = agent_with(["BA1", "AF2"])
  agent.answer("BA1", 1, :offer(slot(0)))
  agent.answer("BA1", 3, :confirmation(slot(0)))
  delay = Times { preferred: at(60), earliest: at(50), latest: at(90) }
  agent.move_slot("BA1", delay)
  var saved = bytes.try_decode<SavedAgent>(agent.save()[4..]) else panic("the save is whole")
  expect Agent.restore(seal(bytes.encode(saved))) succeeds

  match each(0..6) {
    0 => saved.flights[0].accepted_in = none
    1 => saved.flights[0].state = :moving(slot(1))
    2 => saved.flights[0].history.push(:confirmed(slot(60)))
    3 => saved.flights[0].history.push(:sent(Message {
      number: 4,
      flight: "BA1",
      kind: :release,
      slot: slot(0),
    }))
    4 => saved.flights[1].state = :moving(slot(0))
    else => saved.flights[1].accepted_in = delay
  }

  expect Agent.restore(seal(bytes.encode(saved))) fails BadSave {}
}
