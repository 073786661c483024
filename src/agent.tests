import tasks
import ./flight { Slot }
import ./sample_agents { lapse, queued_agent }
import ./samples { at, delay, id, message, reply, sample_flight, sample_policy, sent, slot }

// Returns an agent with no retries that has made a request for each flight, numbered from 1.
fn asking_agent(flights: [Text]) -> Agent {
  var agent = queued_agent(flights, sample_policy(max_retries: 0))
  _ = agent.tick()
  agent
}

test "a queued flight has no deadline until its request is made" {
  var agent = asking_agent([])
  agent.request(sample_flight())
  _ = tasks.sleep(1h)
  expect agent.state(id) == :queued and agent.unsent().is_empty()
  expect agent.tick() == Backlog { flights: 1, messages: 1 }
  expect agent.state(id) == :awaiting_offer
}

test "flights are negotiated apart" {
  var agent = asking_agent([id, "AF2"])
  agent.hear(reply(2, :offer(slot(0))))
  expect agent.state(id) == :awaiting_offer and agent.state("AF2") == :awaiting_offer

  _ = tasks.sleep(15s)
  agent.hear(reply(2, :offer(slot(0)), "AF2"))
  _ = tasks.sleep(15s)
  expect agent.tick() == Backlog { flights: 1, messages: 1 }
  agent.hear(reply(3, :confirmation(slot(0)), "AF2"))
  expect agent.flight_ids() == [id, "AF2"]
  expect agent.state(id) == :gave_up(:no_answer) and agent.state("AF2") == :confirmed(slot(0))
}

test "a flight that's under way or confirmed can't be requested again" {
  var agent = asking_agent([id])
  expect agent.request(sample_flight()) fails :already_negotiating
  agent.hear(reply(1, :offer(slot(0))))
  expect agent.request(sample_flight()) fails :already_negotiating
  agent.hear(reply(2, :confirmation(slot(0))))
  expect agent.request(sample_flight()) fails RequestError.already_confirmed(slot(0))
  expect agent.state(id) == :confirmed(slot(0))
}

test "a flight that gave up can ask for another window, and its old confirmation is refused" {
  var agent = asking_agent([id])
  agent.hear(reply(1, :offer(slot(0))))
  lapse(edit agent)
  agent.request(Flight { ..sample_flight(), preferred: at(60), earliest: at(60), latest: at(90) })
  _ = agent.tick()
  agent.hear(reply(4, :offer(slot(60))))
  agent.hear(reply(2, :confirmation(slot(0))))
  agent.hear(reply(5, :confirmation(slot(60))))
  expect agent.state(id) == :confirmed(slot(60))
  expect agent.history(id) is some(history)
    and history.has(:offered(slot(0)))
    and history.has(:refused(slot(0)))
}

test "a confirmation for an unknown flight is released, and not recorded" {
  var agent = asking_agent([])
  agent.hear(reply(1, :offer(slot(0)), "ZZ9"))
  agent.hear(reply(1, :confirmation(slot(0)), "ZZ9"))
  expect agent.unsent() == [message(1, :release, 0, "ZZ9")]
  expect agent.state("ZZ9") is none and agent.history("ZZ9") is none
}

test "a message stays unsent until it's marked" {
  var agent = asking_agent([id, "AF2", "LH3"])
  agent.mark_sent(2)
  agent.mark_sent(1)
  expect agent.unsent().map(each => each.number) == [3]
}

test "after an outage, only releases and the open round are sent" {
  var agent = asking_agent([id])
  agent.hear(reply(1, :offer(slot(20))))
  agent.hear(reply(2, :offer(slot(10))))
  lapse(edit agent)
  agent.request(Flight { ..sample_flight(), preferred: at(60), earliest: at(60), latest: at(90) })
  expect agent.tick() == Backlog { flights: 1, messages: 2 }
  expect agent.unsent() == [message(4, :release, 10), message(5, :request, 60)]
}

test "a message is withheld from its deadline on, even before a tick" {
  agent = asking_agent([id])
  _ = tasks.sleep(29s)
  expect agent.unsent().size == 1
  _ = tasks.sleep(1s)
  expect agent.unsent().is_empty()
}

test "a save of a state that no agent could be in is refused, though its checksum is right" {
  var agent = asking_agent([id, "AF2"])
  agent.hear(reply(1, :offer(slot(0))))
  agent.hear(reply(2, :offer(slot(5)), "AF2"))
  agent.hear(reply(3, :confirmation(slot(0))))
  var saved = bytes.try_decode<SavedAgent>(agent.save()[4..]) else panic("the save is whole")
  expect Agent.restore(seal(bytes.encode(saved))) succeeds

  match each(0..15) {
    0 => saved.flights[1].flight.id = id
    1 => saved.flights[0].history.push(:confirmed(slot(0)))
    2 => saved.flights[0].state = :confirmed(slot(1))
    3 => saved.flights[0].state = :queued
    4 => saved.flights[1].state = :confirmed(slot(5))
    5 => saved.flights[1].state = :awaiting_confirmation(slot(31))
    6 => saved.flights[1].state = :awaiting_confirmation(Slot { ..slot(5), airport: "LGW" })
    7 => saved.flights[1].retries = 1
    8 => saved.outbox.unsent.swap(1, 2)
    9 => saved.flights[0].state = :cancelled
    10 => saved.flights[1].history.extend([:confirmed(slot(0)), :cancelled])
    11 => saved.outbox.unsent[1].number = 1
    12 => saved.outbox.unsent[0].number = 0
    13 => saved.outbox.last_number = 3
    else => saved.outbox.last_number = -1
  }

  expect Agent.restore(seal(bytes.encode(saved))) fails BadSave {}
}

test "a save of a move that no agent could be in is refused, though its checksum is right" {
  var agent = asking_agent([id, "AF2"])
  agent.hear(reply(1, :offer(slot(0))))
  agent.hear(reply(3, :confirmation(slot(0))))
  agent.move_slot(id, delay())
  var saved = bytes.try_decode<SavedAgent>(agent.save()[4..]) else panic("the save is whole")
  expect Agent.restore(seal(bytes.encode(saved))) succeeds

  match each(0..6) {
    0 => saved.flights[0].accepted_in = none
    1 => saved.flights[0].state = :moving(slot(1))
    2 => saved.flights[0].history.push(:confirmed(slot(60)))
    3 => saved.flights[0].history.push(sent(4, :release, 0))
    4 => saved.flights[1].state = :moving(slot(0))
    else => saved.flights[1].accepted_in = delay()
  }

  expect Agent.restore(seal(bytes.encode(saved))) fails BadSave {}
}
