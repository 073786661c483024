// Cancels flights. Minute 0 is 10:00.

import sim
import tasks
import ./agent { Agent, Backlog, UnknownFlight }
import ./negotiation { Event }
import ./protocol { Answer, Message, MessageKind, Reply }
import ./samples { restarted, sample_flight, sample_policy, slot }

const id = "BA117"

fn queued_agent() -> Agent {
  sim.set_max_delay(0ms)
  var agent = Agent(sample_policy())
  agent.request(sample_flight(id)) catch e { panic("{e}") }
  agent
}

// Returns an agent that has sent request 1, and has made confirm 2 of minute 0.
fn confirming_agent() -> Agent {
  var agent = queued_agent()
  _ = agent.tick()
  agent.mark_sent(1)
  agent.answer(1, :offer(slot(0)))
  agent
}

fn confirmed_agent() -> Agent {
  var agent = confirming_agent()
  agent.mark_sent(2)
  agent.answer(2, :confirmation(slot(0)))
  agent
}

fn reply(in_reply_to: Int, answer: Answer) -> Reply { Reply { flight: id, in_reply_to, answer } }

fn Agent.answer(edit self, in_reply_to: Int, answer: Answer) { @hear(reply(in_reply_to, answer)) }

// The history, without its first `count` events. A flight is confirmed by the fourth.
fn Agent.events_after(self, count: Int) -> List<Event> {
  history = @history(id) else panic("the flight was requested")
  copy history[count..]
}

fn message(number: Int, kind: MessageKind, minute: Int) -> Message {
  Message { number, flight: id, kind, slot: slot(minute) }
}

fn sent(number: Int, kind: MessageKind, minute: Int) -> Event {
  :sent(message(number, kind, minute))
}

test "a cancelled flight gives its slot back, and can be requested again" {
  var agent = confirmed_agent()
  agent.cancel(id)
  expect agent.state(id) == :cancelled and agent.unsent() == [message(3, :release, 0)]
  expect agent.tick() == Backlog { flights: 0, messages: 1 }

  save = agent.save()
  agent.cancel(id)
  expect agent.save() == save

  agent.answer(2, :confirmation(slot(0)))
  expect agent.state(id) == :cancelled
  agent.request(sample_flight(id))
  _ = agent.tick()
  expect agent.events_after(4) == [
    :cancelled,
    sent(3, :release, 0),
    :refused(slot(0)),
    sent(4, :release, 0),
    sent(5, :request, 0),
  ]
}

test "an id that was never requested can't be cancelled" {
  var agent = confirmed_agent()
  expect agent.cancel("ZZ9") fails UnknownFlight {}
  expect agent.save() == confirmed_agent().save()
}

test "a flight that's cancelled while queued never has a message" {
  var agent = queued_agent()
  agent.cancel(id)
  expect agent.tick() == Backlog { flights: 0, messages: 0 }
  expect agent.state(id) == :cancelled and agent.events_after(0) == [:cancelled]
}

test "a cancel withholds the open request, and its answer is ignored" {
  var agent = queued_agent()
  _ = agent.tick()
  agent.cancel(id)
  answer = each(Answer.offer(slot(0)), Answer.decline)
  agent.answer(1, answer)
  _ = tasks.sleep(1h)
  expect agent.tick() == Backlog { flights: 0, messages: 0 } and agent.unsent().is_empty()
  expect agent.events_after(1) == [:cancelled, :ignored(reply(1, answer))]
}

test "a cancel withholds the open confirm, and releases its slot, even past the deadline" {
  var agent = confirming_agent()
  _ = tasks.sleep(each(0s, 10s))
  agent.cancel(id)
  expect agent.unsent() == [message(3, :release, 0)]

  agent.answer(2, :confirmation(slot(0)))
  expect agent.state(id) == :cancelled
  expect agent.events_after(3)
    == [:cancelled, sent(3, :release, 0), :refused(slot(0)), sent(4, :release, 0)]
}

test "cancelling a flight that gave up changes nothing" {
  var agent = queued_agent()
  _ = agent.tick()
  agent.answer(1, :decline)
  save = agent.save()
  agent.cancel(id)
  expect agent.state(id) == :gave_up(:declined) and agent.save() == save
}

test "a cancelled flight is restored as cancelled, and its release is still owed" {
  var before = confirmed_agent()
  before.cancel(id)
  agent = restarted(before)
  expect agent.state(id) == :cancelled and agent.history(id) == before.history(id)
  expect agent.unsent() == [message(3, :release, 0)]
}
