// Cancels and moves flights. Minute 0 is 10:00.

import tasks
import ./agent { Agent, Backlog, UnknownFlight }
import ./protocol { Answer }
import ./sample_agents {
  confirmed_agent, confirming_agent, lapse, moving_agent, queued_agent, restarted,
}
import ./samples { delay, id, message, reply, sample_flight, sent, slot, times }
import ./status { Event }

// The history, without its first `count` events. A flight is confirmed by the fourth.
fn Agent.events_after(self, count: Int) -> List<Event> {
  history = @history(id) else panic("the flight was requested")
  copy history[count..]
}

test "a cancelled flight gives its slot back, and can be requested again" {
  var agent = confirmed_agent()
  agent.cancel(id)
  expect agent.state(id) == :cancelled and agent.unsent() == [message(3, :release, 0)]
  expect agent.tick() == Backlog { flights: 0, messages: 1 }

  save = agent.save()
  agent.cancel(id)
  expect agent.move_slot(id, delay()) fails :not_confirmed
  expect agent.save() == save

  agent.hear(reply(2, :confirmation(slot(0))))
  expect agent.state(id) == :cancelled
  agent.request(sample_flight())
  _ = agent.tick()
  expect agent.events_after(4) == [
    :cancelled,
    sent(3, :release, 0),
    :refused(slot(0)),
    sent(4, :release, 0),
    sent(5, :request, 0),
  ]
}

test "an id that was never requested can't be cancelled or moved" {
  var agent = confirmed_agent()
  expect agent.cancel("ZZ9") fails UnknownFlight {}
  expect agent.move_slot("ZZ9", delay()) fails :unknown_flight
  expect agent.save() == confirmed_agent().save()
}

test "a flight that's cancelled while queued never has a message" {
  var agent = queued_agent()
  agent.cancel(id)
  expect agent.tick() == Backlog { flights: 0, messages: 0 }
  expect agent.state(id) == :cancelled and agent.events_after(0) == [:cancelled]
}

test "a cancel withholds the open request, and its answer is ignored" {
  var agent = queued_agent()
  _ = agent.tick()
  agent.cancel(id)
  answer = each(Answer.offer(slot(0)), Answer.decline)
  agent.hear(reply(1, answer))
  _ = tasks.sleep(1h)
  expect agent.tick() == Backlog { flights: 0, messages: 0 } and agent.unsent().is_empty()
  expect agent.events_after(1) == [:cancelled, :ignored(reply(1, answer))]
}

test "a cancel withholds the open confirm, and releases its slot, even past the deadline" {
  var agent = confirming_agent()
  _ = tasks.sleep(each(0s, 30s))
  agent.cancel(id)
  expect agent.unsent() == [message(3, :release, 0)]

  agent.hear(reply(2, :confirmation(slot(0))))
  expect agent.state(id) == :cancelled
  expect agent.events_after(3)
    == [:cancelled, sent(3, :release, 0), :refused(slot(0)), sent(4, :release, 0)]
}

test "cancelling a flight that gave up changes nothing" {
  var agent = queued_agent()
  _ = agent.tick()
  agent.hear(reply(1, :decline))
  save = agent.save()
  agent.cancel(id)
  expect agent.state(id) == :gave_up(:declined) and agent.save() == save
}

test "a cancelled flight is restored as cancelled, and its release is still owed" {
  var before = confirmed_agent()
  before.cancel(id)
  agent = restarted(before)
  expect agent.state(id) == :cancelled and agent.history(id) == before.history(id)
  expect agent.unsent() == [message(3, :release, 0)]
}

test "a move fails for a bad window, or a flight that isn't confirmed, and changes nothing" {
  var agent = confirmed_agent()
  bad = each(times(49, 50, 90), times(91, 50, 90), times(60, 90, 50))
  expect agent.move_slot(id, bad) fails :bad_window
  expect agent.save() == confirmed_agent().save()

  agent = each(queued_agent(), confirming_agent(), moving_agent())
  save = agent.save()
  expect agent.move_slot(id, delay()) fails :not_confirmed
  expect agent.move_slot(id, bad) fails :bad_window
  expect agent.request(sample_flight()) fails :already_negotiating
  expect agent.save() == save
}

test "a moving flight holds its slot until it accepts another" {
  var agent = confirmed_agent()
  agent.move_slot(id, delay())
  expect agent.state(id) == :moving(slot(0)) and agent.unsent().is_empty()
  expect agent.move_slot(id, delay()) fails :not_confirmed
  expect agent.request(sample_flight()) fails :already_negotiating

  expect agent.tick() == Backlog { flights: 1, messages: 1 }
  agent.hear(reply(3, :offer(slot(80))))
  agent.hear(reply(2, :confirmation(slot(0))))
  expect agent.state(id) == :moving(slot(0))
  agent.hear(reply(4, :offer(slot(70))))
  expect agent.state(id) == :awaiting_confirmation(slot(70))
  agent.hear(reply(6, :confirmation(slot(70))))
  agent.hear(reply(2, :confirmation(slot(0))))
  expect agent.state(id) == :confirmed(slot(70))
  expect agent.events_after(4) == [
    :move_started(delay()),
    sent(3, :request, 60),
    :offered(slot(80)),
    sent(4, :counter_offer, 70),
    :ignored(reply(2, :confirmation(slot(0)))),
    :offered(slot(70)),
    sent(5, :release, 0),
    sent(6, :confirm, 70),
    :confirmed(slot(70)),
    :refused(slot(0)),
    sent(7, :release, 0),
  ]
}

test "cancelling a moving flight withholds its request, and releases its slot" {
  var agent = moving_agent()
  agent.cancel(id)
  expect agent.state(id) == :cancelled and agent.unsent() == [message(4, :release, 0)]
}

test "a move that finds nothing keeps the slot, and the flight can be moved again" {
  var agent = moving_agent()
  var events: List<Event> = [:move_started(delay()), sent(3, :request, 60)]
  match each(0..3) {
    0 => {
      for number in 3..=5 { agent.hear(reply(number, :offer(slot(120)))) }
      offer = Event.offered(slot(120))
      events.extend([offer, sent(4, :counter_offer, 70), offer, sent(5, :counter_offer, 50), offer])
    }
    1 => {
      agent.hear(reply(3, :decline))
      events.push(:declined)
    }
    else => {
      for _ in 0..2 { lapse(edit agent) }
      events.extend([:lapsed, sent(4, :request, 60), :lapsed])
    }
  }

  if each(false, true) { agent = restarted(agent) }
  expect agent.state(id) == :confirmed(slot(0)) and agent.unsent().is_empty()
  expect agent.events_after(4) == events + [:kept(slot(0))]

  // It has all its retries again.
  agent.move_slot(id, delay())
  _ = agent.tick()
  lapse(edit agent)
  expect restarted(agent).state(id) == :moving(slot(0))
}

test "a move can end with no slot, once it has accepted another" {
  var agent = moving_agent()
  agent.hear(reply(3, :offer(slot(60))))
  agent.hear(reply(5, :decline))
  agent.hear(reply(7, :decline))
  expect agent.state(id) == :gave_up(:declined)
  expect agent.events_after(6) == [
    :offered(slot(60)),
    sent(4, :release, 0),
    sent(5, :confirm, 60),
    :declined,
    sent(6, :release, 60),
    sent(7, :request, 60),
    :declined,
    :gave_up(:declined),
  ]
}

test "a held slot inside the new window is kept unless an offer is strictly nearer" {
  var agent = moving_agent(times(-20, -45, 15))
  minute = each(10, 0, -40, 60)
  agent.hear(reply(3, :offer(slot(minute))))
  expect agent.state(id) == :confirmed(slot(0))
  expect agent.events_after(6) == [:offered(slot(minute)), :kept(slot(0))]
}

test "a held slot inside the new window counts in a retry too" {
  var agent = moving_agent(times(-20, -45, 15))
  if each(false, true) { agent = restarted(agent) }
  lapse(edit agent)
  agent.hear(reply(4, :offer(slot(10))))
  expect agent.events_after(6)
    == [:lapsed, sent(4, :request, -20), :offered(slot(10)), :kept(slot(0))]
}

test "a nearer offer replaces a held slot that's inside the new window" {
  var agent = moving_agent(times(-20, -45, 15))
  agent.hear(reply(3, :offer(slot(-10))))
  expect agent.unsent() == [message(4, :counter_offer, -15)]
  agent.hear(reply(4, each(:offer(slot(-10)), :offer(slot(0)), :decline)))
  expect agent.unsent() == [message(5, :release, 0), message(6, :confirm, -10)]
}

test "a move ends at once if the held slot is inside the window and within the tolerance" {
  var agent = confirmed_agent()
  agent.move_slot(id, times(5, 0, 30))
  expect agent.state(id) == :confirmed(slot(0))
  expect agent.tick() == Backlog { flights: 0, messages: 0 }
  expect agent.events_after(4) == [:move_started(times(5, 0, 30)), :kept(slot(0))]

  agent.move_slot(id, each(times(6, 0, 30), times(5, 1, 30)))
  expect agent.state(id) == :moving(slot(0))
}

test "a move that's restored before its first tick has no lapse" {
  var before = confirmed_agent()
  before.move_slot(id, delay())
  var agent = restarted(before)
  _ = agent.tick()
  expect agent.events_after(4) == [:move_started(delay()), sent(3, :request, 60)]
}

test "a move that's restored with its request open still holds its slot, and uses a retry" {
  var agent = restarted(moving_agent())
  expect agent.state(id) == :moving(slot(0)) and agent.unsent().is_empty()
  _ = agent.tick()
  expect agent.state(id) == :moving(slot(0))
  expect agent.events_after(6) == [:lapsed, sent(4, :request, 60)]
}

test "a move that's restored with its release and confirm unsent sends only the release" {
  var before = moving_agent()
  before.hear(reply(3, :offer(slot(60))))
  var agent = restarted(before)
  expect agent.unsent() == [message(4, :release, 0)]
  _ = agent.tick()
  expect agent.unsent()
    == [message(4, :release, 0), message(6, :release, 60), message(7, :request, 60)]
}
