// Forgets the flights that are over. Minute 0 is 10:00.

import tasks
import ./agent { Agent, Backlog, ForgottenFlight, UnknownFlight }
import ./flight { Flight, Times }
import ./sample_agents {
  agree_to_all, confirmed_agent, moving_agent, queued_agent, restarted, send,
}
import ./samples {
  agreement, at, day, delay, id, message, noon, reply, sample_flight, sent, slot, times,
}
import ./status { RequestError }

// Returns a flight as it should be handed over.
fn Agent.record_of(self, flight: Str) -> ForgottenFlight {
  ForgottenFlight {
    id: flight,
    state: @state(flight) else panic("the flight is known"),
    history: @history(flight) else panic("the flight is known"),
  }
}

fn flight_on(day_number: Int, flight: Str = id) -> Flight {
  sample_flight(flight, day_number * day)
}

fn first_flight() -> ForgottenFlight {
  ForgottenFlight { id, state: :confirmed(slot(0)), history: agreement(1, 2, 0) }
}

test "a flight isn't over until its window has ended" {
  var agent = confirmed_agent()
  expect agent.forget_before(at(each(15, 30))).is_empty()
  expect agent.save() == confirmed_agent().save()
}

test "a flight that's over is handed back whole, and is then unknown" {
  var agent = confirmed_agent()
  time = each(at(30) + 1us, at(31))
  expect agent.forget_before(time) == [first_flight()]
  expect agent.tick() == Backlog { flights: 0, messages: 0 } and agent.unsent().is_empty()
  expect agent.state(id) is none and agent.history(id) is none and agent.flight_ids().is_empty()
  expect agent.move_slot(id, delay()) fails :unknown_flight
  expect agent.cancel(id) fails UnknownFlight {}
  expect agent.forget_before(time).is_empty()
}

test "only settled flights are forgotten, and the others go on as they were" {
  var agent = queued_agent(["A", "B", "C", "D", "E", "F"])
  _ = send(edit agent)
  agent.hear(reply(1, :offer(slot(0)), "A"))
  agent.hear(reply(3, :decline, "C"))
  agent.hear(reply(4, :offer(slot(1)), "D"))
  agent.cancel("E")
  agent.hear(reply(6, :offer(slot(2)), "F"))
  _ = send(edit agent)
  agent.hear(reply(7, :confirmation(slot(0)), "A"))
  agent.hear(reply(9, :confirmation(slot(2)), "F"))
  agent.move_slot("F", times(20, -15, 30))
  if each(false, true) { _ = send(edit agent) }
  agent.request(sample_flight("G"))
  expect agent.flight_ids().filter_map(flight => agent.state(flight)) == [
    :confirmed(slot(0)),
    :awaiting_offer,
    :gave_up(:declined),
    :awaiting_confirmation(slot(1)),
    :cancelled,
    :moving(slot(2)),
    :queued,
  ]

  before = copy agent
  expect agent.forget_before(at(noon)) == ["A", "C", "E"].map(flight => before.record_of(flight))
  expect agent.flight_ids() == ["B", "D", "F", "G"]
  for flight in agent.flight_ids() { expect agent.record_of(flight) == before.record_of(flight) }

  _ = tasks.sleep(29s)
  agent.hear(reply(8, :confirmation(slot(1)), "D"))
  expect agent.state("D") == :confirmed(slot(1))
  expect agent.forget_before(at(noon)).map(flight => flight.id) == ["D"]
}

test "a moved flight is over when its new window is" {
  var agent = confirmed_agent()
  agent.move_slot(id, delay())
  agree_to_all(edit agent)
  expect agent.forget_before(at(45)).is_empty()

  history = agreement(1, 2, 0) + [
    :move_started(delay()),
    sent(3, :request, 60),
    :offered(slot(60)),
    sent(4, :release, 0),
    sent(5, :confirm, 60),
    :confirmed(slot(60)),
  ]

  expect agent.forget_before(at(91))
    == [ForgottenFlight { id, state: :confirmed(slot(60)), history }]
}

// Returns an agent that has kept minute 0, after a move that found nothing.
fn kept_agent(to: Times) -> Agent {
  var agent = moving_agent(to)
  agent.mark_sent(3)
  agent.hear(reply(3, :decline))
  if each(false, true) { restarted(agent) } else { agent }
}

test "a flight that kept a slot before its window stays until the window is over" {
  var agent = kept_agent(delay())
  expect agent.forget_before(at(90)).is_empty()
  expect agent.forget_before(at(91)).map(flight => flight.state) == [:confirmed(slot(0))]
}

test "a flight that kept a slot after its window stays until the slot is past" {
  var agent = kept_agent(times(-120, -130, -90))
  expect agent.forget_before(at(each(-89, 0))).is_empty()
  expect agent.request(sample_flight()) fails :already_confirmed(_)
  expect agent.forget_before(at(0) + 1us).map(flight => flight.state) == [:confirmed(slot(0))]
}

test "a forgotten flight's release is still sent, before any message of its id's next flight" {
  var agent = kept_agent(times(-120, -130, -90))
  agent.cancel(id)
  expect agent.forget_before(at(each(-89, noon))).map(flight => flight.state) == [:cancelled]
  if each(false, true) { agent = restarted(agent) }
  agent.request(sample_flight())
  expect send(edit agent) == [message(4, :release, 0), message(5, :request, 0)]
}

test "forgetting doesn't notice a deadline" {
  var agent = queued_agent()
  for _ in 0..2 {
    _ = send(edit agent)
    _ = tasks.sleep(30s)
  }

  expect agent.forget_before(at(noon)).is_empty()
  _ = agent.tick()
  expect agent.forget_before(at(noon)).map(flight => flight.state) == [:gave_up(:no_answer)]
}

test "a reply to a forgotten flight is one to an unknown flight" {
  var agent = confirmed_agent()
  _ = agent.forget_before(at(noon))
  agent.hear(reply(1, :offer(slot(0))))
  agent.hear(reply(2, :decline))
  agent.hear(reply(2, :confirmation(slot(0))))
  expect agent.unsent() == [message(3, :release, 0)] and agent.flight_ids().is_empty()
}

test "a forgotten id starts a new flight, and message numbers go on" {
  var agent = confirmed_agent()
  _ = agent.forget_before(at(noon))
  agent.request(flight_on(1))
  expect agent.record_of(id) == ForgottenFlight { id, state: :queued, history: [] }
  expect send(edit agent) == [message(3, :request, day)]

  agent.hear(reply(1, :offer(slot(0))))
  expect agent.state(id) == :awaiting_offer and agent.unsent().is_empty()
  agent.hear(reply(3, :offer(slot(day))))
  expect send(edit agent) == [message(4, :confirm, day)]
  agent.hear(reply(4, :confirmation(slot(day))))

  var history = agreement(3, 4, day)
  history.insert(1, :ignored(reply(1, :offer(slot(0)))))
  expect agent.record_of(id) == ForgottenFlight { id, state: :confirmed(slot(day)), history }
}

test "a forgotten id that's requested again is at the end of the list" {
  var agent = confirmed_agent()
  agent.request(flight_on(1, "AF1081"))
  _ = agent.forget_before(at(noon))
  agent.request(flight_on(1))
  expect agent.flight_ids() == ["AF1081", id]
}

test "a window that crosses midnight keeps its id in use, so the next day's flight needs another" {
  midnight = 14 * 60
  (today, tomorrow) = (midnight - 10, midnight - 10 + day)
  var agent = queued_agent([])
  agent.request(sample_flight("BA9", today))
  agree_to_all(edit agent)
  expect agent.forget_before(at(midnight)).is_empty()
  expect agent.request(sample_flight("BA9", tomorrow)) fails RequestError.already_confirmed(
    slot(today)
  )

  agent.request(sample_flight("BA9/2027-03-02", tomorrow))
  agree_to_all(edit agent)
  expect agent.state("BA9/2027-03-02") == :confirmed(slot(tomorrow))
  expect agent.forget_before(at(midnight + day)).map(flight => flight.id) == ["BA9"]
}

test "a save from after a flight was forgotten doesn't have it" {
  var before = confirmed_agent()
  _ = before.forget_before(at(noon))
  var agent = restarted(before)
  expect agent.state(id) is none and agent.flight_ids().is_empty()
  agent.request(flight_on(1))
  expect send(edit agent) == [message(3, :request, day)]
}

test "a save from before a flight was forgotten brings it back" {
  var before = confirmed_agent()
  save = before.save()
  _ = before.forget_before(at(noon))

  var agent = Agent.restore(save)
  expect agent.state(id) == :confirmed(slot(0))
  expect agent.forget_before(at(noon)) == [first_flight()] and agent.flight_ids().is_empty()
}

// Requests the same flights on each day, and forgets them at midnight. Returns the size of the save
// from just before each midnight.
fn daily_save_sizes(
  take agent: Agent,
  days: Int,
  flights: Int,
  settle: fn(edit Agent),
) -> List<Int> {
  var sizes = List<Int>()
  for day_number in 0..days {
    for number in 0..flights {
      agent.request(flight_on(day_number, "F{number}")) catch e { panic("{e}") }
    }

    settle(edit agent)
    sizes.push(agent.save().size)
    _ = agent.forget_before(at(day_number * day + 14 * 60))
  }

  sizes
}

// The Rust tests do this with 1,000 flights a day.
test "an agent that's cleared each day has saves of the same size all season" {
  sizes = daily_save_sizes(queued_agent([]), 210, 20, agree_to_all)
  expect sizes.all(size => (size - sizes[0]).abs() * 10 <= sizes[0])
}

test "an agent that's cleared each day doesn't grow while its link is down" {
  var stranded = confirmed_agent()
  if each(false, true) { stranded.cancel(id) }
  _ = stranded.forget_before(at(noon))
  sizes = daily_save_sizes(stranded, 210, 20, (edit agent) => {
    while agent.tick().flights > 0 { _ = tasks.sleep(30s) }
  })

  expect sizes.all(size => (size - sizes[0]).abs() * 10 <= sizes[0])
}

test "the other flights' unsent messages outlast a forgotten flight's, and a restart" {
  var agent = confirmed_agent()
  agent.cancel(id)
  for flight in ["A", "B", "C"] { agent.request(sample_flight(flight)) }
  _ = agent.tick()
  agent.hear(reply(4, :offer(slot(5)), "A"))
  agent.cancel("A")
  agent.cancel("C")
  unsent = agent.unsent()
  expect unsent.map(each => each.number) == [3, 5, 8]

  _ = agent.forget_before(at(noon))
  expect agent.flight_ids() == ["B"] and agent.unsent() == unsent
  var restored = restarted(agent)
  expect restored.unsent() == [unsent[0], unsent[2]]
  expect send(edit restored).last()?.number == 9

  agent.mark_sent(4)
  expect agent.unsent() == unsent[1..]
}
