// The negotiations of all the flights. Nothing here waits, so the agent is never tied up while the
// coordinator thinks.

import ./flight { Flight, Policy }
import ./negotiation { Event, Negotiation, RequestError, State }
import ./outbox { Outbox }
import ./protocol { Message, Reply }

// Keeps each flight's state and history. `negotiate` connects it to a coordinator.
pub type Agent { policy: Policy, flights: Map<Text, Negotiation>, outbox: Outbox }

// The work that an agent has left.
pub data Backlog {
  // Flights that have neither been confirmed nor given up.
  flights: Size,
  // Messages that the link has yet to take.
  messages: Size,
}

export fn Agent.new(policy: Policy) -> Agent { Agent { policy, flights: Map(), outbox: Outbox() } }

// Queues a flight. Its first round begins when `negotiate` picks it up. An id can be used again
// only if its flight has given up.
export fn Agent.request(edit self, flight: Flight) fails RequestError {
  if edit @flights.get(flight.id) is some(negotiation) {
    negotiation.reopen(flight)
  } else {
    @flights[flight.id] = Negotiation(flight, @policy)
  }
}

// Returns every flight's id, in the order of their first requests.
export fn Agent.flight_ids(self) -> List<Text> { @flights.keys() }

// Returns where a flight stands, or none if it was never requested.
export fn Agent.state(self, flight: Str) -> State? { @flights.get(flight)?.state() }

// Returns all that has happened to a flight, oldest first, or none if it was never requested.
export fn Agent.history(self, flight: Str) -> List<Event>? { @flights.get(flight)?.history }

// Makes the requests of queued flights, and ends the rounds whose deadlines have come.
export fn Agent.tick(edit self) -> Backlog {
  now = Clock.monotonic()
  for _, edit negotiation in @flights { negotiation.tick(now, edit @outbox) }

  Backlog {
    flights: @flights.count((_, negotiation) => not negotiation.is_settled()),
    messages: @outbox.unsent.size,
  }
}

// Acts on a reply from the coordinator, which counts as arriving now.
export fn Agent.hear(edit self, reply: Reply) {
  if edit @flights.get(reply.flight) is some(negotiation) {
    negotiation.hear(reply, Clock.monotonic(), edit @outbox)
  } else if reply.answer is :confirmation(slot) {
    _ = @outbox.post(reply.flight, :release, slot)
  }
}

// Returns the messages that the link has yet to take, in order.
export fn Agent.unsent(self) -> List<Message> { @outbox.unsent }

// Records that the link has taken the messages up to and including this number.
export fn Agent.mark_sent(edit self, last_sent: Int) { @outbox.mark_sent(last_sent) }
