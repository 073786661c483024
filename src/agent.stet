// The negotiations of all the flights. Nothing here waits, so the agent is never tied up while the
// coordinator thinks.

import bytes { Bytes }
import ./flight { Flight, Policy, Slot, Times }
import ./negotiation { Negotiation, SavedNegotiation, gained_reply, suits }
import ./outbox { FlightStart, Outbox, SavedOutbox, is_delivery_of }
import ./protocol { Message, Reply }
import ./sealed { seal, unseal }
import ./status { Event, MoveError, RequestError, State }

// Keeps each flight's state and history. `negotiate` connects it to a coordinator.
pub type Agent { policy: Policy, flights: Map<Text, Negotiation>, outbox: Outbox }
  // **No double booking.** The messages leave each flight booked in its accepted slot alone.
  claim every id, negotiation in @flights {
    negotiation.flight.id == id and negotiation.agrees_with(@outbox)
  }
  claim every id: Text { @flights.has(id) or @outbox.booked(id).is_empty() }

  // **One slot.** A confirmed flight stays so until it's cancelled, moved or forgotten.
  claim every method except [cancel, move_slot, forget_before] {
    every id: Text {
      if (old self).state(id) is some(:confirmed(slot)) { @state(id) == State.confirmed(slot) }
    }
  }

  // **No slot is lost,** except to a cancel, to a move that accepts another, or once it's past.
  claim every method except [cancel, forget_before] {
    every id, before in old @flights {
      @flights.get(id) is some(after) and after.keeps_or_trades_slot_of(before)
    }
  }

  // Only a reply can confirm a slot that wasn't already held.
  claim every method except [hear] {
    every id: Text {
      if @held(id) is not none { (old self).held(id) == @held(id) }
    }
  }

  // **Inside the window.**
  claim every method {
    every message in @outbox.unsent { (old @outbox.unsent).has(message) or @may_send(message) }
  }

  // **Nothing is lost.** A message keeps its place in the outbox until it's marked as sent, or its
  // flight is forgotten. A release outlasts that too.
  claim every method except [mark_sent, forget_before] {
    (old @outbox.unsent).is_prefix_of(@outbox.unsent)
  }

  // **History.** It only grows until it's handed to the caller, and it has every request,
  // counter-offer and confirm.
  claim every method except [forget_before] {
    every id: Text {
      if (old self).history(id) is some(before) {
        @history(id) is some(after) and before.is_prefix_of(after)
      }
    }
  }

  claim every _, negotiation in @flights { negotiation.has_recorded(@outbox) }
  claim every id: Text { @flights.has(id) or @outbox.proposals(id).is_empty() }

  // **An end.** Whatever the coordinator does, a request or a move leads to no more rounds than
  // this.
  claim every _, negotiation in @flights {
    negotiation.policy == @policy
      and negotiation.rounds_used() + negotiation.rounds_left() <= round_limit(@policy)
  }

  // Only the caller's request or move gives a flight more rounds, or another window.
  claim every method except [request, move_slot, forget_before] {
    every id, before in old @flights {
      @flights.get(id) is some(after)
        and after.flight == before.flight
        and after.is_running_down_from(before)
    }
  }

  claim every method { @policy == old @policy }
  claim every method except [forget_before] { identical(@outbox.start, old @outbox.start) }

// The first try and each retry have a request, the counter-offers and a confirm.
spec fn round_limit(policy: Policy) -> Int {
  (1 + Int(policy.max_retries)) * (1 + Int(policy.max_counter_offers) + 1)
}

spec fn Agent.held(self, id: Str) -> Slot? {
  if @state(id) is some(:confirmed(slot) | :moving(slot)) { slot } else { none }
}

spec fn Agent.may_send(self, message: Message) -> Bool {
  message.kind == :release
    or (@flights.get(message.flight) is some(negotiation)
      and suits(negotiation.flight, message.slot))
}

spec fn Agent.is_in_play(self, message: Message, now: MonotonicTime) -> Bool {
  @flights.get(message.flight) is some(negotiation)
    and negotiation.deadline_of(message) is some(deadline)
    and now < deadline
}

// The work that an agent has left.
pub data Backlog {
  // Flights that haven't been confirmed, given up or been cancelled.
  flights: Size,
  // Messages that the link has yet to take.
  messages: Size,
}

export fn Agent.new(policy: Policy) -> Agent {
  claim result.policy == policy and result.flights.is_empty()

  Agent { policy, flights: Map(), outbox: Outbox() }
}

// What a save holds, behind its checksum.
data SavedAgent is Bytes { policy: Policy, flights: List<SavedNegotiation>, outbox: SavedOutbox }

// The bytes are empty, cut short or damaged, or were never a save.
pub data BadSave {}

BadSave is Shown {
  fn text(self) -> Text { "the save is empty, cut short or damaged" }
}

// Returns bytes that `restore` can make the agent from, in any process.
export fn Agent.save(self) -> List<u8> { seal(bytes.encode(@saved())) }

spec fn SavedAgent.is_of(self, agent: Agent) -> Bool {
  ids = agent.flights.keys()
  @policy == agent.policy
    and @outbox == agent.outbox.saved()
    and @flights.size == ids.size
    and (every i, id in ids { @flights[i] == agent.flights[id].saved() })
}

fn Agent.saved(self) -> SavedAgent {
  claim result.is_of(self)

  flights = @flights.map((_, negotiation) => negotiation.saved())
  SavedAgent { policy: @policy, flights, outbox: @outbox.saved() }
}

// Returns an agent that goes on from a save. Any round that was open is past its deadline.
//
// This is only safe if the old agent has stopped, and gave the link no message that it made after
// the save. Nothing here can tell, so store a save before each send.
export fn Agent.restore(save: [u8]) -> Agent fails BadSave {
  contents = unseal(save) else fail BadSave {}
  saved = bytes.try_decode<SavedAgent>(contents) else fail BadSave {}
  Agent.from_saved(saved) else fail BadSave {}
}

// **Restarts.** Any agent's save is restored, and the new agent goes on from where that one was.
pub proof fn restore_goes_on_from_save(agent: Agent) {
  claim Agent.restore(agent.save()).resumes(agent)
}

spec fn Agent.resumes(self, before: Agent) -> Bool {
  @policy == before.policy
    and @flights.keys() == before.flights.keys()
    and (every id, negotiation in before.flights {
      @flights.get(id) is some(restored) and restored.resumes(negotiation)
    })
    and @outbox.unsent == before.outbox.unsent
    and @outbox.posted.is_empty()
    and @outbox.continues_with_all_bookings(before.outbox)
}

// Returns none if the result would break an agent's rules.
fn Agent.from_saved(saved: SavedAgent) -> Agent? {
  claim every before: Agent {
    if saved.is_of(before) { result is some(restored) and restored.resumes(before) }
  }

  var flights = Map<Text, Negotiation>()
  spec var starts = SpecMap<Text, FlightStart>()
  for at, each in saved.flights {
    invariant every before: Agent {
      if saved.is_of(before) {
        flights.keys() == before.flights.keys()[..at]
          and (every id, restored in flights {
            before.flights.get(id) is some(negotiation) and restored.resumes(negotiation)
          })
      }
    }

    invariant every id, negotiation in flights {
      negotiation.flight.id == id
        and negotiation.policy == saved.policy
        and negotiation.rounds_used() == 0
    }

    invariant every id: Text { starts.get(id) == flights.get(id)?.start() }

    if flights.has(each.flight.id) { return none }
    negotiation = try Negotiation.from_saved(each, saved.policy)
    spec starts = starts.with_entry(each.flight.id, negotiation.start())
    flights[each.flight.id] = negotiation
  }

  outbox = try Outbox.from_saved(saved.outbox, proof_only(starts))
  prove every before: Agent {
    if saved.is_of(before) {
      flights.keys() == before.flights.keys()
        and (every id: Text { flights.has(id) == before.flights.has(id) })
        and outbox.continues_with_all_bookings(before.outbox)
    }
  }

  Agent { policy: saved.policy, flights, outbox }
}

// Queues a flight. Its first round begins when `negotiate` picks it up. An id can be used again
// only if its flight has given up, been cancelled or been forgotten.
export fn Agent.request(edit self, flight: Flight) fails RequestError {
  claim succeeds == ((old self).state(flight.id) is none | some(:gave_up(_) | :cancelled))
  claim if succeeds { @state(flight.id) == State.queued } else { identical(self, old self) }

  // The flight has the window that was asked for, and all its rounds. No other flight is touched.
  claim if succeeds {
    @flights.get(flight.id) is some(negotiation)
      and negotiation.flight == flight
      and negotiation.rounds_used() == 0
      and negotiation.rounds_left() == round_limit(@policy)
  }

  claim every id: Text {
    id == flight.id or identical(@flights.get(id), (old @flights).get(id))
  }

  if edit @flights.get(flight.id) is some(negotiation) {
    negotiation.reopen(flight)
  } else {
    @flights[flight.id] = Negotiation(flight, @policy)
  }
}

// Has a confirmed flight bargain for a slot at other times, from the next tick. It keeps its slot
// until it accepts another, and may then end with none.
export fn Agent.move_slot(edit self, flight: Str, times: Times) fails MoveError {
  spec before = (old @flights).get(flight)
  spec is_good_window = times.earliest <= times.preferred and times.preferred <= times.latest
  claim if before is none {
    fails MoveError.unknown_flight
  } else if not is_good_window {
    fails MoveError.bad_window
  } else if (old self).state(flight) is not some(:confirmed(_)) {
    fails MoveError.not_confirmed
  } else {
    succeeds
  }

  claim if fails { identical(self, old self) }

  // The flight still holds its slot, and has the times that were asked for. It has all its rounds,
  // unless its slot is already good enough.
  claim if succeeds and before is some(was) and was.held() is some(held) {
    spec after = @flights[flight]
    spec is_good_enough = times.earliest <= held.time <= times.latest
      and (held.time - times.preferred).abs() <= @policy.tolerance
    after.flight.times() == times
      and if is_good_enough {
        after.state() == :confirmed(held)
          and after.history == was.history + [:move_started(times), :kept(held)]
      } else {
        after.state() == :moving(held)
          and after.history == was.history + [:move_started(times)]
          and after.rounds_left() == round_limit(@policy)
      }
  }

  // No message is made, and no other flight is touched.
  claim identical(@outbox, old @outbox)
  claim every id: Text {
    id == flight or identical(@flights.get(id), (old @flights).get(id))
  }

  edit negotiation = @flights.get(flight) else fail :unknown_flight
  negotiation.move_slot(times)
}

// No flight with that id was ever requested, or it has been forgotten.
pub data UnknownFlight {}

UnknownFlight is Shown {
  fn text(self) -> Text { "the flight was never requested" }
}

// Ends a flight's negotiation at once, and releases any slot that it holds or has accepted. It does
// nothing to a flight that has given up, or is already cancelled.
export fn Agent.cancel(edit self, flight: Str) fails UnknownFlight {
  spec before = (old self).state(flight)
  claim fails == (before is none)
  claim if before is none | some(:gave_up(_) | :cancelled) {
    identical(self, old self)
  } else {
    @state(flight) == State.cancelled
  }

  // The only message is the release of that slot, and no other flight is touched.
  claim if before is some(:awaiting_confirmation(slot) | :confirmed(slot) | :moving(slot)) {
    @outbox.unsent.last() is some(message)
      and @outbox.unsent == old @outbox.unsent + [message]
      and message.flight == flight
      and message.kind == :release
      and message.slot == slot
  } else {
    @outbox.unsent == old @outbox.unsent
  }

  claim every id: Text {
    id == flight or identical(@flights.get(id), (old @flights).get(id))
  }

  edit negotiation = @flights.get(flight) else fail UnknownFlight {}
  negotiation.cancel(edit @outbox)
}

// What the outbox has to start from, to agree with these flights.
spec fn starts_of(flights: [MapEntry<Text, Negotiation>]) -> SpecMap<Text, FlightStart> {
  claim every id: Text {
    result.get(id) == flights.last_where(entry => entry.key == id)?.value.start()
  }

  last = flights.last() else return SpecMap()
  starts_of(flights[..flights.size - 1]).with_entry(last.key, last.value.start())
}

// All that the agent knew of a flight when it forgot it.
pub data ForgottenFlight { id: Text, state: State, history: List<Event> }

// Whether a flight should be forgotten at a time, in the spec's words. The code doesn't use this.
spec fn is_due_to_go(negotiation: Negotiation, time: Moment) -> Bool {
  negotiation.flight.latest < time and match negotiation.state() {
    :confirmed(slot) => slot.time < time
    :gave_up(_) | :cancelled => true
    :queued | :awaiting_offer | :awaiting_confirmation(_) | :moving(_) => false
  }
}

// Forgets the settled flights whose windows ended before this time, and returns them in the order
// of `flight_ids`. One that holds a slot at or after the time is kept.
//
// The time must really have passed, since a forgotten flight's slot isn't released.
export fn Agent.forget_before(edit self, time: Moment) -> List<ForgottenFlight> {
  // Just the flights that are over are handed back, and the others stay as they were, in order.
  spec before = (old @flights).entry_list()
  claim result
    == before.filter(entry => is_due_to_go(entry.value, time)).map(entry => ForgottenFlight {
      id: entry.key,
      state: entry.value.state(),
      history: entry.value.history,
    })

  claim identical(
    @flights.entry_list(),
    before.filter(entry => not is_due_to_go(entry.value, time)),
  )

  // **History.** It's either untouched, or handed over whole.
  claim every id, negotiation in old @flights {
    if @flights.has(id) {
      identical(@flights[id], negotiation)
    } else {
      result.has(ForgottenFlight { id, state: negotiation.state(), history: negotiation.history })
    }
  }

  // **No slot is lost** that the coordinator still counts, and so none is booked twice.
  claim every id: Text {
    if (old self).held(id) is some(slot) and slot.time >= time { @held(id) == slot }
  }

  claim @outbox.continues_with_bookings_to_come(old @outbox, time)

  // No message is made, and no release or other flight's message is dropped.
  claim @outbox.posted.is_empty()
  claim @outbox.unsent == (old @outbox.unsent).filter(
    message => message.kind == :release or @flights.has(message.flight)
  )

  var forgotten = List<ForgottenFlight>()
  for id, negotiation in @flights {
    if negotiation.is_over_at(time) {
      forgotten.push(ForgottenFlight {
        id,
        state: negotiation.state(),
        history: negotiation.history,
      })
    }
  }

  @flights.retain((_, negotiation) => not negotiation.is_over_at(time))
  @outbox.forget(id => @flights.has(id), proof_only(starts_of(@flights.entry_list())))
  forgotten
}

// Returns every flight's id, in the order of their first requests.
export fn Agent.flight_ids(self) -> List<Text> { @flights.keys() }

// Returns where a flight stands, or none if it was never requested or has been forgotten.
export fn Agent.state(self, flight: Str) -> State? { @flights.get(flight)?.state() }

// Returns all that has happened to a flight, oldest first, or none if it has no state.
export fn Agent.history(self, flight: Str) -> List<Event>? {
  // The claims on histories go through this, and would all hold if it returned none.
  claim (result is not none) == @flights.has(flight)
  claim if @flights.get(flight) is some(negotiation) { result == negotiation.history }

  @flights.get(flight)?.history
}

// Makes the requests of queued flights, and ends the rounds whose deadlines have come.
export fn Agent.tick(edit self) -> Backlog {
  // **Deadlines.** No flight is left queued, or in a round whose deadline has come.
  claim last Clock.monotonic returned now
    and (every _, negotiation in @flights { negotiation.is_up_to_date(now) })

  // `negotiate` stops on these, so they can't hide a flight or a release.
  claim (result.flights == 0) == (every _, negotiation in @flights {
    negotiation.state() is :confirmed(_) | :gave_up(_) | :cancelled
  })

  claim result.messages >= @outbox.unsent.count(message => message.kind == :release)

  now = Clock.monotonic()
  for _, edit negotiation in @flights { negotiation.tick(now, edit @outbox) }

  Backlog {
    flights: @flights.count((_, negotiation) => not negotiation.is_settled()),
    messages: @outbox.unsent.count(message => @is_worth_sending(message, now)),
  }
}

// Acts on a reply from the coordinator, which counts as arriving now.
export fn Agent.hear(edit self, reply: Reply) {
  // **Only what was accepted.**
  claim every id: Text {
    if @held(id) is some(slot) and (old self).held(id) != slot {
      reply.flight == id
        and reply.answer == :confirmation(slot)
        and (old self).state(id) == State.awaiting_confirmation(slot)
    }
  }

  // **In time.** The flight gets its slot exactly when the reply answers its open round in time.
  claim if (old @flights).get(reply.flight) is some(before) and before.held() is none {
    last Clock.monotonic returned now
      and (@state(reply.flight) is some(:confirmed(_))) == before.is_confirmed_by(reply, now)
  }

  // **Stray replies.** A reply to any other message leaves the open round as it was.
  claim if (old @flights).get(reply.flight) is some(before) {
    last Clock.monotonic returned now
      and (not before.is_waiting_for_another(reply, now)
        or (@flights.get(reply.flight) is some(after) and after.stands_as(before)))
  }

  // A confirmation of any other slot is released, even for a flight that was never requested.
  claim if reply.answer is :confirmation(slot) {
    spec state = (old self).state(reply.flight)
    state == State.awaiting_confirmation(slot)
      or (old self).held(reply.flight) == slot
      or (@outbox.unsent.last() is some(message)
        and message.flight == reply.flight
        and message.kind == :release
        and message.slot == slot)
  }

  // **History.** The reply is recorded in its flight's history.
  claim if (old self).history(reply.flight) is some(before) {
    @history(reply.flight) is some(after) and gained_reply(before, after, reply)
  }

  // **Flights are apart.** No other flight is touched.
  claim every id: Text {
    id == reply.flight or identical(@flights.get(id), (old @flights).get(id))
  }

  if edit @flights.get(reply.flight) is some(negotiation) {
    negotiation.hear(reply, Clock.monotonic(), edit @outbox)
  } else if reply.answer is :confirmation(slot) {
    _ = @outbox.post(reply.flight, :release, slot)
  }
}

// Returns the messages that the link has yet to take, in order.
export fn Agent.unsent(self) -> List<Message> {
  claim every message in result { @outbox.unsent.has(message) }
  claim every message in @outbox.unsent {
    if message.kind is :release { result.has(message) }
  }

  // **In order.** This is what `skipping_never_double_books` asks of the messages.
  claim is_delivery_of(result, @outbox.unsent)

  // A message that isn't a release is given out exactly while its round is open and has time to
  // run.
  claim last Clock.monotonic returned now
    and (every message in @outbox.unsent {
      message.kind == :release or result.has(message) == @is_in_play(message, now)
    })

  // This may be called before a tick has noticed a deadline, so it reads the clock itself.
  now = Clock.monotonic()
  @outbox.unsent.filter(message => @is_worth_sending(message, now))
}

// After an outage, a message whose round is over would accept a lapsed offer, or propose a time
// from a window that has since been replaced. A release is always owed.
fn Agent.is_worth_sending(self, message: Message, now: MonotonicTime) -> Bool {
  if message.kind is :release { return true }
  @flights.get(message.flight) is some(negotiation) and negotiation.is_open_for(message.number, now)
}

// Records that the link has taken the messages up to and including this number.
export fn Agent.mark_sent(edit self, last_sent: Int) {
  claim @outbox.unsent == (old @outbox.unsent).filter(message => message.number > last_sent)

  @outbox.mark_sent(last_sent)
}
