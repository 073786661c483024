// The terms that the claims on a negotiation and an agent use. None of this runs. It's kept apart
// from the code that it judges, however alike they look, so that one slip can't change both.

part of negotiation

// **Never moved or cancelled.** Such a flight's history has at most one confirmation, and that's
// the slot that it holds, which is inside its window.
pub proof fn unchanged_flight_is_confirmed_once(negotiation: Negotiation) {
  require not negotiation.history.any(event => event is :cancelled | :move_started(_))

  spec confirmations = negotiation.history.filter(event => event is :confirmed(_))
  claim if negotiation.state() is :confirmed(slot) {
    confirmations == [Event.confirmed(slot)] and suits(negotiation.flight, slot)
  } else {
    confirmations.is_empty() and negotiation.held() is none
  }
}

pub spec fn suits(flight: Flight, slot: Slot) -> Bool {
  slot.airport == flight.airport
    and slot.movement == flight.movement
    and can_accept(flight, slot.time)
}

// Whether a reply confirms the slot that the agent is waiting for, before that round's deadline.
pub spec fn Negotiation.is_confirmed_by(self, reply: Reply, now: MonotonicTime) -> Bool {
  @phase is :confirming(round, time)
    and now < round.deadline
    and reply.in_reply_to == round.number
    and reply.answer == :confirmation(@flight.slot_at(time))
}

// Whether a reply answers the open request or counter-offer, before that round's deadline.
spec fn Negotiation.is_bargain_answered_by(self, reply: Reply, now: MonotonicTime) -> Bool {
  @phase is :bargaining(round, _) | :move_bargaining(round, _, _)
    and now < round.deadline
    and reply.in_reply_to == round.number
}

// Whether a round still has time to run, and a reply isn't to its message.
pub spec fn Negotiation.is_waiting_for_another(self, reply: Reply, now: MonotonicTime) -> Bool {
  @open_round() is some(round) and now < round.deadline and reply.in_reply_to != round.number
}

// Whether the open round, the bargaining so far and the retries are as they were.
pub spec fn Negotiation.stands_as(self, before: Negotiation) -> Bool {
  @phase == before.phase and @retries == before.retries
}

// The deadline of the round that a message opened, or none if that round has been closed.
pub spec fn Negotiation.deadline_of(self, message: Message) -> MonotonicTime? {
  match @phase {
    :bargaining(round, _) | :confirming(round, _) | :move_bargaining(round, _, _)
      if round.number == message.number => round.deadline
    else => none
  }
}

pub spec fn Negotiation.held(self) -> Slot? {
  if @state() is :confirmed(slot) | :moving(slot) { slot } else { none }
}

// Whether a time could be the best of this try. It has to be the held slot's or an offer's, and a
// held slot that's inside the window is only replaced by one that's strictly nearer.
spec fn Negotiation.may_fall_back_on(self, best: Moment?) -> Bool {
  moving_from: Moment? = if @state() is :moving(slot) { slot.time } else { none }
  if best is some(time) and moving_from == time { return true }
  (if best is some(time) { is_on_offer(@history, @flight.slot_at(time)) })
    and if moving_from is some(held) and can_accept(@flight, held) {
      best is some(time) and beats(@flight, time, held)
    }
}

// Whether a slot has been offered since the last request.
spec fn is_on_offer(history: [Event], slot: Slot) -> Bool {
  last = history.last() else return false
  if last is :sent(message) and message.kind == :request { return false }
  last == :offered(slot) or is_on_offer(history[..history.size - 1], slot)
}

// Whether the flight still holds any slot that it did, or else was moving and has accepted another
// that was offered inside the new window. If the old one is inside too, the new one is nearer.
pub spec fn Negotiation.keeps_or_trades_slot_of(self, before: Negotiation) -> Bool {
  held = before.held() else return true
  @held() == held
    or (before.state() is :moving(_)
      and @state() is :awaiting_confirmation(slot)
      and slot != held
      and suits(before.flight, slot)
      and is_on_offer(@history, slot)
      and if suits(before.flight, held) { beats(before.flight, slot.time, held.time) })
}

// Whether the messages so far leave the flight booked in its accepted slot, and no other.
pub spec fn Negotiation.agrees_with(self, outbox: Outbox) -> Bool {
  outbox.booked(@flight.id) == if @accepted_slot() is some(slot) { [slot] } else { [] }
}

// What the outbox has to start from after a restore or a `forget`, to agree with this flight.
pub spec fn Negotiation.start(self) -> FlightStart {
  FlightStart { booked: @accepted_slot(), proposals: proposals_in(@history) }
}

// The slots that a history has confirmed, and hasn't released since.
spec fn slots_held(history: [Event]) -> [Slot] {
  claim every slot in result { history.has(:confirmed(slot)) }

  last = history.last() else return []
  before = slots_held(history[..history.size - 1])
  match last {
    :confirmed(slot) => before + [slot]
    :sent(message) if message.kind == :release => before.filter(slot => slot != message.slot)
    else => before
  }
}

// The requests, counter-offers and confirms in a history.
pub spec fn proposals_in(history: [Event]) -> [Message] {
  history.filter_map(event => if event is :sent(message) and message.kind != :release {
    message
  } else {
    none
  })
}

// Whether the history has each request, counter-offer and confirm that was made for the flight,
// once and in order.
pub spec fn Negotiation.has_recorded(self, outbox: Outbox) -> Bool {
  proposals_in(@history) == outbox.proposals(@flight.id)
}

// How many replies a history records, whatever became of them.
pub spec fn reply_count(history: [Event]) -> Int {
  history.count(
    event => event is not (:sent(_)
      | :lapsed
      | :gave_up(_)
      | :cancelled
      | :move_started(_)
      | :kept(_))
  )
}

// Whether a history has gained one reply, and it's this one.
pub spec fn gained_reply(before: [Event], after: [Event], reply: Reply) -> Bool {
  reply_count(after) == reply_count(before) + 1
    and (any i in before.size..after.size { is_record_of(after[i], reply) })
}

spec fn is_record_of(event: Event, reply: Reply) -> Bool {
  event == :ignored(reply) or match reply.answer {
    :offer(slot) => event == :offered(slot)
    :decline => event == :declined
    :confirmation(slot) => event == :confirmed(slot) or event == :refused(slot)
  }
}

// Whether the messages that were added are all for this flight, and all inside its window unless
// they're releases.
pub spec fn speaks_only_for(flight: Flight, before: Outbox, after: Outbox) -> Bool {
  before.unsent.size <= after.unsent.size
    and after.unsent[..before.unsent.size] == before.unsent
    and (every i in before.unsent.size..after.unsent.size {
      message = after.unsent[i]
      message.flight == flight.id and (message.kind == :release or suits(flight, message.slot))
    })
    and (every other: Text {
      other == flight.id or after.booked(other) == before.booked(other)
    })
    and (every other: Text {
      other == flight.id or after.proposals(other) == before.proposals(other)
    })
}

// Whether any round that's open now, and wasn't before, has the policy's time to run.
spec fn Negotiation.gives_new_round_full_time(
  self,
  before: Negotiation,
  now: MonotonicTime,
) -> Bool {
  if @open_round() is some(round) {
    before.open_round() == round or round.deadline == now + before.policy.round_time
  }
}

// How many rounds there have been since the flight was last requested, moved or restored.
pub spec fn Negotiation.rounds_used(self) -> Int { proposals_in(@history).size - @earlier_rounds }

// The most rounds that could still be opened.
pub spec fn Negotiation.rounds_left(self) -> Int {
  claim result >= 0

  counter_offers = Int(@policy.max_counter_offers)
  in_later_tries = (Int(@policy.max_retries) - @retries) * (counter_offers + 2)
  match @phase {
    :queued | :move_queued(_) => in_later_tries + counter_offers + 2
    :bargaining(_, so_far) | :move_bargaining(_, so_far, _) =>
      in_later_tries + counter_offers - so_far.counter_offers + 1
    :confirming(_, _) => in_later_tries
    :confirmed(_) | :gave_up(_) | :cancelled => 0
  }
}

// Whether the flight is settled, or in a round whose deadline is still to come. A round that has
// just been opened always counts, since at the clock's very end its deadline can't be any later.
pub spec fn Negotiation.is_up_to_date(self, now: MonotonicTime) -> Bool {
  match @phase {
    :queued | :move_queued(_) => false
    :bargaining(round, _) | :confirming(round, _) | :move_bargaining(round, _, _) => {
      now < round.deadline or round.deadline == now + @policy.round_time
    }
    :confirmed(_) | :gave_up(_) | :cancelled => true
  }
}

// Whether the rounds are running out: none was gained, and any new deadline cost one.
pub spec fn Negotiation.is_running_down_from(self, before: Negotiation) -> Bool {
  @rounds_used() + @rounds_left() <= before.rounds_used() + before.rounds_left()
    and before.rounds_used() <= @rounds_used()
    and (@is_settled() or @phase == before.phase or before.rounds_used() < @rounds_used())
}

// Whether a restored negotiation stands where another did, except that any open round is past its
// deadline on every clock. It has gained no rounds.
pub spec fn Negotiation.resumes(self, before: Negotiation) -> Bool {
  @flight == before.flight
    and @policy == before.policy
    and @state() == before.state()
    and @history == before.history
    and @accepted_in == before.accepted_in
    and @retries == before.retries
    and (@open_round() is none) == (before.open_round() is none)
    and @rounds_used() + @rounds_left() <= before.rounds_left()
    and (if @open_round() is some(round) { round.deadline == MonotonicTime.distant_past() })
}
