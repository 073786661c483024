// How a negotiation is saved, and which saves are taken back.

part of negotiation

// An open round isn't saved. Its deadline would mean nothing to another process's clock.
pub data SavedNegotiation {
  flight: Flight,
  state: State,
  history: List<Event>,
  retries: u32,
  // This is none if they're the flight's own times.
  accepted_in: Times? = none,
  // Whether the flight is moving and has a round open, which its state doesn't say.
  has_move_round: Bool = false,
}

pub fn Negotiation.saved(self) -> SavedNegotiation {
  SavedNegotiation {
    flight: @flight,
    state: @state(),
    history: @history,
    retries: @retries,
    accepted_in: if @accepted_in == @flight.times() { none } else { @accepted_in },
    has_move_round: @phase is :move_bargaining(_, _, _),
  }
}

// Returns none if the result would break a negotiation's rules.
pub fn Negotiation.from_saved(saved: SavedNegotiation, policy: Policy) -> Negotiation? {
  // Whatever a negotiation saves is taken back.
  claim every before: Negotiation {
    if before.saved() == saved and before.policy == policy {
      result is some(restored) and restored.resumes(before)
    }
  }

  if not saved.is_possible(policy) { return none }

  // A round that was open can only lapse, so its number and its bargaining no longer matter.
  overdue = Round { number: 0, deadline: MonotonicTime.distant_past() }
  moving_from: Moment? = if saved.state is :moving(slot) { slot.time } else { none }
  spent = Bargaining {
    ..Bargaining.opening(saved.flight, moving_from),
    counter_offers: policy.max_counter_offers,
  }

  phase: Phase = match saved.state {
    :queued => :queued
    :awaiting_offer => :bargaining(overdue, spent)
    :awaiting_confirmation(slot) => :confirming(overdue, slot.time)
    :confirmed(held) => :confirmed(held.time)
    :gave_up(reason) => :gave_up(reason)
    :cancelled => :cancelled
    :moving(held) if saved.has_move_round => :move_bargaining(overdue, spent, held.time)
    :moving(held) => :move_queued(held.time)
  }

  Negotiation {
    flight: saved.flight,
    history: saved.history,
    policy,
    phase,
    accepted_in: saved.accepted_in else saved.flight.times(),
    retries: saved.retries,
    earlier_rounds: proof_only(proposals_in(saved.history).size),
  }
}

// Whether a negotiation could have saved this. Each rule is one of the claims on Negotiation.
fn SavedNegotiation.is_possible(self, policy: Policy) -> Bool {
  @retries <= policy.max_retries
    and @has_other_times_only_from_move()
    and @has_slot_that_fits()
    and @has_released_every_other_slot()
    and @has_change_for_each_earlier_confirmation()
}

// Only a move gives a flight other times than those in which it accepted its slot. A slot that's
// still to be confirmed was accepted since any move.
fn SavedNegotiation.has_other_times_only_from_move(self) -> Bool {
  if @accepted_in is none { return true }
  @state is not :awaiting_confirmation(_) and @history.any(event => event is :move_started(_))
}

// Any slot that's held or accepted is for the flight's airport and movement, and is inside the
// window in which it was accepted.
fn SavedNegotiation.has_slot_that_fits(self) -> Bool {
  :awaiting_confirmation(slot) | :confirmed(slot) | :moving(slot) = @state else return true
  window = @accepted_in else @flight.times()
  slot == @flight.slot_at(slot.time) and window.earliest <= slot.time <= window.latest
}

// The history has confirmed any slot that the flight holds, and has released all the others.
fn SavedNegotiation.has_released_every_other_slot(self) -> Bool {
  unreleased = unreleased_slots(@history)
  if @state is :confirmed(slot) | :moving(slot) {
    unreleased == [slot]
  } else {
    unreleased.is_empty()
  }
}

// A flight stops being confirmed only by a cancel or a move.
fn SavedNegotiation.has_change_for_each_earlier_confirmation(self) -> Bool {
  confirmations = @history.count(event => event is :confirmed(_))
  changes = @history.count(event => event is :cancelled | :move_started(_))
  earlier = if @state is :confirmed(_) { confirmations - 1 } else { confirmations }
  earlier <= changes
}

fn unreleased_slots(history: [Event]) -> List<Slot> {
  claim result == slots_held(history)

  var slots = List<Slot>()
  for event in history {
    if event is :confirmed(slot) { slots.push(slot) }
    if event is :sent(message) and message.kind is :release {
      slots.retain(slot => slot != message.slot)
    }
  }

  slots
}
