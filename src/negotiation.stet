// One flight's negotiation. It uses no port: the time comes in as an argument, and messages go out
// through an Outbox.
//
// This file has the state machine and its claims. The terms that those use are defined in
// negotiation/specs.stet, and the save format is in negotiation/save.stet.

part negotiation/save, negotiation/specs

import ./bargaining { Bargaining, beats, can_accept, is_near_enough, weigh }
import ./flight { Flight, Policy, Slot, Times }
import ./outbox { FlightStart, Outbox }
import ./protocol { Message, MessageKind, Reply }
import ./status { Event, MoveError, Reason, RequestError, State }

// A message that's waiting for its answer.
data Round { number: Int, deadline: MonotonicTime }

fn Round.new(message: Message, now: MonotonicTime, policy: Policy) -> Round {
  Round { number: message.number, deadline: now + policy.round_time }
}

// A phase keeps just the time of its slot, since the airport and the movement are the flight's.
type Phase =
  // The next tick makes the request.
  | queued
  | bargaining(Round, Bargaining)
  | confirming(Round, Moment)
  | confirmed(Moment)
  // These are like `queued` and `bargaining`, but the flight holds a slot at this time. A move has
  // no phase of its own for confirming, since it has given that slot back by then.
  | move_queued(Moment)
  | move_bargaining(Round, Bargaining, Moment)
  | gave_up(Reason)
  | cancelled

pub type Negotiation {
  pub readonly flight: Flight,
  pub readonly history: List<Event> = [],
  pub readonly policy: Policy,
  phase: Phase = :queued,
  // The flight's times when it accepted its slot. A move may have given it others since.
  accepted_in: Times,
  retries: u32 = 0,
  // How many rounds there had been when the flight was last requested, moved or restored.
  earlier_rounds: ProofOnly<Int> = proof_only(0),
}
  // **One slot.** Every slot that a history confirms has been released since, except the one that
  // the flight holds. It takes a cancel or a move for there to be any other.
  claim slots_held(@history) == if @held() is some(slot) { [slot] } else { [] }
  claim @history.count(event => event is :confirmed(_))
    <= @history.count(event => event is :cancelled | :move_started(_))
      + if @phase is :confirmed(_) { 1 } else { 0 }

  // **Inside the window.**
  claim match @phase {
    :bargaining(_, so_far) | :move_bargaining(_, so_far, _) => so_far.fits(@flight)
    :confirming(_, time) =>
      suits(@flight, @flight.slot_at(time)) and @accepted_in == @flight.times()
    :queued | :confirmed(_) | :move_queued(_) | :gave_up(_) | :cancelled => true
  }

  // A held slot is inside the window in which it was accepted. Only a move can make that another
  // than the flight's.
  claim if @held() is some(slot) {
    slot == @flight.slot_at(slot.time) and @accepted_in.earliest <= slot.time <= @accepted_in.latest
  }

  claim @accepted_in == @flight.times() or @history.any(event => event is :move_started(_))

  claim every method {
    if @held() is not none and @held() == (old self).held() { @accepted_in == old @accepted_in }
  }

  // **Only what was offered.**
  claim if @phase is :bargaining(_, so_far) | :move_bargaining(_, so_far, _) {
    @may_fall_back_on(so_far.best)
  }

  // The policy's limits are never passed.
  claim @retries <= @policy.max_retries
  claim if @phase is :bargaining(_, so_far) | :move_bargaining(_, so_far, _) {
    so_far.counter_offers <= @policy.max_counter_offers
  }
  claim every method { @policy == old @policy }
  claim every method except [reopen, move_slot] { @earlier_rounds == old @earlier_rounds }

  // **History.** Nothing in a history is ever changed or removed.
  claim every method { (old @history).is_prefix_of(@history) }

  // It records no reply that wasn't heard.
  claim every method except [hear, act_on] { reply_count(@history) == reply_count(old @history) }

pub fn Negotiation.new(flight: Flight, policy: Policy) -> Negotiation {
  Negotiation { flight, policy, accepted_in: flight.times() }
}

// Starts again after giving up or a cancel, perhaps with another window. The history goes on.
pub fn Negotiation.reopen(edit self, flight: Flight) fails RequestError {
  // Apart from its history, the flight is as good as new, so it has all its retries again.
  claim if succeeds {
    spec fresh = Negotiation(flight, old @policy)
    identical(self, Negotiation { ..fresh, history: old @history, earlier_rounds: @earlier_rounds })
      and @rounds_used() == 0
  }

  match @phase {
    :queued | :bargaining(_, _) | :confirming(_, _) | :move_queued(_) | :move_bargaining(_, _, _) =>
      fail :already_negotiating
    :confirmed(held) => fail :already_confirmed(@flight.slot_at(held))
    :gave_up(_) | :cancelled => {
      @flight = flight
      @accepted_in = flight.times()
      @retries = 0
      @earlier_rounds = proof_only(proposals_in(@history).size)
      @phase = :queued
    }
  }
}

// Looks for a slot at other times, and keeps the one that it holds meanwhile.
pub fn Negotiation.move_slot(edit self, times: Times) fails MoveError {
  flight = @flight.with_times(times) else fail :bad_window
  :confirmed(held) = @phase else fail :not_confirmed

  @history.push(:move_started(times))
  @flight = flight
  @retries = 0
  @earlier_rounds = proof_only(proposals_in(@history).size)
  @phase = :move_queued(held)
  if is_near_enough(@flight, @policy, held) { @keep(held) }
}

// Ends any open round, and gives back the slot that the flight holds or has accepted.
pub fn Negotiation.cancel(edit self, edit outbox: Outbox) {
  proved require @agrees_with(outbox)
  claim @agrees_with(outbox) and speaks_only_for(@flight, old outbox, outbox)
  claim if (old self).has_recorded(old outbox) { @has_recorded(outbox) }
  claim @is_running_down_from(old self)

  if @phase is :gave_up(_) | :cancelled { return }

  accepted = @accepted_slot()
  @history.push(:cancelled)
  if accepted is some(slot) { release(@flight, slot, edit @history, edit outbox) }
  @phase = :cancelled
}

pub fn Negotiation.is_settled(self) -> Bool { @phase is :confirmed(_) | :gave_up(_) | :cancelled }

// Whether the flight is settled, and its window and any slot that it holds are before this time.
pub fn Negotiation.is_over_at(self, time: Moment) -> Bool {
  // A move that fails can keep a slot that's after its window, and the coordinator still counts it.
  if @phase is :confirmed(held) and held >= time { return false }
  @is_settled() and @flight.latest < time
}

// Whether an answer to this message would be in time.
pub fn Negotiation.is_open_for(self, number: Int, now: MonotonicTime) -> Bool {
  @open_round() is some(round) and round.number == number and now < round.deadline
}

pub fn Negotiation.state(self) -> State {
  match @phase {
    :queued => :queued
    :bargaining(_, _) => :awaiting_offer
    :confirming(_, time) => :awaiting_confirmation(@flight.slot_at(time))
    :confirmed(held) => :confirmed(@flight.slot_at(held))
    :move_queued(held) | :move_bargaining(_, _, held) => :moving(@flight.slot_at(held))
    :gave_up(reason) => :gave_up(reason)
    :cancelled => :cancelled
  }
}

// Makes the request of a queued flight or move, or ends a round whose deadline has come.
pub fn Negotiation.tick(edit self, now: MonotonicTime, edit outbox: Outbox) {
  proved require @agrees_with(outbox)
  claim @agrees_with(outbox) and speaks_only_for(@flight, old outbox, outbox)
  claim if (old self).has_recorded(old outbox) { @has_recorded(outbox) }

  // **Deadlines.** Time alone never confirms a slot, or takes one away.
  claim @held() == (old self).held()
  claim @gives_new_round_full_time(old self, now)
  claim @is_running_down_from(old self)
  claim @is_up_to_date(now)

  // A round stays open until its deadline, and then the policy decides.
  claim if (old self).open_round() is some(round) {
    if now < round.deadline {
      identical(self, old self)
    } else if old @retries < @policy.max_retries {
      @phase is :bargaining(_, _) | :move_bargaining(_, _, _) and @retries == old @retries + 1
    } else {
      @state() == if @held() is some(slot) { :confirmed(slot) } else { :gave_up(:no_answer) }
    }
  }

  if @phase is :queued | :move_queued(_) {
    @request(now, edit outbox)
  } else {
    @lapse_if_due(now, edit outbox)
  }
}

pub fn Negotiation.hear(edit self, reply: Reply, now: MonotonicTime, edit outbox: Outbox) {
  proved require @agrees_with(outbox)
  claim @agrees_with(outbox) and speaks_only_for(@flight, old outbox, outbox)
  claim if (old self).has_recorded(old outbox) { @has_recorded(outbox) }

  // **Only what was accepted, and in time.** Nothing else gives a flight a slot, and only a move
  // takes one away.
  claim if (old self).is_confirmed_by(reply, now) {
    @state() is :confirmed(slot) and slot == (old self).accepted_slot()
  } else {
    @held() is none or @held() == (old self).held()
  }

  claim @keeps_or_trades_slot_of(old self)

  claim @gives_new_round_full_time(old self, now)
  claim @is_running_down_from(old self)

  // **Stray replies.** A reply to any other message doesn't end the open round, or prolong it.
  claim if (old self).is_waiting_for_another(reply, now) { @stands_as(old self) }

  // **History.** Each reply is recorded once, and an offer that's due an answer isn't ignored.
  claim gained_reply(old @history, @history, reply)
  claim if reply.answer is :offer(slot)
      and slot.airport == @flight.airport
      and slot.movement == @flight.movement
      and (old self).is_bargain_answered_by(reply, now) {
    @history.get((old @history).size) == Event.offered(slot)
  }

  // A confirmation of any slot but the accepted one is refused, and the coordinator is told.
  claim if reply.answer is :confirmation(slot) and (old self).accepted_slot() != slot {
    @history.has(:refused(slot))
      and outbox.unsent.last() is some(message)
      and message.flight == @flight.id
      and message.kind == :release
      and message.slot == slot
  }

  // A late reply is late whether or not a tick has noticed the deadline.
  @lapse_if_due(now, edit outbox)

  // A confirmation that's in time finds its round still open.
  prove if (old self).is_confirmed_by(reply, now) {
    @is_confirmed_by(reply, now) and @accepted_slot() == (old self).accepted_slot()
  }

  @act_on(reply, now, edit outbox)
}

// Acts on a reply, once any round that was due has lapsed.
fn Negotiation.act_on(edit self, reply: Reply, now: MonotonicTime, edit outbox: Outbox) {
  proved require @agrees_with(outbox)
  proved require if @phase is :confirming(round, _) { now < round.deadline }
  claim @agrees_with(outbox) and speaks_only_for(@flight, old outbox, outbox)
  claim if (old self).has_recorded(old outbox) { @has_recorded(outbox) }
  claim @gives_new_round_full_time(old self, now)
  claim @is_running_down_from(old self)
  claim @keeps_or_trades_slot_of(old self)
  claim if (old self).is_confirmed_by(reply, now) {
    @state() is :confirmed(slot) and slot == (old self).accepted_slot()
  } else {
    @held() is none or @held() == (old self).held()
  }

  claim reply_count(@history) == reply_count(old @history) + 1
  claim @history.get((old @history).size) is some(event) and is_record_of(event, reply)

  answers_open_round = @awaits_answer_to(reply.in_reply_to)
  match (@phase, reply.answer) {
    (:bargaining(_, so_far) | :move_bargaining(_, so_far, _), :offer(slot))
        if answers_open_round and slot == @flight.slot_at(slot.time) => {
      @history.push(:offered(slot))
      match weigh(@flight, @policy, so_far, slot.time) {
        :accept(time) => @accept(time, now, edit outbox)
        :counter(next) => @propose(:counter_offer, next, now, edit outbox)
        :walk_away => @give_up(:no_acceptable_offer)
      }
    }
    (:bargaining(_, so_far) | :move_bargaining(_, so_far, _), :decline) if answers_open_round => {
      @history.push(:declined)
      if so_far.best is some(time) { @accept(time, now, edit outbox) } else { @give_up(:declined) }
    }
    (:confirming(_, time), :confirmation(slot))
        if answers_open_round and slot == @flight.slot_at(time) => {
      @history.push(:confirmed(slot))
      @phase = :confirmed(time)
    }
    (:confirming(_, _), :decline) if answers_open_round => {
      @history.push(:declined)
      @retry_or_give_up(:declined, now, edit outbox)
    }
    // A release would cancel the flight's own booking, so a confirmation of the slot that it holds
    // or is waiting for is never refused.
    (_, :confirmation(slot)) if @accepted_slot() != slot => {
      @history.push(:refused(slot))
      release(@flight, slot, edit @history, edit outbox)
    }
    else => @history.push(:ignored(reply))
  }
}

// The slot that the coordinator has been asked to book, and that hasn't been given back.
fn Negotiation.accepted_slot(self) -> Slot? {
  claim match @state() {
    :awaiting_confirmation(slot) | :confirmed(slot) | :moving(slot) => result == slot
    :queued | :awaiting_offer | :gave_up(_) | :cancelled => result is none
  }

  match @phase {
    :confirming(_, time) | :confirmed(time) | :move_queued(time) | :move_bargaining(_, _, time) =>
      @flight.slot_at(time)
    :queued | :bargaining(_, _) | :gave_up(_) | :cancelled => none
  }
}

// The time of the slot that the flight holds while it's moving.
fn Negotiation.moving_from(self) -> Moment? {
  if @phase is :move_queued(held) | :move_bargaining(_, _, held) { held } else { none }
}

fn Negotiation.open_round(self) -> Round? {
  // A moving flight has no round until its first tick.
  claim (result is not none) == match @state() {
    :awaiting_offer | :awaiting_confirmation(_) => true
    :moving(_) => @phase is not :move_queued(_)
    :queued | :confirmed(_) | :gave_up(_) | :cancelled => false
  }

  match @phase {
    :bargaining(round, _) | :confirming(round, _) | :move_bargaining(round, _, _) => round
    :queued | :confirmed(_) | :move_queued(_) | :gave_up(_) | :cancelled => none
  }
}

fn Negotiation.awaits_answer_to(self, number: Int) -> Bool { @open_round()?.number == number }

fn Negotiation.request(edit self, now: MonotonicTime, edit outbox: Outbox) {
  proved require not @is_settled()

  @propose(:request, Bargaining.opening(@flight, @moving_from()), now, edit outbox)
}

fn Negotiation.propose(
  edit self,
  kind: MessageKind,
  bargaining: Bargaining,
  now: MonotonicTime,
  edit outbox: Outbox,
) {
  proved require kind is :request | :counter_offer
  proved require not @is_settled() and bargaining.fits(@flight)
  proved require bargaining.counter_offers <= @policy.max_counter_offers
  proved require @may_fall_back_on(bargaining.best)
  proved require if kind is :request {
    bargaining.best is none or bargaining.best == @moving_from()
  }

  claim outbox.unsent.last() is some(sent) and @awaits_answer_to(sent.number)
  claim @rounds_used() == (old self).rounds_used() + 1
  claim if (old self).has_recorded(old outbox) { @has_recorded(outbox) }

  message = outbox.post(@flight.id, kind, @flight.slot_at(bargaining.asked))
  round = Round(message, now, @policy)
  @phase = match @moving_from() {
    none => :bargaining(round, bargaining)
    some(held) => :move_bargaining(round, bargaining, held)
  }

  @history.push(:sent(message))
}

// Takes the best offer. A moving flight gives its slot back first, unless that's the best.
fn Negotiation.accept(edit self, time: Moment, now: MonotonicTime, edit outbox: Outbox) {
  proved require @phase is :bargaining(_, _) | :move_bargaining(_, _, _)
  proved require @agrees_with(outbox) and can_accept(@flight, time)
  proved require @may_fall_back_on(time)
  claim @agrees_with(outbox) and speaks_only_for(@flight, old outbox, outbox)
  claim if (old self).has_recorded(old outbox) { @has_recorded(outbox) }
  claim @gives_new_round_full_time(old self, now)
  claim @is_running_down_from(old self)
  claim @keeps_or_trades_slot_of(old self)

  // Unless the flight keeps its slot, the confirm opens one more round.
  claim if (old self).held()?.time != time {
    outbox.unsent.last() is some(sent)
      and @awaits_answer_to(sent.number)
      and @rounds_used() == (old self).rounds_used() + 1
  }

  if @moving_from() is some(held) {
    if held == time { return @keep(held) }
    release(@flight, @flight.slot_at(held), edit @history, edit outbox)
  }

  message = outbox.post(@flight.id, :confirm, @flight.slot_at(time))
  @history.push(:sent(message))
  @accepted_in = @flight.times()
  @phase = :confirming(Round(message, now, @policy), time)
}

fn Negotiation.lapse_if_due(edit self, now: MonotonicTime, edit outbox: Outbox) {
  proved require @agrees_with(outbox)
  claim @agrees_with(outbox) and speaks_only_for(@flight, old outbox, outbox)
  claim if (old self).has_recorded(old outbox) { @has_recorded(outbox) }
  claim @gives_new_round_full_time(old self, now)
  claim @is_running_down_from(old self)
  claim if (old self).open_round() is some(round) and now < round.deadline {
    identical(self, old self)
  }

  // A lapse leaves any held slot as it was, and never opens a round to confirm one.
  claim @held() == (old self).held()
  claim if @phase is :confirming(round, _) { now < round.deadline and identical(self, old self) }

  if @open_round() is some(round) and now >= round.deadline {
    @history.push(:lapsed)
    @retry_or_give_up(:no_answer, now, edit outbox)
  }
}

// Ends the open round, which got the flight nothing.
fn Negotiation.retry_or_give_up(
  edit self,
  reason: Reason,
  now: MonotonicTime,
  edit outbox: Outbox,
) {
  proved require @open_round() is not none and @agrees_with(outbox)
  claim @agrees_with(outbox) and speaks_only_for(@flight, old outbox, outbox)
  claim @is_running_down_from(old self)
  claim if (old self).has_recorded(old outbox) { @has_recorded(outbox) }

  // The coordinator may have booked the slot all the same, so it's given back before any other is
  // asked for.
  if @phase is :confirming(_, time) {
    release(@flight, @flight.slot_at(time), edit @history, edit outbox)
  }

  if @retries < @policy.max_retries {
    @retries += 1
    @request(now, edit outbox)
  } else {
    @give_up(reason)
  }
}

// Ends the search. A moving flight still has its slot.
fn Negotiation.give_up(edit self, reason: Reason) {
  proved require not @is_settled()
  claim @is_settled() and @held() == (old self).held()
  claim proposals_in(@history) == proposals_in(old @history)

  if @moving_from() is some(held) { return @keep(held) }
  @history.push(:gave_up(reason))
  @phase = :gave_up(reason)
}

// Ends a move. The coordinator still has the slot booked, so it needs no message.
fn Negotiation.keep(edit self, held: Moment) {
  proved require @moving_from() == held

  @history.push(:kept(@flight.slot_at(held)))
  @phase = :confirmed(held)
}

// Gives a slot back, and records that. It takes the history and not the negotiation, since one that
// has released its slot breaks its claims until its phase has changed too.
fn release(flight: Flight, slot: Slot, edit history: List<Event>, edit outbox: Outbox) {
  history.push(:sent(outbox.post(flight.id, :release, slot)))
}
