// Compares the agent with a plain model, which is written from README.md and NOTES.md, and shares
// no code with it.

import random
import sim
import tasks
import ./agent { Agent, Backlog, ForgottenFlight }
import ./flight { Flight, Policy, Slot, Times }
import ./protocol { Answer, Message, MessageKind, Reply }
import ./sample_agents { restarted }
import ./samples { at }
import ./status { Event, MoveError, Reason, State }

// What the model knows of one flight.
data Entry {
  flight: Flight,
  state: State = :queued,
  history: List<Event> = [],
  // The latest request, counter-offer or confirm, and when it was made.
  latest: (Message, MonotonicTime)? = none,
  // Whether there has been a restart since then.
  is_interrupted: Bool = false,
  // The offers inside the window since the last request. A moving flight's slot counts as one.
  offers: List<Moment> = [],
  counter_offers: Int = 0,
  retries: Int = 0,
}

data Model {
  policy: Policy,
  now: MonotonicTime,
  entries: Map<Text, Entry> = Map(),
  messages: List<Message> = [],
  last_sent: Int = 0,
}

fn Entry.open_message(self) -> Message? {
  if @state is :awaiting_offer | :awaiting_confirmation(_) | :moving(_) { @latest?.0 } else { none }
}

fn Entry.distance(self, time: Moment) -> Int { (time.micros() - @flight.preferred.micros()).abs() }

fn Entry.is_inside(self, time: Moment) -> Bool { @flight.earliest <= time <= @flight.latest }

fn Entry.best_offer(self) -> Moment? { @offers.min_by(time => @distance(time)) }

fn Model.is_overdue(self, entry: Entry) -> Bool {
  (_, made_at) = entry.latest else return false
  entry.open_message() is not none
    and (entry.is_interrupted or @now - made_at >= @policy.round_time)
}

fn Model.record(edit self, id: Str, event: Event) { @entries[id].history.push(event) }

fn Model.release(edit self, id: Str, slot: Slot) {
  message = Message { number: @messages.size + 1, flight: id, kind: :release, slot }
  @messages.push(message)
  if @entries.has(id) { @record(id, :sent(message)) }
}

fn Model.open_round(edit self, id: Str, kind: MessageKind, time: Moment) {
  edit entry = @entries[id]
  slot = Slot { airport: entry.flight.airport, movement: entry.flight.movement, time }
  message = Message { number: @messages.size + 1, flight: id, kind, slot }
  @messages.push(message)
  entry.history.push(:sent(message))
  entry.latest = (message, @now)
  entry.is_interrupted = false
  if entry.state is not :moving(_) { entry.state = :awaiting_offer }
  if kind is :confirm { entry.state = :awaiting_confirmation(slot) }
  if kind is :counter_offer { entry.counter_offers += 1 }
  if kind is :request {
    entry.offers = []
    if entry.state is :moving(held) and entry.is_inside(held.time) { entry.offers = [held.time] }
    entry.counter_offers = 0
  }
}

fn Model.keep(edit self, id: Str, slot: Slot) {
  @record(id, :kept(slot))
  @entries[id].state = :confirmed(slot)
}

fn Model.accept(edit self, id: Str, time: Moment) {
  if copy @entries[id].state is :moving(held) {
    if held.time == time { return @keep(id, held) }
    @release(id, held)
  }

  @open_round(id, :confirm, time)
}

fn Model.give_up(edit self, id: Str, reason: Reason) {
  if copy @entries[id].state is :moving(held) { return @keep(id, held) }
  @record(id, :gave_up(reason))
  @entries[id].state = :gave_up(reason)
}

fn Model.end_try(edit self, id: Str, event: Event, reason: Reason) {
  entry = copy @entries[id]
  @record(id, event)
  if entry.state is :awaiting_confirmation(slot) { @release(id, slot) }
  if entry.retries == @policy.max_retries { return @give_up(id, reason) }
  @entries[id].retries += 1
  @open_round(id, :request, entry.flight.preferred)
}

fn Model.answer_offer(edit self, id: Str, asked: Moment, offer: Moment) {
  before = copy @entries[id]
  flight = before.flight
  may_counter = before.counter_offers < @policy.max_counter_offers
  is_inside = before.is_inside(offer)
  if is_inside { @entries[id].offers.push(offer) }

  if is_inside and (offer == asked or before.distance(offer) <= @policy.tolerance.micros()) {
    @accept(id, offer)
  } else if @entries[id].best_offer() is some(best) {
    if best == before.best_offer() or not may_counter { return @accept(id, best) }
    half = 1m * (before.distance(offer) / 2 / 60_000_000)
    time = if offer > flight.preferred { flight.preferred + half } else { flight.preferred - half }
    @open_round(id, :counter_offer, time)
  } else if may_counter {
    minutes = (flight.latest.micros() - flight.earliest.micros()) / 2 / 60_000_000
    middle = flight.earliest + 1m * minutes
    if before.counter_offers == 0 and middle != flight.preferred {
      return @open_round(id, :counter_offer, middle)
    }

    var ends = [flight.earliest, flight.latest]
    ends.sort_by(end => -(end - offer).abs())
    @open_round(id, :counter_offer, if ends[0] == asked { ends[1] } else { ends[0] })
  } else {
    @give_up(id, :no_acceptable_offer)
  }
}

// Returns false if the request is refused.
fn Model.request(edit self, flight: Flight) -> Bool {
  if @entries.get(flight.id)?.state is not (none | some(:gave_up(_) | :cancelled)) { return false }
  @entries[flight.id] = Entry { flight, history: @entries.get(flight.id)?.history else [] }
  true
}

// Returns false if the flight is unknown.
fn Model.cancel(edit self, id: Str) -> Bool {
  state = copy @entries.get(id)?.state else return false
  if state is :gave_up(_) | :cancelled { return true }
  @record(id, :cancelled)
  if state is :awaiting_confirmation(slot) | :confirmed(slot) | :moving(slot) { @release(id, slot) }
  @entries[id].state = :cancelled
  true
}

// Returns why the move is refused, if it is.
fn Model.move_slot(edit self, id: Str, times: Times) -> MoveError? {
  before = copy @entries.get(id) else return :unknown_flight
  Times { preferred, earliest, latest } = times
  if preferred < earliest or latest < preferred { return :bad_window }
  :confirmed(held) = before.state else return :not_confirmed

  entry = Entry {
    flight: Flight { ..before.flight, preferred, earliest, latest },
    state: :moving(held),
    history: before.history + [:move_started(times)],
  }

  @entries[id] = entry
  if entry.is_inside(held.time) and entry.distance(held.time) <= @policy.tolerance.micros() {
    @keep(id, held)
  }

  none
}

fn Model.forget_before(edit self, time: Moment) -> List<ForgottenFlight> {
  var forgotten = List<ForgottenFlight>(), kept = Map<Text, Entry>()
  for id, entry in @entries {
    is_over = match entry.state {
      :confirmed(slot) => max(entry.flight.latest, slot.time) < time
      :gave_up(_) | :cancelled => entry.flight.latest < time
      :queued | :awaiting_offer | :awaiting_confirmation(_) | :moving(_) => false
    }

    if is_over {
      forgotten.push(ForgottenFlight { id, state: entry.state, history: entry.history })
    } else {
      kept[id] = entry
    }
  }

  @entries = kept
  forgotten
}

fn Model.tick(edit self) -> Backlog {
  for id, entry in copy @entries {
    if entry.state is :queued | :moving(_) and entry.latest is none {
      @open_round(id, :request, entry.flight.preferred)
    }

    if @is_overdue(entry) { @end_try(id, :lapsed, :no_answer) }
  }

  Backlog {
    flights: @entries.count((_, entry) => entry.open_message() is not none),
    messages: @unsent().size,
  }
}

fn Model.hear(edit self, reply: Reply) {
  id = reply.flight
  if not @entries.has(id) {
    if reply.answer is :confirmation(slot) { @release(id, slot) }
    return
  }

  if @is_overdue(@entries[id]) { @end_try(id, :lapsed, :no_answer) }
  entry = copy @entries[id]
  if reply.answer is :confirmation(slot)
      and entry.state != :awaiting_confirmation(slot)
      and entry.state != :confirmed(slot)
      and entry.state != :moving(slot) {
    @record(id, :refused(slot))
    return @release(id, slot)
  }

  question = entry.open_message() else return @record(id, :ignored(reply))
  if question.number != reply.in_reply_to { return @record(id, :ignored(reply)) }
  match (question.kind, reply.answer) {
    (:confirm, :confirmation(slot)) => {
      @record(id, :confirmed(slot))
      @entries[id].state = :confirmed(slot)
    }
    (:confirm, :decline) => @end_try(id, :declined, :declined)
    (_, :decline) => {
      @record(id, :declined)
      best = entry.best_offer() else return @give_up(id, :declined)
      @accept(id, best)
    }
    (:request | :counter_offer, :offer(slot))
        if slot == Slot { ..question.slot, time: slot.time } => {
      @record(id, :offered(slot))
      @answer_offer(id, question.slot.time, slot.time)
    }
    else => @record(id, :ignored(reply))
  }
}

fn Model.restart(edit self) {
  for _, edit entry in @entries { entry.is_interrupted = true }
}

fn Model.unsent(self) -> List<Message> {
  @messages[@last_sent..].filter(message => {
    if message.kind is :release { return true }
    entry = @entries.get(message.flight) else return false
    entry.open_message() == message and not @is_overdue(entry)
  })
}

const ids: List<Text> = ["LH3", "AF2", "BA1"]

fn pick<T: Copy>(edit rng: random.Rng, choices: [T]) -> T { choices[rng.below(choices.size)] }

// Times fall on a grid of 20 s, so they often tie, and often aren't whole minutes.
fn any_span(edit rng: random.Rng) -> Duration { 20s * rng.below(pick(edit rng, [1, 6, 40, 40])) }

fn any_flight(edit rng: random.Rng, id: Str) -> Flight {
  preferred = at(0) + any_span(edit rng)
  Flight {
    id,
    airport: if rng.below(2) == 0 { "LHR" } else { "CDG" },
    movement: if rng.below(2) == 0 { :takeoff } else { :landing },
    preferred,
    earliest: preferred - any_span(edit rng),
    latest: preferred + any_span(edit rng),
  }
}

// Now and then, the window is a bad one.
fn any_times(edit rng: random.Rng) -> Times {
  Flight { preferred, earliest, latest, .. } = any_flight(edit rng, "")
  Times {
    preferred: preferred + if rng.below(8) == 0 { any_span(edit rng) } else { 0s },
    earliest,
    latest,
  }
}

// Mostly answers the latest round, but may quote any message, even one that is yet to be made.
fn any_reply(edit rng: random.Rng, model: Model, id: Str) -> Reply {
  var question = pick(edit rng, model.messages)
  if rng.below(5) > 0 and model.entries.get(id)?.latest is some((latest, _)) { question = latest }
  time = question.slot.time + any_span(edit rng) - any_span(edit rng)
  moved = Slot { ..question.slot, time }
  var answer: Answer = match rng.below(10) {
    0 | 1 => :decline
    2 => :confirmation(question.slot)
    3 => :confirmation(moved)
    else => :offer(moved)
  }

  // Confirms often succeed, so that there are flights to move.
  if question.kind is :confirm and rng.below(3) == 0 { answer = :confirmation(question.slot) }

  is_stray = rng.below(10) == 0
  in_reply_to = if is_stray { rng.below(model.messages.size + 4) - 1 } else { question.number }
  Reply { flight: id, in_reply_to, answer }
}

test "the agent agrees with a plain model after every call" (seed: u64) {
  set_time_limit(120s)
  sim.set_max_delay(0ms)
  var rng = random.new(seed)
  policy = Policy {
    round_time: 10s,
    tolerance: any_span(edit rng) / 4,
    max_counter_offers: u32(rng.below(5)),
    max_retries: u32(rng.below(4)),
  }

  var agent = Agent(policy), model = Model { policy, now: Clock.monotonic() }
  restarts_in_100 = pick(edit rng, [0, 3, 15])
  cancels_in_100 = pick(edit rng, [0, 2, 10])
  moves_in_100 = pick(edit rng, [0, 10, 50])
  forgets_in_100 = pick(edit rng, [0, 5, 30])
  for _ in 0..150 {
    if rng.below(100) < restarts_in_100 {
      agent = restarted(agent)
      model.restart()
      expect agent.unsent() == model.unsent()
    }

    id = ids[rng.below(ids.size)]
    if rng.below(100) < cancels_in_100 {
      if model.cancel(id) { agent.cancel(id) } else { expect agent.cancel(id) fails _ }
      expect agent.unsent() == model.unsent()
    }

    if rng.below(100) < moves_in_100 {
      times = any_times(edit rng)
      if model.move_slot(id, times) is some(error) {
        expect agent.move_slot(id, times) fails error
      } else {
        agent.move_slot(id, times)
      }

      expect agent.state(id) == model.entries.get(id)?.state
    }

    if rng.below(100) < forgets_in_100 {
      time = at(0) + any_span(edit rng) + any_span(edit rng)
      expect agent.forget_before(time) == model.forget_before(time)
      expect agent.unsent() == model.unsent()
    }

    match rng.below(16) {
      0 | 1 => {
        flight = any_flight(edit rng, id)
        if model.request(flight) {
          agent.request(flight)
        } else {
          expect agent.request(flight) fails _
        }
      }
      2 | 3 => expect agent.tick() == model.tick()
      4 => {
        _ = tasks.sleep(5s)
        model.now = Clock.monotonic()
      }
      5 => {
        number = rng.below(model.messages.size + 1)
        agent.mark_sent(number)
        model.last_sent = max(model.last_sent, number)
      }
      else => if not model.messages.is_empty() {
        reply = any_reply(edit rng, model, id)
        agent.hear(reply)
        model.hear(reply)
      }
    }

    expect agent.flight_ids() == model.entries.keys() and agent.unsent() == model.unsent()
    for each_id in ids {
      expect agent.state(each_id) == model.entries.get(each_id)?.state
      expect agent.history(each_id) == model.entries.get(each_id)?.history
    }
  }
}
