// Drops the agent at any moment and restores it from its last save, while one coordinator goes on
// counting. A save is stored before each send.

import random
import sim
import tasks
import ./scripted { Airport, Booking, SharedAgent, Tower, send_to_tower, wait_for_tower }
import ./slots { Coordinator, Desk, negotiate }
import ./src/agent { Agent }
import ./src/flight { Flight, Slot, Times }
import ./src/protocol { Message, Reply }
import ./src/samples { at, sample_flight, sample_policy, slot, times }

const ids: List<Text> = ["A", "B", "C", "D", "E", "F"]
const policy = sample_policy(max_retries: 6, round_time: 100ms)

// What outlives a crash: the last save, and every slot that any save has had as confirmed.
shared type Shelf { save: List<u8> = Agent(policy).save(), confirmed: List<Booking> = [] }

port Storage {
  store(agent: Agent)
}

Shelf is Storage {
  fn store(edit self, agent: Agent) {
    @save = agent.save()
    for booking in confirmed_slots(agent) { @confirmed.push_unique(booking) }
  }
}

data SavingLink {}

SavingLink is Coordinator {
  fn send(self, messages: [Message]) -> Coordinator.send {
    Storage.store(Desk.agent)
    send_to_tower(messages)
  }

  fn wait_for_reply(self) -> Coordinator.wait_for_reply { wait_for_tower() }
  fn take_reply(self) -> Reply? { Tower.next_reply() }
}

with Desk = SharedAgent { agent: Agent(policy) }, Storage = Shelf {}
with Tower = Airport { free_minutes: [-20, -10, 0, 3, 5, 20, 45] }, Coordinator = SavingLink {}

fn confirmed_slots(agent: Agent) -> List<Booking> {
  ids.filter_map(id => if agent.state(id) is some(:confirmed(slot)) {
    Booking { flight: id, slot }
  } else {
    none
  })
}

// Neither side has two slots for a flight, and both keep each slot that was confirmed in a save.
fn slots_are_single_and_kept() -> Bool {
  held = confirmed_slots(Desk.agent)
  ids.all(id => {
    history = Desk.agent.history(id) else []
    history.count(event => event is :confirmed(_)) <= 1
      and Tower.bookings.count(booking => booking.flight == id) <= 1
  })
    and Storage.confirmed.all(booking => held.has(booking))
    and held.all(booking => Tower.bookings.has(booking))
}

fn restore_last_save() {
  Desk.agent = Agent.restore(Storage.save) catch e { panic("{e}") }
}

// The caller asks for every flight again, and leaves it to the agent to refuse those that it has.
fn start_up() {
  restore_last_save()
  for id in ids {
    Desk.agent.request(sample_flight(id)) catch _ {}
  }
}

fn expect_agreement() {
  negotiate(1s)
  expect Tower.bookings.sorted_by(booking => booking.flight) == confirmed_slots(Desk.agent)
}

test "no crash gives a flight two slots, whatever the link loses or delays" {
  set_time_limit(120s)
  always(slots_are_single_and_kept, () => {
    simulate(() => sim.with_crashes(() => {
      start_up()
      negotiate(100ms) catch :unsent(_) {}
    }))

    expect_agreement()
  })
}

fn upset_replies(edit rng: random.Rng, count: Int) {
  for _ in 0..count {
    delay = 1ms * rng.below(150)
    Tower.script.push(match rng.below(6) {
      0 => :lost
      1 => :twice(delay)
      2 => :after(delay)
      else => :prompt
    })
  }
}

test "no run of restarts gives a flight two slots, however each is timed" (seed: u64) {
  set_time_limit(120s)
  var rng = random.new(seed)
  upset_replies(edit rng, 60)
  always(slots_are_single_and_kept, () => {
    for _ in 0..6 {
      start_up()
      Tower.is_broken = rng.below(5) == 0
      lifetime = 100us * rng.below(if rng.below(3) == 0 { 2_000 } else { 300 })
      tasks.limit_waits(lifetime, () => negotiate(100ms)) catch :canceled | :unsent(_) {}
    }

    Tower.is_broken = false
    start_up()
    expect_agreement()
  })
}

// Neither side has two slots for a flight, and the one that the agent holds is booked. A history
// gives a slot up only in a cancel, or in a move that goes straight on to confirm another.
fn slots_are_single_through_changes() -> Bool {
  ids.all(id => {
    history = Desk.agent.history(id) else []
    var held: Slot? = none
    for index, event in history {
      if event is :confirmed(slot) {
        if held is not none { return false }
        held = slot
      } else if event is :sent(release) and release.kind is :release and release.slot == held {
        is_replaced = history.get(index + 1) is some(:sent(next))
          and next.kind is :confirm
          and next.slot != held
        if history[index - 1] is not :cancelled and not is_replaced { return false }
        held = none
      }
    }

    booked = Tower.bookings.filter(booking => booking.flight == id).map(booking => booking.slot)
    if Desk.agent.state(id) is some(:confirmed(slot) | :moving(slot)) {
      held == slot and booked == [slot]
    } else {
      held is none and booked.size <= 1
    }
  })
}

// Negotiates while the caller makes fewer than `limit` changes, and the link comes and goes. It
// stops dead soon after the last change, as in a crash.
fn negotiate_during_changes(edit rng: random.Rng, limit: Int, change: fn(edit random.Rng)) {
  _ = tasks.race(
    () => for _ in 0..rng.below(limit) {
      Tower.is_broken = rng.below(8) == 0
      change(edit rng)
      _ = tasks.sleep(100us * rng.below(200))
    },
    () => while not tasks.is_canceled() {
      negotiate(100ms) catch :canceled | :unsent(_) {}
      _ = tasks.sleep(5ms)
    },
  )
}

// Moves, cancels or requests a flight, whatever state it's in.
fn change_a_flight(edit rng: random.Rng) {
  id = ids[rng.below(ids.size)]
  preferred = at(rng.below(70) - 20)
  to = Times {
    preferred,
    earliest: preferred - 1m * rng.below(30),
    latest: preferred + 1m * rng.below(30),
  }

  match rng.below(6) {
    0 => Desk.agent.cancel(id) catch _ {}
    1 | 2 => Desk.agent.request(sample_flight(id)) catch _ {}
    else => Desk.agent.move_slot(id, to) catch _ {}
  }
}

test "moves and cancels at any moment give no flight two slots, through crashes and breaks" (
  seed: u64,
) {
  set_time_limit(120s)
  var rng = random.new(seed)
  upset_replies(edit rng, rng.below(100))
  always(slots_are_single_through_changes, () => {
    for _ in 0..4 {
      start_up()
      negotiate_during_changes(edit rng, 25, change_a_flight)
    }

    Tower.is_broken = false
    if rng.below(2) == 0 { start_up() }
    expect_agreement()
  })
}

test "a move and a cancel give no flight two slots, whatever fails" {
  set_time_limit(120s)
  for id in ids[..2] { Desk.agent.request(sample_flight(id)) }
  negotiate(1s)
  Storage.store(Desk.agent)

  always(slots_are_single_through_changes, () => {
    simulate(() => sim.with_crashes(() => {
      restore_last_save()
      _ = tasks.all(
        () => negotiate(100ms) catch :unsent(_) {},
        () => {
          for id in ids[..2] {
            Desk.agent.move_slot(id, times(30, 15, 45)) catch _ {}
          }

          _ = tasks.sleep(10ms * Sim.below(4))
          Desk.agent.cancel("B") catch e { panic("{e}") }
          negotiate(100ms) catch :unsent(_) {}
        },
      )
    }))

    expect_agreement()
    expect Desk.agent.state("B") == :cancelled
  })
}

// The coordinator no longer counts a slot once the caller has said that its time has passed. Of the
// slots that are still to come, no flight has two, and one that the agent holds is booked.
fn coming_slots_are_single(now: Moment) -> Bool {
  ids.all(id => {
    booked = Tower.bookings
      .filter(booking => booking.flight == id and booking.slot.time >= now)
      .map(booking => booking.slot)
    if Desk.agent.state(id) is some(:confirmed(slot) | :moving(slot)) and slot.time >= now {
      booked == [slot]
    } else {
      booked.size <= 1
    }
  })
}

// Moves, cancels or requests a flight, for a short window that may already be over.
fn change_a_flight_near(edit rng: random.Rng, now: Moment) {
  id = ids[rng.below(ids.size)]
  preferred = now + 1m * (rng.below(90) - 30)
  flight = Flight {
    ..sample_flight(id),
    preferred,
    earliest: preferred - 8m,
    latest: preferred + 8m,
  }

  match rng.below(8) {
    0 => Desk.agent.cancel(id) catch _ {}
    1 | 2 | 3 => Desk.agent.move_slot(id, flight.times()) catch _ {}
    else => Desk.agent.request(flight) catch _ {}
  }
}

shared type Calendar { now: Moment = at(0) }

port Today {
  pass(span: Duration)
}

Calendar is Today {
  fn pass(edit self, span: Duration) { @now += span }
}

test "forgetting at any moment gives no flight two slots, through crashes and breaks" (seed: u64)
    with Today = Calendar {} {
  set_time_limit(120s)
  var rng = random.new(seed)
  upset_replies(edit rng, rng.below(60))
  Tower.free_minutes = List.filled_by(16, index => index * 20)
  always(
    () => coming_slots_are_single(Today.now),
    () => {
      for _ in 0..3 {
        restore_last_save()
        negotiate_during_changes(edit rng, 40, (edit choices) => {
          change_a_flight_near(edit choices, Today.now)
          Today.pass(1m * choices.below(4))
          _ = Desk.agent.forget_before(Today.now)
        })
      }

      Tower.is_broken = false
      if rng.below(2) == 0 { restore_last_save() }
      negotiate(1s)
      now = Today.now
      expect Tower.bookings.filter(each => each.slot.time >= now).sorted_by(each => each.flight)
        == confirmed_slots(Desk.agent).filter(each => each.slot.time >= now)
    },
  )
}
