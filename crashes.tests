// Drops the agent at any moment and restores it from its last save, while one coordinator goes on
// counting. A save is stored before each send.

import random
import sim
import tasks
import ./scripted { Airport, Booking, SharedAgent, Tower, receive_from_tower, send_to_tower }
import ./slots { Coordinator, Desk, negotiate }
import ./src/agent { Agent }
import ./src/flight { Policy }
import ./src/protocol { Message }
import ./src/samples { sample_flight, sample_policy, slot }

const ids: List<Text> = ["A", "B", "C", "D", "E", "F"]
const policy = Policy { ..sample_policy(2, 6), round_time: 100ms }

// What outlives a crash: the last save, and every slot that any save has had as confirmed.
shared type Shelf { save: List<u8> = Agent(policy).save(), confirmed: List<Booking> = [] }

port Storage {
  store(agent: Agent)
}

Shelf is Storage {
  fn store(edit self, agent: Agent) {
    @save = agent.save()
    for booking in confirmed_slots(agent) { @confirmed.push_unique(booking) }
  }
}

data SavingLink {}

SavingLink is Coordinator {
  fn send(self, messages: [Message]) -> Coordinator.send {
    Storage.store(Desk.agent)
    send_to_tower(messages)
  }

  fn receive(self) -> Coordinator.receive { receive_from_tower() }
}

with Desk = SharedAgent { agent: Agent(policy) }, Storage = Shelf {}
with Tower = Airport { free_minutes: [-20, -10, 0, 3, 5, 20, 45] }, Coordinator = SavingLink {}

fn confirmed_slots(agent: Agent) -> List<Booking> {
  ids.filter_map(id => if agent.state(id) is some(:confirmed(slot)) {
    Booking { flight: id, slot }
  } else {
    none
  })
}

// Neither side has two slots for a flight, and both keep each slot that was confirmed in a save.
fn slots_are_single_and_kept() -> Bool {
  held = confirmed_slots(Desk.agent)
  ids.all(id => {
    history = Desk.agent.history(id) else []
    history.count(event => event is :confirmed(_)) <= 1
      and Tower.bookings.count(booking => booking.flight == id) <= 1
  })
    and Storage.confirmed.all(booking => held.has(booking))
    and held.all(booking => Tower.bookings.has(booking))
}

// The caller asks for every flight again, and leaves it to the agent to refuse those that it has.
fn start_up() {
  Desk.agent = Agent.restore(Storage.save) catch e { panic("{e}") }
  for id in ids {
    Desk.agent.request(sample_flight(id)) catch _ {}
  }
}

fn expect_agreement() {
  negotiate(1s)
  expect Tower.bookings.sorted_by(booking => booking.flight) == confirmed_slots(Desk.agent)
}

test "no crash gives a flight two slots, whatever the link loses or delays" {
  set_time_limit(120s)
  always(slots_are_single_and_kept, () => {
    simulate(() => sim.with_crashes(() => {
      start_up()
      negotiate(100ms) catch :unsent(_) {}
    }))

    expect_agreement()
  })
}

test "no run of restarts gives a flight two slots, however each is timed" (seed: u64) {
  set_time_limit(120s)
  var rng = random.new(seed)
  for _ in 0..60 {
    delay = 1ms * rng.below(150)
    Tower.script.push(match rng.below(6) {
      0 => :lost
      1 => :twice(delay)
      2 => :after(delay)
      else => :prompt
    })
  }

  always(slots_are_single_and_kept, () => {
    for _ in 0..6 {
      start_up()
      Tower.is_broken = rng.below(5) == 0
      lifetime = 100us * rng.below(if rng.below(3) == 0 { 2_000 } else { 300 })
      tasks.limit_waits(lifetime, () => negotiate(100ms)) catch :canceled | :unsent(_) {}
    }

    Tower.is_broken = false
    start_up()
    expect_agreement()
  })
}
