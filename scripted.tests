// A coordinator that tests can script, and a desk that shares one agent between tasks.

import sim
import tasks
import ./slots { Coordinator, Desk }
import ./src/agent { Agent, Backlog }
import ./src/flight { Slot }
import ./src/protocol { Answer, Message, MessageKind, Reply }
import ./src/sample_agents { agent_with }
import ./src/samples { sample_policy, slot }

pub shared type SharedAgent { pub agent: Agent }

pub SharedAgent is Desk {
  fn tick(edit self) -> Backlog { @agent.tick() }
  fn hear(edit self, reply: Reply) { @agent.hear(reply) }
  fn unsent(edit self) -> List<Message> { @agent.unsent() }
  fn mark_sent(edit self, last_sent: Int) { @agent.mark_sent(last_sent) }
}

// Returns a desk that has these flights queued, all wanting minute 0.
pub fn desk_with(
  flights: [Text],
  max_retries: u32 = 1,
  round_time: Duration = 200ms,
) -> SharedAgent {
  SharedAgent {
    agent: agent_with(flights, sample_policy(max_retries: max_retries, round_time: round_time)),
  }
}

// What the coordinator does with one reply.
pub type Cue = prompt | after(Duration) | twice(Duration) | lost

pub data Booking { flight: Text, slot: Slot }
data Delivery { due: MonotonicTime, reply: Reply }

// Offers the nearest free slot, and books whatever free slot a confirm names. It doesn't limit a
// flight to one booking, since that's the agent's job.
pub shared type Airport {
  pub free_minutes: List<Int>,
  // One cue for each reply, in order. Any further replies are prompt.
  pub script: List<Cue> = [],
  pub is_broken: Bool = false,
  // The first send with a message of this kind never finishes, and delivers nothing.
  pub hangs_once_on: MessageKind? = none,
  pub bookings: List<Booking> = [],
  pub last_number: Int = 0,
  pub deliveries: List<Delivery> = [],
}

pub port Tower {
  // Returns false if the link is broken.
  take_in(messages: [Message]) -> Bool
  should_hang(messages: [Message]) -> Bool
  has_reply() -> Bool
  next_reply() -> Reply?
}

pub Airport is Tower {
  fn take_in(edit self, messages: [Message]) -> Bool {
    if @is_broken { return false }
    for message in messages {
      if message.number <= @last_number { continue }
      @last_number = message.number
      if @answer(message) is some(answer) {
        @schedule(Reply { flight: message.flight, in_reply_to: message.number, answer })
      }
    }

    true
  }

  fn should_hang(edit self, messages: [Message]) -> Bool {
    if not messages.any(message => message.kind == @hangs_once_on) { return false }
    @hangs_once_on = none
    true
  }

  fn has_reply(self) -> Bool { @next_due() is not none }

  fn next_reply(edit self) -> Reply? {
    index = try @next_due()
    @deliveries.remove(index).reply
  }
}

fn Airport.next_due(self) -> Int? {
  now = Clock.monotonic()
  if @is_broken { return none }
  @deliveries.find_where(delivery => delivery.due <= now)
}

fn Airport.answer(edit self, message: Message) -> Answer? {
  booking = Booking { flight: message.flight, slot: message.slot }
  free = @free_minutes
    .map(minute => slot(minute))
    .filter(each => not @bookings.any(booked => booked.slot == each))
  match message.kind {
    :request | :counter_offer => {
      nearest = free.min_by(each => (each.time - message.slot.time).abs()) else return :decline
      :offer(nearest)
    }
    :confirm => {
      if not free.has(message.slot) { return :decline }
      @bookings.push(booking)
      :confirmation(message.slot)
    }
    :release => {
      @bookings.retain(booked => booked != booking)
      none
    }
  }
}

fn Airport.schedule(edit self, reply: Reply) {
  cue = if @script.is_empty() { Cue.prompt } else { @script.remove(0) }
  delays: List<Duration> = match cue {
    :prompt => [0s]
    :after(delay) => [delay]
    :twice(gap) => [0s, gap]
    :lost => []
  }

  for delay in delays {
    @deliveries.push(Delivery { due: Clock.monotonic() + delay, reply })
  }
}

// Connects the agent to the Tower.
pub data Link {}

pub Link is Coordinator {
  fn send(self, messages: [Message]) -> Coordinator.send { send_to_tower(messages) }
  fn wait_for_reply(self) -> Coordinator.wait_for_reply { wait_for_tower() }
  fn take_reply(self) -> Reply? { Tower.next_reply() }
}

pub fn send_to_tower(messages: [Message]) -> Coordinator.send {
  if sim.should_fail("send") {
    _ = Tower.take_in(messages[..messages.size / 2])
    return :broken
  }

  if Tower.should_hang(messages) {
    _ = tasks.sleep(forever)
    return :canceled
  }

  if Tower.take_in(messages) { :sent } else { :broken }
}

pub fn wait_for_tower() -> Coordinator.wait_for_reply {
  if sim.should_fail("wait_for_reply") { return :broken }
  loop {
    if Tower.has_reply() { return :ready }
    if tasks.sleep(5ms) is not :woke { return :canceled }
  }
}
