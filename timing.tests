// Checks when `negotiate` acts, and when it returns. The simulator adds no delays of its own here.

import sim
import tasks
import ./scripted { Airport, Link, Tower, desk_with, send_to_tower }
import ./slots { Coordinator, Desk, negotiate }
import ./src/protocol { Message, MessageKind, Reply }
import ./src/samples { message, reply, sample_flight, slot, times }

const round_time = 200ms

// NOTES.md promises about 10 ms, and a sleep may last a millisecond longer than it's asked to.
const notice_time = 11ms

// How long `negotiate(1s)` tries the last messages: two sends, and the pause between them.
const closing_time = 2050ms

with Desk = desk_with([], 0, round_time)
with Tower = Airport { free_minutes: [0, 5] }, Coordinator = Link {}

fn request(id: Str) {
  Desk.agent.request(sample_flight(id)) catch e { panic("{e}") }
}

// Requests flight A, and returns the time.
fn begin() -> MonotonicTime {
  sim.set_max_delay(0ms)
  request("A")
  Clock.monotonic()
}

fn sleep_until(time: MonotonicTime) { _ = tasks.sleep(time - Clock.monotonic()) }

test "a new flight and its deadline are each noticed within about 10 ms" {
  start = begin()
  arrival = start + 50ms + 1ms * each(0..25)
  Tower.script = [:lost, :lost]
  _ = tasks.all(
    () => negotiate(1s),
    () => {
      sleep_until(arrival)
      request("B")
      _ = tasks.sleep(notice_time)
      expect Desk.agent.state("B") == :awaiting_offer and Tower.last_number == 2
      sleep_until(start + round_time + notice_time)
      expect Desk.agent.state("A") == :gave_up(:no_answer)
      sleep_until(arrival + round_time + notice_time * 2)
      expect Desk.agent.state("B") == :gave_up(:no_answer)
    },
  )
}

test "a move and a cancel each reach the coordinator within about 10 ms" {
  _ = begin()
  negotiate(1s)

  // B's request is never answered, which keeps the call going.
  request("B")
  Tower.script = [:lost, :lost]
  _ = tasks.all(
    () => negotiate(1s),
    () => {
      _ = tasks.sleep(50ms + 1ms * each(0..12))
      Desk.agent.move_slot("A", times(5, 5, 5)) catch e { panic("{e}") }
      _ = tasks.sleep(notice_time)
      expect Tower.last_number == 4 and Tower.bookings.size == 1
      Desk.agent.cancel("A") catch e { panic("{e}") }
      _ = tasks.sleep(notice_time)
      expect Tower.bookings.is_empty()
    },
  )
}

test "a send that hangs is given up after the timeout, and tried again" {
  _ = begin()
  Tower.hangs_once_on = each(MessageKind.request, MessageKind.confirm)
  negotiate(100ms)
  expect Tower.hangs_once_on is none and Desk.agent.state("A") == :confirmed(slot(0))
}

test "a send that hangs past its round doesn't hold up the release" {
  _ = begin()
  Tower.hangs_once_on = :confirm
  negotiate(round_time + 100ms)
  expect Tower.hangs_once_on is none and Desk.agent.state("A") == :gave_up(:no_answer)
  expect Tower.last_number == 3 and Tower.bookings.is_empty()
}

test "a flight that's requested while the last release is being tried is settled too" {
  start = begin()
  is_mended = each(false, true)
  Tower.script = [:prompt, :lost, :after(100ms)]
  _ = tasks.all(
    () => if is_mended { negotiate(1s) } else { expect negotiate(1s) fails :unsent(1) },
    () => {
      sleep_until(start + 100ms)
      Tower.is_broken = true
      sleep_until(start + round_time + closing_time - 50ms)
      expect Desk.agent.state("A") == :gave_up(:no_answer)
      request("B")
      _ = tasks.sleep(notice_time)
      Tower.is_broken = not is_mended
    },
  )
  expect Desk.agent.state("B") == if is_mended { :confirmed(slot(0)) } else { :gave_up(:no_answer) }
}

test "the call returns as soon as its work is done" {
  start = begin()
  negotiate(1h)
  expect Desk.agent.state("A") == :confirmed(slot(0))

  // The scripted link looks for each of the two replies every 5 ms.
  expect Clock.monotonic() - start <= 6ms * 2 + notice_time * 2
}

test "the last release is tried for two send timeouts, with pauses, and no longer" {
  start = begin()
  Desk.hear(reply(7, :confirmation(slot(5)), "A"))
  Tower.is_broken = true
  expect negotiate(1s) fails :unsent(1)
  end = start + round_time + closing_time
  expect end <= Clock.monotonic() <= end + notice_time * 2
  expect 10 <= Coordinator.send.calls.size <= 100
}

test "a confirm whose deadline passed between two calls is never sent" {
  _ = begin()
  Tower.hangs_once_on = :confirm
  expect tasks.limit_waits(100ms, () => negotiate(1s)) fails :canceled
  expect Desk.agent.state("A") == :awaiting_confirmation(slot(0))
  _ = tasks.sleep(1h)

  earlier_sends = Coordinator.send.calls.size
  simulate(only: [], () => negotiate(1s))
  expect Coordinator.send.calls[earlier_sends..].map(call => call.args.messages)
    == [[message(3, :release, 0, "A")]]
}

test "an offer is answered at once, and not at the next tick" {
  start = begin()
  delay = 50ms + 1ms * each(0..10)
  Tower.script = [:after(delay), :lost]
  _ = tasks.all(
    () => negotiate(1s),
    () => {
      sleep_until(start + delay)
      while Desk.agent.state("A") == :awaiting_offer { _ = tasks.sleep(100us) }
      _ = tasks.sleep(100us)
      expect Tower.bookings.size == 1
    },
  )
}

test "a link whose wait for a reply is broken isn't asked again and again" {
  _ = begin()
  Tower.script = [:lost]
  for _ in 0..3 { Coordinator.wait_for_reply.answer_next(:broken) }
  _ = tasks.all(
    () => negotiate(1s),
    () => {
      _ = tasks.sleep(notice_time)
      expect Coordinator.wait_for_reply.calls.size == 1
    },
  )
  expect Coordinator.wait_for_reply.calls.size == 4
}

// The worst that another call can do to a link that they share, by taking its wake-ups.
data LinkThatNeverWakes {}

LinkThatNeverWakes is Coordinator {
  fn send(self, messages: [Message]) -> Coordinator.send { send_to_tower(messages) }

  fn wait_for_reply(self) -> Coordinator.wait_for_reply {
    _ = tasks.sleep(forever)
    :canceled
  }

  fn take_reply(self) -> Reply? { Tower.next_reply() }
}

test "every reply is heard within about 10 ms, even if the link never wakes the call"
    with Coordinator = LinkThatNeverWakes {} {
  start = begin()
  request("B")
  delay = 50ms + 1ms * each(0..12)
  Tower.script = [:after(delay), :after(delay), :lost, :lost]
  _ = tasks.all(
    () => negotiate(1s),
    () => {
      sleep_until(start + delay + notice_time)
      for id in ["A", "B"] {
        expect Desk.agent.state(id) == :awaiting_confirmation(slot(0))
      }
    },
  )
}
