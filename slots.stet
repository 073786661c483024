// Negotiates airport slots for many flights at once, with a coordinator that the caller connects.

import tasks
import ./src/agent { Backlog }
import ./src/link_clock { LinkClock, TickTotal, sleep_for_link }
import ./src/protocol { Message, Reply }
import ./src/stopping { StopRule, Stopping }

// The link to the slot coordinator. One `send` and one `wait_for_reply` may be under way together,
// and either may be dropped before it finishes.
pub port Coordinator {
  // Sends messages in order. Even if it fails or is dropped, none may arrive without those before
  // it. Unless this answers `sent`, those that still matter are passed to it again later, a few at
  // a time.
  send(messages: [Message]) within forever -> sent | broken

  // Waits until `take_reply` has a reply to give, and leaves that with the link. After `broken`,
  // it's called again later.
  wait_for_reply() within forever -> ready | broken

  // Hands over the next reply that has arrived, or none, without waiting.
  take_reply() -> Reply?
}

// How `negotiate` reaches the Agent: pass each call on to the Agent's method of the same name.
//
// A call keeps its handles while it waits, so if `negotiate` took the Agent itself, nobody could
// ask it anything until the end, and an error from the link would close it.
pub port Desk {
  tick() -> Backlog
  hear(reply: Reply)
  unsent() -> List<Message>
  mark_sent(last_sent: Int)
}

// Only these functions use the link, so their claims cover all that passes over it.
claim never uses Coordinator.send except [keep_sending]
claim never uses Desk.mark_sent except [keep_sending]
claim never uses Coordinator.take_reply except [pass_on_next_reply]
claim never uses Desk.hear except [pass_on_next_reply]

// Why `negotiate` stopped with work left. Call it again to go on.
pub type Unfinished =
  // Every flight was settled, but this many messages weren't sent. They're releases, so the
  // coordinator may be keeping slots that no flight holds.
  | unsent(Size)
  | canceled

Unfinished is Shown {
  fn text(self) -> Text {
    match self {
      :unsent(count) => "{count.with_noun("message", "messages")} didn't reach the coordinator"
      :canceled => "the negotiation was canceled"
    }
  }
}

pub type SendTimeout = Duration where it > 0s

// How often the agent is ticked, which is how soon a new flight or a passed deadline is noticed.
// The caller adds flights from outside this call, so it has to look for them. It looks this often
// for replies too, in case the link didn't wake it for one.
const tick_interval = 10ms

// How long to leave a broken link alone.
const retry_pause = 50ms

// Runs the negotiations until every flight is confirmed, has given up or is cancelled, including
// those that are requested or moved meanwhile. A broken link counts as silence.
//
// `send_timeout` limits each `send`, not counting the agent's ticks, and has to be enough for one
// message. Once every flight is settled, the last messages are tried for about twice that long, or
// until a send has succeeded or has failed with just one, if that's later.
export fn negotiate(send_timeout: SendTimeout) waits fails Unfinished {
  // It doesn't succeed while a release is unsent.
  claim if succeeds { last Desk.unsent returned messages and messages.is_empty() }

  // This leaves time for a send to fail for being too large, and for a smaller one to follow it.
  closing_time = send_timeout + retry_pause + send_timeout

  // Unless the call is canceled, only the first task returns, and that ends the others.
  may_have_posted = tasks.Notify.new()
  with LinkClock = TickTotal.new(), Stopping = StopRule(closing_time) {
    _ = tasks.race(
      () => tick_until_done(may_have_posted),
      () => keep_sending(send_timeout, may_have_posted),
      () => hear_when_woken(may_have_posted),
      () => hear_on_timer(may_have_posted),
    )
  }

  if tasks.is_canceled() { fail :canceled }

  unsent = Desk.unsent()
  if not unsent.is_empty() { fail :unsent(unsent.size) }
}

// Ticks the agent until `Stopping` says that the call may stop.
fn tick_until_done(may_have_posted: tasks.Notify) {
  loop {
    start = Clock.monotonic()
    backlog = Desk.tick()
    now = Clock.monotonic()
    LinkClock.add_tick(now - start)
    if Stopping.may_stop(backlog, now) { return }

    may_have_posted.wake_all()
    if tasks.sleep(tick_interval) is not :woke { return }
  }
}

// Only one send is under way at a time, so a release can't be overtaken by the confirm after it.
fn keep_sending(send_timeout: Duration, may_have_posted: tasks.Notify) {
  // The link gets what the agent last gave out, from the start and with no gaps, and only what it
  // took is marked as sent.
  claim before Coordinator.send(messages) {
    last Desk.unsent returned unsent and not messages.is_empty() and messages.is_prefix_of(unsent)
  }

  claim before Desk.mark_sent(number) {
    last Coordinator.send(messages) returned :sent and messages.last()?.number == number
  }

  // A send that fails may have been too large for the link, and then it would always fail. So the
  // next has one message, and each after that has twice as many, until the link has caught up.
  var batch_limit: Int? = none
  while tasks.yield_now() {
    unsent = Desk.unsent()
    messages = unsent.first_items(batch_limit else unsent.size)
    last = messages.last() else {
      _ = may_have_posted.wait()
      continue
    }

    outcome =
      tasks.cancel_when(() => Coordinator.send(messages), () => sleep_for_link(send_timeout))
    Stopping.record_send(messages.size, outcome is :sent, Clock.monotonic())
    match outcome {
      :sent => {
        Desk.mark_sent(last.number)
        batch_limit = if messages.size < unsent.size { messages.size * 2 } else { none }
      }
      :broken | :timed_out | :canceled | :malformed => {
        batch_limit = 1
        _ = tasks.sleep(retry_pause)
      }
    }
  }
}

// Hears each reply as soon as the link says that it has one.
fn hear_when_woken(may_have_posted: tasks.Notify) {
  while tasks.yield_now() {
    drain_link(may_have_posted)
    if Coordinator.wait_for_reply() is not :ready { _ = tasks.sleep(retry_pause) }
  }
}

// A link may wake just one of the calls that share it, and that one may have been dropped.
fn hear_on_timer(may_have_posted: tasks.Notify) {
  while tasks.sleep(tick_interval) is :woke { drain_link(may_have_posted) }
}

// Passes on every reply that has arrived, and lets the other tasks run between them.
fn drain_link(may_have_posted: tasks.Notify) {
  while tasks.yield_now() and pass_on_next_reply() { may_have_posted.wake_all() }
}

// Returns false if the link has no reply to hand over.
//
// An error in another task can abort the call at any wait, even one that has just been answered.
// So this uses nothing that waits, and a reply is always with either the link or the agent.
fn pass_on_next_reply() -> Bool uses Coordinator.take_reply, Desk.hear {
  // The agent hears every reply that the link hands over, and nothing else.
  claim after Coordinator.take_reply returned some(reply) { Desk.hear(reply) called }
  claim before Desk.hear(heard) {
    last Coordinator.take_reply returned some(reply) and reply == heard
  }

  reply = Coordinator.take_reply() else return false
  Desk.hear(reply)
  true
}
