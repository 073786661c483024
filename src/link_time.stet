// Keeps track of the time that one call of `negotiate` gives its link. The agent's own work takes
// longer the larger its backlog is, so if that came out of the link's time, a backlog could jam it.

import tasks

pub shared port LinkTime = Tally { add_tick, time_ticking, add_fair_send, has_fair_send_since }

pub type Tally { ticks: Duration = 0s, last_fair_send: MonotonicTime? = none }

pub fn Tally.new() -> Tally { Tally {} }

fn Tally.add_tick(edit self, time_taken: Duration) { @ticks += time_taken }

fn Tally.time_ticking(self) -> Duration { @ticks }

// A send is fair if it succeeds, or has just one message. Any other may have been too large, so its
// failure doesn't show that the link is down.
fn Tally.add_fair_send(edit self, ended_at: MonotonicTime) { @last_fair_send = ended_at }

fn Tally.has_fair_send_since(self, time: MonotonicTime) -> Bool {
  @last_fair_send is some(ended_at) and ended_at >= time
}

// Sleeps for this long, not counting ticks. A tick keeps the thread, so the link can't run then.
pub fn sleep_for_link(time: Duration) {
  end = link_clock() + time
  while tasks.sleep(end - link_clock()) is :woke and link_clock() < end {}
}

fn link_clock() -> MonotonicTime { Clock.monotonic() - LinkTime.time_ticking() }
