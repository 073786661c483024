// Measures the time that one call of `negotiate` gives its link. A tick keeps the thread, and takes
// longer the larger the backlog is. If that came out of the link's time, a backlog could jam it.

import tasks

pub shared port LinkClock = TickTotal { add_tick, time_ticking }

pub type TickTotal { total: Duration = 0s }

pub fn TickTotal.new() -> TickTotal { TickTotal {} }

fn TickTotal.add_tick(edit self, time_taken: Duration) { @total += time_taken }

fn TickTotal.time_ticking(self) -> Duration { @total }

// Sleeps for this long, not counting ticks.
pub fn sleep_for_link(time: Duration) {
  end = link_time() + time
  while tasks.sleep(end - link_time()) is :woke and link_time() < end {}
}

fn link_time() -> MonotonicTime { Clock.monotonic() - LinkClock.time_ticking() }
