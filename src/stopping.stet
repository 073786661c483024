// Decides when one call of `negotiate` may stop.

import ./agent { Backlog }

pub shared port Stopping = StopRule { record_send, may_stop }

pub type StopRule {
  // How long to try the last messages for, once every flight is settled.
  closing_time: Duration,
  settled_at: MonotonicTime? = none,
  last_conclusive_send: MonotonicTime? = none,
}

pub fn StopRule.new(closing_time: Duration) -> StopRule { StopRule { closing_time } }

// A send is conclusive if it succeeds, or has just one message. Any other may have been too large,
// so its failure doesn't show that the link is down.
fn StopRule.record_send(edit self, size: Int, was_sent: Bool, ended_at: MonotonicTime) {
  if was_sent or size == 1 { @last_conclusive_send = ended_at }
}

// Takes each tick's backlog in turn. The call may stop once every flight is settled, and the last
// messages have either been sent or had the closing time. A large backlog can use all that time up
// between two sends, so they also get a conclusive send.
fn StopRule.may_stop(edit self, backlog: Backlog, now: MonotonicTime) -> Bool {
  @settled_at = if backlog.flights > 0 { none } else { @settled_at else now }
  since = @settled_at else return false
  if backlog.messages == 0 { return true }
  now >= since + @closing_time and @last_conclusive_send is some(ended_at) and ended_at >= since
}
