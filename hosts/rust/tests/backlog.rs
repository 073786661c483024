//! Gives back very many slots over a slow link, in real time.

mod common;

use common::*;
use flight_ops::SharedAgent;
use std::future::{pending, poll_fn};
use std::task::Poll;
use std::time::{Duration, Instant};
use stet_slots::stet::{block_on, BoxError, Error, Micros};
use stet_slots::*;

/// Carries the messages one after another, and says that they're sent after the last.
struct SlowLink {
    time_per_message: Duration,
}

impl Coordinator for SlowLink {
    async fn send(&self, messages: Vec<Message>) -> Result<CoordinatorSend, BoxError> {
        for _ in &messages {
            // This spins, since on a busy machine a timer's thread could miss the send timeout.
            let start = Instant::now();
            poll_fn(|context| {
                if start.elapsed() >= self.time_per_message {
                    return Poll::Ready(());
                }
                context.waker().wake_by_ref();
                Poll::Pending
            })
            .await;
        }
        Ok(CoordinatorSend::Sent)
    }

    async fn wait_for_reply(&self) -> Result<CoordinatorWaitForReply, BoxError> {
        pending().await
    }

    fn take_reply(&self) -> Result<Option<Reply>, BoxError> {
        Ok(None)
    }
}

fn agent_that_owes(releases: usize) -> SharedAgent {
    let ids = numbered_ids(releases);
    let agent = agent_with(&ids, policy(30_000, 1));
    agree_to_all(&agent);
    ids.iter().for_each(|id| agent.lock().cancel(id).unwrap());
    assert_eq!(agent.lock().unsent().unwrap().len(), releases);
    agent
}

/// Makes a call with a send timeout of 100 ms, and returns how many releases it leaves unsent.
fn left_by_a_call(agent: &SharedAgent, time_per_message: Duration) -> usize {
    match block_on(negotiate(Micros(100_000), &SlowLink { time_per_message }, &mut &*agent)) {
        Err(Error::Failed(Unfinished::Unsent(left))) => left,
        outcome => panic!("{outcome:?}"),
    }
}

#[test]
fn each_call_gives_slots_back_however_many_are_owed() {
    for (mut owed, millis) in [(50_000, 90), (200_000, 1)] {
        let agent = agent_that_owes(owed);
        for _ in 0..5 {
            let left = left_by_a_call(&agent, Duration::from_millis(millis));
            assert!(left < owed, "{left} of {owed} are left, at {millis} ms a message");
            owed = left;
        }

        // A call still ends if the link hangs.
        assert_eq!(left_by_a_call(&agent, Duration::MAX), owed);
    }
}
