//! Values and links that several test files share. Times are on 1 March 2027, in UTC.

// Each test file is a crate of its own, and uses only some of these.
#![allow(dead_code)]

use flight_ops::{reply_to, ScriptedCoordinator, SharedAgent};
use std::time::{Duration, SystemTime, UNIX_EPOCH};
use stet_slots::stet::{block_on, BoxError, Micros};
use stet_slots::*;

pub const SEND_TIMEOUT: Micros = Micros(5_000_000);

/// In milliseconds. Rounds that should be answered are long, so a slow machine changes no outcome.
pub const LONG_ROUND: i64 = 60_000;

pub type Replies = Vec<(Duration, Reply)>;

/// Hours from 24 on are on later days.
pub fn at(hour: u64, minute: u64) -> SystemTime {
    UNIX_EPOCH + Duration::from_secs(1_803_859_200 + (hour * 60 + minute) * 60)
}

pub fn slot(hour: u64, minute: u64) -> Slot {
    Slot { airport: "LHR".into(), movement: Movement::Takeoff, time: at(hour, minute) }
}

/// A takeoff that can be 15 minutes early or 30 late.
pub fn flight(id: &str, preferred: SystemTime) -> Flight {
    Flight {
        id: id.into(),
        airport: "LHR".into(),
        movement: Movement::Takeoff,
        preferred,
        earliest: preferred - Duration::from_secs(15 * 60),
        latest: preferred + Duration::from_secs(30 * 60),
    }
}

pub fn delay() -> Times {
    Times { preferred: at(11, 0), earliest: at(10, 50), latest: at(11, 30) }
}

/// README.md's policy, with other rounds and retries.
pub fn policy(round_millis: i64, max_retries: u32) -> Policy {
    let (round_time, tolerance) = (Micros(round_millis * 1_000), Micros(300_000_000));
    Policy { round_time, tolerance, max_counter_offers: 2, max_retries }
}

pub fn state(agent: &SharedAgent, id: &str) -> State {
    agent.lock().state(id).unwrap().unwrap()
}

pub fn history(agent: &SharedAgent, id: &str) -> Vec<Event> {
    agent.lock().history(id).unwrap().unwrap()
}

/// F0, F1 and so on.
pub fn numbered_ids(count: usize) -> Vec<String> {
    (0..count).map(|n| format!("F{n}")).collect()
}

/// An agent that has these flights queued, all wanting 10:00.
pub fn agent_with(ids: &[impl AsRef<str>], policy: Policy) -> SharedAgent {
    let mut agent = Agent::new(&policy).unwrap();
    ids.iter().for_each(|id| agent.request(&flight(id.as_ref(), at(10, 0))).unwrap());
    SharedAgent::new(agent)
}

pub fn empty_agent(policy: Policy) -> SharedAgent {
    SharedAgent::new(Agent::new(&policy).unwrap())
}

pub fn at_once(message: &Message, answer: Answer) -> Replies {
    vec![(Duration::ZERO, reply_to(message, answer))]
}

/// The script of a coordinator that agrees to everything at once.
pub fn agree(message: &Message) -> Replies {
    let answer = match message.kind {
        MessageKind::Request | MessageKind::CounterOffer => Answer::Offer(message.slot.clone()),
        MessageKind::Confirm => Answer::Confirmation(message.slot.clone()),
        MessageKind::Release => return vec![],
    };
    at_once(message, answer)
}

pub fn agree_after(millis: u64, message: &Message) -> Replies {
    agree(message).into_iter().map(|(_, reply)| (Duration::from_millis(millis), reply)).collect()
}

/// Negotiates with a coordinator that agrees to everything at once.
pub fn agree_to_all(agent: &SharedAgent) {
    block_on(negotiate(SEND_TIMEOUT, &ScriptedCoordinator::new(agree), &mut &*agent)).unwrap();
}

/// A link that always has another reply. If it has no real one, that's `stray`.
pub struct Babbling<Link> {
    pub link: Link,
    pub stray: Reply,
}

impl<Link: Coordinator> Coordinator for Babbling<Link> {
    async fn send(&self, messages: Vec<Message>) -> Result<CoordinatorSend, BoxError> {
        self.link.send(messages).await
    }

    async fn wait_for_reply(&self) -> Result<CoordinatorWaitForReply, BoxError> {
        Ok(CoordinatorWaitForReply::Ready)
    }

    fn take_reply(&self) -> Result<Option<Reply>, BoxError> {
        Ok(self.link.take_reply()?.or_else(|| Some(self.stray.clone())))
    }
}
