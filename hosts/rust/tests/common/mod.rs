//! Values that several test files share. Times are on 1 March 2027, in UTC.

// Each test file is a crate of its own, and uses only some of these.
#![allow(dead_code)]

use flight_ops::{reply_to, SharedAgent};
use std::time::{Duration, SystemTime, UNIX_EPOCH};
use stet_slots::stet::Micros;
use stet_slots::*;

pub const SEND_TIMEOUT: Micros = Micros(5_000_000);

pub fn at(hour: u64, minute: u64) -> SystemTime {
    UNIX_EPOCH + Duration::from_secs(1_803_859_200 + (hour * 60 + minute) * 60)
}

pub fn slot(hour: u64, minute: u64) -> Slot {
    Slot { airport: "LHR".into(), movement: Movement::Takeoff, time: at(hour, minute) }
}

/// A flight that can be 15 minutes early or 30 late.
pub fn flight(id: &str, preferred: SystemTime) -> Flight {
    Flight {
        id: id.into(),
        airport: "LHR".into(),
        movement: Movement::Takeoff,
        preferred,
        earliest: preferred - Duration::from_secs(15 * 60),
        latest: preferred + Duration::from_secs(30 * 60),
    }
}

/// README.md's policy, with other rounds and retries.
pub fn policy(round_millis: i64, max_retries: u32) -> Policy {
    let (round_time, tolerance) = (Micros(round_millis * 1_000), Micros(300_000_000));
    Policy { round_time, tolerance, max_counter_offers: 2, max_retries }
}

pub fn state(agent: &SharedAgent, id: &str) -> State {
    agent.lock().state(id).unwrap().unwrap()
}

pub fn history(agent: &SharedAgent, id: &str) -> Vec<Event> {
    agent.lock().history(id).unwrap().unwrap()
}

/// An agent with 2 s rounds and no retries, whose flights F0, F1 and so on want different minutes.
pub fn agent_with_flights(count: u64) -> SharedAgent {
    let mut agent = Agent::new(&policy(2_000, 0)).unwrap();
    (0..count).for_each(|n| agent.request(&flight(&format!("F{n}"), at(10, n))).unwrap());
    SharedAgent::new(agent)
}

/// The script of a coordinator that agrees to everything at once.
pub fn agree(message: &Message) -> Vec<(Duration, Reply)> {
    let answer = match message.kind {
        MessageKind::Request | MessageKind::CounterOffer => Answer::Offer(message.slot.clone()),
        MessageKind::Confirm => Answer::Confirmation(message.slot.clone()),
        MessageKind::Release => return vec![],
    };
    vec![(Duration::ZERO, reply_to(message, answer))]
}
