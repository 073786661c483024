//! Values that several test files share. Times are on 1 March 2027, in UTC.

// Each test file is a crate of its own, and uses only some of these.
#![allow(dead_code)]

use flight_ops::SharedAgent;
use std::time::{Duration, SystemTime, UNIX_EPOCH};
use stet_slots::stet::Micros;
use stet_slots::*;

pub const SEND_TIMEOUT: Micros = Micros(5_000_000);

pub fn at(hour: u64, minute: u64) -> SystemTime {
    UNIX_EPOCH + Duration::from_secs(1_803_859_200 + (hour * 60 + minute) * 60)
}

pub fn slot(hour: u64, minute: u64) -> Slot {
    Slot { airport: "LHR".into(), movement: Movement::Takeoff, time: at(hour, minute) }
}

/// A flight that can be 15 minutes early or 30 late.
pub fn flight(id: &str, preferred: SystemTime) -> Flight {
    Flight {
        id: id.into(),
        airport: "LHR".into(),
        movement: Movement::Takeoff,
        preferred,
        earliest: preferred - Duration::from_secs(15 * 60),
        latest: preferred + Duration::from_secs(30 * 60),
    }
}

/// README.md's policy, with other rounds and retries.
pub fn policy(round_millis: i64, max_retries: u32) -> Policy {
    let (round_time, tolerance) = (Micros(round_millis * 1_000), Micros(300_000_000));
    Policy { round_time, tolerance, max_counter_offers: 2, max_retries }
}

pub fn state(agent: &SharedAgent, id: &str) -> State {
    agent.lock().state(id).unwrap().unwrap()
}
