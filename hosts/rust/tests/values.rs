//! Checks the arguments and the failures that pass between Rust and the library.

mod common;

use common::*;
use flight_ops::ScriptedCoordinator;
use std::time::Duration;
use stet_slots::stet::{block_on, Error, ErrorKind, Micros};
use stet_slots::*;

#[test]
fn a_landing_gets_a_slot_to_land() {
    let (agent, movement) = (empty_agent(policy(LONG_ROUND, 0)), Movement::Landing);
    agent.lock().request(&Flight { movement: movement.clone(), ..flight("A", at(10, 0)) }).unwrap();
    agree_to_all(&agent);
    assert_eq!(state(&agent, "A"), State::Confirmed(Slot { movement, ..slot(10, 0) }));
}

#[test]
fn times_are_cut_to_whole_microseconds() {
    let agent = empty_agent(policy(LONG_ROUND, 0));
    let preferred = at(10, 0) + Duration::from_nanos(999);
    agent.lock().request(&Flight { preferred, ..flight("A", at(10, 0)) }).unwrap();
    agree_to_all(&agent);
    assert_eq!(state(&agent, "A"), State::Confirmed(slot(10, 0)));
}

#[test]
fn time_limits_of_thousands_of_years_do_not_overflow() {
    let ages = Micros(1 << 59);
    let agent =
        agent_with(&["A"], Policy { round_time: ages, tolerance: ages, ..policy(0, u32::MAX) });
    block_on(negotiate(ages, &ScriptedCoordinator::new(agree), &mut &agent)).unwrap();
    assert_eq!(state(&agent, "A"), State::Confirmed(slot(10, 0)));
}

#[test]
fn bad_arguments_are_refused() {
    assert_eq!(Agent::new(&policy(0, 0)).unwrap_err().kind, ErrorKind::InvalidArgument);

    let agent = agent_with(&["A"], policy(LONG_ROUND, 0));
    let outside = agent.lock().request(&Flight { preferred: at(10, 31), ..flight("B", at(10, 0)) });
    assert!(matches!(outside, Err(Error::Call(error)) if error.kind == ErrorKind::InvalidArgument));
    let again = agent.lock().request(&flight("A", at(10, 0))).unwrap_err();
    assert_eq!(again.to_string(), "the flight is already being negotiated");
    assert_eq!(agent.lock().flight_ids().unwrap(), ["A"]);
}

#[test]
fn the_failures_of_a_move_and_a_cancel_can_be_told_apart() {
    let agent = agent_with(&["A"], policy(LONG_ROUND, 0));
    let mut agent = agent.lock();
    let bad = Times { preferred: at(11, 31), ..delay() };
    assert!(matches!(agent.cancel("B"), Err(Error::Failed(UnknownFlight {}))));
    for (id, times, expected) in [
        ("B", delay(), MoveError::UnknownFlight),
        ("A", bad, MoveError::BadWindow),
        ("A", delay(), MoveError::NotConfirmed),
    ] {
        let result = agent.move_slot(id, &times);
        assert!(matches!(result, Err(Error::Failed(error)) if error == expected));
    }
    assert_eq!(agent.state("A").unwrap(), Some(State::Queued));
}
