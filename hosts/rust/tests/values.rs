//! Checks the arguments and the failures that pass between Rust and the library.

mod common;

use common::*;
use flight_ops::ScriptedCoordinator;
use std::time::{Duration, UNIX_EPOCH};
use stet_slots::stet::{block_on, Error, ErrorKind, Micros};
use stet_slots::*;

#[test]
fn a_landing_gets_a_slot_to_land() {
    let (agent, movement) = (empty_agent(policy(LONG_ROUND, 0)), Movement::Landing);
    agent.lock().request(&Flight { movement: movement.clone(), ..flight("A", at(10, 0)) }).unwrap();
    agree_to_all(&agent);
    assert_eq!(state(&agent, "A"), State::Confirmed(Slot { movement, ..slot(10, 0) }));
}

#[test]
fn times_are_cut_to_whole_microseconds() {
    let agent = empty_agent(policy(LONG_ROUND, 0));
    let preferred = at(10, 0) + Duration::from_nanos(999);
    agent.lock().request(&Flight { preferred, ..flight("A", at(10, 0)) }).unwrap();
    agree_to_all(&agent);
    assert_eq!(state(&agent, "A"), State::Confirmed(slot(10, 0)));
}

#[test]
fn time_limits_of_thousands_of_years_do_not_overflow() {
    let ages = Micros(1 << 59);
    let agent =
        agent_with(&["A"], Policy { round_time: ages, tolerance: ages, ..policy(0, u32::MAX) });
    block_on(negotiate(ages, &ScriptedCoordinator::new(agree), &mut &agent)).unwrap();
    assert_eq!(state(&agent, "A"), State::Confirmed(slot(10, 0)));
}

#[test]
fn bad_arguments_are_refused() {
    assert_eq!(Agent::new(&policy(0, 0)).unwrap_err().kind, ErrorKind::InvalidArgument);

    let agent = agent_with(&["A"], policy(LONG_ROUND, 0));
    let outside = agent.lock().request(&Flight { preferred: at(10, 31), ..flight("B", at(10, 0)) });
    assert!(matches!(outside, Err(Error::Call(error)) if error.kind == ErrorKind::InvalidArgument));
    let again = agent.lock().request(&flight("A", at(10, 0))).unwrap_err();
    assert_eq!(again.to_string(), "the flight is already being negotiated");
    assert_eq!(agent.lock().flight_ids().unwrap(), ["A"]);
}

#[test]
fn the_failures_of_a_move_and_a_cancel_can_be_told_apart() {
    let agent = agent_with(&["A"], policy(LONG_ROUND, 0));
    let mut agent = agent.lock();
    let bad = Times { preferred: at(11, 31), ..delay() };
    assert!(matches!(agent.cancel("B"), Err(Error::Failed(UnknownFlight {}))));
    for (id, times, expected) in [
        ("B", delay(), MoveError::UnknownFlight),
        ("A", bad, MoveError::BadWindow),
        ("A", delay(), MoveError::NotConfirmed),
    ] {
        let result = agent.move_slot(id, &times);
        assert!(matches!(result, Err(Error::Failed(error)) if error == expected));
    }
    assert_eq!(agent.state("A").unwrap(), Some(State::Queued));
}

#[test]
fn each_failure_says_what_is_wrong() {
    let agent = agent_with(&["A"], policy(30_000, 1));
    agree_to_all(&agent);
    let mut agent = agent.lock();
    agent.request(&flight("B", at(10, 0))).unwrap();

    let again = agent.request(&flight("A", at(10, 0))).unwrap_err();
    assert_eq!(again.to_string(), "the flight already holds a slot at 2027-03-01T10:00:00.000Z");
    let outside = agent.move_slot("A", &Times { preferred: at(11, 40), ..delay() }).unwrap_err();
    assert_eq!(outside.to_string(), "the preferred time has to be inside the window");
    let queued = agent.move_slot("B", &delay()).unwrap_err();
    assert_eq!(queued.to_string(), "only a confirmed flight can be moved");

    agent.forget_before(at(12, 0)).unwrap();
    let unknown = "the flight was never requested";
    assert_eq!(agent.move_slot("A", &delay()).unwrap_err().to_string(), unknown);
    assert_eq!(agent.cancel("A").unwrap_err().to_string(), unknown);
}

#[test]
fn a_reply_whose_time_is_out_of_range_ends_the_call_and_the_next_goes_on() {
    let agent = agent_with(&["A"], policy(30_000, 1));
    let far = Slot { time: UNIX_EPOCH + Duration::from_secs(9_000_000_000_000), ..slot(10, 0) };
    let coordinator = ScriptedCoordinator::new(|message: &Message| match message.kind {
        MessageKind::Request => {
            [at_once(message, Answer::Offer(far.clone())), agree(message)].concat()
        }
        _ => agree(message),
    });
    let outcome = block_on(negotiate(SEND_TIMEOUT, &coordinator, &mut &agent));
    assert!(matches!(outcome, Err(Error::Call(_))));
    assert_eq!(state(&agent, "A"), State::AwaitingOffer);

    block_on(negotiate(SEND_TIMEOUT, &coordinator, &mut &agent)).unwrap();
    assert_eq!(state(&agent, "A"), State::Confirmed(slot(10, 0)));
    let sent =
        |number, kind| Event::Sent(Message { number, flight: "A".into(), kind, slot: slot(10, 0) });
    assert_eq!(
        history(&agent, "A"),
        [
            sent(1, MessageKind::Request),
            Event::Offered(slot(10, 0)),
            sent(2, MessageKind::Confirm),
            Event::Confirmed(slot(10, 0)),
        ]
    );
}
