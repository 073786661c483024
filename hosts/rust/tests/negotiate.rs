//! Runs `negotiate` in real time, with coordinators that are late and links that fail.

mod common;

use common::*;
use flight_ops::ScriptedCoordinator;
use std::future::{pending, poll_fn, Future};
use std::pin::pin;
use std::sync::atomic::{AtomicBool, Ordering};
use std::task::Poll;
use std::thread;
use std::time::Duration;
use stet_slots::stet::{block_on, BoxError, Error, Micros};
use stet_slots::*;

const SHORT_TIMEOUT: Micros = Micros(100_000);

#[test]
fn a_late_confirmation_that_crosses_a_new_request_is_refused() {
    let agent = agent_with(&["A"], policy(2_000, 1));
    let mut late = vec![];
    let coordinator = ScriptedCoordinator::new(|message: &Message| match message.kind {
        MessageKind::Confirm if late.is_empty() => {
            late = agree(message);
            vec![]
        }
        MessageKind::Request if !late.is_empty() => {
            [late.clone(), at_once(message, Answer::Offer(slot(10, 5)))].concat()
        }
        _ => agree(message),
    });
    block_on(negotiate(SEND_TIMEOUT, &coordinator, &mut &agent)).unwrap();
    assert_eq!(state(&agent, "A"), State::Confirmed(slot(10, 5)));
    assert!(history(&agent, "A").contains(&Event::Refused(slot(10, 0))));
}

#[test]
fn a_coordinator_that_is_too_slow_confirms_nothing() {
    let agent = agent_with(&["A"], policy(100, 2));
    let coordinator = ScriptedCoordinator::new(|message: &Message| agree_after(150, message));
    block_on(negotiate(SEND_TIMEOUT, &coordinator, &mut &agent)).unwrap();
    assert_eq!(state(&agent, "A"), State::GaveUp(Reason::NoAnswer));
    assert_eq!(history(&agent, "A").iter().filter(|event| **event == Event::Lapsed).count(), 3);
}

#[test]
fn what_a_broken_link_did_not_take_is_sent_by_the_next_call() {
    let agent = agent_with(&["A"], policy(100, 1));
    let stray =
        Reply { flight: "A".into(), in_reply_to: 7, answer: Answer::Confirmation(slot(9, 55)) };
    agent.lock().hear(&stray).unwrap();
    let coordinator = ScriptedCoordinator::new(agree);
    coordinator.set_broken(true);
    let result = block_on(negotiate(SHORT_TIMEOUT, &coordinator, &mut &agent));
    assert!(matches!(result, Err(Error::Failed(Unfinished::Unsent(1)))));
    assert_eq!(result.unwrap_err().to_string(), "1 message didn't reach the coordinator");

    coordinator.set_broken(false);
    block_on(negotiate(SEND_TIMEOUT, &coordinator, &mut &agent)).unwrap();
    assert_eq!(state(&agent, "A"), State::GaveUp(Reason::NoAnswer));
    assert_eq!(agent.lock().unsent().unwrap(), []);
}

#[test]
fn a_confirm_whose_deadline_passed_between_two_calls_is_never_sent() {
    let agent = agent_with(&["A"], policy(1_000, 0));
    let offer = Reply { flight: "A".into(), in_reply_to: 1, answer: Answer::Offer(slot(10, 0)) };
    agent.lock().tick().unwrap();
    agent.lock().hear(&offer).unwrap();
    assert_eq!(state(&agent, "A"), State::AwaitingConfirmation(slot(10, 0)));
    thread::sleep(Duration::from_millis(1_100));

    let mut kinds = vec![];
    let coordinator = ScriptedCoordinator::new(|message: &Message| {
        kinds.push(message.kind.clone());
        vec![]
    });
    block_on(negotiate(SEND_TIMEOUT, &coordinator, &mut &agent)).unwrap();
    assert_eq!(kinds, [MessageKind::Release]);
}

/// A link whose sends never finish.
enum BadLink {
    Silent,
    Failing,
}

impl Coordinator for BadLink {
    async fn send(&self, _: Vec<Message>) -> Result<CoordinatorSend, BoxError> {
        pending().await
    }

    async fn wait_for_reply(&self) -> Result<CoordinatorWaitForReply, BoxError> {
        match self {
            BadLink::Silent => pending().await,
            BadLink::Failing => Err("connection reset".into()),
        }
    }

    fn take_reply(&self) -> Result<Option<Reply>, BoxError> {
        Ok(None)
    }
}

#[test]
fn deadlines_pass_even_if_the_link_hangs() {
    let agent = agent_with(&["A"], policy(100, 0));
    block_on(negotiate(SHORT_TIMEOUT, &BadLink::Silent, &mut &agent)).unwrap();
    assert_eq!(state(&agent, "A"), State::GaveUp(Reason::NoAnswer));
}

#[test]
fn deadlines_pass_even_if_the_link_never_stops_talking() {
    let agent = agent_with(&["A"], policy(100, 0));
    let answer = Answer::Confirmation(slot(10, 0));
    let stray = Reply { flight: "A".into(), in_reply_to: 1, answer };
    let link = Babbling { link: BadLink::Silent, stray };
    let result = block_on(negotiate(SHORT_TIMEOUT, &link, &mut &agent));
    assert!(matches!(result, Err(Error::Failed(Unfinished::Unsent(_)))));
    assert_eq!(state(&agent, "A"), State::GaveUp(Reason::NoAnswer));
}

/// A link whose first send never finishes.
struct HangsOnce<Link> {
    link: Link,
    has_hung: AtomicBool,
}

impl<Link: Coordinator + Sync> Coordinator for HangsOnce<Link> {
    async fn send(&self, messages: Vec<Message>) -> Result<CoordinatorSend, BoxError> {
        if !self.has_hung.swap(true, Ordering::Relaxed) {
            pending::<()>().await;
        }
        self.link.send(messages).await
    }

    async fn wait_for_reply(&self) -> Result<CoordinatorWaitForReply, BoxError> {
        self.link.wait_for_reply().await
    }

    fn take_reply(&self) -> Result<Option<Reply>, BoxError> {
        self.link.take_reply()
    }
}

#[test]
fn a_send_that_hangs_is_dropped_and_tried_again() {
    let agent = agent_with(&["A"], policy(LONG_ROUND, 0));
    let link = HangsOnce { link: ScriptedCoordinator::new(agree), has_hung: false.into() };
    block_on(negotiate(SHORT_TIMEOUT, &link, &mut &agent)).unwrap();
    assert_eq!(state(&agent, "A"), State::Confirmed(slot(10, 0)));
}

#[test]
fn the_agent_outlives_an_error_from_the_link_and_a_dropped_call() {
    let agent = agent_with(&["A"], policy(LONG_ROUND, 0));
    let result = block_on(negotiate(SEND_TIMEOUT, &BadLink::Failing, &mut &agent));
    assert!(matches!(result, Err(Error::Call(error)) if error.cause.is_some()));

    block_on(async {
        let mut desk = &agent;
        let mut call = pin!(negotiate(SEND_TIMEOUT, &BadLink::Silent, &mut desk));
        poll_fn(|context| Poll::Ready(assert!(call.as_mut().poll(context).is_pending()))).await;
    });

    agree_to_all(&agent);
    assert_eq!(state(&agent, "A"), State::Confirmed(slot(10, 0)));
}
