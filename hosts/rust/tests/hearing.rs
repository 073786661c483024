//! Checks that the agent hears the coordinator's replies when a call fails or is dropped.

mod common;

use common::*;
use flight_ops::{ScriptedCoordinator, SharedAgent};
use std::cell::{Cell, RefCell};
use std::future::{poll_fn, Future};
use std::pin::pin;
use std::task::{Poll, Waker};
use stet_slots::stet::{block_on, BoxError, Error};
use stet_slots::*;

/// A link whose sends are up to the test, and which counts the replies that it hands over.
struct Counting<'a, Link, Sender> {
    link: &'a Link,
    send: Sender,
    handed_over: Cell<usize>,
}

impl<Link, Sender> Coordinator for Counting<'_, Link, Sender>
where
    Link: Coordinator,
    Sender: AsyncFn(Vec<Message>) -> Result<CoordinatorSend, BoxError>,
{
    async fn send(&self, messages: Vec<Message>) -> Result<CoordinatorSend, BoxError> {
        (self.send)(messages).await
    }

    async fn receive(&self) -> Result<CoordinatorReceive, BoxError> {
        let received = self.link.receive().await?;
        if matches!(received, CoordinatorReceive::Reply(_)) {
            self.handed_over.update(|count| count + 1);
        }
        Ok(received)
    }
}

fn count_heard(agent: &SharedAgent) -> usize {
    use Event::*;
    let ids = agent.lock().flight_ids().unwrap();
    let events = ids.iter().flat_map(|id| history(agent, id));
    events
        .filter(|e| matches!(e, Offered(_) | Declined | Confirmed(_) | Refused(_) | Ignored(_)))
        .count()
}

fn is_all_confirmed(agent: &SharedAgent) -> bool {
    let ids = agent.lock().flight_ids().unwrap();
    ids.iter().all(|id| matches!(state(agent, id), State::Confirmed(_)))
}

fn is_reset(outcome: Result<(), Error<Unfinished>>) -> bool {
    let Err(Error::Call(error)) = outcome else { return false };
    error.cause.is_some_and(|cause| cause.to_string() == "connection reset")
}

/// Is pending once, and gives its waker to `wake`.
async fn pause(wake: impl FnOnce(Waker)) {
    let mut wake = Some(wake);
    poll_fn(|context| match wake.take() {
        Some(wake) => {
            wake(context.waker().clone());
            Poll::Pending
        }
        None => Poll::Ready(()),
    })
    .await
}

/// An agent whose flight A is confirmed at 10:00, and is to be moved to 11:00.
fn agent_with_move() -> SharedAgent {
    let agent = agent_with_flights(0);
    agent.lock().request(&flight("A", at(10, 0))).unwrap();
    block_on(negotiate(SEND_TIMEOUT, &ScriptedCoordinator::new(agree), &mut &agent)).unwrap();
    let times = Times { preferred: at(11, 0), earliest: at(10, 50), latest: at(11, 30) };
    agent.lock().move_slot("A", &times).unwrap();
    agent
}

#[test]
fn a_confirmation_that_arrives_as_a_send_fails_is_heard() {
    let agent = agent_with_move();
    let released = RefCell::new(vec![]);
    let coordinator = ScriptedCoordinator::new(|message: &Message| {
        if message.kind == MessageKind::Release {
            released.borrow_mut().push(message.slot.clone());
        }
        agree(message)
    });

    // Release 4 and confirm 5 are still on their way while the send of B's request is pending.
    let (on_their_way, pending_send) = (RefCell::new(vec![]), Cell::new(None));
    let send = async |messages: Vec<Message>| match messages[0].number {
        4 => {
            on_their_way.replace(messages);
            agent.lock().request(&flight("B", at(12, 0)))?;
            Ok(CoordinatorSend::Sent)
        }
        6 if !on_their_way.borrow().is_empty() => {
            pause(|waker| pending_send.set(Some(waker))).await;
            on_their_way.take();
            Err("connection reset".into())
        }
        _ => coordinator.send(messages).await,
    };
    let link = Counting { link: &coordinator, send, handed_over: 0.into() };

    let mut desk = &agent;
    let mut call = pin!(negotiate(SEND_TIMEOUT, &link, &mut desk));
    assert!(is_reset(block_on(poll_fn(|context| {
        let poll = call.as_mut().poll(context);
        if let Some(send) = pending_send.take() {
            block_on(coordinator.send(on_their_way.borrow().clone())).unwrap();
            send.wake();
        }
        poll
    }))));

    block_on(negotiate(SEND_TIMEOUT, &link, &mut &agent)).unwrap();
    assert_eq!(state(&agent, "A"), State::Confirmed(slot(11, 0)));
    assert_eq!(state(&agent, "B"), State::Confirmed(slot(12, 0)));
    assert_eq!(history(&agent, "A").last(), Some(&Event::Confirmed(slot(11, 0))));
    assert_eq!(released.take(), [slot(10, 0)]);
}

#[test]
fn a_thousand_flights_are_confirmed_though_the_third_send_fails() {
    let (agent, coordinator) = (agent_with_flights(1_000), ScriptedCoordinator::new(agree));
    let sends = Cell::new(0);
    let send = async |messages| {
        pause(Waker::wake).await;
        sends.update(|count| count + 1);
        if sends.get() == 3 {
            return Err("connection reset".into());
        }
        coordinator.send(messages).await
    };
    let link = Counting { link: &coordinator, send, handed_over: 0.into() };
    assert!(is_reset(block_on(negotiate(SEND_TIMEOUT, &link, &mut &agent))));
    block_on(negotiate(SEND_TIMEOUT, &link, &mut &agent)).unwrap();
    assert_eq!(count_heard(&agent), link.handed_over.get());
    assert!(is_all_confirmed(&agent));
}
