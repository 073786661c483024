//! Checks that the agent hears the coordinator's replies when a call fails or is dropped.

mod common;

use common::*;
use flight_ops::{ScriptedCoordinator, SharedAgent};
use std::cell::{Cell, RefCell};
use std::future::{poll_fn, Future};
use std::panic::{catch_unwind, resume_unwind, AssertUnwindSafe};
use std::pin::pin;
use std::sync::atomic::{AtomicBool, Ordering};
use std::sync::Arc;
use std::task::{Context, Poll, Wake, Waker};
use std::thread;
use std::time::{Duration, Instant};
use stet_slots::stet::{block_on, BoxError, Error};
use stet_slots::*;

/// A link whose sends are up to the test, and which counts the replies that it hands over.
struct Counting<'a, Link, Sender> {
    link: &'a Link,
    send: Sender,
    handed_over: Cell<usize>,
}

impl<Link, Sender> Coordinator for Counting<'_, Link, Sender>
where
    Link: Coordinator,
    Sender: AsyncFn(Vec<Message>) -> Result<CoordinatorSend, BoxError>,
{
    async fn send(&self, messages: Vec<Message>) -> Result<CoordinatorSend, BoxError> {
        (self.send)(messages).await
    }

    async fn wait_for_reply(&self) -> Result<CoordinatorWaitForReply, BoxError> {
        self.link.wait_for_reply().await
    }

    fn take_reply(&self) -> Result<Option<Reply>, BoxError> {
        Ok(self.link.take_reply()?.inspect(|_| self.handed_over.update(|count| count + 1)))
    }
}

fn count_heard(agent: &SharedAgent) -> usize {
    use Event::*;
    let ids = agent.lock().flight_ids().unwrap();
    let events = ids.iter().flat_map(|id| history(agent, id));
    events
        .filter(|e| matches!(e, Offered(_) | Declined | Confirmed(_) | Refused(_) | Ignored(_)))
        .count()
}

fn is_all_confirmed(agent: &SharedAgent) -> bool {
    let ids = agent.lock().flight_ids().unwrap();
    ids.iter().all(|id| matches!(state(agent, id), State::Confirmed(_)))
}

fn is_reset(outcome: Result<(), Error<Unfinished>>) -> bool {
    let Err(Error::Call(error)) = outcome else { return false };
    error.cause.is_some_and(|cause| cause.to_string() == "connection reset")
}

/// Is pending once, and gives its waker to `wake`.
async fn pause(wake: impl FnOnce(Waker)) {
    let mut wake = Some(wake);
    poll_fn(|context| match wake.take() {
        Some(wake) => {
            wake(context.waker().clone());
            Poll::Pending
        }
        None => Poll::Ready(()),
    })
    .await
}

/// An agent with 2 s rounds and no retries, whose flights F0, F1 and so on want different minutes.
fn agent_with_flights(count: u64) -> SharedAgent {
    let mut agent = Agent::new(&policy(2_000, 0)).unwrap();
    (0..count).for_each(|n| agent.request(&flight(&format!("F{n}"), at(10, n))).unwrap());
    SharedAgent::new(agent)
}

/// An agent whose flight A is confirmed at 10:00, and is to be moved to 11:00.
fn agent_with_move() -> SharedAgent {
    let agent = agent_with(&["A"], policy(2_000, 0));
    agree_to_all(&agent);
    agent.lock().move_slot("A", &delay()).unwrap();
    agent
}

#[test]
fn a_confirmation_that_arrives_as_a_send_fails_is_heard() {
    let agent = agent_with_move();
    let released = RefCell::new(vec![]);
    let coordinator = ScriptedCoordinator::new(|message: &Message| {
        if message.kind == MessageKind::Release {
            released.borrow_mut().push(message.slot.clone());
        }
        agree(message)
    });

    // Release 4 and confirm 5 are still on their way while the send of B's request is pending.
    let (on_their_way, pending_send) = (RefCell::new(vec![]), Cell::new(None));
    let send = async |messages: Vec<Message>| match messages[0].number {
        4 => {
            on_their_way.replace(messages);
            agent.lock().request(&flight("B", at(12, 0)))?;
            Ok(CoordinatorSend::Sent)
        }
        6 if !on_their_way.borrow().is_empty() => {
            pause(|waker| pending_send.set(Some(waker))).await;
            on_their_way.take();
            Err("connection reset".into())
        }
        _ => coordinator.send(messages).await,
    };
    let link = Counting { link: &coordinator, send, handed_over: 0.into() };

    let mut desk = &agent;
    let mut call = pin!(negotiate(SEND_TIMEOUT, &link, &mut desk));
    assert!(is_reset(block_on(poll_fn(|context| {
        let poll = call.as_mut().poll(context);
        if let Some(send) = pending_send.take() {
            block_on(coordinator.send(on_their_way.borrow().clone())).unwrap();
            send.wake();
        }
        poll
    }))));

    block_on(negotiate(SEND_TIMEOUT, &link, &mut &agent)).unwrap();
    assert_eq!(state(&agent, "A"), State::Confirmed(slot(11, 0)));
    assert_eq!(state(&agent, "B"), State::Confirmed(slot(12, 0)));
    assert_eq!(history(&agent, "A").last(), Some(&Event::Confirmed(slot(11, 0))));
    assert_eq!(released.take(), [slot(10, 0)]);
}

#[test]
fn a_thousand_flights_are_confirmed_though_the_third_send_fails() {
    let (agent, coordinator) = (agent_with_flights(1_000), ScriptedCoordinator::new(agree));
    let sends = Cell::new(0);
    let send = async |messages| {
        pause(Waker::wake).await;
        sends.update(|count| count + 1);
        if sends.get() == 3 {
            return Err("connection reset".into());
        }
        coordinator.send(messages).await
    };
    let link = Counting { link: &coordinator, send, handed_over: 0.into() };
    assert!(is_reset(block_on(negotiate(SEND_TIMEOUT, &link, &mut &agent))));
    block_on(negotiate(SEND_TIMEOUT, &link, &mut &agent)).unwrap();
    assert_eq!(count_heard(&agent), link.handed_over.get());
    assert!(is_all_confirmed(&agent));
}

#[derive(Clone, Copy, Debug, PartialEq)]
enum Ending {
    Error,
    Panic,
    Drop,
}

/// A link and a desk that end the call at one of their steps. A send pauses after each message, so
/// replies arrive while it's under way.
struct Faulty<'a, Link> {
    link: Link,
    agent: &'a SharedAgent,
    ending: Ending,
    steps_left: Cell<i32>,
}

impl<Link> Faulty<'_, Link> {
    fn step(&self) -> Result<(), BoxError> {
        match (self.steps_left.replace(self.steps_left.get() - 1), self.ending) {
            (0, Ending::Error) => Err("connection reset".into()),
            (0, Ending::Panic) => resume_unwind(Box::new(())),
            _ => Ok(()),
        }
    }

    fn has_ended(&self) -> bool {
        self.steps_left.get() < 0
    }
}

impl<Link: Coordinator> Coordinator for Faulty<'_, Link> {
    async fn send(&self, messages: Vec<Message>) -> Result<CoordinatorSend, BoxError> {
        self.step()?;
        for message in messages {
            self.link.send(vec![message]).await?;
            pause(Waker::wake).await;
            self.step()?;
        }
        Ok(CoordinatorSend::Sent)
    }

    async fn wait_for_reply(&self) -> Result<CoordinatorWaitForReply, BoxError> {
        self.step()?;
        self.link.wait_for_reply().await
    }

    fn take_reply(&self) -> Result<Option<Reply>, BoxError> {
        self.step()?;
        self.link.take_reply()
    }
}

impl<Link> Desk for &Faulty<'_, Link> {
    fn tick(&mut self) -> Result<Backlog, BoxError> {
        self.step()?;
        Ok(self.agent.lock().tick()?)
    }

    fn hear(&mut self, reply: Reply) -> Result<(), BoxError> {
        self.agent.lock().hear(&reply)?;
        self.step()
    }

    fn unsent(&mut self) -> Result<Vec<Message>, BoxError> {
        self.step()?;
        Ok(self.agent.lock().unsent()?)
    }

    fn mark_sent(&mut self, last_sent: i64) -> Result<(), BoxError> {
        self.step()?;
        Ok(self.agent.lock().mark_sent(last_sent)?)
    }
}

/// Negotiates three flights with a call that ends at this step, and then with another. Returns
/// false if the first finished before it came to the step.
fn end_a_call_and_go_on(ending: Ending, step: i32) -> bool {
    let (agent, coordinator) = (&agent_with_flights(3), ScriptedCoordinator::new(agree));
    let faulty = Faulty { link: coordinator, agent, ending, steps_left: step.into() };
    let send = async |messages| faulty.send(messages).await;
    let link = Counting { link: &faulty, send, handed_over: 0.into() };

    let outcome = catch_unwind(AssertUnwindSafe(|| {
        let mut desk = &faulty;
        let mut call = pin!(negotiate(SEND_TIMEOUT, &link, &mut desk));
        block_on(poll_fn(|context| match call.as_mut().poll(context) {
            Poll::Pending if ending == Ending::Drop && faulty.has_ended() => Poll::Ready(Ok(())),
            poll => poll,
        }))
    }));
    assert_eq!(count_heard(agent), link.handed_over.get(), "{ending:?} at step {step}");
    match ending {
        Ending::Error if faulty.has_ended() => assert!(is_reset(outcome.unwrap())),
        Ending::Panic if faulty.has_ended() => assert!(outcome.is_err()),
        _ => outcome.unwrap().unwrap(),
    }

    block_on(negotiate(SEND_TIMEOUT, &faulty.link, &mut &*agent)).unwrap();
    assert!(is_all_confirmed(agent), "{ending:?} at step {step}");
    faulty.has_ended()
}

#[test]
fn every_reply_that_is_handed_over_is_heard_however_and_whenever_the_call_ends() {
    for ending in [Ending::Error, Ending::Panic, Ending::Drop] {
        let steps = (0..).take_while(|&step| end_a_call_and_go_on(ending, step)).count();
        assert!(steps > 20);
    }
}

#[test]
fn a_call_that_returns_while_replies_are_still_coming_loses_none() {
    for _ in 0..10 {
        let agent = agent_with_flights(1);
        let coordinator = ScriptedCoordinator::new(|message: &Message| match message.kind {
            MessageKind::Confirm => vec![agree(message); 10_000].concat(),
            _ => agree(message),
        });
        let send = async |messages| coordinator.send(messages).await;
        let link = Counting { link: &coordinator, send, handed_over: 0.into() };
        block_on(negotiate(SEND_TIMEOUT, &link, &mut &agent)).unwrap();
        assert_eq!(count_heard(&agent), link.handed_over.get());
    }
}

#[test]
fn sends_are_still_made_while_the_link_never_stops_talking() {
    let agent = agent_with_flights(3);
    let stray = Reply { flight: "ZZ9".into(), in_reply_to: 0, answer: Answer::Decline };
    let link = Babbling { link: ScriptedCoordinator::new(agree), stray };
    block_on(negotiate(SEND_TIMEOUT, &link, &mut &agent)).unwrap();
    assert!(is_all_confirmed(&agent));
}

#[test]
fn a_call_goes_on_hearing_when_another_is_dropped() {
    let agent = agent_with_move();
    let coordinator = ScriptedCoordinator::new(|message: &Message| agree_after(200, message));
    thread::scope(|scope| {
        scope.spawn(|| block_on(negotiate(SEND_TIMEOUT, &coordinator, &mut &agent)).unwrap());
        thread::sleep(Duration::from_millis(250));

        // The call's ticks wake it, so this notices the time.
        let (start, mut desk) = (Instant::now(), &agent);
        let mut call = pin!(negotiate(SEND_TIMEOUT, &coordinator, &mut desk));
        block_on(poll_fn(|context| match call.as_mut().poll(context) {
            Poll::Pending if start.elapsed() < Duration::from_millis(50) => Poll::Pending,
            _ => Poll::Ready(()),
        }));
    });
    assert_eq!(state(&agent, "A"), State::Confirmed(slot(11, 0)));
    assert!(!history(&agent, "A").contains(&Event::Lapsed));
}

#[derive(Default)]
struct WasWoken(AtomicBool);

impl Wake for WasWoken {
    fn wake(self: Arc<Self>) {
        self.0.store(true, Ordering::Relaxed);
    }
}

#[test]
fn a_reply_wakes_every_wait_that_is_left_whichever_were_dropped() {
    for dropped in 0..1 << 4 {
        let coordinator = ScriptedCoordinator::new(agree);
        let flags: [Arc<WasWoken>; 4] = Default::default();
        let mut waits = flags.each_ref().map(|flag| {
            // An executor may give a future another waker at each poll.
            let mut wait = Box::pin(coordinator.wait_for_reply());
            for waker in [Waker::noop(), &flag.clone().into()] {
                assert!(wait.as_mut().poll(&mut Context::from_waker(waker)).is_pending());
            }
            Some(wait)
        });

        for n in (0..4).filter(|n| dropped & 1 << n != 0) {
            waits[n] = None;
        }
        for (wait, flag) in waits.iter().zip(&flags) {
            let is_kept = Arc::strong_count(flag) > 1;
            assert_eq!(is_kept, wait.is_some(), "the link keeps just the live waits' wakers");
        }

        let (flight, slot) = ("A".into(), slot(10, 0));
        let request = Message { number: 1, flight, kind: MessageKind::Request, slot };
        block_on(coordinator.send(vec![request])).unwrap();
        for (wait, flag) in waits.iter().zip(&flags) {
            assert_eq!(flag.0.load(Ordering::Relaxed), wait.is_some());
        }
    }
}
