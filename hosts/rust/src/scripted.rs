use std::collections::{BTreeMap, VecDeque};
use std::future::poll_fn;
use std::sync::{Arc, Mutex};
use std::task::{Poll, Waker};
use std::thread;
use std::time::Duration;
use stet_slots::stet::BoxError;
use stet_slots::{Answer, Coordinator, CoordinatorSend, CoordinatorWaitForReply, Message, Reply};

pub fn reply_to(message: &Message, answer: Answer) -> Reply {
    Reply { flight: message.flight.clone(), in_reply_to: message.number, answer }
}

/// A coordinator whose script maps each message to its replies, each with a delay.
pub struct ScriptedCoordinator<Script> {
    script: Mutex<Script>,
    wire: Arc<Mutex<Wire>>,
}

#[derive(Default)]
struct Wire {
    is_broken: bool,
    replies: VecDeque<Reply>,
    /// Several calls may be waiting at once, and any of them may be dropped, so a reply wakes all.
    wakers: BTreeMap<u64, Waker>,
    last_wait: u64,
}

/// One wait's place in `Wire::wakers`, which it gives up when it's dropped.
struct Wait<'a> {
    wire: &'a Mutex<Wire>,
    number: u64,
}

impl<'a> Wait<'a> {
    fn new(wire: &'a Mutex<Wire>) -> Self {
        let mut locked = wire.lock().unwrap();
        locked.last_wait += 1;
        Self { wire, number: locked.last_wait }
    }
}

impl Drop for Wait<'_> {
    fn drop(&mut self) {
        self.wire.lock().unwrap().wakers.remove(&self.number);
    }
}

fn deliver(wire: &Mutex<Wire>, reply: Reply) {
    let mut wire = wire.lock().unwrap();
    wire.replies.push_back(reply);
    while let Some((_, waker)) = wire.wakers.pop_first() {
        waker.wake();
    }
}

impl<Script: FnMut(&Message) -> Vec<(Duration, Reply)>> ScriptedCoordinator<Script> {
    pub fn new(script: Script) -> Self {
        Self { script: Mutex::new(script), wire: Arc::default() }
    }

    /// Breaks the link in both directions, or mends it.
    pub fn set_broken(&self, is_broken: bool) {
        self.wire.lock().unwrap().is_broken = is_broken;
    }
}

impl<Script: FnMut(&Message) -> Vec<(Duration, Reply)>> Coordinator
    for ScriptedCoordinator<Script>
{
    async fn send(&self, messages: Vec<Message>) -> Result<CoordinatorSend, BoxError> {
        if self.wire.lock().unwrap().is_broken {
            return Ok(CoordinatorSend::Broken);
        }
        for (delay, reply) in messages.iter().flat_map(&mut *self.script.lock().unwrap()) {
            if delay.is_zero() {
                deliver(&self.wire, reply);
            } else {
                let wire = Arc::clone(&self.wire);
                thread::spawn(move || {
                    thread::sleep(delay);
                    deliver(&wire, reply);
                });
            }
        }
        Ok(CoordinatorSend::Sent)
    }

    // The reply stays in the queue, so dropping this future loses nothing.
    async fn wait_for_reply(&self) -> Result<CoordinatorWaitForReply, BoxError> {
        let wait = Wait::new(&self.wire);
        poll_fn(|context| {
            let mut wire = self.wire.lock().unwrap();
            if wire.is_broken {
                Poll::Ready(Ok(CoordinatorWaitForReply::Broken))
            } else if !wire.replies.is_empty() {
                Poll::Ready(Ok(CoordinatorWaitForReply::Ready))
            } else {
                wire.wakers.insert(wait.number, context.waker().clone());
                Poll::Pending
            }
        })
        .await
    }

    fn take_reply(&self) -> Result<Option<Reply>, BoxError> {
        let mut wire = self.wire.lock().unwrap();
        Ok(if wire.is_broken { None } else { wire.replies.pop_front() })
    }
}
