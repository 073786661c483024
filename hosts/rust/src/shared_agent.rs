use std::sync::{Mutex, MutexGuard, PoisonError};
use stet_slots::{stet::BoxError, Agent, Backlog, Desk, Message, Reply};

/// An agent that can be asked and given flights while `negotiate` is running.
pub struct SharedAgent(Mutex<Agent>);

impl SharedAgent {
    pub fn new(agent: Agent) -> Self {
        Self(Mutex::new(agent))
    }

    /// Don't keep the guard across an `await`, since `negotiate` needs the lock too.
    pub fn lock(&self) -> MutexGuard<'_, Agent> {
        // A caller can only panic between the agent's calls, so the agent is still whole.
        self.0.lock().unwrap_or_else(PoisonError::into_inner)
    }
}

impl Desk for &SharedAgent {
    fn tick(&mut self) -> Result<Backlog, BoxError> {
        Ok(self.lock().tick()?)
    }

    fn hear(&mut self, reply: Reply) -> Result<(), BoxError> {
        Ok(self.lock().hear(&reply)?)
    }

    fn unsent(&mut self) -> Result<Vec<Message>, BoxError> {
        Ok(self.lock().unsent()?)
    }

    fn mark_sent(&mut self, last_sent: i64) -> Result<(), BoxError> {
        Ok(self.lock().mark_sent(last_sent)?)
    }
}
