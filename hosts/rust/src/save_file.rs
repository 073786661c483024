use crate::SharedAgent;
use std::fs::{self, File};
use std::io::{self, ErrorKind, Write};
use std::path::{self, Path, PathBuf};
use std::sync::Mutex;
use stet_slots::stet::BoxError;
use stet_slots::{Agent, Coordinator, CoordinatorReceive, CoordinatorSend, Message};

/// The file that has an agent's latest save. Use one `SaveFile` for it, in one process at a time.
pub struct SaveFile {
    path: PathBuf,
    /// Held from taking a save until it's stored, so an older one never replaces a newer one.
    turn: Mutex<()>,
}

impl SaveFile {
    pub fn new(path: impl AsRef<Path>) -> io::Result<Self> {
        Ok(Self { path: path::absolute(path)?, turn: Mutex::default() })
    }

    /// Returns none only if nothing was ever stored. A save that can't be read is an error, since a
    /// new agent in its place would book its flights again.
    pub fn load(&self) -> Result<Option<Agent>, BoxError> {
        match fs::read(&self.path) {
            Ok(save) => Ok(Some(Agent::restore(&save)?)),
            Err(error) if error.kind() == ErrorKind::NotFound => Ok(None),
            Err(error) => Err(error.into()),
        }
    }

    /// Blocks until the save is on the disk. A crash leaves either the old save or the new one.
    pub fn store(&self, agent: &SharedAgent) -> Result<(), BoxError> {
        let _turn = self.turn.lock().unwrap();
        let save = agent.lock().save()?;

        let mut draft = self.path.clone().into_os_string();
        draft.push(".draft");
        let mut file = File::create(&draft)?;
        file.write_all(&save)?;
        file.sync_all()?;
        fs::rename(&draft, &self.path)?;
        File::open(self.path.parent().ok_or("the save has no folder")?)?.sync_all()?;
        Ok(())
    }
}

/// Stores a save before each send, so the one in the file is always safe to restore.
pub struct SavingLink<'a, Link> {
    pub link: &'a Link,
    pub agent: &'a SharedAgent,
    pub file: &'a SaveFile,
}

impl<Link: Coordinator + Sync> Coordinator for SavingLink<'_, Link> {
    // The messages were made before this call, so the save knows of them all. If it can't be
    // stored, nothing is sent, and `negotiate` ends with the error.
    async fn send(&self, messages: Vec<Message>) -> Result<CoordinatorSend, BoxError> {
        self.file.store(self.agent)?;
        self.link.send(messages).await
    }

    async fn receive(&self) -> Result<CoordinatorReceive, BoxError> {
        self.link.receive().await
    }
}
