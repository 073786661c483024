use crate::SharedAgent;
use std::fs::{self, File, TryLockError};
use std::io::{self, ErrorKind, Write};
use std::path::{self, Path, PathBuf};
use std::sync::Mutex;
use stet_slots::stet::BoxError;
use stet_slots::{Agent, Coordinator, CoordinatorSend, CoordinatorWaitForReply, Message, Reply};

/// The file that has an agent's latest save. Only one `SaveFile` can have it open, in any process.
pub struct SaveFile {
    /// This has no symbolic links, so every path to the save has the same lock and draft.
    path: PathBuf,
    /// The locked file beside the save. The save can't carry the lock, since it may not exist yet,
    /// and each store replaces it. This is never removed, or two runs could lock different files.
    lock: File,
    /// Held from taking a save until it's stored, so an older one never replaces a newer one.
    turn: Mutex<()>,
}

impl SaveFile {
    /// Keeps the file until this is dropped or the process ends. Fails at once with `ResourceBusy`
    /// if it's in use.
    pub fn new(path: impl AsRef<Path>) -> io::Result<Self> {
        let path = follow_links(&path::absolute(path)?)?;
        let lock = File::options().append(true).create(true).open(with_suffix(&path, ".lock"))?;
        match lock.try_lock() {
            Ok(()) => Ok(Self { path, lock, turn: Mutex::default() }),
            Err(TryLockError::WouldBlock) => {
                let message = format!("the save file {} is in use", path.display());
                Err(io::Error::new(ErrorKind::ResourceBusy, message))
            }
            Err(TryLockError::Error(error)) => Err(error),
        }
    }

    /// Returns none only if nothing was ever stored. A save that can't be read is an error, since a
    /// new agent in its place would book its flights again.
    pub fn load(&self) -> Result<Option<Agent>, BoxError> {
        match fs::read(&self.path) {
            Ok(save) => Ok(Some(Agent::restore(&save)?)),
            Err(error) if error.kind() == ErrorKind::NotFound => Ok(None),
            Err(error) => Err(error.into()),
        }
    }

    /// Blocks until the save is on the disk. A crash leaves either the old save or the new one.
    pub fn store(&self, agent: &SharedAgent) -> Result<(), BoxError> {
        let _turn = self.turn.lock().unwrap();
        let save = agent.lock().save()?;

        let draft = with_suffix(&self.path, ".draft");
        let mut file = File::create(&draft)?;
        file.write_all(&save)?;
        file.sync_all()?;
        fs::rename(&draft, &self.path)?;
        File::open(self.path.parent().ok_or("the save has no folder")?)?.sync_all()?;
        Ok(())
    }
}

impl Drop for SaveFile {
    // Closing isn't enough, since a child process that's just starting has a copy of each open file.
    fn drop(&mut self) {
        let _ = self.lock.unlock();
    }
}

/// Like `fs::canonicalize`, except that the file at the end of the links needn't exist yet.
fn follow_links(path: &Path) -> io::Result<PathBuf> {
    // Links that go round in a circle are another kind of error, so the recursion ends.
    let missing = match fs::canonicalize(path) {
        Err(error) if error.kind() == ErrorKind::NotFound => error,
        outcome => return outcome,
    };

    // `file_name` ignores a final slash, but a path that has one can't name a file.
    let name = path
        .file_name()
        .filter(|name| path.as_os_str().as_encoded_bytes().ends_with(name.as_encoded_bytes()));
    let (Some(folder), Some(name)) = (path.parent(), name) else { return Err(missing) };
    if path.is_symlink() {
        follow_links(&folder.join(fs::read_link(path)?))
    } else {
        Ok(fs::canonicalize(folder)?.join(name))
    }
}

fn with_suffix(path: &Path, suffix: &str) -> PathBuf {
    let mut path = path.as_os_str().to_owned();
    path.push(suffix);
    path.into()
}

/// Stores a save before each send, so the one in the file is always safe to restore.
pub struct SavingLink<'a, Link> {
    pub link: &'a Link,
    pub agent: &'a SharedAgent,
    pub file: &'a SaveFile,
}

impl<Link: Coordinator + Sync> Coordinator for SavingLink<'_, Link> {
    // The messages were made before this call, so the save knows of them all. If it can't be
    // stored, nothing is sent, and `negotiate` ends with the error.
    async fn send(&self, messages: Vec<Message>) -> Result<CoordinatorSend, BoxError> {
        self.file.store(self.agent)?;
        self.link.send(messages).await
    }

    async fn wait_for_reply(&self) -> Result<CoordinatorWaitForReply, BoxError> {
        self.link.wait_for_reply().await
    }

    fn take_reply(&self) -> Result<Option<Reply>, BoxError> {
        self.link.take_reply()
    }
}
