# Reviews
The four bugs below have since been mended, and so has the point about two runs on one save file. The owner has chosen to leave the other points as they are.

## 2027-01-07, of commit 0414550
Two bugs, both outside the negotiation's rules. Everything was tried through the built crate, from a Rust caller that isn't committed. Unless it says otherwise, the policy is README.md's, and a flight prefers 10:00 in a window of 09:45 to 10:30.

### Bugs
**1. A save file that's reached through a symbolic link isn't updated, and a flight is booked twice.**
- Input: `data/agent.save` is the save of an agent that has AF1 confirmed at 10:00. `v1/agent.save` and `v2/agent.save` are both links to it, as when each release has its own folder and the data is shared. Run README.md's restart example for BA117 with the path in v1, let it finish, and then run it with the path in v2. The policy has 2 retries and 200 ms rounds. The coordinator has a slot every 5 minutes from 10:00, offers the nearest free one, and skips old message numbers.
- Right answer: the second run finds BA117 confirmed at 10:05, and sends nothing. Both paths name one file, a save was stored before each send, and rule 10 says that no flight has two slots through restarts. Refusing the link would be safe too.
- What it did: every `store` succeeded, but `v1/agent.save` became a plain file, and `data/agent.save` kept the old save. The second run restored that, and confirmed BA117 at 10:10. **The coordinator ended with BA117 at both 10:05 and 10:10**, and neither run gave an error. The same happens if the links' target doesn't exist yet: both runs start a new agent, and BA117 gets 10:00 and 10:05.

**2. A reply that the link has handed over is lost if a send fails with `Err` at the same moment.**
- Input: with no retries and 2 s rounds, A is confirmed at 10:00, and is moved to 11:00 in a window of 10:50 to 11:30. It's offered 11:00, and sends release 4 and confirm 5. B is then requested, and the `send` of its request is pending. Before `negotiate` is next polled, A's confirmation arrives and that send fails. So in one poll `receive` returns the confirmation, and `send` returns `Err`. Call `negotiate` again at once, over the same link, which now works.
- Right answer: A is confirmed at 11:00, since its confirmation came 0.1 s into the round. README.md says that if the call fails "the agent keeps everything", and it called it proved that `negotiate` "passes the agent each reply that it receives".
- What it did: the confirmation was taken from the link, and isn't in A's history. The round lapsed, 11:00 was released, and **A ended as `GaveUp(NoAnswer)`, with neither slot**. It's also seen with no staging: 1,000 flights, a coordinator that agrees at once, and a `send` that yields once each time and fails on its third call. `receive` returned 1,001 replies, and the agent heard 1,000. No reply was lost when the call was dropped or ended normally, or when a send failed without first being pending, as it does if `SavingLink` can't store.

### For the owner to decide
Each of these was seen, and could hurt a user. Most are named in README.md or NOTES.md.
- **A daily flight whose window crosses midnight misses its next slot.** With a slot at 23:50 and a window to 00:20, it isn't forgotten at midnight, so requesting the next day's fails with `AlreadyConfirmed`. README.md's restart example skips it instead, returns `Ok`, and leaves it `Confirmed` in yesterday's slot. It does the same to any daily flight after a crash between `forget_before` and the next save. Should the example compare the times, and not just the id?
- **Flights that want the same time give up while slots are free.** Of 10 such flights, with all 46 minutes of the window free, 2 got a slot. Should losing that race use a retry?
- **A move can lose the slot on a perfect link.** Two confirmed flights were moved to a window with one free slot. Both released their own, and one ended with none.
- **A link that limits the size of a send is very slow.** With one that answers `Broken` to more than one message, and is otherwise instant, 1,000 flights took 60 s, and 419 gave up with `NoAnswer`. With a limit of 100, 10,000 flights took 14 s, and 36,414 of 50,000 gave up. Should a caller be able to state the limit, or be told to split a large send itself?
- **The caller's own work can make a prompt reply late.** README.md's `clear_out` keeps the lock while it archives. When that outlasted a round, a moving flight with no retries lost both slots, though its confirmation had arrived in time. With `SavingLink` and a coordinator that agrees at once, 100,000 flights took 41 s on an idle machine, and on a busy one all of them gave up.
- **A wrong time or an old save books a flight twice, with no warning.** Both were seen: forgetting at a time that's still to come and requesting the id again, and restoring a save from before the last send.
- **A decline ends the search.** A flight whose 10:00 was declined gave up, though 09:45 to 09:50 were free.
- **`SaveFile` doesn't keep the file's permissions.** A save that was 0600 was 0644 after one `store`.

NOTES.md's open question, on a slot that's kept after its window, works as it's written there, and is the safer choice.

### What else was tried, and held
- 20,000 random runs of 150 requests, moves, cancels, calls to forget, restarts, partial sends, and repeated or reordered replies, against a coordinator that books. No flight had two slots, a held slot was always booked, and forgetting handed over whole histories and left the others alone.
- 100,000 windows built around one known free slot, with both kinds of coordinator and ties going against the agent. The slot was always found.
- 600 random saves made by the two earlier builds. All were restored with the same states and histories. Every cut and every flipped bit of one save was refused, as were zeros and a save written twice.
- Ids that are empty, hold NUL, look alike or have 1 MB, windows of 36,000 years, and the largest and smallest time limits. A time that's out of range is refused, and the agent still works.
- Memory, over 1,000 days of 1,000 new ids, with new threads each day or one `negotiate` that never returns, and over 200,000 dropped and 50,000 failed calls. It stayed under 8 MB. A million flights were negotiated, saved, restored and forgotten in 44 s.

## 2027-01-07, a second review, of commit 66b0306
Two more bugs, and neither books a flight twice. The code hasn't changed since the review above, so its two are still open. This one looked at links that are slow in real time, calls that overlap, and real crashes. Everything was tried through the crate that README.md's `stet release` builds, from a Rust caller that isn't committed. Unless it says otherwise, the policy is README.md's, the flights want different times, and the coordinator agrees at once.

### Bugs
**1. A large backlog of releases jams a slow link that works.**
- Input: confirm 50,000 flights, and cancel them all. The link carries messages in order, one every 90 ms, and answers `Sent` after the last. Call `negotiate` with a send timeout of 100 ms, and again each time that it fails, as README.md says to.
- Right answer: each call gives back at least one slot. Rule 7 says that "no backlog jams a link that can carry one message within the send timeout", and narrow_link.tests asks that of this same link and timeout, with up to 8 releases. With 1,000 cancelled flights, 40 calls did give back 40.
- What it did: **all 40 calls failed with `Unsent(50000)`**, in each of two runs. The coordinator got the first release and no other, so it kept 49,999 slots that no flight holds. Each call made a send of 50,000 and then a send of 1, and dropped both.
- The larger the backlog, the faster the link that jams. With 100,000, so did 70 ms a message, and 470 ms with a timeout of 500 ms. With 200,000 and only 1 ms a message, 40 calls brought the count down by 6. The sizes depend on the machine. It didn't jam with README.md's 5 s and 10 ms a message.

**2. With two calls over one `ScriptedCoordinator`, dropping one can leave the other deaf.** This is the link for tests, but README.md tells callers to implement theirs as it does.
- Input: with no retries and 2 s rounds, a flight is confirmed at 10:00, and is moved to 11:00 in a window of 10:50 to 11:30. The coordinator agrees to everything after 200 ms. One thread runs `negotiate`. After 250 ms another calls it with the same agent and link, and drops that call 50 ms later, as a timeout would.
- Right answer: the flight is confirmed at 11:00, as it is without the second call. Its confirmation came 0.2 s into the round, while the first call was waiting in `receive`. README.md lists two calls at once among what's tested, and says that `receive` may be dropped, and that a dropped call loses nothing.
- What it did: the first call never heard the confirmation. The round lapsed, 11:00 was released, and **the flight ended as `GaveUp(NoAnswer)`, with neither slot**, in four runs of four. The call returned `Ok`.

### For the owner to decide
Each of these was seen, and could hurt a user.
- **Two runs on one save file book a flight twice.** README.md's restart example was started for BA117, and again 20 ms later, with 300 ms rounds and 3 retries, against a coordinator that answers in 50 ms and skips old numbers. Both returned `Ok`, and it had BA117 at 10:00 and 10:05. README.md says that the old agent must have stopped, but nothing checks. Should `SaveFile` lock its file?
- **One message that the link can't carry stops every flight behind it.** With 1 s rounds, a link answered `Broken` when it came to an id that wasn't ASCII. That flight was first of 101, and all 101 gave up with `NoAnswer`. Should a link be able to refuse one message?
- **A steady, slow link gets little done when it's overloaded,** since a round's time runs while its message waits. At 100 messages a second, 5,000 flights need 100 s. After 100 s, 195 were confirmed and 4,805 had given up. The call failed with `Unsent`, and the coordinator still had 1,723 slots that no flight held. At 20 a second, about half of 1,000 gave up, with one retry or with three. Should the agent limit how many flights it starts at once?
- **A restored agent's policy can't be changed.** The restart example ignores its `policy` once there's a save. Given 5 retries after a first run with none, a new flight gave up at its first silence. It also skips a flight that gave up, so running it again sent nothing, and returned `Ok`.
- **A daily flight that keeps its id can't be booked ahead.** Tomorrow's fails with `AlreadyConfirmed` until today's is over and forgotten. If today's gave up, the request succeeds, but then today's history isn't handed over that night. One that was declined every day was never forgotten in 210 daily clears, and the save grew from 158 bytes to 10,639, despite rule 13.
- **In an outage, `SavingLink` writes the same save again and again.** With 10,000 confirmed flights and one request waiting, it stored 153 saves in 10 s, which is 337 MB.

### What else was tried, and held
- 600 kills by SIGKILL, at varied moments, of a process with two `negotiate` calls over `SavingLink` and two threads that request, move, cancel and store. Every save was restored, no flight had two slots, and after each 20 kills a last call left the coordinator's bookings equal to the agent's.
- 3,000 confirmations within half a millisecond of the deadline, on the real clock. None was taken late or refused early. A link that blocks the thread past the deadline confirms nothing.
- A call that's polled on a new thread each time, one that's dropped while the caller has the agent's lock, a link that panics, stacks of 32 to 256 KB, and 10,000 agents on one thread. The smallest stack is refused, and the agent is kept.
- Three threads that each request a flight and call `negotiate`, 300 times. All 900 were confirmed.
- A save that can't be written leaves the old one whole. A path that's empty, a folder or in a missing folder is an error. Times before 1970 are negotiated, saved and forgotten correctly.
