# Reviews

## 2027-01-07, of commit 0414550
Two bugs, both outside the negotiation's rules. Everything was tried through the built crate, from a Rust caller that isn't committed. Unless it says otherwise, the policy is README.md's, and a flight prefers 10:00 in a window of 09:45 to 10:30.

### Bugs
**1. A save file that's reached through a symbolic link isn't updated, and a flight is booked twice.**
- Input: `data/agent.save` is the save of an agent that has AF1 confirmed at 10:00. `v1/agent.save` and `v2/agent.save` are both links to it, as when each release has its own folder and the data is shared. Run README.md's restart example for BA117 with the path in v1, let it finish, and then run it with the path in v2. The policy has 2 retries and 200 ms rounds. The coordinator has a slot every 5 minutes from 10:00, offers the nearest free one, and skips old message numbers.
- Right answer: the second run finds BA117 confirmed at 10:05, and sends nothing. Both paths name one file, a save was stored before each send, and rule 10 says that no flight has two slots through restarts. Refusing the link would be safe too.
- What it did: every `store` succeeded, but `v1/agent.save` became a plain file, and `data/agent.save` kept the old save. The second run restored that, and confirmed BA117 at 10:10. **The coordinator ended with BA117 at both 10:05 and 10:10**, and neither run gave an error. The same happens if the links' target doesn't exist yet: both runs start a new agent, and BA117 gets 10:00 and 10:05.

**2. A reply that the link has handed over is lost if a send fails with `Err` at the same moment.**
- Input: with no retries and 2 s rounds, A is confirmed at 10:00, and is moved to 11:00 in a window of 10:50 to 11:30. It's offered 11:00, and sends release 4 and confirm 5. B is then requested, and the `send` of its request is pending. Before `negotiate` is next polled, A's confirmation arrives and that send fails. So in one poll `receive` returns the confirmation, and `send` returns `Err`. Call `negotiate` again at once, over the same link, which now works.
- Right answer: A is confirmed at 11:00, since its confirmation came 0.1 s into the round. README.md says that if the call fails "the agent keeps everything", and it called it proved that `negotiate` "passes the agent each reply that it receives".
- What it did: the confirmation was taken from the link, and isn't in A's history. The round lapsed, 11:00 was released, and **A ended as `GaveUp(NoAnswer)`, with neither slot**. It's also seen with no staging: 1,000 flights, a coordinator that agrees at once, and a `send` that yields once each time and fails on its third call. `receive` returned 1,001 replies, and the agent heard 1,000. No reply was lost when the call was dropped or ended normally, or when a send failed without first being pending, as it does if `SavingLink` can't store.

### For the owner to decide
Each of these was seen, and could hurt a user. Most are named in README.md or NOTES.md.
- **A daily flight whose window crosses midnight misses its next slot.** With a slot at 23:50 and a window to 00:20, it isn't forgotten at midnight, so requesting the next day's fails with `AlreadyConfirmed`. README.md's restart example skips it instead, returns `Ok`, and leaves it `Confirmed` in yesterday's slot. It does the same to any daily flight after a crash between `forget_before` and the next save. Should the example compare the times, and not just the id?
- **Flights that want the same time give up while slots are free.** Of 10 such flights, with all 46 minutes of the window free, 2 got a slot. Should losing that race use a retry?
- **A move can lose the slot on a perfect link.** Two confirmed flights were moved to a window with one free slot. Both released their own, and one ended with none.
- **A link that limits the size of a send is very slow.** With one that answers `Broken` to more than one message, and is otherwise instant, 1,000 flights took 60 s, and 419 gave up with `NoAnswer`. With a limit of 100, 10,000 flights took 14 s, and 36,414 of 50,000 gave up. Should a caller be able to state the limit, or be told to split a large send itself?
- **The caller's own work can make a prompt reply late.** README.md's `clear_out` keeps the lock while it archives. When that outlasted a round, a moving flight with no retries lost both slots, though its confirmation had arrived in time. With `SavingLink` and a coordinator that agrees at once, 100,000 flights took 41 s on an idle machine, and on a busy one all of them gave up.
- **A wrong time or an old save books a flight twice, with no warning.** Both were seen: forgetting at a time that's still to come and requesting the id again, and restoring a save from before the last send.
- **A decline ends the search.** A flight whose 10:00 was declined gave up, though 09:45 to 09:50 were free.
- **`SaveFile` doesn't keep the file's permissions.** A save that was 0600 was 0644 after one `store`.

NOTES.md's open question, on a slot that's kept after its window, works as it's written there, and is the safer choice.

### What else was tried, and held
- 20,000 random runs of 150 requests, moves, cancels, calls to forget, restarts, partial sends, and repeated or reordered replies, against a coordinator that books. No flight had two slots, a held slot was always booked, and forgetting handed over whole histories and left the others alone.
- 100,000 windows built around one known free slot, with both kinds of coordinator and ties going against the agent. The slot was always found.
- 600 random saves made by the two earlier builds. All were restored with the same states and histories. Every cut and every flipped bit of one save was refused, as were zeros and a save written twice.
- Ids that are empty, hold NUL, look alike or have 1 MB, windows of 36,000 years, and the largest and smallest time limits. A time that's out of range is refused, and the agent still works.
- Memory, over 1,000 days of 1,000 new ids, with new threads each day or one `negotiate` that never returns, and over 200,000 dropped and 50,000 failed calls. It stayed under 8 MB. A million flights were negotiated, saved, restored and forgotten in 44 s.
