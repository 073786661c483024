# Notes

## Rules that always hold
They hold through any moves, cancels, forgetting and restarts from safe saves.

1. No flight has two slots, in the agent or at the coordinator, even when a late confirmation crosses a new request. That covers runs that share a save file, whether they overlap or reach it by different symbolic links. While one has it open, another fails at once, and sends and stores nothing.
2. The agent never proposes or accepts a time outside the window that the flight has then. A held slot is inside the window in which it was accepted.
3. A flight gains a slot only by a confirmation, in time, of the slot that the agent accepted. One for a slot that it never accepted is refused, and a deadline that passes confirms nothing new.
4. A flight loses a slot only when it's cancelled, when its move accepts a different slot that was offered inside the new window, or when it's forgotten at a time after that slot. So a slot that's held in a save is still held after the restore.
5. The agent releases each slot that a flight gives up, or accepted and didn't get, before it confirms another. It never releases a slot that the flight goes on holding. A forgotten flight's slot is past, so it needs no release, and the coordinator no longer counts it.
6. Every negotiation and every move ends, with a slot or a reason, whatever the coordinator does. The first try and each retry have at most a request, the policy's counter-offers and a confirm.
7. Given whole-minute times and two counter-offers, a flight that holds no slot inside its window is offered one if one stays free there, and the coordinator answers in time and always offers the nearest free slot, or always the next at or after the time asked.
8. Messages go out in the order of their numbers, and a release is kept until it is sent. No backlog jams a link that can carry one message within the send timeout.
9. A reply that the link hands over is always heard, however the call ends, unless its time is over 18,000 years away. Dropping one call never stops another from hearing.
10. A flight's history only grows, and has every offer and counter-offer, each cancel, each move with its new times, and each move that ends with the slot kept. It leaves the agent only by being handed to the caller, whole, when the flight is forgotten.
11. Forgetting leaves every other flight as it was, with its state, history, open round and place in the list. An agent that's cleared each day doesn't grow, in memory or in its saves, apart from the releases that it still owes and any id that's always requested again before it can be forgotten.

## Other rules
**Bargaining**
- A window includes both of its ends. The coordinator is told the preferred time, and not the window.
- An offer inside the window is accepted at once if it's within the tolerance, or is the time that the agent asked for.
- Any other offer inside the window is countered halfway to the preferred time, in whole minutes from that time. When an offer is no better than an earlier one, or the counter-offers run out, or one is declined, the agent accepts the best offer since its last request.
- Until an offer is inside the window, the first counter-offer after each request is the window's middle, unless that's the preferred time. The middle is the start plus half the length, that half being rounded down to whole minutes.
- Each other such counter-offer is the end that's farther from the last offer, or the other end if the agent has just asked for that one. If the counter-offers run out before an offer is inside, the flight gives up, with no retry.
- A decline that leaves no offer to fall back on ends the search, even if an earlier slot in the window is free. A declined confirm uses one of the policy's retries, as silence does.
- An offer for another airport or movement is ignored, and so is any offer or decline that doesn't answer the open round. An offer doesn't answer a confirm.

**Time**
- A reply that's heard exactly at the deadline is late.
- A retry starts at once, and forgets the earlier offers.
- A passed deadline, a new flight, a move or a cancel is noticed within about 10 ms while `negotiate` runs. So is a reply for which the link doesn't wake the call. Between calls, deadlines still pass, but a state doesn't show that until the next call.

**Messages**
- A confirm that lapses or is declined is followed by a release, without waiting for a late confirmation.
- A repeated confirmation of the slot that a flight holds is ignored, even while it's moving. So is an old round's confirmation of a slot that the agent has since accepted again.
- A confirmation for an unknown flight is released, and its other replies are dropped.
- A request, counter-offer or confirm isn't given to the link once its round has ended or its deadline has passed, even if its flight's state doesn't show that yet.
- A send has all the messages that are waiting. After one fails, the next has one message, and each after that has twice as many, until the link has caught up.
- The time that the agent spends in ticks doesn't count toward a send's timeout. So with a million flights, a send that hangs lasts several times as long.
- Once every flight is settled, `negotiate` tries the last releases for two send timeouts and 50 ms. If no send has succeeded in that time, and none with just one message has failed, it goes on until one has.
- The call keeps its thread for as long as the link has another reply ready.
- Replies are read only while `negotiate` runs, and it returns once every flight is settled. So a confirmation that comes after that, and that nobody asked for, isn't released until the next call.

**Flights**
- A flight is one movement at one airport. A journey that needs a takeoff and a landing is two flights with two ids, and nothing ties their times together. Ids are compared exactly, so case and spaces count.
- A flight that gave up or was cancelled can be requested again, with any window or airport. It gets all its retries back, and its history goes on. Requesting one that's confirmed fails with `AlreadyConfirmed`, and one that's under way or moving with `AlreadyNegotiating`. Neither changes anything.
- A history keeps ignored replies too. Each tick looks at every flight that isn't forgotten, which takes about 1 ms for 200,000.
- An agent outlives a thread that panics while it has `SharedAgent`'s lock.

**Cancels**
- A cancel ends the open round at once, and records no lapse even if that round's deadline has passed. A message that the link already has isn't called back, but any release follows it.
- A cancelled flight refuses and releases any confirmation, and ignores other replies.
- Cancelling a flight that's already cancelled or has given up succeeds, and isn't recorded. Cancelling an unknown one fails with `UnknownFlight`.

**Moves**
- From the next tick, a moving flight bargains as a new request does, inside the new window, with all its retries. Its airport and movement stay the same.
- A held slot that's inside the new window counts, in every try, as an offer already made. So only a strictly nearer offer can replace it, and a first offer that isn't nearer ends the move. If it's also within the tolerance, the move ends in the call itself, with no message.
- When a move accepts another slot, the agent releases the old one and then confirms the new one. From then on it's an ordinary negotiation in the new window, with the retries that are left, and the old slot counts for nothing.
- If, before that, the agent would give up or would accept the held slot, the flight keeps that slot. No confirm or release is made, and the history says `Kept`, and not that it gave up.
- A move fails with the first of `UnknownFlight`, `BadWindow` and `NotConfirmed` that applies.

**Forgetting**
- The window that counts is that of the flight's last request or move. The forgotten flights are returned in the order of `flight_ids`, and no message is made. The call fails only for a time that's over 18,000 years away.
- A forgotten flight is as if it had never been requested. Requesting its id starts a new flight, with an empty history, at the end of the list. Message numbers go on.
- Forgetting reads no clock and notices no deadline. So a flight whose last round has run out stays until a tick or a reply has made it give up.
- The time isn't remembered. A flight can still be requested for an earlier one, and a flight that settles later waits for the next call.
- A release that a forgotten flight still owed is sent, even if its slot is past. Its other unsent messages are dropped, since their rounds are over.
- A late reply to a forgotten flight is one for an unknown flight, so a confirmation is released. If the id has been requested again, it's a stray reply in the new flight's history.

**Saves**
- Symbolic links are followed once, in `SaveFile::new`, so a run keeps its save if one is pointed elsewhere. They stay links, and their file needn't exist yet. The draft and the lock file go beside the real file.
- `SaveFile::new` fails if the save's folder is missing, or its lock file can't be opened for writing or locked.
- A round that was open in a save still shows as open after the restore, until a tick or a reply for that flight makes it lapse. Its message isn't sent. With no retry left, the flight then gives up, or keeps its slot if it's moving.
- A save has a CRC-32, which guards against accidents and not against forgery. It's refused if it's empty, cut short or followed by anything, or if its checksum is right but a flight in it has a confirmation that it neither holds nor released, a slot outside the window in which it was accepted, or more retries than the policy allows.
- A build from before moves and cancels can't restore today's saves. One from before `forget_before` may refuse a save if flights were forgotten while messages were unsent.
