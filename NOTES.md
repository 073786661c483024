# Notes

## Open questions
- **Should a decline end the search for a slot?** A coordinator that offers the next slot at or after the time asked may decline when it has none that late. The flight then gives up, though an earlier slot in its window may be free. The ticket on free slots leaves declines as they were. The alternative is to answer such a decline by asking for the window's start.

## Rules that always hold
1. A flight never holds two confirmed slots, even when a late confirmation crosses a new request.
2. The agent never proposes or accepts a time outside the flight's window.
3. A confirmation for a slot that the agent never accepted is refused, and is never recorded as held.
4. A round whose deadline passes without an answer never leaves a slot marked as confirmed.
5. The agent gives back each slot that it accepted and didn't get, before it accepts another. It never gives back the slot that a flight holds.
6. Every negotiation ends, with a slot or a reason, whatever the coordinator does. The first try and each retry have at most a request, the policy's counter-offers and a confirm.
7. Messages go out in the order of their numbers, and a release is kept until it is sent. No backlog jams a link that can carry one message within the send timeout.
8. A flight's history only grows, and has every offer and counter-offer.
9. Given whole-minute times and two counter-offers, a flight is offered a slot inside its window if one stays free there, and the coordinator answers in time and always offers the nearest free slot, or always the next at or after the time asked.
10. Across any number of restarts from safe saves, no flight has two slots, in the agent or at the coordinator, and a slot that's confirmed in the save is kept. A restored agent keeps every rule that a new one does.

## Other rules
**Bargaining**
- A window includes both of its ends. The coordinator is told the preferred time, and not the window.
- An offer inside the window is accepted at once if it's within the tolerance, or is the time that the agent asked for.
- Any other offer inside the window is countered halfway to the preferred time, in whole minutes from that time. When an offer is no better than an earlier one, or the counter-offers run out, or one is declined, the agent accepts the best offer since its last request.
- Until an offer is inside the window, the first counter-offer after each request is the window's middle, unless that's the preferred time. The middle is the start plus half the length, that half being rounded down to whole minutes.
- Each other such counter-offer is the end that's farther from the last offer, or the other end if the agent has just asked for that one. If the counter-offers run out before an offer is inside, the flight gives up, with no retry.
- A decline that leaves no offer to fall back on ends the negotiation. A declined confirm uses one of the policy's retries, as silence does.
- An offer for another airport or movement is ignored, and so is any offer or decline that doesn't answer the open round. An offer doesn't answer a confirm.

**Time**
- A round's time runs from when its message is made, even if the link is down. A reply that's heard exactly at the deadline is late.
- A retry starts at once, and forgets the earlier offers.
- A passed deadline or a new flight is noticed within about 10 ms while `negotiate` runs. When it isn't running, deadlines still pass, but a state doesn't show that until the next call. A flight that's requested just as a call ends stays queued for the next.
- Times are cut to whole microseconds before the agent sees them. So a window that starts 500 ns past a minute can get a slot on that minute.

**Messages**
- A confirm that lapses or is declined is followed by a release, without waiting for a late confirmation.
- A repeated confirmation of the slot that a flight holds is ignored. So is an old round's confirmation of a slot that the agent has since accepted again.
- A confirmation for an unknown flight is released, and its other replies are dropped.
- A request, counter-offer or confirm isn't given to the link once its round has ended or its deadline has passed, even if its flight's state doesn't show that yet.
- A send has all the messages that are waiting. After one fails, the next has one message, and each after that has twice as many, until the link has caught up.
- Once every flight is settled, `negotiate` tries the last releases for two send timeouts and 50 ms.
- Replies are read only while `negotiate` runs, and it returns once every flight is settled. So a confirmation that comes after that, and that nobody asked for, isn't released until the next call.

**Flights**
- A flight is one movement at one airport. A journey that needs a takeoff and a landing is two flights with two ids, and nothing ties their times together.
- A confirmed slot is final. It can't be moved or given up.
- A flight that gave up can be requested again, with any window or airport. It gets all its retries back, and its history goes on.
- An agent keeps every flight and its whole history, including ignored replies. So a confirmed flight's id can't be used again, a daily flight needs the date in its id, and each tick looks at every flight, which takes about 1 ms for 200,000.
- An agent outlives a thread that panics while it has `SharedAgent`'s lock.

**Saves**
- A round that was open in a save still shows as open after the restore, until a tick or a reply for that flight makes it lapse. With no retry left, the flight then gives up.
- A save is refused if anything follows its end, or if its checksum is right but a flight in it has two confirmations, a slot outside its window or more retries than the policy allows.
