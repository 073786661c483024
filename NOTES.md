# Notes

## Open questions
- **Does a flight need a takeoff slot and a landing slot?** SPEC.md speaks of both, but gives a flight one preferred time and at most one slot. So here a flight is one movement at one airport, and a journey that needs both is two flights with two ids. Nothing ties their times together.
- **May a flight give up or move a confirmed slot?** SPEC.md doesn't say so. A confirmed slot is final.
- **Does the agent have to survive a restart?** SPEC.md doesn't ask for it, so nothing is saved. A new agent knows nothing of an old one's slots, and would refuse a confirmation for one.

## Rules that always hold
1. A flight never holds two confirmed slots, even when a late confirmation crosses a new request.
2. The agent never proposes or accepts a time outside the flight's window.
3. A confirmation for a slot that the agent never accepted is refused, and is never recorded as held.
4. A round whose deadline passes without an answer never leaves a slot marked as confirmed.
5. The agent gives back each slot that it accepted and didn't get, before it accepts another. It never gives back the slot that a flight holds.
6. Every negotiation ends, with a slot or a reason, whatever the coordinator does.
