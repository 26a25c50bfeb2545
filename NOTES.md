# Notes

## Open questions
- **Can a worker hand over on a full hasp?** Here they can't. The replacement's lock has to go on before the worker's comes off, so it needs a free hole, even where other locks would keep the point locked meanwhile.
- **Whose lock does a permit need?** Here anyone's will do, since the spec only asks that each point is locked. Some plants want a lock from each person who works under the permit.

## Rules that must always hold
1. A point that an active permit covers never has zero locks, at any step, even in the middle of a handover.
2. Nobody takes off a lock that carries someone else's tag.
3. A handover moves all of the outgoing worker's locks to the replacement, or none of them.
4. No hasp holds more locks than it has holes.
5. Nobody goes off shift while a lock of theirs is still on.
6. A step that would break one of these rules changes nothing and is flagged. A step that's in order is never flagged.
