# Notes

## Open questions
None.

## Rules that must always hold
1. A point that an active permit covers never has zero locks, at any step, even in the middle of a handover.
2. Nobody takes off a lock that carries someone else's tag.
3. A handover moves all of the outgoing worker's locks and permits to the replacement, or none of them.
4. No hasp holds more locks than it has holes.
5. Nobody goes off shift while a lock of theirs is still on.
6. A step that would break one of these rules changes nothing and is flagged. A step that's in order is never flagged.
7. A script only passes if no step fails in any order of the steps that crews take in the same minute, unless `--tries` is below 3.
8. Exit code 0 from a rehearsal means that at least one step was rehearsed and that none failed.
9. Whoever is signed on to a permit has their own lock on every point that it covers, and it's open, at every step, even in the middle of a handover.
10. An extension adds that one point to that one permit. It changes no lock, and signs nobody on or off.
11. In a script that's rehearsed, no crew's time ever runs backward.
12. A warning never changes the exit code, or the rest of the report.

## Other rules
- Coming on shift is never refused. Any other step is refused if its worker isn't on shift, or in these cases:
  - Locking: the hasp is full, or the worker already has a lock on it.
  - Unlocking: the worker has no lock there, they're signed on to a permit that covers the point, or it's the last lock and an open permit covers the point.
  - Opening a permit: it's already open, or one of its points has no lock. Closing one: it isn't open, or anyone is signed on to it, even the closer.
  - Signing on: the permit isn't open, the worker is already signed on to it, or one of its points has no lock of theirs. Signing off: they aren't signed on.
  - Extending a permit: it isn't open, it already covers the point, the point has no lock, or someone who is signed on to the permit has no lock of their own there.
  - Going off shift: the worker still has a lock on, as anyone who is signed on does.
  - Handing over: the replacement isn't on shift or is the same worker, or a hasp that needs the replacement's lock is full.
- Where several of those reasons apply, the first is given, and in a handover the outgoing worker's absence comes before the replacement's. A reason lists every point at fault, in the permit's order for an opening or a sign-on and otherwise as they're declared. If several permits stop an unlocking, it names the one that's declared first. A refused closing lists everyone who is signed on, sorted as in "Still locked by", and a refused extension lists those of them who lack a lock.
- An extension puts its point last in the permit's order, for the rest of the rehearsal, even if the permit is closed and opened again.
- A failed lock, unlock or extension is shown in its point's history. Any other failure is shown in the histories of the points that its reason lists.
- A permit's sheet shows every failed attempt to open, close, extend, sign on to or sign off it, and no other failure, so not a refused handover or unlocking. Signing that works adds nothing to a point's history.
- Anyone's lock on a point lets a permit open, be extended to it and stay open. It needn't belong to the worker who opens or extends it. Opening a permit signs nobody on, and an open permit may have nobody on it.
- Any worker on shift may open, close, extend or sign on to any permit, whatever their crew, and a closed permit can be opened again.
- At a change of shift the newcomers arrive and then the handovers are made, one at a time as they're written. Then the rest leave, in the order of the `shift` line before. Other crews may act between those steps.
- A handover on a full hasp is refused, even where other locks would keep the point locked, since the replacement's lock goes on first.
- A replacement who already has a lock on a point doesn't add a second, and needs no free hole there. One who is already on a permit doesn't sign on again. One worker may replace several.
- A worker whose handover or departure is refused stays on shift with their locks and permits, even past `shift ends`, until a `shift` line names them again. Their later steps aren't flagged for it, so the fault is reported once. The replacement comes on shift anyway.
- A failing script's report needn't list every step that could fail in some order. One is enough.
- A worker belongs to one crew, and hands over only within it, which rule 7's search relies on. No worker can be called `shift`, `for` or `ends`.
- Names are compared character by character, so two that look alike, such as an accent typed in two ways, are different names. Any Unicode space separates words.
- Locks that are still on, permits that are still open and workers who are still signed on when the script ends are listed, but aren't failures, since a script may cover only part of a shutdown.
- The warning about `--tries` doesn't depend on `--order`, so `--order 3 --tries 1` gets it too.
- A script with a mistake in it isn't rehearsed, and only its first mistake is reported. That it has no steps is only reported if it has no other mistake.
- A `day` line above the first `crew` line is itself the first mistake, so it's reported at its own line.
