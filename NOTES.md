# Notes

## Rules that must always hold
1. A point that an open permit covers never has zero locks, at any step, even in the middle of a handover.
2. Whoever is signed on to a permit has their own lock on every point that it covers, and it's open, at every step, even in the middle of a handover.
3. Nobody takes off a lock that carries someone else's tag.
4. A handover moves all of the outgoing worker's locks and permits to the replacement, or none of them.
5. No hasp holds more locks than it has holes.
6. Nobody goes off shift while a lock of theirs is still on.
7. An extension adds that one point to that one permit. It changes no lock, and signs nobody on or off.
8. A step that would break one of these rules changes nothing and is flagged. A step that's in order is never flagged.
9. A rehearsal only passes, with exit code 0, if it has at least one step and none failed. Unless `--tries` is below 3, that goes for every order of the steps that crews take in the same minute.
10. In a script that's rehearsed, no crew's time ever runs backward.
11. A warning never changes the exit code, or the rest of the report.

## Other rules
- Coming on shift is never refused. Any other step is refused if its worker isn't on shift, or else for the first of its reasons here that applies. README.md has those for an extension.
  - Locking: the worker already has a lock on the point, or its hasp is full.
  - Unlocking: the worker has no lock there, they're signed on to a permit that covers the point, or it's the last lock and an open permit covers the point.
  - Opening a permit: it's already open, or one of its points has no lock. Closing one: it isn't open, or anyone is signed on to it.
  - Signing on: the permit isn't open, the worker is already signed on to it, or one of its points has no lock of theirs. Signing off: they aren't signed on.
  - Going off shift: the worker still has a lock on.
  - Handing over, which is the outgoing worker's step: the replacement isn't on shift, is the same worker, or needs a hole in a hasp that's full. That's so even where other locks would keep the point locked. A replacement who already has a lock on a point adds no second one, and needs no hole there.
- A reason lists points in the permit's order for an opening or a sign-on, and otherwise as they're declared. It lists workers sorted, as "Still locked by" does.
- A failed lock, unlock or extension is shown in its point's history, and any other failure in the histories of the points that its reason lists. A sheet shows no refused handover or unlocking. Signing that works adds nothing to a point's history.
- Any worker on shift may open, close or sign on to any permit, whatever their crew. Anyone's lock on a point lets a permit open, be extended to it and stay open.
- At a change of shift the newcomers arrive, even one whose handover is then refused. The handovers are made next, one at a time as they're written, and one worker may replace several. Then the rest leave, in the order of the `shift` line before. Other crews may act between those steps.
- A worker belongs to one crew, and hands over only within it, which rule 9's search relies on.
- No worker can be called `shift`, `for` or `ends`. Names are compared character by character, so two that look alike, such as an accent typed in two ways, are different names. Any Unicode space separates words.
- A script with a mistake in it isn't rehearsed, and only its first mistake is reported. A `day` line above the first `crew` line is itself that mistake. That a script has no steps is only reported if it has no other mistake.
