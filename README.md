# lockout

lockout lets a safety officer rehearse a lockout procedure before a maintenance shutdown. You write a script of who does what and when. lockout runs all of its crews at once on a simulated clock, and reports each step that would have failed.

A script is about these things:
- An isolation **point** is a place where a machine's energy is cut off, such as a breaker or a valve.
- A point's **hasp** is the clamp that holds it off. Each hole in the hasp takes one worker's personal lock, and only that worker may take the lock off.
- A **permit** allows a job to go ahead, and covers the points that make the job safe. While it's open, each of those points has to have a lock on it. Workers **sign on** to a permit while they do the job.
- A **crew** is a team that works in shifts. At a change of shift, a worker can **hand over** to a replacement, whose locks go on before the worker's come off.

## Rehearsing a script
Build the program with `stet release -o out/lockout`. Then save this script as overhaul.txt. The riggers work under the fitters' locks, through a change of shift.

```
point breaker holes 3
point valve holes 2
permit pump covers breaker valve

crew fitters
  06:00 shift ann, bo
  06:10 ann locks breaker
  06:15 bo locks valve
  18:00 shift cy for ann, di for bo
  23:00 cy unlocks breaker  # Too soon.

crew riggers
  07:00 shift ed
  07:05 ed opens pump
  day 2
  01:00 ed closes pump
```

Run `out/lockout overhaul.txt`. It prints each point's lock history, and then the steps that would have failed:

```
breaker (3 holes)
  day 1 06:10  1 lock   ann locks
  day 1 07:05  1 lock   permit pump opens
  day 1 18:00  2 locks  cy locks, taking over from ann
  day 1 18:00  1 lock   ann unlocks, handing over to cy
  day 1 23:00  FAILED   cy can't unlock breaker (line 10)
  day 2 01:00  1 lock   permit pump closes
  Still locked by cy.

valve (2 holes)
  day 1 06:15  1 lock   bo locks
  day 1 07:05  1 lock   permit pump opens
  day 1 18:00  2 locks  di locks, taking over from bo
  day 1 18:00  1 lock   bo unlocks, handing over to di
  day 2 01:00  1 lock   permit pump closes
  Still locked by di.

1 of 12 steps would have failed:
  line 10, day 1 23:00, crew fitters: cy can't unlock breaker: it's the last lock, and permit pump is open
```

A step that fails changes nothing, and its crew carries on. So mend the first failure first, since later ones may follow from it.

Locks that are still on and permits that are still open at the end are listed. They aren't failures, since a script may cover only part of a shutdown.

## Options and exit codes
The command is `lockout [--order N] [--tries N] [SCRIPT]`. With no file name, it reads the script from standard input.

When crews act in the same minute, their steps could come in several orders, so lockout rehearses the script in 20 of them and prints the history of the first. The two options change that, and "Crews that act in the same minute" below says what the orders are.
- `--order N` prints the history for order N, in place of order 1.
- `--tries N` tries orders 1 to N. More tries may list more of a failing script's faults at once. With fewer than 3, a script that can fail may pass, and the report warns of that.

The exit code is 0 if no step failed, 1 if one did, 2 if the script or an option is wrong, and 3 if the report couldn't be written.

A script with no steps, such as an empty file, is wrong: it gets no report, and exit code 2. Steps are what the report counts. Blank lines, comments, and `point`, `permit`, `crew` and `day` lines give none, and nor does `shift ends` in a crew that has nobody on shift. One step in any crew is enough, even if it's only a worker coming on shift.

A script that was cut off after some of its steps can't be told from one that covers part of a shutdown, so it's still rehearsed, and may pass.

## Scripts
| Line | Meaning |
|-|-|
| `point NAME holes N` | This declares a point whose hasp takes N locks. |
| `permit NAME covers POINT...` | This declares a permit, which starts closed. |
| `crew NAME` | The steps below are this crew's, in order of time. One crew spans all of its shifts. |
| `day N` | The crew's next steps are on this day. Each crew starts on day 1. |
| `HH:MM shift ann, cy for bo` | Names everyone on the crew's new shift. Here ann comes on or stays on, and bo hands over to cy. Anyone else goes off shift, except a worker who was kept back (see below). |
| `HH:MM shift ends` | The whole crew goes off shift, except a worker who was kept back. |
| `HH:MM ann locks POINT...` or `unlocks` | ann applies or removes her own lock, at each point in turn. |
| `HH:MM ann opens PERMIT...` or `closes` | Work under each permit begins or ends. |
| `HH:MM ann extends PERMIT to POINT...` | The open permit gains each point in turn. |
| `HH:MM ann signs on PERMIT...` or `signs off` | ann starts or stops working under each permit in turn. |

A timed line, which is one that starts with `HH:MM`, can't be earlier by day and time than its crew's previous one, even if either gives no step. Equal times are fine.

A `day` line goes below its `crew` line. So a `crew` line is a mistake if a `day` line comes before it with no timed line between them. Two `day` lines in a row, or one at the script's end, are fine.

A worker whose handover or departure was refused is kept back. They stay on shift until a `shift` line names them again, so that the fault is reported once. That line can hand them over, or put them on the new shift, which they then leave like anyone else.

A name is one word, with no commas and no `#` at its start, and its case matters. It has to be declared, or be in a `shift` line, before it's used. A script is UTF-8, and its lines end in LF or CR LF.

A line whose first word starts with `#` is a comment. After other words, only a `#` that's a word by itself begins one, and any other word before it that starts with `#` is a mistake. So `pump#2` is a name, and `valve #2` is refused. But `valve # 2` can't be told from a comment, so the rest of that line is dropped.

## Signing on and off
Signing on says who has their hands in the machine. A worker can only sign on to a permit that's open, and needs their own lock on each of its points. Until they sign off, they can't take those locks off or go off shift, and neither they nor anyone else can close the permit. Workers of any crews may share a permit, and one worker may be on several. Opening a permit signs nobody on, and an open permit may have nobody on it.

A handover carries the outgoing worker's permits too, in the same step. The replacement's locks go on, the replacement signs on wherever they aren't on already, the outgoing worker signs off, and then their locks come off. If it's refused, the outgoing worker is still signed on.

```
point breaker holes 3
permit seal covers breaker

crew operations
  05:30 shift olga
  05:40 olga locks breaker
  06:30 olga opens seal
  19:00 olga closes seal  # cy is still at work.

crew fitters
  06:00 shift ann
  06:10 ann locks breaker
  06:35 ann signs on seal
  18:00 shift cy for ann
```

Each permit that a `signs` line names gets a sheet, after the points' histories. It counts the workers who are signed on after each row. This script's report ends:

```
permit seal
  day 1 06:30  0 workers  olga opens
  day 1 06:35  1 worker   ann signs on
  day 1 18:00  2 workers  cy signs on, taking over from ann
  day 1 18:00  1 worker   ann signs off, handing over to cy
  day 1 19:00  FAILED     olga can't close seal (line 8)
  Still in use by cy.

Permits still open: seal

1 of 9 steps would have failed:
  line 8, day 1 19:00, crew operations: olga can't close seal: it's still in use by cy
```

A sheet shows every failed attempt to open, close, extend, sign on to or sign off its permit. A sign-on that fails for missing locks is also shown in those points' histories. Anyone who is still signed on when the script ends is listed, which isn't a failure.

## Extending a permit
When a job grows, any worker on shift can write one more point on its open permit, whatever their crew:

```
  08:50 ann locks drain
  09:00 ann extends seal to drain
```

From that step on, the permit covers the point as if its `permit` line had listed it last, even if it's closed and opened again. Extending changes no lock, and signs nobody on or off. So lock the point first: it needs at least one lock, and everyone who is signed on to the permit needs their own there.

The point's history gets the row `permit seal is extended to it`. If the permit has a sheet, that gets `ann extends it to drain`, but extending doesn't give it one. A refused extension is shown in the same places, and the list of failures gives the first of these reasons that applies:
1. `ann isn't on shift`
2. `it isn't open`
3. `it already covers drain`
4. `there's no lock on drain`
5. `bo is signed on and has no lock on drain`, which names everyone who lacks one

## Crews that act in the same minute
A procedure may work only if one crew happens to go first. So when crews share a minute, the script is rehearsed in 20 orders, and a step that fails in any of them is flagged, with that order's number. Order 1 takes the crews as they're listed, order 2 takes them in reverse, and the rest shuffle their steps together, with every order equally likely. The same script and options always give the same report.

Order 3 isn't left to chance. If order 1 works, lockout works out whether any order at all makes a step fail, and steers order 3 into that failure. So a script only passes if it works in every order. A script that fails may have more faults than are listed, so mend those and rehearse it again.

Crews can sign on to and off an open permit in the same minute. But if one crew opens or closes a permit in the minute when another signs on or off it or extends it, some order fails. So does extending a permit in a minute when another crew has someone on it, even for a moment, who has no lock on the new point.

## Warnings
A script that passes may get warnings, which come last in its report, after a blank line. They don't change the exit code or the rest of the report, and a script that fails gets none.

A script may cover only part of a shutdown, so a crew that just stops isn't a failure. But it gets a warning if its last timed line is more than 12 hours before the script's latest, and any of its workers has a lock on at the end. Timed lines that give no step count too.

```
Warning: crew fitters stops at day 1 06:10, with locks left on by ann, bo. Is a handover missing?
```

lockout doesn't know how long a shift is, so it misses a handover that's forgotten between a crew's lines, or near the script's end.

If `--tries` is below 3 and crews act in the same minute, this comes after any crews' warnings, whatever `--order` is:

```
Warning: with fewer than 3 tries, a script that can fail may pass.
```

## What's proved, and what's tested
You can rely on a rehearsal never carrying out a step that breaks the lock rules. It's proved that in lockout's record of the plant, a point under an open permit always has a lock, even in mid-handover, and that no hasp holds more locks than it has holes. It's also proved that nobody takes off another worker's lock, and that a handover moves all of a worker's locks or none. A step that would break one of those rules is refused, and changes nothing.

It isn't proved that a procedure which passes is sound. That lockout reads a script correctly, finds a failure in any order that has one, and reports what happened is only tested, on written examples and on scripts that are drawn at random. The rest of this section gives the details.

### What's proved
A proof covers every input, where a test covers only those that it tries. Most of the proofs are about the site, which is that record of the points, the locks, the permits and who is on shift. They hold even for a script that fails.

These hold before and after every step, and between a handover's stages:
- A point that an open permit covers has at least one lock.
- Whoever is signed on to a permit has their own lock on every point that it covers, and the permit is open.
- No hasp holds more locks than it has holes.
- Every lock belongs to a worker who is on shift.

These hold of each step on the site:
- Locking and unlocking put on or take off that worker's lock, and no other.
- Signing on or off adds or removes that worker on that permit, and nobody else.
- An extension adds that one point to the end of that one permit, and changes no other permit. No step takes a point off a permit.
- A handover moves all of the outgoing worker's locks and permits to the replacement and touches nobody else's, or else changes nothing. The replacement's locks are all on before any come off, and the replacement is on all of the permits before the outgoing worker signs off any.
- A refused step changes nothing, and each kind of step is refused in just the cases that NOTES.md lists, or for an extension, those under "Extending a permit".
- A refusal gives the first of those reasons that applies. Where it lists points or workers, they're all of those at fault and no others. If several permits stop an unlocking for that reason, it names the one that's declared first.
- Only locking, unlocking and handing over change the locks. Only opening or closing a permit changes whether it's open, and only extending changes what it covers. Only signing and handing over change who is signed on. A worker comes on or goes off shift only by their own arrival, departure or handover.
- A site starts empty, a new point has no locks, and a new permit is closed, with nobody on it. Declaring a point or a permit leaves the locks, the other permits and the shift alone.

These hold of the desk, which is the code that takes the crews' steps to the site:
- Nothing else changes the site during a rehearsal.
- It takes each step that it's given just once, with the same workers, point and permit, and refuses it if and only if the site does.

This holds of reading the script:
- The times that are recorded for a crew's lines never run backward, and nor do those of its steps. That each timed line is recorded, with the day and time that it says, is only tested.

These hold of the exit code and the warnings:
- A rehearsal only gets exit code 0 if it recorded at least one step, none of its steps is recorded as refused, and the search of other orders reported no failure.
- It only gets exit code 1 if a step is recorded as refused or that search reported a failure, so never for a warning.
- With exit code 0, the report is printed whole before any warnings. With exit code 1, just the report is printed.

### What's only tested
The proofs don't cover the rest of reading the script, giving its steps to the desk in order of time, the search of other orders, or how the site's answers get into the report. Nor do they rule out a crash, as from an undeclared point or permit, or a permit that covers no point. Such a script is refused when it's read, which is only tested.

The tests check these things:
- Crews who act at once get the answers and counts of locks and workers of some sequential order of their steps, and never see a handover half done.
- The command's whole output matches that of a plain model (src/model.tests), on scripts of up to three crews and three points. They're drawn at random, with and without signing and extending, and some are cut off after each line in turn. That checks reading the script, giving each of its steps to the desk in order of time, the histories and sheets, putting a refusal into words, which warnings are given, that a sound script passes, and the other exit codes.
- In generated scripts, the right line is refused for its time, for a `#`, or for a `day` line above it.
- On drawn scripts with up to five steps in shared minutes, 700 tries reach every order, and flag just the steps that fail in one. Each order that a report names is the first to give that failure under `--order`.
- A script only passes if it works in every order. For that, drawn scripts of up to three crews, with busy minutes, are compared with a model that follows all of their orders.

### Size and speed
Speed is only tested too. Two weeks of 200 crews and 2,000 points, which is 62,800 steps, take under 3 seconds for all 20 orders. Scripts with 150,000 points, permits or workers, or 50,000 crews, take a few seconds for 3 orders, with or without signing and extending.

Two kinds of script are known to be slow:
- Unlocking a point over and over slows down if thousands of open permits cover it, and either it's the last lock or the worker is on thousands of other permits.
- Opening or signing on to a permit of thousands of points over and over is slow, even if the attempts are refused.
