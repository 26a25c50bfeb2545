# Reviews

## 2027-01-07, at 7b71e01

### Bug: after a `shift` line that changes nobody, a crew's time can run backward, and a faulty procedure passes
Here ann stays on for the night and signs off the next morning, but the `day 2` line above that was forgotten:

```
point breaker holes 3
permit seal covers breaker
crew fitters
  06:00 shift ann
  06:10 ann locks breaker
  06:20 ann opens seal
  06:30 ann signs on seal
  18:00 shift ann
  07:00 ann signs off seal
crew operations
  05:30 shift olga
  19:00 olga closes seal
```

**The right answer** is exit code 2 and no report, since line 9's 07:00 comes after line 8's 18:00. README.md has a crew's lines in order of time, and NOTES.md says that a script with a mistake isn't rehearsed. With `18:00 shift ann, bo` as line 8, the program does refuse line 9, and asks whether a `day` line is missing.

**The program** takes the sign-off as day 1 07:00, eleven hours before the line above it, prints `No step failed, out of 7.` and exits with 0. That hides a real fault. With `day 2` put in, it exits with 1: `olga can't close seal: it's still in use by ann`.

Days can run backward in the same way. In one crew, `06:00 shift ann`, `day 3`, `06:00 shift ann`, `day 2`, `07:00 ann locks breaker` passes. So does `18:00 shift ends` with nobody on shift, followed by `06:00 shift ann`.

### For the owner to decide
README.md or NOTES.md gives each of these, so they aren't bugs. But each can pass a procedure that its writer would want flagged.
- **A name written as `valve #2` drops the rest of its line.** `permit seal covers valve #2 breaker` covers only `valve`, if a point has that name. The permit then opens with the breaker never locked, and the exit code is 0.
- **A script that's cut off passes.** README.md's first example fails, but its first 11 lines get exit code 0.
- **`--tries 1` or `2` can pass a script that fails.** Two crews that each lock and unlock a one-hole hasp at 07:00 get exit code 0 with `--tries 2`, and 1 with `--tries 3`. The report gives the number of orders, but no warning.
- **Names that look alike are different workers.** `josé`, typed in two ways, can be in two crews and have two locks on one hasp. The report says `Still locked by josé, josé.`

### What else I tried, and found no bug in
- 100,000 random scripts of two to four crews, about 46,000 of them with extensions, against a separate model that follows every order. The exit code with `--tries 3`, order 1's reasons and the locks left on always agreed. Of those, 1,641 failed in neither order 1 nor order 2, and order 3 caught them all.
- Names that are also verbs, Persian and Chinese names, invisible characters, broken `extends` and `shift` lines, a worker who was kept back, and the largest day, holes and order.
- A byte order mark, CR LF, bare CR, NUL bytes, Latin-1, the same script twice, and a report fed back in. A folder, a link, a pipe, a missing file, a full disk, and closed input and output.
- Size, on a release build with 20 orders: the two-week shutdown took 1.9 s, 500 signed-on workers with 500 extensions 7 s, and 200,000 crews 29 s.
- Refusing a last lock over and over slows down when very many open permits cover the point. With `--tries 3`, 5,000 of each took 0.1 s, and 150,000 took 24 s. No plant has such a script, but README.md said that unlocking had just one slow case.

## 2027-01-07, at 471b4c8
This review looked where the one above didn't, and **found no new bug**. The code is the same, and the bug above is still there.

### For the owner to decide
README.md or NOTES.md gives each of these, so they aren't bugs. But each can pass a procedure that its writer would want flagged.
- **A `day` line just above a `crew` line is ignored, with no warning.** Each crew starts on day 1, so this gets exit code 0, with ed at work on day 1. Swap lines 9 and 10, and it gets 1: `ed can't sign on to seal: it isn't open`.

  ```
  point breaker holes 3
  permit seal covers breaker
  crew fitters
    06:00 shift ann
    06:10 ann locks breaker
    06:20 ann opens seal
    18:00 ann closes seal
    18:10 ann unlocks breaker
  day 2
  crew riggers
    07:00 shift ed
    07:10 ed locks breaker
    07:20 ed signs on seal
    09:00 ed signs off seal
  ```
- **A crew whose lines stop early stays on shift while the others go on, so a forgotten handover passes.** If the fitters' last line is `06:10 ann locks breaker` on day 1, the riggers can open a permit under her lock alone on day 9. The report says `Still locked by ann.`, and the exit code is 0. With `18:00 shift ends` for the fitters, it's 1.

### What I tried
On a release build:
- 10,000 large random scripts, of up to 9 crews, 40 workers to a crew, 30 points and 20 permits. For orders 1 and 2, every history, sheet and line of the list of failures matched a separate model's. They had shifts in which one worker replaces several, workers who were kept back, and lines with many points or permits.
- 30,000 small scripts of three to six crews, against a model that follows every order. The exit code always agreed, and `--order 3` showed a failure whenever any order has one. In both sets, I followed up to three of each report's `see --order N` lines, and each led to the same failure.
- Whether the shuffles are even. In 60,000 orders of a minute that has 30 possible ones, each came up between 1,945 and 2,065 times.
- Whether a report repeats. The two-week shutdown gave the same bytes on one core as on four, and in 12 runs at once. Memory didn't grow with `--tries`, up to 300,000 on a small script.
- A writer or reader that stalls for over two minutes, a named pipe that's opened late, non-blocking pipes, a terminal that hangs up, and a limit on file size. Ctrl-C and other signals while it reads, rehearses and writes. No interrupted run got exit code 0.
- Odd file names, such as `help` and one that isn't UTF-8, two files at once, repeated and broken options, and badly written times.
- Size, with 20 orders: 2,000 locks handed over twice a day for 60 days, 200 crews that fight over one hole, and 100 MB of comments each took about a second or less. Each sign-on or opening, even a refused one, takes time in step with its permit's points. So 5,000 sign-ons to a permit of 5,000 points took 3 s, and 20,000 to one of 20,000 took 99 s. No plant has such a script.
