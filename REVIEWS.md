# Reviews

The owner has settled every question in these two reviews. NOTES.md and README.md have the rules that hold now.

## 2027-01-07, at 1d1ed63
**No bug found.**

### What I tried
- 40,000 random sittings against a model that I wrote from the notes and the raw bytes, over all the traps, small and 64-bit seeds, `--small`, `--keep`, `--trim` and `--outage`. The verdicts, exit codes, pages, rows shown, "Left out" lines, balances said to be owed and whether `done` warned all matched. I read one of each kind of reply.
- 13,290 mistakes made part of the way through a worked solution, and then `shrink`. Each result was shorter, had its trap, was the exercise that the closing offered, and passed with its own worked solution.
- 400 trimmed sittings at a terminal, with `--outage`: random steps, and then only hints. All finished with no new mistake or warning, and no hint named a record that hadn't been shown.
- The 31 given cases, the ends of the ranges of seeds and outages, repeated options, CR LF, a byte-order mark, UTF-16, no last newline, random bytes, a line of 100 MB, the program piped into itself, a folder as input and a full disk as output.

### For the owner to decide
Each of these follows NOTES.md, but could hurt a student.
1. **`shrink` can drop both an outage and the mistake that it led to.** In `play torn-page 12 --outage 5`, type `redo 8`, `redo 10`, `redo 11`, `undo 6` (the power fails), `undo 6` and `shrink`. The small exercise has no outage, and says that it couldn't keep double-undo, though the student had followed the book. That slip is dropped in 82 of torn-page's seeds 0 to 199, and in none of the five other traps that have an undo. README.md promised more, so I'm correcting it. Should shrinking keep a write for the outage to strike?
2. **After an outage, skipping a torn page's only image can be called safe, with no caution.** In `play torn-page 273 --outage 1`, `redo 1` and then `skip 1` gets "Safe. Page B can still reach the right balances without record 1." That's true only because a lucky step is on offer. That step is told that it was lucky, but the skip isn't. Should it be?
3. **`--trim` trusts a torn page's stamp for some updates and not for others.** `play torn-page 7 --trim` keeps T1, though the stamps cover it. `play torn-page 14 --trim` calls T1 finished, though its record 6 is missing from torn page B, whose stamp the trainer says "proves nothing". The image has that change, so nothing is lost. This goes with the open question in NOTES.md.
4. **With `--trim`, the harder exercises still don't fit on 24 lines.** Of seeds 0 to 199, the opening and its prompt are too long for all of interrupted-rollback and perfect-storm, 182 of torn-page and 136 of buried-change.

I also tried the gaps that you've already settled, and they behave as described: a mistyped step such as `undo 1.` doesn't fail a piped answer, a warned finish says "No mistakes", a mistake off the book's path may be dropped, and `shrink` may decline where a shorter exercise exists.

## 2027-01-07, at e643e5f
**No bug found.** I looked where the review above didn't. Its four questions still stand.

### What I tried
- A student who types `done`, takes the step that its refusal calls for, and repeats, on seeds 0 to 199 of each trap. See question 1.
- 10,000 random sittings, played again without their refused steps, slips and hints. No other reply changed.
- From those, each offer of a smaller exercise, up to three in a row, and the way back to the full one. Each was shorter, played just as it does after `shrink`, and passed with its worked solution. An outage that was offered always came.
- The release build against the plain one on 3,600 exercises, three environments, 400 seeds that the program picked, and seeds that differ only in a high bit. The same seed always gave the same exercise, and no two of 1,200 full disks were alike.
- A sitting of 400,000 steps, which took 3.5 s, and tabs, no-break spaces, escape codes and lines after `done`.

This review was cut off once. These are from the draft that it left, and weren't run again. Every example and count in the questions below was.
- Every seed that the program can pick, 0 to 999,999, for all eight traps, full and with `--small`, and seeds 0 to 9,999 with each `--keep`. None panicked or hung.
- Every disk that safe steps and one outage can reach from the small exercises of seeds 0 to 999, which is 4.8 million disks. On each, every step could be explained with no panic, and the hint was safe.
- The wording of 680,000 replies, mostly off the book's path or after an outage, and of 115,000 reasons from `solve`. I checked each sentence that names a record, a stamp or a balance against my own model of the bytes, and none was false.
- 32,000 sittings with `--outage`, in which I checked `bytes` for the disk, each page and each record, and then skipped every record twice in a random order. The bytes, the verdicts and the records blamed for `skipped-all` all matched. The slowest sitting took 0.04 s.
- 20,800 exercises with `--keep`, for every mistake but `skipped-all`, trying each unsafe step at each point of the worked solution. "I couldn't keep" was never said wrongly, and the rest had their mistake named, except as in question 2.
- A terminal with its output piped, a pipe fed half a line at a time, Ctrl-C, Ctrl-D in the middle of a line, stopping and resuming, arrow keys, input that doesn't block, closed input and output, control characters, and odd spellings of seeds and options.

### For the owner to decide
None of these breaks NOTES.md, but each could mislead a student.
1. **Doing what a refused `done` says is often refused too.** In `play torn-page 2`, type `redo 2` and `done`, which says of record 6, "Redo it, or rebuild page B from an image." But `redo 6` is UNSAFE and counts as another mistake, since record 4 has to come first. In `play uncommitted 2`, `done` says that record 1 "still has to be undone", and `undo 1` is UNSAFE until 8 is redone. The verdicts are right, and the second refusal names what's missing. A student who obeys each refused `done` meets this in 948 of the 1,200 exercises from `uncommitted` up, including all 200 of buried-change. In 13, the words are the outright "Redo it". Should `done` say what has to come first?
2. **`shrink` can say that it kept a mistake, and then give the same slip another name.** In `play perfect-storm 12`, redo 5, 6, 9, 12, 13, 14, 15, 18 and 19, and type `done`, which "trusts a torn commit". `shrink` says that there's still room for that, "as yours did". Now redo 1, 4, 5, 7, 8 and 9, and `done` "leaves a rollback half done". No step along the book's path is told about the torn commit, since `done` names only its first fault. Of perfect-storm's seeds 0 to 199, `--keep` is like that in 125 for trusted-torn-commit, 75 for unfinished-rollback and 28 for lost-compensation. In 13 of those, the full exercise does name the mistake. No other trap had this. Should a mistake count as kept only if a reply would name it?
3. **Redoing a record that the stamp already covers can be called safe, with no caution.** In `play interrupted-rollback 0`, page A is stamped 11. `redo 1` is refused with "Redo only what comes after a page's stamp", but `redo 4` gets "Safe. Beto goes from 500 to 475", and brings back a change that was rolled back. It is safe, since the stamp goes back to 4 and record 11 can be redone, but the student isn't told that 11 now needs it. Of seeds 0 to 199, 52 of interrupted-rollback and 8 of perfect-storm start with such a step on offer. Should the reply say so, as it does for a lucky step?
4. **A record stays marked "undone" when its change is back on the page.** In `play uncommitted 1 --small`, type `undo 1`, `redo 1` and `show`. The only update is marked `<- undone`, though Camila has its 40 again, and `done` is refused. A "redone" mark is cleared when its page is wound back. Should this one be too?
5. **A comment can cancel the step that it follows.** `solve` shows steps with comments, but `undo 1 #1st` and `undo 1# why` aren't understood. Piped into `play uncommitted 1 --small` with `done` after it, either one fails a right answer, and the closing blames `done`. Neither `help` nor README.md says how to write a comment. A no-break space in `undo 1`, as from a pasted document, fails in the same way, though its echo looks right. Should these be accepted?
