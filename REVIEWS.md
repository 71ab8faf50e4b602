# Reviews

## 2027-01-07, at 1d1ed63
**No bug found.**

### What I tried
- 40,000 random sittings against a model that I wrote from the notes and the raw bytes, over all the traps, small and 64-bit seeds, `--small`, `--keep`, `--trim` and `--outage`. The verdicts, exit codes, pages, rows shown, "Left out" lines, balances said to be owed and whether `done` warned all matched. I read one of each kind of reply.
- 13,290 mistakes made part of the way through a worked solution, and then `shrink`. Each result was shorter, had its trap, was the exercise that the closing offered, and passed with its own worked solution.
- 400 trimmed sittings at a terminal, with `--outage`: random steps, and then only hints. All finished with no new mistake or warning, and no hint named a record that hadn't been shown.
- The 31 given cases, the ends of the ranges of seeds and outages, repeated options, CR LF, a byte-order mark, UTF-16, no last newline, random bytes, a line of 100 MB, the program piped into itself, a folder as input and a full disk as output.

### For the owner to decide
Each of these follows NOTES.md, but could hurt a student.
1. **`shrink` can drop both an outage and the mistake that it led to.** In `play torn-page 12 --outage 5`, type `redo 8`, `redo 10`, `redo 11`, `undo 6` (the power fails), `undo 6` and `shrink`. The small exercise has no outage, and says that it couldn't keep double-undo, though the student had followed the book. That slip is dropped in 82 of torn-page's seeds 0 to 199, and in none of the five other traps that have an undo. README.md promised more, so I'm correcting it. Should shrinking keep a write for the outage to strike?
2. **After an outage, skipping a torn page's only image can be called safe, with no caution.** In `play torn-page 273 --outage 1`, `redo 1` and then `skip 1` gets "Safe. Page B can still reach the right balances without record 1." That's true only because a lucky step is on offer. That step is told that it was lucky, but the skip isn't. Should it be?
3. **`--trim` trusts a torn page's stamp for some updates and not for others.** `play torn-page 7 --trim` keeps T1, though the stamps cover it. `play torn-page 14 --trim` calls T1 finished, though its record 6 is missing from torn page B, whose stamp the trainer says "proves nothing". The image has that change, so nothing is lost. This goes with the open question in NOTES.md.
4. **With `--trim`, the harder exercises still don't fit on 24 lines.** Of seeds 0 to 199, the opening and its prompt are too long for all of interrupted-rollback and perfect-storm, 182 of torn-page and 136 of buried-change.

I also tried the gaps that you've already settled, and they behave as described: a mistyped step such as `undo 1.` doesn't fail a piped answer, a warned finish says "No mistakes", a mistake off the book's path may be dropped, and `shrink` may decline where a shorter exercise exists.
