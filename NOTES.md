# Notes

## Open questions about the spec
1. Should a disk have room for a mistake that only `done` makes, when its reply names another one first? Today it has, so `play perfect-storm 0 --keep trusted-torn-commit` doesn't say that it couldn't keep it. An early `done` there does keep T3's changes, but a student who follows the book is told of the torn page or T1's rollback instead. I've only seen this in `perfect-storm`. The alternative is to count just the mistake that's named, which would add the line to such exercises, or else change their disks.

## Rules that must always hold
1. I can solve every exercise from what the screen shows me.
2. I'm never marked wrong for a safe step, in whatever order I work.
3. I'm stopped at the first decision that would lose or corrupt data, and that decision changes nothing. So every page can always be made right without redoing a record whose skip stands.
4. I'm told that I've finished only when every account holds its opening balance plus its committed changes.
5. What I'm told about a mistake is true of the disk in front of me.
6. The same seed always gives me the same exercise.
7. A shrunken exercise is smaller, and still has the trap.
8. If I finish with no warning, a new write to any page and another crash would spoil no balance. If I'm warned, the gains and losses are just what would happen.
9. Following the hints, from wherever I've got to, or a worked solution, finishes with no warning.
10. I'm told that a mistake couldn't be kept exactly when the disk has no room for it.

## Other rules
- A safe step has to survive a second crash. So one shortcut is refused although its final balances are right: jumping a page's stamp over an uncommitted change that the page never got. A second recovery would undo that change, and take money that was never paid.
- A skip is safe if the record's page can still be made right without redoing that record, or any whose skip stands. It says nothing about undoing it, and never changes the verdict on a redo, an undo or `done`.
- An accepted skip stands until its record is redone or the skip is reopened. A refused one doesn't stand. `show` marks it all that time, unless the record is marked redone or undone.
- A skip that's unsafe by itself is explained as if it were the only one. Any other unsafe skip is `skipped-all`. Its explanation lists the record with the fewest standing skips that make it unsafe, and every account on the page that's wrong now. On a tie, the list whose first differing number is lower wins, so 1, 5 comes before 2, 3.
- An accepted redo reopens the standing skips of all its page's later records if it redoes an image, or leaves the page needing a skipped record. The reply then ends with their numbers, as in "Decide again: 5, 9.", even for a record that was marked redone or undone.
- An uncommitted change that never reached its page may be left out altogether, if nothing later has to be written to that page. `done` is then accepted and isn't a mistake, but may warn.
- An accepted `done` warns of each page where undoing all the uncommitted updates that have no compensation would change a balance. The page's paragraph lists all those records, lowest first, and each account that would change, in the page's order, with its net gain or loss. The paragraphs follow the table of pages in page order, and then the book's rule is given once.
- Undos may come in any order, because records hold amounts and each compensation names its update. Real ARIES undoes the newest first, and so do the hints.
- A step that mends a torn page by luck is accepted, with a warning. No exercise starts with such a step on offer.
- A page write during recovery is all or nothing. Only the first crash tears anything.
- A torn commit stays in the log, and new compensations go after it, so that record numbers never change meaning.
- A line that can't be understood, or a step on a record that it can't act on, gets no verdict. A line with no verdict isn't a mistake and doesn't affect the exit code, whether it's typed or piped.
- A hint says `done` as soon as that would be accepted with no warning. Until then it gives the book's next step.
- Hints ignore skips, so one may advise redoing a record whose skip stands.
- Hints are counted in the closing line of a clean run, but don't change the exit code.
- A shrunken exercise keeps the chosen trap always, and the student's mistake too whenever the crashed disk has room for it. It has room if a student who follows the textbook could at some point make that mistake in one step, without repeating a step or acting on a compensation of their own. An early `done` makes a mistake for each thing that it leaves wrong, though its reply names only the first.
- A disk has room for `skipped-all` if a student who follows the textbook can at some point make it by skipping records that they haven't redone.
- If an exercise's title has `--keep` and its own disk has no room for that mistake, the line under the title says so, in `play` and after `shrink`. Play goes on.
- `shrink` keeps the first mistake of the current exercise, and always starts from the full one. It declines if the result wouldn't be shorter than the current one, and doesn't search for a shorter exercise in any other way.
- A full exercise always has a change to redo, and never has a trap that's later in the list than its own.
- A shrunken `already-written` needn't have a change to redo. Leaving it alone is the lesson.
- A seed is any whole number from 0 to 2^64 - 1. One that the program picks is below a million.
- The trainer speaks English.
