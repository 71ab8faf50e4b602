# Notes

## Open questions about the spec
None.

## Rules that must always hold
1. I can solve every exercise from what the screen shows me.
2. I'm never marked wrong for a safe step, in whatever order I work.
3. I'm stopped at the first decision that would lose or corrupt data, and that decision changes nothing. So every page can always be made right without redoing a record whose skip stands.
4. I'm told that I've finished only when every account holds its opening balance plus its committed changes.
5. What I'm told about a mistake is true of the disk in front of me. So is every verdict and explanation after an outage.
6. The same seed always gives me the same exercise. `--outage` never changes the disk that it starts with.
7. A shrunken exercise is smaller, and still has the trap.
8. If I finish with no warning, a new write to any page and another crash would spoil no balance. If I'm warned, the gains and losses are just what would happen.
9. Following the hints, from wherever I've got to, or a worked solution with the same options, finishes with no mistake or warning.
10. I'm told that a mistake couldn't be kept exactly when the disk has no room for it, and nor has the one that the outage leaves in the worked solution.
11. Wherever the power fails, and in whatever safe order I work, I can finish from the screen alone, with the balances that were owed at the start.
12. `--trim` changes no disk, verdict, hint or exit code.
13. Every record is in the log table under its own number, or belongs to a transaction that the line under the table names. No row vanishes while I work.
14. If I do what a refused `done` says, starting with any "First redo", no step is refused. If the power fails on the way, I start again from the evidence.
15. A mark is always true of the disk in front of me.

## Other rules
- A safe step has to survive a second crash. So one shortcut is refused although its final balances are right: jumping a page's stamp over an uncommitted change that the page never got. A second recovery would undo that change, and take money that was never paid.
- A skip is safe if the record's page can still be made right without redoing that record, or any whose skip stands. It says nothing about undoing it, and never changes the verdict on a redo, an undo or `done`.
- An accepted skip stands until its record is redone, the skip is reopened or the power fails. A refused one doesn't stand. `show` marks it all that time, unless the record is marked redone or undone.
- A record that the student has redone is marked redone until its page is wound back to an earlier record. That goes for an image too.
- An update that they've undone is marked undone whenever its page's stamp covers its compensation. At other times it has the mark that it would have without the undo: redone, skipped or none.
- A skip that's unsafe by itself is explained as if it were the only one. Any other unsafe skip is `skipped-all`. Its explanation lists the record with the fewest standing skips that make it unsafe, and every account on the page that's wrong now. On a tie, the list whose first differing number is lower wins, so 1, 5 comes before 2, 3.
- An accepted redo reopens the standing skips of all its page's later records if it redoes an image, or leaves the page needing a skipped record. The reply then ends with their numbers, as in "Decide again: 5, 9.", even for a record that was marked redone or undone.
- An uncommitted change that never reached its page may be left out altogether, if nothing later has to be written to that page. `done` is then accepted and isn't a mistake, but may warn.
- If the redo or undo that a refused `done` calls for would itself be refused, the next point says what comes first, as in "First redo records 6, 7, which page C still lacks." For an undo, that's all the page's updates and compensations after its stamp, lowest first. For a redo, it's just those before the named record.
- An accepted `done` warns of each page where undoing all the uncommitted updates that have no compensation would change a balance. The page's paragraph lists all those records, lowest first, and each account that would change, in the page's order, with its net gain or loss. The paragraphs follow the table of pages in page order, and then the book's rule is given once.
- Undos may come in any order, because records hold amounts and each compensation names its update. Real ARIES undoes the newest first, and so do the hints.
- A step that mends a torn page by luck is accepted, with a warning. No exercise starts with such a step on offer, but an outage may leave one.
- An accepted redo of an update or a compensation that a whole page's stamp covered is lucky too. Unless the outage cuts it short, its reply says so before any "Decide again", and lists all the page's updates and compensations after its new stamp, lowest first.
- An accepted skip's reply ends with "Your skips now rely on luck: …" if, with the skips that stand, it takes away a torn page's last way to be made right without a lucky step. Such a way starts with an image and, as in a skip's verdict, redoes no record whose skip now stands. So skipping a change after the image can take it away too. It isn't said again while the page relies on luck.
- An accepted redo is one write, and an accepted undo is two: its compensation, and then its page. Nothing else writes. With `--outage N`, from 1 to 99, the power fails once, during write N. Every other write is all or nothing.
- A compensation that's cut short keeps its first 8 bytes, the rest are zeros, and its page isn't written. A page that's cut short is left as it was, unless it has an image in the log. Then it gets its new balances under its old stamp and stored checksum, and is torn or whole as that checksum says.
- The step that's cut short counts as safe. All marks and standing skips are forgotten, but steps, mistakes and hints still count.
- A redo or undo of a torn compensation gets no verdict, and is told that the record has a bad checksum. One of a torn commit is told that it changes no balance, as for any commit. A skip of either is safe.
- `done` is refused while a page is torn, even if its balances are right. A refusal with no wrong balance to name leaves out the sentence that would name them.
- If `done` is accepted before write N, the closing first says that the outage never came, and how many writes were made, even if that's 0. It doesn't affect the exit code.
- `solve` stops at the step that's cut short, says so in a comment, and goes on with the worked solution of the disk that's left.
- When `shrink` or a closing offers the smaller or the full exercise, an outage that has struck moves to the first write of its sort in that exercise's worked solution without an outage. The sorts are a redo's write, a compensation and an undo's page. If it hasn't struck since the last `shrink`, or there's no such write, it's dropped. "To start again" keeps N. After shrinking, writes count from 1 again.
- With `--trim`, the log table leaves out the updates and the commit of each finished transaction, and the line under it names them, lowest first. A transaction is finished if, on the disk that the exercise starts with, it has a whole commit and none of its updates comes after its page's stamp.
- It isn't finished if one of its updates is for a torn page and follows an image of that page, whatever the stamp says. An update that comes before all the page's images goes by the stamp, since each image holds it.
- A transaction comes back into the table, for good, once a step or an outage leaves it unfinished, by winding a page back or tearing it. That step's reply ends with the log table.
- `--trim` is ignored with `--small` or `--keep`. `shrink` and the offer of a smaller exercise drop it, so the full exercise that's offered after that isn't trimmed.
- In a title and in a suggested command, `--trim` comes after the seed, and `--outage` comes last. Neither a title nor a command is ever broken across lines.
- A torn commit or compensation stays in the log, and new compensations go after it, so that record numbers never change meaning.
- A line that can't be understood, or a step on a record that it can't act on, gets no verdict. A line with no verdict isn't a mistake and doesn't affect the exit code, whether it's typed or piped.
- A hint says `done` as soon as that would be accepted with no warning. Until then it gives the book's next step.
- Hints ignore skips, so one may advise redoing a record whose skip stands.
- Hints are counted in the closing line of a clean run, but don't change the exit code.
- A shrunken exercise keeps the chosen trap always, and the student's mistake too whenever the crashed disk has room for it. It has room if a student who follows the textbook could at some point make that mistake in one step, without repeating a step or acting on a compensation of their own. An early `done` gives room for every mistake that it makes, one for each thing that it leaves wrong, though its reply names only the first.
- A disk has room for `skipped-all` if a student who follows the textbook can at some point make it by skipping records that they haven't redone.
- A mistake counts as kept if the exercise's own disk has room for it, or the disk that its outage leaves in the worked solution has, taken as a new crashed disk. If a title has `--keep` and the mistake isn't kept, the line under the title says so, in `play` and after `shrink`. Play goes on.
- `shrink` keeps the first mistake of the current exercise, and always starts from the full one. It declines if the result wouldn't be shorter than the current one, and doesn't search for a shorter exercise in any other way.
- A full exercise always has a change to redo, and never has a trap that's later in the list than its own.
- A shrunken `already-written` needn't have a change to redo. Leaving it alone is the lesson.
- A seed is any whole number from 0 to 2^64 - 1. One that the program picks is below a million.
- The trainer speaks English.
