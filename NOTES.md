# Notes

## Rules that must always hold
1. I can finish every exercise from the screen alone, in any safe order and wherever the power fails.
2. I'm never marked wrong for a safe step.
3. I'm stopped at the first decision that would lose or corrupt data, and that decision changes nothing. So every page can always be made right without redoing a record whose skip stands.
4. I'm told that I've finished only when every account holds its opening balance plus its committed changes.
5. Every verdict, explanation and mark is true of the disk in front of me, before an outage and after it.
6. The same seed always gives me the same crashed disk, with or without `--outage`.
7. A shrunken exercise is smaller, and still has the trap. I'm told that it couldn't keep a mistake exactly when it has no room for it.
8. If I finish with no warning, a new write to any page and another crash would spoil no balance. If I'm warned, the gains and losses are just what would happen.
9. No step that the trainer advises is refused. Hints, from wherever I've got to, and a worked solution with the same options finish with no warning. What a refused `done` tells me to do, starting with any "First redo", holds until the power fails.
10. `--trim` only hides rows, and changes no disk, verdict, hint or exit code. Every record is in the log table under its own number, or belongs to a transaction that the line under it names, and no row vanishes while I work.

## Other rules

### Steps and hints
- One shortcut is refused although its final balances are right: jumping a page's stamp over an uncommitted change that the page never got. A second recovery would undo that change, and take money that was never paid.
- A line that can't be understood, or a step on a record that it can't act on, gets no verdict, so it isn't a mistake and doesn't affect the exit code. A redo or undo of a torn compensation is such a step, and is told that the checksum is bad. A skip of any torn record is safe.
- If the step that a refused `done` calls for would itself be refused, the next point says what comes first, as in "First redo records 6, 7, which page C still lacks." For an undo, that's all the page's updates and compensations after its stamp, lowest first. For a redo, it's just those before the named record.
- A refusal with no wrong balance to name, as for a torn page whose balances are right, leaves out the sentence that would name them.
- An accepted `done` warns of each page where undoing all the uncommitted updates that have no compensation would change a balance. The page's paragraph lists all those records, lowest first, and each account that would change, in the page's order, with its net gain or loss. The paragraphs follow the table of pages in page order, and then the book's rule is given once.
- A hint says `done` as soon as that would be accepted with no warning. Until then it gives the book's next step, even the redo of a record whose skip stands, and undoes the newest update first. Hints are counted in the closing line of a clean run, but don't change the exit code.

### Skips, luck and marks
- An accepted skip stands until its record is redone, the power fails or a redo reopens it. A redo reopens the skips of all its page's later records if it redoes an image, or leaves the page needing a skipped record. Its reply then ends with their numbers, as in "Decide again: 5, 9.", whatever their marks.
- A skip that's unsafe only because of those that stand is `skipped-all`. Its explanation lists the record with the fewest standing skips that make it unsafe, and every account on the page that's wrong now. On a tie, the list whose first differing number is lower wins, so 1, 5 comes before 2, 3.
- An accepted step is lucky if it writes a change to a torn page, or redoes one that a whole page's stamp covered. Unless the outage cuts it short, its reply says so before any "Decide again", and for the second kind lists the changes after the page's new stamp, lowest first. No exercise starts with the first kind on offer, but an outage may leave one.
- An accepted skip is told "Your skips now rely on luck: …" if it takes away a torn page's last way to be made right that starts with an image and redoes no record whose skip stands. Skipping a change after the image can do that too. It isn't said again while the page relies on luck.
- `show` gives a record the first of these marks that fits: undone, if the student undid it and its page's stamp covers its compensation; redone, if they redid it and haven't wound its page back to an earlier record since; skipped, if its skip stands.

### Outages
- Only write N is ever cut short. A compensation then keeps its first 8 bytes, the rest are zeros, and its page isn't written. A page is left as it was, unless it has an image in the log. Then it gets its new balances under its old stamp and stored checksum, and is torn or whole as that checksum says.
- The step that's cut short counts as safe, and earlier steps, mistakes and hints still count. `solve` says in a comment that the power failed there, and goes on with the worked solution of the disk that's left.
- If `done` is accepted before write N, the closing first says that the outage never came, and how many writes were made, even if that's 0. It doesn't affect the exit code.
- When `shrink` or a closing offers the smaller or the full exercise, an outage that has struck moves to the first write of its sort in that exercise's worked solution without an outage, counting from 1 again. The sorts are a redo's write, a compensation and an undo's page. If it hasn't struck since the last `shrink`, or there's no such write, it's dropped. "To start again" keeps N.

### Trimming
- A transaction is finished if, on the disk that the exercise starts with, it has a whole commit and the stamps cover all its updates. A torn page's stamp counts only for the updates before all its images. The line under the table names the finished ones, lowest first.
- A transaction comes back into the table, for good, once a step or an outage leaves it unfinished, by winding a page back or tearing it. That step's reply ends with the log table.
- `solve`, `dump` and a shrunken exercise ignore `--trim`. `shrink` and the offer of a smaller exercise drop it, so the full exercise that's offered after that isn't trimmed.

### Exercises and shrinking
- A full exercise always has a change to redo, and never has a trap that's later in the list than its own. A shrunken `already-written` needn't have a change to redo, since leaving it alone is the lesson.
- `shrink` keeps the first mistake of the current exercise, and always starts from the full one. It declines if the result wouldn't be shorter than the current one, though a shorter exercise may exist.
- A disk has room for a mistake if a student who follows the book could at some point make it in one step, without repeating a step or acting on a compensation of their own. For `skipped-all`, they may first skip records that they haven't redone. An early `done` makes a mistake for each thing that it leaves wrong, though its reply names only the first.
- A shrunken exercise has room for a mistake if its own disk has, or the one that its outage leaves in the worked solution has, taken as a new crashed disk. It always keeps the room that the full exercise's crashed disk had. With no room, the line under its title says so, in `play` and after `shrink`, and play goes on.
- A seed is any whole number from 0 to 2^64 - 1. One that the program picks is below a million.
- In a title and in a suggested command, `--trim` comes after the seed, and `--outage` comes last. Neither is ever broken across lines.
- The trainer speaks English.
