# Be the Recovery Manager

A terminal trainer for learning how a database's log works. It crashes a tiny simulated disk, and you recover it by hand, choosing which records to redo, skip or undo. It checks each step at once, stops the first one that would lose or corrupt data, explains it from the evidence, and can shrink the exercise to a few records with the same trap.

## Running it

    stet build -o tmp/recover && export PATH="$PWD/tmp:$PATH"

    recover list                                # the eight traps, easiest first
    recover play lost-write                     # a new exercise; type help for the rules
    recover play torn-page 7                    # seed 7, which is the same for everyone
    recover play torn-page 7 --small            # the same trap in a few records
    recover play torn-page 7 --keep double-redo # small, with room for that mistake too
    recover solve torn-page 7                   # a worked solution
    recover solve torn-page 7 | recover play torn-page 7
    recover dump torn-page 7 | od -A x -t x1z   # the disk's raw bytes

In an exercise, the steps are `redo N`, `skip N`, `undo N` and `done`. There are also `show`, `bytes`, `bytes A`, `bytes 7`, `hint`, `shrink`, `help` and `quit`. This is from `recover play interrupted-rollback 7 --small`:

      page  checksum  stamp  balances
      A     ok        0      Ana 760     Beto 440   Camila 840
      B     ok        1      Diego 590   Elena 430  Felipe 630
      C     ok        4      Gloria 400  Hugo 840   Irene 540

      #  checksum  txn  record        page  contents
      1  ok        T1   update        B     Diego +160
      2  ok        T1   update        C     Hugo -160
      3  ok        T1   abort
      4  ok        T1   compensation  C     Hugo +160, undoes 2

    > undo 2
    UNSAFE: undo 2 takes back a change twice.
      - Record 2 is T1's update: Hugo -160, on page C.
      - Record 4 is already its compensation.
      - Never undo an update twice. If the page lacks that compensation, redo the
        compensation.
      - If recovery went on by the book from there, Hugo would end up with 1000
        instead of 840.

There's no answer key. A step is **safe** if the power could fail again during it or after it, and a textbook recovery would still reach the right balances.

Skips add up. One is refused if its page can't be made right without redoing that record or one whose skip stands. A redo takes its own record's skip back, and may reopen later ones on its page, which its reply lists after "Decide again".

`play` exits with 0 if the exercise that it began with was finished with no unsafe step, and otherwise with 1, so a teacher can pipe in a student's answers. A wrong command line gives 2, and input or output that fails gives 3. The top of src/disk.stet has the disk's layout.

## How sure is it?
**Proved,** of the judge, for any disk with no page stamped beyond its log, and for calls that return:
- Redoing a whole page's next change is always accepted, whatever has been done to the other pages.
- Once a whole page has all its changes, its uncommitted updates can be undone in any order.
- Undoing a committed change, a compensation or a change that's already been undone is always refused, if its amount isn't zero and its page can be recovered.
- A refused step changes nothing, on the disk or among the skips that stand.
- An accepted skip stands until its record is redone. Only the redo of an earlier record of its page can end it sooner.
- Skips never change the verdict on a redo, an undo or `done`.
- `done` is accepted exactly when every page is whole and holds the balances that the textbook's formula gives (src/textbook.stet).
- A whole page or record reads back from its bytes as it was written.

**Checked on every call,** with a proof that the check can't be bypassed:
- An accepted step leaves unchanged what the disk would recover to.
- A new skip is accepted only if a search finds a way to make its page right without any skip that stands. The search is only tested.
- Each exercise, full or shrunken, has its trap, and its bytes alone recover to the opening balances plus the committed changes. A shrunken one keeps room for the student's mistake if the full one had it. The definitions of the traps and mistakes are only tested.

**Only tested:**
- All other verdicts, including every skip, match those of a separate, slow model that reads the raw bytes and searches every safe order.
- In random sittings, that model can make every page right without the skips that stand, after every step. It also agrees on which skips are blamed, reopened and marked.
- A simulated student who reads only the screen solves the exercises, and students with a blind spot are caught by the matching trap, full or shrunken.
- Explanations cite the right records, and the balances that they foretell come true.
- Hints and worked solutions reach the end. Shrinking shortens the log, though not always to the shortest possible.
- Seeds give the same bytes as before. The compiler also checks that making an exercise reads no clock, file or outside randomness.
