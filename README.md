# Be the Recovery Manager

A terminal trainer for learning how a database's log works. It crashes a tiny simulated disk, and you recover it by hand, choosing which records to redo, skip or undo. It checks each step at once, stops the first one that would lose or corrupt data, explains it from the evidence, and can shrink the exercise to a few records with the same trap.

## Running it

    stet build -o tmp/recover && export PATH="$PWD/tmp:$PATH"

    recover list                                # the eight traps, easiest first
    recover play lost-write                     # a new exercise; type help for the rules
    recover play torn-page 7                    # seed 7, which is the same for everyone
    recover play torn-page 7 --small            # the same trap in a few records
    recover play torn-page 7 --keep double-redo # small, keeping any room for that mistake
    recover play torn-page 7 --outage 2         # the power fails again, during write 2
    recover play uncommitted 1 --trim           # no finished transactions in the log table
    recover solve torn-page 7                   # a worked solution
    recover solve torn-page 7 | recover play torn-page 7
    recover dump torn-page 7 | od -A x -t x1z   # the disk's raw bytes

In an exercise, the steps are `redo N`, `skip N`, `undo N` and `done`. There are also `show`, `bytes`, `bytes A`, `bytes 7`, `hint`, `shrink`, `help` and `quit`. This is from `recover play interrupted-rollback 7 --small`:

      page  checksum  stamp  balances
      A     ok        0      Ana 760     Beto 440   Camila 840
      B     ok        1      Diego 590   Elena 430  Felipe 630
      C     ok        4      Gloria 400  Hugo 840   Irene 540

      #  checksum  txn  record        page  contents
      1  ok        T1   update        B     Diego +160
      2  ok        T1   update        C     Hugo -160
      3  ok        T1   abort
      4  ok        T1   compensation  C     Hugo +160, undoes 2

    > undo 2
    UNSAFE: undo 2 takes back a change twice.
      - Record 2 is T1's update: Hugo -160, on page C.
      - Record 4 is already its compensation.
      - Never undo an update twice. If the page lacks that compensation, redo the
        compensation.
      - If recovery went on by the book from there, Hugo would end up with 1000
        instead of 840.

A `#` starts a comment anywhere, unless it begins the word after `redo`, `skip`, `undo`, their short forms or `bytes`, and a digit follows it, as in `undo #1`. A no-break space counts as a space.

There's no answer key. A step is **safe** if the power could fail again during it or after it, and a textbook recovery would still reach the right balances. So a write to a torn page, or the redo of a change that the stamp already covers, can be safe by luck, and then the reply says so.

`done` is accepted once the balances are right. If you've left an uncommitted update with no compensation, it warns of what a new write to that page and another crash would do to them. A warning isn't a mistake. A refused `done` names a record to redo or undo, and any that you have to redo first.

Skips add up. One is refused if its page can't be made right without redoing that record or one whose skip stands. A redo takes its own record's skip back, and may reopen later ones on its page, which its reply lists after "Decide again". A skip that leaves only a lucky way to mend a torn page is accepted, with a caution.

With `--outage N`, from 1 to 99, the power really does fail again, once, during your Nth write. A redo is one write, and an undo is two: its compensation, and then its page. The outage may leave a torn compensation, or tear a page that has an image. Your marks and skips are forgotten, and you go on from the disk that's left. `solve` takes the option too, and it never changes the disk that an exercise starts with. An outage that has struck follows you to the smaller or the full exercise, at the first write of the same sort, if there is one.

With `--trim`, the log table leaves out the updates and the commit of each finished transaction, and a line under it names them. A transaction is finished if it committed, and the stamps that the exercise starts with show that all its updates are on their pages. The records are still on the disk, `bytes` shows them, and a step on one is judged as usual. `solve` and `dump` accept the option and ignore it, as does a shrunken exercise.

Trimming never hides an update that you have to redo. A torn page's stamp doesn't count for the updates after its image. And if you wind a page back to its image, or an outage tears it, any transaction that it may then need comes back for good, and the table is printed again.

A shrunken exercise always has its trap, but may have no room for the mistake that it was to keep, and then says so under its title. Room on the disk that an outage leaves in the worked solution counts too. A mistake may not be kept if you made it off the book's path, or if only an outage made it possible. When `shrink` says that it can't go any further, a shorter exercise may still exist.

`play` exits with 0 if the exercise that it began with was finished with no unsafe step, and otherwise with 1, so a teacher can pipe in a student's answers. A wrong command line gives 2, and input or output that fails gives 3. The top of src/disk.stet has the disk's layout.

## How sure is it?
**Proved,** of the judge, which decides whether a step is safe:
- A redo is accepted exactly when the page that it leaves would still recover to the same balances. So redoing a whole page's next change is always accepted, whatever has been done to the other pages.
- An uncommitted update that has no compensation can be undone exactly when its page needs nothing but undos. Those may come in any order.
- Undoing a committed change, a compensation or a change that's already been undone is always refused, if its amount isn't zero and its page can be recovered.
- A skip is accepted exactly when its page can be made right without redoing that record or one whose skip stands.
- `done` is accepted exactly when every page is whole and holds the balances that the textbook's formula gives.
- A refused step changes nothing, on the disk or among the skips that stand. An accepted one writes only to its own page, and for an undo, one compensation to the log.
- An accepted skip stands until its record is redone. The only other step that can end it is the redo of an earlier record of its page. An outage or shrinking ends every skip.
- Skips never change the verdict on a redo, an undo or `done`.

**Proved,** of every sitting (one run of `play`), with or without `--outage` and `--trim`:
- No page is ever stamped beyond its log, which the claims on undos and skips rely on.
- Every page can be made right without redoing a record whose skip stands: at the start, and after each skip, redo, undo and outage.
- It's finished only when every page is whole, and every account holds its opening balance plus its committed changes. This and the one before rest on the checks of each exercise and each outage, below.
- If a new write and another crash would spoil a balance, an accepted `done` ends with a warning. A new write here is one update, by a new transaction that commits, which reaches its page.
- Each step gets the judge's verdict once, and the sitting goes on from the disk and the skips that the judge leaves, unless the outage cuts that step short. A refusal's reply begins with `UNSAFE:`. The count of unsafe steps and the first mistake follow from those verdicts, since the last `shrink` if there was one.
- A record is marked redone only while its page is whole and its stamp covers that record, undone only while the stamp covers its compensation, and skipped only while its skip stands.
- The power fails once, in the accepted step that makes write N, counting from the last `shrink` if there was one. The reply begins by saying so, and no skip or mark is left.
- Unless input or output fails, `play` exits with 0 exactly when every verdict was safe, the last was on `done`, and `shrink` never switched to a smaller exercise. Otherwise it exits with 1. So one that you start with `--small` or `--keep` can be passed.
- `shrink` either changes nothing, or starts again with the same trap and a shorter log than the current exercise began with.

**Proved,** of an outage:
- It loses no record and moves no stamp. If it comes during a compensation, the log ends with a torn record, and no page changes. The only page that it can change is the step's own, and only if that has an image.
- `--outage` never changes the disk that an exercise starts with.

**Proved,** of `--trim`:
- It never changes the disk that an exercise starts with.
- At every point in a sitting, each transaction that's left out has committed, and a textbook recovery would redo none of its updates. That every finished one is left out is only tested.
- A transaction that's in the table is never left out later, and none is left out unless the exercise is trimmed.
- Leaving a transaction out drops its updates and its commit, and no other row.

It's also proved that a whole page or record reads back from its bytes as it was written, and that the step chosen for a hint is `done` exactly when that would be accepted with nothing to warn of.

**Where the proofs stop:**
- They cover calls that return. That nothing panics, overflows or runs forever is only tested.
- "Recover" means the formula in src/textbook.stet. "Can be made right" means safe redos and then undos, as src/plans.stet defines it. That these are the right definitions, and that no other order does better, is tested against the model below.
- Reading input is only tested: turning the command line's trap, seed and options into a choice of exercise, parsing a line, and telling a step from a slip like `redo 99`, which gets no verdict.
- Of the replies, they cover just the first word of a refusal or a finish, the words with which `shrink` declines, and that an outage's first line and a warning's last line are there. All other wording, and printing, is only tested.
- For marks, they cover the one that's chosen for a record. That the table shows it, and that no redo or undo lacks the mark that it's due, is only tested.
- For `--trim`, they cover the sitting's list of transactions to leave out. That the table on the screen and the line under it follow that list is only tested.

**Checked on every call,** with a proof that the check can't be bypassed:
- An accepted step leaves unchanged what the disk would recover to.
- So does an outage. If it didn't, the program would panic. That it never does is only tested.
- Each exercise, full or shrunken, has its trap, and its bytes alone recover to the opening balances plus the committed changes. A full one has a change to redo, and no later trap.
- A shrunken exercise has a shorter log than the full one. If it didn't, the program would panic. That there's always a record to spare is only tested.
- It keeps room for the student's mistake if the disk that the full one starts with had room. Room that only an outage made may be lost.
- The definitions that those checks use, of the traps, the mistakes and the committed balances, are only tested.

**Only tested:**
- Every verdict matches that of a separate, slow model that reads the raw bytes and searches every safe order. In random sittings, it also agrees on which skips stand, and which are blamed, reopened, marked and said to rely on luck.
- The disk that an outage leaves is the model's, for each write of each safe step along random walks. The checks of verdicts and explanations also run after outages.
- A simulated student who reads only the screen solves the exercises, from the start or after an outage, and students with a blind spot are caught by the matching trap, full or shrunken.
- The trap that's announced, a mistake's name, and the records and stamps that explain a refusal or a safe skip, are true of the bytes. A student is told that a record has to be redone only if it can't be skipped. The balances that are foretold come true, even for a skipped image or an undo that's cut short.
- A student who does what each refused `done` says, starting with any "First redo", has none of those steps refused, and finishes.
- A redo or an undo is called lucky exactly when the model finds it so, and the records that its page then lacks are the model's.
- A page is warned of only if a new write and a crash would spoil it, and the records, gains and losses are those that the model then finds.
- An exercise says that it couldn't keep a mistake exactly when a simulated student who follows the book finds no way to make it, on the crashed disk or the one that the outage leaves.
- Random sittings have the same disks, verdicts, hints and explanations with and without `--trim`. The transactions that are left out, and that come back, are the model's, and a hint never advises a record that the student hasn't been shown.
- The closing words agree with the replies on the screen.
- An outage moves to the first write of its sort in the exercise that's offered next, and a finish before it is told that it never came.
- No exercise has a change of zero, or starts with a lucky way to mend a torn page.
- Hints and worked solutions reach the end, with no mistake or warning, wherever the power fails.
- Seeds give the same bytes as before, for 200 seeds of each trap. The compiler also checks that making an exercise reads no clock, file or outside randomness.
