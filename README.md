# Be the Recovery Manager

This is a terminal trainer for learning how a database recovers from a crash. It gives you the disk of a tiny simulated bank whose power has just failed, and you put the balances right by hand. It checks each step at once, stops any that would lose or corrupt data, and explains why from the evidence. If you get stuck, it can shrink the exercise to a few records with the same trap.

A teacher picks one of eight traps and a number, called the seed, and the whole class gets the same exercise. The trainer can print a worked solution, and check a file of a student's answers.

## What you need to know

The disk has three **pages** of three balances each, and a **log** of numbered records.

- An **update** is a record that adds to a balance or takes from it. It belongs to a transaction, and should count only if that transaction has a **commit** record.
- A change is logged first, and reaches its page later, or never. A page's **stamp** is a record's number, and says that the page holds all its changes up to that record.
- A **compensation** is a record that takes an update back.
- An **image** is a record with a copy of one page's balances.
- A page or a record is **torn** if the power failed while it was being written, and its checksum then shows as `BAD`. A torn page can be rebuilt from an image. A torn record keeps its place in the log, but counts for nothing.

Your job is to leave no page torn, and every account with its committed changes and no others. There are four steps:

- `redo N` writes record N to its page, and stamps the page N.
- `skip N` decides that record N needs no redo, though it may still need an undo.
- `undo N` logs a compensation for record N, and writes that to the page.
- `done` says that you've finished.

A redo or an undo is **safe** if the power could fail again during it or after it, and a recovery by the book would still reach the right balances. The book rebuilds each torn page, redoes every change that a page lacks, and undoes every uncommitted update that has no compensation. A skip is safe if its page can be made right without redoing that record or any other whose skip still stands. There's no answer key, so any order of safe steps is accepted.

## An exercise

Build the program, and put it on your path:

    stet build -o tmp/recover && export PATH="$PWD/tmp:$PATH"

In this exercise, the student's first try is to redo only the change that committed. They type what follows each `>`.

```console
$ recover play buried-change 7 --small
Exercise buried-change 7 --small
The power failed, and this is what the disk holds. The trap: an uncommitted
change is missing, and a committed one follows it.

  page  checksum  stamp  balances
  A     ok        0      Ana 700     Beto 690   Camila 520
  B     ok        0      Diego 830   Elena 550  Felipe 400
  C     ok        0      Gloria 660  Hugo 550   Irene 750

  #  checksum  txn  record  page  contents
  1  ok        T4   update  A     Ana -25
  2  ok        T2   update  A     Beto -40
  3  ok        T2   commit

Type redo N, skip N or undo N for a record, and then done. New here? Type help.

> redo 2
UNSAFE: redo 2 moves a stamp past changes that the page lacks.
  - Record 2 is T2's update: Beto -40, on page A.
  - Page A is stamped 0, so it still lacks record 1.
  - This step would stamp it 2, which says that it has every change up to
    there.
  - Redo a page's changes in order, and before you undo anything on it.
  - If recovery went on by the book from there, Ana would end up with 725
    instead of 700.
The disk is unchanged. Try another step, or type shrink for a smaller exercise.

> redo 1
Safe. Ana goes from 700 to 675, and page A is stamped 1.

> redo 2
Safe. Beto goes from 690 to 650, and page A is stamped 2.

> undo 1
Safe. Logged compensation 4. Ana goes from 675 to 700, and page A is stamped 4.

> done
Recovered. Every account has its committed changes, and no others.
  page  checksum  stamp  balances
  A     ok        4      Ana 700     Beto 650   Camila 520
  B     ok        0      Diego 830   Elena 550  Felipe 400
  C     ok        0      Gloria 660  Hugo 550   Irene 750

Finished, with 1 unsafe step. The first was step 1, redo 2, which moves a stamp
past changes that the page lacks.
To start again:
  recover play buried-change 7 --small
```

You can also type `show` to see the disk again, `bytes` to see it in hex, `hint` for a safe next step, `shrink` for a smaller exercise, or `quit`. Type `help` for all the rules.

If an uncommitted update never reached its page, and nothing later has to be written there, you may leave it alone. `done` is then accepted, but warns you of what a new write and another crash would do. A warning isn't a mistake, and nor is a step that you're told was lucky.

A `#` starts a comment, unless it's the sign before a record's number, as in `undo #1`. A no-break space counts as a space.

## Commands and options

    recover list                                # the eight traps, easiest first
    recover play torn-page                      # a new exercise
    recover play torn-page 7                    # seed 7, which is the same for everyone
    recover solve torn-page 7 > answers         # a worked solution
    recover play torn-page 7 < answers          # check a file of answers
    recover dump torn-page 7 | od -A x -t x1z   # the raw bytes, laid out as in src/disk.stet

- `--small` shrinks the exercise to a few records with the same trap.
- `--keep double-redo` shrinks it too, and keeps room for that mistake if it can. `recover play --help` lists the mistakes.
- `--outage N` makes the power fail once more, during your Nth write, for N from 1 to 99. An accepted redo is one write, and an accepted undo is two: its compensation, and then its page. Your skips and the marks in the log table are forgotten, and you go on from the disk that's left.
- `--trim` leaves finished transactions' updates and commits out of the log table. They're still on the disk, and a step on one is judged as usual.

`play` exits with 0 if the exercise that it began with was finished with no unsafe step, and otherwise with 1. A wrong command line gives 2, and input or output that fails gives 3.

## How sure is it?

These things are **proved**:

- A redo, a skip, or the undo of an update that needs one is accepted exactly when it's safe. The undo of any other change is refused, unless its amount is zero. A refused step changes neither the disk nor your skips.
- There's always a way to finish without redoing a record whose skip stands. `done` is accepted exactly when no page is torn and the balances are the book's, and it warns you if one new update and a crash would spoil them.
- The exit code of `play`, the count of unsafe steps and the first of them follow from the verdicts.
- A mark that's chosen for a record is true of the disk, and `--trim` never picks a transaction that the book would redo or undo.
- An outage comes once, in the step that makes write N, and loses no record. Neither it nor `--trim` changes the disk that you start with.

These are **checked on every call**, and some of the proofs above rely on that:

- Each exercise has its trap, and recovers to the opening balances plus the committed changes. A shrunken one is shorter, and keeps room for your mistake if the full one started with any.
- No accepted step or outage changes what the disk would recover to.

The proofs cover only calls that return. They take "the book" from src/textbook.stet, and "safe" and "a way to finish" from src/plans.stet. The rest is **only tested**:

- Those definitions agree with a separate, slow model that reads the raw bytes and tries every safe order. The definitions of the traps, the mistakes and the committed balances are tested too.
- Nothing panics, overflows or runs forever, even in the checks above.
- The command line and what you type are read correctly.
- The tables and explanations are true and complete, and a simulated student can finish from the screen alone. Of the wording, the proofs cover just a few fixed phrases, such as `UNSAFE:`.
- Hints, worked solutions and the advice after a refused `done` lead to the end.
- Seeds give the same disks as they always have, for 200 seeds of each trap.

To run all the checks, use `stet prove --thorough` and `stet test --thorough --scripts`. NOTES.md has the finer rules, and AGENTS.md has a map of the code.
