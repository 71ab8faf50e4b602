// Whole runs of the command, byte for byte.
import server/scenarios { run_command }
import ./main

fn check_run(arguments: Str, typed: [Str], exit_code: Int, printed: Str) {
  scenarios.run(main.main, autostart: false, () => {
    result = run_command(arguments, input: typed.map(line => "{line}\n").join(""))
    expect result.stdout == "{printed}\n"
    expect result.exit_code == exit_code and result.stderr == ""
  })
}

test "list gives each trap with its summary" with scenarios {
  printed = """
    lost-write            a committed change never reached its page
    already-written       a committed change has already reached its page
    uncommitted           a page holds a change that never committed
    buried-change         an uncommitted change is missing, and a committed one follows it
    torn-commit           the crash cut a commit record short
    interrupted-rollback  the crash came in the middle of a rollback
    torn-page             the crash came in the middle of writing a page
    perfect-storm         a torn page, a torn commit and an interrupted rollback at once
    """
  check_run("list", [], 0, printed)
}

test "help prints its page, and nothing is read after quit" with scenarios {
  printed = """
    Exercise uncommitted 1 --small
    The power failed, and this is what the disk holds. The trap: a page holds a
    change that never committed.

      page  checksum  stamp  balances
      A     ok        1      Ana 610     Beto 620   Camila 800
      B     ok        0      Diego 850   Elena 410  Felipe 640
      C     ok        0      Gloria 670  Hugo 480   Irene 760

      #  checksum  txn  record  page  contents
      1  ok        T1   update  A     Camila +40

    Type redo N, skip N or undo N for a record, and then done. New here? Type help.

    > help
    Your job
      Leave every page whole, and every account with its committed changes and no
      others. A step is safe if the power could fail again during it or after it,
      and nothing would be lost or corrupted. Any safe order is accepted.

    Steps
      redo N    write record N to its page, and stamp the page N
      skip N    decide that record N needs no redo (it may still need an undo)
      undo N    log a compensation for record N, and write that to the page
      done      open the database for business
      r, s and u are short for the first three. You don't have to type your skips.
      Skips add up: a skip is unsafe if its page can't be made right without
      redoing that record or another that you've skipped. A redo takes its record's
      skip back. It may also reopen the page's later skips, and then says which.

    Reading the evidence
      A page's stamp says that it holds every change to it up to that record.
      An update adds to or takes from a balance. It counts only if its transaction
        has a commit record. An abort only says that a rollback began.
      A compensation is an undo that's already in the log. It's redone like an
        update, and never undone.
      An image is a copy of a page's balances. Redoing it replaces the page.
      A BAD checksum means that the crash cut the write short. Such a record counts
        for nothing, and such a page is part old and part new.

    Outages
      With --outage N, the power fails once more, during your Nth write. An
      accepted redo is one write. An accepted undo is two: its compensation, and
      then its page. Nothing else writes. A compensation that's cut short stays in
      the log, torn. A page that's cut short may be torn if it has an image, even
      with the right balances, and is otherwise left as it was. The step counts as
      safe, but your marks and skips are forgotten: start again from the evidence.
      An undo is logged first so that the log shows how far it got.

    The warning after done
      If an uncommitted update never reached its page, done may be accepted without
      its compensation. But after a new write to that page and another crash,
      recovery would undo it and spoil a balance, so done warns you. A warning
      isn't a mistake. To avoid it, redo the update and then undo it.

    Other commands
      show      the pages and the log, as they are now
      bytes     the whole disk in hex; bytes A or bytes 7 explains a page or record
      hint      a safe next step, and why
      shrink    switch to a smaller exercise with the same trap
      help      this page
      quit      stop here

    Comments
      A # starts a comment anywhere, unless it begins the word after redo, skip,
      undo, their short forms or bytes, and a digit follows it, as in undo #1.
      A no-break space counts as a space.

    > quit

    Not finished. To start again:
      recover play uncommitted 1 --small
    """
  check_run("play uncommitted 1 --small", ["help", "quit", "undo 1", "done"], 1, printed)
}

test "r, s and u are judged like the whole words, and each mistake is explained" with scenarios {
  printed = """
    Exercise buried-change 7 --small
    The power failed, and this is what the disk holds. The trap: an uncommitted
    change is missing, and a committed one follows it.

      page  checksum  stamp  balances
      A     ok        0      Ana 700     Beto 690   Camila 520
      B     ok        0      Diego 830   Elena 550  Felipe 400
      C     ok        0      Gloria 660  Hugo 550   Irene 750

      #  checksum  txn  record  page  contents
      1  ok        T4   update  A     Ana -25
      2  ok        T2   update  A     Beto -40
      3  ok        T2   commit

    Type redo N, skip N or undo N for a record, and then done. New here? Type help.

    > s 1
    UNSAFE: skip 1 leaves a hole in a page's history.
      - Record 1 is T4's update: Ana -25, on page A.
      - Page A is stamped 0, so it doesn't hold record 1.
      - That page still needs a later redo or an undo, whose stamp would say that
        it holds record 1.
      - Recovery would then take back a change that was never made. So redo it,
        committed or not.
      - Without it, Ana would end up with 725 instead of 700.
    The disk is unchanged. Try another step, or type shrink for a smaller exercise.

    > r 2
    UNSAFE: redo 2 moves a stamp past changes that the page lacks.
      - Record 2 is T2's update: Beto -40, on page A.
      - Page A is stamped 0, so it still lacks record 1.
      - This step would stamp it 2, which says that it has every change up to
        there.
      - Redo a page's changes in order, and before you undo anything on it.
      - If recovery went on by the book from there, Ana would end up with 725
        instead of 700.
    The disk is unchanged. Try another step, or type shrink for a smaller exercise.

    > u 1
    UNSAFE: undo 1 takes back a change that the page never got.
      - Record 1 is T4's update: Ana -25, on page A.
      - Page A is stamped 0, so it doesn't hold record 1.
      - Only a change that's on its page can be taken off it.
      - If recovery went on by the book from there, Ana would end up with 725
        instead of 700, and Beto would end up with 690 instead of 650.
    The disk is unchanged. Try another step, or type shrink for a smaller exercise.

    > r 1
    Safe. Ana goes from 700 to 675, and page A is stamped 1.

    > s 2
    UNSAFE: skip 2 loses a committed change.
      - Record 2 is T2's update: Beto -40, on page A.
      - T2 committed in record 3.
      - Page A is stamped 1, so it doesn't hold record 2.
      - A committed change that's missing has to be redone.
      - Without it, Beto would end up with 690 instead of 650.
    The disk is unchanged. Try another step, or type shrink for a smaller exercise.

    > r 2
    Safe. Beto goes from 690 to 650, and page A is stamped 2.

    > u 2
    UNSAFE: undo 2 takes back a committed change.
      - Record 2 is T2's update: Beto -40, on page A.
      - T2 committed in record 3.
      - A committed change has to stay.
      - If recovery went on by the book from there, Beto would end up with 690
        instead of 650.
    The disk is unchanged. Try another step, or type shrink for a smaller exercise.

    > u 1
    Safe. Logged compensation 4. Ana goes from 675 to 700, and page A is stamped 4.

    > u 4
    UNSAFE: undo 4 brings back a change that was rolled back.
      - Record 4 is T4's compensation for record 1: Ana +25, on page A.
      - A compensation is itself an undo. It may need a redo, but it's never
        undone.
      - If recovery went on by the book from there, Ana would end up with 675
        instead of 700.
    The disk is unchanged. Try another step, or type shrink for a smaller exercise.

    > done
    Recovered. Every account has its committed changes, and no others.
      page  checksum  stamp  balances
      A     ok        4      Ana 700     Beto 650   Camila 520
      B     ok        0      Diego 830   Elena 550  Felipe 400
      C     ok        0      Gloria 660  Hugo 550   Irene 750

    Finished, with 6 unsafe steps. The first was step 1, skip 1, which leaves a
    hole in a page's history.
    To start again:
      recover play buried-change 7 --small
    """
  check_run(
    "play buried-change 7 --small",
    ["s 1", "r 2", "u 1", "r 1", "s 2", "r 2", "u 2", "u 1", "u 4", "done"],
    1,
    printed,
  )
}

test "bytes shows the disk, a page or a record, and a slip doesn't fail the exercise"
    with scenarios {
  printed = """
    Exercise torn-page 7 --small
    The power failed, and this is what the disk holds. The trap: the crash came in
    the middle of writing a page.

      page  checksum  stamp  balances
      A     ok        0      Ana 440     Beto 770   Camila 870
      B     BAD       5      Diego 790   Elena 710  Felipe 730
      C     ok        0      Gloria 870  Hugo 730   Irene 880

      #  checksum  txn  record  page  contents
      1  ok        T3   update  B     Felipe -40
      2  ok        T3   commit
      3  ok        T1   update  B     Diego -80
      4  ok             image   B     790, 710, 690
      5  ok        T1   update  B     Felipe -80
      6  ok        T1   commit

    Type redo N, skip N or undo N for a record, and then done. New here? Type help.

    > bytes
    0000  50 41 00 00 47 66 8c d3  41 6e 61 20 20 20 01 b8  PA..Gf..Ana   .. page A
    0010  42 65 74 6f 20 20 03 02  43 61 6d 69 6c 61 03 66  Beto  ..Camila.f page A
    0020  50 42 00 05 14 8d 9f bb  44 69 65 67 6f 20 03 16  PB......Diego .. page B
    0030  45 6c 65 6e 61 20 02 c6  46 65 6c 69 70 65 02 da  Elena ..Felipe.. page B
    0040  50 43 00 00 3f 7d f1 ef  47 6c 6f 72 69 61 03 66  PC..?}..Gloria.f page C
    0050  48 75 67 6f 20 20 02 da  49 72 65 6e 65 20 03 70  Hugo  ..Irene .p page C
    0060  00 01 55 03 42 02 ff d8  00 00 00 00 7d 8d 23 8b  ..U.B.......}.#. #1
    0070  00 02 43 03 00 00 00 00  00 00 00 00 6f b9 ff c8  ..C.........o... #2
    0080  00 03 55 01 42 00 ff b0  00 00 00 00 35 ca 9f 69  ..U.B.......5..i #3
    0090  00 04 49 00 42 00 03 16  02 c6 02 b2 83 5d de c0  ..I.B........].. #4
    00a0  00 05 55 01 42 02 ff b0  00 00 00 00 4a e0 44 03  ..U.B.......J.D. #5
    00b0  00 06 43 01 00 00 00 00  00 00 00 00 f1 96 a4 cc  ..C............. #6

    > bytes B
      0020  50 42                    page B
      0022  00 05                    stamp 5
      0024  14 8d 9f bb              checksum, BAD: the other bytes give d1 37 a4 05
      0028  44 69 65 67 6f 20 03 16  Diego 790
      0030  45 6c 65 6e 61 20 02 c6  Elena 710
      0038  46 65 6c 69 70 65 02 da  Felipe 730

    > bytes 4
      0090  00 04        record 4
      0092  49 00        I, an image
      0094  42 00        page B
      0096  03 16        Diego 790
      0098  02 c6        Elena 710
      009a  02 b2        Felipe 690
      009c  83 5d de c0  checksum, ok: the other bytes give 83 5d de c0

    > rdeo 4
    I don't know that one. Try redo 3, or type help.

    > redo 99
    There's no such record. The log ends at record 6.

    > undo 4
    Record 4 changes no balance, so that step would do nothing.

    > redo 4
    Safe. Page B now matches its image, and is stamped 4.

    > redo 5
    Safe. Felipe goes from 690 to 610, and page B is stamped 5.

    > done
    Recovered. Every account has its committed changes, and no others.
      page  checksum  stamp  balances
      A     ok        0      Ana 440     Beto 770   Camila 870
      B     ok        5      Diego 790   Elena 710  Felipe 610
      C     ok        0      Gloria 870  Hugo 730   Irene 880

    No mistakes. Now try the full exercise:
      recover play torn-page 7
    """
  check_run(
    "play torn-page 7 --small",
    ["bytes", "bytes B", "bytes 4", "rdeo 4", "redo 99", "undo 4", "redo 4", "redo 5", "done"],
    0,
    printed,
  )
}

test "solve gives a reason for every step of the hardest trap" with scenarios {
  printed = """
    skip 1   # Page C is stamped 4, so it holds record 1.
    skip 2   # Page B is stamped 3, so it holds record 2.
    skip 3   # Page B is stamped 3, so it holds record 3.
    skip 4   # Page C is stamped 4, so it holds record 4.
    skip 5   # Page A has a later image, in record 8.
    skip 7   # Page B is whole, so it can do without this image.
    redo 8   # Page A is torn, and this is its latest image.
    redo 9   # Page A is stamped 8, and this is its next change.
    redo 10  # Page A is stamped 9, and this is its next change.
    redo 11  # Page B is stamped 3, and this is its next change.
    redo 12  # Page B is stamped 11, and this is its next change.
    redo 13  # Page A is stamped 10, and this is its next change.
    skip 16  # Page C is whole, so it can do without this image.
    undo 3   # Record 17 looks like T1's commit, but its checksum is bad, so T1 never committed. Nothing compensates for record 3.
    undo 2   # T2 aborted in record 6, but an abort only starts a rollback. Nothing compensates for record 2.
    undo 1   # Record 17 looks like T1's commit, but its checksum is bad, so T1 never committed. Nothing compensates for record 1.
    done     # Every page is whole, and holds just the committed changes.
    """
  check_run("solve perfect-storm 3", [], 0, printed)
}

test "a trimmed table is printed again when its rows come back" with scenarios {
  printed = """
    Exercise torn-page 14 --trim
    The power failed, and this is what the disk holds. The trap: the crash came in
    the middle of writing a page.

      page  checksum  stamp  balances
      A     ok        4      Ana 730     Beto 480   Camila 570
      B     BAD       12     Diego 550   Elena 550  Felipe 790
      C     ok        1      Gloria 480  Hugo 500   Irene 610

       #  checksum  txn  record  page  contents
       1  ok             image   C     480, 500, 610
       3  ok             image   A     730, 470, 570
       5  ok        T2   update  B     Felipe +25
       8  ok        T3   update  A     Camila +25
       9  ok        T3   update  B     Felipe -40
      10  ok             image   B     710, 525, 775
      11  ok        T2   update  B     Diego -160
      12  ok        T3   update  B     Felipe +10
      13  ok        T2   update  A     Ana +40
      14  ok        T2   commit
    Left out as finished: T1.

    Type redo N, skip N or undo N for a record, and then done. New here? Type help.

    > redo 3
    Safe. Page A now matches its image, and is stamped 3.
       #  checksum  txn  record  page  contents
       1  ok             image   C     480, 500, 610
       2  ok        T1   update  A     Ana +160
       3  ok             image   A     730, 470, 570  <- redone
       4  ok        T1   update  A     Beto +10
       5  ok        T2   update  B     Felipe +25
       6  ok        T1   update  B     Elena -25
       7  ok        T1   commit
       8  ok        T3   update  A     Camila +25
       9  ok        T3   update  B     Felipe -40
      10  ok             image   B     710, 525, 775
      11  ok        T2   update  B     Diego -160
      12  ok        T3   update  B     Felipe +10
      13  ok        T2   update  A     Ana +40
      14  ok        T2   commit

    > redo 4
    Safe. Beto goes from 470 to 480, and page A is stamped 4.

    > show
      page  checksum  stamp  balances
      A     ok        4      Ana 730     Beto 480   Camila 570
      B     BAD       12     Diego 550   Elena 550  Felipe 790
      C     ok        1      Gloria 480  Hugo 500   Irene 610

       #  checksum  txn  record  page  contents
       1  ok             image   C     480, 500, 610
       2  ok        T1   update  A     Ana +160
       3  ok             image   A     730, 470, 570  <- redone
       4  ok        T1   update  A     Beto +10       <- redone
       5  ok        T2   update  B     Felipe +25
       6  ok        T1   update  B     Elena -25
       7  ok        T1   commit
       8  ok        T3   update  A     Camila +25
       9  ok        T3   update  B     Felipe -40
      10  ok             image   B     710, 525, 775
      11  ok        T2   update  B     Diego -160
      12  ok        T3   update  B     Felipe +10
      13  ok        T2   update  A     Ana +40
      14  ok        T2   commit

    Not finished. To start again:
      recover play torn-page 14 --trim
    """
  check_run("play torn-page 14 --trim", ["redo 3", "redo 4", "show"], 1, printed)
}

test "an image loses its mark when its page is wound back past it" with scenarios {
  printed = """
    Exercise torn-page 4
    The power failed, and this is what the disk holds. The trap: the crash came in
    the middle of writing a page.

      page  checksum  stamp  balances
      A     ok        2      Ana 890     Beto 880   Camila 830
      B     BAD       0      Diego 470   Elena 440  Felipe 780
      C     ok        7      Gloria 810  Hugo 960   Irene 575

       #  checksum  txn  record  page  contents
       1  ok             image   B     480, 480, 780
       2  ok        T1   update  A     Camila +160
       3  ok             image   B     480, 480, 780
       4  ok        T2   update  B     Felipe +160
       5  ok        T2   update  C     Hugo +80
       6  ok        T2   update  A     Beto +80
       7  ok        T3   update  C     Irene +25
       8  ok        T3   update  B     Elena -40
       9  ok        T1   update  B     Diego -10
      10  ok        T1   commit
      11  ok             image   C     810, 960, 575
      12  ok             image   A     890, 960, 830
      13  ok        T2   commit

    Type redo N, skip N or undo N for a record, and then done. New here? Type help.

    > redo 3
    Safe. Page B now matches its image, and is stamped 3.

    > redo 1
    Safe. Page B now matches its image, and is stamped 1.

    > show
      page  checksum  stamp  balances
      A     ok        2      Ana 890     Beto 880   Camila 830
      B     ok        1      Diego 480   Elena 480  Felipe 780
      C     ok        7      Gloria 810  Hugo 960   Irene 575

       #  checksum  txn  record  page  contents
       1  ok             image   B     480, 480, 780  <- redone
       2  ok        T1   update  A     Camila +160
       3  ok             image   B     480, 480, 780
       4  ok        T2   update  B     Felipe +160
       5  ok        T2   update  C     Hugo +80
       6  ok        T2   update  A     Beto +80
       7  ok        T3   update  C     Irene +25
       8  ok        T3   update  B     Elena -40
       9  ok        T1   update  B     Diego -10
      10  ok        T1   commit
      11  ok             image   C     810, 960, 575
      12  ok             image   A     890, 960, 830
      13  ok        T2   commit

    Not finished. To start again:
      recover play torn-page 4
    """
  check_run("play torn-page 4", ["redo 3", "redo 1", "show"], 1, printed)
}

const readme: Str = embed "../README.md"

test "the exercise in README.md runs as it's shown" with scenarios {
  (_, some(example)) = readme.cut_text("```console\n$ recover ") else panic("there's an example")
  (arguments, some(printed)) = example.cut_text("\n```").0.cut('\n') else panic("it has output")
  check_run(arguments, printed.lines().filter_map(line => line.strip_prefix("> ")), 1, printed)
}
