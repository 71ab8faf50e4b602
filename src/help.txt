Your job
  Leave every page whole, and every account with its committed changes and no
  others. A step is safe if the power could fail again during it or after it,
  and nothing would be lost or corrupted. Any safe order is accepted.

Steps
  redo N    write record N to its page, and stamp the page N
  skip N    decide that record N needs no redo (it may still need an undo)
  undo N    log a compensation for record N, and write that to the page
  done      open the database for business
  r, s and u are short for the first three. You don't have to type your skips.
  Skips add up: a skip is unsafe if its page can't be made right without
  redoing that record or another that you've skipped. A redo takes its record's
  skip back. It may also reopen the page's later skips, and then says which.

Reading the evidence
  A page's stamp says that it holds every change to it up to that record.
  An update adds to or takes from a balance. It counts only if its transaction
    has a commit record. An abort only says that a rollback began.
  A compensation is an undo that's already in the log. It's redone like an
    update, and never undone.
  An image is a copy of a page's balances. Redoing it replaces the page.
  A BAD checksum means that the crash cut the write short. Such a record counts
    for nothing, and such a page is part old and part new.

Outages
  With --outage N, the power fails once more, during your Nth write. An
  accepted redo is one write. An accepted undo is two: its compensation, and
  then its page. Nothing else writes. A compensation that's cut short stays in
  the log, torn. A page that's cut short may be torn if it has an image, even
  with the right balances, and is otherwise left as it was. The step counts as
  safe, but your marks and skips are forgotten: start again from the evidence.
  An undo is logged first so that the log shows how far it got.

The warning after done
  If an uncommitted update never reached its page, done may be accepted without
  its compensation. But after a new write to that page and another crash,
  recovery would undo it and spoil a balance, so done warns you. A warning
  isn't a mistake. To avoid it, redo the update and then undo it.

Other commands
  show      the pages and the log, as they are now
  bytes     the whole disk in hex; bytes A or bytes 7 explains a page or record
  hint      a safe next step, and why
  shrink    switch to a smaller exercise with the same trap
  help      this page
  quit      stop here

Comments
  A # starts a comment anywhere, unless it begins the word after redo, skip,
  undo, their short forms or bytes, and a digit follows it, as in undo #1.
  A no-break space counts as a space.
