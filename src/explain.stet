// Explains a step from the evidence: which records and stamps matter, and whose money is at stake.
import ./disk { Account, Change, Database, Lsn, PageNumber }
import ./mistakes { Fault, Mistake }
import ./recovery { Step }
import ./safety
import ./view { change_text, page_name, records_text }

pub data Harm { account: Account, gets: Int, owed: Int }
pub data Explanation { mistake: Mistake, evidence: List<Text>, premise: Text, harms: List<Harm> }

pub fn unsafe_step(database: Database, step: Step, skips: [Lsn] = []) -> Explanation {
  claim mistakes.faults(database, step, skips).first()?.mistake == result.mistake

  fault = mistakes.faults(database, step, skips).first() else panic("an unsafe step has a fault")
  var evidence = evidence_for(database, step, fault, skips)
  if step != :done or fault.mistake != :trusted_torn_page {
    evidence.insert(0, describe(database, fault.lsn))
  }

  if step == :done and first_redos(database, fault.lsn) is some(advice) { evidence.push(advice) }

  (premise, harms) = consequence(database, step, fault)
  Explanation { mistake: fault.mistake, evidence, premise, harms }
}

pub fn Explanation.sentences(self) -> List<Text> {
  // An outage can tear a page whose balances are right.
  if @harms.is_empty() { return @evidence }

  losses =
    @harms.map(harm => "{harm.account.name()} would end up with {harm.gets} instead of {harm.owed}")
  @evidence + ["{@premise}, {losses.join(", and ")}."]
}

pub fn why_skip(database: Database, lsn: Lsn) -> Text {
  number = database.log[lsn - 1].page() else return "Record {lsn} changes no page."
  name = page_name(number)
  start = recovery.starting_page(database, number)
  if database.pages[number].is_torn() {
    if lsn < start.stamp {
      return "Page {name} has a later image, in record {start.stamp}."
    }
  } else if database.log[lsn - 1] is :image(_, _) {
    return "Page {name} is whole, so it can do without this image."
  } else if lsn <= start.stamp {
    return stamp_evidence(database, lsn)
  }

  "Page {name} can still reach the right balances without record {lsn}."
}

fn describe(database: Database, lsn: Lsn) -> Text {
  page = page_name(database.page_of(lsn))
  if database.log[lsn - 1] is :image(_, _) { return "Record {lsn} is an image of page {page}." }

  change = database.change_in(lsn)
  kind: Text = if database.log[lsn - 1] is :compensation(_, undoes) {
    "compensation for record {undoes}"
  } else {
    "update"
  }

  "Record {lsn} is T{change.transaction}'s {kind}: {change_text(change)}, on page {page}."
}

fn evidence_for(database: Database, step: Step, fault: Fault, skips: [Lsn]) -> List<Text> {
  lsn = fault.lsn
  stamp = stamp_evidence(database, lsn)
  match fault.mistake {
    :lost_write => [
      fate_evidence(database, lsn),
      stamp,
      redo_advice(database, lsn, "A committed change that's missing has to be redone."),
    ]
    :lost_compensation => [
      stamp,
      redo_advice(
        database,
        lsn,
        "Nothing else will take that update back, so its compensation has to be redone.",
      ),
    ]
    :skipped_history => [
      stamp,
      "That page still needs a later redo or an undo, whose stamp would say that it holds record {lsn}.",
      "Recovery would then take back a change that was never made. So redo it, committed or not.",
    ]
    :double_redo => [stamp, "Redo only what comes after a page's stamp."]
    :jumped_stamp => jump_evidence(database, step, lsn)
    :undid_committed => [fate_evidence(database, lsn), "A committed change has to stay."]
    :undid_missing => [stamp, "Only a change that's on its page can be taken off it."]
    :double_undo => [
      "Record {present(recovery.compensation_for(database.log, lsn))} is already its compensation.",
      "Never undo an update twice. If the page lacks that compensation, redo the compensation.",
    ]
    :undid_compensation => [
      "A compensation is itself an undo. It may need a redo, but it's never undone.",
    ]
    :left_uncommitted | :unfinished_rollback | :trusted_torn_commit => [
      fate_evidence(database, lsn),
      stamp,
      "No compensation names record {lsn}, so it still has to be undone.",
    ]
    :trusted_torn_page => tear_evidence(database, step, database.page_of(lsn))
    :skipped_all => {
      name = page_name(database.page_of(lsn))
      needed = view.numbers(mistakes.skipped_together(database, lsn, skips))
      [
        "Page {name} needs a redo of at least one of records {needed}, and this would skip them all.",
      ]
    }
  }
}

// `done` can be refused for a record that's safe to skip, since an image would do in its place.
fn redo_advice(database: Database, lsn: Lsn, demand: Str) -> Text {
  if not safety.is_safe(database, :skip(lsn)) { return demand }
  "Redo it, or rebuild page {page_name(database.page_of(lsn))} from an image."
}

// A refused `done` calls for the undo of a loose update, or the redo of any other record. If that
// step would be refused too, this says what has to come before it.
fn first_redos(database: Database, lsn: Lsn) -> Text? {
  step: Step = if recovery.is_loose(database.log, lsn) { :undo(lsn) } else { :redo(lsn) }
  if safety.is_safe(database, step) { return none }

  name = page_name(database.page_of(lsn))
  "First redo {records_text(jumped(database, step, lsn))}, which page {name} still lacks."
}

fn present(lsn: Lsn?) -> Lsn { lsn else panic("the mistake was named after this record") }

fn stamp_evidence(database: Database, lsn: Lsn) -> Text {
  number = database.page_of(lsn)
  if database.pages[number].is_torn() {
    return "Page {page_name(number)} is torn, and no image of it comes after record {lsn}."
  }

  stamp = database.pages[number].stamp
  verb = if lsn <= stamp { "holds" } else { "doesn't hold" }
  "Page {page_name(number)} is stamped {stamp}, so it {verb} record {lsn}."
}

pub fn fate_evidence(database: Database, lsn: Lsn) -> Text {
  transaction = database.change_in(lsn).transaction
  if recovery.find(database.log, record => record == :commit(transaction)) is some(commit) {
    "T{transaction} committed in record {commit}."
  } else if recovery.find(database.log, record => record == :abort(transaction)) is some(abort) {
    "T{transaction} aborted in record {abort}, but an abort only starts a rollback."
  } else if mistakes.torn_commit_of(database.log, transaction) is some(torn) {
    "Record {torn} looks like T{transaction}'s commit, but its checksum is bad, so T{transaction} never committed."
  } else {
    "T{transaction} has no commit record."
  }
}

fn new_stamp(database: Database, step: Step, lsn: Lsn) -> Int {
  if step is :undo(_) { database.log.size + 1 } else { lsn }
}

// The changes that the page lacks, and that this redo or undo would move its stamp past.
fn jumped(database: Database, step: Step, lsn: Lsn) -> List<Lsn> {
  number = database.page_of(lsn)
  lacking = recovery.changes_after(database.log, number, database.pages[number].stamp)
  lacking.filter(other => other < new_stamp(database, step, lsn))
}

fn jump_evidence(database: Database, step: Step, lsn: Lsn) -> List<Text> {
  number = database.page_of(lsn)
  stamp = database.pages[number].stamp
  [
    "Page {page_name(number)} is stamped {stamp}, so it still lacks {records_text(jumped(database, step, lsn))}.",
    "This step would stamp it {new_stamp(database, step, lsn)}, which says that it has every change up to there.",
    "Redo a page's changes in order, and before you undo anything on it.",
  ]
}

fn tear_evidence(database: Database, step: Step, number: PageNumber) -> List<Text> {
  image = recovery.starting_page(database, number)
  name = page_name(number)
  var evidence: List<Text> = [
    "Page {name}'s checksum is bad, so it's part old and part new, and its stamp of {database.pages[number].stamp} proves nothing.",
  ]
  if step is :redo(_) | :undo(_) {
    evidence.push("Writing to it would give it a fresh checksum, and hide the damage.")
  }

  evidence
    + ["Redo its image, record {image.stamp}, and then the changes to page {name} after that."]
}

// The balances that the step would spoil, and the words for when.
fn consequence(database: Database, step: Step, fault: Fault) -> (Text, List<Harm>) {
  if step is :redo(_) | :undo(_) {
    harmed = safety.harmed_disk(database, step) else panic("the step is unsafe")
    is_halfway = step is :undo(_) and harmed.pages == database.pages
    premise: Text = if is_halfway {
      "If the power failed between this undo's write to the log and its write to the page"
    } else {
      "If recovery went on by the book from there"
    }

    return (
      premise,
      harms(database, disk.accounts(), account => recovery.final_balance(harmed, account)),
    )
  }

  // Several skips together put the whole page at issue, and not one record's account.
  change = if fault.mistake == :skipped_all { none } else { database.log[fault.lsn - 1].change() }
  if step is :skip(_) and change is some(skipped) {
    return (
      "Without it",
      harms(
        database,
        [skipped.account],
        account => recovery.final_balance(database, account) - skipped.amount,
      ),
    )
  }

  number = database.page_of(fault.lsn)
  at_issue = disk.accounts().filter(account => if change is some(left) {
    account == left.account
  } else {
    account.page == number
  })

  (
    "As the page stands",
    harms(database, at_issue, account => database.pages[number].balances[account.slot]),
  )
}

fn harms(database: Database, accounts: [Account], gets: fn(Account) -> Int) -> List<Harm> {
  accounts
    .map(account => Harm {
      account,
      gets: gets(account),
      owed: recovery.final_balance(database, account),
    })
    .filter(harm => harm.gets != harm.owed)
}
