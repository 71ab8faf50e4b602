// Explains a refused step: first the records and stamps that matter, and then whose money is at
// stake.
import ./disk { Account, Database, Lsn, PageNumber }
import ./explain { describe, fate_evidence, stamp_evidence }
import ./mistakes { Fault, Mistake }
import ./recovery { Step, final_balance }
import ./safety
import ./view { page_name, records_text }

pub data Explanation { mistake: Mistake, evidence: List<Text>, forecast: Forecast }

// The balances that the step would spoil, and the words for when.
pub data Forecast { premise: Text, harms: List<Harm> }
pub data Harm { account: Account, gets: Int, owed: Int }

pub fn explained(database: Database, step: Step, skips: [Lsn] = []) -> Explanation {
  claim mistakes.faults(database, step, skips).first()?.mistake == result.mistake

  fault = mistakes.faults(database, step, skips).first() else panic("an unsafe step has a fault")
  (evidence, forecast) = match step {
    :redo(_) | :undo(_) => (record_evidence(database, step, fault), write_forecast(database, step))
    :skip(_) => (record_evidence(database, step, fault, skips), skip_forecast(database, fault))
    :done => (done_evidence(database, fault), done_forecast(database, fault))
  }

  Explanation { mistake: fault.mistake, evidence, forecast }
}

pub fn Explanation.sentences(self) -> List<Text> {
  // An outage can tear a page whose balances are right.
  if @forecast.harms.is_empty() { return @evidence }

  losses = @forecast.harms.map(
    harm => "{harm.account.name()} would end up with {harm.gets} instead of {harm.owed}"
  )
  @evidence + ["{@forecast.premise}, {losses.join(", and ")}."]
}

fn done_evidence(database: Database, fault: Fault) -> List<Text> {
  // A torn page is at fault itself, so there's no record to describe. The image is only the remedy,
  // and nothing has to be redone before it.
  if fault.mistake == :trusted_torn_page {
    return tear_evidence(database, :done, database.page_of(fault.lsn))
  }

  var evidence = record_evidence(database, :done, fault)
  if first_redos(database, fault.lsn) is some(advice) { evidence.push(advice) }
  evidence
}

// A refused `done` calls for the undo of a loose update, or the redo of any other record. If that
// step would be refused too, this says what has to come before it.
fn first_redos(database: Database, lsn: Lsn) -> Text? {
  step: Step = if recovery.is_loose(database.log, lsn) { :undo(lsn) } else { :redo(lsn) }
  if safety.is_safe(database, step) { return none }

  name = page_name(database.page_of(lsn))
  "First redo {records_text(jumped(database, step, lsn))}, which page {name} still lacks."
}

// What the record at fault is, and then why the step is wrong.
fn record_evidence(database: Database, step: Step, fault: Fault, skips: [Lsn] = []) -> List<Text> {
  var evidence: List<Text> = [describe(database, fault.lsn)]
  evidence.append(reasons(database, step, fault, skips))
  evidence
}

fn reasons(database: Database, step: Step, fault: Fault, skips: [Lsn]) -> List<Text> {
  lsn = fault.lsn
  stamp = stamp_evidence(database, lsn)
  match fault.mistake {
    :lost_write => [
      fate_evidence(database, lsn),
      stamp,
      redo_advice(database, lsn, "A committed change that's missing has to be redone."),
    ]
    :lost_compensation => [
      stamp,
      redo_advice(
        database,
        lsn,
        "Nothing else will take that update back, so its compensation has to be redone.",
      ),
    ]
    :skipped_history => [
      stamp,
      "That page still needs a later redo or an undo, whose stamp would say that it holds record {lsn}.",
      "Recovery would then take back a change that was never made. So redo it, committed or not.",
    ]
    :double_redo => [stamp, "Redo only what comes after a page's stamp."]
    :jumped_stamp => jump_evidence(database, step, lsn)
    :undid_committed => [fate_evidence(database, lsn), "A committed change has to stay."]
    :undid_missing => [stamp, "Only a change that's on its page can be taken off it."]
    :double_undo => [
      "Record {present(recovery.compensation_for(database.log, lsn))} is already its compensation.",
      "Never undo an update twice. If the page lacks that compensation, redo the compensation.",
    ]
    :undid_compensation => [
      "A compensation is itself an undo. It may need a redo, but it's never undone.",
    ]
    :left_uncommitted | :unfinished_rollback | :trusted_torn_commit => [
      fate_evidence(database, lsn),
      stamp,
      "No compensation names record {lsn}, so it still has to be undone.",
    ]
    :trusted_torn_page => tear_evidence(database, step, database.page_of(lsn))
    :skipped_all => {
      name = page_name(database.page_of(lsn))
      needed = view.numbers(mistakes.skipped_together(database, lsn, skips))
      [
        "Page {name} needs a redo of at least one of records {needed}, and this would skip them all.",
      ]
    }
  }
}

// `done` can be refused for a record that's safe to skip, since an image would do in its place.
fn redo_advice(database: Database, lsn: Lsn, demand: Str) -> Text {
  if not safety.is_safe(database, :skip(lsn)) { return demand }
  "Redo it, or rebuild page {page_name(database.page_of(lsn))} from an image."
}

fn present(lsn: Lsn?) -> Lsn { lsn else panic("the mistake was named after this record") }

fn jump_evidence(database: Database, step: Step, lsn: Lsn) -> List<Text> {
  number = database.page_of(lsn)
  stamp = database.pages[number].stamp
  [
    "Page {page_name(number)} is stamped {stamp}, so it still lacks {records_text(jumped(database, step, lsn))}.",
    "This step would stamp it {new_stamp(database, step, lsn)}, which says that it has every change up to there.",
    "Redo a page's changes in order, and before you undo anything on it.",
  ]
}

fn new_stamp(database: Database, step: Step, lsn: Lsn) -> Int {
  if step is :undo(_) { database.log.size + 1 } else { lsn }
}

// The changes that the page lacks, and that this redo or undo would move its stamp past.
fn jumped(database: Database, step: Step, lsn: Lsn) -> List<Lsn> {
  number = database.page_of(lsn)
  lacking = recovery.changes_after(database.log, number, database.pages[number].stamp)
  lacking.filter(other => other < new_stamp(database, step, lsn))
}

fn tear_evidence(database: Database, step: Step, number: PageNumber) -> List<Text> {
  image = recovery.starting_page(database, number)
  name = page_name(number)
  var evidence: List<Text> = [
    "Page {name}'s checksum is bad, so it's part old and part new, and its stamp of {database.pages[number].stamp} proves nothing.",
  ]
  if step is :redo(_) | :undo(_) {
    evidence.push("Writing to it would give it a fresh checksum, and hide the damage.")
  }

  evidence
    + ["Redo its image, record {image.stamp}, and then the changes to page {name} after that."]
}

fn write_forecast(database: Database, step: Step) -> Forecast {
  harmed = safety.harmed_disk(database, step) else panic("the step is unsafe")
  is_halfway = step is :undo(_) and harmed.pages == database.pages
  premise: Text = if is_halfway {
    "If the power failed between this undo's write to the log and its write to the page"
  } else {
    "If recovery went on by the book from there"
  }

  harms = harms_among(database, disk.accounts(), account => final_balance(harmed, account))
  Forecast { premise, harms }
}

fn skip_forecast(database: Database, fault: Fault) -> Forecast {
  // An image, or several skips together, put the whole page at issue, and not one account.
  number = database.page_of(fault.lsn)
  if fault.mistake == :skipped_all or database.log[fault.lsn - 1].is_image_of(number) {
    return as_the_page_stands(database, disk.accounts_on(number))
  }

  skipped = database.change_in(fault.lsn)
  gets = final_balance(database, skipped.account) - skipped.amount
  Forecast { premise: "Without it", harms: harms_among(database, [skipped.account], _ => gets) }
}

fn done_forecast(database: Database, fault: Fault) -> Forecast {
  if fault.mistake == :trusted_torn_page {
    return as_the_page_stands(database, disk.accounts_on(database.page_of(fault.lsn)))
  }

  as_the_page_stands(database, [database.change_in(fault.lsn).account])
}

fn as_the_page_stands(database: Database, accounts: [Account]) -> Forecast {
  harms =
    harms_among(database, accounts, account => database.pages[account.page].balances[account.slot])
  Forecast { premise: "As the page stands", harms }
}

fn harms_among(database: Database, accounts: [Account], gets: fn(Account) -> Int) -> List<Harm> {
  accounts
    .map(account => Harm { account, gets: gets(account), owed: final_balance(database, account) })
    .filter(harm => harm.gets != harm.owed)
}
