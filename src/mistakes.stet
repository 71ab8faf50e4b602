// Names what's wrong with an unsafe step. It never decides whether a step is unsafe.
import ./disk { Database, Lsn, PageNumber, Record, Transaction }
import ./recovery { Step }
import ./safety

pub table Mistake     | title: Str {
  lost_write          | "loses a committed change"
  lost_compensation   | "loses part of a rollback"
  skipped_history     | "leaves a hole in a page's history"
  double_redo         | "applies a change twice"
  jumped_stamp        | "moves a stamp past changes that the page lacks"
  undid_committed     | "takes back a committed change"
  undid_missing       | "takes back a change that the page never got"
  double_undo         | "takes back a change twice"
  undid_compensation  | "brings back a change that was rolled back"
  left_uncommitted    | "keeps a change that never committed"
  unfinished_rollback | "leaves a rollback half done"
  trusted_torn_commit | "trusts a torn commit"
  trusted_torn_page   | "trusts a torn page"
  skipped_all         | "leaves its page no way to recover"
}

// `lsn` is the record that's at issue. For a torn page at `done`, that's the page's latest image.
pub data Fault { mistake: Mistake, lsn: Lsn }

// What's wrong with the step, given that it's unsafe while `skips` stand. Only `done` can have
// several faults.
pub fn faults(database: Database, step: Step, skips: [Lsn] = []) -> List<Fault> {
  match step {
    :redo(lsn) => [Fault { mistake: redo_mistake(database, lsn), lsn }]
    :skip(lsn) => [Fault { mistake: skip_mistake(database, lsn, skips), lsn }]
    :undo(lsn) => [Fault { mistake: undo_mistake(database, lsn), lsn }]
    :done => unfinished_work(database)
  }
}

fn redo_mistake(database: Database, lsn: Lsn) -> Mistake {
  page = database.pages[database.page_of(lsn)]
  if page.is_torn() { return :trusted_torn_page }
  if lsn <= page.stamp { :double_redo } else { :jumped_stamp }
}

fn skip_mistake(database: Database, lsn: Lsn, skips: [Lsn]) -> Mistake {
  if not skips.is_empty() and safety.is_safe(database, :skip(lsn)) { return :skipped_all }

  // A change after a torn page's stamp wasn't skipped on that stamp's word.
  page = database.pages[database.page_of(lsn)]
  if page.is_torn() and (lsn <= page.stamp or database.log[lsn - 1] is :image(_, _)) {
    return :trusted_torn_page
  }

  :update(change) = database.log[lsn - 1] else return :lost_compensation
  if recovery.is_committed(database.log, change.transaction) {
    :lost_write
  } else {
    :skipped_history
  }
}

// The record, and the fewest standing skips that make it unsafe to skip, in ascending order. The
// groups are tried shortest first, and then lowest first, which settles a tie.
pub fn skipped_together(database: Database, lsn: Lsn, skips: [Lsn]) -> List<Lsn> {
  others = skips.filter(other => database.log[other - 1].page() == database.page_of(lsn)).sorted()
  var groups: List<List<Lsn>> = [[]]
  while not groups.is_empty() {
    group = groups.remove(0)
    if not safety.is_safe(database, :skip(lsn), group) { return (group + [lsn]).sorted() }
    for other in others {
      if group.all(member => member < other) { groups.push(group + [other]) }
    }
  }

  panic("the skip is unsafe while those skips stand")
}

fn undo_mistake(database: Database, lsn: Lsn) -> Mistake {
  :update(change) = database.log[lsn - 1] else return :undid_compensation
  if recovery.is_committed(database.log, change.transaction) { return :undid_committed }
  if recovery.compensation_for(database.log, lsn) is not none { return :double_undo }

  page = database.pages[change.account.page]
  if page.is_torn() { return :trusted_torn_page }
  if lsn > page.stamp { :undid_missing } else { :jumped_stamp }
}

// Every reason why the pages aren't right yet: torn pages first, and then in the log's order.
pub fn unfinished_work(database: Database) -> List<Fault> {
  var found = List<Fault>()
  for number, page in database.pages {
    if page.is_torn() {
      image = recovery.starting_page(database, number)
      found.push(Fault { mistake: :trusted_torn_page, lsn: image.stamp })
    }
  }

  for lsn in 1..=database.log.size {
    if left_wrong(database, lsn) is some(mistake) { found.push(Fault { mistake, lsn }) }
  }

  found
}

// How this record leaves a whole page wrong, if it does.
fn left_wrong(database: Database, lsn: Lsn) -> Mistake? {
  log = database.log
  change = try log[lsn - 1].change()
  page = database.pages[change.account.page]
  if page.is_torn() { return none }

  if log[lsn - 1] is :compensation(_, undoes) {
    return if undoes <= page.stamp < lsn { :lost_compensation } else { none }
  }

  if lsn > page.stamp {
    return if recovery.is_committed(log, change.transaction) { :lost_write } else { none }
  }

  if not recovery.is_loose(log, lsn) { return none }
  if log.has(:abort(change.transaction)) { return :unfinished_rollback }
  if torn_commit_of(log, change.transaction) is none {
    :left_uncommitted
  } else {
    :trusted_torn_commit
  }
}

pub fn torn_commit_of(log: [Record], transaction: Transaction) -> Lsn? {
  recovery.find(
    log,
    record => record is :torn(bytes) and disk.apparent_record(bytes) == :commit(transaction),
  )
}

// Whether a student who had been following the textbook could make this mistake with one step.
// Repeating a step, or acting on a record of their own, doesn't count, since any disk allows that.
// For skipped_all, they may first take other skips, though not of a record that they've redone.
pub fn invites(crashed: Database, mistake: Mistake) -> Bool {
  var untried: List<Step> = [:done]
  for lsn in recovery.find_all(crashed.log, (_, record) => record.page() is not none) {
    untried.extend([:redo(lsn), :skip(lsn), :undo(lsn)])
  }

  var database = copy crashed
  for next in recovery.textbook_steps(crashed) + [Step.done] {
    skips = if mistake == :skipped_all { accepted_skips(database, untried) } else { [] }
    if untried.any(step => makes(database, step, skips, mistake)) { return true }
    untried.retain(step => step != next and not (next is :redo(lsn) and step == :skip(lsn)))
    recovery.apply(edit database, next)
  }

  false
}

// The skips that would stand if the student tried all those in `steps`. If some are safe by
// themselves but not together, one of them is left out, whatever order they're tried in.
fn accepted_skips(database: Database, steps: [Step]) -> List<Lsn> {
  var skips = List<Lsn>()
  for step in steps {
    if step is :skip(lsn) and safety.is_safe(database, step, skips) { skips.push(lsn) }
  }

  skips
}

fn makes(database: Database, step: Step, skips: [Lsn], mistake: Mistake) -> Bool {
  safety.applies(database, step)
    and faults(database, step, skips).any(fault => fault.mistake == mistake)
    and not safety.is_safe(database, step, skips)
}
