// What could truly be said of a record, and which mistakes it bears out, going by the model alone.
// This is a second opinion on the program's words, and has no tests of its own.
import ./mistakes { Mistake }
import ./model { Model, Row }
import ./recovery { Step }

const owners: List<Text> = [
  "Ana", "Beto", "Camila", "Diego", "Elena", "Felipe", "Gloria", "Hugo", "Irene",
]

// What the bytes say about one record that has a page. The lists hold records' numbers.
pub data Facts {
  lsn: Int,
  row: Row,
  page: Text,
  stamp: Int,
  is_torn: Bool,
  commits: List<Int>,
  aborts: List<Int>,
  torn_commits: List<Int>,
  compensations: List<Int>,
  images: List<Int>,
  lacking: List<Int>,
  log_size: Int,
}

pub fn numbers_where(plain: Model, matches: fn(Row) -> Bool) -> List<Int> {
  List.filled_by(plain.log.size, index => index + 1).filter(lsn => matches(plain.log[lsn - 1]))
}

pub fn Facts.new(plain: Model, lsn: Int) -> Facts {
  row = plain.log[lsn - 1]
  stamp = plain.pages[row.page].stamp
  Facts {
    lsn,
    row,
    page: "{Char(u8(65 + row.page))}",
    stamp,
    is_torn: not plain.pages[row.page].is_whole,
    commits: numbers_where(
      plain,
      other => other.kind == 'C' and other.transaction == row.transaction,
    ),
    aborts: numbers_where(
      plain,
      other => other.kind == 'A' and other.transaction == row.transaction,
    ),
    // A torn compensation names a page, and a torn commit doesn't.
    torn_commits: numbers_where(
      plain,
      other => other.kind == '?' and other.page < 0 and other.transaction == row.transaction,
    ),
    compensations: numbers_where(plain, other => other.kind == 'R' and other.numbers[1] == lsn),
    images: numbers_where(plain, other => other.kind == 'I' and other.page == row.page),
    lacking: numbers_where(plain, other => other.kind is 'U' | 'R' and other.page == row.page)
      .filter(other => other > stamp),
    log_size: plain.log.size,
  }
}

pub fn Facts.is_committed(self) -> Bool { @row.kind == 'U' and not @commits.is_empty() }

pub fn Facts.is_loose(self) -> Bool {
  @row.kind == 'U' and @commits.is_empty() and @compensations.is_empty()
}

pub fn Facts.is_on_page(self) -> Bool { not @is_torn and @lsn <= @stamp }

fn Facts.new_stamp(self, step: Step) -> Int {
  if step is :undo(_) { @log_size + 1 } else { @lsn }
}

pub fn Facts.jumped(self, step: Step) -> List<Int> {
  @lacking.filter(other => other < @new_stamp(step))
}

pub fn Facts.bears_out(self, step: Step, mistake: Mistake) -> Bool {
  is_left = step is :skip(_) | :done and not @is_on_page()
  is_kept = step == :done and @is_loose() and @is_on_page()
  match mistake {
    :lost_write => is_left and @is_committed()
    :lost_compensation => is_left and @row.kind == 'R'
    :skipped_history => is_left and @row.kind == 'U' and not @is_committed()
    :double_redo => step is :redo(_) and @is_on_page()
    :jumped_stamp => step is :redo(_) | :undo(_) and not @is_torn and not @jumped(step).is_empty()
    :undid_committed => step is :undo(_) and @is_committed()
    :undid_missing => step is :undo(_) and not @is_torn and not @is_on_page()
    :double_undo => step is :undo(_) and not @compensations.is_empty()
    :undid_compensation => step is :undo(_) and @row.kind == 'R'
    :left_uncommitted => is_kept and @aborts.is_empty() and @torn_commits.is_empty()
    :unfinished_rollback => is_kept and not @aborts.is_empty()
    :trusted_torn_commit => is_kept and not @torn_commits.is_empty()
    :trusted_torn_page => @is_torn
    :skipped_all => false  // No skips stand here. walk.tests checks those.
  }
}

pub fn Facts.about_the_record(self) -> List<Text> {
  if @row.kind == 'I' { return ["Record {@lsn} is an image of page {@page}."] }

  who = "T{@row.transaction}"
  kind: Text = if @row.kind == 'U' { "update" } else { "compensation for record {@row.numbers[1]}" }
  amount = "{if @row.numbers[0] > 0 { "+" } else { "" }}{@row.numbers[0]}"
  var truths: List<Text> = [
    "Record {@lsn} is {who}'s {kind}: {owners[3 * @row.page + @row.slot]} {amount}, on page {@page}.",
  ]
  truths.append(@commits.map(at => "{who} committed in record {at}."))
  truths.append(
    @aborts.map(at => "{who} aborted in record {at}, but an abort only starts a rollback.")
  )
  truths.append(@compensations.map(at => "Record {at} is already its compensation."))
  if @commits.is_empty() {
    truths.push("{who} has no commit record.")
    truths.append(
      @torn_commits.map(
        at => "Record {at} looks like {who}'s commit, but its checksum is bad, so {who} never committed."
      )
    )
  }

  if @is_loose() {
    truths.push("No compensation names record {@lsn}, so it still has to be undone.")
  }

  truths
}

pub fn Facts.about_a_torn_page(self) -> List<Text> {
  image = @images.last() else panic("a torn page has an image")
  [
    "Page {@page}'s checksum is bad, so it's part old and part new, and its stamp of {@stamp} proves nothing.",
    "Writing to it would give it a fresh checksum, and hide the damage.",
    "Redo its image, record {image}, and then the changes to page {@page} after that.",
    if image > @lsn {
      "Page {@page} has a later image, in record {image}."
    } else {
      "Page {@page} is torn, and no image of it comes after record {@lsn}."
    },
  ]
}

pub fn named(records: [Int]) -> Text {
  "{if records.size == 1 { "record" } else { "records" }} {records.map(lsn => "{lsn}").join(", ")}"
}

pub fn Facts.about_a_whole_page(self, step: Step) -> List<Text> {
  stamped = "Page {@page} is stamped {@stamp}, so it"
  var truths: List<Text> = [
    "{stamped} {if @is_on_page() { "holds" } else { "doesn't hold" }} record {@lsn}.",
    "{stamped} still lacks {named(@jumped(step))}.",
    "This step would stamp it {@new_stamp(step)}, which says that it has every change up to there.",
  ]
  if @row.kind == 'I' {
    truths.push("Page {@page} is whole, so it can do without this image.")
  }

  truths
}
