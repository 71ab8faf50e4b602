// Shows the evidence, as tables or as bytes. It says what's stored, and never what to do about it.
import unicode
import ./disk { Account, Balances, Change, Database, Lsn, PageNumber, Record, Transaction }
import ./marks { Mark }
import ./trimming

pub fn page_name(number: PageNumber) -> Text { "{Char(disk.page_letter(number))}" }

pub fn signed(amount: i16) -> Text {
  if amount < 0 { "{amount}" } else { "+{amount}" }
}

pub fn numbers(records: [Lsn]) -> Text { records.map(lsn => "{lsn}").join(", ") }

pub fn records_text(records: [Lsn]) -> Text {
  "{if records.size == 1 { "record" } else { "records" }} {numbers(records)}"
}

pub fn change_text(change: Change) -> Text { "{change.account.name()} {signed(change.amount)}" }

fn balance_cells(page: PageNumber, balances: Balances) -> List<Text> {
  [0, 1, 2].map(slot => "{Account { page, slot }.name()} {balances[slot]}")
}

fn checksum_word(is_torn: Bool) -> Text {
  if is_torn { "BAD" } else { "ok" }
}

fn table_text(rows: [List<Text>], alignments: [unicode.Align] = []) -> Text {
  unicode.format_table(rows, alignments).lines().map(line => "  {line.trim_end()}\n").join("")
}

pub fn pages(database: Database) -> Text {
  var rows: List<List<Text>> = [["page", "checksum", "stamp", "balances"]]
  for number, page in database.pages {
    var row: List<Text> = [page_name(number), checksum_word(page.is_torn()), "{page.stamp}"]
    rows.push(row + balance_cells(number, page.balances))
  }

  table_text(rows)
}

// `marks` has what the student has done with each record so far.
pub fn log(database: Database, marks: Map<Lsn, Mark>, left_out: [Transaction] = []) -> Text {
  var rows: List<List<Text>> = [["#", "checksum", "txn", "record", "page", "contents"]]
  for lsn in trimming.rows(database.log, left_out) {
    record = database.log[lsn - 1]
    var row: List<Text> = ["{lsn}", checksum_word(record is :torn(_))]
    row.append(record_cells(record))
    if marks.get(lsn) is some(mark) { row.push("<- {mark.name}") }
    rows.push(row)
  }

  text = table_text(rows, [:right])
  if left_out.is_empty() { return text }
  names = left_out.map(transaction => "T{transaction}").join(", ")
  "{text}Left out as finished: {names}.\n"
}

fn record_cells(record: Record) -> List<Text> {
  match record {
    :update(change) => [
      "T{change.transaction}",
      "update",
      page_name(change.account.page),
      change_text(change),
    ]
    :compensation(change, undoes) => [
      "T{change.transaction}",
      "compensation",
      page_name(change.account.page),
      "{change_text(change)}, undoes {undoes}",
    ]
    :commit(transaction) => ["T{transaction}", "commit", "", ""]
    :abort(transaction) => ["T{transaction}", "abort", "", ""]
    :image(number, balances) => [
      "",
      "image",
      page_name(number),
      "{balances[0]}, {balances[1]}, {balances[2]}",
    ]
    :torn(bytes) => if disk.apparent_record(bytes) is some(seen) {
      record_cells(seen)
    } else {
      ["", "?", "", ""]
    }
  }
}

fn hex_bytes(bytes: [u8]) -> Text { bytes.map(byte => Int(byte).hex(2)).join(" ") }

pub fn hex_dump(database: Database) -> Text {
  bytes = database.encode()
  var text = ""
  for at in 0..bytes.size by disk.record_size {
    row = bytes[at..at + disk.record_size]
    letters = row.map(byte => if byte is ' '..='~' { "{Char(byte)}" } else { "." }).join("")
    label = if at >= disk.log_start {
      "#{(at - disk.log_start) / disk.record_size + 1}"
    } else {
      "page {page_name(at / disk.page_size)}"
    }

    text.add("{at.hex(4)}  {hex_bytes(row[..8])}  {hex_bytes(row[8..])}  {letters} {label}\n")
  }

  text
}

// A run of bytes, and what they mean.
data Field { size: Size, meaning: Text }

fn fields_text(start: Size, bytes: [u8], fields: [Field]) -> Text {
  var rows = List<List<Text>>(), at = 0
  for field in fields {
    rows.push([(start + at).hex(4), hex_bytes(bytes[at..at + field.size]), field.meaning])
    at += field.size
  }

  table_text(rows)
}

fn field(size: Size, meaning: Str) -> Field { Field { size, meaning } }

fn checksum_field(stored: u32, computed: u32) -> Field {
  field(
    4,
    "checksum, {checksum_word(stored != computed)}: the other bytes give {hex_bytes(computed.be_bytes())}",
  )
}

pub fn page_bytes(database: Database, number: PageNumber) -> Text {
  page = database.pages[number]
  bytes = disk.encode_page(number, page)
  var fields: List<Field> = [
    field(2, "page {page_name(number)}"),
    field(2, "stamp {page.stamp}"),
    checksum_field(bytes.load_be32(4), disk.page_checksum(bytes)),
  ]
  for cell in balance_cells(number, page.balances) { fields.push(field(disk.sector_size, cell)) }

  fields_text(number * disk.page_size, bytes, fields)
}

pub fn record_bytes(database: Database, lsn: Lsn) -> Text {
  bytes = disk.encode_record(lsn, database.log[lsn - 1])
  var fields: List<Field> = [field(2, "record {lsn}")]
  fields.append(body_fields(disk.apparent_record(bytes)))
  fields.push(checksum_field(bytes.load_be32(12), disk.record_checksum(bytes)))

  fields_text(disk.log_start + (lsn - 1) * disk.record_size, bytes, fields)
}

// The ten bytes between a record's number and its checksum.
fn body_fields(record: Record?) -> List<Field> {
  match record {
    some(:update(change)) => change_fields("U, an update", change) + [field(4, "unused")]
    some(:compensation(change, undoes)) => change_fields("R, a compensation", change)
      + [field(2, "undoes record {undoes}"), field(2, "unused")]
    some(:commit(transaction)) => [
      field(1, "C, a commit"),
      field(1, "T{transaction}"),
      field(8, "unused"),
    ]
    some(:abort(transaction)) => [
      field(1, "A, an abort"),
      field(1, "T{transaction}"),
      field(8, "unused"),
    ]
    some(:image(number, balances)) => {
      var fields: List<Field> = [field(2, "I, an image"), field(2, "page {page_name(number)}")]
      fields + balance_cells(number, balances).map(cell => field(2, cell))
    }
    some(:torn(_)) | none => [field(10, "unreadable")]
  }
}

fn change_fields(kind: Str, change: Change) -> List<Field> {
  [
    field(1, kind),
    field(1, "T{change.transaction}"),
    field(1, "page {page_name(change.account.page)}"),
    field(1, "slot {change.account.slot}, {change.account.name()}"),
    field(2, "amount {signed(change.amount)}"),
  ]
}
