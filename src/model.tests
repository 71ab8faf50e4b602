// A slow and plain second opinion on which steps are safe. It reads the disk's bytes for itself,
// runs a whole recovery after every write, and compares that with what the owners are owed. It
// calls nothing of the program's, so keep it that way.
import crc

pub data Row { kind: u8, transaction: Int, page: Int, slot: Int, numbers: List<Int> }
pub data Sheet { stamp: Int, balances: List<Int>, is_whole: Bool, bad_checksum: u32? }
pub data Model { pages: List<Sheet>, log: List<Row>, owed: List<Int> }

fn number_at(bytes: [u8], at: Int) -> Int {
  unsigned = Int(bytes[at]) * 256 + Int(bytes[at + 1])
  if unsigned < 32768 { unsigned } else { unsigned - 65536 }
}

pub fn read(bytes: [u8], take owed: List<Int>) -> Model {
  pages = bytes[..96].chunks(32).map(page => {
    is_whole = page.be32(4) == crc.crc32(0, concat([page[..4], page[8..]]))
    Sheet {
      stamp: number_at(page, 2),
      balances: [14, 22, 30].map(at => number_at(page, at)),
      is_whole,
      bad_checksum: if is_whole { none } else { page.be32(4) },
    }
  })

  log = bytes[96..].chunks(16).map(row => Row {
    kind: if row.be32(12) == crc.crc32(0, row[..12]) { row[2] } else { '?' },
    transaction: row[3],
    page: Int(row[4]) - 65,
    slot: row[5],
    numbers: [6, 8, 10].map(at => number_at(row, at)),
  })

  Model { pages, log, owed }
}

pub fn Model.redo(edit self, lsn: Int) {
  row = copy @log[lsn - 1]
  edit page = @pages[row.page]
  if row.kind == 'I' {
    page.balances = row.numbers
  } else {
    page.balances[row.slot] += row.numbers[0]
  }

  page.stamp = lsn
  page.is_whole = true
  page.bad_checksum = none
}

fn Model.log_undo(edit self, lsn: Int) {
  @log.push(Row { ..@log[lsn - 1], kind: 'R', numbers: [-@log[lsn - 1].numbers[0], lsn, 0] })
}

pub fn Model.undo(edit self, lsn: Int) {
  @log_undo(lsn)
  @redo(@log.size)
}

const owners = "Ana   Beto  CamilaDiego Elena FelipeGloriaHugo  Irene "

fn checksum(page: Int, stamp: Int, balances: [Int]) -> u32 {
  var bytes: List<u8> = ['P', u8(65 + page)]
  bytes.put_be16(u16(stamp))
  for slot, balance in balances {
    bytes.extend(owners.bytes[18 * page + 6 * slot..][..6])
    bytes.put_be16(u16.wrap(balance))
  }

  crc.crc32(0, bytes)
}

// These three are the writes during which the power may fail.
pub fn Model.cut_redo(edit self, lsn: Int) {
  page = @log[lsn - 1].page
  if not @log.any(row => row.kind == 'I' and row.page == page) { return }

  was = copy @pages[page]
  @redo(lsn)
  balances = copy @pages[page].balances
  stored = was.bad_checksum else checksum(page, was.stamp, was.balances)
  is_whole = stored == checksum(page, was.stamp, balances)
  @pages[page] = Sheet {
    stamp: was.stamp,
    balances,
    is_whole,
    bad_checksum: if is_whole { none } else { stored },
  }
}

pub fn Model.cut_compensation(edit self, lsn: Int) {
  @log.push(Row { ..@log[lsn - 1], kind: '?', numbers: [-@log[lsn - 1].numbers[0], 0, 0] })
}

pub fn Model.cut_undo_page(edit self, lsn: Int) {
  @log_undo(lsn)
  @cut_redo(@log.size)
}

fn Model.is_page_right(self, page: Int) -> Bool {
  @pages[page].is_whole and @pages[page].balances == @owed[3 * page..3 * page + 3]
}

pub fn Model.is_right(self) -> Bool { [0, 1, 2].all(page => @is_page_right(page)) }

// Three passes: repair from the earliest image, repeat history, and roll back.
fn recovered(take model: Model) -> Model {
  log = copy model.log
  for index, row in log {
    if row.kind == 'I' and not model.pages[row.page].is_whole { model.redo(index + 1) }
  }

  for index, row in log {
    if row.kind is 'U' | 'R' and index + 1 > model.pages[row.page].stamp { model.redo(index + 1) }
  }

  var committed = List<Int>(), undone = List<Int>()
  for index, row in reverse log {
    if row.kind == 'C' { committed.push(row.transaction) }
    if row.kind == 'R' { undone.push(row.numbers[1]) }
    if row.kind == 'U' and not committed.has(row.transaction) and not undone.has(index + 1) {
      model.undo(index + 1)
    }
  }

  model
}

pub fn survives_a_crash(take model: Model) -> Bool { recovered(model).is_right() }

// The database opens for business, and a new transaction pays into an account and commits. Its page
// is written, the power fails again, and recovery runs.
pub fn after_a_new_write(take model: Model, page: Int, slot: Int, amount: Int) -> Model {
  transaction = 1 + (model.log.map(row => row.transaction).max() else 0)
  model.log.push(Row { kind: 'U', transaction, page, slot, numbers: [amount, 0, 0] })
  model.redo(model.log.size)
  model.log.push(Row { kind: 'C', transaction, page: -1, slot: 0, numbers: [0, 0, 0] })
  model.owed[3 * page + slot] += amount
  recovered(model)
}

// These return the disk after the step, or none if the step isn't safe or can't be taken.
pub fn safe_redo(take model: Model, lsn: Int) -> Model? {
  if model.log[lsn - 1].kind is not 'U' | 'R' | 'I' { return none }
  model.redo(lsn)
  if survives_a_crash(model) { model } else { none }
}

pub fn safe_undo(take model: Model, lsn: Int) -> Model? {
  if model.log[lsn - 1].kind is not 'U' | 'R' { return none }
  model.log_undo(lsn)
  if not survives_a_crash(model) { return none }
  model.redo(model.log.size)
  if survives_a_crash(model) { model } else { none }
}

pub fn Model.page_of(self, lsn: Int) -> Int? {
  if @log[lsn - 1].kind is 'U' | 'R' | 'I' { @log[lsn - 1].page } else { none }
}

pub fn Model.balance(self, page: Int, slot: Int) -> Int { @pages[page].balances[slot] }

pub fn Model.is_image(self, lsn: Int) -> Bool { @log[lsn - 1].kind == 'I' }

// The page's updates and compensations that come after a stamp.
pub fn Model.changes_after(self, page: Int, stamp: Int) -> List<Int> {
  List
    .filled_by(@log.size, index => index + 1)
    .filter(lsn => lsn > stamp and @page_of(lsn) == page and not @is_image(lsn))
}

// The transactions that committed and whose updates the stamps cover, but for those with an update
// that a torn page would lose by going back to an image.
pub fn Model.finished(self) -> List<Int> {
  var transactions = @log.filter(row => row.kind == 'C').map(row => row.transaction)
  var stamps = @pages.map(page => page.stamp)
  for index, row in @log {
    if row.kind == 'I' and not @pages[row.page].is_whole {
      stamps[row.page] = min(stamps[row.page], index + 1)
    }

    if row.kind == 'U' and index + 1 > stamps[row.page] {
      transactions.retain(transaction => transaction != row.transaction)
    }
  }

  transactions.sorted()
}

pub fn can_skip(model: Model, skipped: Int) -> Bool {
  page = model.page_of(skipped) else return true
  can_make_right(model, page, [skipped])
}

// The record is a change, and its page is torn or already holds it.
pub fn Model.is_lucky_redo(self, lsn: Int) -> Bool {
  page = @pages[@log[lsn - 1].page]
  not @is_image(lsn) and (not page.is_whole or lsn <= page.stamp)
}

// Tries every safe order of steps on the page that redoes none of the skipped records.
pub fn can_make_right(model: Model, page: Int, skipped: [Int], allows_luck: Bool = true) -> Bool {
  var seen: List<Model> = [model], next = 0
  while next < seen.size {
    now = copy seen[next]
    next += 1
    if now.is_page_right(page) { return true }
    for index, row in now.log {
      if row.page != page { continue }
      if not skipped.has(index + 1) and safe_redo(now, index + 1) is some(after) {
        if allows_luck or not now.is_lucky_redo(index + 1) { seen.push_unique(after) }
      }

      if safe_undo(now, index + 1) is some(after) {
        if allows_luck or now.pages[page].is_whole { seen.push_unique(after) }
      }
    }
  }

  false
}
