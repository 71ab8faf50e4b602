// The simulated disk: three pages of accounts, and then a log. This module has their bytes, and
// the questions that one record and its page can answer. Those about a whole log are in
// recovery.stet.
//
// Numbers are big-endian, so that they read from left to right in a hex dump.
//
//   A page     0 'P'   1 letter   2 stamp   4 CRC-32 of the other bytes
//              8, 16 and 24 an account each: a name of six bytes, and a balance of two
//   A record   0 number   2 kind   3 transaction   4 page letter   5 slot   6 amount
//              8 the record that it undoes   12 CRC-32 of the bytes before it
//              An image has its page's three balances at 6, 8 and 10.
import crc

pub const sector_size = 8  // The most that the disk writes all or nothing.
pub const page_size = 32
pub const record_size = 16
pub const page_count = 3
pub const slot_count = 3
pub const log_start = page_count * page_size

pub type PageNumber = Int where 0 <= it < page_count
pub type Slot = Int where 0 <= it < slot_count
pub type Transaction = u8
pub type Balances = [i16; slot_count]
pub type PageBytes = [u8; page_size]
pub type RecordBytes = [u8; record_size]

// A log sequence number. The first record is 1, and a page that nothing has changed is stamped 0.
pub type Lsn = Int where 0 <= it <= 0xffff

pub data Account { page: PageNumber, slot: Slot }
pub data Change { transaction: Transaction, account: Account, amount: i16 }

pub type Record =
  | update(Change)
  | compensation(Change, undoes: Lsn)
  | commit(Transaction)
  | abort(Transaction)
  | image(PageNumber, Balances)
  | torn(RecordBytes)  // Its checksum fails, so it counts for nothing, whatever it looks like.

// `bad_checksum` is the checksum that's stored in a page whose other bytes don't match it.
pub data Page { stamp: Lsn, balances: Balances, bad_checksum: u32? = none }

pub data Database { pages: [Page; page_count], log: List<Record> }

pub type Malformed {}

const names: List<Text> = [
  "Ana", "Beto", "Camila", "Diego", "Elena", "Felipe", "Gloria", "Hugo", "Irene",
]

pub fn Account.name(self) -> Str { names[@page * slot_count + @slot] }

pub fn accounts() -> List<Account> {
  claim every account: Account { result.has(account) }

  List.filled_by(names.size, at => Account { page: at / slot_count, slot: at % slot_count })
}

pub fn accounts_on(page: PageNumber) -> List<Account> {
  List.filled_by(slot_count, slot => Account { page, slot })
}

pub fn each_page<T>(make: fn(PageNumber) -> T) -> [T; page_count] { [make(0), make(1), make(2)] }

pub fn each_slot(make: fn(Slot) -> i16) -> Balances { [make(0), make(1), make(2)] }

pub fn page_letter(number: PageNumber) -> u8 { u8('A') + u8(number) }

pub fn page_with_letter(letter: u8) -> PageNumber? { PageNumber.of(Int(letter) - Int('A')) }

pub fn Page.is_torn(self) -> Bool { @bad_checksum is not none }

pub fn Record.change(self) -> Change? {
  match self {
    :update(change) | :compensation(change, _) => change
    :commit(_) | :abort(_) | :image(_, _) | :torn(_) => none
  }
}

// The page that redoing this record would write.
pub fn Record.page(self) -> PageNumber? {
  if self is :image(number, _) { number } else { @change()?.account.page }
}

pub fn Record.is_image_of(self, number: PageNumber) -> Bool {
  self is :image(pictured, _) and pictured == number
}

pub fn Record.is_torn_compensation(self) -> Bool {
  self is :torn(bytes) and apparent_record(bytes) is some(:compensation(_, _))
}

pub fn Database.has_record(self, lsn: Lsn) -> Bool { 1 <= lsn <= @log.size }

pub fn Database.page_of(self, lsn: Lsn) -> PageNumber {
  @log[lsn - 1].page() else panic("the record is for a page")
}

pub fn Database.change_in(self, lsn: Lsn) -> Change {
  @log[lsn - 1].change() else panic("the record is a change")
}

// The stamp of the record's page says that the page holds it, which proves nothing if it's torn.
pub fn Database.stamp_covers(self, lsn: Lsn) -> Bool { lsn <= @pages[@page_of(lsn)].stamp }

pub fn balance_offset(slot: Slot) -> Size { sector_size * (slot + 2) - 2 }

// The checksum that a page with these bytes ought to have.
pub fn page_checksum(bytes: PageBytes) -> u32 { crc.crc32(crc.crc32(0, bytes[..4]), bytes[8..]) }

pub fn record_checksum(bytes: RecordBytes) -> u32 { crc.crc32(0, bytes[..12]) }

pub fn encode_page(number: PageNumber, page: Page) -> PageBytes {
  claim result.load_be16(2) == page.stamp
  claim every slot: Slot {
    load_amount(result, balance_offset(slot)) == page.balances[slot]
  }

  claim page.is_torn() or result.load_be32(4) == page_checksum(result)

  var bytes = [u8(' '); page_size]
  bytes[0] = 'P'
  bytes[1] = page_letter(number)
  bytes.store_be16(2, u16(page.stamp))
  for slot in 0..slot_count {
    name = Account { page: number, slot }.name()
    start = sector_size * (slot + 1)
    bytes[start..start + name.size].copy_from(name)
  }

  for slot, balance in page.balances { bytes.store_be16(balance_offset(slot), u16.wrap(balance)) }
  bytes.store_be32(4, page.bad_checksum else page_checksum(bytes))
  bytes
}

pub fn decode_page(bytes: PageBytes) -> Page {
  stored = bytes.load_be32(4)
  Page {
    stamp: bytes.load_be16(2),
    balances: each_slot(slot => load_amount(bytes, balance_offset(slot))),
    bad_checksum: if stored == page_checksum(bytes) { none } else { stored },
  }
}

pub fn encode_record(lsn: Lsn, record: Record) -> RecordBytes {
  claim record is :torn(_) or result.load_be32(12) == record_checksum(result)
  claim record is :torn(_) or apparent_record(result) == record

  var bytes = [u8(0); record_size]
  bytes.store_be16(0, u16(lsn))
  match record {
    :update(change) => store_change(edit bytes, 'U', change)
    :compensation(change, undoes) => {
      store_change(edit bytes, 'R', change)
      bytes.store_be16(8, u16(undoes))
    }
    :commit(transaction) => (bytes[2], bytes[3]) = ('C', transaction)
    :abort(transaction) => (bytes[2], bytes[3]) = ('A', transaction)
    :image(number, balances) => {
      (bytes[2], bytes[4]) = ('I', page_letter(number))
      bytes.store_be16(6, u16.wrap(balances[0]))
      bytes.store_be16(8, u16.wrap(balances[1]))
      bytes.store_be16(10, u16.wrap(balances[2]))
    }
    :torn(raw) => return raw
  }

  spec unsealed = bytes
  bytes.store_be32(12, record_checksum(bytes))
  prove bytes[..12] == unsealed[..12]
  bytes
}

fn store_change(edit bytes: RecordBytes, kind: u8, change: Change) {
  bytes[2] = kind
  bytes[3] = change.transaction
  bytes[4] = page_letter(change.account.page)
  bytes[5] = u8(change.account.slot)
  bytes.store_be16(6, u16.wrap(change.amount))
}

// Returns none if the checksum holds but the fields mean nothing, which no crash can cause.
pub fn decode_record(bytes: RecordBytes) -> Record? {
  if bytes.load_be32(12) == record_checksum(bytes) { apparent_record(bytes) } else { :torn(bytes) }
}

// What these bytes look like to a reader who doesn't test their checksum.
pub fn apparent_record(bytes: RecordBytes) -> Record? {
  match bytes[2] {
    'U' => :update(try load_change(bytes))
    'R' => :compensation(try load_change(bytes), bytes.load_be16(8))
    'C' => :commit(bytes[3])
    'A' => :abort(bytes[3])
    'I' => :image(
      try page_with_letter(bytes[4]),
      each_slot(slot => load_amount(bytes, 6 + 2 * slot)),
    )
    else => none
  }
}

fn load_change(bytes: RecordBytes) -> Change? {
  account = Account { page: try page_with_letter(bytes[4]), slot: try Slot.of(bytes[5]) }
  Change { transaction: bytes[3], account, amount: load_amount(bytes, 6) }
}

fn load_amount(bytes: [u8], at: Size) -> i16 { i16.wrap(bytes.load_be16(at)) }

// A page's stamp, in the bytes of a whole disk.
pub spec fn stored_stamp(bytes: [u8], number: PageNumber) -> Int {
  bytes.be16(number * page_size + 2) else 0
}

pub fn Database.encode(self) -> List<u8> {
  var bytes = List<u8>()
  for number, page in @pages { bytes.extend(encode_page(number, page)) }
  for index, record in @log { bytes.extend(encode_record(index + 1, record)) }
  bytes
}

pub fn decode(bytes: [u8]) -> Database {
  claim if succeeds {
    bytes.size == log_start + result.log.size * record_size
      and every number: PageNumber { result.pages[number].stamp == stored_stamp(bytes, number) }
  }

  if bytes.size < log_start or (bytes.size - log_start) % record_size != 0 { fail Malformed {} }

  pages = each_page(number => {
    var raw = [u8(0); page_size]
    raw.copy_from(bytes[number * page_size..(number + 1) * page_size])
    decode_page(raw)
  })

  var log = List<Record>()
  for chunk in bytes[log_start..].chunks(record_size) {
    var raw = [u8(0); record_size]
    raw.copy_from(chunk)
    log.push(decode_record(raw) else fail Malformed {})
  }

  Database { pages, log }
}

pub proof fn record_reads_back(lsn: Lsn, record: Record) {
  require record is not :torn(_)
  claim decode_record(encode_record(lsn, record)) == record
}

pub proof fn page_reads_back(number: PageNumber, page: Page) {
  require not page.is_torn()
  claim decode_page(encode_page(number, page)) == page
}
