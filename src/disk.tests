import codec

// The expected bytes were worked out with another CRC-32, Python's.
test "a page and a record have the documented layout" {
  page = encode_page(1, Page { stamp: 7, balances: [500, 256, -1] })
  expect codec.hex(page) == "50420007932c6f8c446965676f2001f4456c656e6120010046656c697065ffff"

  change = Change { transaction: 2, account: Account { page: 2, slot: 1 }, amount: -40 }
  expect codec.hex(encode_record(9, :compensation(change, 4))) == "000952024301ffd800040000c8a27f2b"
}

test "a disk reads back as it was written" (pages: [(Lsn, Balances); 3], records: List<Record>) {
  database = Database {
    pages: each_page(number => Page { stamp: pages[number].0, balances: pages[number].1 }),
    log: records.filter(record => record is not :torn(_)),
  }

  expect decode(database.encode()) == database
}

test "one changed byte tears a page" (stamp: Lsn, balances: Balances, flipped: u8) {
  var bytes = encode_page(0, Page { stamp, balances })
  bytes[each(0..page_size)] ^= flipped
  expect decode_page(bytes).is_torn() == (flipped != 0)
}

test "a torn page and a torn record keep their bytes" {
  var page = encode_page(2, Page { stamp: 1, balances: [1, 2, 3] })
  page[16..].copy_from(encode_page(2, Page { stamp: 2, balances: [1, 5, 3] })[16..])
  expect decode_page(page).is_torn() and encode_page(2, decode_page(page)) == page

  var record = encode_record(5, :commit(3))
  record[sector_size..].fill(0)
  expect decode_record(record) == :torn(record) and encode_record(5, :torn(record)) == record
  expect apparent_record(record) == :commit(3)
}

test "a disk that no crash could leave is refused" {
  var record = [u8(0); record_size]
  record.store_be32(12, record_checksum(record))
  expect decode(List.filled(log_start, u8(0)) + copy record[..]) fails Malformed {}
  expect decode(List.filled(each(0, log_start - 1, log_start + 1), u8(0))) fails Malformed {}
}
