import ./samples

test "the tables show each page and record, with the student's marks" {
  expect pages(samples.torn_page()).lines()[..2] == [
    "  page  checksum  stamp  balances",
    "  A     BAD       3      Ana 540     Beto 500   Camila 500",
  ]
  expect log(samples.interrupted_rollback(), Map.of_pairs([(1, Mark.undone)])).lines() == [
    "  #  checksum  txn  record        page  contents",
    "  1  ok        T1   update        A     Ana +40             <- undone",
    "  2  ok        T1   update        A     Beto +25",
    "  3  ok        T1   abort",
    "  4  ok        T1   compensation  A     Beto -25, undoes 2",
  ]
}

test "a trimmed table keeps its numbers, fits its rows, and names what's left out" {
  var records = List.filled(10, samples.update(1, samples.beto, 160))
  records[1] = samples.update(2, samples.ana, 40)
  records.extend([:commit(1), samples.update(3, samples.ana, 10), :commit(3)])
  database = samples.crashed(12, 550, 1940, records)
  expect log(database, Map.of_pairs([(1, Mark.skipped), (2, Mark.redone)]), [1, 3]).lines() == [
    "  #  checksum  txn  record  page  contents",
    "  2  ok        T2   update  A     Ana +40   <- redone",
    "Left out as finished: T1, T3.",
  ]
}

test "a torn commit looks like a commit, apart from its checksum" {
  expect log(samples.torn_commit(), Map()).lines()[2] == "  2  BAD       T1   commit"
  expect record_bytes(samples.torn_commit(), 2)
    .lines()[4]
    .starts_with("  007c  00 00 00 00              checksum, BAD")
}

test "a record's bytes are explained field by field" {
  expect record_bytes(samples.interrupted_rollback(), 4).lines()[..7] == [
    "  0090  00 04        record 4",
    "  0092  52           R, a compensation",
    "  0093  01           T1",
    "  0094  41           page A",
    "  0095  01           slot 1, Beto",
    "  0096  ff e7        amount -25",
    "  0098  00 02        undoes record 2",
  ]
}

// Reads the bytes back out of a listing, checking each row's offset.
fn listed_bytes(listing: Str) -> List<u8> {
  var bytes = List<u8>()
  for line in listing.lines() {
    words = line.words().list()
    expect words[0] == bytes.size.hex(4)
    for word in words[1..].first_items(16) {
      if word.size != 2 { break }
      bytes.push(u8(word.parse_digits(16) else break))
    }
  }

  bytes
}

test "the dump and the explained fields both show every byte of the disk" {
  database = each(samples.torn_page(), samples.torn_commit(), samples.interrupted_rollback())
  var listing = [0, 1, 2].map(number => page_bytes(database, number)).join("")
  for lsn in 1..=database.log.size { listing.add(record_bytes(database, lsn)) }

  expect listed_bytes(listing) == database.encode()
  expect listed_bytes(hex_dump(database)) == database.encode()
}
