// A tiny database engine, which runs a history of events and leaves the bytes of a crashed disk.
//
// It logs each change before it writes the page. It may write a page before the change commits, or
// not until long after, which is why recovery needs both undo and redo.
import ./disk { Account, Balances, Change, Lsn, Page, PageBytes, PageNumber, Record, Transaction }

// One bit for each of a page's four sectors, which is set if that sector reached the disk.
pub type Sectors = u8 where it <= 0b1111

const whole_page: Sectors = 0b1111

// An event with nothing to act on does nothing, so a history can still run after some of its events
// are taken out. The torn ones are the writes that the crash cut short, and they come last.
pub type Event =
  | change(Change)
  | commit(Transaction)
  | abort(Transaction)
  | compensate(Transaction)  // Takes back its latest update that's still in effect.
  | image(PageNumber)
  | flush(PageNumber)
  | torn_flush(PageNumber, Sectors)
  | torn_commit(Transaction)

pub data History { opening: [Balances; disk.page_count], events: List<Event> }

// What the account's owner is owed. This looks at neither the log nor the pages.
pub fn History.committed_balance(self, account: Account) -> Int {
  var balance = Int(@opening[account.page][account.slot])
  for event in @events {
    if event is :change(change) and change.account == account {
      if @events.has(:commit(change.transaction)) { balance += change.amount }
    }
  }

  balance
}

pub fn History.crash(self) -> List<u8> {
  claim every number: PageNumber {
    disk.log_start + disk.stored_stamp(result, number) * disk.record_size <= result.size
  }

  cached = disk.each_page(number => Page { stamp: 0, balances: @opening[number] })
  stored = disk.each_page(number => disk.encode_page(number, cached[number]))
  var engine = Engine { cached, stored }
  for event in @events { engine.run(event) }

  var bytes = List<u8>()
  for page in engine.stored { bytes.extend(page) }
  bytes + engine.log
}

type Engine {
  cached: [Page; disk.page_count],
  stored: [PageBytes; disk.page_count],
  log: List<u8> = [],
  started: Set<Transaction> = Set(),
  in_effect: List<(Lsn, Change)> = [],
}
  // The log is written first, so no page is ever stamped beyond it.
  claim every page in @cached { page.stamp * disk.record_size <= @log.size }
  claim every page in @stored { Int(page.load_be16(2)) * disk.record_size <= @log.size }

fn Engine.run(edit self, event: Event) {
  match event {
    :change(change) => {
      @started.add(change.transaction)
      @write(:update(change), change)
      @in_effect.push((@last_lsn(), change))
    }
    :commit(transaction) => if @started.has(transaction) { @append(:commit(transaction)) }
    :abort(transaction) => if @started.has(transaction) { @append(:abort(transaction)) }
    :compensate(transaction) => {
      at = @in_effect.find_last_where(((_, change)) => change.transaction == transaction)
        else return
      (lsn, change) = @in_effect.remove(at)
      opposite = Change { ..change, amount: -change.amount }
      @write(:compensation(opposite, lsn), opposite)
    }
    :image(number) => {
      @append(:image(number, @cached[number].balances))
      @cached[number].stamp = @last_lsn()
    }
    :flush(number) => @flush(number, whole_page)
    :torn_flush(number, sectors) => @flush(number, sectors)
    :torn_commit(transaction) => if @started.has(transaction) {
      @append(:commit(transaction))
      end = @log.size
      @log[end - disk.sector_size..].fill(0)
    }
  }
}

fn Engine.last_lsn(self) -> Lsn { @log.size / disk.record_size }

fn Engine.append(edit self, record: Record) {
  @log.extend(disk.encode_record(@last_lsn() + 1, record))
}

fn Engine.write(edit self, record: Record, change: Change) {
  @append(record)
  @cached[change.account.page].balances[change.account.slot] += change.amount
  @cached[change.account.page].stamp = @last_lsn()
}

fn Engine.flush(edit self, number: PageNumber, sectors: Sectors) {
  bytes = disk.encode_page(number, @cached[number])
  @stored[number] = overwritten(@stored[number], bytes, sectors)
}

fn overwritten(stored: PageBytes, fresh: PageBytes, sectors: Sectors) -> PageBytes {
  // The stamp is within one sector, so it's never part old and part new.
  claim result.load_be16(2) == stored.load_be16(2) or result.load_be16(2) == fresh.load_be16(2)

  var bytes = stored
  for at, byte in fresh {
    if has_sector(sectors, at / disk.sector_size) { bytes[at] = byte }
  }

  bytes
}

fn has_sector(sectors: Sectors, sector: Size) -> Bool { (sectors >> sector) & 1 == 1 }
