// A second power failure, during one of the writes that a recovery makes.
import ./disk { Account, Database, Lsn, Page, PageNumber, Record }
import ./recovery { Step }
import ./safety
import ./textbook { outcome }

// The write during which the power fails. The first is 1.
pub type WriteNumber = Int where 1 <= it <= 99

pub type Write = redo_page | compensation | undo_page

const redo_writes: List<Write> = [:redo_page]
const undo_writes: List<Write> = [:compensation, :undo_page]

// The writes that a step makes if it's accepted, in order.
pub fn writes_of(step: Step) -> [Write] {
  match step {
    :redo(_) => redo_writes
    :undo(_) => undo_writes
    :skip(_) | :done => []
  }
}

// The step's write that the outage cuts short, if any, given how many were made before the step.
pub fn write_cut_short(outage: WriteNumber?, made: Int, step: Step) -> Write? {
  claim result == match (step, outage) {
    (:redo(_), some(number)) if number == made + 1 => some(Write.redo_page)
    (:undo(_), some(number)) if number == made + 1 => some(Write.compensation)
    (:undo(_), some(number)) if number == made + 2 => some(Write.undo_page)
    else => none
  }

  writes_of(step).get((try outage) - made - 1)
}

// The first write of this sort that the book makes, which is the worked solution's too.
pub fn first_write(crashed: Database, sort: Write) -> WriteNumber? {
  writes = recovery.textbook_steps(crashed).flat_map(step => writes_of(step))
  WriteNumber(1 + try writes.find(sort))
}

// The disk that's left if the power fails during this write of a safe step.
pub fn disk_left(before: Database, step: Step, write: Write) -> Database {
  // It changes nothing that's owed.
  claim every account: Account { outcome(result, account) == outcome(before, account) }

  // It loses no record, and moves no stamp.
  claim before.log.is_prefix_of(result.log)
  claim every number: PageNumber { result.pages[number].stamp == before.pages[number].stamp }

  // A compensation is left torn, and its page isn't written.
  claim if write == :compensation {
    result.pages == before.pages and result.log.last() is some(:torn(_))
  }

  // The only page that it can touch is the step's own, and only if an image could mend that.
  claim every number: PageNumber {
    result.pages[number] == before.pages[number]
      or (step is :redo(lsn) | :undo(lsn)
        and before.log[lsn - 1].page() == number
        and textbook.has_image(before.log, number))
  }

  :redo(lsn) | :undo(lsn) = step else panic("no other step writes")
  var after = copy before
  recovery.apply(edit after, step)

  var left = copy before
  match write {
    :compensation => left.log.push(torn_record(after.log.size, after.log[before.log.size]))
    :redo_page | :undo_page => {
      left.log = after.log

      // Nothing could mend a torn page that has no image, so its write is all or nothing.
      number = before.page_of(lsn)
      if recovery.has_image(before.log, number) {
        left.pages[number] = torn_page(number, before.pages[number], after.pages[number])
      }
    }
  }

  if not safety.recovers_alike(before, left) { panic("a safe step survives an outage") }
  left
}

// Only the first sector reaches the disk.
fn torn_record(lsn: Lsn, record: Record) -> Record {
  var bytes = disk.encode_record(lsn, record)
  bytes[disk.sector_size..].fill(0)
  :torn(bytes)
}

// All but the first sector, which has the stamp and the checksum, reach the disk. The page is still
// whole if the new balances are those that the old checksum was made for.
fn torn_page(number: PageNumber, stored: Page, fresh: Page) -> Page {
  claim result.stamp == stored.stamp and result.balances == fresh.balances

  var bytes = disk.encode_page(number, fresh)
  bytes[..disk.sector_size].copy_from(disk.encode_page(number, stored)[..disk.sector_size])
  disk.decode_page(bytes)
}
