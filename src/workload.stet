// Draws random histories: a few transactions that overlap, and pages written at any moment.
import random { Rng }
import ./disk { Change, PageNumber, Transaction }
import ./history { Event, History }

// What becomes of a transaction by the time of the crash.
pub type Fate = commits | stays_open | rolls_back | rollback_cut_short | commit_torn

pub data Recipe { fates: List<Fate>, tears_page: Bool = false }

// An account gets each size at most once, and each is more than all the smaller ones together. So
// two mistakes can't cancel out by luck, and no balance goes below zero.
const sizes: [i16; 5] = [10, 25, 40, 80, 160]

// Only `below` and `shuffle` are used, since the library keeps their results the same in later
// releases. Any change to what's drawn here, or in what order, changes every seed's exercise.
pub fn draw(edit rng: Rng, recipe: Recipe) -> History {
  opening = disk.each_page(_ => disk.each_slot(_ => i16(400 + 10 * rng.below(50))))
  var deck = disk.accounts().flat_map(account => sizes[..].map(size => (account, size)))
  rng.shuffle(edit deck)

  var fates = copy recipe.fates
  rng.shuffle(edit fates)

  var scripts = List<List<Event>>(), last_writes = List<Event>()
  for index, fate in fates {
    transaction = Transaction(index + 1)
    var script = List<Event>()
    for _ in 0..2 + rng.below(2) {
      (account, size) = deck.pop() else panic("the deck outlasts every recipe")
      amount = if rng.below(2) == 0 { size } else { -size }
      script.push(:change(Change { transaction, account, amount }))
    }

    changes = script.size
    match fate {
      :commits => script.push(:commit(transaction))
      :stays_open => {}
      :rolls_back => script.append(rollback(transaction, changes))
      :rollback_cut_short => script.append(rollback(transaction, 1 + rng.below(changes - 1)))
      :commit_torn => last_writes.push(:torn_commit(transaction))
    }

    scripts.push(script)
  }

  var events = interleave(edit rng, scripts)
  for number in 0..disk.page_count {
    if recipe.tears_page { insert_anywhere(edit rng, edit events, :image(number)) }
    insert_anywhere(edit rng, edit events, :flush(number))
  }

  if recipe.tears_page {
    number = PageNumber(rng.below(disk.page_count))
    if rng.below(2) == 0 { insert_anywhere(edit rng, edit events, :image(number)) }
    last_writes.push(:torn_flush(number, u8(1 + rng.below(14))))  // Some sectors, but not all.
  }

  History { opening, events: events + last_writes }
}

fn rollback(transaction: Transaction, steps: Size) -> List<Event> {
  var events = List.filled(steps, Event.compensate(transaction))
  events.insert(0, :abort(transaction))
  events
}

// Keeps each script's own order. Transactions start in the order of their numbers.
fn interleave(edit rng: Rng, take scripts: List<List<Event>>) -> List<Event> {
  var events = List<Event>(), started = 0
  while not scripts.is_empty() {
    at = rng.below(min(started + 1, scripts.size))
    if at == started { started += 1 }
    events.push(scripts[at].remove(0))
    if scripts[at].is_empty() {
      _ = scripts.remove(at)
      started -= 1
    }
  }

  events
}

fn insert_anywhere(edit rng: Rng, edit events: List<Event>, event: Event) {
  events.insert(rng.below(events.size + 1), event)
}
