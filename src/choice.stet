// All that it takes to get an exercise again, on any machine.
import ./disk { Account, Database }
import ./exercise
import ./history { History }
import ./mistakes { Mistake, invites }
import ./outage { WriteNumber }
import ./shrink
import ./textbook
import ./traps { Trap }

pub type Scale =
  | full
  | trimmed  // The full exercise, with its finished transactions left out of the log table.
  | small(keeping: Mistake?)

pub data Choice { trap: Trap, seed: u64, scale: Scale = :full, outage: WriteNumber? = none }

pub fn Choice.crashed_disk(self) -> Database uses nothing {
  claim @trap.is_in(result)
  claim textbook.has_logged_stamps(result)
  claim every account: Account { textbook.outcome(result, account) is not none }
  claim @has_right_outcome(result)
  claim @scale is :full | :trimmed or result.log.size < log_size(exercise.generate(@trap, @seed))

  exercise.crashed_disk(@history())
}

pub proof fn outage_changes_no_crashed_disk(choice: Choice) {
  claim choice.crashed_disk() == Choice { ..choice, outage: none }.crashed_disk()
}

pub proof fn trim_changes_no_crashed_disk(choice: Choice) {
  require choice.scale == :trimmed

  spec full = Choice { ..choice, scale: :full }
  claim if choice.crashed_disk() returns trimmed {
    if full.crashed_disk() returns untrimmed { trimmed == untrimmed }
  }
}

// What happened before the crash, which the student never sees.
pub fn Choice.history(self) -> History uses nothing {
  claim exercise.is_fair(result, @trap)
  claim @scale is :full | :trimmed or log_size(result) < log_size(exercise.generate(@trap, @seed))
  claim if @scale is :small(some(mistake))
      and invites(exercise.crashed_disk(exercise.generate(@trap, @seed)), mistake) {
    invites(exercise.crashed_disk(result), mistake)
  }

  full = exercise.generate(@trap, @seed)
  :small(mistake) = @scale else return full
  small = shrink.shrink(full, @trap, mistake)
  if log_size(small) >= log_size(full) { panic("every recipe has records to spare") }
  small
}

fn log_size(history: History) -> Size { exercise.crashed_disk(history).log.size }

// The disk recovers to each account's opening balance plus its committed changes.
pub spec fn Choice.has_right_outcome(self, database: Database) -> Bool {
  if @history() returns history {
    every account: Account {
      textbook.outcome(database, account) == history.committed_balance(account)
    }
  }
}

// A trap's or a mistake's name, as the command line spells it.
pub fn spelled(name: Str) -> Text { name.replace("_", "-") }

// The arguments that choose this exercise.
pub Choice is Shown {
  fn text(self) -> Text {
    options: Text = match @scale {
      :full => ""
      :trimmed => " --trim"
      :small(none) => " --small"
      :small(some(mistake)) => " --keep {spelled(mistake.name)}"
    }

    last: Text = if @outage is some(number) { " --outage {number}" } else { "" }
    "{spelled(@trap.name)} {@seed}{options}{last}"
  }
}
