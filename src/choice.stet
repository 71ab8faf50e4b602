// All that it takes to get an exercise again, on any machine.
import ./disk { Account, Database }
import ./exercise
import ./history { History }
import ./mistakes { Mistake }
import ./shrink
import ./textbook
import ./traps { Trap }

pub type Scale = full | small(keeping: Mistake?)
pub data Choice { trap: Trap, seed: u64, scale: Scale = :full }

pub fn Choice.crashed_disk(self) -> Database uses nothing {
  claim @trap.is_in(result)
  claim textbook.has_logged_stamps(result)
  claim every account: Account { textbook.outcome(result, account) is not none }
  claim @has_right_outcome(result)

  exercise.crashed_disk(@history())
}

// What happened before the crash, which the student never sees.
pub fn Choice.history(self) -> History uses nothing {
  claim exercise.is_fair(result, @trap)

  full = exercise.generate(@trap, @seed)
  match @scale {
    :full => full
    :small(mistake) => shrink.shrink(full, @trap, mistake)
  }
}

// The disk recovers to each account's opening balance plus its committed changes.
pub spec fn Choice.has_right_outcome(self, database: Database) -> Bool {
  if @history() returns history {
    every account: Account {
      textbook.outcome(database, account) == history.committed_balance(account)
    }
  }
}

// A trap's or a mistake's name, as the command line spells it.
pub fn spelled(name: Str) -> Text { name.replace("_", "-") }

// The arguments that choose this exercise.
pub Choice is Shown {
  fn text(self) -> Text {
    options: Text = match @scale {
      :full => ""
      :small(none) => " --small"
      :small(some(mistake)) => " --keep {spelled(mistake.name)}"
    }

    "{spelled(@trap.name)} {@seed}{options}"
  }
}
