// All that it takes to get an exercise again, on any machine.
import ./disk { Account, Database }
import ./exercise
import ./mistakes { Mistake }
import ./shrink
import ./textbook
import ./traps { Trap }

pub type Scale = full | small(keeping: Mistake?)
pub data Choice { trap: Trap, seed: u64, scale: Scale = :full }

pub fn Choice.crashed_disk(self) -> Database uses nothing {
  claim @trap.is_in(result)
  claim textbook.has_logged_stamps(result)
  claim every account: Account { textbook.outcome(result, account) is not none }

  full = exercise.generate(@trap, @seed)
  match @scale {
    :full => exercise.crashed_disk(full)
    :small(mistake) => exercise.crashed_disk(shrink.shrink(full, @trap, mistake))
  }
}

// A trap's or a mistake's name, as the command line spells it.
pub fn spelled(name: Str) -> Text { name.replace("_", "-") }

// The arguments that choose this exercise.
pub Choice is Shown {
  fn text(self) -> Text {
    options: Text = match @scale {
      :full => ""
      :small(none) => " --small"
      :small(some(mistake)) => " --keep {spelled(mistake.name)}"
    }

    "{spelled(@trap.name)} {@seed}{options}"
  }
}
