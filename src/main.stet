// The command line, and the only module that reads or prints.
import cli
import io
import unicode
import ./choice { Choice }
import ./mistakes { Mistake }
import ./traps { Trap }

// Be the recovery manager: clean up a crashed database by hand.
type Command =
  | list                                  // list the traps, easiest first
  | dump(trap: Trap, seed: u64, Options)  // write the crashed disk's raw bytes

data Options {
  small: Bool,     // shrink the exercise to the records that make its trap
  keep: Mistake?,  // shrink it, but keep room for this mistake too
}

Command is cli.Cli
Options is cli.Cli { keep as "--keep MISTAKE" }

const io_failed: u8 = 3

fn choose(trap: Trap, seed: u64, options: Options) -> Choice {
  is_small = options.small or options.keep is not none
  Choice { trap, seed, scale: if is_small { :small(options.keep) } else { :full } }
}

fn trap_list() -> Text {
  var rows = List<List<Text>>()
  for trap in Trap.all { rows.push([choice.spelled(trap.name), trap.summary]) }
  unicode.format_table(rows, [])
}

fn run(command: Command) -> u8 {
  match command {
    :list => io.write_stdout(trap_list())
    :dump(trap, seed, options) =>
      io.write_stdout(choose(trap, seed, options).crashed_disk().encode())
  }

  0
}

fn main() -> u8 {
  command = cli.read<Command>("recover") catch e { return cli.report(e) }
  run(command) catch e { io.report(io_failed, "recover: {e}") }
}
