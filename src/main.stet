// The command line, and the only module that reads or prints.
import cli
import io
import printf
import unicode
import ./choice { Choice, Scale }
import ./mistakes { Mistake }
import ./outage { WriteNumber }
import ./safety
import ./session { Session }
import ./traps { Trap }
import ./tutor

// Be the recovery manager: clean up a crashed database by hand.
type Command =
  | list                                   // list the traps, easiest first
  | play(trap: Trap, seed: u64?, Options)  // recover a disk; with no seed, a new one
  | solve(trap: Trap, seed: u64, Options)  // print a worked solution, which play can read
  | dump(trap: Trap, seed: u64, Options)   // write the crashed disk's raw bytes

data Options {
  small: Bool,           // shrink the exercise to the records that make its trap
  keep: Mistake?,        // shrink it, but keep room for this mistake too
  trim: Bool,            // leave finished transactions out of play's log table
  outage: WriteNumber?,  // let the power fail again during write N
}

Command is cli.Cli
Options is cli.Cli { keep as "--keep MISTAKE", outage as "--outage N" }

const not_passed: u8 = 1
const io_failed: u8 = 3

const fresh_seeds = 1_000_000  // Few enough that a seed is easy to read out.

fn choose(trap: Trap, seed: u64, options: Options) -> Choice {
  is_small = options.small or options.keep is not none
  scale: Scale = if is_small {
    :small(options.keep)
  } else if options.trim {
    :trimmed
  } else {
    :full
  }

  Choice { trap, seed, scale, outage: options.outage }
}

fn trap_list() -> Text {
  var rows = List<List<Text>>()
  for trap in Trap.all { rows.push([choice.spelled(trap.name), trap.summary]) }
  unicode.format_table(rows, [])
}

fn solution(chosen: Choice) -> Text {
  crashed = chosen.crashed_disk()
  interruption = tutor.interruption(crashed, chosen.outage)
    else return solution_lines(tutor.worked_solution(crashed))
  solution_lines(interruption.so_far)
    + "# The power failed during that step, so start again from the evidence.\n"
    + solution_lines(tutor.worked_solution(interruption.left))
}

fn solution_lines(steps: [tutor.Advice]) -> Text {
  var text = ""
  for advice in steps {
    text.add("{"{advice.step}".pad_end(7)}  # {advice.reason}\n")
  }

  text
}

fn play(chosen: Choice) -> u8 {
  claim if succeeds {
    result == if last Session.is_clean_pass returned true { 0 } else { 1 }
  }

  // No student passes with a step that the judge refused, or without one that it took for `done`.
  claim if succeeds and result == 0 { safety.try_step never returned false }
  claim if succeeds and result == 0 { safety.try_step(step: :done) returned true }

  var session = Session(chosen), input = io.stdin()
  is_typed = Terminal.is_terminal(:input)
  io.write_stdout(session.opening())
  while session.status == :playing {
    // The sitting remembers what the judge said, so it can speak for the judge at the end.
    invariant if session.can_still_pass() { safety.try_step never returned false }

    // And it only finishes on the judge's word.
    invariant if session.status == :finished { safety.try_step(step: :done) returned true }

    if is_typed { io.write_stdout("\n> ") }
    bytes = input.read_line() else break
    line = bytes.utf8_lossy()

    // Piped steps are echoed, so that the output reads like a sitting.
    if not is_typed {
      io.write_stdout("\n> {printf.replace_control_chars(line)}\n")
    }

    io.write_stdout(session.respond(line))
  }

  io.write_stdout("\n{session.closing()}")
  if session.is_clean_pass() { 0 } else { not_passed }
}

fn run(command: Command) -> u8 {
  match command {
    :list => io.write_stdout(trap_list())
    :play(trap, seed, options) =>
      return play(choose(trap, seed else u64(Random.below(fresh_seeds)), options))
    :solve(trap, seed, options) => io.write_stdout(solution(choose(trap, seed, options)))
    :dump(trap, seed, options) =>
      io.write_stdout(choose(trap, seed, options).crashed_disk().encode())
  }

  0
}

fn main() -> u8 {
  claim every play returned code { result == code }
  claim if play failed _ { result == 3 }

  command = cli.read<Command>("recover") catch e { return cli.report(e) }
  run(command) catch e { io.report(io_failed, "recover: {e}") }
}
