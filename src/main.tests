// These tests run the real main on a simulated machine.
import server/scenarios { becomes_true, run_command, start_command }
import ./recovery
import ./student { spaced_once }

fn with_tool(scene: fn()) { scenarios.run(main, autostart: false, scene) }

test "the traps are listed easiest first" with scenarios {
  with_tool(() => {
    lines = run_command("list").stdout.lines()
    expect lines.size == 8
    expect lines[0] == "lost-write            a committed change never reached its page"
  })
}

test "a wrong command line exits with 2" with scenarios {
  with_tool(() => {
    for arguments in [
      "",
      "dump",
      "dump torn 1",
      "dump torn-page -1",
      "dump torn-page 1 --keep nothing",
      "play lost-write 7 --outage 0",
      "play lost-write 7 --outage",
      "solve lost-write 7 --outage 100",
      "dump lost-write 7 --outage -1",
      "dump lost-write 7 --outage soon",
    ] {
      result = run_command(arguments)
      expect result.exit_code == 2 and result.stdout == ""
    }
  })
}

test "an unknown trap is reported as the TRAP operand" with scenarios {
  with_tool(() => {
    result = run_command("play torn 7")
    expect result.exit_code == 2 and result.stdout == "" and result.stderr.contains("TRAP")
  })
}

test "output that can't be written exits with 3" with scenarios {
  with_tool(() => {
    process = start_command("list")
    process.close_output()
    expect process.wait_for_exit(1m) == 3
  })
}

test "only a finished exercise with no unsafe step exits with 0" with scenarios {
  with_tool(() => {
    for (input, code) in [
      ("redo 1\ndone\n", 0),
      ("redo 1\r\ndone", 0),
      ("skip 1\nredo 1\ndone\n", 1),
      ("redo 1\n", 1),
      ("quit\nredo 1\ndone\n", 1),
    ] {
      result = run_command("play lost-write 7 --small", input: input)
      expect result.exit_code == code and result.stderr == ""
    }
  })
}

test "a line with no verdict doesn't affect the exit code, piped or typed" with scenarios {
  with_tool(() => {
    input = "undo 1, 2\nundo 2\nredo 1\ndone\nredo 1\n"
    expect run_command("play lost-write 7 --small", input: input).exit_code == 0

    process = start_command("play lost-write 7 --small", has_terminal: true)
    process.type_text(input)
    expect process.wait_for_exit(1s) == 0
  })
}

test "with no seed, the exercise says how to get it again" with scenarios {
  with_tool(() => {
    first = run_command("play torn-commit").stdout
    expect run_command(first.lines()[0].replace("Exercise", "play")).stdout == first
  })
}

test "an outage comes last in the title, and may be as late as write 99" with scenarios {
  with_tool(() => {
    lines = run_command("play --outage 99 --keep double-redo torn-page 7").stdout.lines()
    expect lines[0] == "Exercise torn-page 7 --keep double-redo --outage 99"
    expect lines.last() == "  recover play torn-page 7 --keep double-redo --outage 99"
  })
}

test "--trim comes after the seed, and before an outage" with scenarios {
  with_tool(() => {
    lines = run_command("play torn-commit 1 --outage 3 --trim").stdout.lines()
    expect lines[0] == "Exercise torn-commit 1 --trim --outage 3"
    expect lines.last() == "  recover play torn-commit 1 --trim --outage 3"
  })
}

test "--trim is in the usage, and does nothing to a solution or a shrunken exercise"
    with scenarios {
  with_tool(() => {
    expect run_command("play --help").stdout.contains("\n  --trim ")
    for command in [
      "solve already-written 10",
      "play already-written 7 --small",
      "play already-written 7 --keep double-redo",
    ] {
      result = run_command("{command} --trim", input: "done\n")
      expect result.exit_code == 0 and result == run_command(command, input: "done\n")
    }
  })
}

test "piped steps are echoed without their control characters" with scenarios {
  with_tool(() => {
    output = run_command("play lost-write 7", input: "\u{1b}[2J\nshow\n").stdout
    expect output.contains("\n> show\n") and not output.contains("\u{1b}")
  })
}

test "a comment or a no-break space doesn't fail a right answer, and is echoed" with scenarios {
  with_tool(() => {
    for line in ["undo 1 #1st", "undo 1# why", "undo\u{a0}1", "undo\u{a0}1# why", "undo #1 #1st"] {
      input = "#1st try\nbytes #1\n{line}\ndone #2nd step\n"
      result = run_command("play uncommitted 1 --small", input: input)
      expect result.exit_code == 0
      expect result.stdout.contains("\n> #1st try\n\n> bytes #1\n  0060  00 01        record 1\n")
      expect result.stdout.contains("\n> {line}\nSafe. Logged compensation 2.")
    }
  })
}

test "at a terminal, each step is answered as it's typed" with scenarios {
  with_tool(() => {
    process = start_command("play lost-write 7 --small", has_terminal: true)
    process.type_text("skip 1\n")
    expect becomes_true(1s, () => process.terminal_output().contains("UNSAFE: skip 1"))
    process.type_text("quit\n")
    expect process.wait_for_exit(1s) == 1
  })
}

test "play accepts what solve prints" with scenarios {
  with_tool(() => {
    for chosen in ["perfect-storm 3", "interrupted-rollback 7 --keep double-undo"] {
      result = run_command("play {chosen}", input: run_command("solve {chosen}").stdout)
      expect result.exit_code == 0 and result.stdout.contains("Recovered.")
    }
  })
}

test "solve starts again from the evidence after the step that's cut short" with scenarios {
  with_tool(() => {
    expect run_command("solve torn-page 1 --small --outage 1").stdout.lines() == [
      "redo 1   # Page B is torn, and this is its latest image.",
      "# The power failed during that step, so start again from the evidence.",
      "skip 1   # Page B is whole, so it can do without this image.",
      "redo 2   # Page B is stamped 1, and this is its next change.",
      "redo 3   # Page B is stamped 2, and this is its next change.",
      "undo 3   # T2 has no commit record. Nothing compensates for record 3.",
      "done     # Every page is whole, and holds just the committed changes.",
    ]
  })
}

test "wherever the power fails, solve says where, and play passes it with no warning" (
  trap: Trap,
  seed: u64,
  scale: Scale,
) {
  set_time_limit(120s)
  usual = solution(Choice { trap, seed, scale })
  writes = usual.lines().sum(line => match line.first_bytes(4) {
    "redo" => 1
    "undo" => 2
    else => 0
  })

  expect solution(Choice { trap, seed, scale, outage: writes + 1 }) == usual
  for number in 1..=writes {
    chosen = Choice { trap, seed, scale, outage: number }
    steps = solution(chosen)
    (before, some(_)) = steps.cut_text("# The power failed") else panic("the outage comes")
    expect usual.starts_with(before)

    var session = Session(chosen)
    for at, line in steps.lines() {
      reply = session.respond(line)
      expect reply.starts_with("Safe, but the power failed") == (at == before.lines().size - 1)
      expect not reply.contains("Warning") and not reply.contains("lucky")
    }

    expect session.is_clean_pass()
  }
}

type Typed = step(recovery.Step) | hint | shrink | nonsense

// The worked solution, with some other lines among its steps, and perhaps without its last few.
fn answers(chosen: Choice, extras: [(u8, Typed)], left_out: Size) -> Text {
  var lines = tutor.worked_solution(chosen.crashed_disk()).map(advice => "{advice.step}")
  lines.truncate(max(lines.size - left_out, 0))
  for (at, typed) in extras {
    lines.insert(at % (lines.size + 1), match typed {
      :step(:redo(lsn)) => "redo {lsn % 16}"
      :step(:skip(lsn)) => "skip {lsn % 16}"
      :step(:undo(lsn)) => "undo {lsn % 16}"
      :step(:done) => "done"
      :hint => "hint"
      :shrink => "shrink"
      :nonsense => "redo everything"
    })
  }

  lines.join("\n")
}

type Extras = List<(u8, Typed)> where it.size <= 4

test "the exit code and the closing words follow from the replies on the screen" (
  trap: Trap,
  seed: u64,
  extras: Extras,
  is_cut_short: Bool,
) with scenarios {
  set_time_limit(120s)
  with_tool(() => {
    chosen = Choice { trap, seed }
    input = answers(chosen, extras, if is_cut_short { 1 } else { 0 })
    result = run_command("play {chosen}", input: input)

    var decisions = 0, refusals = List<Text>(), is_finished = false, has_shrunk = false
    for exchange in result.stdout.split_text("\n> ").list()[1..] {
      expect not is_finished
      reply = exchange.lines()[1]
      if reply.starts_with("Shrunk to") {
        (decisions, has_shrunk) = (0, true)
        refusals.clear()
      }

      is_finished = reply.starts_with("Recovered.")
      if is_finished or reply.starts_with("Safe.") or reply.starts_with("UNSAFE:") {
        decisions += 1
      }

      step = exchange.lines()[0]
      if reply.strip_prefix("UNSAFE: {step} ") is some(title) {
        refusals.push("step {decisions}, {step}, which {title}")
      }
    }

    expect result.exit_code
      == if is_finished and refusals.is_empty() and not has_shrunk { 0 } else { 1 }
    output = spaced_once(result.stdout)
    expect output.contains("No mistakes") == (is_finished and refusals.is_empty())
    if refusals.first() is some(first) {
      progress = if is_finished { "Finished" } else { "Not finished" }
      count = refusals.size.with_noun("unsafe step", "unsafe steps")
      expect output.contains("{progress}, with {count}. The first was {first}")
    }
  })
}
