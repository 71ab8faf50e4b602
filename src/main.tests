// These tests run the real main on a simulated machine.
import server/scenarios { becomes_true, run_command, start_command }

fn with_tool(scene: fn()) { scenarios.run(main, autostart: false, scene) }

test "the traps are listed easiest first" with scenarios {
  with_tool(() => {
    lines = run_command("list").stdout.lines()
    expect lines.size == 8
    expect lines[0] == "lost-write            a committed change never reached its page"
  })
}

test "a wrong command line exits with 2" with scenarios {
  with_tool(() => {
    for arguments in [
      "",
      "dump",
      "dump torn 1",
      "dump torn-page -1",
      "dump torn-page 1 --keep nothing",
    ] {
      result = run_command(arguments)
      expect result.exit_code == 2 and result.stdout == ""
    }
  })
}

test "output that can't be written exits with 3" with scenarios {
  with_tool(() => {
    process = start_command("list")
    process.close_output()
    expect process.wait_for_exit(1m) == 3
  })
}

test "only a finished exercise with no unsafe step exits with 0" with scenarios {
  with_tool(() => {
    for (input, code) in [
      ("redo 1\ndone\n", 0),
      ("redo 1\r\ndone", 0),
      ("skip 1\nredo 1\ndone\n", 1),
      ("redo 1\n", 1),
      ("quit\nredo 1\ndone\n", 1),
    ] {
      result = run_command("play lost-write 7 --small", input: input)
      expect result.exit_code == code and result.stderr == ""
    }
  })
}

test "with no seed, the exercise says how to get it again" with scenarios {
  with_tool(() => {
    first = run_command("play torn-commit").stdout
    expect run_command(first.lines()[0].replace("Exercise", "play")).stdout == first
  })
}

test "piped steps are echoed without their control characters" with scenarios {
  with_tool(() => {
    output = run_command("play lost-write 7", input: "\u{1b}[2J\nshow\n").stdout
    expect output.contains("\n> show\n") and not output.contains("\u{1b}")
  })
}

test "at a terminal, each step is answered as it's typed" with scenarios {
  with_tool(() => {
    process = start_command("play lost-write 7 --small", has_terminal: true)
    process.type_text("skip 1\n")
    expect becomes_true(1s, () => process.terminal_output().contains("UNSAFE: skip 1"))
    process.type_text("quit\n")
    expect process.wait_for_exit(1s) == 1
  })
}

test "play accepts what solve prints" with scenarios {
  with_tool(() => {
    for chosen in ["perfect-storm 3", "interrupted-rollback 7 --keep double-undo"] {
      result = run_command("play {chosen}", input: run_command("solve {chosen}").stdout)
      expect result.exit_code == 0 and result.stdout.contains("Recovered.")
    }
  })
}
