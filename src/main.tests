// These tests run the real main on a simulated machine.
import server/scenarios { run_command, start_command }

fn with_tool(scene: fn()) { scenarios.run(main, autostart: false, scene) }

test "the traps are listed easiest first" with scenarios {
  with_tool(() => {
    lines = run_command("list").stdout.lines()
    expect lines.size == 8
    expect lines[0] == "lost-write            a committed change never reached its page"
  })
}

test "a wrong command line exits with 2" with scenarios {
  with_tool(() => {
    for arguments in [
      "",
      "dump",
      "dump torn 1",
      "dump torn-page -1",
      "dump torn-page 1 --keep nothing",
    ] {
      result = run_command(arguments)
      expect result.exit_code == 2 and result.stdout == ""
    }
  })
}

test "output that can't be written exits with 3" with scenarios {
  with_tool(() => {
    process = start_command("list")
    process.close_output()
    expect process.wait_for_exit(1m) == 3
  })
}
