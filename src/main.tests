// These tests run the real main on a simulated machine.
import server/scenarios { CommandResult, run_command, start_command, write_file }

const sections = "section,pages,columns,depth\nNews,A1-A2,3,6\n"

fn with_tool(scene: fn()) {
  scenarios.run(main, autostart: false, files: [("sections.csv", sections)], scene)
}

test "lists the pages" with scenarios {
  with_tool(() => {
    expect run_command("sections.csv")
      == CommandResult { stdout: "A1 News, 3 × 6 in\nA2 News, 3 × 6 in\n" }
  })
}

test "a file that's missing or wrong ends the tool with 2" with scenarios {
  with_tool(() => {
    expect run_command("x")
      == CommandResult { exit_code: 2, stderr: "dummy: x: no such file or folder\n" }
    write_file("bad.csv", "section,pages,columns,depth\nNews,A1,6,\n")
    expect run_command("bad.csv")
      == CommandResult { exit_code: 2, stderr: "dummy: bad.csv, line 2: depth is blank\n" }
  })
}

test "a reader that goes away ends the tool with 141" with scenarios {
  with_tool(() => {
    process = start_command("sections.csv")
    process.close_output()
    expect process.wait_for_exit(1m) == 141
  })
}
