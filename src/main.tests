// These tests run the real main on a simulated machine.
import server/scenarios { CommandResult, run_command }

fn with_tool(scene: fn()) {
  scenarios.run(main, autostart: false, files: [("square.txt", "1 2\no o\n")], scene)
}

fn refusal(exit_code: u8, message: Str) -> CommandResult {
  CommandResult { exit_code, stderr: "frog: {message}\n" }
}

test "solve prints the only order" with scenarios {
  with_tool(() => {
    expect run_command("solve square.txt") == CommandResult { stdout: "1 2\n4 3\n" }
    expect run_command("solve -", input: "\u{feff}1 . o") == CommandResult { stdout: "1 . 2\n" }
  })
}

test "solve shows two orders when there are several" with scenarios {
  with_tool(() => {
    result = run_command("solve -", input: "1 o\no o\n")
    expect result.exit_code == 1
    expect result.stdout is "1 2\n4 3\n\n1 4\n2 3\n" | "1 4\n2 3\n\n1 2\n4 3\n"
    expect result.stderr == "frog: more than one order works, and these are two of them\n"
  })
}

test "solve refuses what it can't read or solve" with scenarios {
  with_tool(() => {
    expect run_command("solve -", input: "o 1 o") == refusal(1, "no order works")
    expect run_command("solve -", input: "1 1") == refusal(2, "two pads have the number 1")
    expect run_command("solve x") == refusal(2, "\"x\": no such file or folder")
    expect run_command("solve square.txt --effort 0").exit_code == 2
  })
}
