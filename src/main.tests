// These tests run the real main on a simulated machine.
import server/scenarios { CommandResult, run_command }

fn with_tool(scene: fn()) {
  scenarios.run(
    main,
    autostart: false,
    files: [("good.rec", "3 a\n4 -\n"), ("bad.rec", "1 up")],
    scene,
  )
}

test "reads a recording, and says what's wrong with one" with scenarios {
  with_tool(() => {
    expect run_command("good.rec") == CommandResult { stdout: "7 frames\n" }
    expect run_command("bad.rec") == CommandResult {
      exit_code: 2,
      stderr: "desync: bad.rec:1: there's no button `up`, only left, right, a and b\n",
    }

    expect run_command("x")
      == CommandResult { exit_code: 2, stderr: "desync: x: no such file or folder\n" }
  })
}
