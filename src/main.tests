// These tests run the real main on a simulated machine.
import server/scenarios { CommandResult, run_command }

const example: [u8] = embed "../examples/monsoon.json"

fn with_tool(scene: fn()) {
  bad = example.replace(`"to": "river"`, `"to": "lake"`)
  scenarios.run(main, autostart: false, files: [("good.json", example), ("bad.json", bad)], scene)
}

test "check sums up a good season" with scenarios {
  with_tool(() => {
    summary = """
      122d in windows of 1d, saved every 10d
      atmosphere steps by 25m
      river steps by 3h
      ocean steps by 1d

      """
    expect run_command("check good.json") == CommandResult { stdout: summary }
  })
}

test "check says what's wrong with a bad one" with scenarios {
  with_tool(() => {
    expect run_command("check bad.json")
      == CommandResult { exit_code: 2, stderr: "monsoon: bad.json: no model is named lake\n" }
    expect run_command("check none.json")
      == CommandResult { exit_code: 2, stderr: "monsoon: none.json: no such file or folder\n" }
  })
}
