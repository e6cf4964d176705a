// These tests run the real main on a simulated machine.
import server/scenarios { CommandResult, run_command, write_file }

const valley: Str = embed "../examples/valley.map"

fn with_tool(scene: fn()) {
  scenarios.run(main, autostart: false, files: [("valley.map", valley)], scene)
}

test "check says what a map has, or what's wrong with it" with scenarios {
  with_tool(() => {
    expect run_command("check valley.map")
      == CommandResult { stdout: "17 lanes (4 wide), 1 depot, 3 trucks\n" }
    expect run_command("check x")
      == CommandResult { exit_code: 2, stderr: "plow: \"x\": no such file or folder\n" }

    write_file("bad.map", "salt 80\ndepot\n")
    expect run_command("check bad.map")
      == CommandResult { exit_code: 2, stderr: "plow: map line 2: expected depot JUNCTION\n" }
  })
}
