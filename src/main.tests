// These tests run the real main on a simulated machine. Those of `dispatch` and `account` are in
// scenes/, by subject.
import server/scenarios { CommandResult, run_command, write_file }
import ./scenes/maps { elm, heavy, high, turning_circle, valley }

// Each scene, here and in scenes/, starts on a machine that has these files.
pub fn with_tool(scene: fn()) {
  scenarios.run(
    main,
    autostart: false,
    files: [("valley.map", valley), ("elm.map", elm), ("high.map", high)],
    scene,
  )
}

test "check says what a map has, or what's wrong with it" with scenarios {
  with_tool(() => {
    expect run_command("check valley.map")
      == CommandResult { stdout: "17 lanes (4 wide), 1 depot, 3 trucks\n" }
    expect run_command("check x")
      == CommandResult { exit_code: 2, stderr: "plow: \"x\": no such file or folder\n" }

    write_file("bad.map", "salt 80\ndepot\n")
    expect run_command("check bad.map")
      == CommandResult { exit_code: 2, stderr: "plow: map line 2: expected depot JUNCTION\n" }
  })
}

test "a road may lead back to its own junction only if it's one-way" with scenarios {
  with_tool(() => {
    write_file("county.map", turning_circle)
    expect run_command("check county.map")
      == CommandResult { stdout: "4 lanes (3 wide), 2 depots, 1 truck\n" }

    write_file(
      "county.map",
      "# Our county\n\nsalt 80\nroad Loop Mill Mill 300 3\ndepot Mill\ntruck Ada 600\n",
    )
    result = run_command("check county.map")
    expect result.exit_code == 2 and result.stdout == "" and result.stderr.contains("map line 4")
  })
}

test "a wait or a stretch of nothing is refused" with scenarios {
  with_tool(() => {
    expect run_command("dispatch elm.map {each("--wait 0s", "--stretch 0")}").exit_code == 2
  })
}

test "a rehearsal clears the valley, and can show its radio traffic" with scenarios {
  with_tool(() => {
    result = run_command("rehearse valley.map --seed {each(1..4)} --trouble 10 --radio")
    expect result.exit_code == 0 and result.stdout.contains("Cleared: 17 lanes, 22.750 km")
    expect result.stdout.contains("Z < Ada ready Yard 600\n")
      and result.stdout.contains("Z > Ada go ")
    expect run_command("rehearse valley.map --silence 59s").exit_code == 2
  })
}

test "a rehearsal with a wait of under a minute is refused" with scenarios {
  with_tool(() => {
    write_file("county.map", turning_circle)
    expect run_command("rehearse county.map --wait 59s") == CommandResult {
      exit_code: 2,
      stderr: "plow: a rehearsal needs --silence and --wait of 60s or more\n",
    }
  })
}

test "a rehearsal that leaves a lane exits with 1" with scenarios {
  with_tool(() => {
    write_file("heavy.map", heavy)
    result = run_command("rehearse heavy.map")
    expect result.exit_code == 1 and result.stdout.contains("Remaining: 2 lanes, 10.020 km")
  })
}
