// These tests run the real main on a simulated machine.
import random
import server/scenarios { CommandResult, move_clock, power_loss, read_file, remove_file }
import server/scenarios { run_command, set_disk_fault, start_command, wait, write_file }
import ./scenes/maps { ada_does_half, ada_does_it_all, ada_sets_out, ada_takes_main, barn_county }
import ./scenes/maps { elm, farm_county, heavy, high, valley }
import ./scenes/steps { account_is_ahead, account_so_far, cleared_lanes, cleared_rows, expect_run }
import ./scenes/steps { journaled, resumed, say, valley_night, valley_reports }

// Each scene, here and in scenes/, starts on a machine that has these files.
pub fn with_tool(scene: fn()) {
  scenarios.run(
    main,
    autostart: false,
    files: [("valley.map", valley), ("elm.map", elm), ("high.map", high)],
    scene,
  )
}

test "check says what a map has, or what's wrong with it" with scenarios {
  with_tool(() => {
    expect run_command("check valley.map")
      == CommandResult { stdout: "17 lanes (4 wide), 1 depot, 3 trucks\n" }
    expect run_command("check x")
      == CommandResult { exit_code: 2, stderr: "plow: \"x\": no such file or folder\n" }

    write_file("bad.map", "salt 80\ndepot\n")
    expect run_command("check bad.map")
      == CommandResult { exit_code: 2, stderr: "plow: map line 2: expected depot JUNCTION\n" }
  })
}

test "the account's file is kept current, and an earlier one is never replaced" with scenarios {
  with_tool(() => {
    plow = start_command("dispatch elm.map --account tonight")
    say(plow, "Ada ready Yard 500\nAda cleared Elm to Mill 450", ada_sets_out)
    wait(61s)
    plow.signal(:kill)
    saved = read_file("tonight") else ""
    expect saved.starts_with("The pass is still going.") and saved.contains("Cleared: 1 lane,")

    expect run_command("dispatch elm.map --account {each("tonight", "elm.map")}").exit_code == 2
    expect read_file("tonight") == saved and read_file("elm.map") == elm
    expect run_command("dispatch elm.map --account next", input: ada_does_it_all)
      == CommandResult { stdout: "{ada_sets_out}\nall done\n" }
    expect (read_file("next") else "").contains("Cleared: 2 lanes,")
  })
}

test "the plows go on when the disk is full, and the account goes to standard error"
    with scenarios {
  with_tool(() => {
    plow = start_command("dispatch elm.map --account tonight")
    say(plow, "Ada ready Yard 500", ada_sets_out)
    set_disk_fault(:full)
    wait(61s)
    say(plow, "Ada cleared Elm to Mill 450\nAda cleared Elm to Yard 400", "all done")
    expect plow.wait_for_exit(1s) == 3
    expect plow.stderr().contains("Cleared: 2 lanes,")
  })
}

test "the plows go on when the account's disk has hung" with scenarios {
  with_tool(() => {
    write_file("mount/earlier", "")
    plow = start_command("dispatch elm.map --account mount/tonight --silence 90s")
    say(plow, "Ada ready Yard 500", ada_sets_out)
    set_disk_fault(:stalled("mount"))
    wait(91s)
    expect plow.stdout().ends_with("Ada stop: fell silent\n")
    say(plow, ada_does_it_all, ada_sets_out)
    expect plow.wait_for_exit(2m) == 3 and plow.stdout().ends_with("all done\n")
    expect plow.stderr().contains("Cleared: 2 lanes,")
  })
}

test "a wait or a stretch of nothing is refused" with scenarios {
  with_tool(() => {
    expect run_command("dispatch elm.map {each("--wait 0s", "--stretch 0")}").exit_code == 2
  })
}

test "a rehearsal clears the valley, and can show its radio traffic" with scenarios {
  with_tool(() => {
    result = run_command("rehearse valley.map --seed {each(1..4)} --trouble 10 --radio")
    expect result.exit_code == 0 and result.stdout.contains("Cleared: 17 lanes, 22.750 km")
    expect result.stdout.contains("Z < Ada ready Yard 600\n")
      and result.stdout.contains("Z > Ada go ")
    expect run_command("rehearse valley.map --silence 59s").exit_code == 2
  })
}

test "a rehearsal that leaves a lane exits with 1" with scenarios {
  with_tool(() => {
    write_file("heavy.map", heavy)
    result = run_command("rehearse heavy.map")
    expect result.exit_code == 1 and result.stdout.contains("Remaining: 2 lanes, 10.020 km")
  })
}

test "a resumed pass goes on where it stopped, and a complete one only gives its account"
    with scenarios {
  with_tool(() => {
    _ = run_command(journaled, input: ada_does_half)
    wait(1h)
    expect run_command(resumed).stdout.starts_with("\nThe pass is paused: the radio closed.")
    expect run_command(resumed, input: "Ada ready Mill 450").stdout
      .starts_with("Ada job from Mill: plow Elm to Yard\n\n")

    last = run_command(resumed, input: "Ada cleared Elm to Yard 400")
    expect last.exit_code == 0 and last.stdout.starts_with("all done\n\nThe pass ended: every lane")
    before = read_file("night")
    wait(1h)
    expect run_command(resumed, input: "Zed ping\nBo ping\n") == last
      and read_file("night") == before
  })
}

test "a wait that ran out in the gap ends on starting, but silence counts from the resume"
    with scenarios {
  with_tool(() => {
    command = "dispatch high.map --journal night --silence 3m"
    _ = run_command(command, input: "Ada ready Yard 500\nBo ready Yard 500\nAda arrived Yard\n")
    wait(each(10m, 1h))
    if each(true, false) {
      expect run_command(
        "{command} --resume --wait 10m",
        input: each("", "Ada ready Yard 500\n"),
      ).stdout.starts_with("Ada stop: partner is late\nBo stop: partner is not coming\n")
      return
    }

    plow = start_command("{command} --resume --wait 2h")
    wait(179s)
    expect plow.stdout() == ""
    wait(2s)
    expect plow.stdout() == "Ada stop: fell silent\nBo stop: fell silent\n"
  })
}

test "if the clock has gone back, time continues from the last entry" with scenarios {
  with_tool(() => {
    command = "dispatch high.map --journal night --wait 2m"
    first = start_command(command)
    first.type_text("Ada ready Yard 500\nBo ready Yard 500\nAda arrived Yard\n")
    wait(90s)
    first.close_input()
    expect first.wait_for_exit(1s) == 1
    move_clock(-5h)

    plow = start_command("{command} --resume")
    wait(29s)
    expect plow.stdout() == ""
    wait(2s)
    expect plow.stdout().starts_with("Ada stop: partner is late\n")
  })
}

test "a resume drops the journal's last entry if it was cut short" with scenarios {
  with_tool(() => {
    _ = run_command(journaled, input: ada_does_half)
    write_file("night", (read_file("night") else "").cut_text(" to Mill 450").0)
    expect run_command(resumed, input: "Ada ready Yard 500").stdout.starts_with("{ada_sets_out}\n")
    expect account_so_far().stdout.contains("Cleared: 0 lanes,")
  })
}

test "a resume that's refused gives a reason and no orders, and changes no file" with scenarios {
  with_tool(() => {
    _ = run_command(journaled, input: ada_does_half)
    night = read_file("night") else ""
    write_file("damaged", night.replace("450", "451"))
    write_file("torn", night + "1234")
    (arguments, reason) = each(
      ("elm.map --account new", "needs --journal"),
      ("elm.map --journal new", "no such file"),
      ("elm.map --journal damaged --account new", "damaged"),
      ("elm.map --journal high.map --account new", "isn't a journal"),
      ("high.map --journal torn --account new", "different map"),
      ("elm.map --journal torn --account torn", "account"),
      ("elm.map --journal torn --account high.map", "account"),
      ("elm.map --journal torn --account nowhere/new", "account"),
    )

    result = run_command("dispatch --resume {arguments}", input: ada_does_it_all)
    expect result.exit_code == 2 and result.stdout == "" and result.stderr.contains(reason)
    expect read_file("new") is none and read_file("high.map") == high
    expect read_file("torn") == night + "1234"
      and read_file("damaged") == night.replace("450", "451")
  })
}

test "a resume may replace an account that its pass wrote, under any name" with scenarios {
  with_tool(() => {
    plow = start_command("{journaled} --account tonight")
    say(plow, ada_does_half, ada_sets_out)
    wait(each(1s, 61s))
    write_file("copy", read_file("tonight") else "")
    plow.signal(each(:kill, :term))
    _ = plow.wait_for_exit(1s)

    name = each("tonight", "./tonight", "copy", "new")
    expect run_command("{resumed} --account {name}").exit_code == 1
    expect run_command("{resumed} --account {name}", input: "Ada cleared Elm to Yard 400")
      == CommandResult { stdout: "all done\n" }
    expect read_file(name.trim_prefix("./")) == account_so_far().stdout
    expect run_command("{resumed} --account tonight").exit_code == 0
    expect read_file("tonight") == account_so_far().stdout
  })
}

test "a resume may replace an account whose entry was lost, unless a cleared lane was lost too"
    with scenarios {
  with_tool(() => {
    (cut, exit_code) = each(("ended", 1), (" to Mill 450", 2))
    _ = run_command("{journaled} --account tonight", input: ada_does_half)
    write_file("night", (read_file("night") else "").cut_text(cut).0)
    wait(1m)
    shorter = read_file("night") else ""
    expect run_command("{resumed} --account tonight").exit_code == exit_code
    write_file("night", shorter)
    expect run_command("{resumed} --account tonight").exit_code == exit_code
  })
}

test "a resume doesn't replace an account that was edited, or another pass's" with scenarios {
  with_tool(() => {
    _ = run_command("{journaled} --account tonight", input: ada_does_half)
    wait(each(0s, 1m))
    _ = run_command("dispatch elm.map --account other", input: "Bo ready Yard 500")
    (own, other) = (read_file("tonight") else "", read_file("other") else "")
    (name, text) = each(
      ("tonight", own + "Order more salt.\n"),
      ("tonight", own.replace("Ada", "Ann")),
      ("tonight", other),
      ("tonight", ""),
      ("other", other),
    )

    write_file(name, text)
    night = read_file("night")
    expect run_command("{resumed} --account {name}", input: ada_does_it_all) == CommandResult {
      exit_code: 2,
      stderr: "plow: can't use the account: this pass didn't write that file\n",
    }

    expect read_file(name) == text and read_file("night") == night
  })
}

test "a night that's paused twice, ended by the office, and finished the next day" with scenarios {
  with_tool(() => {
    write_file("county.map", farm_county)
    write_file("changed.map", farm_county.replace("Farm 500", "Farm 600"))
    write_file(
      "spaced.map",
      "# The same county.\n\n"
        + farm_county.replace("Elm Mill Barn 1000 2", " Elm   Mill Barn 1000 2  # past the school"),
    )
    write_file("notes.txt", "Order more salt.\n")
    again = "--resume --account account.txt"

    expect_run(
      "county.map --account account.txt",
      [
        "office blocked Spur",
        "Cy ready Yard 0",
        "Cy refilled 0",
        "Ada ready Yard 600",
        "Bo ready Yard 600",
        "Bo arrived Yard",
        "Cy ready Yard 0",
        "Cy ready Yard 0",
      ],
      1,
      [
        "Cy job from Yard: refill at Yard",
        "Cy job from Yard: drive High to Mill, drive Elm to Barn, refill at Barn",
        "Ada job from Yard: drive High to Mill, plow Elm to Barn, plow Elm to Mill",
        "Bo job from Yard: meet Ada for High to Mill",
        "Ada then from Mill: drive Back to Yard, meet Bo for High to Mill",
        "Cy job from Yard: drive High to Mill, drive Elm to Barn, refill at Barn",
        "Cy job from Yard: drive High to Mill, drive Elm to Barn, refill at Barn",
      ],
    )

    expect_run(
      "county.map {again} --stretch 500",
      [
        "Cy ready Yard 0",
        "Ada cleared Elm to Barn 500",
        "Ada cleared Elm to Mill 400",
        "Ada arrived Yard",
        "Bo cleared High to Mill 500",
      ],
      1,
      [
        "Cy stop: radio check",
        "Ada go High to Mill with Bo",
        "Bo go High to Mill with Ada",
        "Bo job from Mill: plow Back to Yard",
      ],
    )

    expect_run(
      "county.map {again}",
      [
        "Bo cleared High to Mill 500",
        "Cy ready Yard 0",
        "Bo down",
        "Cy copy",
        "Cy ready Yard 0",
        "Ada cleared High to Mill 300",
        "office end",
        "Ada cleared Back to Yard 180",
      ],
      1,
      [
        "Cy stop: radio check",
        "Bo stop: broke down",
        "Cy job from Yard: drive High to Mill, drive Elm to Barn, refill at Barn",
        "Ada job from Mill: plow Back to Yard",
        "all done",
      ],
    )

    account = read_file("account.txt") else ""
    expect account.contains("Cleared: 3 lanes,")
      and account.contains("Driven idle: 2.200 km\nDry depots: Yard\n")
    expect account.lines()
      .any(row => row.starts_with("High to Mill") and row.ends_with("Bo and Ada"))

    expect_run("changed.map {again}", ["Ada ready Mill 300"], 2, [])
    expect_run("county.map", ["Ada ready Mill 300"], 2, [])
    expect_run("county.map --resume --account notes.txt", ["Ada ready Mill 300"], 2, [])

    expect_run(
      "spaced.map {again}",
      [
        "Cy ready Yard 0",
        "Cy refilled 600",
        "Cy cleared Back to Yard 480",
        "Ada ping",
        "office open Spur",
        "Cy cleared Spur to Farm 430",
        "Cy cleared Spur to Barn 380",
      ],
      0,
      [
        "Cy job from Yard: refill at Yard",
        "Cy job from Yard: drive High to Mill, plow Back to Yard",
        "Ada stop: not checked in",
        "Cy job from Yard: drive High to Mill, drive Elm to Barn, plow Spur to Farm, plow Spur to Barn",
        "all done",
      ],
    )

    expect_run("county.map {again}", ["Bo ready Yard 600"], 0, ["all done"])
  })
}

test "a kill or a power cut loses no lane that was cleared a second before, and adds none" (
  seed: u32,
) with scenarios {
  with_tool(() => {
    var rng = random.new(seed), plow = start_command(valley_night)
    reports = valley_reports(0)
    var sent = 0
    for _ in 0..3 {
      settled = rng.between(sent, min(sent + 40, reports.size - 1))
      plow.type_text(reports[sent..settled].join(""))
      wait(1s)
      before = cleared_rows(run_command("account valley.map night").stdout)

      sent = rng.between(settled, min(settled + 10, reports.size - 1))
      plow.type_text(reports[settled..sent].join(""))
      wait(1us * rng.below(3000))
      if rng.chance(0.5) { power_loss() } else { plow.signal(:kill) }
      _ = plow.wait_for_exit(1s)

      plow = start_command("{valley_night} --resume")
      wait(1s)
      expect plow.exit_code() is none
      after = cleared_rows(read_file("tonight") else "")
      expect before.all(row => after.has(row))
      expect after.all(row => {
        lane = row.words().list()[..3].join(" ")
        reports[..sent].any(report => report.contains(" cleared {lane} "))
      })
    }
  })
}

test "pausing between any two reports changes no order, and only the account's times" (seed: u32)
    with scenarios {
  with_tool(() => {
    var rng = random.new(seed), orders = "", sent = 0
    reports = valley_reports(seed)
    steady = run_command("dispatch valley.map --account steady", input: reports.join(""))
    expect steady.exit_code == 0
    while sent < reports.size and not orders.ends_with("all done\n") {
      until = min(sent + rng.between(1, 60), reports.size)
      command = if sent == 0 { valley_night } else { "{valley_night} --resume" }
      orders += run_command(command, input: reports[sent..until].join("")).stdout
      sent = until
      wait(1s)
    }

    expect orders == steady.stdout
    expect timeless_rows("tonight") == timeless_rows("steady")
  })
}

// They're sorted, since lanes that were cleared at the same moment come in the map's order.
fn timeless_rows(file: Str) -> List<Text> {
  (read_file(file) else "").lines()
    .map(row => row.words().filter(word => not word.ends_with("Z")).join(" "))
    .sorted()
}

test "whatever fails during a run, it can be resumed with what came before" with scenarios {
  with_tool(() => {
    _ = run_command("{journaled} --account tonight", input: ada_does_half)
    before = cleared_rows(account_so_far().stdout)
    wait(1s)
    result = simulate(
      () => run_command("{resumed} --account tonight", input: "Ada cleared Elm to Yard 400")
    )
    power_loss()

    // The last lane may have reached the account and not the journal.
    is_ahead =
      cleared_rows(read_file("tonight") else "").size > cleared_rows(account_so_far().stdout).size
    if is_ahead {
      expect run_command("{resumed} --account tonight") == account_is_ahead
    }

    name = if is_ahead { "another" } else { "tonight" }

    again = run_command("{resumed} --account {name}")
    after = cleared_rows(read_file(name) else "")
    expect before.size == 1 and after.has(before[0])
    expect again.exit_code == if after.size == 2 { 0 } else { 1 }
    if result.exit_code == 0 { expect after.size == 2 }
  })
}

// The journal is taken away once Ada has her job, and is put back after the pass has paused.
fn pause_without_the_journal(reports: Str) {
  write_file("county.map", barn_county)
  plow = start_command("dispatch county.map --journal night --account account.txt")
  say(plow, "Ada ready Yard 900", ada_takes_main)
  wait(1s)
  night = read_file("night") else panic("there's a journal")
  remove_file("night")
  plow.type_text(reports)
  plow.close_input()
  expect plow.wait_for_exit(6s) == 3
  write_file("night", night)
}

test "a resume keeps an account that's the only record of a lane, until the journal has it too"
    with scenarios {
  with_tool(() => {
    pause_without_the_journal("Ada cleared Main to Mill 800\n")
    before = (read_file("night"), read_file("account.txt"))
    (first, second) =
      ("county.map --resume --account account.txt", "county.map --resume --account second.txt")
    expect run_command("dispatch {first} --journal night", input: "Bo ready Barn 900\n")
      == account_is_ahead
    expect (read_file("night"), read_file("account.txt")) == before

    expect_run(
      second,
      ["Bo ready Barn 900", "Bo cleared Elm to Mill 800", "Bo cleared Elm to Barn 700"],
      1,
      [
        "Bo job from Barn: plow Elm to Mill, plow Elm to Barn",
        "Bo job from Barn: plow Spur to Farm, plow Spur to Barn",
      ],
    )

    // The journal now has more lanes than the account, but not Ada's.
    expect run_command("dispatch {first} --journal night", input: "Ada cleared Main to Mill 800\n")
      == account_is_ahead
    expect_run(second, ["Ada cleared Main to Mill 800"], 1, [])
    expect_run(
      first,
      [
        "Ada cleared Main to Yard 700",
        "Bo cleared Spur to Farm 650",
        "Bo cleared Spur to Barn 600",
      ],
      0,
      ["all done"],
    )
  })
}

test "an account that's later than the journal, but has no more lanes, is replaced" with scenarios {
  with_tool(() => {
    pause_without_the_journal("")
    expect_run("county.map --resume --account account.txt", ["Ada ready Yard 900"], 1, [
      ada_takes_main,
    ])
  })
}

test "whatever the journal has lost or gained, a resume loses no lane of the account" (seed: u32)
    with scenarios {
  with_tool(() => {
    var rng = random.new(seed)
    reports = valley_reports(seed)
    _ = run_command(valley_night, input: reports[..rng.between(0, reports.size)].join(""))
    night = read_file("night") else panic("there's a journal")
    write_file("night", night[..rng.between(night.cut('#').0.size, night.size)])

    // Under another name, the pass may then clear the lost lanes again, or others.
    wait(1m)
    more = reports.filter(report => report.contains(" cleared ") and rng.chance(0.5))
    if rng.chance(0.5) {
      _ = run_command("dispatch valley.map --journal night --resume", input: more.join(""))
    }

    before = (read_file("night"), read_file("tonight"))
    had = cleared_lanes(before.1 else panic("there's an account"))
    on_record = cleared_lanes(run_command("account valley.map night").stdout)
    result = run_command("{valley_night} --resume")
    expect cleared_lanes(read_file("tonight") else "").has_all(had)
    if on_record.has_all(had) {
      expect result.stderr == "" and result.exit_code == if on_record.size == 17 { 0 } else { 1 }
    } else {
      expect result == account_is_ahead and (read_file("night"), read_file("tonight")) == before
    }
  })
}
