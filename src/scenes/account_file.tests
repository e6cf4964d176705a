// The file that `--account` names: saving it, and which of them a resume may replace.
import random
import server/scenarios { CommandResult, read_file, remove_file, run_command, set_disk_fault }
import server/scenarios { start_command, wait, write_file }
import ../main { with_tool }
import ./maps { ada_does_half, ada_does_it_all, ada_sets_out, ada_takes_main, barn_county, elm }
import ./steps { account_is_ahead, account_so_far, cleared_lanes, expect_run, journaled, resumed }
import ./steps { say, valley_night, valley_reports }

test "the account's file is kept current, and an earlier one is never replaced" with scenarios {
  with_tool(() => {
    plow = start_command("dispatch elm.map --account tonight")
    say(plow, "Ada ready Yard 500\nAda cleared Elm to Mill 450", ada_sets_out)
    wait(61s)
    plow.signal(:kill)
    saved = read_file("tonight") else ""
    expect saved.starts_with("The pass is still going.") and saved.contains("Cleared: 1 lane,")

    expect run_command("dispatch elm.map --account {each("tonight", "elm.map")}").exit_code == 2
    expect read_file("tonight") == saved and read_file("elm.map") == elm
    expect run_command("dispatch elm.map --account next", input: ada_does_it_all)
      == CommandResult { stdout: "{ada_sets_out}\nall done\n" }
    expect (read_file("next") else "").contains("Cleared: 2 lanes,")
  })
}

test "the plows go on when the disk is full, and the account goes to standard error"
    with scenarios {
  with_tool(() => {
    plow = start_command("dispatch elm.map --account tonight")
    say(plow, "Ada ready Yard 500", ada_sets_out)
    set_disk_fault(:full)
    wait(61s)
    say(plow, "Ada cleared Elm to Mill 450\nAda cleared Elm to Yard 400", "all done")
    expect plow.wait_for_exit(1s) == 3
    expect plow.stderr().contains("Cleared: 2 lanes,")
  })
}

test "the plows go on when the account's disk has hung" with scenarios {
  with_tool(() => {
    write_file("mount/earlier", "")
    plow = start_command("dispatch elm.map --account mount/tonight --silence 90s")
    say(plow, "Ada ready Yard 500", ada_sets_out)
    set_disk_fault(:stalled("mount"))
    wait(91s)
    expect plow.stdout().ends_with("Ada stop: fell silent\n")
    say(plow, ada_does_it_all, ada_sets_out)
    expect plow.wait_for_exit(2m) == 3 and plow.stdout().ends_with("all done\n")
    expect plow.stderr().contains("Cleared: 2 lanes,")
  })
}

test "a resume may replace an account that its pass wrote, under any name" with scenarios {
  with_tool(() => {
    plow = start_command("{journaled} --account tonight")
    say(plow, ada_does_half, ada_sets_out)
    wait(each(1s, 61s))
    write_file("copy", read_file("tonight") else "")
    plow.signal(each(:kill, :term))
    _ = plow.wait_for_exit(1s)

    name = each("tonight", "./tonight", "copy", "new")
    expect run_command("{resumed} --account {name}").exit_code == 1
    expect run_command("{resumed} --account {name}", input: "Ada cleared Elm to Yard 400")
      == CommandResult { stdout: "all done\n" }
    expect read_file(name.trim_prefix("./")) == account_so_far().stdout
    expect run_command("{resumed} --account tonight").exit_code == 0
    expect read_file("tonight") == account_so_far().stdout
  })
}

test "a resume may replace an account whose entry was lost, unless a cleared lane was lost too"
    with scenarios {
  with_tool(() => {
    (cut, exit_code) = each(("ended", 1), (" to Mill 450", 2))
    _ = run_command("{journaled} --account tonight", input: ada_does_half)
    write_file("night", (read_file("night") else "").cut_text(cut).0)
    wait(1m)
    shorter = read_file("night") else ""
    expect run_command("{resumed} --account tonight").exit_code == exit_code
    write_file("night", shorter)
    expect run_command("{resumed} --account tonight").exit_code == exit_code
  })
}

test "a resume doesn't replace an account that was edited, or another pass's" with scenarios {
  with_tool(() => {
    _ = run_command("{journaled} --account tonight", input: ada_does_half)
    wait(each(0s, 1m))
    _ = run_command("dispatch elm.map --account other", input: "Bo ready Yard 500")
    (own, other) = (read_file("tonight") else "", read_file("other") else "")
    (name, text) = each(
      ("tonight", own + "Order more salt.\n"),
      ("tonight", own.replace("Ada", "Ann")),
      ("tonight", other),
      ("tonight", ""),
      ("other", other),
    )

    write_file(name, text)
    night = read_file("night")
    expect run_command("{resumed} --account {name}", input: ada_does_it_all) == CommandResult {
      exit_code: 2,
      stderr: "plow: can't use the account: this pass didn't write that file\n",
    }

    expect read_file(name) == text and read_file("night") == night
  })
}

// The journal is taken away once Ada has her job, and is put back after the pass has paused.
fn pause_without_the_journal(reports: Str) {
  write_file("county.map", barn_county)
  plow = start_command("dispatch county.map --journal night --account account.txt")
  say(plow, "Ada ready Yard 900", ada_takes_main)
  wait(1s)
  night = read_file("night") else panic("there's a journal")
  remove_file("night")
  plow.type_text(reports)
  plow.close_input()
  expect plow.wait_for_exit(6s) == 3
  write_file("night", night)
}

test "a resume keeps an account that's the only record of a lane, until the journal has it too"
    with scenarios {
  with_tool(() => {
    pause_without_the_journal("Ada cleared Main to Mill 800\n")
    before = (read_file("night"), read_file("account.txt"))
    (first, second) =
      ("county.map --resume --account account.txt", "county.map --resume --account second.txt")
    expect run_command("dispatch {first} --journal night", input: "Bo ready Barn 900\n")
      == account_is_ahead
    expect (read_file("night"), read_file("account.txt")) == before

    expect_run(
      second,
      ["Bo ready Barn 900", "Bo cleared Elm to Mill 800", "Bo cleared Elm to Barn 700"],
      1,
      [
        "Bo job from Barn: plow Elm to Mill, plow Elm to Barn",
        "Bo job from Barn: plow Spur to Farm, plow Spur to Barn",
      ],
    )

    // The journal now has more lanes than the account, but not Ada's.
    expect run_command("dispatch {first} --journal night", input: "Ada cleared Main to Mill 800\n")
      == account_is_ahead
    expect_run(second, ["Ada cleared Main to Mill 800"], 1, [])
    expect_run(
      first,
      [
        "Ada cleared Main to Yard 700",
        "Bo cleared Spur to Farm 650",
        "Bo cleared Spur to Barn 600",
      ],
      0,
      ["all done"],
    )
  })
}

test "an account that's later than the journal, but has no more lanes, is replaced" with scenarios {
  with_tool(() => {
    pause_without_the_journal("")
    expect_run("county.map --resume --account account.txt", ["Ada ready Yard 900"], 1, [
      ada_takes_main,
    ])
  })
}

test "whatever the journal has lost or gained, a resume loses no lane of the account" (seed: u32)
    with scenarios {
  with_tool(() => {
    var rng = random.new(seed)
    reports = valley_reports(seed)
    _ = run_command(valley_night, input: reports[..rng.between(0, reports.size)].join(""))
    night = read_file("night") else panic("there's a journal")
    write_file("night", night[..rng.between(night.cut('#').0.size, night.size)])

    // Under another name, the pass may then clear the lost lanes again, or others.
    wait(1m)
    more = reports.filter(report => report.contains(" cleared ") and rng.chance(0.5))
    if rng.chance(0.5) {
      _ = run_command("dispatch valley.map --journal night --resume", input: more.join(""))
    }

    before = (read_file("night"), read_file("tonight"))
    had = cleared_lanes(before.1 else panic("there's an account"))
    on_record = cleared_lanes(run_command("account valley.map night").stdout)
    result = run_command("{valley_night} --resume")
    expect cleared_lanes(read_file("tonight") else "").has_all(had)
    if on_record.has_all(had) {
      expect result.stderr == "" and result.exit_code == if on_record.size == 17 { 0 } else { 1 }
    } else {
      expect result == account_is_ahead and (read_file("night"), read_file("tonight")) == before
    }
  })
}
