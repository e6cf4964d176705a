// Going on from a journal, after a pause, an ending or a crash.
import random
import server/scenarios { CommandResult, move_clock, power_loss, read_file, run_command }
import server/scenarios { start_command, wait, write_file }
import ../main { with_tool }
import ./maps { ada_does_half, ada_does_it_all, ada_sets_out, farm_county, high, moor_county }
import ./steps { account_is_ahead, account_so_far, cleared_rows, expect_run, journaled, resumed }
import ./steps { valley_night, valley_reports }

test "a resumed pass goes on where it stopped, and a complete one only gives its account"
    with scenarios {
  with_tool(() => {
    _ = run_command(journaled, input: ada_does_half)
    wait(1h)
    expect run_command(resumed).stdout.starts_with("\nThe pass is paused: the radio closed.")
    expect run_command(resumed, input: "Ada ready Mill 450").stdout
      .starts_with("Ada job from Mill: plow Elm to Yard\n\n")

    last = run_command(resumed, input: "Ada cleared Elm to Yard 400")
    expect last.exit_code == 0 and last.stdout.starts_with("all done\n\nThe pass ended: every lane")
    before = read_file("night")
    wait(1h)
    expect run_command(resumed, input: "Zed ping\nBo ping\n") == last
      and read_file("night") == before
  })
}

// An earlier version of the program wrote this journal, so it must never be made afresh.
const old_journal: Str = embed "samples/moor.journal"

const old_account = """
  The pass is paused: the radio closed.
  From 2027-01-08T22:00:00Z to 2027-01-08T22:10:00Z
  Cleared: 2 lanes, 2.200 km
  Remaining: 4 lanes, 20.000 km
  Driven idle: 1.000 km
  Dry depots: Yard

  CLEARED       PRIORITY  WHEN                  BY
  Back to Yard  2         2027-01-08T22:06:00Z  Ada
  High to Mill  1         2027-01-08T22:09:20Z  Bo and Ada

  REMAINING     PRIORITY  WHY
  Spur to Farm  3         the road is blocked
  Spur to Mill  3         the road is blocked
  Long to Moor  3         too few trucks can carry its 950 kg of salt
  Long to Yard  3         too few trucks can carry its 950 kg of salt

  TRUCK  LANES  IDLE      REFILLS  STATE
  Ada    2      1.000 km  0        free at Mill
  Bo     1      0.000 km  0        free at Mill
  Cy     0      0.000 km  1        broke down

  """

test "a journal from an earlier version gives the same account, and can be resumed" with scenarios {
  with_tool(() => {
    write_file("county.map", moor_county)
    write_file("night", old_journal)
    expect run_command("account county.map night")
      == CommandResult { exit_code: 1, stdout: old_account }
    expect_run("county.map --resume --account account", ["office open Spur"], 1, [
      "Ada job from Mill: plow Spur to Farm, plow Spur to Mill",
    ])
  })
}

test "a wait that ran out in the gap ends on starting, but silence counts from the resume"
    with scenarios {
  with_tool(() => {
    command = "dispatch high.map --journal night --silence 3m"
    _ = run_command(command, input: "Ada ready Yard 500\nBo ready Yard 500\nAda arrived Yard\n")
    wait(each(10m, 1h))
    if each(true, false) {
      expect run_command(
        "{command} --resume --wait 10m",
        input: each("", "Ada ready Yard 500\n"),
      ).stdout.starts_with("Ada stop: partner is late\nBo stop: partner is not coming\n")
      return
    }

    plow = start_command("{command} --resume --wait 2h")
    wait(179s)
    expect plow.stdout() == ""
    wait(2s)
    expect plow.stdout() == "Ada stop: fell silent\nBo stop: fell silent\n"
  })
}

test "if the clock has gone back, time continues from the last entry" with scenarios {
  with_tool(() => {
    command = "dispatch high.map --journal night --wait 2m"
    first = start_command(command)
    first.type_text("Ada ready Yard 500\nBo ready Yard 500\nAda arrived Yard\n")
    wait(90s)
    first.close_input()
    expect first.wait_for_exit(1s) == 1
    move_clock(-5h)

    plow = start_command("{command} --resume")
    wait(29s)
    expect plow.stdout() == ""
    wait(2s)
    expect plow.stdout().starts_with("Ada stop: partner is late\n")
  })
}

test "a resume drops the journal's last entry if it was cut short" with scenarios {
  with_tool(() => {
    _ = run_command(journaled, input: ada_does_half)
    write_file("night", (read_file("night") else "").cut_text(" to Mill 450").0)
    expect run_command(resumed, input: "Ada ready Yard 500").stdout.starts_with("{ada_sets_out}\n")
    expect account_so_far().stdout.contains("Cleared: 0 lanes,")
  })
}

test "a resume that's refused gives a reason and no orders, and changes no file" with scenarios {
  with_tool(() => {
    _ = run_command(journaled, input: ada_does_half)
    night = read_file("night") else ""
    write_file("damaged", night.replace("450", "451"))
    write_file("torn", night + "1234")
    (arguments, reason) = each(
      ("elm.map --account new", "needs --journal"),
      ("elm.map --journal new", "no such file"),
      ("elm.map --journal damaged --account new", "damaged"),
      ("elm.map --journal high.map --account new", "isn't a journal"),
      ("high.map --journal torn --account new", "different map"),
      ("elm.map --journal torn --account torn", "account"),
      ("elm.map --journal torn --account high.map", "account"),
      ("elm.map --journal torn --account nowhere/new", "account"),
    )

    result = run_command("dispatch --resume {arguments}", input: ada_does_it_all)
    expect result.exit_code == 2 and result.stdout == "" and result.stderr.contains(reason)
    expect read_file("new") is none and read_file("high.map") == high
    expect read_file("torn") == night + "1234"
      and read_file("damaged") == night.replace("450", "451")
  })
}

test "a night that's paused twice, ended by the office, and finished the next day" with scenarios {
  with_tool(() => {
    write_file("county.map", farm_county)
    write_file("changed.map", farm_county.replace("Farm 500", "Farm 600"))
    write_file(
      "spaced.map",
      "# The same county.\n\n"
        + farm_county.replace("Elm Mill Barn 1000 2", " Elm   Mill Barn 1000 2  # past the school"),
    )
    write_file("notes.txt", "Order more salt.\n")
    again = "--resume --account account.txt"

    expect_run(
      "county.map --account account.txt",
      [
        "office blocked Spur",
        "Cy ready Yard 0",
        "Cy refilled 0",
        "Ada ready Yard 600",
        "Bo ready Yard 600",
        "Bo arrived Yard",
        "Cy ready Yard 0",
        "Cy ready Yard 0",
      ],
      1,
      [
        "Cy job from Yard: refill at Yard",
        "Cy job from Yard: drive High to Mill, drive Elm to Barn, refill at Barn",
        "Ada job from Yard: drive High to Mill, plow Elm to Barn, plow Elm to Mill",
        "Bo job from Yard: meet Ada for High to Mill",
        "Ada then from Mill: drive Back to Yard, meet Bo for High to Mill",
        "Cy job from Yard: drive High to Mill, drive Elm to Barn, refill at Barn",
        "Cy job from Yard: drive High to Mill, drive Elm to Barn, refill at Barn",
      ],
    )

    expect_run(
      "county.map {again} --stretch 500",
      [
        "Cy ready Yard 0",
        "Ada cleared Elm to Barn 500",
        "Ada cleared Elm to Mill 400",
        "Ada arrived Yard",
        "Bo cleared High to Mill 500",
      ],
      1,
      [
        "Cy stop: radio check",
        "Ada go High to Mill with Bo",
        "Bo go High to Mill with Ada",
        "Bo job from Mill: plow Back to Yard",
      ],
    )

    expect_run(
      "county.map {again}",
      [
        "Bo cleared High to Mill 500",
        "Cy ready Yard 0",
        "Bo down",
        "Cy copy",
        "Cy ready Yard 0",
        "Ada cleared High to Mill 300",
        "office end",
        "Ada cleared Back to Yard 180",
      ],
      1,
      [
        "Cy stop: radio check",
        "Bo stop: broke down",
        "Cy job from Yard: drive High to Mill, drive Elm to Barn, refill at Barn",
        "Ada job from Mill: plow Back to Yard",
        "all done",
      ],
    )

    account = read_file("account.txt") else ""
    expect account.contains("Cleared: 3 lanes,")
      and account.contains("Driven idle: 2.200 km\nDry depots: Yard\n")
    expect account.lines()
      .any(row => row.starts_with("High to Mill") and row.ends_with("Bo and Ada"))

    expect_run("changed.map {again}", ["Ada ready Mill 300"], 2, [])
    expect_run("county.map", ["Ada ready Mill 300"], 2, [])
    expect_run("county.map --resume --account notes.txt", ["Ada ready Mill 300"], 2, [])

    expect_run(
      "spaced.map {again}",
      [
        "Cy ready Yard 0",
        "Cy refilled 600",
        "Cy cleared Back to Yard 480",
        "Ada ping",
        "office open Spur",
        "Cy cleared Spur to Farm 430",
        "Cy cleared Spur to Barn 380",
      ],
      0,
      [
        "Cy job from Yard: refill at Yard",
        "Cy job from Yard: drive High to Mill, plow Back to Yard",
        "Ada stop: not checked in",
        "Cy job from Yard: drive High to Mill, drive Elm to Barn, plow Spur to Farm, plow Spur to Barn",
        "all done",
      ],
    )

    expect_run("county.map {again}", ["Bo ready Yard 600"], 0, ["all done"])
  })
}

test "pausing between any two reports changes no order, and only the account's times" (seed: u32)
    with scenarios {
  with_tool(() => {
    var rng = random.new(seed), orders = "", sent = 0
    reports = valley_reports(seed)
    steady = run_command("dispatch valley.map --account steady", input: reports.join(""))
    expect steady.exit_code == 0
    while sent < reports.size and not orders.ends_with("all done\n") {
      until = min(sent + rng.between(1, 60), reports.size)
      command = if sent == 0 { valley_night } else { "{valley_night} --resume" }
      orders += run_command(command, input: reports[sent..until].join("")).stdout
      sent = until
      wait(1s)
    }

    expect orders == steady.stdout
    expect timeless_rows("tonight") == timeless_rows("steady")
  })
}

// They're sorted, since lanes that were cleared at the same moment come in the map's order.
fn timeless_rows(file: Str) -> List<Text> {
  (read_file(file) else "").lines()
    .map(row => row.words().filter(word => not word.ends_with("Z")).join(" "))
    .sorted()
}

test "a kill or a power cut loses no lane that was cleared a second before, and adds none" (
  seed: u32,
) with scenarios {
  with_tool(() => {
    var rng = random.new(seed), plow = start_command(valley_night)
    reports = valley_reports(0)
    var sent = 0
    for _ in 0..3 {
      settled = rng.between(sent, min(sent + 40, reports.size - 1))
      plow.type_text(reports[sent..settled].join(""))
      wait(1s)
      before = cleared_rows(run_command("account valley.map night").stdout)

      sent = rng.between(settled, min(settled + 10, reports.size - 1))
      plow.type_text(reports[settled..sent].join(""))
      wait(1us * rng.below(3000))
      if rng.chance(0.5) { power_loss() } else { plow.signal(:kill) }
      _ = plow.wait_for_exit(1s)

      plow = start_command("{valley_night} --resume")
      wait(1s)
      expect plow.exit_code() is none
      after = cleared_rows(read_file("tonight") else "")
      expect before.all(row => after.has(row))
      expect after.all(row => {
        lane = row.words().list()[..3].join(" ")
        reports[..sent].any(report => report.contains(" cleared {lane} "))
      })
    }
  })
}

test "whatever fails during a run, it can be resumed with what came before" with scenarios {
  with_tool(() => {
    _ = run_command("{journaled} --account tonight", input: ada_does_half)
    before = cleared_rows(account_so_far().stdout)
    wait(1s)
    result = simulate(
      () => run_command("{resumed} --account tonight", input: "Ada cleared Elm to Yard 400")
    )
    power_loss()

    // The last lane may have reached the account and not the journal.
    is_ahead =
      cleared_rows(read_file("tonight") else "").size > cleared_rows(account_so_far().stdout).size
    if is_ahead {
      expect run_command("{resumed} --account tonight") == account_is_ahead
    }

    name = if is_ahead { "another" } else { "tonight" }

    again = run_command("{resumed} --account {name}")
    after = cleared_rows(read_file(name) else "")
    expect before.size == 1 and after.has(before[0])
    expect again.exit_code == if after.size == 2 { 0 } else { 1 }
    if result.exit_code == 0 { expect after.size == 2 }
  })
}
