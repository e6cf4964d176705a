// The limits on silence and on waiting, as the command keeps them.
import server/scenarios { move_clock, start_command, wait, write_file }
import ../main { with_tool }
import ./maps { ada_sets_out }
import ./steps { say }

test "silence is noticed without any input, even if the clock is set back" with scenarios {
  with_tool(() => {
    plow = start_command("dispatch elm.map --silence 2m --give-up 3m")
    say(plow, "Ada ready Yard 500\nBo ready Mill 500", ada_sets_out)
    move_clock(-1h)
    wait(118s)
    expect not plow.stdout().contains("stop")
    wait(3s)
    expect plow.stdout()
      .ends_with("Ada stop: fell silent\nBo job from Mill: plow Elm to Yard, plow Elm to Mill\n")
    expect plow.wait_for_exit(6m) == 1
    expect plow.stdout().contains("The pass ended: no truck could do what remains.")
  })
}

test "a waiting truck is freed, and the pair goes once both have arrived" with scenarios {
  with_tool(() => {
    plow = start_command("dispatch high.map --wait 2m --stretch 500")
    say(
      plow,
      "Ada ready Yard 500\nBo ready Yard 500\nAda arrived Yard",
      "meet Ada for High to Mill",
    )
    wait(121s)
    expect plow.stdout().ends_with("Ada stop: partner is late\nBo stop: partner is not coming\n")

    say(plow, "Ada ready Yard 500\nBo ready Yard 500\nBo arrived Yard", "meet Ada for High to Mill")
    expect not plow.stdout().contains(" go ")
    say(plow, "Ada arrived Yard", "Ada go High to Mill with Bo\nBo go High to Mill with Ada")
  })
}

// The command also wakes each minute to save the account, which would hide a missed deadline.
test "each limit is kept to the second, though it falls between two saves" with scenarios {
  with_tool(() => {
    (option, order) =
      each(("--wait", "Ada stop: partner is late"), ("--silence", "Ada stop: fell silent"))

    plow = start_command("dispatch high.map {option} 80s --give-up 15s --stretch 500")
    say(
      plow,
      "Ada ready Yard 500\nBo ready Yard 500\nAda arrived Yard",
      "meet Ada for High to Mill",
    )
    wait(79s)
    expect not plow.stdout().contains("stop")
    wait(2s)
    expect plow.stdout().contains(order)
    wait(13s)
    expect not plow.stdout().contains("all done")
    expect plow.wait_for_exit(2s) == 1
  })
}

test "every order is sent when the whole fleet is stopped at once" with scenarios {
  with_tool(() => {
    fleet_numbers = List.filled_by(12, number => number)
    spokes = fleet_numbers.map(n => "road R{n} Mill J{n} 500 1\ntruck T{n} 500\n").join("")
    write_file("star.map", "salt 100\nroad Elm Yard Mill 500 2\ndepot Yard\n{spokes}")
    plow = start_command("dispatch star.map --silence 90s --stretch 1000")
    say(plow, fleet_numbers.map(n => "T{n} ready Yard 500").join("\n"), "plow R11 to Mill")

    reason = each("road blocked", "fell silent")
    if reason == "road blocked" { plow.type_text("office blocked Elm\n") }
    wait(91s)
    expect plow.stdout().ends_with(fleet_numbers.map(n => "T{n} stop: {reason}\n").join(""))
  })
}
