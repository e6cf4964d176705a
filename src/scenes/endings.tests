// The ways that a pass ends, and what becomes of the reports in hand.
import server/scenarios { read_file, run_command, start_command, wait }
import ../main { with_tool }
import ./maps { ada_does_half, ada_does_it_all, ada_sets_out, elm }
import ./steps { cleared_lanes, journaled, say }

test "a whole pass ends with its account, and a bad line is skipped" with scenarios {
  with_tool(() => {
    result = run_command("dispatch elm.map", input: "Zed ping\n" + ada_does_it_all)
    expect result.exit_code == 0
    expect result.stdout.starts_with(
      "{ada_sets_out}\nall done\n\nThe pass ended: every lane is cleared.\n"
    )
    expect result.stderr == "plow: ignored line 1: the map has no such truck\n"
  })
}

test "a pass that's cut short still gives its account" with scenarios {
  with_tool(() => {
    plow = start_command("dispatch elm.map")
    say(plow, "Ada ready Yard 500\nAda cleared Elm to Mill 450", ada_sets_out)
    is_signal = each(true, false)
    if is_signal { plow.signal(each(:int, :term)) } else { plow.close_input() }
    expect plow.wait_for_exit(1s) == 1
    why = if is_signal { "it was interrupted" } else { "the radio closed" }
    expect plow.stdout().contains("all done\n\nThe pass ended: {why}.")
    expect plow.stdout().contains("Cleared: 1 lane, 0.500 km")
  })
}

test "the office ends the pass at once, and nothing is heard after that" with scenarios {
  with_tool(() => {
    plow = start_command("dispatch elm.map")
    plow.type_text("Ada ready Yard 500\noffice end\nAda cleared Elm to Mill 450\n")
    expect plow.wait_for_exit(1s) == 1
    expect plow.stdout()
      .starts_with("{ada_sets_out}\nall done\n\nThe pass ended: the office ended it.\n")
    expect plow.stdout().contains("Cleared: 0 lanes,")
  })
}

test "the pass ends if its orders can't be sent" with scenarios {
  with_tool(() => {
    plow = start_command("dispatch elm.map")
    plow.close_output()
    plow.type_text("Ada ready Yard 500\n")
    expect plow.wait_for_exit(1s) == 3
    expect plow.stderr().contains("The pass ended: the radio closed.")
  })
}

test "at a stop, a line that's only partly read is ignored with a complaint" with scenarios {
  with_tool(() => {
    plow = start_command("{each(journaled, "dispatch elm.map")} --account tonight")
    is_signal = each(true, false)
    if not is_signal { plow.close_output() }
    plow.type_text("{ada_does_half}\n" + "Ada cleared Elm to Yard 40".pad_end(each(0, 5000)))
    if is_signal {
      wait(1s)
      plow.signal(:term)
    }

    expect plow.wait_for_exit(1s) == if is_signal { 1 } else { 3 }
    expect cleared_lanes(read_file("tonight") else "").keys() == ["Elm to Mill"]
    expect plow.stderr().lines().filter(line => not line.contains("can't send the orders"))
      == ["plow: ignored line 3: it was only partly read"]
  })
}

test "reports that are still waiting when the pass is given up are counted" with scenarios {
  with_tool(() => {
    // It's suspended past its limit, and then reads the reports just as its timer goes off.
    plow = start_command("dispatch elm.map --give-up 10s")
    wait(1s)
    plow.signal(:stop)
    plow.type_text("Ada down\nBo down\nBo cleared Elm to Mill 450\n")
    wait(20s)
    plow.signal(:cont)
    expect plow.wait_for_exit(1s) == 1
    expect plow.stderr() == "plow: 3 reports weren't heard\n"
    expect plow.stdout().starts_with("all done\n") and plow.stdout().contains("Cleared: 0 lanes,")
  })
}
