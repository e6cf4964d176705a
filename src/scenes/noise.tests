// Lines that can't be read, and the complaints about them.
import random
import server/scenarios { CommandResult, start_command, wait }
import ../main { with_tool }
import ./maps { ada_ready, ada_takes_main, ada_takes_ring, barn_county, ring }
import ./steps { dispatched, unfinished }

test "the lines around a bad one are heard, and those after office end aren't" with scenarios {
  with_tool(() => {
    lines: List<Str> = [
      "x y", "x y", "x y", "Ada ready Yard 900", "x y", "office end", "Bo ready Barn 900",
    ]
    complaints = [1, 2, 3, 5].map(n => "plow: ignored line {n}: the map has no such truck\n")
    expect dispatched(barn_county, lines)
      == CommandResult { ..unfinished([ada_takes_main]), stderr: complaints.join("") }
  })
}

test "a line of over 4,096 bytes is ignored, and the next is read" with scenarios {
  with_tool(() => {
    result = dispatched(ring, ["Bo ready Yard 600".pad_end(4097), ada_ready.pad_end(4096)])
    expect result == CommandResult {
      ..unfinished([ada_takes_ring]),
      stderr: "plow: ignored line 1: it's too long\n",
    }
  })
}

// Each line is a ping that gets an answer, with the spaces before or after it.
test "every line is read or ignored whole, however it ends and however it arrives" (seed: u32)
    with scenarios {
  with_tool(() => {
    var rng = random.new(seed), input = if rng.chance(0.3) { "\u{feff}" } else { "" }
    var orders = "", complaints = ""
    last = rng.between(1, 5)
    for number in 1..=last {
      size = if rng.chance(0.7) { rng.between(4094, 4103) } else { rng.between(8, 100_000) }
      input += if rng.chance(0.5) { "Ada ping".pad_end(size) } else { "Ada ping".pad_start(size) }
      if number < last or rng.chance(0.5) {
        input += if rng.chance(0.5) { "\n" } else { "\r\n" }
      }

      if size <= 4096 {
        orders += "Ada stop: not checked in\n"
      } else {
        complaints += "plow: ignored line {number}: it's too long\n"
      }
    }

    plow = start_command("dispatch elm.map --account tonight")
    while not input.is_empty() {
      piece = input.first_bytes(rng.between(3, 9000))
      plow.type_text(piece)
      wait(1s)
      input = input[piece.size..]
    }

    plow.close_input()
    expect plow.wait_for_exit(1s) == 1
    expect plow.stdout() == orders + "all done\n" and plow.stderr() == complaints
  })
}

test "beyond 10,000 waiting complaints, bad lines are counted until there's room" with scenarios {
  with_tool(() => {
    (extra, summary) = each(
      (0, ""),
      (1, "plow: 1 more complaint was dropped\n"),
      (1500, "plow: 1500 more complaints were dropped\n"),
    )

    // These come in one read, so none is written before the last.
    plow = start_command("dispatch elm.map")
    plow.type_text("x\n".repeat(10_000 + extra))
    var complaints = ""
    for line in 1..=10_000 {
      complaints += "plow: ignored line {line}: the map has no such truck\n"
    }

    complaints += summary
    if each(true, false) {
      wait(1m)
      expect plow.stderr() == complaints
      plow.type_text("office send Bo Elm to Mill\n")
      complaints += "plow: can't send Bo: it isn't checked in\n"
    }

    plow.close_input()
    expect plow.wait_for_exit(6s) == 1 and plow.stderr() == complaints
  })
}
