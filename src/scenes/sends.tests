// The office sends a truck to a lane.
import server/scenarios { CommandResult, power_loss, read_file, run_command, start_command, wait }
import server/scenarios { write_file }
import ../main { with_tool }
import ./maps { loop_county, ramp_county, spur_county }
import ./steps { dispatched, unfinished }

test "a truck that's sent does the lane after its job, and then carries on from there"
    with scenarios {
  with_tool(() => {
    expect dispatched(spur_county, [
      "Ada ready Yard 900",
      "office send Ada Spur to Farm",
      "Ada cleared Main to Mill 800",
      "Ada cleared Main to Yard 700",
      "Ada cleared Spur to Farm 650",
    ])
      == unfinished([
        "Ada job from Yard: plow Main to Mill, plow Main to Yard",
        "Ada then from Yard: drive Main to Mill, drive Elm to Barn, plow Spur to Farm",
        "Ada job from Farm: drive Spur to Barn, plow Elm to Mill, plow Elm to Barn",
      ])
  })
}

test "sends go around a blocked road, and are repeated with the job" with scenarios {
  with_tool(() => {
    expect dispatched(spur_county, [
      "office blocked Elm",
      "Ada ready Yard 900",
      "office send Ada Spur to Farm",
      "office send Ada Spur to Barn",
      "Ada ready Yard 900",
    ])
      == unfinished([
        "Ada job from Yard: plow Main to Mill, plow Main to Yard",
        "Ada then from Yard: drive Cut to Barn, plow Spur to Farm",
        "Ada then from Farm: plow Spur to Barn",
        "Ada job from Yard: plow Main to Mill, plow Main to Yard, drive Cut to Barn, plow Spur to Farm, plow Spur to Barn",
      ])
  })
}

test "the office may send a truck down a street with no way back" with scenarios {
  with_tool(() => {
    expect dispatched(ramp_county, [
      "Ada ready Yard 900",
      "Bo ready Yard 900",
      "office send Bo Ramp to Flats",
      "office send Bo Side to Flats",
    ])
      == unfinished([
        "Ada job from Yard: plow Main to Mill, plow Main to Yard",
        "Bo job from Yard: drive Main to Mill, plow Ramp to Flats",
        "Bo then from Flats: drive Side to Pond, plow Side to Flats",
      ])
  })
}

test "a stopped truck's lane may be sent to another" with scenarios {
  with_tool(() => {
    result = dispatched(spur_county, [
      "Ada ready Yard 900",
      "office send Ada Spur to Farm",
      "Ada down",
      "office send Ada Spur to Farm",
      "Bo ready Barn 900",
      "office send Bo Spur to Farm",
    ])

    orders = unfinished([
      "Ada job from Yard: plow Main to Mill, plow Main to Yard",
      "Ada then from Yard: drive Main to Mill, drive Elm to Barn, plow Spur to Farm",
      "Ada stop: broke down",
      "Bo job from Barn: drive Elm to Mill, plow Main to Yard, plow Main to Mill",
      "Bo then from Mill: drive Elm to Barn, plow Spur to Farm",
    ])

    expect (result.exit_code, result.stdout) == (1, orders.stdout)
    expect result.stderr == "plow: can't send Ada: it's stopped\n"
  })
}

test "work that was sent is still that truck's after a pause, a kill or a power cut"
    with scenarios {
  with_tool(() => {
    write_file("county.map", spur_county)
    command = "dispatch county.map --journal night --account account"
    plow = start_command(command)
    plow.type_text("""
      Ada ready Yard 900
      office send Ada Elm to Barn
      office send Bo Spur to Farm
      Ada cleared Main to Mill 800

      """)
    wait(1s)
    match each("pause", "kill", "power cut") {
      "pause" => {
        plow.close_input()
        expect plow.wait_for_exit(1s) == 1
      }
      "kill" => plow.signal(:kill)
      else => power_loss()
    }

    _ = plow.wait_for_exit(1s)
    expect plow.stderr() == "plow: can't send Bo: it isn't checked in\n"
    expect plow.stdout().lines() == [
      "Ada job from Yard: plow Main to Mill, plow Main to Yard",
      "Ada then from Yard: drive Main to Mill, plow Elm to Barn",
    ]
    expect not (read_file("night") else panic("there's a journal")).contains("send Bo")

    input = "Bo ready Mill 900\noffice send Bo Elm to Barn\nAda ready Mill 800\noffice end\n"
    expect run_command("{command} --resume", input: input) == CommandResult {
      ..unfinished([
        "Bo job from Mill: drive Elm to Barn, plow Elm to Mill",
        "Ada job from Mill: plow Main to Yard, drive Main to Mill, plow Elm to Barn",
      ]),
      stderr: "plow: can't send Bo: the lane is already in a truck's job\n",
    }
  })
}

test "a send that's refused or can't be read gets a complaint, and no order" with scenarios {
  with_tool(() => {
    result = dispatched(spur_county, [
      "Ada ready Yard 900",
      "Ada cleared Main to Mill 800",
      "office send Bo Spur to Farm",
      "office send Ada Main to Mill",
      "office send Ada Main to Yard",
      "office send Ada Pass to Top",
      "office send Ada Spur to Yard",
      "Ada send Ada Spur to Farm",
      "office blocked Elm",
      "office send Ada Elm to Barn",
      "office blocked Cut",
      "office send Ada Spur to Farm",
      "office open Elm",
      "office send Ada Spur to Barn",
    ])

    orders = unfinished([
      "Ada job from Yard: plow Main to Mill, plow Main to Yard",
      "Ada then from Yard: drive Main to Mill, drive Elm to Barn, drive Spur to Farm, plow Spur to Barn",
    ])

    expect (result.exit_code, result.stdout) == (1, orders.stdout)
    expect result.stderr.lines().sorted() == [
      "plow: can't send Ada: no open way leads there",
      "plow: can't send Ada: the lane is already in a truck's job",
      "plow: can't send Ada: the lane is cleared",
      "plow: can't send Ada: the lane is wide",
      "plow: can't send Ada: the road is blocked",
      "plow: can't send Bo: it isn't checked in",
      "plow: ignored line 7: that road has no lane to that junction",
      "plow: ignored line 8: it isn't one of the reports",
    ]
  })
}

test "a truck with a refill or a meet ahead isn't sent" with scenarios {
  with_tool(() => {
    result = dispatched(loop_county, [
      "Ada ready Yard 400",
      "office send Ada Spur to Farm",
      "Ada refilled 900",
      "Bo ready Yard 900",
      "office send Bo Spur to Farm",
    ])

    orders = unfinished([
      "Ada job from Yard: refill at Yard",
      "Ada job from Yard: drive High to Mill, plow Back to Yard",
      "Bo job from Yard: meet Ada for High to Mill",
      "Ada then from Yard: meet Bo for High to Mill",
    ])

    expect (result.exit_code, result.stdout) == (1, orders.stdout)
    expect result.stderr.lines().sorted() == [
      "plow: can't send Ada: it has a refill to finish",
      "plow: can't send Bo: it has a meet to finish",
    ]
  })
}

test "a truck isn't sent if its salt wouldn't cover the lane as well as its job" with scenarios {
  with_tool(() => {
    expect dispatched(spur_county, ["Ada ready Mill 249", "office send Ada Spur to Farm"])
      == CommandResult {
        ..unfinished(["Ada job from Mill: plow Main to Yard, plow Main to Mill"]),
        stderr: "plow: can't send Ada: it has too little salt to spare\n",
      }
  })
}
