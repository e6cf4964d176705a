// Which truck gets which job: salt, dry depots, radio checks and freed work.
import server/scenarios { CommandResult }
import ../main { with_tool }
import ./maps { ada_ready, ada_takes_main, ada_takes_ring, long_ramp, long_street, ring }
import ./maps { two_depots, two_streets, wide_street }
import ./steps { dispatched, unfinished }

test "a truck that gets no salt at one depot is sent to the next" with scenarios {
  with_tool(() => {
    expect dispatched(two_depots, [
      "Ada ready Yard 0",
      "Ada refilled 0",
      "Ada drove Main to Mill",
      "Ada refilled 600",
    ])
      == unfinished([
        "Ada job from Yard: refill at Yard",
        "Ada job from Yard: drive Main to Mill, drive Elm to Barn, refill at Barn",
        "Ada job from Barn: plow Elm to Mill, plow Main to Yard, plow Main to Mill",
      ])
  })
}

test "a load of under half makes a depot dry, and other trucks pass it by" with scenarios {
  with_tool(() => {
    expect dispatched(two_depots, [
      "Ada ready Yard 0",
      "Ada refilled 299",
      "Bo ready Yard 0",
      "Cy ready Yard 200",
    ])
      == unfinished([
        "Ada job from Yard: refill at Yard",
        "Ada job from Yard: plow Main to Mill, plow Elm to Barn",
        "Bo job from Yard: drive Main to Mill, drive Elm to Barn, refill at Barn",
        "Cy job from Yard: drive Main to Mill, plow Main to Yard",
      ])
  })
}

test "a load of exactly half doesn't make a depot dry" with scenarios {
  with_tool(() => {
    expect dispatched(two_depots, ["Ada ready Yard 0", "Ada refilled 300", "Bo ready Yard 0"])
      == unfinished([
        "Ada job from Yard: refill at Yard",
        "Ada job from Yard: plow Main to Mill, plow Elm to Barn, plow Elm to Mill",
        "Bo job from Yard: refill at Yard",
      ])
  })
}

test "a truck that found every depot dry waits until one has salt" with scenarios {
  with_tool(() => {
    expect dispatched(two_depots, [
      "Bo ready Yard 0",
      "Bo refilled 0",
      "Bo drove Main to Mill",
      "Bo refilled 0",
      "Bo ready Barn 0",
      "Ada ready Yard 0",
      "Ada refilled 600",
    ])
      == unfinished([
        "Bo job from Yard: refill at Yard",
        "Bo job from Yard: drive Main to Mill, drive Elm to Barn, refill at Barn",
        "Ada job from Yard: refill at Yard",
        "Ada job from Yard: plow Main to Mill, plow Elm to Barn, plow Elm to Mill",
        "Bo job from Barn: drive Elm to Mill, drive Main to Yard, refill at Yard",
      ])
  })
}

test "the same refilled from the next depot brings a stop, and then the refill again"
    with scenarios {
  with_tool(() => {
    map = "salt 100\nroad A Yard Barn 1000 1\ndepot Yard\ndepot Barn\ntruck Ada 600"
    expect dispatched(map, [
      "Ada ready Yard 0",
      "Ada refilled 0",
      "Ada refilled 0",
      "Ada ready Barn 0",
    ])
      == unfinished([
        "Ada job from Yard: refill at Yard",
        "Ada job from Yard: drive A to Barn, refill at Barn",
        "Ada stop: off its route",
        "Ada job from Barn: refill at Barn",
      ])
  })
}

test "a truck that has missed three jobs loses its work until it says copy" with scenarios {
  with_tool(() => {
    expect dispatched(ring, [
      ada_ready,
      "Bo ready Yard 600",
      ada_ready,
      ada_ready,
      ada_ready,
      "Bo down",
      ada_ready,
      "Ada down",
      ada_ready,
      "Ada copy",
      ada_ready,
    ])
      == unfinished([
        ada_takes_ring,
        ada_takes_ring,
        ada_takes_ring,
        "Ada stop: radio check",
        "Bo job from Yard: plow Main to Mill, plow Back to Yard",
        "Bo stop: broke down",
        "Ada stop: radio check",
        "Ada stop: broke down",
        "Ada stop: radio check",
        ada_takes_ring,
      ])
  })
}

test "a job that follows a stop counts toward a radio check, like one that's repeated"
    with scenarios {
  with_tool(() => {
    expect dispatched(two_streets, [
      "Ada ready Mill 900",
      "Ada ready Mill 199",
      "Ada ready Barn 199",
      "Ada ready Barn 199",
      "Ada copy",
      "Ada ready Barn 99",
    ])
      == unfinished([
        "Ada job from Mill: plow Main to Yard, plow Main to Mill",
        "Ada stop: low on salt",
        "Ada job from Mill: plow Main to Yard",
        "Ada stop: off its route",
        "Ada job from Barn: drive Elm to Mill, plow Main to Yard",
        "Ada stop: radio check",
        "Ada job from Barn: drive Elm to Mill, drive Main to Yard, refill at Yard",
      ])
  })
}

test "progress or a copy restarts the count of missed jobs" with scenarios {
  with_tool(() => {
    at_mill = "Ada ready Mill 500"
    rest = "Ada job from Mill: plow Back to Yard\n"
    expect dispatched(ring, [
      ada_ready,
      ada_ready,
      ada_ready,
      "Ada cleared Main to Mill 500",
      at_mill,
      at_mill,
      at_mill,
      "Ada copy",
      at_mill,
      "Ada cleared Back to Yard 400",
    ]) == CommandResult { stdout: "{ada_takes_ring}\n".repeat(3) + rest.repeat(4) + "all done\n" }
  })
}

test "of several idle trucks, the first that's still free gets the freed work" with scenarios {
  with_tool(() => {
    map =
      "salt 100\nroad Main Yard Mill 1000 1\ndepot Yard\ntruck Ada 900\ntruck Bo 900\ntruck Cy 900"
    cy_takes_main = "Cy job from Mill: plow Main to Yard, plow Main to Mill"
    expect dispatched(map, [
      "Ada ready Yard 900",
      "Bo ready Yard 900",
      "Cy ready Yard 900",
      "Bo ready Yard 900",
      "Cy ready Mill 900",
      "Bo down",
      "Ada down",
      "office blocked Main",
      "Cy ready Mill 900",
      "Cy ready Mill 900",
      "office open Main",
    ])
      == unfinished([
        ada_takes_main,
        "Bo stop: broke down",
        "Ada stop: broke down",
        cy_takes_main,
        "Cy stop: road blocked",
        cy_takes_main,
      ])
  })
}

test "a truck whose partner breaks down finishes its own plowing, and is then stopped"
    with scenarios {
  with_tool(() => {
    expect dispatched(wide_street, [
      "Ada ready Mill 900",
      "Bo ready Yard 900",
      "Bo down",
      "Ada cleared Elm to Barn 800",
      "Bo arrived Yard",
      "Ada cleared Elm to Mill 700",
    ])
      == unfinished([
        "Ada job from Mill: plow Elm to Barn, plow Elm to Mill",
        "Bo job from Yard: meet Ada for High to Mill, meet Ada for High to Yard",
        "Ada then from Mill: drive High to Yard, meet Bo for High to Mill, meet Bo for High to Yard",
        "Bo stop: broke down",
        "Bo stop: broke down",
        "Ada stop: partner is not coming",
      ])
  })
}

test "trucks that can't carry a lane's salt don't keep it from those after them" with scenarios {
  with_tool(() => {
    expect dispatched(long_street, [
      "office blocked Main",
      "Ada ready Yard 299",
      "Bo ready Yard 100",
      "Cy ready Yard 300",
      "Di ready Yard 900",
      "office open Main",
      "Ada cleared Main to Yard 0",
    ])
      == unfinished([
        "Cy job from Yard: plow Main to Mill",
        "Di job from Yard: drive Main to Mill, plow Main to Yard",
        "Ada stop: off its route",
        "Di stop: lane already cleared",
      ])
  })
}

test "the first truck that can salt a lane beyond a street with no way back takes it"
    with scenarios {
  with_tool(() => {
    expect dispatched(long_ramp, [
      "Cy ready Yard 400",
      "Ada ready Yard 299",
      "Bo ready Yard 300",
      "Cy cleared Main to Mill 350",
      "Cy cleared Main to Yard 300",
      "Cy refilled 400",
    ])
      == unfinished([
        "Cy job from Yard: plow Main to Mill, plow Main to Yard",
        "Bo job from Yard: drive Main to Mill, drive Ramp to Flats, plow Side to Pond",
        "Cy job from Yard: refill at Yard",
        "Cy job from Yard: drive Main to Mill, plow Ramp to Flats",
      ])
  })
}
