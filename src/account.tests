import ./board { Patience }
import ./fixtures { county_of, message_in, minute }
import ./pass { Settings }

// The lines are heard a minute apart.
fn account_after(roads: Str, lines: [Str]) -> Text {
  county = county_of(roads)
  settings = Settings { stretch: 1, patience: Patience { silence: 1h, wait: 1h }, give_up: 1h }
  var pass = Pass.new(county, settings, minute(0))
  for index, line in lines {
    _ = pass.hear(county, message_in(county, line), minute(index))
  }

  pass.end(:radio_closed)
  write(county, pass, minute(lines.size))
}

test "the account has every lane and every truck" {
  roads = """
    road Elm Yard Mill 1050 2
    road High Mill Pond 400 1 wide
    road Oak Pond Farm 300 3 one-way
    road Ash Farm Yard 200 3 one-way
    road Long Yard Hill 6000 4 one-way
    """
  lines: List<Str> = [
    "office blocked Oak",
    "Ada ready Yard 500",
    "Bo ready Mill 500",
    "Ada cleared Elm to Mill 395",
    "Ada arrived Mill",
    "Bo arrived Mill",
    "Ada cleared High to Pond 355",
    "Bo cleared High to Pond 460",
    "Bo down",
    "Ada ready Pond 355",
    "Ada drove High to Mill",
  ]

  expect account_after(roads, lines) == """
    The pass ended: the radio closed.
    From 1970-01-01T00:00:00Z to 1970-01-01T00:11:00Z
    Cleared: 2 lanes, 1.450 km
    Remaining: 5 lanes, 7.950 km
    Driven idle: 0.400 km

    CLEARED       PRIORITY  WHEN                  BY
    Elm to Mill   2         1970-01-01T00:03:00Z  Ada
    High to Pond  1         1970-01-01T00:07:00Z  Ada and Bo

    REMAINING     PRIORITY  WHY
    High to Mill  1         no two trucks were free with the salt for it
    Elm to Yard   2         Ada has it in hand
    Oak to Farm   3         the road is blocked
    Ash to Yard   3         no truck in service can reach it
    Long to Hill  4         too few trucks can carry its 600 kg of salt

    TRUCK  LANES  IDLE      REFILLS  STATE
    Ada    2      0.400 km  0        on a job, last at Mill
    Bo     1      0.000 km  0        broke down
    Cy     0      0.000 km  0        not checked in

    """
}

test "a wide lane that one truck finished is listed as remaining" {
  lines: List<Str> = [
    "Ada ready Yard 500",
    "Bo ready Yard 500",
    "Ada arrived Yard",
    "Bo arrived Yard",
    "Bo down",
    "Ada cleared High to Mill 460",
  ]

  expect account_after("road High Yard Mill 400 1 wide", lines)
    .contains("High to Mill  1         only Ada finished its side")
}

test "a lane is too heavy only if too few trucks could carry its salt when full" {
  roads = """
    road Elm Yard Mill 6000 1 one-way
    road High Yard Mill 6000 1 one-way wide
    truck Big 600
    """
  account = account_after(roads, ["Ada ready Yard 500"])
  expect account.contains("Elm to Mill   1         no truck was free with the salt for it")
  expect account.contains("High to Mill  1         too few trucks can carry its 600 kg of salt")
}

test "a lane that's being left until last isn't blamed on a lack of trucks or salt" {
  roads = "road Elm Yard Mill 500 2\nroad Out Yard Border 500 1 one-way {each("", "wide")}"
  account = account_after(roads, [
    "office blocked Elm",
    "Ada ready Yard 500",
    "Bo ready Yard 500",
  ])

  expect account.contains(
    "Out to Border  1         a truck sent there couldn't come back for other work"
  )
}

test "dry depots are named in the order of the roads, for as long as they're dry" {
  roads = "road Elm Yard Barn 500 1\ndepot Barn"
  both: List<Str> = ["Ada ready Barn 0", "Bo ready Yard 0", "Ada refilled 249", "Bo refilled 0"]
  expect account_after(roads, both).contains("Driven idle: 0.000 km\nDry depots: Yard, Barn\n\n")
  expect account_after(roads, both + ["Cy ready Yard 0", "Cy refilled 250"])
    .contains("Driven idle: 0.000 km\nDry depots: Barn\n\n")
}

test "the cleared lanes read back, whatever the roads are called and however the lines end" {
  roads = "road CLEARED Yard PRIORITY 500 1\nroad REMAINING Yard 東 500 2"
  expect cleared_lanes(account_after(roads, [])).is_empty()

  lines: List<Str> = ["Ada cleared REMAINING to 東 0", "Bo cleared CLEARED to Yard 0"]
  account = account_after(roads, lines).replace("\n", each("\n", "\r\n"))
  expect cleared_lanes(account).keys() == ["REMAINING to 東", "CLEARED to Yard"]
}
