import ./board { Patience }
import ./fixtures { ada, bo, county_of, cy, lane_named, minute, place }
import ./truck { Report }

type Desk { county: County, board: Board, planner: Planner }

fn Desk.new(roads: Str, stretch: Metres = 3000) -> Desk {
  county = county_of(roads)
  board = Board.new(county, Patience { silence: 1h, wait: 15m })
  Desk { county, board, planner: Planner.new(county, stretch) }
}

// Returns the assignments that follow from the report, with a line for each.
fn Desk.hear(edit self, id: TruckId, report: Report, now: Moment = minute(0)) -> Text {
  _ = @board.hear(:report(id, report), now)
  @planner.hand_out(@county, edit @board, now).map(order => @describe(order)).join("\n")
}

fn Desk.ready(edit self, id: TruckId, at: Str, salt: Size = 500) -> Text {
  @hear(id, :ready(place(@county, at), salt))
}

fn Desk.describe(self, order: Order) -> Text {
  :job(id, steps) | :then(id, steps) = order else panic("a planner only assigns")
  words = steps.map(step => match step {
    :drive(lane) => "drive {@county.lane_name(lane)}"
    :plow(lane) => "plow {@county.lane_name(lane)}"
    :plow_with(lane, _) => "pair {@county.lane_name(lane)}"
    :refill(depot) => "refill {@county.junctions[depot].name}"
  })

  "{@county.fleet[id].name}: {words.join(", ")}"
}

const two_streets = "road Elm Yard Mill 500 2\nroad Oak Mill Pond 700 1"

test "the best priority goes first, and the next truck takes what's left" {
  var desk = Desk.new(two_streets)
  expect desk.ready(ada, "Yard") == "Ada: drive Elm to Mill, plow Oak to Pond, plow Oak to Mill"
  expect desk.ready(bo, "Yard") == "Bo: plow Elm to Mill, plow Elm to Yard"
  expect desk.hear(bo, :down) == ""
  expect desk.ready(bo, "Mill") == "Bo: plow Elm to Yard, plow Elm to Mill"
}

test "a stretch ends at its length, or where the salt would run out" {
  var (short, low) = (Desk.new(two_streets, stretch: each(1, 1399)), Desk.new(two_streets))
  expect short.ready(ada, "Mill") == "Ada: plow Oak to Pond"
  expect low.ready(ada, "Mill", salt: 139) == "Ada: plow Oak to Pond"
}

test "a side street is plowed on the way out" {
  var desk = Desk.new("road Elm Yard Mill 500 1\nroad Oak Mill Pond 700 1")
  expect desk.ready(ada, "Yard")
    == "Ada: plow Elm to Mill, plow Oak to Pond, plow Oak to Mill, plow Elm to Yard"
}

test "a truck goes for salt when it needs some, and makes do with what it gets" {
  var desk = Desk.new(two_streets)
  expect desk.ready(ada, "Mill", salt: 69) == "Ada: drive Elm to Yard, refill Yard"
  expect desk.hear(ada, :refilled(60)) == "Ada: plow Elm to Mill"
}

test "a truck that's at a depot and under half full tops up" {
  var desk = Desk.new(two_streets)
  expect desk.ready(ada, "Yard", salt: 249) == "Ada: refill Yard"
}

test "after a short load, a truck goes on to another depot only if its next lane needs more" {
  (load, job) = each(
    (69, "Ada: drive Elm to Mill, drive Oak to Pond, refill Pond"),
    (70, "Ada: drive Elm to Mill, plow Oak to Pond"),
  )

  var desk = Desk.new(two_streets + "\ndepot Pond")
  _ = desk.ready(ada, "Yard", salt: 0)
  expect desk.hear(ada, :refilled(load)) == job
}

test "a truck that a refill left half full isn't sent again, though a lane takes more" {
  var desk = Desk.new("road Long Yard Barn 3000 1\ndepot Barn")
  expect desk.ready(ada, "Yard", salt: 250) == "Ada: refill Yard"
  expect desk.hear(ada, :refilled(250)) == ""
}

test "a truck that plows without using salt doesn't try a dry depot again" {
  var desk = Desk.new(two_streets)
  _ = desk.ready(ada, "Yard", salt: 0)
  expect desk.hear(ada, :refilled(60)) == "Ada: plow Elm to Mill"
  expect desk.hear(ada, :cleared(lane_named(desk.county, "Elm to Mill"), 60))
    == "Ada: plow Elm to Yard"
}

test "a truck leaves a dry depot by a street with no way back only when it leaves no work" {
  roads = "road Out Yard Barn 500 1 one-way\nroad Oak Barn Pond 500 1\ndepot Barn"
  (more, job) = each(("", "Ada: drive Out to Barn, refill Barn"), ("road Elm Yard Mill 500 1", ""))
  var desk = Desk.new("{roads}\n{more}")
  expect desk.ready(ada, "Yard", salt: 0) == "Ada: refill Yard"
  expect desk.hear(ada, :refilled(0)) == job

  // The next truck tries the dry depot too, since it can't come back.
  expect desk.ready(bo, "Yard", salt: 0) == "Bo: refill Yard"
}

test "a route goes around a blocked road, and follows one-way streets" {
  var desk = Desk.new("""
    road Elm Yard Mill 100 2
    road Ash Mill Yard 100 2 one-way
    road Long Yard Mill 900 2
    road Oak Mill Pond 700 1
    """)
  _ = desk.board.hear(:blocked(lane_named(desk.county, "Elm to Mill").road, none), minute(0))
  expect desk.ready(ada, "Yard") == "Ada: drive Long to Mill, plow Oak to Pond, plow Oak to Mill"
}

const wide_road = "road High Yard Mill 1000 1 wide\nroad Elm Mill Pond 500 2"

test "a wide road waits for a second truck, which is booked after its job" {
  var desk = Desk.new(wide_road)
  expect desk.ready(ada, "Mill") == "Ada: plow Elm to Pond, plow Elm to Mill"
  expect desk.ready(bo, "Yard") == """
    Bo: pair High to Mill, pair High to Yard
    Ada: drive High to Yard, pair High to Mill, pair High to Yard
    """
}

test "a pair's stretch is what the emptier truck has left after its own job" {
  var desk = Desk.new(wide_road)
  _ = desk.ready(ada, "Mill", salt: 299)
  expect desk.ready(bo, "Mill") == "Bo: pair High to Yard\nAda: pair High to Yard"
}

test "the partner is the truck that will be there first" {
  var desk = Desk.new(wide_road + "\nroad Far Pond Farm 2000 3")
  _ = desk.board.hear(:report(bo, :ready(place(desk.county, "Farm"), 500)), minute(0))
  _ = desk.board.hear(:report(cy, :ready(place(desk.county, "Pond"), 500)), minute(0))
  expect desk.ready(ada, "Mill").lines()[1]
    == "Cy: drive Elm to Mill, pair High to Yard, pair High to Mill"
}

test "two trucks that are too low for a wide road both go for salt" {
  var desk = Desk.new("road High Yard Mill 1000 1 wide")
  expect desk.ready(ada, "Mill", salt: 99) == ""
  expect desk.ready(bo, "Mill", salt: 99)
    == "Ada: drive High to Yard, refill Yard\nBo: drive High to Yard, refill Yard"
}

test "a truck that waited in vain gets other work, though a partner is at hand" {
  var desk = Desk.new(wide_road + "\nroad Oak Yard Farm 500 2")
  _ = desk.ready(bo, "Pond")
  expect desk.ready(ada, "Yard").starts_with("Ada: pair High to Mill")
  _ = desk.hear(ada, :arrived(place(desk.county, "Yard")))
  expect desk.board.review(minute(15)).has(:stop(ada, :partner_late))

  _ = desk.board.hear(:report(bo, :ready(place(desk.county, "Pond"), 500)), minute(15))
  expect desk.ready(ada, "Yard").starts_with("Ada: plow Oak to Farm")
}

test "a street with no way back is left until the rest is cleared" {
  var desk = Desk.new("road Elm Yard Mill 500 2\nroad Out Yard Border 500 1 one-way", stretch: 1000)
  expect desk.ready(ada, "Yard") == "Ada: plow Elm to Mill, plow Elm to Yard"
  expect desk.ready(bo, "Yard") == ""
  expect desk.hear(ada, :cleared(lane_named(desk.county, "Elm to Mill"), 450)) == ""
  expect desk.hear(ada, :cleared(lane_named(desk.county, "Elm to Yard"), 400))
    == "Ada: plow Out to Border"
}

test "a truck that's under half full refills before a street with no way back" {
  roads = "road Out Yard Border 500 1 one-way"
  expect Desk.new(roads).ready(ada, "Yard", salt: 249) == "Ada: refill Yard"
  expect Desk.new(roads).ready(ada, "Yard", salt: 250) == "Ada: plow Out to Border"
}

test "a partner that's under half full refills before a wide street with no way back" {
  var desk = Desk.new("road Out Yard Border 500 1 one-way wide\nroad High Border Far 2000 1 wide")
  _ = desk.board.hear(:report(bo, :ready(place(desk.county, "Yard"), 249)), minute(0))
  expect desk.ready(ada, "Yard") == "Bo: refill Yard"
  expect desk.hear(bo, :refilled(500)) == """
    Ada: pair Out to Border, pair High to Far
    Bo: pair Out to Border, pair High to Far
    """
}

test "both of a pair refill before a wide street with no way back, if they're under half full" {
  var desk = Desk.new("road Out Yard Border 500 1 one-way wide")
  _ = desk.board.hear(:report(bo, :ready(place(desk.county, "Yard"), 249)), minute(0))
  expect desk.ready(ada, "Yard", salt: 249) == "Ada: refill Yard\nBo: refill Yard"
}

test "a truck plows its way in from outside, whatever the priority" {
  var desk = Desk.new("road Elm Yard Mill 500 1\nroad In Garage Yard 500 3 one-way")
  expect desk.ready(ada, "Garage") == "Ada: plow In to Yard"
  expect desk.ready(bo, "Garage", salt: 0) == "Bo: drive In to Yard, refill Yard"
}

test "a truck that's on its way in is booked at once by one that lacked a partner" {
  var desk = Desk.new("road High Yard Mill 500 1 wide\nroad In Garage Yard 500 3 one-way")
  expect desk.ready(ada, "Yard") == ""
  expect desk.ready(bo, "Garage") == """
    Bo: plow In to Yard
    Ada: pair High to Mill, pair High to Yard
    Bo: pair High to Mill, pair High to Yard
    """
}

test "a truck isn't sent in at one end of a district that has work, and out at the other" {
  var desk = Desk.new("""
    road In Garage Yard 500 1 one-way
    road Out Yard Border 500 3 one-way
    road High Yard Mill 500 1 wide
    """)
  expect desk.ready(ada, "Garage") == "Ada: plow In to Yard"
  expect desk.ready(bo, "Garage") == """
    Bo: drive In to Yard, pair High to Mill, pair High to Yard
    Ada: pair High to Mill, pair High to Yard
    """
}

test "a truck isn't sent through a district that has work, to a depot beyond it" {
  var desk = Desk.new("""
    road In Garage Mill 500 1 one-way
    road Elm Mill Pond 100 1
    road Out Mill Yard 500 1 one-way
    """)
  expect desk.ready(ada, "Garage", salt: 40)
    == "Ada: drive In to Mill, plow Elm to Pond, plow Elm to Mill"
}

test "a wide road with no way back takes two trucks" {
  var desk = Desk.new("road Out Yard Border 500 1 one-way wide")
  expect desk.ready(ada, "Yard") == ""
  expect desk.ready(bo, "Yard") == "Ada: pair Out to Border\nBo: pair Out to Border"
}

test "a truck waits for a partner at a wide road with no way back, and doesn't drive down it" {
  var desk = Desk.new("road In Garage Yard 500 1 one-way wide\nroad Elm Yard Mill 500 2")
  expect desk.ready(ada, "Garage") == ""
  expect desk.ready(bo, "Garage") == "Ada: pair In to Yard\nBo: pair In to Yard"
}

test "a partner plows its own way in before it's booked" {
  var desk = Desk.new("""
    road In Garage Yard 500 3 one-way
    road Ramp Shed Yard 500 3 one-way
    road High Yard Mill 500 1 wide
    """)
  _ = desk.board.hear(:report(cy, :cleared(lane_named(desk.county, "In to Yard"), 0)), minute(0))
  _ = desk.board.hear(:report(bo, :ready(place(desk.county, "Shed"), 500)), minute(0))
  expect desk.ready(ada, "Garage") == """
    Bo: plow Ramp to Yard
    Ada: drive In to Yard, pair High to Mill, pair High to Yard
    Bo: pair High to Mill, pair High to Yard
    """
}

test "work that nobody can do keeps a truck in its district until the last chance" {
  var desk = Desk.new("road High Yard Mill 500 1 wide\nroad Out Yard Border 500 1 one-way")
  expect desk.ready(ada, "Yard") == ""
  orders = desk.planner.hand_out(desk.county, edit desk.board, minute(30), is_last_chance: true)
  expect orders.map(order => desk.describe(order)) == ["Ada: plow Out to Border"]
}

test "even at the last chance, a truck passes through a district only if nothing else is left" {
  kind = each("", "wide")
  var desk = Desk.new("""
    road In Garage Yard 500 1 one-way wide
    road Out Yard Border 500 1 one-way
    road Elm Yard Mill 500 1 wide
    road Oak Mill Pond 500 1 {kind}
    """)
  expect desk.ready(ada, "Garage") == ""
  orders = desk.planner.hand_out(desk.county, edit desk.board, minute(30), is_last_chance: true)
  rest = if kind == "wide" {
    "plow Out to Border"
  } else {
    "drive Elm to Mill, plow Oak to Pond, plow Oak to Mill"
  }

  expect orders.map(order => desk.describe(order)) == ["Ada: drive In to Yard, {rest}"]
}
