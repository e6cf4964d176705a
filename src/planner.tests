import ./board { Patience }
import ./fixtures { ada, bo, county_of, lane_named, minute, place }
import ./truck { Report }

type Desk { county: County, board: Board, planner: Planner }

fn Desk.new(roads: Str, stretch: Metres = 3000) -> Desk {
  county = county_of(roads)
  board = Board.new(county, Patience { silence: 1h, wait: 15m })
  Desk { county, board, planner: Planner.new(county, stretch) }
}

// Returns the assignments that follow from the report, with a line for each.
fn Desk.hear(edit self, id: TruckId, report: Report, now: Moment = minute(0)) -> Text {
  _ = @board.hear(:report(id, report), now)
  @planner.hand_out(@county, edit @board, now).map(order => @describe(order)).join("\n")
}

fn Desk.ready(edit self, id: TruckId, at: Str, salt: Size = 500) -> Text {
  @hear(id, :ready(place(@county, at), salt))
}

fn Desk.describe(self, order: Order) -> Text {
  :job(id, steps) | :then(id, steps) = order else panic("a planner only assigns")
  words = steps.map(step => match step {
    :drive(lane) => "drive {@county.lane_name(lane)}"
    :plow(lane) => "plow {@county.lane_name(lane)}"
    :plow_with(lane, _) => "pair {@county.lane_name(lane)}"
    :refill(depot) => "refill {@county.junctions[depot].name}"
  })

  "{@county.fleet[id].name}: {words.join(", ")}"
}

const two_streets = "road Elm Yard Mill 500 2\nroad Oak Mill Pond 700 1"

test "the best priority goes first, and the next truck takes what's left" {
  var desk = Desk.new(two_streets)
  expect desk.ready(ada, "Yard") == "Ada: drive Elm to Mill, plow Oak to Pond, plow Oak to Mill"
  expect desk.ready(bo, "Yard") == "Bo: plow Elm to Mill, plow Elm to Yard"
  expect desk.hear(bo, :down) == ""
  expect desk.ready(bo, "Mill") == "Bo: plow Elm to Yard, plow Elm to Mill"
}

test "a stretch ends at its length, or where the salt would run out" {
  var (short, low) = (Desk.new(two_streets, stretch: each(1, 1399)), Desk.new(two_streets))
  expect short.ready(ada, "Mill") == "Ada: plow Oak to Pond"
  expect low.ready(ada, "Mill", salt: 139) == "Ada: plow Oak to Pond"
}

test "a side street is plowed on the way out" {
  var desk = Desk.new("road Elm Yard Mill 500 1\nroad Oak Mill Pond 700 1")
  expect desk.ready(ada, "Yard")
    == "Ada: plow Elm to Mill, plow Oak to Pond, plow Oak to Mill, plow Elm to Yard"
}

test "a truck goes for salt when it needs some, and makes do with what it gets" {
  var desk = Desk.new(two_streets)
  expect desk.ready(ada, "Mill", salt: 69) == "Ada: drive Elm to Yard, refill Yard"
  expect desk.hear(ada, :refilled(60)) == "Ada: plow Elm to Mill"
}

test "a truck that's at a depot and under half full tops up" {
  var desk = Desk.new(two_streets)
  expect desk.ready(ada, "Yard", salt: 249) == "Ada: refill Yard"
}

test "a route goes around a blocked road, and follows one-way streets" {
  var desk = Desk.new("""
    road Elm Yard Mill 100 2
    road Ash Mill Yard 100 2 one-way
    road Long Yard Mill 900 2
    road Oak Mill Pond 700 1
    """)
  _ = desk.board.hear(:blocked(lane_named(desk.county, "Elm to Mill").road, none), minute(0))
  expect desk.ready(ada, "Yard") == "Ada: drive Long to Mill, plow Oak to Pond, plow Oak to Mill"
}
