import ./fixtures { ada, bo, county_of, cy, lane_named, minute, place }

const town = county_of("""
  road Elm Yard Mill 500 1
  road High Yard Pond 900 1 wide
  """)

const yard = place(town, "Yard")
const elm = lane_named(town, "Elm to Mill")
const high = lane_named(town, "High to Pond")
const high_back = lane_named(town, "High to Yard")

fn all_at_the_yard() -> Board {
  var board = Board.new(town, Patience { silence: 10m, wait: 15m })
  for id in [ada, bo, cy] { _ = board.hear(:report(id, :ready(yard, 500)), minute(0)) }
  board
}

// Ada and Bo have both directions of High, and Ada has been waiting since minute 1.
fn ada_waiting() -> Board {
  var board = all_at_the_yard()
  _ = board.assign(ada, [:plow_with(high, bo), :plow_with(high_back, bo)], minute(0))
  _ = board.assign(bo, [:plow_with(high, ada), :plow_with(high_back, ada)], minute(0))
  expect board.hear(:report(ada, :arrived(yard)), minute(1)).is_empty()
  board
}

test "a lane goes to one truck, or to one pair" {
  var board = ada_waiting()
  expect board.assign(cy, [:plow(elm)], minute(0)) == :job(cy, [:plow(elm)])
  expect not board.allows(ada, :plow(elm)) and board.allows(ada, :drive(elm))
  expect not board.allows(cy, :plow_with(high, ada))
}

test "a silent truck's lane is taken back, and its late report still counts" {
  var board = all_at_the_yard()
  _ = board.assign(ada, [:plow(elm)], minute(30))
  expect board.next_deadline() == minute(40) and board.review(minute(39)).is_empty()
  expect board.review(minute(40)) == [:stop(ada, :silent)]
  expect not board.ledger.is_cleared(elm.id)

  _ = board.assign(bo, [:plow(elm)], minute(40))
  expect board.hear(:report(ada, :cleared(elm, 450)), minute(41))
    == [:stop(ada, :silent), :stop(bo, :already_cleared)]
  expect board.ledger.is_cleared(elm.id)
}

test "a blocked road stops whoever would use it, until it's open" {
  var board = all_at_the_yard()
  _ = board.assign(ada, [:plow(elm)], minute(0))
  _ = board.assign(bo, [:drive(elm)], minute(0))
  expect board.hear(:blocked(elm.road, ada), minute(1))
    == [:stop(ada, :road_blocked), :stop(bo, :road_blocked)]
  expect not board.allows(cy, :drive(elm))
  _ = board.hear(:open(elm.road, none), minute(2))
  expect board.allows(cy, :plow(elm))
}

test "each wide lane starts when its second truck arrives" {
  var board = ada_waiting()
  expect board.hear(:report(cy, :arrived(yard)), minute(2)) == [:stop(cy, :off_route)]
  expect board.hear(:report(bo, :arrived(yard)), minute(2)) == [:go(high, bo, ada)]
  expect board.hear(:report(ada, :cleared(high, 410)), minute(4)).is_empty()
  expect board.hear(:report(ada, :arrived(high.to)), minute(4)).is_empty()
  expect board.hear(:report(bo, :cleared(high, 410)), minute(5)).is_empty()
  expect board.hear(:report(bo, :arrived(high.to)), minute(5)) == [:go(high_back, bo, ada)]
}

test "a waiting truck is freed on time, however much both trucks talk" {
  var board = ada_waiting()
  for time in 2..16 {
    expect board.hear(:report(ada, :arrived(yard)), minute(time)).is_empty()
    expect board.hear(:report(bo, :ping), minute(time)).is_empty()
  }

  expect board.next_deadline() == minute(16)
  expect board.review(minute(16)) == [:stop(ada, :partner_late), :stop(bo, :partner_lost)]
}

test "a waiting truck is freed at once if its partner breaks down" {
  var board = ada_waiting()
  expect board.hear(:report(bo, :down), minute(2)) == [:stop(bo, :down), :stop(ada, :partner_lost)]
}

test "a wide lane that only one truck finishes has to be done again" {
  var board = ada_waiting()
  _ = board.hear(:report(bo, :arrived(yard)), minute(2))
  expect board.hear(:report(bo, :down), minute(3)) == [:stop(bo, :down)]
  expect board.hear(:report(ada, :cleared(high, 410)), minute(4)) == [:stop(ada, :partner_lost)]
  expect board.allows(cy, :plow_with(high, ada))
}

test "a truck that loses its partner finishes its own stretch first" {
  var board = all_at_the_yard()
  way_back = lane_named(town, "Elm to Yard")
  _ = board.assign(ada, [:plow_with(high, bo)], minute(0))
  _ = board.assign(bo, [:plow(elm), :drive(way_back), :plow_with(high, ada)], minute(0))
  expect board.hear(:report(ada, :down), minute(1)) == [:stop(ada, :down)]
  expect board.hear(:report(bo, :cleared(elm, 450)), minute(2)) == [:stop(bo, :partner_lost)]
}

test "a truck's second wait in a row may last twice as long" {
  var board = ada_waiting()
  _ = board.review(minute(16))
  for id in [ada, bo] { _ = board.hear(:report(id, :ready(yard, 500)), minute(20)) }
  _ = board.assign(ada, [:plow_with(high, bo)], minute(20))
  _ = board.assign(bo, [:plow_with(high, ada)], minute(20))
  for time in 20..50 {
    expect board.hear(:report(ada, :arrived(yard)), minute(time)).is_empty()
    expect board.hear(:report(bo, :ping), minute(time)).is_empty()
  }

  expect board.review(minute(50)).has(:stop(ada, :partner_late))
}
