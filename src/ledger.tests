import ./fixtures { ada, bo, county_of, cy, lane_named, minute }

const town = county_of("road Elm Yard Mill 500 1\nroad High Yard Pond 500 1 wide")
const elm = lane_named(town, "Elm to Mill")
const high = lane_named(town, "High to Pond")

test "a report clears one direction, and the first report's time stands" {
  var ledger = Ledger.new(town)
  ledger.record_finish(elm, ada, minute(1))
  ledger.record_finish(elm, bo, minute(2))
  expect ledger.lanes[elm.id] == :cleared(Clearing { at: minute(1), by: ada })
  expect not ledger.is_cleared(lane_named(town, "Elm to Yard").id)
}

test "a wide lane takes a report from both trucks of the pair" {
  var ledger = Ledger.new(town)
  ledger.start_pair(high.id, ada, bo)
  for truck in [bo, bo, cy] { ledger.record_finish(high, truck, minute(1)) }
  expect not ledger.is_cleared(high.id)

  ledger.record_finish(high, ada, minute(2))
  expect ledger.lanes[high.id] == :cleared(Clearing { at: minute(2), by: ada, beside: bo })
}

test "two trucks that didn't start together don't clear a wide lane" {
  var ledger = Ledger.new(town)
  for truck in [ada, bo] { ledger.record_finish(high, truck, minute(1)) }
  expect not ledger.is_cleared(high.id)

  ledger.start_pair(high.id, ada, bo)
  ledger.record_finish(high, ada, minute(2))
  ledger.start_pair(high.id, bo, cy)
  ledger.record_finish(high, bo, minute(3))
  expect not ledger.is_cleared(high.id)
}
