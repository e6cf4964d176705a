import ./fixtures { ada, bo, county_of, lane_named, message_in, place }

const town = county_of("road Elm Yard Mill 500 1\nroad High Mill Pond 900 1 wide one-way")
const elm = lane_named(town, "Elm to Mill")
const elm_back = lane_named(town, "Elm to Yard")
const high = lane_named(town, "High to Pond")

test "each kind of report is read" {
  expect message_in(town, "Bo ready Mill 500") == :report(bo, :ready(place(town, "Mill"), 500))
  expect message_in(town, "Bo drove Elm to Mill") == :report(bo, :drove(elm))
  expect message_in(town, "Bo cleared Elm to Yard 0") == :report(bo, :cleared(elm_back, 0))
  expect message_in(town, "Bo arrived Mill") == :report(bo, :arrived(place(town, "Mill")))
  expect message_in(town, "Bo refilled 450") == :report(bo, :refilled(450))
  expect message_in(town, " Bo\tping  # hello") == :report(bo, :ping)
  expect message_in(town, "Bo copy") == :report(bo, :copied)
  expect message_in(town, "Bo down") == :report(bo, :down)
  expect message_in(town, "Bo blocked Elm") == :blocked(elm.road, bo)
  expect message_in(town, "office open Elm") == :open(elm.road, none)
  expect parse_input(town, each("", "  ", "# Bo down")) is none
}

test "only the office can end the pass" {
  expect parse_input(town, " office  end # go home") == :office_end
  expect parse_input(town, "Bo down") == :message(:report(bo, :down))
  expect parse_input(town, each("Bo end", "office end now")) fails :not_a_report
}

test "only the office can send a truck, and only one on the map to a lane on the map" {
  expect parse_input(town, send_text(town, bo, elm_back)) == :office_send(bo, elm_back)
  expect parse_input(town, " office send Bo  Elm to Mill # now") == :office_send(bo, elm)
  expect parse_input(town, each("Bo send Bo Elm to Mill", "office send Bo Elm")) fails :not_a_report
  expect parse_input(town, "office send {each("Zed", "office")} Elm to Mill") fails :unknown_truck
  expect parse_input(town, "office send Bo Oak to Mill") fails :unknown_road
  expect parse_input(town, "office send Bo Elm to Moon") fails :unknown_junction
  expect parse_input(town, "office send Bo High to Mill") fails :wrong_way
}

test "a line that can't be true is refused" {
  expect parse_input(town, [0xff]) fails :not_text
  expect parse_input(town, each("Bo", "Bo cleared Elm to Mill", "office down")) fails :not_a_report
  expect parse_input(town, "Zed ping") fails :unknown_truck
  expect parse_input(town, "Bo blocked Oak") fails :unknown_road
  expect parse_input(town, "Bo arrived Moon") fails :unknown_junction
  expect parse_input(town, "Bo cleared High to Mill 5") fails :wrong_way
  expect parse_input(town, "Bo cleared Elm to Pond 5") fails :wrong_way
  expect parse_input(town, "Bo refilled {each("501", "-1", "x")}") fails :bad_salt
}

test "each kind of order is written" {
  expect order_text(town, :job(ada, [:plow(elm), :drive(elm_back), :refill(elm.from)]))
    == "Ada job from Yard: plow Elm to Mill, drive Elm to Yard, refill at Yard\n"
  expect order_text(town, :then(ada, [:plow_with(high, bo)]))
    == "Ada then from Mill: meet Bo for High to Pond\n"
  expect order_text(town, :stop(bo, :silent)) == "Bo stop: fell silent\n"
  expect order_text(town, :go(high, ada, bo))
    == "Ada go High to Pond with Bo\nBo go High to Pond with Ada\n"
}

test "a message is written as it was read" {
  line = each(
    "Bo ready Mill 500\n",
    "Bo drove Elm to Mill\n",
    "Bo cleared Elm to Yard 0\n",
    "Bo arrived Mill\n",
    "Bo refilled 450\n",
    "Bo ping\n",
    "Bo copy\n",
    "Bo down\n",
    "Bo blocked Elm\n",
    "office open Elm\n",
  )

  expect message_text(town, message_in(town, line)) == line
}
