import ./fixtures { county_of, minute }
import ./radio

const usual = Settings {
  stretch: 3000,
  patience: Patience { silence: 10m, wait: 20m },
  give_up: 30m,
}

type Office { county: County, pass: Pass }

fn Office.new(roads: Str) -> Office {
  county = county_of(roads)
  Office { county, pass: Pass.new(county, usual, minute(0)) }
}

fn Office.hear(edit self, time: Int, line: Str) -> List<Text> {
  message = radio.parse(@county, line) else panic("the line is blank")
  orders = @pass.hear(@county, message, minute(time))
  @lines_of(orders)
}

fn Office.wake_at(edit self, time: Int) -> List<Text> {
  expect @pass.next_deadline() == minute(time)
  orders = @pass.wake(@county, minute(time))
  @lines_of(orders)
}

fn Office.lines_of(self, orders: [Order]) -> List<Text> {
  orders.map(order => radio.order_text(@county, order).trim())
}

test "a silent truck's work goes to another, and the last report ends the pass" {
  var office = Office.new("road Elm Yard Mill 500 1")
  expect office.hear(0, "Ada ready Yard 500")
    == ["Ada job from Yard: plow Elm to Mill, plow Elm to Yard"]
  expect office.hear(1, "Bo ready Yard 500").is_empty()
  expect office.hear(2, "Ada cleared Elm to Mill 450").is_empty()
  expect office.wake_at(12)
    == ["Ada stop: fell silent", "Bo job from Yard: drive Elm to Mill, plow Elm to Yard"]
  expect office.pass.ending is none
  expect office.hear(15, "Bo cleared Elm to Yard 450").is_empty()
  expect office.pass.ending == :all_cleared
}

test "a blocked road is handed out again if it opens in time" {
  var office = Office.new("road Elm Yard Mill 500 1")
  _ = office.hear(0, "Ada ready Yard 500")
  expect office.hear(5, "Ada blocked Elm") == ["Ada stop: road blocked"]
  expect office.hear(6, "Ada ready Yard 500").is_empty()

  var still_blocked = copy office
  expect still_blocked.hear(34, "Ada ready Yard 500").is_empty()
  expect still_blocked.wake_at(35).is_empty() and still_blocked.pass.ending == :stalled

  expect office.hear(34, "office open Elm")
    == ["Ada job from Yard: plow Elm to Mill, plow Elm to Yard"]
}

test "a stopped truck that's still heard from keeps the pass open" {
  var office = Office.new("road Elm Yard Mill 500 1")
  _ = office.hear(0, "Ada ready Yard 500")
  _ = office.wake_at(10)
  expect office.hear(39, "Ada ping") == ["Ada stop: fell silent"]
  expect office.pass.next_deadline() == minute(69)
}

test "before it gives up, the pass tries the streets with no way back" {
  var office = Office.new("road High Yard Mill 500 1 wide\nroad Out Yard Border 500 1 one-way")
  expect office.hear(0, "Ada ready Yard 500").is_empty()
  expect office.wake_at(30) == ["Ada job from Yard: plow Out to Border"]
  expect office.hear(32, "Ada cleared Out to Border 450").is_empty()
  expect office.wake_at(62).is_empty() and office.pass.ending == :stalled
}

// Nobody repeats `ready` from here on, so work that isn't handed out at once is missed.

const bo_takes_elm = "Bo job from Yard: plow Elm to Mill, plow Elm to Yard"

fn ada_busy_and_bo_free() -> Office {
  var office = Office.new("road Elm Yard Mill 500 1")
  _ = office.hear(0, "Ada ready Yard 500")
  expect office.hear(0, "Bo ready Yard 500").is_empty()
  office
}

test "a stopped truck's work goes to a free one in the same answer" {
  (report, reason) = each(
    ("drove Elm to Yard", "off its route"),
    ("arrived Mill", "off its route"),
    ("refilled 500", "off its route"),
    ("down", "broke down"),
  )

  expect ada_busy_and_bo_free().hear(1, "Ada {report}") == ["Ada stop: {reason}", bo_takes_elm]
}

test "so does work that a truck lacks the salt to finish" {
  expect ada_busy_and_bo_free().hear(1, "Ada cleared Elm to Mill 49")
    == ["Ada stop: low on salt", "Bo job from Yard: drive Elm to Mill, plow Elm to Yard"]
}

test "so does a silent truck's, when another's message comes just before the timer" {
  expect ada_busy_and_bo_free().hear(10, each("Bo ping", "Bo ready Yard 500", "office open Elm"))
    == ["Ada stop: fell silent", bo_takes_elm]
}

test "a truck gets work as soon as it has refilled" {
  var office = Office.new("road Elm Yard Mill 500 1")
  expect office.hear(0, "Bo ready Yard 10") == ["Bo job from Yard: refill at Yard"]
  expect office.hear(8, "Bo refilled 500") == [bo_takes_elm]
}

test "a truck is booked as soon as its go leaves it with no meeting ahead" {
  var office = Office.new("road High Yard Mill 1600 1 wide")
  for line in ["Ada ready Yard 500", "Bo ready Yard 200", "Cy ready Mill 500", "Ada arrived Yard"] {
    _ = office.hear(0, line)
  }

  expect office.hear(1, "Bo arrived Yard") == [
    "Bo go High to Mill with Ada\nAda go High to Mill with Bo",
    "Cy job from Mill: meet Ada for High to Yard",
    "Ada then from Mill: meet Cy for High to Yard",
  ]
}

test "news of a road counts as hearing from the truck that gives it, and from no other" {
  var office = Office.new("road Elm Yard Mill 500 1\nroad Oak Yard Pond 500 2")
  _ = office.hear(0, "Ada ready Yard 500")
  news = each("blocked Oak", "open Oak")
  expect office.hear(7, "Ada {news}").is_empty()
  expect office.hear(9, "office {news}").is_empty()
  expect office.wake_at(17) == ["Ada stop: fell silent"]
  expect office.hear(18, "Ada {news}") == ["Ada stop: fell silent"]
}
