import ./fixtures { county_of, minute }
import ./radio

const usual = Settings {
  stretch: 3000,
  patience: Patience { silence: 10m, wait: 20m },
  give_up: 30m,
}

type Office { county: County, pass: Pass }

fn Office.new(roads: Str) -> Office {
  county = county_of(roads)
  Office { county, pass: Pass.new(county, usual, minute(0)) }
}

fn Office.hear(edit self, time: Int, line: Str) -> List<Text> {
  message = radio.parse(@county, line) else panic("the line is blank")
  orders = @pass.hear(@county, message, minute(time))
  @lines_of(orders)
}

fn Office.wake_at(edit self, time: Int) -> List<Text> {
  expect @pass.next_deadline() == minute(time)
  orders = @pass.wake(@county, minute(time))
  @lines_of(orders)
}

fn Office.lines_of(self, orders: [Order]) -> List<Text> {
  orders.map(order => radio.order_text(@county, order).trim())
}

test "a silent truck's work goes to another, and the last report ends the pass" {
  var office = Office.new("road Elm Yard Mill 500 1")
  expect office.hear(0, "Ada ready Yard 500")
    == ["Ada job from Yard: plow Elm to Mill, plow Elm to Yard"]
  expect office.hear(1, "Bo ready Yard 500").is_empty()
  expect office.hear(2, "Ada cleared Elm to Mill 450").is_empty()
  expect office.wake_at(12)
    == ["Ada stop: fell silent", "Bo job from Yard: drive Elm to Mill, plow Elm to Yard"]
  expect office.pass.ending is none
  expect office.hear(15, "Bo cleared Elm to Yard 450").is_empty()
  expect office.pass.ending == :all_cleared
}

test "a blocked road is handed out again if it opens in time" {
  var office = Office.new("road Elm Yard Mill 500 1")
  _ = office.hear(0, "Ada ready Yard 500")
  expect office.hear(5, "Ada blocked Elm") == ["Ada stop: road blocked"]
  expect office.hear(6, "Ada ready Yard 500").is_empty()

  var still_blocked = copy office
  expect still_blocked.hear(34, "Ada ready Yard 500").is_empty()
  expect still_blocked.wake_at(35).is_empty() and still_blocked.pass.ending == :stalled

  expect office.hear(34, "office open Elm")
    == ["Ada job from Yard: plow Elm to Mill, plow Elm to Yard"]
}

test "a stopped truck that's still heard from keeps the pass open" {
  var office = Office.new("road Elm Yard Mill 500 1")
  _ = office.hear(0, "Ada ready Yard 500")
  _ = office.wake_at(10)
  expect office.hear(39, "Ada ping") == ["Ada stop: fell silent"]
  expect office.pass.next_deadline() == minute(69)
}

test "before it gives up, the pass tries the streets with no way back" {
  var office = Office.new("road High Yard Mill 500 1 wide\nroad Out Yard Border 500 1 one-way")
  expect office.hear(0, "Ada ready Yard 500").is_empty()
  expect office.wake_at(30) == ["Ada job from Yard: plow Out to Border"]
  expect office.hear(32, "Ada cleared Out to Border 450").is_empty()
  expect office.wake_at(62).is_empty() and office.pass.ending == :stalled
}
