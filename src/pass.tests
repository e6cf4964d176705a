// Short passes, with each answer written out. The generated ones are in night.tests.
import ./fixtures { ada, bo, county_of, cy, lane_named, message_in, minute }
import ./radio

const usual = Settings {
  stretch: 3000,
  patience: Patience { silence: 10m, wait: 20m },
  give_up: 30m,
}

type Office { county: County, pass: Pass }

fn Office.new(roads: Str) -> Office {
  county = county_of(roads)
  Office { county, pass: Pass.new(county, usual, minute(0)) }
}

fn Office.hear(edit self, time: Int, line: Str) -> List<Text> {
  orders = @pass.hear(@county, message_in(@county, line), minute(time))
  @lines_of(orders)
}

fn Office.wake_at(edit self, time: Int) -> List<Text> {
  expect @pass.next_deadline() == minute(time)
  orders = @pass.wake(@county, minute(time))
  @lines_of(orders)
}

fn Office.lines_of(self, orders: [Order]) -> List<Text> {
  orders.map(order => radio.order_text(@county, order).trim())
}

test "a silent truck's work goes to another, and the last report ends the pass" {
  var office = Office.new("road Elm Yard Mill 500 1")
  expect office.hear(0, "Ada ready Yard 500")
    == ["Ada job from Yard: plow Elm to Mill, plow Elm to Yard"]
  expect office.hear(1, "Bo ready Yard 500").is_empty()
  expect office.hear(2, "Ada cleared Elm to Mill 450").is_empty()
  expect office.wake_at(12)
    == ["Ada stop: fell silent", "Bo job from Yard: drive Elm to Mill, plow Elm to Yard"]
  expect office.pass.ending is none
  expect office.hear(15, "Bo cleared Elm to Yard 450").is_empty()
  expect office.pass.ending == :all_cleared
}

test "a blocked road is handed out again if it opens in time" {
  var office = Office.new("road Elm Yard Mill 500 1")
  _ = office.hear(0, "Ada ready Yard 500")
  expect office.hear(5, "Ada blocked Elm") == ["Ada stop: road blocked"]
  expect office.hear(6, "Ada ready Yard 500").is_empty()

  var still_blocked = copy office
  expect still_blocked.hear(34, "Ada ready Yard 500").is_empty()
  expect still_blocked.wake_at(35).is_empty() and still_blocked.pass.ending == :stalled

  expect office.hear(34, "office open Elm")
    == ["Ada job from Yard: plow Elm to Mill, plow Elm to Yard"]
}

test "a stopped truck that's still heard from keeps the pass open" {
  var office = Office.new("road Elm Yard Mill 500 1")
  _ = office.hear(0, "Ada ready Yard 500")
  _ = office.wake_at(10)
  expect office.hear(39, "Ada ping") == ["Ada stop: fell silent"]
  expect office.pass.next_deadline() == minute(69)
}

test "a truck that's down, or never checked in, can't keep the pass open" {
  var office = Office.new("road Elm Yard Mill 500 1")
  _ = office.hear(0, "Ada ready Yard 500")
  _ = office.hear(1, "Ada down")
  expect office.hear(29, "Ada ping").is_empty()
  expect office.hear(30, "Bo ping") == ["Bo stop: not checked in"]
  expect office.wake_at(31).is_empty() and office.pass.ending == :stalled
}

test "a truck that was entered as down, and missed its stop, hears it again if it carries on" {
  var office = Office.new("road High Yard Mill 500 1 wide")
  for line in ["Ada ready Yard 500", "Bo ready Yard 500", "Ada down"] { _ = office.hear(0, line) }
  report = each("arrived Yard", "drove High to Mill", "cleared High to Mill 450", "refilled 500")
  expect office.hear(1, "Ada {report}") == ["Ada stop: broke down"]
}

test "before it gives up, the pass tries the streets with no way back" {
  var office = Office.new("road High Yard Mill 500 1 wide\nroad Out Yard Border 500 1 one-way")
  expect office.hear(0, "Ada ready Yard 500").is_empty()
  expect office.wake_at(30) == ["Ada job from Yard: plow Out to Border"]
  expect office.hear(32, "Ada cleared Out to Border 450").is_empty()
  expect office.wake_at(62).is_empty() and office.pass.ending == :stalled
}

test "a truck doesn't leave for good while work lies behind a road that may open" {
  var office = Office.new("""
    road Bridge Mill Yard 500 1
    road Elm Yard Pond 500 2
    road Out Mill Border 500 3 one-way
    """)
  _ = office.hear(0, "Ada ready Mill 500")
  _ = office.hear(1, "Ada cleared Bridge to Yard 450")
  _ = office.hear(2, "Ada cleared Bridge to Mill 400")
  expect office.hear(3, "Ada blocked Bridge") == ["Ada stop: road blocked"]
  expect office.hear(3, "Ada ready Mill 400").is_empty()

  var still_blocked = copy office
  expect still_blocked.wake_at(33) == ["Ada job from Mill: plow Out to Border"]
  expect office.hear(8, "office open Bridge")
    == ["Ada job from Mill: drive Bridge to Yard, plow Elm to Pond, plow Elm to Yard"]
}

// Nobody repeats `ready` from here on, so work that isn't handed out at once is missed.

const bo_takes_elm = "Bo job from Yard: plow Elm to Mill, plow Elm to Yard"

fn ada_busy_and_bo_free() -> Office {
  var office = Office.new("road Elm Yard Mill 500 1")
  _ = office.hear(0, "Ada ready Yard 500")
  expect office.hear(0, "Bo ready Yard 500").is_empty()
  office
}

test "a stopped truck's work goes to a free one in the same answer" {
  (report, reason) = each(
    ("drove Elm to Yard", "off its route"),
    ("arrived Mill", "off its route"),
    ("refilled 500", "off its route"),
    ("down", "broke down"),
  )

  expect ada_busy_and_bo_free().hear(1, "Ada {report}") == ["Ada stop: {reason}", bo_takes_elm]
}

test "work that a truck lacks the salt to finish goes to a free one in the same answer" {
  expect ada_busy_and_bo_free().hear(1, "Ada cleared Elm to Mill 49")
    == ["Ada stop: low on salt", "Bo job from Yard: drive Elm to Mill, plow Elm to Yard"]
}

test "a silent truck's work goes to a free one, when a message comes just before the timer" {
  expect ada_busy_and_bo_free().hear(10, each("Bo ping", "Bo ready Yard 500", "office open Elm"))
    == ["Ada stop: fell silent", bo_takes_elm]
}

test "a truck gets work as soon as it has refilled" {
  var office = Office.new("road Elm Yard Mill 500 1")
  expect office.hear(0, "Bo ready Yard 10") == ["Bo job from Yard: refill at Yard"]
  expect office.hear(8, "Bo refilled 500") == [bo_takes_elm]
}

fn ada_in_radio_check() -> Office {
  var office = Office.new("road Elm Yard Mill 500 1")
  for _ in 0..3 { _ = office.hear(0, "Ada ready Yard 500") }
  expect office.hear(0, "Ada ready Yard 500") == ["Ada stop: radio check"]
  office
}

test "only a copy ends a radio check, and a late report still counts" {
  var office = ada_in_radio_check()
  report =
    each("ping", "drove Elm to Mill", "cleared Elm to Mill 450", "arrived Mill", "refilled 9")
  expect office.hear(1, "Ada {report}") == ["Ada stop: radio check"]
  expect office.hear(2, "Ada ready Mill 450") == ["Ada stop: radio check"]
  expect office.hear(3, "Ada copy").is_empty()
  rest = if report.starts_with("cleared") { "" } else { ", plow Elm to Mill" }
  expect office.hear(4, "Ada ready Mill 450") == ["Ada job from Mill: plow Elm to Yard{rest}"]
}

test "in a radio check, a ping keeps the pass open and a ready doesn't" {
  (report, end) = each(("ping", 59), ("ready Yard 500", 30))
  var office = ada_in_radio_check()
  expect office.hear(29, "Ada {report}") == ["Ada stop: radio check"]
  expect office.wake_at(end).is_empty() and office.pass.ending == :stalled
}

test "a driver who hears the radio check twice can answer it twice" {
  var office = ada_in_radio_check()
  expect office.hear(1, "Ada copy").is_empty()
  expect office.hear(2, "Ada ping") == ["Ada stop: radio check"]
  if each(true, false) { expect office.hear(2, "Ada copy").is_empty() }
  expect office.hear(3, "Ada ready Yard 500")
    == ["Ada job from Yard: plow Elm to Mill, plow Elm to Yard"]
}

test "outside a radio check, a copy is a ping" {
  var office = Office.new("road Elm Yard Mill 500 1")
  _ = office.hear(0, "Ada ready Yard 500")
  expect office.hear(1, "Ada cleared Elm to Mill 450").is_empty()
  expect office.hear(2, "Ada copy").is_empty()
  expect office.hear(3, "Ada cleared Elm to Mill 450").is_empty()
  expect office.hear(9, "Ada copy").is_empty()
  expect office.wake_at(19) == ["Ada stop: fell silent"]
  expect office.hear(20, "Ada copy") == ["Ada stop: fell silent"]
  expect office.pass.next_deadline() == minute(50)
}

const ada_goes_to_barn = "Ada job from Yard: drive Elm to Barn, refill at Barn"

test "a repeated reading isn't taken for a refill at the next depot" {
  var office = Office.new("road Elm Yard Barn 500 1\ndepot Barn")
  _ = office.hear(0, "Ada ready Yard 0")
  expect office.hear(1, "Ada refilled 0") == [ada_goes_to_barn]
  expect office.hear(1, "Ada refilled 0").is_empty()
  expect office.hear(2, "Bo ready Barn 0") == ["Bo job from Barn: refill at Barn"]
}

test "a refill that wasn't ordered says nothing about a depot" {
  var office = Office.new("road Elm Yard Barn 500 1\ndepot Barn")
  _ = office.hear(0, "Ada ready Yard 500")
  expect office.hear(1, "Ada refilled 0") == ["Ada stop: off its route"]
  expect office.hear(2, "Ada ready Yard 0") == ["Ada job from Yard: refill at Yard"]
}

test "half of an odd capacity isn't rounded down" {
  var office = Office.new("road Elm Yard Barn 500 1\ndepot Barn\ntruck Di 601")
  for line in ["Di ready Yard 0", "Di refilled 300", "Di down"] { _ = office.hear(0, line) }
  expect office.hear(1, "Ada ready Yard 0") == [ada_goes_to_barn]
}

test "a truck is booked as soon as its go leaves it with no meeting ahead" {
  var office = Office.new("road High Yard Mill 1600 1 wide")
  for line in ["Ada ready Yard 500", "Bo ready Yard 200", "Cy ready Mill 500", "Ada arrived Yard"] {
    _ = office.hear(0, line)
  }

  expect office.hear(1, "Bo arrived Yard") == [
    "Bo go High to Mill with Ada\nAda go High to Mill with Bo",
    "Cy job from Mill: meet Ada for High to Yard",
    "Ada then from Mill: meet Cy for High to Yard",
  ]
}

test "news of a road counts as hearing from the truck that gives it, and from no other" {
  var office = Office.new("road Elm Yard Mill 500 1\nroad Oak Yard Pond 500 2")
  _ = office.hear(0, "Ada ready Yard 500")
  news = each("blocked Oak", "open Oak")
  expect office.hear(7, "Ada {news}").is_empty()
  expect office.hear(9, "office {news}").is_empty()
  expect office.wake_at(17) == ["Ada stop: fell silent"]
  expect office.hear(18, "Ada {news}") == ["Ada stop: fell silent"]
}

fn Office.pause_until(edit self, time: Int, settings: Settings = usual) {
  @pass.end(:interrupted, has_journal: true)
  @pass.resume(settings, minute(time))
}

test "silence and giving up count from the resume, by the new limits" {
  var office = Office.new("road Elm Yard Mill 500 1")
  office.pause_until(100, Settings { ..usual, give_up: 7m })
  expect office.pass.next_deadline() == minute(107)
  _ = office.hear(101, "Ada ready Yard 500")
  office.pause_until(200, Settings { ..usual, patience: Patience { silence: 3m, wait: 20m } })
  expect office.wake_at(203) == ["Ada stop: fell silent"]
}

test "a wait for a partner runs on while the pass is paused" {
  var office = Office.new("road High Yard Mill 500 1 wide")
  for line in ["Ada ready Yard 500", "Bo ready Yard 500", "Ada arrived Yard"] {
    _ = office.hear(0, line)
  }

  office.pause_until(15)
  expect office.wake_at(20) == ["Ada stop: partner is late", "Bo stop: partner is not coming"]
}

test "a new stretch applies to new jobs, and those already given stand" {
  var office = Office.new("road Elm Yard Mill 500 1\nroad Oak Yard Pond 500 2")
  job = office.hear(0, "Ada ready Yard 500")
  office.pause_until(1, Settings { ..usual, stretch: 500 })
  expect office.hear(1, "Ada ready Yard 500") == job
  expect office.hear(1, "Bo ready Yard 500") == ["Bo job from Yard: plow Oak to Pond"]
}

test "a truck that went home owing a copy still owes it" {
  var office = ada_in_radio_check()
  office.pass.end(:office_ended, has_journal: true)
  office.pass.resume(usual, minute(500))
  expect office.hear(500, "Ada ping") == ["Ada stop: not checked in"]
  expect office.hear(500, "Ada ready Yard 500") == ["Ada stop: radio check"]
}

fn Office.send(edit self, time: Int, id: TruckId, lane: Str) -> List<Text> {
  orders = @pass.send(@county, id, lane_named(@county, lane), minute(time))
  @lines_of(orders)
}

fn ada_on_main_street() -> Office {
  var office = Office.new("""
    road Main Yard Mill 1000 1
    road Elm Mill Barn 1000 2
    road Cut Yard Barn 2500 3
    road Spur Barn Farm 500 3
    road Long Yard Moor 3010 3
    road High Mill Top 600 3 wide
    """)
  expect office.hear(0, "Ada ready Yard 500")
    == ["Ada job from Yard: plow Main to Mill, plow Main to Yard"]
  office
}

test "sends follow a truck's job in the order given, by the shortest way that's open" {
  var office = ada_on_main_street()
  expect office.send(1, ada, "Spur to Farm")
    == ["Ada then from Yard: drive Main to Mill, drive Elm to Barn, plow Spur to Farm"]
  expect office.send(1, ada, "Spur to Barn") == ["Ada then from Farm: plow Spur to Barn"]

  var detour = ada_on_main_street()
  expect detour.hear(1, "office blocked Elm").is_empty()
  expect detour.send(1, ada, "Spur to Farm")
    == ["Ada then from Yard: drive Cut to Barn, plow Spur to Farm"]
}

test "a send that can't be carried out says why" {
  (reports, id, lane, obstacle): (List<Str>, TruckId, Str, Obstacle) = each(
    ([], bo, "Spur to Farm", :not_checked_in),
    (["Ada down"], ada, "Spur to Farm", :stopped),
    (["Bo ready Yard 0"], bo, "Spur to Farm", :refill_ahead),
    (["Ada cleared Main to Mill 400"], ada, "Main to Mill", :lane_cleared),
    ([], ada, "High to Top", :lane_wide),
    ([], ada, "Main to Yard", :lane_held),
    (["Bo ready Mill 500"], ada, "Elm to Barn", :lane_held),
    (["office blocked Spur"], ada, "Spur to Farm", :road_blocked),
    (["office blocked Elm", "office blocked Cut"], ada, "Spur to Farm", :no_way),
    ([], ada, "Long to Moor", :too_little_salt),
  )

  var office = ada_on_main_street()
  for line in reports { _ = office.hear(1, line) }
  expect office.send(2, id, lane) fails refusal and refusal == obstacle
}

test "a send may take the last of the salt that a truck's work leaves" {
  var office = ada_on_main_street()
  _ = office.send(1, ada, "Cut to Barn")
  expect office.send(1, ada, "Spur to Farm") == ["Ada then from Barn: plow Spur to Farm"]
  expect office.send(1, ada, "Spur to Barn") fails :too_little_salt
}

test "a truck can't be sent on its way to a wide lane, while it waits there, or after its go" {
  var office =
    Office.new("road High Yard Mill 500 1 wide one-way\nroad Out Mill Pond 500 2 one-way")
  _ = office.hear(0, "Ada ready Yard 500")
  for line in ["Bo ready Yard 500", "Ada arrived Yard", "Bo arrived Yard"] {
    _ = office.hear(0, line)
    expect office.send(0, ada, "Out to Pond") fails :meeting_ahead
  }
}

test "a send isn't word from the truck, and a stopped truck's lane loses its place" {
  var office = ada_on_main_street()
  _ = office.send(9, ada, "Spur to Farm")
  expect office.wake_at(10) == ["Ada stop: fell silent"]
  expect office.hear(11, "Ada ready Barn 500")
    == ["Ada job from Barn: drive Elm to Mill, plow Main to Yard, plow Main to Mill"]
}

test "a send that comes just before the timer stops no truck, and the timer still does" {
  var office = ada_on_main_street()
  expect office.send(10, ada, "Cut to Barn") == ["Ada then from Yard: plow Cut to Barn"]
  expect office.wake_at(10) == ["Ada stop: fell silent"]
}

// Bo has nothing to do, and may not leave while Ada's lanes are uncleared.
fn bo_above_the_ramp() -> Office {
  var office = Office.new("""
    road Main Yard Mill 1000 1
    road Ramp Mill Flats 700 3 one-way
    road Side Flats Pond 300 3
    road High Flats Top 2000 3 wide
    """)
  for line in ["Ada ready Yard 500", "Bo ready Yard 500"] { _ = office.hear(0, line) }
  expect office.pass.board.trucks[bo].is_free()
  office
}

test "a free truck that's sent gets a job, and is timed from then, even with no way back" {
  var office = bo_above_the_ramp()
  _ = office.hear(9, "Ada ping")
  expect office.send(9, bo, "Side to Pond")
    == ["Bo job from Yard: drive Main to Mill, drive Ramp to Flats, plow Side to Pond"]
  expect office.pass.next_deadline() == minute(19)
}

test "a job that was sent counts toward a radio check" {
  var office = bo_above_the_ramp()
  job = office.send(1, bo, "Ramp to Flats")
  for _ in 0..2 { expect office.hear(1, "Bo ready Yard 500") == job }
  expect office.hear(1, "Bo ready Yard 500") == ["Bo stop: radio check"]
  expect office.send(1, bo, "Ramp to Flats") fails :stopped
}

test "a truck that's sent to where another lacks a partner is booked in the same answer" {
  var office = bo_above_the_ramp()
  for line in ["office blocked Side", "Cy ready Flats 500"] { _ = office.hear(0, line) }
  expect office.pass.board.trucks[cy].is_free()
  expect office.send(1, bo, "Ramp to Flats") == [
    "Bo job from Yard: drive Main to Mill, plow Ramp to Flats",
    "Cy job from Flats: meet Bo for High to Top",
    "Bo then from Flats: meet Cy for High to Top",
  ]
}

test "a send that's refused doesn't put off giving up" {
  var office = ada_on_main_street()
  _ = office.hear(1, "Ada down")
  expect office.send(30, ada, "Spur to Farm") fails :stopped
  expect office.wake_at(31).is_empty() and office.pass.ending == :stalled
}
