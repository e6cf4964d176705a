import random { Rng }
import ./account
import ./auditor { Auditor }
import ./county { JunctionId, Kilograms, TruckId }
import ./fixtures { Few, ada, bo, county_of, cy, lane_named, minute, random_map, random_settings }
import ./history
import ./journal { Entry, Event, Limits }
import ./map_file
import ./radio
import ./truck { Report }

const usual = Settings {
  stretch: 3000,
  patience: Patience { silence: 10m, wait: 20m },
  give_up: 30m,
}

type Office { county: County, pass: Pass }

fn Office.new(roads: Str) -> Office {
  county = county_of(roads)
  Office { county, pass: Pass.new(county, usual, minute(0)) }
}

fn Office.hear(edit self, time: Int, line: Str) -> List<Text> {
  message = radio.parse(@county, line) else panic("the line is blank")
  orders = @pass.hear(@county, message, minute(time))
  @lines_of(orders)
}

fn Office.wake_at(edit self, time: Int) -> List<Text> {
  expect @pass.next_deadline() == minute(time)
  orders = @pass.wake(@county, minute(time))
  @lines_of(orders)
}

fn Office.lines_of(self, orders: [Order]) -> List<Text> {
  orders.map(order => radio.order_text(@county, order).trim())
}

test "a silent truck's work goes to another, and the last report ends the pass" {
  var office = Office.new("road Elm Yard Mill 500 1")
  expect office.hear(0, "Ada ready Yard 500")
    == ["Ada job from Yard: plow Elm to Mill, plow Elm to Yard"]
  expect office.hear(1, "Bo ready Yard 500").is_empty()
  expect office.hear(2, "Ada cleared Elm to Mill 450").is_empty()
  expect office.wake_at(12)
    == ["Ada stop: fell silent", "Bo job from Yard: drive Elm to Mill, plow Elm to Yard"]
  expect office.pass.ending is none
  expect office.hear(15, "Bo cleared Elm to Yard 450").is_empty()
  expect office.pass.ending == :all_cleared
}

test "a blocked road is handed out again if it opens in time" {
  var office = Office.new("road Elm Yard Mill 500 1")
  _ = office.hear(0, "Ada ready Yard 500")
  expect office.hear(5, "Ada blocked Elm") == ["Ada stop: road blocked"]
  expect office.hear(6, "Ada ready Yard 500").is_empty()

  var still_blocked = copy office
  expect still_blocked.hear(34, "Ada ready Yard 500").is_empty()
  expect still_blocked.wake_at(35).is_empty() and still_blocked.pass.ending == :stalled

  expect office.hear(34, "office open Elm")
    == ["Ada job from Yard: plow Elm to Mill, plow Elm to Yard"]
}

test "a stopped truck that's still heard from keeps the pass open" {
  var office = Office.new("road Elm Yard Mill 500 1")
  _ = office.hear(0, "Ada ready Yard 500")
  _ = office.wake_at(10)
  expect office.hear(39, "Ada ping") == ["Ada stop: fell silent"]
  expect office.pass.next_deadline() == minute(69)
}

test "a truck that's down, or never checked in, can't keep the pass open" {
  var office = Office.new("road Elm Yard Mill 500 1")
  _ = office.hear(0, "Ada ready Yard 500")
  _ = office.hear(1, "Ada down")
  expect office.hear(29, "Ada ping").is_empty()
  expect office.hear(30, "Bo ping") == ["Bo stop: not checked in"]
  expect office.wake_at(31).is_empty() and office.pass.ending == :stalled
}

test "a truck that was entered as down, and missed its stop, hears it again if it carries on" {
  var office = Office.new("road High Yard Mill 500 1 wide")
  for line in ["Ada ready Yard 500", "Bo ready Yard 500", "Ada down"] { _ = office.hear(0, line) }
  report = each("arrived Yard", "drove High to Mill", "cleared High to Mill 450", "refilled 500")
  expect office.hear(1, "Ada {report}") == ["Ada stop: broke down"]
}

test "before it gives up, the pass tries the streets with no way back" {
  var office = Office.new("road High Yard Mill 500 1 wide\nroad Out Yard Border 500 1 one-way")
  expect office.hear(0, "Ada ready Yard 500").is_empty()
  expect office.wake_at(30) == ["Ada job from Yard: plow Out to Border"]
  expect office.hear(32, "Ada cleared Out to Border 450").is_empty()
  expect office.wake_at(62).is_empty() and office.pass.ending == :stalled
}

test "a truck doesn't leave for good while work lies behind a road that may open" {
  var office = Office.new("""
    road Bridge Mill Yard 500 1
    road Elm Yard Pond 500 2
    road Out Mill Border 500 3 one-way
    """)
  _ = office.hear(0, "Ada ready Mill 500")
  _ = office.hear(1, "Ada cleared Bridge to Yard 450")
  _ = office.hear(2, "Ada cleared Bridge to Mill 400")
  expect office.hear(3, "Ada blocked Bridge") == ["Ada stop: road blocked"]
  expect office.hear(3, "Ada ready Mill 400").is_empty()

  var still_blocked = copy office
  expect still_blocked.wake_at(33) == ["Ada job from Mill: plow Out to Border"]
  expect office.hear(8, "office open Bridge")
    == ["Ada job from Mill: drive Bridge to Yard, plow Elm to Pond, plow Elm to Yard"]
}

// Nobody repeats `ready` from here on, so work that isn't handed out at once is missed.

const bo_takes_elm = "Bo job from Yard: plow Elm to Mill, plow Elm to Yard"

fn ada_busy_and_bo_free() -> Office {
  var office = Office.new("road Elm Yard Mill 500 1")
  _ = office.hear(0, "Ada ready Yard 500")
  expect office.hear(0, "Bo ready Yard 500").is_empty()
  office
}

test "a stopped truck's work goes to a free one in the same answer" {
  (report, reason) = each(
    ("drove Elm to Yard", "off its route"),
    ("arrived Mill", "off its route"),
    ("refilled 500", "off its route"),
    ("down", "broke down"),
  )

  expect ada_busy_and_bo_free().hear(1, "Ada {report}") == ["Ada stop: {reason}", bo_takes_elm]
}

test "work that a truck lacks the salt to finish goes to a free one in the same answer" {
  expect ada_busy_and_bo_free().hear(1, "Ada cleared Elm to Mill 49")
    == ["Ada stop: low on salt", "Bo job from Yard: drive Elm to Mill, plow Elm to Yard"]
}

test "a silent truck's work goes to a free one, when a message comes just before the timer" {
  expect ada_busy_and_bo_free().hear(10, each("Bo ping", "Bo ready Yard 500", "office open Elm"))
    == ["Ada stop: fell silent", bo_takes_elm]
}

test "a truck gets work as soon as it has refilled" {
  var office = Office.new("road Elm Yard Mill 500 1")
  expect office.hear(0, "Bo ready Yard 10") == ["Bo job from Yard: refill at Yard"]
  expect office.hear(8, "Bo refilled 500") == [bo_takes_elm]
}

fn ada_in_radio_check() -> Office {
  var office = Office.new("road Elm Yard Mill 500 1")
  for _ in 0..3 { _ = office.hear(0, "Ada ready Yard 500") }
  expect office.hear(0, "Ada ready Yard 500") == ["Ada stop: radio check"]
  office
}

test "only a copy ends a radio check, and a late report still counts" {
  var office = ada_in_radio_check()
  report =
    each("ping", "drove Elm to Mill", "cleared Elm to Mill 450", "arrived Mill", "refilled 9")
  expect office.hear(1, "Ada {report}") == ["Ada stop: radio check"]
  expect office.hear(2, "Ada ready Mill 450") == ["Ada stop: radio check"]
  expect office.hear(3, "Ada copy").is_empty()
  rest = if report.starts_with("cleared") { "" } else { ", plow Elm to Mill" }
  expect office.hear(4, "Ada ready Mill 450") == ["Ada job from Mill: plow Elm to Yard{rest}"]
}

test "in a radio check, a ping keeps the pass open and a ready doesn't" {
  (report, end) = each(("ping", 59), ("ready Yard 500", 30))
  var office = ada_in_radio_check()
  expect office.hear(29, "Ada {report}") == ["Ada stop: radio check"]
  expect office.wake_at(end).is_empty() and office.pass.ending == :stalled
}

test "a driver who hears the radio check twice can answer it twice" {
  var office = ada_in_radio_check()
  expect office.hear(1, "Ada copy").is_empty()
  expect office.hear(2, "Ada ping") == ["Ada stop: radio check"]
  if each(true, false) { expect office.hear(2, "Ada copy").is_empty() }
  expect office.hear(3, "Ada ready Yard 500")
    == ["Ada job from Yard: plow Elm to Mill, plow Elm to Yard"]
}

test "outside a radio check, a copy is a ping" {
  var office = Office.new("road Elm Yard Mill 500 1")
  _ = office.hear(0, "Ada ready Yard 500")
  expect office.hear(1, "Ada cleared Elm to Mill 450").is_empty()
  expect office.hear(2, "Ada copy").is_empty()
  expect office.hear(3, "Ada cleared Elm to Mill 450").is_empty()
  expect office.hear(9, "Ada copy").is_empty()
  expect office.wake_at(19) == ["Ada stop: fell silent"]
  expect office.hear(20, "Ada copy") == ["Ada stop: fell silent"]
  expect office.pass.next_deadline() == minute(50)
}

const ada_goes_to_barn = "Ada job from Yard: drive Elm to Barn, refill at Barn"

test "a repeated reading isn't taken for a refill at the next depot" {
  var office = Office.new("road Elm Yard Barn 500 1\ndepot Barn")
  _ = office.hear(0, "Ada ready Yard 0")
  expect office.hear(1, "Ada refilled 0") == [ada_goes_to_barn]
  expect office.hear(1, "Ada refilled 0").is_empty()
  expect office.hear(2, "Bo ready Barn 0") == ["Bo job from Barn: refill at Barn"]
}

test "a refill that wasn't ordered says nothing about a depot" {
  var office = Office.new("road Elm Yard Barn 500 1\ndepot Barn")
  _ = office.hear(0, "Ada ready Yard 500")
  expect office.hear(1, "Ada refilled 0") == ["Ada stop: off its route"]
  expect office.hear(2, "Ada ready Yard 0") == ["Ada job from Yard: refill at Yard"]
}

test "half of an odd capacity isn't rounded down" {
  var office = Office.new("road Elm Yard Barn 500 1\ndepot Barn\ntruck Di 601")
  for line in ["Di ready Yard 0", "Di refilled 300", "Di down"] { _ = office.hear(0, line) }
  expect office.hear(1, "Ada ready Yard 0") == [ada_goes_to_barn]
}

test "a truck is booked as soon as its go leaves it with no meeting ahead" {
  var office = Office.new("road High Yard Mill 1600 1 wide")
  for line in ["Ada ready Yard 500", "Bo ready Yard 200", "Cy ready Mill 500", "Ada arrived Yard"] {
    _ = office.hear(0, line)
  }

  expect office.hear(1, "Bo arrived Yard") == [
    "Bo go High to Mill with Ada\nAda go High to Mill with Bo",
    "Cy job from Mill: meet Ada for High to Yard",
    "Ada then from Mill: meet Cy for High to Yard",
  ]
}

test "news of a road counts as hearing from the truck that gives it, and from no other" {
  var office = Office.new("road Elm Yard Mill 500 1\nroad Oak Yard Pond 500 2")
  _ = office.hear(0, "Ada ready Yard 500")
  news = each("blocked Oak", "open Oak")
  expect office.hear(7, "Ada {news}").is_empty()
  expect office.hear(9, "office {news}").is_empty()
  expect office.wake_at(17) == ["Ada stop: fell silent"]
  expect office.hear(18, "Ada {news}") == ["Ada stop: fell silent"]
}

fn Office.pause_until(edit self, time: Int, settings: Settings = usual) {
  @pass.end(:interrupted, has_journal: true)
  @pass.resume(settings, minute(time))
}

test "silence and giving up count from the resume, by the new limits" {
  var office = Office.new("road Elm Yard Mill 500 1")
  office.pause_until(100, Settings { ..usual, give_up: 7m })
  expect office.pass.next_deadline() == minute(107)
  _ = office.hear(101, "Ada ready Yard 500")
  office.pause_until(200, Settings { ..usual, patience: Patience { silence: 3m, wait: 20m } })
  expect office.wake_at(203) == ["Ada stop: fell silent"]
}

test "a wait for a partner runs on while the pass is paused" {
  var office = Office.new("road High Yard Mill 500 1 wide")
  for line in ["Ada ready Yard 500", "Bo ready Yard 500", "Ada arrived Yard"] {
    _ = office.hear(0, line)
  }

  office.pause_until(15)
  expect office.wake_at(20) == ["Ada stop: partner is late", "Bo stop: partner is not coming"]
}

test "a new stretch applies to new jobs, and those already given stand" {
  var office = Office.new("road Elm Yard Mill 500 1\nroad Oak Yard Pond 500 2")
  job = office.hear(0, "Ada ready Yard 500")
  office.pause_until(1, Settings { ..usual, stretch: 500 })
  expect office.hear(1, "Ada ready Yard 500") == job
  expect office.hear(1, "Bo ready Yard 500") == ["Bo job from Yard: plow Oak to Pond"]
}

test "a truck that went home owing a copy still owes it" {
  var office = ada_in_radio_check()
  office.pass.end(:office_ended, has_journal: true)
  office.pass.resume(usual, minute(500))
  expect office.hear(500, "Ada ping") == ["Ada stop: not checked in"]
  expect office.hear(500, "Ada ready Yard 500") == ["Ada stop: radio check"]
}

fn Office.send(edit self, time: Int, id: TruckId, lane: Str) -> List<Text> {
  orders = @pass.send(@county, id, lane_named(@county, lane), minute(time))
  @lines_of(orders)
}

fn ada_on_main_street() -> Office {
  var office = Office.new("""
    road Main Yard Mill 1000 1
    road Elm Mill Barn 1000 2
    road Cut Yard Barn 2500 3
    road Spur Barn Farm 500 3
    road Long Yard Moor 3010 3
    road High Mill Top 600 3 wide
    """)
  expect office.hear(0, "Ada ready Yard 500")
    == ["Ada job from Yard: plow Main to Mill, plow Main to Yard"]
  office
}

test "sends follow a truck's job in the order given, by the shortest way that's open" {
  var office = ada_on_main_street()
  expect office.send(1, ada, "Spur to Farm")
    == ["Ada then from Yard: drive Main to Mill, drive Elm to Barn, plow Spur to Farm"]
  expect office.send(1, ada, "Spur to Barn") == ["Ada then from Farm: plow Spur to Barn"]

  var detour = ada_on_main_street()
  expect detour.hear(1, "office blocked Elm").is_empty()
  expect detour.send(1, ada, "Spur to Farm")
    == ["Ada then from Yard: drive Cut to Barn, plow Spur to Farm"]
}

test "a send that can't be carried out says why" {
  (reports, id, lane, obstacle): (List<Str>, TruckId, Str, Obstacle) = each(
    ([], bo, "Spur to Farm", :not_checked_in),
    (["Ada down"], ada, "Spur to Farm", :stopped),
    (["Bo ready Yard 0"], bo, "Spur to Farm", :refill_ahead),
    (["Ada cleared Main to Mill 400"], ada, "Main to Mill", :lane_cleared),
    ([], ada, "High to Top", :lane_wide),
    ([], ada, "Main to Yard", :lane_held),
    (["Bo ready Mill 500"], ada, "Elm to Barn", :lane_held),
    (["office blocked Spur"], ada, "Spur to Farm", :road_blocked),
    (["office blocked Elm", "office blocked Cut"], ada, "Spur to Farm", :no_way),
    ([], ada, "Long to Moor", :too_little_salt),
  )

  var office = ada_on_main_street()
  for line in reports { _ = office.hear(1, line) }
  expect office.send(2, id, lane) fails refusal and refusal == obstacle
}

test "a send may take the last of the salt that a truck's work leaves" {
  var office = ada_on_main_street()
  _ = office.send(1, ada, "Cut to Barn")
  expect office.send(1, ada, "Spur to Farm") == ["Ada then from Barn: plow Spur to Farm"]
  expect office.send(1, ada, "Spur to Barn") fails :too_little_salt
}

test "a truck can't be sent on its way to a wide lane, while it waits there, or after its go" {
  var office =
    Office.new("road High Yard Mill 500 1 wide one-way\nroad Out Mill Pond 500 2 one-way")
  _ = office.hear(0, "Ada ready Yard 500")
  for line in ["Bo ready Yard 500", "Ada arrived Yard", "Bo arrived Yard"] {
    _ = office.hear(0, line)
    expect office.send(0, ada, "Out to Pond") fails :meeting_ahead
  }
}

test "a send isn't word from the truck, and a stopped truck's lane loses its place" {
  var office = ada_on_main_street()
  _ = office.send(9, ada, "Spur to Farm")
  expect office.wake_at(10) == ["Ada stop: fell silent"]
  expect office.hear(11, "Ada ready Barn 500")
    == ["Ada job from Barn: drive Elm to Mill, plow Main to Yard, plow Main to Mill"]
}

test "a send that comes just before the timer stops no truck, and the timer still does" {
  var office = ada_on_main_street()
  expect office.send(10, ada, "Cut to Barn") == ["Ada then from Yard: plow Cut to Barn"]
  expect office.wake_at(10) == ["Ada stop: fell silent"]
}

// Bo has nothing to do, and may not leave while Ada's lanes are uncleared.
fn bo_above_the_ramp() -> Office {
  var office = Office.new("""
    road Main Yard Mill 1000 1
    road Ramp Mill Flats 700 3 one-way
    road Side Flats Pond 300 3
    road High Flats Top 2000 3 wide
    """)
  for line in ["Ada ready Yard 500", "Bo ready Yard 500"] { _ = office.hear(0, line) }
  expect office.pass.board.trucks[bo].is_free()
  office
}

test "a free truck that's sent gets a job, and is timed from then, even with no way back" {
  var office = bo_above_the_ramp()
  _ = office.hear(9, "Ada ping")
  expect office.send(9, bo, "Side to Pond")
    == ["Bo job from Yard: drive Main to Mill, drive Ramp to Flats, plow Side to Pond"]
  expect office.pass.next_deadline() == minute(19)
}

test "a job that was sent counts toward a radio check" {
  var office = bo_above_the_ramp()
  job = office.send(1, bo, "Ramp to Flats")
  for _ in 0..2 { expect office.hear(1, "Bo ready Yard 500") == job }
  expect office.hear(1, "Bo ready Yard 500") == ["Bo stop: radio check"]
  expect office.send(1, bo, "Ramp to Flats") fails :stopped
}

test "a truck that's sent to where another lacks a partner is booked in the same answer" {
  var office = bo_above_the_ramp()
  for line in ["office blocked Side", "Cy ready Flats 500"] { _ = office.hear(0, line) }
  expect office.pass.board.trucks[cy].is_free()
  expect office.send(1, bo, "Ramp to Flats") == [
    "Bo job from Yard: drive Main to Mill, plow Ramp to Flats",
    "Cy job from Flats: meet Bo for High to Top",
    "Bo then from Flats: meet Cy for High to Top",
  ]
}

test "a send that's refused doesn't put off giving up" {
  var office = ada_on_main_street()
  _ = office.hear(1, "Ada down")
  expect office.send(30, ada, "Spur to Farm") fails :stopped
  expect office.wake_at(31).is_empty() and office.pass.ending == :stalled
}

// A pass whose trucks may say anything that the radio accepts, and whose office may send them
// anywhere. Neither happens in a rehearsal.
type Night { county: County, pass: Pass, auditor: Auditor, now: Moment, entries: List<Entry> }

fn Night.new(map: Str, settings: Settings) -> Night {
  (county, now) = (map_file.parse(map), minute(0))
  pass = Pass.new(county, settings, now)
  began = Entry { at: now, event: :began("map", Limits.from_settings(settings)) }
  Night { county, pass, auditor: Auditor.new(county, settings, now), now, entries: [began] }
}

fn Night.note(edit self, event: Event, orders: [Order] = []) {
  for order in orders { @auditor.listen(@now, :ordered(order)) }
  @entries.push(Entry { at: @now, event, orders: radio.orders_text(@county, orders) })
}

fn Night.hear(edit self, message: Message) {
  if @pass.ending is not none { return }
  @auditor.listen(@now, :heard(message))
  orders = @pass.hear(@county, message, @now)
  @note(:heard(radio.message_text(@county, message)), orders)
}

fn Night.send(edit self, id: TruckId, lane: Lane) {
  if @pass.ending is not none { return }
  orders = @pass.send(@county, id, lane, @now) catch _ { [] }
  @auditor.note_send(@now, id, lane, orders)
  if orders.is_empty() { return }
  event: Event = :heard(radio.send_text(@county, id, lane))
  @entries.push(Entry { at: @now, event, orders: radio.orders_text(@county, orders) })
}

// A deadline at the very end is left, so that the next message comes just before the timer.
fn Night.wait(edit self, time: Duration) {
  until = @now + time
  while @pass.ending is none and @pass.next_deadline() < until {
    @now = max(@now, @pass.next_deadline())
    orders = @pass.wake(@county, @now)
    @note(:woke, orders)
    expect @pass.ending is not none or @pass.next_deadline() > @now  // or the command would spin
  }

  if @pass.ending is none { @now = until }
}

// What a truck that obeys would say next. A free or waiting one says nothing.
fn Night.next_report(self, id: TruckId) -> Report? {
  notes = @auditor.trucks[id]
  if notes.has_failed_radio_check { return :copied }
  if not notes.is_in_service { return :ready(notes.at, Kilograms(notes.salt)) }
  match try notes.job.first() {
    :drive(lane) => :drove(lane)
    :plow_with(_, _) if notes.arrived is not none => none
    :plow_with(lane, _) if notes.told_to_go is none => :arrived(lane.from)
    :plow(lane) | :plow_with(lane, _) => :cleared(lane, Kilograms(notes.salt - lane.salt))
    :refill(_) => :refilled(@county.fleet[id].capacity)
  }
}

// It's most often about the truck's own job, where it's likeliest to be mistaken for progress.
fn Night.odd_message(self, id: TruckId, edit rng: Rng) -> Message {
  notes = @auditor.trucks[id]
  own = notes.job.filter_map(step => step.lane())
  lanes = if own.is_empty() or rng.chance(0.2) { @county.lanes } else { own }
  lane = lanes[rng.below(lanes.size)]
  at = if rng.chance(0.5) { notes.at } else { lane.from }
  salt =
    Kilograms(if rng.chance(0.5) { notes.salt } else { rng.between(0, @county.fleet[id].capacity) })
  by: TruckId? = if rng.chance(0.5) { id } else { none }
  match rng.below(11) {
    0 => :report(id, :ready(at, salt))
    1 => :report(id, :drove(lane))
    2 => :report(id, :cleared(lane, salt))
    3 => :report(id, :arrived(at))
    4 => :report(id, :refilled(salt))
    5 => :report(id, :ping)
    6 => :report(id, :down)
    7 => :report(id, notes.last_report)
    8 => :report(id, :copied)
    9 => :blocked(lane.road, by)
    else => :open(rng.choice(@auditor.blocked.keys()) else lane.road, by)
  }
}

fn Night.run_badly(edit self, seed: Int) {
  var rng = random.stream(seed, 2), office = random.stream(seed, 5)
  has_sends = office.chance(0.5)
  for _ in 0..rng.below(200) {
    id = TruckId(rng.below(@county.fleet.size))
    if rng.chance(0.15) { @wait(1m * rng.between(1, 4)) }
    while has_sends and office.chance(0.4) {
      @send(id, @county.lanes[office.below(@county.lanes.size)])
    }

    if rng.chance(0.3) {
      @hear(@odd_message(id, edit rng))
    } else if @next_report(id) is some(report) {
      @hear(:report(id, report))
    }
  }
}

// No time passes here, and nothing is said twice, so only the answers keep the trucks going.
fn Night.run_well(edit self) {
  for road in @auditor.blocked.keys() { @hear(:open(road, none)) }
  fleet = List.filled_by(@county.fleet.size, index => TruckId(index))
  for id in fleet {
    @hear(:report(id, :ready(@auditor.trucks[id].at, @county.fleet[id].capacity)))
  }

  for _ in 0..1000 {
    if @pass.ending is not none { return }
    for id in fleet {
      if @next_report(id) is some(report) { @hear(:report(id, report)) }
    }
  }
}

test "whatever the trucks have said, every lane gets cleared once they behave" (
  seed: u32,
  more_trucks: Few,
) {
  map = random_map(seed, 1 + more_trucks, has_ring: true)
  var night = Night.new(map, random_settings(seed, give_up: 24h))
  night.run_badly(seed)
  night.run_well()
  expect night.pass.ending == :all_cleared
  night.auditor.check_ending(night.pass, night.now)
}

test "whatever the trucks say on a map with traps, the rules hold and the account is right" (
  seed: u32,
  trucks: Few,
  falls_silent: Bool,
) {
  var night = Night.new(random_map(seed, trucks, has_ring: false), random_settings(seed, 10m))
  night.run_badly(seed)
  if falls_silent {
    night.wait(24h)
    expect night.pass.ending is not none
  }

  night.auditor.check_ending(night.pass, night.now)
}

// Swaps the pass for the one that its journal gives, which has to know all the same things.
fn Night.replay(edit self) {
  if @pass.ending is some(ending) { @note(:ended(ending)) }
  replayed = history.replay(@county, "map", @entries).pass
  expect replayed.board == @pass.board
  expect account.write(@county, replayed, @now) == account.write(@county, @pass, @now)
  @pass = replayed
}

// The dispatcher crashes, is paused or is ended, and comes back later with other limits.
fn Night.stop_and_resume(edit self, seed: Int) {
  var rng = random.stream(seed, 4)
  was_all_done = @pass.ending is not none or rng.chance(0.3)
  if was_all_done {
    @pass.end(:office_ended, has_journal: true)
  } else if rng.chance(0.5) {
    @pass.end(:radio_closed, has_journal: true)
  }

  @replay()
  @auditor.check_ending(@pass, @now)
  if @pass.ending == :all_cleared { return }
  settings = random_settings(seed, give_up: 24h)
  @now += 1m * rng.below(30)
  @pass.resume(settings, @now)
  @auditor.note_resume(settings, @now, was_all_done)
  @note(:resumed(Limits.from_settings(settings)))
  @wait(1s)
}

test "however often a pass is resumed, the rules hold and every lane gets cleared" (
  seed: u32,
  more_trucks: Few,
  resumes: Few,
) {
  map = random_map(seed, 1 + more_trucks, has_ring: true)
  var night = Night.new(map, random_settings(seed, give_up: 10m))
  for round in 1..=resumes {
    night.run_badly(seed + round)
    night.stop_and_resume(seed + round)
  }

  night.run_well()
  expect night.pass.ending == :all_cleared
  night.auditor.check_ending(night.pass, night.now)
}

// The limits are too long for any timer to fall due.
test "a pass that's replayed and resumed gives the same orders and account as one that isn't" (
  seed: u32,
  trucks: Few,
  has_ring: Bool,
) {
  settings = Settings {
    ..random_settings(seed, forever),
    patience: Patience { silence: forever, wait: forever },
  }

  var steady = Night.new(random_map(seed, trucks, has_ring), settings), paused = copy steady
  for round in 0..3 {
    steady.run_badly(seed + round)
    paused.run_badly(seed + round)
    if paused.pass.ending is not none { break }
    paused.pass.end(:interrupted, has_journal: true)
    paused.replay()
    paused.pass.resume(settings, paused.now)
    paused.note(:resumed(Limits.from_settings(settings)))
  }

  expect paused.entries.filter(entry => entry.event is :began(_, _) | :heard(_) | :woke)
    == steady.entries
  expect account.write(paused.county, paused.pass, paused.now)
    == account.write(steady.county, steady.pass, steady.now)
}

// The trucks start with any amount of salt, and obey. Each depot gives what it has, up to `stock`.
fn Night.run_on_stock(edit self, take stock: Map<JunctionId, Int>, edit rng: Rng) {
  fleet = List.filled_by(@county.fleet.size, index => TruckId(index))
  for id in fleet {
    at = JunctionId(rng.below(@county.junctions.size))
    @hear(:report(id, :ready(at, Kilograms(rng.between(0, @county.fleet[id].capacity)))))
  }

  for _ in 0..2000 {
    if @pass.ending is not none { return }
    movers = fleet.filter(id => @next_report(id) is not none)
    if movers.is_empty() { @wait(@pass.next_deadline() - @now + 1s) }
    id = rng.choice(movers) else continue
    notes = @auditor.trucks[id]
    var report = @next_report(id) else continue
    if notes.job.first() is some(:refill(depot)) {
      load = min(stock[depot], @county.fleet[id].capacity - notes.salt)
      stock[depot] -= load
      report = :refilled(Kilograms(notes.salt + load))

      // The same reading twice running is taken for a repeat, so this driver then calls in.
      if report == notes.last_report {
        @hear(:report(id, report))
        report = :ready(depot, Kilograms(notes.salt))
      }
    }

    @hear(:report(id, report))
  }
}

// A random map with up to three depots.
fn night_with_depots(seed: Int, trucks: Int, has_ring: Bool) -> Night {
  var map = random_map(seed, trucks, has_ring)
  if not map.contains("depot J1") { map += "depot J1\n" }
  if map.contains(" J3 ") { map += "depot J3\n" }
  Night.new(map, random_settings(seed, 30m))
}

test "while one depot has salt, every lane gets cleared though the others are empty" (
  seed: u32,
  more_trucks: Few,
) {
  var night = night_with_depots(seed, 1 + more_trucks, has_ring: true), rng = random.stream(seed, 3)
  depots = night.auditor.depots()
  full = depots[rng.below(depots.size)]
  stock = Map.of(depots, depot => (depot, if depot == full { 1_000_000 } else { 0 }))
  night.run_on_stock(stock, edit rng)

  // A refill that leaves a truck half full shows nothing wrong, even if a lane takes more.
  expect night.pass.ending is not none and night.county.lanes.all(lane => {
    night.auditor.cleared.has(lane.id) or night.county.truck_ids.values().any(id => {
      night.auditor.trucks[id].last_load is some(load)
        and night.county.fleet[id].capacity <= 2 * load < 2 * lane.salt
    })
  })

  night.auditor.check_ending(night.pass, night.now)
}

test "however the depots run out, no truck is left standing or sent round them forever" (
  seed: u32,
  trucks: Few,
  has_ring: Bool,
) {
  var night = night_with_depots(seed, trucks, has_ring), rng = random.stream(seed, 3)
  var stock = Map<JunctionId, Int>()
  for depot in night.auditor.depots() { stock[depot] = max(rng.between(-500, 1000), 0) }
  night.run_on_stock(stock, edit rng)
  expect night.pass.ending is not none
  night.auditor.check_ending(night.pass, night.now)
}

// The first `hearing` trucks obey. The others only say `ready`, on some nights from new places.
fn Night.run_with_deaf_trucks(edit self, hearing: Int, edit rng: Rng) {
  wanders = rng.chance(0.5)
  while @pass.ending is none and @now < minute(2000) {
    for id in @county.truck_ids.values() {
      notes = @auditor.trucks[id]
      report: Report = if Int(id) < hearing {
        @next_report(id) else :ping
      } else if wanders and rng.chance(0.1) {
        :ready(
          JunctionId(rng.below(@county.junctions.size)),
          Kilograms(rng.between(0, @county.fleet[id].capacity)),
        )
      } else {
        :ready(notes.at, Kilograms(notes.salt))
      }

      @hear(:report(id, report))
    }

    @wait(50s)
  }
}

test "trucks that only say ready can't keep a lane from the others" (seed: u32, deaf: Few) {
  var night = Night.new(random_map(seed, 2 + deaf, has_ring: true), random_settings(seed, 10m))
  var rng = random.stream(seed, 3)
  for id in night.county.truck_ids.values() {
    night.hear(:report(id, :ready(JunctionId(0), night.county.fleet[id].capacity)))
  }

  night.run_with_deaf_trucks(hearing: 2, edit rng)
  expect night.pass.ending == :all_cleared
  night.auditor.check_ending(night.pass, night.now)
}

test "trucks that only say ready can't keep the pass open, whatever they said before" (
  seed: u32,
  trucks: Few,
  has_ring: Bool,
) {
  var night = Night.new(random_map(seed, trucks, has_ring), random_settings(seed, 10m))
  var rng = random.stream(seed, 3)
  night.run_badly(seed)
  night.run_with_deaf_trucks(hearing: 0, edit rng)
  expect night.pass.ending is not none
  night.auditor.check_ending(night.pass, night.now)
}
