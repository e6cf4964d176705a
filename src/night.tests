// Generated passes, which the auditor follows.
import random { Rng }
import ./account
import ./auditor { Auditor }
import ./board { Message, Order, Patience }
import ./county { County, JunctionId, Kilograms, Lane, TruckId }
import ./fixtures { Few, minute, random_map, random_settings }
import ./history
import ./journal { Entry, Event, Limits }
import ./map_file
import ./pass { Pass, Settings }
import ./radio
import ./truck { Report }

// A pass whose trucks may say anything that the radio accepts, and whose office may send them
// anywhere. Neither happens in a rehearsal.
type Night { county: County, pass: Pass, auditor: Auditor, now: Moment, entries: List<Entry> }

fn Night.new(map: Str, settings: Settings) -> Night {
  (county, now) = (map_file.parse(map), minute(0))
  pass = Pass.new(county, settings, now)
  began = Entry { at: now, event: :began("map", Limits.from_settings(settings)) }
  Night { county, pass, auditor: Auditor.new(county, settings, now), now, entries: [began] }
}

fn Night.note(edit self, event: Event, orders: [Order] = []) {
  for order in orders { @auditor.listen(@now, :ordered(order)) }
  @entries.push(Entry { at: @now, event, orders: radio.orders_text(@county, orders) })
}

fn Night.hear(edit self, message: Message) {
  if @pass.ending is not none { return }
  @auditor.listen(@now, :heard(message))
  orders = @pass.hear(@county, message, @now)
  @note(:heard(radio.message_text(@county, message)), orders)
}

fn Night.send(edit self, id: TruckId, lane: Lane) {
  if @pass.ending is not none { return }
  orders = @pass.send(@county, id, lane, @now) catch _ { [] }
  @auditor.note_send(@now, id, lane, orders)
  if orders.is_empty() { return }
  event: Event = :heard(radio.send_text(@county, id, lane))
  @entries.push(Entry { at: @now, event, orders: radio.orders_text(@county, orders) })
}

// A deadline at the very end is left, so that the next message comes just before the timer.
fn Night.wait(edit self, time: Duration) {
  until = @now + time
  while @pass.ending is none and @pass.next_deadline() < until {
    @now = max(@now, @pass.next_deadline())
    orders = @pass.wake(@county, @now)
    @note(:woke, orders)
    expect @pass.ending is not none or @pass.next_deadline() > @now  // or the command would spin
  }

  if @pass.ending is none { @now = until }
}

// What a truck that obeys would say next. A free or waiting one says nothing.
fn Night.next_report(self, id: TruckId) -> Report? {
  notes = @auditor.trucks[id]
  if notes.has_failed_radio_check { return :copied }
  if not notes.is_in_service { return :ready(notes.at, Kilograms(notes.salt)) }
  match try notes.job.first() {
    :drive(lane) => :drove(lane)
    :plow_with(_, _) if notes.arrived is not none => none
    :plow_with(lane, _) if notes.told_to_go is none => :arrived(lane.from)
    :plow(lane) | :plow_with(lane, _) => :cleared(lane, Kilograms(notes.salt - lane.salt))
    :refill(_) => :refilled(@county.fleet[id].capacity)
  }
}

// It's most often about the truck's own job, where it's likeliest to be mistaken for progress.
fn Night.odd_message(self, id: TruckId, edit rng: Rng) -> Message {
  notes = @auditor.trucks[id]
  own = notes.job.filter_map(step => step.lane())
  lanes = if own.is_empty() or rng.chance(0.2) { @county.lanes } else { own }
  lane = lanes[rng.below(lanes.size)]
  at = if rng.chance(0.5) { notes.at } else { lane.from }
  salt =
    Kilograms(if rng.chance(0.5) { notes.salt } else { rng.between(0, @county.fleet[id].capacity) })
  by: TruckId? = if rng.chance(0.5) { id } else { none }
  match rng.below(11) {
    0 => :report(id, :ready(at, salt))
    1 => :report(id, :drove(lane))
    2 => :report(id, :cleared(lane, salt))
    3 => :report(id, :arrived(at))
    4 => :report(id, :refilled(salt))
    5 => :report(id, :ping)
    6 => :report(id, :down)
    7 => :report(id, notes.last_report)
    8 => :report(id, :copied)
    9 => :blocked(lane.road, by)
    else => :open(rng.choice(@auditor.blocked.keys()) else lane.road, by)
  }
}

fn Night.run_badly(edit self, seed: Int) {
  var rng = random.stream(seed, 2), office = random.stream(seed, 5)
  has_sends = office.chance(0.5)
  for _ in 0..rng.below(200) {
    id = TruckId(rng.below(@county.fleet.size))
    if rng.chance(0.15) { @wait(1m * rng.between(1, 4)) }
    while has_sends and office.chance(0.4) {
      @send(id, @county.lanes[office.below(@county.lanes.size)])
    }

    if rng.chance(0.3) {
      @hear(@odd_message(id, edit rng))
    } else if @next_report(id) is some(report) {
      @hear(:report(id, report))
    }
  }
}

// No time passes here, and nothing is said twice, so only the answers keep the trucks going.
fn Night.run_well(edit self) {
  for road in @auditor.blocked.keys() { @hear(:open(road, none)) }
  fleet = List.filled_by(@county.fleet.size, index => TruckId(index))
  for id in fleet {
    @hear(:report(id, :ready(@auditor.trucks[id].at, @county.fleet[id].capacity)))
  }

  for _ in 0..1000 {
    if @pass.ending is not none { return }
    for id in fleet {
      if @next_report(id) is some(report) { @hear(:report(id, report)) }
    }
  }
}

test "whatever the trucks have said, every lane gets cleared once they behave" (
  seed: u32,
  more_trucks: Few,
) {
  map = random_map(seed, 1 + more_trucks, has_ring: true)
  var night = Night.new(map, random_settings(seed, give_up: 24h))
  night.run_badly(seed)
  night.run_well()
  expect night.pass.ending == :all_cleared
  night.auditor.check_ending(night.pass, night.now)
}

test "whatever the trucks say on a map with traps, the rules hold and the account is right" (
  seed: u32,
  trucks: Few,
  falls_silent: Bool,
) {
  var night = Night.new(random_map(seed, trucks, has_ring: false), random_settings(seed, 10m))
  night.run_badly(seed)
  if falls_silent {
    night.wait(24h)
    expect night.pass.ending is not none
  }

  night.auditor.check_ending(night.pass, night.now)
}

// Swaps the pass for the one that its journal gives, which has to know all the same things.
fn Night.replay(edit self) {
  if @pass.ending is some(ending) { @note(:ended(ending)) }
  replayed = history.replay(@county, "map", @entries).pass
  expect replayed.board == @pass.board
  expect account.write(@county, replayed, @now) == account.write(@county, @pass, @now)
  @pass = replayed
}

// The dispatcher crashes, is paused or is ended, and comes back later with other limits.
fn Night.stop_and_resume(edit self, seed: Int) {
  var rng = random.stream(seed, 4)
  was_all_done = @pass.ending is not none or rng.chance(0.3)
  if was_all_done {
    @pass.end(:office_ended, has_journal: true)
  } else if rng.chance(0.5) {
    @pass.end(:radio_closed, has_journal: true)
  }

  @replay()
  @auditor.check_ending(@pass, @now)
  if @pass.ending == :all_cleared { return }
  settings = random_settings(seed, give_up: 24h)
  @now += 1m * rng.below(30)
  @pass.resume(settings, @now)
  @auditor.note_resume(settings, @now, was_all_done)
  @note(:resumed(Limits.from_settings(settings)))
  @wait(1s)
}

test "however often a pass is resumed, the rules hold and every lane gets cleared" (
  seed: u32,
  more_trucks: Few,
  resumes: Few,
) {
  map = random_map(seed, 1 + more_trucks, has_ring: true)
  var night = Night.new(map, random_settings(seed, give_up: 10m))
  for round in 1..=resumes {
    night.run_badly(seed + round)
    night.stop_and_resume(seed + round)
  }

  night.run_well()
  expect night.pass.ending == :all_cleared
  night.auditor.check_ending(night.pass, night.now)
}

// The limits are too long for any timer to fall due.
test "a pass that's replayed and resumed gives the same orders and account as one that isn't" (
  seed: u32,
  trucks: Few,
  has_ring: Bool,
) {
  settings = Settings {
    ..random_settings(seed, forever),
    patience: Patience { silence: forever, wait: forever },
  }

  var steady = Night.new(random_map(seed, trucks, has_ring), settings), paused = copy steady
  for round in 0..3 {
    steady.run_badly(seed + round)
    paused.run_badly(seed + round)
    if paused.pass.ending is not none { break }
    paused.pass.end(:interrupted, has_journal: true)
    paused.replay()
    paused.pass.resume(settings, paused.now)
    paused.note(:resumed(Limits.from_settings(settings)))
  }

  expect paused.entries.filter(entry => entry.event is :began(_, _) | :heard(_) | :woke)
    == steady.entries
  expect account.write(paused.county, paused.pass, paused.now)
    == account.write(steady.county, steady.pass, steady.now)
}

// The trucks start with any amount of salt, and obey. Each depot gives what it has, up to `stock`.
fn Night.run_on_stock(edit self, take stock: Map<JunctionId, Int>, edit rng: Rng) {
  fleet = List.filled_by(@county.fleet.size, index => TruckId(index))
  for id in fleet {
    at = JunctionId(rng.below(@county.junctions.size))
    @hear(:report(id, :ready(at, Kilograms(rng.between(0, @county.fleet[id].capacity)))))
  }

  for _ in 0..2000 {
    if @pass.ending is not none { return }
    movers = fleet.filter(id => @next_report(id) is not none)
    if movers.is_empty() { @wait(@pass.next_deadline() - @now + 1s) }
    id = rng.choice(movers) else continue
    notes = @auditor.trucks[id]
    var report = @next_report(id) else continue
    if notes.job.first() is some(:refill(depot)) {
      load = min(stock[depot], @county.fleet[id].capacity - notes.salt)
      stock[depot] -= load
      report = :refilled(Kilograms(notes.salt + load))

      // The same reading twice running is taken for a repeat, so this driver then calls in.
      if report == notes.last_report {
        @hear(:report(id, report))
        report = :ready(depot, Kilograms(notes.salt))
      }
    }

    @hear(:report(id, report))
  }
}

// A random map with up to three depots.
fn night_with_depots(seed: Int, trucks: Int, has_ring: Bool) -> Night {
  var map = random_map(seed, trucks, has_ring)
  if not map.contains("depot J1") { map += "depot J1\n" }
  if map.contains(" J3 ") { map += "depot J3\n" }
  Night.new(map, random_settings(seed, 30m))
}

test "while one depot has salt, every lane gets cleared though the others are empty" (
  seed: u32,
  more_trucks: Few,
) {
  var night = night_with_depots(seed, 1 + more_trucks, has_ring: true), rng = random.stream(seed, 3)
  depots = night.auditor.depots()
  full = depots[rng.below(depots.size)]
  stock = Map.of(depots, depot => (depot, if depot == full { 1_000_000 } else { 0 }))
  night.run_on_stock(stock, edit rng)

  // A refill that leaves a truck half full shows nothing wrong, even if a lane takes more.
  expect night.pass.ending is not none and night.county.lanes.all(lane => {
    night.auditor.cleared.has(lane.id) or night.county.truck_ids.values().any(id => {
      night.auditor.trucks[id].last_load is some(load)
        and night.county.fleet[id].capacity <= 2 * load < 2 * lane.salt
    })
  })

  night.auditor.check_ending(night.pass, night.now)
}

test "however the depots run out, no truck is left standing or sent round them forever" (
  seed: u32,
  trucks: Few,
  has_ring: Bool,
) {
  var night = night_with_depots(seed, trucks, has_ring), rng = random.stream(seed, 3)
  var stock = Map<JunctionId, Int>()
  for depot in night.auditor.depots() { stock[depot] = max(rng.between(-500, 1000), 0) }
  night.run_on_stock(stock, edit rng)
  expect night.pass.ending is not none
  night.auditor.check_ending(night.pass, night.now)
}

// The first `hearing` trucks obey. The others only say `ready`, on some nights from new places.
fn Night.run_with_deaf_trucks(edit self, hearing: Int, edit rng: Rng) {
  wanders = rng.chance(0.5)
  while @pass.ending is none and @now < minute(2000) {
    for id in @county.truck_ids.values() {
      notes = @auditor.trucks[id]
      report: Report = if Int(id) < hearing {
        @next_report(id) else :ping
      } else if wanders and rng.chance(0.1) {
        :ready(
          JunctionId(rng.below(@county.junctions.size)),
          Kilograms(rng.between(0, @county.fleet[id].capacity)),
        )
      } else {
        :ready(notes.at, Kilograms(notes.salt))
      }

      @hear(:report(id, report))
    }

    @wait(50s)
  }
}

test "trucks that only say ready can't keep a lane from the others" (seed: u32, deaf: Few) {
  var night = Night.new(random_map(seed, 2 + deaf, has_ring: true), random_settings(seed, 10m))
  var rng = random.stream(seed, 3)
  for id in night.county.truck_ids.values() {
    night.hear(:report(id, :ready(JunctionId(0), night.county.fleet[id].capacity)))
  }

  night.run_with_deaf_trucks(hearing: 2, edit rng)
  expect night.pass.ending == :all_cleared
  night.auditor.check_ending(night.pass, night.now)
}

test "trucks that only say ready can't keep the pass open, whatever they said before" (
  seed: u32,
  trucks: Few,
  has_ring: Bool,
) {
  var night = Night.new(random_map(seed, trucks, has_ring), random_settings(seed, 10m))
  var rng = random.stream(seed, 3)
  night.run_badly(seed)
  night.run_with_deaf_trucks(hearing: 0, edit rng)
  expect night.pass.ending is not none
  night.auditor.check_ending(night.pass, night.now)
}
