import random
import ./fixtures { bo, county_of, lane_named, minute, place }

const town = county_of("""
  road Elm Yard Mill 500 1
  road Oak Mill Pond 700 1
  road High Pond Farm 900 1 wide
  """)

const yard = place(town, "Yard")
const pond = place(town, "Pond")
const elm = lane_named(town, "Elm to Mill")
const oak = lane_named(town, "Oak to Pond")
const high = lane_named(town, "High to Farm")

fn truck_with(steps: [Step], salt: Kilograms = 500) -> Truck {
  var truck = Truck.new(500, yard)
  _ = truck.hear(:ready(yard, salt), minute(0))
  truck.assign(steps, minute(0))
  truck
}

test "a truck takes only connected steps that it has the salt for" {
  expect not Truck.new(500, yard).can_take([:drive(elm)])
  expect truck_with([], salt: 120).can_take([:plow(elm), :plow(oak)])
  expect not truck_with([], salt: 119).can_take([:plow(elm), :plow(oak)])
  expect not truck_with([:plow(elm)], salt: 119).can_take([:plow(oak)])
  expect not truck_with([]).can_take([:plow(oak)])
  expect not truck_with([:drive(elm), :drive(oak)]).can_take([:plow(high)])
}

test "driving counts as idle once, whether it's reported, repeated or skipped" {
  var truck = truck_with([:drive(elm), :plow(oak)])
  for _ in 0..each(0, 1, 2) { expect truck.hear(:drove(elm), minute(1)) == :carry_on }
  expect truck.hear(:cleared(oak, 430), minute(2)) == :carry_on
  expect truck.is_free() and truck.at == pond and truck.salt == 430 and truck.idle_metres == 500
}

test "skipped driving still counts if the job is taken back before the next report" {
  var truck = truck_with([:drive(elm), :drive(oak), :plow_with(high, bo)])
  truck.take_back(:road_blocked)
  if each(true, false) { _ = truck.hear(:drove(oak), minute(1)) }
  _ = truck.hear(:ready(pond, 500), minute(1))
  expect truck.idle_metres == 1200
}

// The distance here is what the driver really covered, and not what the reports add up to.
test "idle distance is exact, whatever a truck skips and however its job ends" (seed: u32) {
  var rng = random.new(seed), map = "road Last J6 J7 100 1 wide\n"
  for n in 0..6 {
    map += "road R{n} {if n == 0 { "Yard" } else { "J{n}" }} J{n + 1} {rng.between(1, 900)} 1\n"
  }

  county = county_of(map)
  way = List.filled_by(6, n => lane_named(county, "R{n} to J{n + 1}"))
  last = lane_named(county, "Last to J7")
  var truck = Truck.new(500, way[0].from), at = way[0].from, driven = 0
  _ = truck.hear(:ready(at, 500), minute(0))
  truck.assign(way.map(lane => Step.drive(lane)) + [:plow_with(last, bo)], minute(0))

  // It may be slow to hear that it's stopped, and it may plow a lane that it was to drive.
  for lane in way.first_items(rng.below(8)) {
    if rng.chance(0.2) { truck.take_back(:road_blocked) }
    if rng.chance(0.1) {
      _ = truck.hear(:cleared(lane, 400), minute(1))
    } else {
      driven += lane.length
      for _ in 0..rng.below(3) { _ = truck.hear(:drove(lane), minute(1)) }
    }

    at = lane.to
  }

  if at == last.from and rng.chance(0.5) { _ = truck.hear(:arrived(at), minute(2)) }
  if rng.chance(0.2) { _ = truck.hear(:down, minute(2)) }
  for _ in 0..2 { _ = truck.hear(:ready(at, 400), minute(3)) }
  expect truck.idle_metres == driven
}

test "a truck that runs low gives its work back" {
  expect truck_with([:plow(elm), :plow(oak)]).hear(:cleared(elm, 70), minute(1)) == :carry_on

  var truck = truck_with([:plow(elm), :plow(oak)])
  expect truck.hear(:cleared(elm, 69), minute(1)) == :stop(:low_salt)
  expect not truck.has_job()
}

test "a truck that skips a lane is stopped, and is told so until it's ready" {
  var truck = truck_with([:plow(elm), :plow(oak)])
  expect truck.hear(each(:cleared(oak, 400), :drove(elm)), minute(1)) == :stop(:off_route)
  expect truck.hear(:ping, minute(2)) == :stop(:off_route)
  expect truck.hear(:ready(pond, 400), minute(3)) == :carry_on
  expect truck.is_free()
}

test "a truck that missed its job hears it again, if it can still do it" {
  job: List<Step> = [:plow(elm)]
  expect truck_with(job).hear(:ready(yard, 50), minute(1)) == :repeat_job
  expect truck_with(job).hear(:ready(yard, 49), minute(1)) == :stop(:low_salt)
  expect truck_with(job).hear(:ready(pond, 50), minute(1)) == :stop(:off_route)
}

test "a wait runs from the first arrival, and only a go ends it well" {
  var truck = truck_with([:drive(elm), :drive(oak), :plow_with(high, bo)])
  for time in [3, 4] { expect truck.hear(:arrived(pond), minute(time)) == :carry_on }
  expect truck.status == :waiting(minute(3)) and truck.idle_metres == 1200

  var (early, deaf) = (copy truck, copy truck)
  expect early.hear(:cleared(high, 410), minute(5)) == :stop(:off_route)
  deaf.go(minute(4))
  expect deaf.hear(:arrived(pond), each(minute(4) + 30s, minute(5))) == :stop(:off_route)
  truck.go(minute(4))
  expect truck.hear(:arrived(pond), minute(4) + 29s) == :carry_on
  expect truck.hear(:cleared(high, 410), minute(5)) == :carry_on
  expect truck.is_free()
}
