// Whole passes on generated maps, with an auditor listening in.
import ./auditor { Auditor }
import ./board { Patience }
import ./fixtures { Few, minute, random_map, random_settings }
import ./map_file

fn audited_pass(map: Str, settings: Settings, seed: Int, trouble: Trouble) -> (Pass, Auditor) {
  county = map_file.parse(map)
  var auditor = Auditor.new(county, settings, minute(0))
  (pass, end) = run(county, settings, seed, trouble, minute(0), (now, call) => {
    expect now < minute(100_000)  // It isn't going round in circles.
    auditor.listen(now, call)
  })

  auditor.check_ending(pass, end)
  (pass, auditor)
}

test "whatever goes wrong, the rules hold and every lane gets cleared" (
  seed: u32,
  more_trucks: Few,
  trouble: Trouble,
) {
  map = random_map(seed, 1 + more_trucks, has_ring: true)
  (pass, _) = audited_pass(map, random_settings(seed, give_up: 2h), seed, trouble)
  expect pass.ending == :all_cleared
}

test "without mishaps, each lane is plowed once and the idle distance is exact" (
  seed: u32,
  more_trucks: Few,
) {
  settings = Settings { stretch: 3000, patience: Patience { silence: 10m, wait: 2h }, give_up: 1m }
  (pass, auditor) =
    audited_pass(random_map(seed, 1 + more_trucks, has_ring: true), settings, seed, 0)
  expect pass.ending == :all_cleared and auditor.repeat_passes == 0
  expect pass.board.trucks.items.sum(truck => truck.idle_metres) == auditor.reported_idle
}

test "on a map with traps, the rules hold and the pass ends" (
  seed: u32,
  trucks: Few,
  trouble: Trouble,
) {
  map = random_map(seed, trucks, has_ring: false)
  _ = audited_pass(map, random_settings(seed, give_up: 30m), seed, trouble)
}

test "trucks that keep missing each other get there in the end" {
  // In the first, they canceled each other's own lanes. In the second, they took each other's
  // partners.
  (seed, trucks) = each((3_462_106_314, 3), (29, 5))
  (pass, _) =
    audited_pass(random_map(seed, trucks, has_ring: true), random_settings(seed, 2h), seed, 0)
  expect pass.ending == :all_cleared
}

test "a truck isn't left idle when a partner is sent its way" {
  (seed, trucks, has_ring, trouble) =
    each((1_157_523_793, 5, true, 8), (3_037_950_652, 2, false, 0))
  _ = audited_pass(random_map(seed, trucks, has_ring), random_settings(seed, 2h), seed, trouble)
}

test "the last chance doesn't send a truck through a district that it could plow" {
  seed = 1_437_076_956
  _ = audited_pass(random_map(seed, 2, has_ring: false), random_settings(seed, 30m), seed, 0)
}

test "a driver answers a radio check with copy, and then ready" {
  var driver = Driver.new(TruckId(0), 500, JunctionId(0))
  var world = World { rng: random.new(1), trouble: 0, call_interval: 2m }
  ready: Message = :report(TruckId(0), :ready(JunctionId(0), 500))
  expect driver.act(edit world, minute(0)) == [ready]
  driver.hear(:stop(TruckId(0), :radio_check), minute(0))
  expect driver.act(edit world, minute(0) + tick) == [:report(TruckId(0), :copied), ready]
  expect driver.act(edit world, minute(1)).is_empty()
}
