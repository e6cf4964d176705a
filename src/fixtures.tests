// What the tests of several modules share.
import random
import ./board { Message, Patience }
import ./county { County, JunctionId, Lane, Metres, TruckId }
import ./map_file
import ./pass { Settings }
import ./radio

pub const ada = TruckId(0)
pub const bo = TruckId(1)
pub const cy = TruckId(2)

// A county with these roads, a depot at Yard and three trucks. A lane takes 1 kg for each 10 m.
pub fn county_of(roads: Str) -> County {
  map_file.parse("salt 100\n{roads}\ndepot Yard\ntruck Ada 500\ntruck Bo 500\ntruck Cy 500")
}

pub fn place(county: County, name: Str) -> JunctionId {
  county.junction_ids.get(name) else panic("the map has no {name}")
}

pub fn lane_named(county: County, name: Str) -> Lane {
  county.lanes.first_where(lane => county.lane_name(lane) == name) else panic("no lane {name}")
}

pub fn message_in(county: County, line: Str) -> Message {
  some(:message(message)) = radio.parse_input(county, line) else panic("no message in {line}")
  message
}

pub fn minute(count: Int) -> Moment { Moment.epoch() + 1m * count }

pub type Few = Int where 1 <= it <= 4

// A ring of one-way streets keeps every junction in reach. Without it, some may be traps.
pub fn random_map(seed: Int, trucks: Int, has_ring: Bool) -> Text {
  var rng = random.new(seed), map = "salt 100\n"
  junctions = rng.between(2, 9)
  for index in 0..junctions + rng.below(8) {
    is_ring = has_ring and index < junctions
    from = index % junctions
    to = (from + if is_ring { 1 } else { rng.between(1, junctions - 1) }) % junctions
    map += "road R{index} J{from} J{to} {rng.between(50, 2500)} {rng.between(1, 3)}"
    if rng.chance(0.4) { map += " one-way" }
    map += if rng.chance(0.35) { " wide\n" } else { "\n" }
  }

  map += if rng.chance(0.5) { "depot J0\n" } else { "depot J0\ndepot J1\n" }
  for index in 0..trucks {
    // The first two trucks can carry enough for any lane.
    map += "truck T{index} {rng.between(if index < 2 { 250 } else { 0 }, 700)}\n"
  }

  map
}

pub fn random_settings(seed: Int, give_up: Duration) -> Settings {
  var rng = random.stream(seed, 1)
  patience = Patience { silence: 1m * rng.between(1, 12), wait: 1m * rng.between(1, 20) }
  Settings { stretch: Metres(rng.between(1, 6000)), patience, give_up }
}

// The rows of one of the account's tables, with single spaces between the words. The program
// has its own way to read an account, which the tests don't rely on.
pub fn rows_under(heading: Str, text: Str) -> List<Text> {
  section = text.split_text("\n\n").first_where(part => part.starts_with(heading)) else return []
  section.lines()[1..].map(row => row.words().list().join(" "))
}
