// Reads a map, whose format README.md describes.
import codec
import sha256
import ./county { County, Junction, JunctionId, Kilograms, Lane, LaneId, Metres, Priority, Road }
import ./county { RoadId, TruckId, Vehicle }

// `line` is none if the mistake is something that the whole map lacks.
pub data BadMap { line: Int?, mistake: Mistake }

pub table Mistake | message: Str {
  unknown_line    | "a line begins with salt, road, depot or truck"
  bad_salt        | "expected salt KG_PER_KM, from 0 to 65535"
  bad_road        | "expected road NAME FROM TO METRES PRIORITY, and then one-way, wide or both"
  bad_length      | "a length is a whole number of metres, from 1 to 4294967295"
  bad_priority    | "a priority is a whole number, from 1 up"
  bad_depot       | "expected depot JUNCTION"
  bad_truck       | "expected truck NAME KG"
  bad_name        | "a name can't have a comma, a colon or a control character"
  reserved_name   | "a truck can't be named all or office"
  repeated        | "an earlier line already gives this"
  two_way_loop    | "a two-way road needs different ends, so put a junction in this loop"
  no_such_place   | "no road above this line has that junction"
  salt_too_late   | "the salt line has to come before the roads"
  no_depot        | "the map has no depot"
  no_truck        | "the map has no truck"
}

type Draft { county: County = County {}, kg_per_km: u16? = none }

pub fn parse(text: Str) -> County {
  var draft = Draft {}
  for index, words in words_by_line(text) {
    draft.add_line(words) catch mistake { fail BadMap { line: index + 1, mistake } }
  }

  if not draft.county.junctions.any(junction => junction.is_depot) {
    fail BadMap { line: none, mistake: :no_depot }
  }

  if draft.county.fleet.is_empty() { fail BadMap { line: none, mistake: :no_truck } }
  draft.county
}

// It's the same for maps that differ only in comments, blank lines and spacing.
pub fn digest(text: Str) -> Text {
  lines = words_by_line(text).filter(words => not words.is_empty()).map(words => words.join(" "))
  codec.hex(sha256.sha256(lines.join("\n")))
}

fn words_by_line(text: Str) -> List<List<Str>> {
  text.trim_prefix("\u{feff}").lines().map(line => line.cut('#').0.words().list())
}

fn Draft.add_line(edit self, words: [Str]) {
  keyword = words.first() else return
  match keyword {
    "salt" => @set_salt(words[1..])
    "road" => @add_road(words[1..])
    "depot" => @add_depot(words[1..])
    "truck" => @add_truck(words[1..])
    else => fail Mistake.unknown_line
  }
}

fn Draft.set_salt(edit self, words: [Str]) {
  [amount] = words else fail Mistake.bad_salt
  if @kg_per_km is not none { fail Mistake.repeated }
  @kg_per_km = u16.of(amount.to_int() else fail Mistake.bad_salt) else fail Mistake.bad_salt
}

fn Draft.add_road(edit self, words: [Str]) {
  [name, start, end, metres, rank, ..] = words else fail Mistake.bad_road
  flags = words[5..]
  if not flags.all(flag => flag is "one-way" | "wide") { fail Mistake.bad_road }
  length = Metres.of(metres.to_int() else fail Mistake.bad_length) else fail Mistake.bad_length
  priority =
    Priority.of(rank.to_int() else fail Mistake.bad_priority) else fail Mistake.bad_priority
  salt = salt_for(length, @kg_per_km else fail Mistake.salt_too_late)
  is_one_way = flags.has("one-way")

  check_name(name)
  if @county.road_ids.has(name) { fail Mistake.repeated }
  if start == end and not is_one_way { fail Mistake.two_way_loop }
  (first, last) = (@junction(start), @junction(end))

  road = RoadId(@county.roads.size)
  var directions: List<(JunctionId, JunctionId)> = [(first, last)], lanes = List<LaneId>()
  if not is_one_way { directions.push((last, first)) }
  for (from, to) in directions {
    id = LaneId(@county.lanes.size)
    @county.lanes.push(Lane {
      id,
      road,
      from,
      to,
      length,
      salt,
      priority,
      is_wide: flags.has("wide"),
    })

    lanes.push(id)
  }

  @county.road_ids[name] = road
  @county.roads.push(Road { name, lanes })
}

fn salt_for(length: Metres, kg_per_km: u16) -> Kilograms {
  // It's the least whole number of kilograms that covers the lane.
  claim length * kg_per_km <= result * 1000 < length * kg_per_km + 1000

  (length * Int(kg_per_km)).ceil_div(1000)
}

// A junction comes to exist when a road first names it.
fn Draft.junction(edit self, name: Str) -> JunctionId {
  if @county.junction_ids.get(name) is some(known) { return known }
  check_name(name)
  id = JunctionId(@county.junctions.size)
  @county.junction_ids[name] = id
  @county.junctions.push(Junction { name })
  id
}

fn Draft.add_depot(edit self, words: [Str]) {
  [name] = words else fail Mistake.bad_depot
  id = @county.junction_ids.get(name) else fail Mistake.no_such_place
  if @county.junctions[id].is_depot { fail Mistake.repeated }
  @county.junctions[id].is_depot = true
}

fn Draft.add_truck(edit self, words: [Str]) {
  [name, kg] = words else fail Mistake.bad_truck
  capacity = Kilograms.of(kg.to_int() else fail Mistake.bad_truck) else fail Mistake.bad_truck
  check_name(name)
  if name is "all" | "office" { fail Mistake.reserved_name }
  if @county.truck_ids.has(name) { fail Mistake.repeated }
  @county.truck_ids[name] = TruckId(@county.fleet.size)
  @county.fleet.push(Vehicle { name, capacity })
}

// Orders use commas and colons as separators, and names are printed as they are.
fn check_name(name: Str) {
  for char in name.chars {
    if char is ',' | ':' or char.is_unsafe_to_print() { fail Mistake.bad_name }
  }
}
