const valley: Str = embed "../examples/valley.map"
const start = "salt 80\nroad Elm A B 100 1\ndepot A\ntruck T 500\n"

test "a two-way road has a lane in each direction, and a one-way street has one" {
  county = parse(start + "road Oak B C 1010 2 wide one-way  # uphill\n")
  expect county.lanes.map(lane => county.lane_name(lane)) == ["Elm to B", "Elm to A", "Oak to C"]
  expect county.lanes[2] is Lane { length: 1010, salt: 81, priority: 2, is_wide: true, .. }
  expect county.lane_toward(RoadId(1), JunctionId(2)) == county.lanes[2]
  expect county.lane_toward(RoadId(1), JunctionId(1)) is none
}

test "a map that was saved on Windows reads the same" {
  expect parse("\u{feff}" + start.replace("\n", "\r\n")) == parse(start)
}

test "a map's digest ignores comments, blank lines and spacing, and nothing else" {
  expect digest("\u{feff}# Ours\n\n" + start.replace(" ", " \t").replace("\n", " # so\r\n"))
    == digest(start)
  (word, other) = each(("100", "101"), ("80", "81"), ("Elm", "Oak"), ("A B", "B A"), ("500", "50"))
  expect digest(start.replace(word, other)) != digest(start)
}

fn mistake_in(line: Str) -> Mistake? {
  _ = parse(start + line) catch bad {
    expect bad.line == 5
    return bad.mistake
  }

  none
}

test "each mistake is named, with its line" {
  expect mistake_in("street Oak") == :unknown_line
  expect mistake_in("salt") == :bad_salt
  expect mistake_in("road Oak A B 100") == :bad_road
  expect mistake_in("road Oak A B 100 1 oneway") == :bad_road
  expect mistake_in("road Oak A B {each("0", "4294967296", "1.5")} 1") == :bad_length
  expect mistake_in("road Oak A B 100 0") == :bad_priority
  expect mistake_in("road Oak A B,C 100 1") == :bad_name
  expect mistake_in("road Oak A A 100 1") == :two_way_loop
  expect mistake_in("road Oak A A 100 1 one-way") is none
  expect mistake_in("depot") == :bad_depot
  expect mistake_in("depot C") == :no_such_place
  expect mistake_in("truck U -1") == :bad_truck
  expect mistake_in("truck office 5") == :reserved_name
  expect mistake_in(each("salt 5", "road Elm B C 5 1", "depot A", "truck T 5")) == :repeated
}

test "a map needs salt, a depot and a truck" {
  expect parse("salt 65536") fails BadMap { line: some(1), mistake: :bad_salt }
  expect parse("road Elm A B 100 1") fails BadMap { line: some(1), mistake: :salt_too_late }
  expect parse("") fails BadMap { line: none, mistake: :no_depot }
  expect parse(start.replace("truck", "#")) fails BadMap { line: none, mistake: :no_truck }
}

test "a damaged map is read or refused, without a panic" (position: u16, byte: u8) {
  var damaged = copy valley.bytes
  damaged[Int(position) % damaged.size] = byte
  _ = parse(damaged.utf8_lossy()) catch _ { return }
}
