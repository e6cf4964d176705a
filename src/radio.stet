// The lines that trucks send and are sent, which README.md describes.
import ./board { Message, Order }
import ./county { County, JunctionId, Kilograms, Lane, RoadId, TruckId }
import ./route { Step }
import ./truck { Report }

// This doesn't count the line's ending.
pub const max_line_bytes = 4096

pub table Refusal  | message: Str {
  too_long         | "it's too long"
  not_text         | "it isn't UTF-8"
  not_a_report     | "it isn't one of the reports"
  unknown_truck    | "the map has no such truck"
  unknown_road     | "the map has no such road"
  unknown_junction | "the map has no such junction"
  wrong_way        | "that road has no lane to that junction"
  bad_salt         | "salt is a whole number of kg, from 0 to the truck's capacity"
}

// The office's commands go to the pass, so the board never hears them.
pub type Input = message(Message) | office_send(TruckId, Lane) | office_end

// Returns none for a line that's blank or a comment.
pub fn parse_input(county: County, line: [u8]) -> Input? {
  words = words_of(line)
  match words {
    [] => none
    ["office", "send", truck, road, "to", to] =>
      :office_send(find_truck(county, truck), find_lane(county, road, to))
    ["office", "end"] => :office_end
    [sender, ..] => :message(parse_message(county, sender, words[1..]))
  }
}

fn words_of(line: [u8]) -> List<Str> {
  if line.size > max_line_bytes { fail Refusal.too_long }
  (content, _) = line.cut('#')
  text = content.utf8() else fail Refusal.not_text
  text.words().list()
}

fn parse_message(county: County, sender: Str, words: [Str]) -> Message {
  by: TruckId? = if sender == "office" { none } else { find_truck(county, sender) }
  match words {
    ["blocked", road] => :blocked(find_road(county, road), by)
    ["open", road] => :open(find_road(county, road), by)
    else => {
      id = by else fail Refusal.not_a_report
      :report(id, parse_report(county, id, words))
    }
  }
}

fn parse_report(county: County, id: TruckId, words: [Str]) -> Report {
  match words {
    ["ready", at, salt] => :ready(find_junction(county, at), salt_on(county, id, salt))
    ["drove", road, "to", to] => :drove(find_lane(county, road, to))
    ["cleared", road, "to", to, salt] =>
      :cleared(find_lane(county, road, to), salt_on(county, id, salt))
    ["arrived", at] => :arrived(find_junction(county, at))
    ["refilled", salt] => :refilled(salt_on(county, id, salt))
    ["ping"] => :ping
    ["copy"] => :copied
    ["down"] => :down
    else => fail Refusal.not_a_report
  }
}

fn find_truck(county: County, name: Str) -> TruckId {
  county.truck_ids.get(name) else fail Refusal.unknown_truck
}

fn find_road(county: County, name: Str) -> RoadId {
  county.road_ids.get(name) else fail Refusal.unknown_road
}

fn find_junction(county: County, name: Str) -> JunctionId {
  county.junction_ids.get(name) else fail Refusal.unknown_junction
}

fn find_lane(county: County, road: Str, to: Str) -> Lane {
  county.lane_toward(find_road(county, road), find_junction(county, to)) else fail Refusal.wrong_way
}

fn salt_on(county: County, id: TruckId, word: Str) -> Kilograms {
  claim if succeeds { result <= county.fleet[id].capacity }

  salt = word.to_int() else fail Refusal.bad_salt
  if not 0 <= salt <= county.fleet[id].capacity { fail Refusal.bad_salt }
  salt
}

// The line that `parse_input` reads as this message.
pub fn message_text(county: County, message: Message) -> Text {
  match message {
    :report(id, report) => "{county.fleet[id].name} {report_text(county, report)}\n"
    :blocked(road, by) => "{sender_name(county, by)} blocked {county.roads[road].name}\n"
    :open(road, by) => "{sender_name(county, by)} open {county.roads[road].name}\n"
  }
}

// The line that `parse_input` reads as this send.
pub fn send_text(county: County, id: TruckId, lane: Lane) -> Text {
  "office send {county.fleet[id].name} {county.lane_name(lane)}\n"
}

fn sender_name(county: County, by: TruckId?) -> Str {
  if by is some(id) { county.fleet[id].name } else { "office" }
}

fn report_text(county: County, report: Report) -> Text {
  match report {
    :ready(at, salt) => "ready {county.junctions[at].name} {salt}"
    :drove(lane) => "drove {county.lane_name(lane)}"
    :cleared(lane, salt) => "cleared {county.lane_name(lane)} {salt}"
    :arrived(at) => "arrived {county.junctions[at].name}"
    :refilled(salt) => "refilled {salt}"
    :ping => "ping"
    :copied => "copy"
    :down => "down"
  }
}

pub const sign_off = "all done\n"

pub fn orders_text(county: County, orders: [Order]) -> Text {
  orders.map(order => order_text(county, order)).join("")
}

// A line for each truck that the order is for.
pub fn order_text(county: County, order: Order) -> Text {
  match order {
    :job(id, steps) => "{county.fleet[id].name} job {steps_text(county, steps)}\n"
    :then(id, steps) => "{county.fleet[id].name} then {steps_text(county, steps)}\n"
    :stop(id, reason) => "{county.fleet[id].name} stop: {reason.description}\n"
    :go(lane, one, other) => go_text(county, lane, one, other) + go_text(county, lane, other, one)
  }
}

fn go_text(county: County, lane: Lane, id: TruckId, partner: TruckId) -> Text {
  "{county.fleet[id].name} go {county.lane_name(lane)} with {county.fleet[partner].name}\n"
}

fn steps_text(county: County, steps: [Step]) -> Text {
  parts = steps.map(step => match step {
    :drive(lane) => "drive {county.lane_name(lane)}"
    :plow(lane) => "plow {county.lane_name(lane)}"
    :plow_with(lane, partner) => "meet {county.fleet[partner].name} for {county.lane_name(lane)}"
    :refill(depot) => "refill at {county.junctions[depot].name}"
  })

  "from {county.junctions[steps[0].start()].name}: {parts.join(", ")}"
}

// Reads the truck and the steps back from a `job` or `then` line.
pub fn parse_assignment(county: County, line: Str) -> (TruckId, List<Step>) {
  (heading, some(route)) = line.cut(':') else fail Refusal.not_a_report
  [name, "job" | "then", "from", _] = heading.words().list() else fail Refusal.not_a_report
  (find_truck(county, name), route.split(',').map(step => parse_step(county, step.words().list())))
}

fn parse_step(county: County, words: [Str]) -> Step {
  match words {
    ["drive", road, "to", to] => :drive(find_lane(county, road, to))
    ["plow", road, "to", to] => :plow(find_lane(county, road, to))
    ["meet", partner, "for", road, "to", to] =>
      :plow_with(find_lane(county, road, to), find_truck(county, partner))
    ["refill", "at", depot] => :refill(find_junction(county, depot))
    else => fail Refusal.not_a_report
  }
}
