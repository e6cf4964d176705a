// The account of a pass: when each lane was cleared, what remains, and how far was driven idle.
import time
import unicode
import ./board { Board }
import ./county { County, JunctionId, Lane, LaneId, TruckId }
import ./ledger { Clearing }
import ./pass { Pass }
import ./roads { Roads }
import ./truck { Truck }

pub const first_words = "The pass "
const still_going = "is still going"
const cleared_headings: List<Text> = ["CLEARED", "PRIORITY", "WHEN", "BY"]

pub fn write(county: County, pass: Pass, now: Moment) -> Text {
  var cleared = List<(Lane, Clearing)>(), remaining = List<Lane>()
  for lane in county.lanes {
    if pass.board.ledger.lanes[lane.id] is :cleared(clearing) {
      cleared.push((lane, clearing))
    } else {
      remaining.push(lane)
    }
  }

  state: Text = match pass.ending {
    none => still_going
    some(ending) if pass.is_paused => "is paused: {ending.description}"
    some(ending) => "ended: {ending.description}"
  }

  idle = pass.board.trucks.items.sum(truck => truck.idle_metres)
  summary = """
    {first_words}{state}.
    From {timestamp(pass.began)} to {timestamp(now)}
    Cleared: {extent(cleared.map(((lane, _)) => lane))}
    Remaining: {extent(remaining)}
    Driven idle: {kilometres(idle)}
    """

  summary
    + "\n"
    + dry_depots(county, pass.board)
    + section(cleared_headings, cleared_rows(county, cleared))
    + section(["REMAINING", "PRIORITY", "WHY"], remaining_rows(county, pass.board, remaining))
    + section(
      ["TRUCK", "LANES", "IDLE", "REFILLS", "STATE"],
      truck_rows(county, pass.board, cleared),
    )
}

// Sorts one run's accounts by age: it's the second that one runs to, and whether it's the last.
pub type Stamp = (Moment, Bool)

pub fn stamp_at(pass: Pass, now: Moment) -> Stamp { (now.round_down(1s), pass.ending is not none) }

// Returns none unless the text starts like the account of a pass that began in that second.
pub fn stamp_of(text: Str, began: Moment) -> Stamp? {
  [heading, times, ..] = text.lines() else return none
  state = try heading.strip_prefix(first_words)
  end = try time.parse(try times.strip_prefix("From {timestamp(began)} to "))
  (end, state != "{still_going}.")
}

// The names of the lanes that an account shows as cleared.
pub fn cleared_lanes(text: Str) -> Set<Text> {
  var lanes = Set<Text>(), is_in_section = false
  for line in text.lines() {
    words = line.words().list()
    if words.is_empty() {
      is_in_section = false
    } else if is_in_section {
      lanes.add(words.first_items(3).join(" "))
    } else {
      is_in_section = words.join(" ") == cleared_headings.join(" ")
    }
  }

  lanes
}

// The junctions are in the order in which the roads first name them.
fn dry_depots(county: County, board: Board) -> Text {
  var names = List<Text>()
  for id: JunctionId, junction in county.junctions {
    if board.dry.has(id) { names.push(junction.name) }
  }

  if names.is_empty() { "" } else { "Dry depots: {names.join(", ")}\n" }
}

fn section(headings: List<Text>, rows: List<List<Text>>) -> Text {
  if rows.is_empty() { "" } else { "\n" + unicode.format_table([headings] + rows, []) }
}

fn cleared_rows(county: County, cleared: [(Lane, Clearing)]) -> List<List<Text>> {
  cleared.sorted_by(((_, clearing)) => clearing.at).map(((lane, clearing)) => {
    first = if clearing.beside is some(other) { "{county.fleet[other].name} and " } else { "" }
    by = first + county.fleet[clearing.by].name
    [county.lane_name(lane), "{lane.priority}", timestamp(clearing.at), by]
  })
}

fn remaining_rows(county: County, board: Board, remaining: [Lane]) -> List<List<Text>> {
  var holders = Map<LaneId, TruckId>()
  for id: TruckId, _ in county.fleet {
    for step in board.trucks[id].steps {
      if step.plowed_lane() is some(lane) { holders[lane.id] = id }
    }
  }

  in_service = board.trucks.items.filter(truck => truck.status is not :out(_))
  roads = Roads.new(county, board.blocked)
  is_reached = roads.reached_from(in_service.map(truck => truck.at), _ => true)
  free = in_service
    .filter(truck => truck.is_free())
    .map(truck => (truck.salt, roads.reached_from([truck.at], _ => true)))

  remaining.sorted_by(lane => lane.priority).map(lane => {
    needed = if lane.is_wide { 2 } else { 1 }
    carriers = county.fleet.count(vehicle => vehicle.capacity >= lane.salt)
    why: Text = if board.blocked.has(lane.road) {
      "the road is blocked"
    } else if holders.get(lane.id) is some(holder) {
      "{county.fleet[holder].name} has it in hand"
    } else if carriers < needed {
      "too few trucks can carry its {lane.salt} kg of salt"
    } else if not is_reached[lane.from] {
      "no truck in service can reach it"
    } else if board.ledger.lanes[lane.id] is :half_done(finished, _) {
      "only {county.fleet[finished].name} finished its side"
    } else if free.count(((salt, can_reach)) => salt >= lane.salt and can_reach[lane.from])
        >= needed {
      "a truck sent there couldn't come back for other work"
    } else if lane.is_wide {
      "no two trucks were free with the salt for it"
    } else {
      "no truck was free with the salt for it"
    }

    [county.lane_name(lane), "{lane.priority}", why]
  })
}

fn truck_rows(county: County, board: Board, cleared: [(Lane, Clearing)]) -> List<List<Text>> {
  var rows = List<List<Text>>()
  for id: TruckId, vehicle in county.fleet {
    truck = board.trucks[id]
    lanes = cleared.count(((_, clearing)) => clearing.by == id or clearing.beside == id)
    idle = kilometres(truck.idle_metres)
    rows.push([vehicle.name, "{lanes}", idle, "{truck.refills}", state_of(county, truck)])
  }

  rows
}

fn state_of(county: County, truck: Truck) -> Text {
  if truck.status is :out(reason) { return reason.description }
  doing = if truck.has_job() { "on a job, last at" } else { "free at" }
  "{doing} {county.junctions[truck.at].name}"
}

fn extent(lanes: [Lane]) -> Text {
  "{lanes.size.with_noun("lane", "lanes")}, {kilometres(lanes.sum(lane => lane.length))}"
}

fn kilometres(metres: Int) -> Text { "{metres / 1000}.{(metres % 1000).zero_pad(3)} km" }

pub fn timestamp(moment: Moment) -> Text {
  time.format(moment.round_down(1s)).replace(".000Z", "Z")
}
