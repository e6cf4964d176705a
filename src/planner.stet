// Chooses work for the free trucks. The board checks each assignment, so a poor choice here can
// waste time but can't break a rule.
import ./board { Board, Order }
import ./county { County, JunctionId, Lane, LaneId, Metres, TruckId }
import ./roads { District, Roads }
import ./route { Step }

pub type Planner {
  // A stretch is no longer than this, unless it's a single lane.
  stretch: Metres,
  roads: Roads,
  uncleared: List<LaneId>,  // by priority
  held: Set<LaneId> = Set(),
}

data Assignment { truck: TruckId, steps: List<Step> }

// What limits one truck's choice of lanes. `max_salt` is what it would have after a refill.
data Means { district: District, salt: Int, max_salt: Int }

pub fn Planner.new(county: County, stretch: Metres) -> Planner {
  uncleared = county.lanes.sorted_by(lane => lane.priority).map(lane => lane.id)
  Planner { stretch, roads: Roads.new(county, Set()), uncleared }
}

pub fn Planner.hand_out(edit self, county: County, edit board: Board, now: Moment) -> List<Order> {
  var orders = List<Order>()
  if not board.trucks.items.any(truck => truck.is_free()) { return orders }
  @catch_up(county, board)

  for id: TruckId, _ in county.fleet {
    if not board.trucks[id].is_free() { continue }
    for assignment in @next_job(county, board, id) else continue {
      orders.push(board.assign(assignment.truck, assignment.steps, now))
      @hold(assignment.steps)
    }
  }

  orders
}

fn Planner.catch_up(edit self, county: County, board: Board) {
  if @roads.blocked != board.blocked { @roads = Roads.new(county, board.blocked) }
  @uncleared.retain(id => not board.ledger.is_cleared(id))
  @held.clear()
  for truck in board.trucks.items { @hold(truck.steps) }
}

fn Planner.hold(edit self, steps: [Step]) {
  for step in steps {
    if step.plowed_lane() is some(lane) { @held.add(lane.id) }
  }
}

fn Planner.needs_truck(self, board: Board, lane: Lane) -> Bool {
  not board.ledger.is_cleared(lane.id)
    and not @held.has(lane.id)
    and not board.blocked.has(lane.road)
}

// Sends the truck to the nearest lane of the best priority that it can do, or for salt first.
fn Planner.next_job(self, county: County, board: Board, id: TruckId) -> List<Assignment>? {
  truck = board.trucks[id]
  capacity = county.fleet[id].capacity
  district = @roads.district(truck.at)
  can_refill = not truck.is_topped_up and @roads.has_depot(district)
  means = Means {
    district,
    salt: truck.salt,
    max_salt: if can_refill { capacity } else { truck.salt },
  }

  best = try @uncleared.first_where(lane => @can_do(board, means, county.lanes[lane]))
  priority = county.lanes[best].priority
  (approach, first) = @nearest_lane(county, board, truck.at, lane => {
    lane.priority == priority and @can_do(board, means, lane)
  }) else panic("every lane of a district can be reached from within it")

  is_handy = county.junctions[truck.at].is_depot and truck.salt < capacity / 2
  if first.salt > truck.salt or can_refill and is_handy {
    return [Assignment { truck: id, steps: try @refill_trip(county, truck.at) }]
  }

  stretch = @stretch_from(county, board, first, truck.salt)
  [Assignment { truck: id, steps: driving(approach) + stretch.map(lane => Step.plow(lane)) }]
}

fn Planner.can_do(self, board: Board, means: Means, lane: Lane) -> Bool {
  lane.salt <= means.max_salt
    and not lane.is_wide
    and @roads.is_within(lane, means.district)
    and @needs_truck(board, lane)
}

// Returns the way to the nearest lane that's wanted, and that lane.
fn Planner.nearest_lane(
  self,
  county: County,
  board: Board,
  from: JunctionId,
  is_wanted: fn(Lane) -> Bool,
) -> (List<Lane>, Lane)? {
  approach = try @roads.route(from, junction => @roads.exits(junction).any(is_wanted))
  choices = @roads.exits(approach.last()?.to else from).filter(is_wanted)
  (approach, try choices.min_by(lane => @is_way_back(county, board, lane, [])))
}

// Follows lanes like the first for as long as they connect, and the salt lasts.
fn Planner.stretch_from(self, county: County, board: Board, first: Lane, salt: Int) -> List<Lane> {
  var stretch: List<Lane> = [first], at = first.to
  var salt_left = salt - first.salt, metres_left = @stretch - first.length
  loop {
    choices = @roads.exits(at).filter(lane => {
      (lane.priority, lane.is_wide) == (first.priority, first.is_wide)
        and lane.salt <= salt_left
        and lane.length <= metres_left
        and @roads.is_within(lane, @roads.district(at))
        and @needs_truck(board, lane)
        and not stretch.has(lane)
    })

    next = choices.min_by(lane => @is_way_back(county, board, lane, stretch)) else return stretch
    stretch.push(next)
    at = next.to
    salt_left -= next.salt
    metres_left -= next.length
  }
}

// Whether the road's other direction is taken care of. Such a lane is best left until last, so that
// a truck plows its way out of a side street and doesn't drive back idle.
fn Planner.is_way_back(self, county: County, board: Board, lane: Lane, stretch: [Lane]) -> Bool {
  opposite = county.lane_toward(lane.road, lane.from) else return false
  stretch.has(opposite) or not @needs_truck(board, opposite)
}

fn Planner.refill_trip(self, county: County, from: JunctionId) -> List<Step>? {
  way = try @roads.route(from, junction => {
    county.junctions[junction].is_depot and @roads.district(junction) == @roads.district(from)
  })

  driving(way) + [:refill(way.last()?.to else from)]
}

fn driving(way: [Lane]) -> List<Step> { way.map(lane => Step.drive(lane)) }
