// Chooses work for the free trucks. The board checks each assignment, so a poor choice here can
// waste time but can't break a rule.
import ./board { Board, Order }
import ./county { County, JunctionId, Lane, LaneId, Metres, RoadId, TruckId }
import ./roads { District, Roads }
import ./route { Step, plow_same_lane, plows_only }

part leaving, prospect

pub type Planner {
  // A stretch is no longer than this, unless it's a single lane.
  stretch: Metres,
  roads: Roads,
  all_roads: Roads,         // with none blocked
  uncleared: List<LaneId>,  // by priority
  held: Set<LaneId> = Set(),
  leeway: Leeway = :strict,
  ways_out_of_work: Set<RoadId> = Set(),
}

data Assignment { truck: TruckId, steps: List<Step> }

spec fn Planner.has_noted(self, steps: [Step]) -> Bool {
  every step in steps {
    if step is :plow(lane) | :plow_with(lane, _) { @held.has(lane.id) }
  }
}

// `held` has every lane that a truck is to plow.
spec fn Planner.knows_what_is_held(self, board: Board) -> Bool {
  every truck in board.trucks.items { @has_noted(truck.steps) }
}

// The job takes no lane that's held, and two of its trucks share a lane only as partners.
spec fn Planner.is_new_work(self, job: [Assignment]) -> Bool {
  every i, one in job {
    every step in one.steps {
      if step is :plow(lane) | :plow_with(lane, _) {
        not @held.has(lane.id) and every other in job[..i] {
          every theirs in other.steps {
            if plow_same_lane(step, theirs) {
              step.partner() == other.truck and theirs.partner() == one.truck
            }
          }
        }
      }
    }
  }
}

// Each truck has one part in the job, and the salt for it.
spec fn is_affordable(job: [Assignment], board: Board) -> Bool {
  every i, one in job {
    board.has_salt_for(one.truck, one.steps)
      and every other in job[..i] { other.truck != one.truck }
  }
}

// What limits one truck's choice of lanes.
data Means {
  district: District,
  salt: Int,
  max_salt: Int,            // what it would have after a refill
  partners: List<TruckId>,  // the trucks that it could book now
  partner_salt: Int?,       // the most that one of those has to spare
  other_max_salt: Int?,     // the most that another truck would have after a refill
}

pub fn Planner.new(county: County, stretch: Metres) -> Planner {
  uncleared = county.lanes.sorted_by(lane => lane.priority).map(lane => lane.id)
  all_roads = Roads.new(county, Set())
  Planner { stretch, roads: all_roads, all_roads, uncleared }
}

pub fn Planner.set_stretch(edit self, stretch: Metres) { @stretch = stretch }

// At the last chance before the pass is given up, the trucks get as much leeway as it takes to give
// one of them a job.
pub fn Planner.hand_out(
  edit self,
  county: County,
  edit board: Board,
  now: Moment,
  is_last_chance: Bool = false,
) -> List<Order> {
  claim board.has_only_assigned(old board, result, now)

  if not board.trucks.items.any(truck => truck.is_free()) { return [] }
  if not is_last_chance { return @hand_out_with(county, edit board, :strict, now) }
  orders = @hand_out_with(county, edit board, :may_leave, now)
  if not orders.is_empty() { return orders }
  @hand_out_with(county, edit board, :may_pass_through, now)
}

fn Planner.hand_out_with(
  edit self,
  county: County,
  edit board: Board,
  leeway: Leeway,
  now: Moment,
) -> List<Order> {
  claim board.has_only_assigned(old board, result, now)

  var orders = List<Order>()
  @catch_up(county, board, leeway)

  // A truck that's sent elsewhere may be the partner that a free truck there was lacking, so
  // everyone who's still free gets another turn.
  loop {
    invariant board.has_only_assigned(old board, orders, now)

    (jobs, leavers) = @hand_out_at_home(county, edit board, now)
    orders += jobs
    trip = @first_trip(county, board, leavers) else return orders
    orders += @assign(edit board, trip, now)
  }
}

// The steps that take a truck from the end of its job through a lane that the office has chosen.
// Any open road will do, even one with no way back.
pub fn Planner.steps_for_send(self, board: Board, id: TruckId, lane: Lane) -> List<Step>? {
  claim if result is some(steps) {
    plows_only(steps, lane) and steps.sum(step => step.salt()) == lane.salt
  }

  way = try @all_roads.route(
    board.trucks[id].destination(),
    next => not board.blocked.has(next.road),
    junction => junction == lane.from,
  )

  driving(way) + [:plow(lane)]
}

// Gives trucks work in their own districts. Also returns the trucks that may leave theirs.
fn Planner.hand_out_at_home(
  edit self,
  county: County,
  edit board: Board,
  now: Moment,
) -> (List<Order>, List<TruckId>) {
  proved require @knows_what_is_held(board)
  claim @knows_what_is_held(board)
  claim board.has_only_assigned(old board, result.0, now)

  var orders = List<Order>(), leavers = List<TruckId>()

  // Asking once for each district keeps trucks that have finished theirs from slowing every round.
  for district, trucks in @free_trucks_by_district(county, board) {
    invariant board.has_only_assigned(old board, orders, now)

    at = board.trucks[trucks[0]].at
    has_work = @has_work_in(county, board, district)
    if has_work {
      orders += @hand_out_in(county, edit board, district, trucks, now)
    }

    if (@leeway is not :strict or not has_work) and @can_reach_work(county, board, at) {
      leavers += trucks
    }
  }

  (orders, leavers)
}

fn Planner.hand_out_in(
  edit self,
  county: County,
  edit board: Board,
  district: District,
  trucks: [TruckId],
  now: Moment,
) -> List<Order> {
  proved require @knows_what_is_held(board)
  claim @knows_what_is_held(board)
  claim board.has_only_assigned(old board, result, now)

  // Most trucks find a job, so the prospect is worked out only when one doesn't.
  var orders = List<Order>(), prospect: Prospect? = none
  for id in trucks {
    invariant board.has_only_assigned(old board, orders, now)

    if not board.trucks[id].is_free() { continue }
    if prospect is some(known) and not known.may_suit(board, id) { continue }
    if @next_job(county, board, id) is some(job) {
      orders += @assign(edit board, job, now)
    } else {
      remaining = @prospect_at_home(county, board, district)
      if not remaining.has_lanes() { break }
      prospect = remaining
    }
  }

  orders
}

fn Planner.free_trucks_by_district(
  self,
  county: County,
  board: Board,
) -> Map<District, List<TruckId>> {
  var groups = Map<District, List<TruckId>>()
  for id: TruckId, _ in county.fleet {
    truck = board.trucks[id]
    if truck.is_free() { groups.get_or_insert(@roads.district(truck.at), []).push(id) }
  }

  groups
}

fn Planner.assign(edit self, edit board: Board, job: [Assignment], now: Moment) -> List<Order> {
  proved require @knows_what_is_held(board) and @is_new_work(job) and is_affordable(job, board)
  claim @knows_what_is_held(board)
  claim board.has_only_assigned(old board, result, now)

  var orders = List<Order>()
  for done, assignment in job {
    invariant board.has_only_assigned(old board, orders, now)
    invariant @knows_what_is_held(board)
    invariant every later in job[done..] {
      board.has_salt_for(later.truck, later.steps)
        and every step in later.steps { board.has_no_rival(later.truck, step) }
    }

    @hold(assignment.steps)
    orders.push(board.assign(assignment.truck, assignment.steps, now))
  }

  orders
}

fn Planner.catch_up(edit self, county: County, board: Board, leeway: Leeway) {
  claim @knows_what_is_held(board)

  if @roads.blocked != board.blocked { @roads = Roads.new(county, board.blocked) }
  @uncleared.retain(id => not board.ledger.is_cleared(id))
  @leeway = leeway
  @ways_out_of_work = @find_ways_out_of_work(county, board)
  @held.clear()
  for done, truck in board.trucks.items {
    invariant every earlier in board.trucks.items[..done] { @has_noted(earlier.steps) }

    @hold(truck.steps)
  }
}

fn Planner.hold(edit self, steps: [Step]) {
  claim @has_noted(steps)
  claim every lane in old @held { @held.has(lane) }

  for step in steps {
    if step.plowed_lane() is some(lane) { @held.add(lane.id) }
  }
}

fn Planner.needs_truck(self, board: Board, lane: Lane) -> Bool {
  not board.ledger.is_cleared(lane.id)
    and not @held.has(lane.id)
    and not board.blocked.has(lane.road)
}

// Sends the truck to the nearest lane of the best priority that it can do, or for salt first.
fn Planner.next_job(self, county: County, board: Board, id: TruckId) -> List<Assignment>? {
  proved require board.trucks[id].is_free()
  claim if result is some(job) { @is_new_work(job) and is_affordable(job, board) }

  truck = board.trucks[id]
  means = @means_of(county, board, id)

  // A truck that has waited in vain does a job on its own next, if there is one.
  alone = Means { ..means, partners: [], partner_salt: none, other_max_salt: none }
  solo = if truck.was_stood_up { @most_urgent(county, board, id, alone) } else { none }
  (approach, first) = try (solo else @most_urgent(county, board, id, means))

  is_handy =
    county.junctions[truck.at].is_depot and not board.dry.has(truck.at) and @is_low(board, id)
  if first.salt > truck.salt or is_handy { return @refill_job(county, board, id) }
  @plowing_job(county, board, id, approach, first, means.partners)
}

fn Planner.plowing_job(
  self,
  county: County,
  board: Board,
  id: TruckId,
  approach: [Lane],
  first: Lane,
  partners: [TruckId],
) -> List<Assignment>? {
  proved require board.trucks[id].is_free() and first.salt <= board.trucks[id].salt
  proved require not @held.has(first.id) and not partners.has(id)
  claim if result is some(job) { @is_new_work(job) and is_affordable(job, board) }

  truck = board.trucks[id]
  if not first.is_wide {
    stretch = @stretch_from(county, board, first, truck.salt)
    return [Assignment { truck: id, steps: driving(approach) + plowing(stretch) }]
  }

  (partner, partner_approach) = try @best_partner(board, partners, first)
  stretch = @stretch_from(county, board, first, min(truck.salt, board.trucks[partner].spare_salt()))
  [
    Assignment { truck: id, steps: driving(approach) + beside(partner, stretch) },
    Assignment { truck: partner, steps: driving(partner_approach) + beside(id, stretch) },
  ]
}

fn Planner.means_of(self, county: County, board: Board, id: TruckId) -> Means {
  district = @roads.district(board.trucks[id].at)
  var others = List<TruckId>()
  for other: TruckId, _ in county.fleet {
    truck = board.trucks[other]
    if other == id or truck.status is :out(_) { continue }
    if @roads.district(truck.destination()) == district { others.push(other) }
  }

  partners = others.filter(other => board.trucks[other].is_bookable())
  Means {
    district,
    salt: board.trucks[id].salt,
    max_salt: @max_salt(board, id),
    partner_salt: partners.map(partner => board.trucks[partner].spare_salt()).max(),
    other_max_salt: others.map(other => @max_salt(board, other)).max(),
    partners,
  }
}

// A truck whose salt is unchanged since its last refill goes again only if it's under half full,
// and not to a dry depot. That visit leaves it half full or the depot dry, so it can't go forever.
fn is_worth_trying(board: Board, id: TruckId, depot: JunctionId) -> Bool {
  truck = board.trucks[id]
  not truck.is_topped_up or truck.is_under_half_full() and not board.dry.has(depot)
}

fn Planner.can_refill_at_home(self, board: Board, id: TruckId) -> Bool {
  home = @roads.district(board.trucks[id].destination())
  @roads.depots_in(home).any(depot => is_worth_trying(board, id, depot))
}

// The most that the truck could have without leaving its district.
fn Planner.max_salt(self, board: Board, id: TruckId) -> Int {
  if @can_refill_at_home(board, id) { board.trucks[id].capacity } else { board.trucks[id].salt }
}

// Whether it should load at a depot or before a trip with no way back, though it has enough for its
// next lane. One that has just been refilled plows what it can.
fn Planner.is_low(self, board: Board, id: TruckId) -> Bool {
  not board.trucks[id].is_topped_up and board.trucks[id].salt < @max_salt(board, id) / 2
}

// Whether the lane is worth setting out for, if only by way of a depot.
fn Means.suffice_for(self, lane: Lane) -> Bool {
  if lane.salt > @max_salt { return false }
  if not lane.is_wide { return true }

  // A truck that needs salt fetches it now, and looks for a partner afterward.
  available = if lane.salt > @salt { @other_max_salt } else { @partner_salt }
  available is some(salt) and salt >= lane.salt
}

fn Planner.most_urgent(
  self,
  county: County,
  board: Board,
  id: TruckId,
  means: Means,
) -> (List<Lane>, Lane)? {
  best = try @uncleared.first_where(lane => @can_do(board, means, county.lanes[lane]))
  priority = county.lanes[best].priority
  @nearest_lane(
    county,
    board,
    id,
    lane => lane.priority == priority and @can_do(board, means, lane),
  )
}

fn Planner.can_do(self, board: Board, means: Means, lane: Lane) -> Bool {
  means.suffice_for(lane) and @roads.is_within(lane, means.district) and @needs_truck(board, lane)
}

// The truck that has the least to drive before it's at the lane, and its way there.
fn Planner.best_partner(
  self,
  board: Board,
  partners: [TruckId],
  lane: Lane,
) -> (TruckId, List<Lane>)? {
  claim if result is some((id, _)) {
    partners.has(id) and board.trucks[id].spare_salt() >= lane.salt
  }

  able = partners.filter(id => board.trucks[id].spare_salt() >= lane.salt)
  if able.is_empty() { return none }
  starts = able.map(id => {
    (board.trucks[id].destination(), board.trucks[id].steps.sum(step => step.length()))
  })

  // Whatever its salt, a partner drives down no street with no way back that still needs a truck.
  (index, way) =
    try @roads.best_start(starts, lane.from, way => @may_drive(board, way, Int.max_value()))
  (able[index], way)
}

// Returns the way to the nearest lane that's wanted, and that lane.
fn Planner.nearest_lane(
  self,
  county: County,
  board: Board,
  id: TruckId,
  is_wanted: fn(Lane) -> Bool,
) -> (List<Lane>, Lane)? {
  approach = try @route_for(board, id, junction => @roads.exits(junction).any(is_wanted))
  choices = @roads.exits(approach.last()?.to else board.trucks[id].at).filter(is_wanted)
  (approach, try choices.min_by(lane => @is_way_back(county, board, lane, [])))
}

// A free truck's way to the nearest goal.
fn Planner.route_for(
  self,
  board: Board,
  id: TruckId,
  is_goal: fn(JunctionId) -> Bool,
) -> List<Lane>? {
  max_salt = @max_salt(board, id)
  @roads.route(board.trucks[id].at, lane => @may_drive(board, lane, max_salt), is_goal)
}

// Follows lanes like the first for as long as they connect, and the salt lasts.
fn Planner.stretch_from(self, county: County, board: Board, first: Lane, salt: Int) -> List<Lane> {
  claim every lane in result { lane == first or not @held.has(lane.id) }
  claim if first.salt <= salt { result.sum(lane => lane.salt) <= salt }

  var stretch: List<Lane> = [first], at = first.to
  var salt_left = salt - first.salt, metres_left = @stretch - first.length
  loop {
    invariant salt_left == salt - stretch.sum(lane => lane.salt)

    choices = @roads.exits(at).filter(lane => {
      (lane.priority, lane.is_wide) == (first.priority, first.is_wide)
        and lane.salt <= salt_left
        and lane.length <= metres_left
        and @roads.is_within(lane, @roads.district(at))
        and @needs_truck(board, lane)
        and not stretch.has(lane)
    })

    next = choices.min_by(lane => @is_way_back(county, board, lane, stretch)) else return stretch
    stretch.push(next)
    at = next.to
    salt_left -= next.salt
    metres_left -= next.length
  }
}

// Whether the road's other direction is taken care of. Such a lane is best left until last, so that
// a truck plows its way out of a side street and doesn't drive back idle.
fn Planner.is_way_back(self, county: County, board: Board, lane: Lane, stretch: [Lane]) -> Bool {
  opposite = county.lane_toward(lane.road, lane.from) else return false
  stretch.has(opposite) or not @needs_truck(board, opposite)
}

fn Planner.refill_job(self, county: County, board: Board, id: TruckId) -> List<Assignment>? {
  way = try @way_to_depot(county, board, id)
  depot = way.last()?.to else board.trucks[id].at
  [Assignment { truck: id, steps: driving(way) + [:refill(depot)] }]
}

// A depot in another district is used only if this one has none that's worth trying, and a dry one
// only if all that the truck may use are dry.
fn Planner.way_to_depot(self, county: County, board: Board, id: TruckId) -> List<Lane>? {
  home = @roads.district(board.trucks[id].at)
  stays_home = @can_refill_at_home(board, id)
  for is_dry in [false, true] {
    way = @route_for(board, id, junction => {
      county.junctions[junction].is_depot
        and board.dry.has(junction) == is_dry
        and is_worth_trying(board, id, junction)
        and (@roads.district(junction) == home or not stays_home)
    })

    if way is not none { return way }
  }

  none
}

fn driving(way: [Lane]) -> List<Step> {
  claim result.sum(step => step.salt()) == 0

  way.map(lane => Step.drive(lane))
}

fn plowing(stretch: [Lane]) -> List<Step> {
  claim result.sum(step => step.salt()) == stretch.sum(lane => lane.salt)

  stretch.map(lane => Step.plow(lane))
}

fn beside(partner: TruckId, stretch: [Lane]) -> List<Step> {
  claim result.sum(step => step.salt()) == stretch.sum(lane => lane.salt)

  stretch.map(lane => Step.plow_with(lane, partner))
}
