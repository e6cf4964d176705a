// Trips that a truck can't come back from, such as down a one-way street that leaves the county.
part of planner

// How far the rules on streets with no way back give way.
type Leeway =
  | strict            // No truck leaves a district that has work, even in passing.
  | may_leave         // A truck may leave work behind where a free truck stands.
  | may_pass_through  // It may leave work behind anywhere.

fn Planner.can_reach_work(self, county: County, board: Board, from: JunctionId) -> Bool {
  is_reached = @roads.reached_from([from], _ => true)
  @uncleared.any(id => is_reached[county.lanes[id].from] and @needs_truck(board, county.lanes[id]))
}

// Whether the lane, if it's uncleared, is work for the district where it starts. A held lane counts
// because it may be taken back, and a blocked one because it may open.
fn is_local_work(roads: Roads, board: Board, lane: Lane) -> Bool {
  roads.district(lane.from) == roads.district(lane.to) or board.blocked.has(lane.road)
}

fn Planner.has_work_in(self, county: County, board: Board, district: District) -> Bool {
  @uncleared.any(id => {
    lane = county.lanes[id]
    @roads.district(lane.from) == district and is_local_work(@roads, board, lane)
  })
}

// The streets that would take a truck away from work, even one that's only passing through. Work
// that's cut off by a blocked road counts too, since the road may open.
fn Planner.find_ways_out_of_work(self, county: County, board: Board) -> Set<RoadId> {
  if @leeway is :may_pass_through { return Set() }
  ways_out = @ways_out_by(county, board, @roads) + @ways_out_by(county, board, @all_roads)
  Set.of(ways_out.map(lane => lane.road))
}

// The ways out of those districts of `roads` that have work. With leeway, that leaves out the
// districts whose own trucks can't do it.
fn Planner.ways_out_by(self, county: County, board: Board, roads: Roads) -> List<Lane> {
  if roads.ways_out.is_empty() { return [] }
  var with_work = Set<District>()
  for id in @uncleared {
    lane = county.lanes[id]
    if is_local_work(roads, board, lane) { with_work.add(roads.district(lane.from)) }
  }

  if @leeway is :may_leave {
    for truck in board.trucks.items {
      if truck.is_free() { with_work.swap_remove(roads.district(truck.at)) }
    }
  }

  roads.ways_out.filter(lane => with_work.has(roads.district(lane.from)))
}

fn Planner.may_enter(self, lane: Lane) -> Bool { not @ways_out_of_work.has(lane.road) }

// A truck that could plow a street with no way back doesn't drive down it, as no other may come.
// Any leeway lifts that rule.
fn Planner.may_drive(self, board: Board, lane: Lane, max_salt: Int) -> Bool {
  if @roads.is_within(lane, @roads.district(lane.from)) { return true }
  if not @may_enter(lane) { return false }
  @leeway is not :strict or lane.salt > max_salt or not @needs_truck(board, lane)
}

fn Planner.first_trip(self, county: County, board: Board, leavers: [TruckId]) -> List<Assignment>? {
  claim if result is some(job) { @is_new_work(job) and is_affordable(job, board) }

  var prospects = Map<District, Prospect>()
  for id in leavers {
    if not board.trucks[id].is_free() { continue }
    at = board.trucks[id].at
    prospect =
      prospects.get_or_insert_by(@roads.district(at), () => @prospect_elsewhere(county, board, at))
    if not prospect.may_suit(board, id) { continue }
    if @job_elsewhere(county, board, id, leavers) is some(job) { return job }
  }

  none
}

// The nearest lane goes first here, whatever its priority, since the truck won't pass this way
// again.
fn Planner.job_elsewhere(
  self,
  county: County,
  board: Board,
  id: TruckId,
  leavers: [TruckId],
) -> List<Assignment>? {
  claim if result is some(job) { @is_new_work(job) and is_affordable(job, board) }
  proved require board.trucks[id].is_free()

  truck = board.trucks[id]
  can_refill_anywhere = @way_to_depot(county, board, id) is not none
  salt_for_trip = if can_refill_anywhere { truck.capacity } else { truck.salt }

  // There may be no depot where it's going.
  is_low = @is_low(board, id)

  (approach, first) = try @nearest_lane(county, board, id, lane => {
    if lane.salt > salt_for_trip or not @needs_truck(board, lane) or not @may_enter(lane) {
      return false
    }

    // A truck that needs salt fetches it now, and looks for a partner afterward.
    if not lane.is_wide or lane.salt > truck.salt or is_low { return true }
    @best_partner(board, @partners_at(county, board, lane, id, leavers), lane) is not none
  })

  if first.salt > truck.salt or is_low { return @refill_job(county, board, id) }
  @plowing_job(county, board, id, approach, first, @partners_at(county, board, first, id, leavers))
}

// The trucks that could join `lead` on the lane without deserting their own district.
fn Planner.partners_at(
  self,
  county: County,
  board: Board,
  lane: Lane,
  lead: TruckId,
  leavers: [TruckId],
) -> List<TruckId> {
  var partners = List<TruckId>()
  for id: TruckId, _ in county.fleet {
    truck = board.trucks[id]
    stays_home = @roads.is_within(lane, @roads.district(truck.destination()))
    may_leave = truck.is_free() and leavers.has(id) and not @is_low(board, id)
    if id != lead and truck.is_bookable() and (stays_home or may_leave) { partners.push(id) }
  }

  partners
}
