// A shortcut for large fleets, which changes no order. One look at the lanes serves a whole
// district, and spares a search for each truck there that couldn't salt any of them.
part of planner

// The best that the trucks of one district could find.
data Prospect {
  least_salt: Int?,  // what the lightest lane takes, or none if no lane needs a truck
  depots: List<JunctionId>,
}

fn Prospect.has_lanes(self) -> Bool { @least_salt is not none }

// If this is false, a search would find no job for the truck.
fn Prospect.may_suit(self, board: Board, id: TruckId) -> Bool {
  needed = @least_salt else return false
  truck = board.trucks[id]
  may_refill = @depots.any(depot => is_worth_trying(board, id, depot))
  needed <= if may_refill { truck.capacity } else { truck.salt }
}

// It covers all that `next_job` could find.
fn Planner.prospect_at_home(self, county: County, board: Board, district: District) -> Prospect {
  Prospect {
    least_salt: @least_salt(county, board, lane => @roads.is_within(lane, district)),
    depots: @roads.depots_in(district),
  }
}

// It covers all that `job_elsewhere` could find.
fn Planner.prospect_elsewhere(self, county: County, board: Board, from: JunctionId) -> Prospect {
  is_reached = @roads.reached_from([from], lane => @may_enter(lane))
  Prospect {
    least_salt: @least_salt(county, board, lane => is_reached[lane.from] and @may_enter(lane)),
    depots: @roads.all_depots().filter(depot => is_reached[depot]),
  }
}

// The least that a wanted lane takes, of those that need a truck.
fn Planner.least_salt(self, county: County, board: Board, is_wanted: fn(Lane) -> Bool) -> Int? {
  @uncleared
    .filter_map(id => {
      lane = county.lanes[id]
      if is_wanted(lane) and @needs_truck(board, lane) { Int(lane.salt) } else { none }
    })
    .min()
}
