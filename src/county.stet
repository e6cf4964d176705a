// The county's roads, depots and fleet, which don't change during a pass.

pub type JunctionId = index of County.junctions
pub type RoadId = index of County.roads
pub type LaneId = index of County.lanes
pub type TruckId = index of County.fleet

// The route search takes a length of 32 bits.
pub type Metres = Int where 1 <= it <= 4_294_967_295
pub type Kilograms = Size

// Priority 1 is plowed first.
pub type Priority = Int where it >= 1

pub data Junction { name: Text, is_depot: Bool = false }
pub data Road { name: Text, lanes: List<LaneId> }
pub data Vehicle { name: Text, capacity: Kilograms }

// One direction of a road. A wide one takes two trucks side by side, and each spreads `salt`.
pub data Lane {
  id: LaneId,
  road: RoadId,
  from: JunctionId,
  to: JunctionId,
  length: Metres,
  salt: Kilograms,
  priority: Priority,
  is_wide: Bool,
}

pub data County {
  junctions: List<Junction> = [],
  roads: List<Road> = [],
  lanes: List<Lane> = [],
  fleet: List<Vehicle> = [],
  junction_ids: Map<Text, JunctionId> = Map(),
  road_ids: Map<Text, RoadId> = Map(),
  truck_ids: Map<Text, TruckId> = Map(),
}

// Returns none if the road doesn't lead to that junction, as when it's one-way.
pub fn County.lane_toward(self, road: RoadId, to: JunctionId) -> Lane? {
  @lanes[try @roads[road].lanes.first_where(id => @lanes[id].to == to)]
}

// A lane is known by its road and the junction that it leads to, as in "Bridge to Mill".
pub fn County.lane_name(self, lane: Lane) -> Text {
  "{@roads[lane.road].name} to {@junctions[lane.to].name}"
}
