// Routes over the roads that are open.
import graph
import ./county { County, JunctionId, Lane, RoadId }

// A district is a set of junctions that can all be reached from each other. A truck that leaves
// its district can't come back.
pub type District = distinct u32

pub type Roads {
  pub readonly blocked: Set<RoadId>,
  pub readonly ways_out: List<Lane>,  // the lanes that lead from one district to another
  lanes: List<Lane>,                  // in the order of the network's edges
  network: graph.Network,
  reversed: graph.Network,
  districts: List<u32>,
  depots: Map<District, List<JunctionId>>,
}

pub fn Roads.new(county: County, blocked: Set<RoadId>) -> Roads {
  lanes = county.lanes.filter(lane => not blocked.has(lane.road))
  edges = lanes.map(lane => (Int(lane.from), Int(lane.to)))
  network = graph.Network.from_edges(county.junctions.size, edges)
    else panic("a lane joins two of the map's junctions")
  districts = network.graph.strongly_connected_components().labels

  var depots = Map<District, List<JunctionId>>()
  for id: JunctionId, junction in county.junctions {
    if junction.is_depot {
      depots.get_or_insert(District(districts[Int(id)]), []).push(id)
    }
  }

  Roads {
    blocked,
    ways_out: lanes.filter(lane => districts[Int(lane.from)] != districts[Int(lane.to)]),
    lanes,
    reversed: network.reversed(),
    network,
    districts,
    depots,
  }
}

pub fn Roads.district(self, junction: JunctionId) -> District {
  District(@districts[Int(junction)])
}

pub fn Roads.is_within(self, lane: Lane, district: District) -> Bool {
  @district(lane.from) == district and @district(lane.to) == district
}

pub fn Roads.depots_in(self, district: District) -> [JunctionId] {
  if @depots.get(district) is some(depots) { depots[..] } else { [] }
}

pub fn Roads.all_depots(self) -> List<JunctionId> { @depots.values().flat_map(depots => depots) }

pub fn Roads.exits(self, junction: JunctionId) -> List<Lane> {
  @network.out_edges(Int(junction)).map(edge => @lanes[edge])
}

pub fn Roads.reached_from(
  self,
  starts: [JunctionId],
  may_drive: fn(Lane) -> Bool,
) -> SideTable<JunctionId, Bool> {
  var is_reached = List.filled(@network.graph.node_count, false)
  var pending = starts.map(junction => Int(junction))
  for node in pending { is_reached[node] = true }
  while pending.pop() is some(node) {
    edges = @network.out_edges(node)  // in the order of its successors
    for index, next in @network.successors(node) {
      if is_reached[next] or not may_drive(@lanes[edges[index]]) { continue }
      is_reached[next] = true
      pending.push(next)
    }
  }

  SideTable { items: is_reached }
}

// The shortest route to the nearest goal. It's empty if `from` is a goal.
pub fn Roads.route(
  self,
  from: JunctionId,
  may_drive: fn(Lane) -> Bool,
  is_goal: fn(JunctionId) -> Bool,
) -> List<Lane>? {
  var search = graph.Search.new(@network.graph.node_count)
  search.start([graph.Step { to: Int(from), cost: 0 }])
  while search.next() is some((node, _)) {
    if is_goal(JunctionId(node)) {
      path = search.paths.path(node) else panic("the search has reached this junction")
      return path.edges.map(edge => @lanes[edge])
    }

    for edge in @network.out_edges(node) {
      lane = @lanes[edge]
      if may_drive(lane) {
        _ = search.relax(graph.Step { to: Int(lane.to), cost: u32(lane.length), edge })
      }
    }
  }

  none
}

// The shortest route to `to` from any of the starts, each of which is a junction and a distance
// that counts against it. Returns the position of the best start too.
pub fn Roads.best_start(
  self,
  starts: [(JunctionId, Int)],
  to: JunctionId,
  may_drive: fn(Lane) -> Bool,
) -> (Size, List<Lane>)? {
  var search = graph.Search.new(@reversed.graph.node_count)
  search.start([graph.Step { to: Int(to), cost: 0 }])
  while search.next() is some((node, _)) {
    for edge in @reversed.out_edges(node) {
      lane = @lanes[edge]
      if may_drive(lane) {
        _ = search.relax(graph.Step { to: Int(lane.from), cost: u32(lane.length), edge })
      }
    }
  }

  paths = search.paths
  var best: (Int, Size)? = none
  for index, (junction, handicap) in starts {
    total = handicap + (paths.cost(Int(junction)) else continue)
    if best is not some((least, _)) or total < least { best = (total, index) }
  }

  (_, index) = try best
  path = paths.path(Int(starts[index].0)) else panic("the search has reached this junction")
  (index, path.edges.reversed().map(edge => @lanes[edge]))
}
