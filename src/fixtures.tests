// What the tests of several modules share.
import ./county { County, JunctionId, Lane, TruckId }
import ./map_file

pub const ada = TruckId(0)
pub const bo = TruckId(1)
pub const cy = TruckId(2)

// A county with these roads, a depot at Yard and three trucks. A lane takes 1 kg for each 10 m.
pub fn county_of(roads: Str) -> County {
  map_file.parse("salt 100\n{roads}\ndepot Yard\ntruck Ada 500\ntruck Bo 500\ntruck Cy 500")
}

pub fn place(county: County, name: Str) -> JunctionId {
  county.junction_ids.get(name) else panic("the map has no {name}")
}

pub fn lane_named(county: County, name: Str) -> Lane {
  county.lanes.first_where(lane => county.lane_name(lane) == name) else panic("no lane {name}")
}

pub fn minute(count: Int) -> Moment { Moment.epoch() + 1m * count }
