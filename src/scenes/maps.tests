// The maps that the scenes use. Some are followed by lines that are often said on them.

pub const valley: Str = embed "../../examples/valley.map"

const fleet = "depot Yard\ntruck Ada 500\ntruck Bo 500\n"
pub const elm = "salt 100\nroad Elm Yard Mill 500 1\n" + fleet
pub const high = "salt 100\nroad High Yard Mill 500 1 wide\n" + fleet
pub const heavy = "salt 100\nroad Long Yard Mill 5010 1\n" + fleet

pub const ada_sets_out = "Ada job from Yard: plow Elm to Mill, plow Elm to Yard"
pub const ada_does_half = "Ada ready Yard 500\nAda cleared Elm to Mill 450"

pub const ada_does_it_all =
  "Ada ready Yard 500\nAda cleared Elm to Mill 450\nAda cleared Elm to Yard 400\n"

pub const two_depots = """
  salt 100
  road Main Yard Mill 1000 1
  road Elm Mill Barn 1000 1
  depot Barn
  depot Yard
  truck Ada 600
  truck Bo 600
  truck Cy 600
  """

pub const ring = """
  salt 100
  road Main Yard Mill 1000 1 one-way
  road Back Mill Yard 1000 1 one-way
  depot Yard
  truck Ada 600
  truck Bo 600
  """

pub const ada_ready = "Ada ready Yard 600"
pub const ada_takes_ring = "Ada job from Yard: plow Main to Mill, plow Back to Yard"

pub const farm_county = """
  salt 100
  road High Yard Mill 1000 1 wide one-way
  road Elm Mill Barn 1000 2
  road Back Mill Yard 1200 2 one-way
  road Spur Barn Farm 500 3
  depot Yard
  depot Barn
  truck Ada 600
  truck Bo 600
  truck Cy 600
  """

pub const spur_county = """
  salt 100
  road Main Yard Mill 1000 1
  road Elm Mill Barn 1000 2
  road Cut Yard Barn 2500 3
  road Spur Barn Farm 500 3
  road Pass Mill Top 600 3 wide
  depot Yard
  truck Ada 900
  truck Bo 900
  """

pub const barn_county = """
  salt 100
  road Main Yard Mill 1000 1
  road Elm Mill Barn 1000 2
  road Spur Barn Farm 500 3
  depot Yard
  truck Ada 900
  truck Bo 900
  """

pub const ada_takes_main = "Ada job from Yard: plow Main to Mill, plow Main to Yard"

pub const ramp_county = """
  salt 100
  road Main Yard Mill 1000 1
  road Ramp Mill Flats 700 3 one-way
  road Side Flats Pond 300 3
  depot Yard
  truck Ada 900
  truck Bo 900
  """

pub const loop_county = """
  salt 100
  road High Yard Mill 1000 1 wide one-way
  road Back Mill Yard 1200 2 one-way
  road Spur Mill Farm 500 3
  depot Yard
  truck Ada 900
  truck Bo 900
  """

// A road may lead back to its own junction, if it's one-way.
pub const turning_circle = """
  salt 80
  road High Yard Mill 1800 1 wide
  road Elm Mill Yard 400 2 one-way
  road Loop Mill Mill 300 3 wide one-way
  depot Yard
  depot Mill
  truck Ada 600
  """

pub const moor_county = """
  salt 100
  road High Yard Mill 1000 1 wide one-way
  road Back Mill Yard 1200 2 one-way
  road Spur Mill Farm 500 3
  road Long Yard Moor 9500 3
  depot Yard
  truck Ada 900
  truck Bo 900
  truck Cy 900
  """

pub const two_streets = """
  salt 100
  road Main Yard Mill 1000 1
  road Elm Mill Barn 1000 2
  depot Yard
  truck Ada 900
  """

pub const wide_street = """
  salt 100
  road High Yard Mill 1000 1 wide
  road Elm Mill Barn 1000 2
  depot Yard
  truck Ada 900
  truck Bo 900
  """

pub const long_street = """
  salt 100
  road Main Yard Mill 3000 1
  depot Yard
  truck Ada 299
  truck Bo 100
  truck Cy 300
  truck Di 900
  """

pub const long_ramp = """
  salt 100
  road Main Yard Mill 500 1
  road Ramp Mill Flats 4000 2 one-way
  road Side Flats Pond 3000 3
  depot Yard
  truck Ada 299
  truck Bo 300
  truck Cy 400
  """
