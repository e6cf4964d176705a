// The steps of an assignment.
import ./county { JunctionId, Kilograms, Lane, TruckId }

pub type Step =
  | drive(Lane)
  | plow(Lane)
  // Wait at the start of the lane for the partner, and plow it when told to go.
  | plow_with(Lane, partner: TruckId)
  | refill(JunctionId)

pub fn Step.start(self) -> JunctionId {
  match self {
    :drive(lane) | :plow(lane) | :plow_with(lane, _) => lane.from
    :refill(depot) => depot
  }
}

pub fn Step.end(self) -> JunctionId {
  match self {
    :drive(lane) | :plow(lane) | :plow_with(lane, _) => lane.to
    :refill(depot) => depot
  }
}

pub fn Step.lane(self) -> Lane? {
  match self {
    :drive(lane) | :plow(lane) | :plow_with(lane, _) => lane
    :refill(_) => none
  }
}

pub fn Step.plowed_lane(self) -> Lane? {
  if self is :drive(_) { none } else { @lane() }
}

pub fn Step.partner(self) -> TruckId? {
  if self is :plow_with(_, partner) { partner } else { none }
}

pub fn Step.salt(self) -> Kilograms {
  claim if self is :plow(lane) | :plow_with(lane, _) { result == lane.salt }

  if @plowed_lane() is some(lane) { lane.salt } else { 0 }
}

pub fn Step.length(self) -> Size {
  if @lane() is some(lane) { lane.length } else { 0 }
}

pub spec fn plow_same_lane(one: Step, other: Step) -> Bool {
  one is :plow(mine) | :plow_with(mine, _)
    and other is :plow(theirs) | :plow_with(theirs, _)
    and mine.id == theirs.id
}

pub spec fn is_beside(step: Step, truck: Int) -> Bool {
  step is :plow_with(_, partner) and Int(partner) == truck
}

// The steps drive to the lane, and end by plowing it.
pub spec fn plows_only(steps: [Step], lane: Lane) -> Bool {
  steps.last() == :plow(lane) and every i in 0..steps.size - 1 { steps[i] is :drive(_) }
}

// A refill earns no credit here, since nobody knows how much the depot will have.
pub fn salt_needed(steps: [Step]) -> Int { steps.sum(step => step.salt()) }

pub fn is_connected(from: JunctionId, steps: [Step]) -> Bool {
  every i in 0..steps.size {
    steps[i].start() == if i == 0 { from } else { steps[i - 1].end() }
  }
}

pub fn never_plows_wide_alone(steps: [Step]) -> Bool {
  steps.all(step => not (step is :plow(lane) and lane.is_wide))
}
