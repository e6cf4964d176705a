// A made-up driver for rehearsals, who obeys orders as README.md asks, and sometimes has trouble.
import random { Rng }
import ./board { Message, Order }
import ./county { JunctionId, Kilograms, Lane, RoadId, TruckId }
import ./route { Step }
import ./truck { Report }

const driving_time_per_metre = 80ms   // 45 km/h
const plowing_time_per_metre = 144ms  // 25 km/h
const refill_time = 8m

// The chance that something goes wrong at each step, in percent.
pub type Trouble = Int where 0 <= it <= 25

// What all the drivers share.
pub data World {
  rng: Rng,
  trouble: Trouble,
  call_interval: Duration,
  blocked_until: Map<RoadId, Moment> = Map(),
}

type Mishap = breakdown | dead_radio | spilled_salt | fallen_tree
type Activity = standing | waiting | doing(Step, until: Moment) | broken(until: Moment)

pub type Driver {
  id: TruckId,
  capacity: Kilograms,
  at: JunctionId,
  salt: Int,
  steps: List<Step> = [],  // those that it hasn't begun
  activity: Activity = :standing,
  owes_copy: Bool = false,
  owes_ready: Bool = false,
  next_call: Moment = Moment.epoch(),
  radio_dead_until: Moment = Moment.epoch(),
}

pub fn Driver.new(id: TruckId, capacity: Kilograms, at: JunctionId) -> Driver {
  Driver { id, capacity, at, salt: capacity }
}

pub fn Driver.hear(edit self, order: Order, now: Moment) {
  if now < @radio_dead_until or @activity is :broken(_) { return }
  match order {
    :job(_, steps) => if @activity is :standing and @steps.is_empty() { @follow_with(steps) }
    :then(_, steps) => @follow_with(steps)
    :stop(_, reason) => {
      @drop_job()
      if reason is :radio_check { @owes_copy = true }
    }
    :go(lane, _, _) => if @activity is :waiting and @steps[0].lane() == lane { @begin_step(now) }
  }
}

fn Driver.follow_with(edit self, steps: [Step]) {
  next_stop = if @activity is :doing(step, _) { step.end() } else { @at }
  if steps[0].start() == (@steps.last()?.end() else next_stop) { @steps.extend(steps) }
}

fn Driver.drop_job(edit self) {
  @steps.clear()
  if @activity is :waiting { @activity = :standing }
  @owes_ready = true
}

// Returns what the dispatcher gets to hear.
pub fn Driver.act(edit self, edit world: World, now: Moment) -> List<Message> {
  var said = List<Message>()
  if @activity is :broken(until) {
    if now < until { return said }
    @activity = :standing
  }

  if replace(edit @owes_copy, false) { said.push(:report(@id, :copied)) }
  if @activity is :doing(step, until) and now >= until { said.push(:report(@id, @finish(step))) }
  if @activity is :standing and not @steps.is_empty() { said += @set_out(edit world, now) }
  is_due = now >= @next_call or @owes_ready and @activity is :standing
  if is_due and @call() is some(report) {
    if report is :ready(_, _) { @owes_ready = false }
    said.push(:report(@id, report))
    @next_call = now + world.call_interval
  }

  if now < @radio_dead_until { [] } else { said }
}

fn Driver.call(self) -> Report? {
  match @activity {
    :standing => :ready(@at, @salt)
    :waiting => :arrived(@at)
    :doing(_, _) => :ping
    :broken(_) => none
  }
}

fn Driver.set_out(edit self, edit world: World, now: Moment) -> List<Message> {
  step = @steps[0]
  if world.rng.below(100) < world.trouble {
    lasts_until = now + 1m * world.rng.between(5, 25)
    match world.rng.choice(Mishap.all) else panic("there are mishaps") {
      :breakdown => {
        @drop_job()
        @activity = :broken(lasts_until)
        return [:report(@id, :down)]
      }
      :dead_radio => @radio_dead_until = lasts_until
      :spilled_salt => @salt -= world.rng.below(@salt - min(step.salt(), @salt) + 1)
      :fallen_tree => if step.lane() is some(lane) { world.blocked_until[lane.road] = lasts_until }
    }
  }

  if step.lane() is some(lane) and world.blocked_until.has(lane.road) {
    @drop_job()
    return [:blocked(lane.road, @id)]
  }

  if step.salt() > @salt {
    @drop_job()
  } else if step is :plow_with(_, _) {
    @activity = :waiting
    @next_call = now
  } else {
    @begin_step(now)
  }

  []
}

fn Driver.begin_step(edit self, now: Moment) {
  step = @steps.remove(0)
  time = match step {
    :drive(lane) => driving_time_per_metre * lane.length
    :plow(lane) | :plow_with(lane, _) => plowing_time_per_metre * lane.length
    :refill(_) => refill_time
  }

  @activity = :doing(step, now + time)
}

fn Driver.finish(edit self, step: Step) -> Report {
  @activity = :standing
  @at = step.end()
  @salt = if step is :refill(_) { @capacity } else { @salt - step.salt() }
  match step {
    :drive(lane) => :drove(lane)
    :plow(lane) | :plow_with(lane, _) => :cleared(lane, @salt)
    :refill(_) => :refilled(@salt)
  }
}
