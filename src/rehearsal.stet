// Runs a pass against made-up drivers, in made-up time.
import random
import ./board { Message, Order }
import ./county { County, JunctionId, TruckId }
import ./driver { Driver, Trouble, World }
import ./pass { Pass, Settings }

// An order takes one tick to reach its truck, so orders and reports can cross.
const tick = 5s

// With less patience than this, every job would be taken back before its driver could answer.
pub const least_patience = 1m

pub type Call = heard(Message) | ordered(Order)

// The trucks start full, and are spread over the depots. Returns the pass and when it ended.
pub fn run<E>(
  county: County,
  settings: Settings,
  seed: Int,
  trouble: Trouble,
  start: Moment,
  listen_in: fn(Moment, Call) fails E,
) -> (Pass, Moment) {
  require min(settings.patience.silence, settings.patience.wait) >= least_patience

  call_interval = min(2m, settings.patience.silence / 3)
  var world = World { rng: random.new(seed), trouble, call_interval }
  var pass = Pass.new(county, settings, start), drivers = drivers_for(county), now = start
  loop {
    var messages = reopen_roads(edit world, now), orders = List<Order>()
    for edit driver in drivers.items { messages += driver.act(edit world, now) }

    for message in messages {
      listen_in(now, :heard(message))
      answers = pass.hear(county, message, now)
      for order in answers { listen_in(now, :ordered(order)) }
      if pass.ending is not none { return (pass, now) }
      orders += answers
    }

    if now >= pass.next_deadline() {
      for order in pass.wake(county, now) {
        listen_in(now, :ordered(order))
        orders.push(order)
      }
    }

    if pass.ending is not none { return (pass, now) }
    now += tick
    for order in orders {
      for id in addressees(order) { drivers[id].hear(order, now) }
    }
  }
}

fn drivers_for(county: County) -> SideTable<TruckId, Driver> {
  var depots = List<JunctionId>(), drivers = SideTable<TruckId, Driver>.new()
  for id: JunctionId, junction in county.junctions {
    if junction.is_depot { depots.push(id) }
  }

  for id: TruckId, vehicle in county.fleet {
    drivers.push(Driver.new(id, vehicle.capacity, depots[Int(id) % depots.size]))
  }

  drivers
}

fn reopen_roads(edit world: World, now: Moment) -> List<Message> {
  var messages = List<Message>()
  for road, until in world.blocked_until {
    if until <= now { messages.push(:open(road, none)) }
  }

  world.blocked_until.retain((_, until) => until > now)
  messages
}

fn addressees(order: Order) -> List<TruckId> {
  match order {
    :job(id, _) | :then(id, _) | :stop(id, _) => [id]
    :go(_, one, other) => [one, other]
  }
}
