// The terms that claims about the board use. They're written apart from the code that they judge.
part of board

// The truck's job can't go on, for this reason.
spec fn Board.is_cause(self, reason: Reason, id: TruckId, truck: Truck, now: Moment) -> Bool {
  match reason {
    :partner_late => truck.status is :waiting(since)
      and now >= since + @patience.wait * (1 + truck.missed_meetings)
    :silent => truck.steps.size > 0 and now >= truck.quiet_since + @patience.silence
    :road_blocked => any step in truck.steps { @is_blocked(step) }
    :already_cleared => any step in truck.steps { @is_needless(step) }
    :partner_lost => truck.steps.last() is some(:plow_with(lane, partner))
      and @trucks.get(partner) is some(other)
      and every step in other.steps {
        not (step is :plow_with(same, _) and same == lane and is_beside(step, Int(id)))
      }
    :not_checked_in | :down | :low_salt | :off_route | :radio_check => false
  }
}

// The truck has been stopped for good cause since `before`, and the orders tell it so.
spec fn Board.has_stopped(self, id: TruckId, before: Board, orders: [Order], now: Moment) -> Bool {
  @trucks[id].status is :out(reason)
    and @is_cause(reason, id, before.trucks[id], now)
    and orders.has(:stop(id, reason))
}

// Both limits are more than nothing, as the command line makes sure, and time hasn't run out.
pub spec fn Patience.leaves_time(self, now: Moment) -> Bool { now < now + min(@silence, @wait) }

// No truck has waited or been silent past its limit, or is bound for a blocked road or a lane
// that's cleared.
pub spec fn Board.is_up_to_date(self, now: Moment) -> Bool {
  every truck in @trucks.items {
    (if truck.status is :waiting(since) {
      now < since + @patience.wait * (1 + truck.missed_meetings)
    })
      and (if truck.steps.size > 0 { now < truck.quiet_since + @patience.silence })
      and every step in truck.steps { not @is_blocked(step) and not @is_needless(step) }
  }
}

spec fn Board.is_blocked(self, step: Step) -> Bool {
  step is :drive(lane) | :plow(lane) | :plow_with(lane, _) and @blocked.has(lane.road)
}

spec fn Board.is_needless(self, step: Step) -> Bool {
  step is :plow(lane) | :plow_with(lane, _) and @ledger.lanes.get(lane.id) is some(:cleared(_))
}

pub spec fn Board.has_noted_roads(self, message: Message, before: Board) -> Bool {
  every road: RoadId {
    @blocked.has(road) == match message {
      :blocked(named, _) if named == road => true
      :open(named, _) if named == road => false
      else => before.blocked.has(road)
    }
  }
}

spec fn Board.has_noted_depots(self, message: Message, before: Board) -> Bool {
  every depot: JunctionId {
    @dry.has(depot)
      == if message is :report(id, :refilled(salt))
          and before.trucks.get(id) is some(truck)
          and truck.last_report != :refilled(salt)
          and truck.steps.first_where(step => step is not :drive(_)) == :refill(depot) {
            salt + salt < truck.capacity
          } else {
            before.dry.has(depot)
          }
  }
}

// Each lane that a truck held is still its own, unless it has reported that lane or is told to
// stop.
pub spec fn Board.accounts_for_work(
  self,
  before: Board,
  message: Message?,
  orders: [Order],
) -> Bool {
  @trucks.items.size == before.trucks.items.size and every i in 0..@trucks.items.size {
    every step in before.trucks.items[i].steps {
      if step is :plow(lane) | :plow_with(lane, _) {
        @trucks.items[i].steps.has(step)
          or message is some(:report(by, :cleared(done, _))) and Int(by) == i and done.id == lane.id
          or any order in orders { order is :stop(id, _) and Int(id) == i }
      }
    }
  }
}

pub spec fn Board.has_salt_for(self, id: TruckId, steps: [Step]) -> Bool {
  if @trucks.get(id) is some(truck) {
    truck.steps.sum(step => step.salt()) + steps.sum(step => step.salt()) <= truck.salt
  }
}

// The office may send the truck to the lane, if an open way leads there.
pub spec fn Board.may_send(self, id: TruckId, lane: Lane) -> Bool {
  @trucks.get(id) is some(truck)
    and truck.status is not :out(_)
    and (every step in truck.steps { step is :drive(_) | :plow(_) })
    and @has_salt_for(id, [:plow(lane)])
    and not lane.is_wide
    and not @is_needless(:plow(lane))
    and not @is_blocked(:plow(lane))
    and every holder in @trucks.items {
      every step in holder.steps { not plow_same_lane(step, :plow(lane)) }
    }
}

// No truck that's told to stop is left holding work.
spec fn Board.has_released_stopped(self, orders: [Order]) -> Bool {
  every order in orders {
    if order is :stop(id, _) { @trucks.get(id) is some(truck) and truck.steps.is_empty() }
  }
}

spec fn is_from(message: Message, id: Int) -> Bool {
  message is :report(sender, _) | :blocked(_, some(sender)) | :open(_, some(sender))
    and Int(sender) == id
}

spec fn reading_in(message: Message) -> Kilograms? {
  if message is :report(_, :ready(_, salt) | :cleared(_, salt) | :refilled(salt)) {
    salt
  } else {
    none
  }
}

// Nothing has happened since `before` but that trucks were given steps after those that they had,
// none of them blocked or needless, and the orders are all assignments.
pub spec fn Board.has_only_assigned(self, before: Board, orders: [Order], now: Moment) -> Bool {
  identical(@ledger, before.ledger)
    and identical(@blocked, before.blocked)
    and identical(@dry, before.dry)
    and @patience == before.patience
    and @trucks.items.size == before.trucks.items.size
    and (every order in orders { @is_assignment(order) })
    and every i in 0..@trucks.items.size {
      (truck, was) = (@trucks.items[i], before.trucks.items[i])
      (truck.status, truck.salt, truck.missed_meetings)
          == (was.status, was.salt, was.missed_meetings)
        and (truck.quiet_since
          == if was.steps.is_empty() and truck.steps.size > 0 { now } else { was.quiet_since })
        and truck.steps.starts_with(was.steps)
        and (every step in was.steps { truck.steps.has(step) })
        and every step in truck.steps {
          was.steps.has(step) or not @is_blocked(step) and not @is_needless(step)
        }
    }
}

// The order gives a truck steps that it holds, and has the salt for.
spec fn Board.is_assignment(self, order: Order) -> Bool {
  order is :job(id, steps) | :then(id, steps)
    and @trucks.get(id) is some(truck)
    and steps.sum(step => step.salt()) <= truck.salt
    and every step in steps { truck.steps.has(step) }
}

// No truck, lane, road or depot has become available since `before`.
pub spec fn Board.has_freed_nothing_since(self, before: Board) -> Bool {
  @blocked == before.blocked
    and @dry == before.dry
    and @ledger == before.ledger
    and @trucks.items.size == before.trucks.items.size
    and every i in 0..@trucks.items.size {
      (truck, was) = (@trucks.items[i], before.trucks.items[i])
      (truck.status, truck.salt, truck.is_free()) == (was.status, was.salt, was.is_free())
        and every step in was.steps { step is :drive(_) or truck.steps.has(step) }
    }
}
