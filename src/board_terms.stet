// The terms that claims about the board use. They're written apart from the code that they judge.
part of board

// The truck's job can't go on, for this reason.
spec fn Board.is_cause(self, reason: Reason, id: TruckId, truck: Truck, now: Moment) -> Bool {
  match reason {
    :partner_late => truck.status is :waiting(since)
      and now >= since + @patience.wait * (1 + truck.missed_meetings)
    :silent => truck.steps.size > 0 and now >= truck.quiet_since + @patience.silence
    :road_blocked => any step in truck.steps {
      step.lane() is some(lane) and @blocked.has(lane.road)
    }
    :already_cleared => any step in truck.steps {
      step is :plow(lane) | :plow_with(lane, _) and @ledger.lanes.get(lane.id) is some(:cleared(_))
    }
    :partner_lost => truck.steps.last() is some(:plow_with(lane, partner))
      and @trucks.get(partner) is some(other)
      and every step in other.steps {
        not (step is :plow_with(same, _) and same == lane and is_beside(step, Int(id)))
      }
    :not_checked_in | :down | :low_salt | :off_route => false
  }
}

// The truck has been stopped for good cause since `before`, and the orders tell it so.
spec fn Board.has_stopped(self, id: TruckId, before: Board, orders: [Order], now: Moment) -> Bool {
  @trucks[id].status is :out(reason)
    and @is_cause(reason, id, before.trucks[id], now)
    and orders.has(:stop(id, reason))
}

// Both limits are more than nothing, as the command line makes sure, and time hasn't run out.
pub spec fn Patience.leaves_time(self, now: Moment) -> Bool { now < now + min(@silence, @wait) }
