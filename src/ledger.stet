// The record of which lanes are cleared. Only a truck's report can add to it.
import ./county { County, Lane, LaneId, TruckId }

// `beside` is the other truck on a wide lane, which finished first.
pub data Clearing { at: Moment, by: TruckId, beside: TruckId? = none }

pub type Progress =
  | snowed
  | started(TruckId, TruckId)
  | half_done(finished: TruckId, awaited: TruckId)
  | cleared(Clearing)

pub type Ledger { pub readonly lanes: SideTable<LaneId, Progress> }

pub fn Ledger.new(county: County) -> Ledger {
  claim result.lanes.items.size == county.lanes.size
  claim every progress in result.lanes.items { progress is :snowed }

  Ledger { lanes: SideTable<LaneId, Progress>.filled(county.lanes, :snowed) }
}

pub fn Ledger.is_cleared(self, lane: LaneId) -> Bool { @lanes[lane] is :cleared(_) }

pub fn Ledger.is_complete(self) -> Bool { @lanes.items.all(progress => progress is :cleared(_)) }

// Nothing has been finished or undone since `before`, though pairs may have set off.
pub spec fn Ledger.has_no_finish_since(self, before: Ledger) -> Bool {
  @lanes.items.size == before.lanes.items.size and every i in 0..@lanes.items.size {
    @lanes.items[i] == before.lanes.items[i]
      or @lanes.items[i] is :started(_, _) and before.lanes.items[i] is not :cleared(_)
  }
}

// Each lane that was cleared `before` still is, with the same time and trucks.
pub spec fn Ledger.keeps_clearings_of(self, before: Ledger) -> Bool {
  @lanes.items.size == before.lanes.items.size and every i in 0..@lanes.items.size {
    if before.lanes.items[i] is :cleared(_) { @lanes.items[i] == before.lanes.items[i] }
  }
}

// Notes that two trucks were told to go. Reports from an earlier pair no longer count.
pub fn Ledger.start_pair(edit self, lane: LaneId, one: TruckId, other: TruckId) {
  claim @has_no_finish_since(old self)
  claim every i in 0..@lanes.items.size {
    before = (old self).lanes.items[i]
    @lanes.items[i]
      == if i == Int(lane) and before is not :cleared(_) { :started(one, other) } else { before }
  }

  if not @is_cleared(lane) { @lanes[lane] = :started(one, other) }
}

pub fn Ledger.record_finish(edit self, lane: Lane, truck: TruckId, now: Moment) {
  @lanes[lane.id] = after_finish(@lanes[lane.id], lane.is_wide, truck, now)
}

pub fn after_finish(before: Progress, is_wide: Bool, truck: TruckId, now: Moment) -> Progress {
  // The first clearing stands.
  claim if before is :cleared(_) { result == before }

  // One report clears an ordinary lane. A wide one takes a report from each truck of its pair.
  claim if before is not :cleared(_) and not is_wide {
    result == :cleared(Clearing { at: now, by: truck })
  }

  claim if before is not :cleared(_) and is_wide {
    (result is :cleared(_)) == (before is :half_done(_, awaited) and awaited == truck)
  }

  claim if result is :snowed | :started(_, _) { result == before }
  claim if result != before and result is :half_done(finished, awaited) {
    finished == truck and (before == :started(truck, awaited) or before == :started(awaited, truck))
  }

  // A report from the pair is never lost, and the account names who gave the two.
  claim if is_wide and before is :started(one, other) and (truck == one or truck == other) {
    result is :half_done(_, _)
  }

  claim if is_wide and before is :half_done(finished, awaited) {
    result
      == if truck == awaited {
        :cleared(Clearing { at: now, by: truck, beside: finished })
      } else {
        before
      }
  }

  match before {
    :cleared(_) => before
    _ if not is_wide => :cleared(Clearing { at: now, by: truck })
    :started(one, other) if truck == one => :half_done(one, other)
    :started(one, other) if truck == other => :half_done(other, one)
    :half_done(finished, awaited) if truck == awaited =>
      :cleared(Clearing { at: now, by: truck, beside: finished })
    :snowed | :started(_, _) | :half_done(_, _) => before
  }
}
