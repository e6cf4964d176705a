// Listens to the radio and checks each order against the rules, from its own notes and with nothing
// of the dispatcher's.
import ./county { County, JunctionId, Lane, LaneId, RoadId, TruckId }
import ./pass { Pass, Settings }
import ./rehearsal { Call }
import ./route { Step }
import ./truck { Report }

// A rehearsal looks at its clock, and delivers its orders, this often.
const lag = 5s

pub data TruckNotes {
  salt: Int = 0,
  at: JunctionId? = none,
  job: List<Step> = [],
  arrived: Moment? = none,
  told_to_go: Moment? = none,  // until it finishes that lane
  waits_in_vain: Int = 0,
}

pub data Auditor {
  county: County,
  settings: Settings,
  trucks: Map<TruckId, TruckNotes> = Map(),
  blocked: Set<RoadId> = Set(),
  yet_to_finish: Map<LaneId, List<TruckId>> = Map(),  // for wide lanes that were started
  cleared: Map<LaneId, Moment> = Map(),
  reported_idle: Int = 0,
  repeat_passes: Int = 0,
}

pub fn Auditor.listen(edit self, now: Moment, call: Call) {
  for _, notes in @trucks {
    limit = @settings.patience.wait * (1 + notes.waits_in_vain)
    if notes.arrived is some(since) { expect now <= since + limit + lag }
  }

  match call {
    :heard(:blocked(road, _)) => @blocked.add(road)
    :heard(:open(road, _)) => @blocked.swap_remove(road)
    :heard(:report(id, report)) => @note_report(id, report, now)
    :ordered(:stop(id, reason)) => {
      if reason is :partner_late and not @trucks[id].job.is_empty() {
        @trucks[id].waits_in_vain += 1
      }

      @trucks[id].job = []
      @trucks[id].arrived = none
    }
    :ordered(:job(id, steps)) => {
      @trucks[id].job = []
      @check_assignment(id, steps)
    }
    :ordered(:then(id, steps)) => @check_assignment(id, steps)
    :ordered(:go(lane, one, other)) => {
      expect one != other and lane.is_wide
      for id in [one, other] {
        expect @trucks[id].arrived is not none and @trucks[id].at == lane.from
        @trucks[id].arrived = none
        @trucks[id].told_to_go = now
        @trucks[id].waits_in_vain = 0
      }

      @yet_to_finish[lane.id] = [one, other]
    }
  }
}

fn Auditor.note_report(edit self, id: TruckId, report: Report, now: Moment) {
  edit notes = @trucks.get_or_insert(id, TruckNotes {})
  if report is :ready(_, salt) | :cleared(_, salt) | :refilled(salt) { notes.salt = salt }
  match report {
    :ready(at, _) => notes.at = at
    :arrived(at) => {
      notes.at = at
      has_crossed_go = notes.told_to_go is some(told) and now <= told + lag
      if notes.arrived is none and not has_crossed_go { notes.arrived = now }
    }
    :drove(lane) => {
      notes.at = lane.to
      @reported_idle += lane.length
    }
    :refilled(_) => if notes.job.last() is some(:refill(depot)) {
      notes.at = depot
      notes.job = []
    }
    :cleared(lane, _) => {
      notes.at = lane.to
      notes.arrived = none
      notes.told_to_go = none
      if notes.job.find_where(step => plowed(step) == lane) is some(index) {
        notes.job.remove_range(0, index + 1)
      }

      @note_finish(id, lane, now)
    }
    :ping | :down => {}
  }
}

fn Auditor.note_finish(edit self, id: TruckId, lane: Lane, now: Moment) {
  if @cleared.has(lane.id) {
    @repeat_passes += 1
    return
  }

  if lane.is_wide {
    edit pair = @yet_to_finish.get(lane.id) else return
    pair.retain(truck => truck != id)
    if not pair.is_empty() { return }
  }

  @cleared[lane.id] = now
}

fn plowed(step: Step) -> Lane? {
  if step is :plow(lane) | :plow_with(lane, _) { lane } else { none }
}

fn Auditor.check_assignment(edit self, id: TruckId, steps: [Step]) {
  var at = @trucks[id].at
  if @trucks[id].job.last() is some(:plow(lane) | :plow_with(lane, _)) { at = lane.to }
  for step in steps {
    :drive(lane) | :plow(lane) | :plow_with(lane, _) = step else {
      expect step is :refill(depot) and at == depot and @county.junctions[depot].is_depot
      continue
    }

    expect at == lane.from and lane == @county.lanes[lane.id] and not @blocked.has(lane.road)
    at = lane.to
    if step is :drive(_) { continue }
    expect (step is :plow_with(_, _)) == lane.is_wide and not @cleared.has(lane.id)
    for other, notes in @trucks {
      if notes.job.any(theirs => plowed(theirs) == lane) { expect step == :plow_with(lane, other) }
    }
  }

  // A job that's sent again may have the truck's own stretch, and then one with a partner.
  for is_wide in [false, true] {
    stretch = steps.filter_map(plowed).filter(lane => lane.is_wide == is_wide)
    expect stretch.size <= 1 or stretch.sum(lane => lane.length) <= @settings.stretch
  }

  @trucks[id].job.extend(steps)
  expect @trucks[id].job.filter_map(plowed).sum(lane => lane.salt) <= @trucks[id].salt
}

pub fn Auditor.check_ending(self, pass: Pass) {
  for lane in @county.lanes {
    when: Moment? = if pass.board.ledger.lanes[lane.id] is :cleared(clearing) {
      clearing.at
    } else {
      none
    }

    expect when == @cleared.get(lane.id)
  }

  expect (pass.ending == :all_cleared) == (@cleared.size == @county.lanes.size)
}
