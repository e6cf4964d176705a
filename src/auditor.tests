// Listens to the radio and checks each order against the rules, from its own notes and with nothing
// of the dispatcher's.
import time
import ./account
import ./board { Message, Order }
import ./county { County, JunctionId, Lane, LaneId, RoadId, TruckId }
import ./fixtures { rows_under }
import ./pass { Pass, Settings }
import ./rehearsal { Call }
import ./route { Step }
import ./truck { Reason, Report }

// A rehearsal looks at its clock, and delivers its orders, this often.
const lag = 5s

pub data TruckNotes {
  is_in_service: Bool = false,
  salt: Int = 0,
  at: JunctionId = JunctionId(0),
  job: List<Step> = [],  // what's left of it
  last_report: Report = :ping,
  arrived: Moment? = none,
  told_to_go: Moment? = none,  // until it finishes that lane
  waits_in_vain: Int = 0,
  was_stood_up: Bool = false,
  jobs_sent: Int = 0,  // since it last showed that it can hear
  has_failed_radio_check: Bool = false,
  refills: Int = 0,
  last_load: Int? = none,  // what its last refill step left it with, until its salt changes
  idle_metres: Int = 0,
  dropped: List<Step> = [],  // the job that it was last stopped on
}

fn TruckNotes.destination(self) -> JunctionId {
  match @job.last() else return @at {
    :drive(lane) | :plow(lane) | :plow_with(lane, _) => lane.to
    :refill(depot) => depot
  }
}

fn TruckNotes.spare_salt(self) -> Int { @salt - @job.filter_map(plowed).sum(lane => lane.salt) }

fn TruckNotes.is_free(self) -> Bool { @is_in_service and @job.is_empty() }

fn TruckNotes.can_be_partner(self) -> Bool {
  under_way = if @told_to_go is none { 0 } else { 1 }
  @is_in_service and @job[under_way..].all(step => step is :drive(_) | :plow(_))
}

// Ticks off the step that a report is about and the driving before it. If there's no such step, the
// truck is about to be stopped.
fn TruckNotes.tick_off(edit self, is_reported: fn(Step) -> Bool) -> Step? {
  index = try @job.find_where(step => is_reported(step) or step is not :drive(_))
  step = @job[index]
  if not is_reported(step) { return none }
  for skipped in @job[..index] {
    if skipped is :drive(lane) { @idle_metres += lane.length }
  }

  @job.remove_range(0, index + 1)
  step
}

// A stopped truck that reports from further along its old job has driven there.
fn TruckNotes.follow_dropped(edit self, report: Report) {
  if report is :refilled(_) | :ping | :copied | :down { return }
  job = replace(edit @dropped, [])
  var metres = 0
  for index, step in job {
    if report is :ready(at, _) | :arrived(at) and at == step.start()
        or report is :drove(lane) | :cleared(lane, _) and lane.from == step.start() {
      @idle_metres += metres
      if report is :drove(named) | :cleared(named, _) and step == :drive(named) {
        @dropped = copy job[index + 1..]
      }

      return
    }

    :drive(passed) = step else return
    metres += passed.length
  }
}

fn plowed(step: Step) -> Lane? {
  if step is :plow(lane) | :plow_with(lane, _) { lane } else { none }
}

pub data Finish { at: Moment, by: List<TruckId> }

pub data Auditor {
  county: County,
  settings: Settings,
  last_busy: Moment,  // when a truck was last known to have a job
  listening_since: Moment,
  trucks: SideTable<TruckId, TruckNotes>,
  reachable: SideTable<JunctionId, Set<JunctionId>>,
  ever_reachable: SideTable<JunctionId, Set<JunctionId>>,  // with every road open
  last_heard: Message? = none,
  due_order: Order? = none,  // what has to be sent next
  blocked: Set<RoadId> = Set(),
  dry: Set<JunctionId> = Set(),
  pairs: Map<LaneId, List<TruckId>> = Map(),      // the last that was told to go
  finishers: Map<LaneId, List<TruckId>> = Map(),  // those of that pair that have reported
  cleared: Map<LaneId, Finish> = Map(),
  reported_idle: Int = 0,
  repeat_passes: Int = 0,
}

pub fn Auditor.new(county: County, settings: Settings, start: Moment) -> Auditor {
  trucks = SideTable<TruckId, TruckNotes>.filled(county.fleet, TruckNotes {})
  in_reach = reachable(county, Set())
  Auditor {
    county,
    settings,
    last_busy: start,
    listening_since: start,
    trucks,
    reachable: in_reach,
    ever_reachable: in_reach,
  }
}

// The junctions that can be reached from each one.
fn reachable(county: County, blocked: Set<RoadId>) -> SideTable<JunctionId, Set<JunctionId>> {
  open = county.lanes.filter(lane => not blocked.has(lane.road))
  var reached = SideTable<JunctionId, Set<JunctionId>>.new()
  for id: JunctionId, _ in county.junctions { reached.push(reached_from(id, open)) }
  reached
}

fn reached_from(start: JunctionId, lanes: [Lane]) -> Set<JunctionId> {
  var seen = Set.of([start])
  while lanes.first_where(lane => seen.has(lane.from) and not seen.has(lane.to)) is some(next) {
    seen.add(next.to)
  }

  seen
}

pub fn Auditor.listen(edit self, now: Moment, call: Call) {
  for notes in @trucks.items {
    limit = @settings.patience.wait * (1 + notes.waits_in_vain)
    if notes.arrived is some(since) { expect now <= max(since + limit, @listening_since) + lag }
  }

  if call is :heard(_) | :ordered(:stop(_, _)) and @has_jobs() { @last_busy = now }
  if @due_order.take() is some(order) { expect call == :ordered(order) }
  if call is :ordered(:job(id, _)) { @trucks[id].jobs_sent += 1 }
  match call {
    :heard(message) => {
      // Everything that the last message called for has been ordered by now.
      @check_nobody_is_left_idle()
      @note_message(message, now)
    }
    :ordered(:stop(id, reason)) => @note_stop(id, reason)
    :ordered(:job(id, steps)) if not @trucks[id].job.is_empty() => expect steps == @trucks[id].job
    :ordered(:job(id, steps) | :then(id, steps)) => {
      expect (call is :ordered(:job(_, _))) == @trucks[id].job.is_empty()
      @check_choice(id, steps, now)
      @check_assignment(id, steps)
    }
    :ordered(:go(lane, one, other)) => {
      expect one != other and lane.is_wide
      for id in [one, other] {
        expect @trucks[id].arrived is not none and @trucks[id].at == lane.from
        @trucks[id].arrived = none
        @trucks[id].told_to_go = now
        @trucks[id].waits_in_vain = 0
      }

      @pairs[lane.id] = [one, other]
      @finishers[lane.id] = []
    }
  }
}

// `answer` is all the orders that the office's send got, which is none if it was refused.
pub fn Auditor.note_send(edit self, now: Moment, id: TruckId, lane: Lane, answer: [Order]) {
  @check_nobody_is_left_idle()
  notes = copy @trucks[id]
  metres = @distances_from(notes.destination()).get(lane.from)
  can_go = notes.is_in_service
    and notes.job.all(step => step is :drive(_) | :plow(_))
    and not lane.is_wide
    and @unclaimed().has(lane)
    and metres is not none
    and lane.salt <= notes.spare_salt()
  expect answer.is_empty() == not can_go

  first = answer.first() else return
  :job(_, steps) | :then(_, steps) = first else panic("a send's answer begins with its steps")
  expect first == if notes.job.is_empty() { :job(id, steps) } else { :then(id, steps) }
  way = steps[..steps.size - 1]
  expect way.all(step => step is :drive(_)) and steps.last() == :plow(lane)
  expect way.sum(step => step.length()) == metres
  if first is :job(_, _) { @trucks[id].jobs_sent += 1 }
  @check_assignment(id, steps)

  for order in answer[1..] {
    expect order is :job(_, _) | :then(_, _)
    @listen(now, :ordered(order))
  }
}

pub fn Auditor.note_resume(edit self, settings: Settings, now: Moment, was_all_done: Bool) {
  (@settings, @last_busy, @listening_since) = (settings, now, now)
  if not was_all_done { return }
  for id in @county.truck_ids.values() { @note_stop(id, :not_checked_in) }
  @dry.clear()
}

fn Auditor.has_jobs(self) -> Bool { @trucks.items.any(notes => not notes.job.is_empty()) }

fn Auditor.note_message(edit self, message: Message, now: Moment) {
  @last_heard = message
  match message {
    :report(id, report) => return @note_report(id, report, now)
    :blocked(road, _) => @blocked.add(road)
    :open(road, _) => @blocked.swap_remove(road)
  }

  @reachable = reachable(@county, @blocked)
}

fn Auditor.note_stop(edit self, id: TruckId, reason: Reason) {
  // A truck that's stopped for what it said in its `ready` needn't say that again.
  is_ready =
    reason is :low_salt | :off_route and @last_heard is some(:report(by, :ready(_, _))) and by == id

  edit notes = @trucks[id]
  if reason is :radio_check {
    expect notes.has_failed_radio_check or not notes.is_in_service
  }

  if reason is :partner_late and not notes.job.is_empty() {
    notes.waits_in_vain += 1
    notes.was_stood_up = true
  }

  if not notes.job.is_empty() {
    notes.dropped = notes.job
    if (is_ready or reason is :off_route | :radio_check)
        and @last_heard is some(:report(_, report)) {
      notes.follow_dropped(report)
    }
  }

  notes.is_in_service = is_ready
  notes.job = []
  notes.arrived = none
  notes.told_to_go = none
}

fn Auditor.note_report(edit self, id: TruckId, report: Report, now: Moment) {
  if report is :cleared(lane, _) { @note_finish(id, lane, now) }
  if report is :drove(lane) { @reported_idle += lane.length }

  edit notes = @trucks[id]
  is_repeat = report is :drove(_) | :cleared(_, _) | :refilled(_) and report == notes.last_report
  if report is not (:ready(_, _) | :ping | :down) { notes.jobs_sent = 0 }
  if report is :copied { notes.has_failed_radio_check = false }
  if is_repeat or report is :ping | :copied { return }
  notes.last_report = report
  notes.follow_dropped(report)
  if report is :ready(_, salt) | :cleared(_, salt) | :refilled(salt) { notes.salt = salt }
  match report {
    :ready(at, salt) => {
      if notes.last_load != salt { notes.last_load = none }
      notes.at = at
      notes.is_in_service = true
      if notes.jobs_sent >= 3 { notes.has_failed_radio_check = true }
      if notes.has_failed_radio_check { @due_order = :stop(id, :radio_check) }
    }
    :arrived(at) => {
      notes.at = at
      has_crossed_go = notes.told_to_go is some(told) and now <= told + lag
      if notes.arrived is not none or has_crossed_go { return }
      notes.arrived = now
      meeting = notes.tick_off(step => step is :plow_with(lane, _) and lane.from == at)
      if meeting is some(step) { notes.job.insert(0, step) }
    }
    :drove(lane) => {
      notes.at = lane.to
      notes.idle_metres += lane.length
      _ = notes.tick_off(step => step == :drive(lane))
    }
    :refilled(salt) => {
      notes.refills += 1
      some(:refill(depot)) = notes.tick_off(step => step is :refill(_)) else return
      notes.at = depot
      notes.last_load = salt
      if @is_under_half(id) { @dry.add(depot) } else { @dry.swap_remove(depot) }
    }
    :cleared(lane, salt) => {
      notes.at = lane.to
      may_plow = not lane.is_wide or notes.told_to_go is not none
      done = notes.tick_off(step => step == :drive(lane) or may_plow and plowed(step) == lane)
      if done is not none and notes.last_load != salt { notes.last_load = none }
      notes.arrived = none
      notes.told_to_go = none
    }
    :down | :ping | :copied => {}
  }
}

fn Auditor.note_finish(edit self, id: TruckId, lane: Lane, now: Moment) {
  if @cleared.has(lane.id) {
    @repeat_passes += 1
    return
  }

  if not lane.is_wide {
    @cleared[lane.id] = Finish { at: now, by: [id] }
  } else if @pairs.get(lane.id) is some(pair) and pair.has(id) {
    @finishers[lane.id].push_unique(id)
    if @finishers[lane.id].size == 2 {
      @cleared[lane.id] = Finish { at: now, by: @finishers[lane.id] }
    }
  }
}

fn Auditor.check_assignment(edit self, id: TruckId, steps: [Step]) {
  expect @trucks[id].is_in_service and not @trucks[id].has_failed_radio_check
  var at = @trucks[id].destination()
  for step in steps {
    :drive(lane) | :plow(lane) | :plow_with(lane, _) = step else {
      expect step is :refill(depot) and at == depot and @county.junctions[depot].is_depot
      continue
    }

    expect at == lane.from and lane == @county.lanes[lane.id] and not @blocked.has(lane.road)
    at = lane.to
    if step is :drive(_) { continue }
    expect (step is :plow_with(_, _)) == lane.is_wide and not @cleared.has(lane.id)
    for other, notes in @trucks.items {
      if notes.job.any(theirs => plowed(theirs) == lane) {
        expect step == :plow_with(lane, TruckId(other))
      }
    }
  }

  stretch = steps.filter_map(plowed)
  expect stretch.size <= 1 or stretch.sum(lane => lane.length) <= @settings.stretch
  expect Set.of(stretch.map(lane => lane.id)).size == stretch.size

  @trucks[id].job.extend(steps)
  @trucks[id].was_stood_up = false
  expect @trucks[id].spare_salt() >= 0
}

fn Auditor.is_round_trip(self, from: JunctionId, to: JunctionId) -> Bool {
  @reachable[from].has(to) and @reachable[to].has(from)
}

// The open lanes that aren't cleared, and that no truck holds.
fn Auditor.unclaimed(self) -> List<Lane> {
  held = @trucks.items.flat_map(notes => notes.job.filter_map(plowed).map(lane => lane.id))
  @county.lanes.filter(lane => {
    not @cleared.has(lane.id) and not @blocked.has(lane.road) and not held.has(lane.id)
  })
}

// Whether a truck that left this junction for good would leave work behind.
fn Auditor.has_work_around(self, at: JunctionId) -> Bool {
  @county.lanes.any(lane => {
    not @cleared.has(lane.id)
      and @is_round_trip(at, lane.from)
      and (@is_round_trip(at, lane.to) or @blocked.has(lane.road))
  })
}

// Whether the lane leads away from work, with the roads as they are or once they've all opened.
fn Auditor.leaves_work_behind(self, lane: Lane) -> Bool {
  if not @is_round_trip(lane.from, lane.to) and @has_work_around(lane.from) { return true }
  not @ever_reachable[lane.to].has(lane.from) and @county.lanes.any(work => {
    not @cleared.has(work.id)
      and @ever_reachable[lane.from].has(work.from)
      and @ever_reachable[if @blocked.has(work.road) { work.from } else { work.to }].has(lane.from)
  })
}

// Whether the lane needs a truck, and one that goes down it can't come back to plow it.
fn Auditor.is_only_chance_at(self, lane: Lane) -> Bool {
  not @is_round_trip(lane.from, lane.to) and @unclaimed().has(lane)
}

fn Auditor.is_under_half(self, id: TruckId) -> Bool {
  2 * @trucks[id].salt < @county.fleet[id].capacity
}

pub fn Auditor.depots(self) -> List<JunctionId> {
  @county.junction_ids.values().filter(id => @county.junctions[id].is_depot)
}

// The depots that a truck may be sent to, if it can get there.
fn Auditor.depots_for(self, id: TruckId) -> List<JunctionId> {
  if @trucks[id].last_load is none { return @depots() }
  @depots().filter(depot => @is_under_half(id) and not @dry.has(depot))
}

// Those of them that it could come back from.
fn Auditor.home_depots_for(self, id: TruckId) -> List<JunctionId> {
  @depots_for(id).filter(depot => @is_round_trip(@trucks[id].at, depot))
}

// What a free truck could have without leaving for good.
fn Auditor.most_salt(self, id: TruckId) -> Int {
  if @home_depots_for(id).is_empty() { @trucks[id].salt } else { @county.fleet[id].capacity }
}

// The lanes that a free truck could do and come back from: alone, if need be by way of a depot, or
// with a partner and the salt that both have now.
fn Auditor.choices(self, id: TruckId) -> List<Lane> {
  notes = @trucks[id]
  most_salt = @most_salt(id)
  var partner_salt = -1
  for other, theirs in @trucks.items {
    if other == Int(id) or not theirs.can_be_partner() { continue }
    if @is_round_trip(notes.at, theirs.destination()) {
      partner_salt = max(partner_salt, theirs.spare_salt())
    }
  }

  @unclaimed().filter(lane => {
    @is_round_trip(notes.at, lane.from)
      and @is_round_trip(notes.at, lane.to)
      and lane.salt <= if lane.is_wide { min(notes.salt, partner_salt) } else { most_salt }
  })
}

fn Auditor.check_nobody_is_left_idle(self) {
  for index, notes in @trucks.items {
    if not notes.is_free() { continue }
    id = TruckId(index)
    expect @choices(id) == []
    if @has_work_around(notes.at) { continue }
    allowed =
      @county.lanes.filter(lane => not @blocked.has(lane.road) and not @leaves_work_behind(lane))
    most_salt = @most_salt(id)
    drivable = allowed.filter(lane => not @is_only_chance_at(lane) or lane.salt > most_salt)
    in_reach = reached_from(notes.at, drivable)
    can_load = @depots_for(id).any(depot => in_reach.has(depot))
    salt = if can_load { @county.fleet[id].capacity } else { notes.salt }
    for lane in @unclaimed().filter(lane => allowed.has(lane)) {
      expect lane.is_wide or lane.salt > salt or not in_reach.has(lane.from)
    }
  }
}

// No job passes over a better priority, or leaves work behind, except as NOTES.md allows.
fn Auditor.check_choice(self, id: TruckId, steps: [Step], now: Moment) {
  notes = @trucks[id]
  if now < @last_busy + @settings.give_up {
    for step in steps {
      if step.lane() is some(lane) { expect not @leaves_work_behind(lane) }
      if step is :drive(lane) {
        expect not @is_only_chance_at(lane) or lane.salt > notes.salt
      }
    }
  } else {
    @check_last_chance(notes, steps)
  }

  if steps.any(step => not @is_round_trip(step.start(), step.end())) {
    expect notes.is_free() and (notes.last_load is not none or notes.salt >= @most_salt(id) / 2)
  }

  if steps.last() is some(:refill(depot)) { @check_refill(id, depot, steps, now) }

  // A partner goes where it's needed. The choice was checked in the order for the other truck.
  is_partner =
    steps.last() is some(:plow_with(lane, lead)) and @trucks[lead].job.has(:plow_with(lane, id))
  if is_partner { return }
  expect notes.is_free()

  var choices = @choices(id)
  if notes.was_stood_up and choices.any(lane => not lane.is_wide) {
    expect not steps.any(step => step is :plow_with(_, _))
    choices.retain(lane => not lane.is_wide)
  }

  best = choices.map(lane => lane.priority).min() else return
  for lane in steps.filter_map(plowed) { expect lane.priority <= best }
}

// A truck goes for salt only with a reason, and to the nearest of the best depots that it may use.
fn Auditor.check_refill(self, id: TruckId, depot: JunctionId, steps: [Step], now: Moment) {
  notes = @trucks[id]
  expect @depots_for(id).has(depot)

  if @unclaimed().all(lane => lane.salt <= notes.salt) {
    may_be_leaving = now >= @last_busy + @settings.give_up
      or @county.lanes.any(lane => not @is_round_trip(lane.from, lane.to))
    is_handy = depot == notes.at and not @dry.has(depot)
    expect @is_under_half(id) and notes.last_load is none and (is_handy or may_be_leaving)
  }

  at_home = @home_depots_for(id)
  if at_home.is_empty() { return }
  stocked = at_home.filter(other => not @dry.has(other))
  best = if stocked.is_empty() { at_home } else { stocked }
  metres = @distances_from(notes.at)
  expect best.has(depot)
  expect steps.sum(step => step.length()) == best.map(other => metres[other]).min()
}

fn Auditor.distances_from(self, start: JunctionId) -> Map<JunctionId, Int> {
  var metres = Map.of_pairs([(start, 0)])
  for _ in @county.junctions {
    for lane in @county.lanes.filter(lane => not @blocked.has(lane.road)) {
      total = lane.length + (metres.get(lane.from) else continue)
      metres[lane.to] = min(total, metres.get(lane.to) else total)
    }
  }

  metres
}

// Even then, no job goes through a district that has no truck, past a lane that it could plow.
fn Auditor.check_last_chance(self, notes: TruckNotes, steps: [Step]) {
  places = @trucks.items.filter(other => other.is_in_service).map(other => other.at)
  way_out = steps.filter_map(step => step.lane()).first_where(lane => {
    @leaves_work_behind(lane) and not places.any(at => @is_round_trip(at, lane.from))
  }) else return

  if places.any(
    at => @ever_reachable[at].has(way_out.from) and @ever_reachable[way_out.from].has(at)
  ) {
    return
  }

  for lane in @unclaimed() {
    if @is_round_trip(way_out.from, lane.from) and @is_round_trip(way_out.from, lane.to) {
      expect lane.is_wide or lane.salt > notes.salt
    }
  }
}

pub fn Auditor.check_ending(self, pass: Pass, now: Moment) {
  for lane in @county.lanes {
    when: Moment? = if pass.board.ledger.lanes[lane.id] is :cleared(clearing) {
      clearing.at
    } else {
      none
    }

    expect when == @cleared.get(lane.id)?.at
  }

  expect (pass.ending == :all_cleared) == (@cleared.size == @county.lanes.size)
  if pass.ending == :stalled {
    expect not @has_jobs() and now >= @last_busy + @settings.give_up
  }

  @check_nobody_is_left_idle()
  @check_account(account.write(@county, pass, now))
}

fn Auditor.check_account(self, text: Str) {
  done = @county.lanes.filter(lane => @cleared.has(lane.id))
  left = @county.lanes.filter(lane => not @cleared.has(lane.id))
  var summary: List<Text> = [
    "Cleared: {extent(done)}",
    "Remaining: {extent(left)}",
    "Driven idle: {km(@trucks.items.sum(notes => notes.idle_metres))}",
  ]

  var named = List<JunctionId>()
  for lane in @county.lanes {
    for end in [lane.from, lane.to] { named.push_unique(end) }
  }

  dry = named.filter(id => @dry.has(id)).map(id => @county.junctions[id].name)
  if not dry.is_empty() { summary.push("Dry depots: {dry.join(", ")}") }
  expect text.cut_text("\n\n").0.lines()[2..].map(line => "{line}") == summary

  expect rows_under("CLEARED", text) == done.sorted_by(lane => @cleared[lane.id].at).map(lane => {
    finish = @cleared[lane.id]
    names = finish.by.map(id => @county.fleet[id].name).join(" and ")
    "{@lane_row(lane)} {time.format(finish.at).replace(".000", "")} {names}"
  })

  remaining = rows_under("REMAINING", text)
  expect remaining.size == left.size
  unclaimed = @unclaimed()
  for index, lane in left.sorted_by(lane => lane.priority) {
    row = remaining[index]
    expect row.starts_with("{@lane_row(lane)} ")
    expect row.ends_with(" is blocked") == @blocked.has(lane.road)
    expect row.ends_with(" in hand") == not (@blocked.has(lane.road) or unclaimed.has(lane))
    @check_reason(lane, row)
  }

  fleet = rows_under("TRUCK", text)
  expect fleet.size == @county.fleet.size
  for id: TruckId, vehicle in @county.fleet {
    notes = @trucks[id]
    lanes = @cleared.count((_, finish) => finish.by.has(id))
    row = fleet[Int(id)]
    expect row.starts_with("{vehicle.name} {lanes} {km(notes.idle_metres)} {notes.refills} ")
    expect row.ends_with(" free at {@county.junctions[notes.at].name}") == notes.is_free()
  }
}

// Whatever the account says of the trucks and their salt is so.
fn Auditor.check_reason(self, lane: Lane, row: Str) {
  needed = if lane.is_wide { 2 } else { 1 }
  in_reach =
    @trucks.items.filter(notes => notes.is_in_service and @reachable[notes.at].has(lane.from))
  able = in_reach.count(notes => notes.is_free() and notes.salt >= lane.salt)
  if row.ends_with(" free with the salt for it") { expect able < needed }
  if row.ends_with(" for other work") { expect able >= needed }
  if row.ends_with(" can reach it") { expect in_reach.is_empty() }
  if row.ends_with(" kg of salt") {
    expect @county.fleet.count(vehicle => vehicle.capacity >= lane.salt) < needed
  }
}

fn Auditor.lane_row(self, lane: Lane) -> Text {
  "{@county.roads[lane.road].name} to {@county.junctions[lane.to].name} {lane.priority}"
}

fn extent(lanes: [Lane]) -> Text {
  "{lanes.size} {if lanes.size == 1 { "lane" } else { "lanes" }}, {km(lanes.sum(lane => lane.length))}"
}

fn km(metres: Int) -> Text { "{(F64(metres) / 1000.0).to_fixed(3)} km" }
