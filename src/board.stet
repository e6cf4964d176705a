// The dispatcher's board: every truck, the ledger, the blocked roads and the dry depots. It
// enforces the rules, and leaves the choice of work to the planner.
import ./county { County, JunctionId, Kilograms, Lane, RoadId, TruckId }
import ./ledger { Ledger, after_finish }
import ./route { Step, is_beside, plow_same_lane }
import ./truck { Reason, Report, Truck }

part board_terms

pub type Message =
  | report(TruckId, Report)
  | blocked(RoadId, by: TruckId?)  // `by` is none for the office.
  | open(RoadId, by: TruckId?)

pub type Order =
  | job(TruckId, List<Step>)
  | then(TruckId, List<Step>)  // more steps, for a truck that's still on a job
  | stop(TruckId, Reason)
  | go(Lane, TruckId, TruckId)

// Why the office can't send a truck to a lane.
pub table Obstacle | description: Str {
  not_checked_in   | "it isn't checked in"
  stopped          | "it's stopped"
  meeting_ahead    | "it has a meet to finish"
  refill_ahead     | "it has a refill to finish"
  lane_cleared     | "the lane is cleared"
  lane_wide        | "the lane is wide"
  lane_held        | "the lane is already in a truck's job"
  road_blocked     | "the road is blocked"
  too_little_salt  | "it has too little salt to spare"
  no_way           | "no open way leads there"
}

// How long a truck with a job may be silent, and how long it may wait for its partner.
pub data Patience { silence: Duration, wait: Duration }

// A truck waits longer after each wait in vain. With a fixed limit, partners who are further off
// than that could be turned back forever.
fn Patience.wait_limit(self, truck: Truck) -> Duration { @wait * (1 + truck.missed_meetings) }

pub type Board {
  pub readonly patience: Patience,
  pub readonly trucks: SideTable<TruckId, Truck>,
  pub readonly ledger: Ledger,
  pub readonly blocked: Set<RoadId> = Set(),
  // The depots whose last refill left a truck under half full.
  pub readonly dry: Set<JunctionId> = Set(),
  // A road was blocked or a lane finished since the last review.
  has_news: Bool = false,
}
  // So without news, a review needn't go through every step of every truck.
  claim @has_news or every truck in @trucks.items {
    every step in truck.steps { fault_in(step, @ledger, @blocked) is none }
  }

  // No lane is in two trucks' hands, unless each is to plow it beside the other.
  claim every i in 0..@trucks.items.size {
    every j in 0..@trucks.items.size {
      every mine in @trucks.items[i].steps {
        every theirs in @trucks.items[j].steps {
          if i != j and plow_same_lane(mine, theirs) { is_beside(mine, j) and is_beside(theirs, i) }
        }
      }
    }
  }

  // Nothing but a message clears a lane, shuts or opens a road, or, until the crews go home,
  // changes which depots are dry.
  claim every pub method except [hear] { identical(@ledger, old @ledger) }
  claim every pub method except [hear] { identical(@blocked, old @blocked) }
  claim every pub method except [hear, send_home] { identical(@dry, old @dry) }

  // Nor does anything else make a truck count as waiting at a lane.
  claim every pub method except [hear] {
    every i in 0..@trucks.items.size {
      @trucks.items[i].awaited() is none
        or @trucks.items[i].awaited() == (old @trucks).items[i].awaited()
    }
  }

pub fn Board.new(county: County, patience: Patience) -> Board {
  trucks = county.fleet.map(vehicle => Truck.new(vehicle.capacity, JunctionId(0)))
  Board { patience, trucks: SideTable { items: trucks }, ledger: Ledger.new(county) }
}

pub fn Board.has_jobs(self) -> Bool { @trucks.items.any(truck => truck.has_job()) }

// Takes up a pass again after a gap in which nobody was listening.
pub fn Board.resume(edit self, patience: Patience, now: Moment) {
  claim @patience == patience and @trucks.items.size == old @trucks.items.size
  claim every i in 0..@trucks.items.size {
    @trucks.items[i].is_excused((old @trucks).items[i], now)
  }

  @patience = patience
  for edit truck in @trucks.items { truck.excuse_silence(now) }
}

// The crews have been told "all done". Salt may have come by the time that they're back.
pub fn Board.send_home(edit self) {
  claim @dry.is_empty() and @trucks.items.size == old @trucks.items.size
  claim every i in 0..@trucks.items.size { @trucks.items[i].has_gone_home((old @trucks).items[i]) }

  for edit truck in @trucks.items { truck.take_back(:not_checked_in) }
  @dry.clear()
}

pub fn Board.assign(edit self, id: TruckId, steps: [Step], now: Moment) -> Order {
  require not steps.is_empty() and steps.all(step => @allows(id, step))

  // A failed check would end the pass. None can fail over a lane that's held, or over salt.
  proved require every step in steps { @has_no_rival(id, step) }
  proved require @has_salt_for(id, steps)

  // What's sent is what the truck holds, so the claims on Truck apply to it.
  claim result is :job(to, sent) | :then(to, sent)
    and to == id
    and @trucks[id].steps == old @trucks[id].steps + sent
    and sent == steps

  claim (result is :job(_, _)) == (old @trucks)[id].steps.is_empty()
  claim if result is :job(_, _) {
    @trucks[id].unanswered_jobs == old @trucks[id].unanswered_jobs + 1
  }

  claim @has_only_assigned(old self, [result], now)
  claim every i in 0..@trucks.items.size {
    if i != Int(id) { @trucks.items[i] == (old @trucks).items[i] }
  }

  // This is why no lane ends up in two trucks' hands.
  prove every index, truck in @trucks.items {
    every held in truck.steps {
      every step in steps {
        if plow_same_lane(step, held) { is_beside(step, index) and is_beside(held, Int(id)) }
      }
    }
  }

  had_job = @trucks[id].has_job()
  @trucks[id].assign(steps, now)
  if had_job { :then(id, copy steps) } else { :job(id, copy steps) }
}

// Whether the step's road is open, and any lane that it plows still needs this truck.
pub fn Board.allows(self, id: TruckId, step: Step) -> Bool {
  fault_in(step, @ledger, @blocked) is none and @has_no_rival(id, step)
}

// Whether nobody holds the lane that the step plows, apart from the partner that it names.
pub fn Board.has_no_rival(self, id: TruckId, step: Step) -> Bool {
  lane = step.plowed_lane() else return true
  every index, truck in @trucks.items {
    truck.steps.all(held => {
      held.plowed_lane()?.id != lane.id
        or step.partner() is some(partner) and Int(partner) == index and held.partner() == id
    })
  }
}

// What keeps the office from sending the truck to the lane, even if there's a way there.
pub fn Board.obstacle_to_send(self, id: TruckId, lane: Lane) -> Obstacle? {
  claim (result is none) == @may_send(id, lane)

  truck = @trucks[id]
  if truck.status is :out(:not_checked_in) { return :not_checked_in }
  if truck.status is :out(_) { return :stopped }
  if truck.steps.any(step => step is :plow_with(_, _)) { return :meeting_ahead }
  if truck.steps.any(step => step is :refill(_)) { return :refill_ahead }
  if @ledger.is_cleared(lane.id) { return :lane_cleared }
  if lane.is_wide { return :lane_wide }
  if not @has_no_rival(id, :plow(lane)) { return :lane_held }
  if @blocked.has(lane.road) { return :road_blocked }
  if lane.salt > truck.spare_salt() { return :too_little_salt }
  none
}

pub fn Board.hear(edit self, message: Message, now: Moment) -> List<Order> {
  // A report of finishing a lane affects that lane alone, and no other message clears anything.
  claim if message is :report(id, :cleared(lane, _)) {
    @ledger.lanes.items.size == old @ledger.lanes.items.size
      and every i in 0..@ledger.lanes.items.size {
        before = (old @ledger).lanes.items[i]
        @ledger.lanes.items[i]
          == if i == Int(lane.id) { after_finish(before, lane.is_wide, id, now) } else { before }
      }
  } else {
    @ledger.has_no_finish_since(old @ledger)
  }

  // A go answers one truck's arrival at the lane, where the other was already waiting for it.
  claim every order in result {
    if order is :go(lane, one, other) {
      one != other
        and message == :report(one, :arrived(lane.from))
        and (old @trucks)[other].awaited() == (lane, one)
    }
  }

  // Once both have arrived they're told to go, unless one of them has to be stopped.
  claim every other: TruckId {
    if message is :report(one, :arrived(at))
        and one != other
        and (old @trucks).get(other)?.awaited() is some((lane, partner))
        and partner == one
        and at == lane.from
        and (old @trucks)[one].is_due_at(lane, other)
        and @patience.leaves_time(now) {
      result.has(:go(lane, one, other))
        or @has_stopped(one, old self, result, now)
        or @has_stopped(other, old self, result, now)
    }
  }

  // Whatever the board thought of it, a truck that says it's waiting is on the clock, or has just
  // been told to go, or is told to stop.
  claim if message is :report(id, :arrived(_)) {
    @trucks[id].status is :waiting(_)
      or @trucks[id].status is :side_by_side(since) and now <= since + 30s
      or any order in result { order is :stop(stopped, _) and stopped == id }
  }

  // The pair on record for a lane is the one that was last told to go.
  claim every order in result {
    if order is :go(lane, one, other) { @ledger.lanes[lane.id] == :started(one, other) }
  }

  claim every i in 0..@ledger.lanes.items.size {
    @ledger.lanes.items[i] == (old @ledger).lanes.items[i]
      or message is :report(_, :cleared(lane, _)) and Int(lane.id) == i
      or result.last() is some(:go(started, _, _)) and Int(started.id) == i
  }

  // A truck counts as waiting only once it has said that it's at the start of its lane.
  claim every i in 0..@trucks.items.size {
    if @trucks.items[i].awaited() is some((lane, partner)) {
      (old @trucks).items[i].awaited() == (lane, partner)
        or message == :report(TruckId(i), :arrived(lane.from))
    }
  }

  // News of a road goes on record, and no other message changes that record.
  claim @has_noted_roads(message, old self)

  // A depot is dry or not as its last refill step left a truck.
  claim @has_noted_depots(message, old self)

  // A `ready` gets a radio check just when three jobs are unanswered, and if the truck keeps its
  // job, that's one more.
  claim if message is :report(id, :ready(_, _)) {
    missed = (old @trucks)[id].unanswered_jobs
    result.has(:stop(id, :radio_check)) == (missed >= 3)
      and (if missed >= 3 { @trucks[id].has_failed_radio_check() })
      and (if @trucks[id].has_job() { @trucks[id].unanswered_jobs == missed + 1 })
  }

  // Only a truck's own progress or copy lowers that count, and only its copy ends a radio check.
  claim every i in 0..@trucks.items.size {
    (truck, was) = (@trucks.items[i], (old @trucks).items[i])
    if message is :report(id, report)
        and Int(id) == i
        and report is not (:ready(_, _) | :ping | :down) {
      if was.has_failed_radio_check() { report is :copied or truck.has_failed_radio_check() }
    } else {
      truck.unanswered_jobs >= was.unanswered_jobs
        and if was.has_failed_radio_check() { truck.has_failed_radio_check() }
    }
  }

  // The salt on record changes only to what that truck has just reported. A new reading goes on
  // record unless the truck is left with no work.
  claim every i in 0..@trucks.items.size {
    @trucks.items[i].salt == (old @trucks).items[i].salt
      or is_from(message, i) and reading_in(message) == @trucks.items[i].salt
  }

  claim if message is :report(id, report) and reading_in(message) is some(salt) {
    @trucks[id].salt == salt
      or @trucks[id].status is :out(_)
      or report == (old @trucks)[id].last_report
  }

  // Anything that a truck says counts as hearing from it, and from no other.
  claim every i in 0..@trucks.items.size {
    @trucks.items[i].quiet_since
      == if is_from(message, i) { now } else { (old @trucks).items[i].quiet_since }
  }

  // A message takes work from the other trucks only for cause.
  claim every i in 0..@trucks.items.size {
    is_from(message, i)
      or @trucks.items[i].steps == (old @trucks).items[i].steps
      or @has_stopped(TruckId(i), old self, result, now)
  }

  // This is what lets the pass skip the planner for most messages.
  claim if message is :report(id, :ping | :copied | :drove(_)) and result.is_empty() {
    @trucks[id].is_free() or @has_freed_nothing_since(old self)
  }

  claim @accounts_for_work(old self, message, result)
  claim @has_released_stopped(result)
  claim @is_up_to_date(now)

  var orders = List<Order>()
  if message is :blocked(_, _) | :report(_, :cleared(_, _)) { @has_news = true }
  match message {
    :report(id, report) => {
      // It counts even if the lane was taken back, or was never this truck's.
      if report is :cleared(lane, _) { @ledger.record_finish(lane, id, now) }
      orders += @pass_on(id, report, now)
    }
    :blocked(road, by) | :open(road, by) => {
      if message is :blocked(_, _) { @blocked.add(road) } else { @blocked.swap_remove(road) }
      if by is some(id) { orders += @pass_on(id, :ping, now) }
    }
  }

  orders += @review(now)
  prove @has_released_stopped(orders)
  if message is :report(id, :arrived(_)) and @start_pair(id, now) is some(go) { orders.push(go) }
  orders
}

fn Board.pass_on(edit self, id: TruckId, report: Report, now: Moment) -> List<Order> {
  claim every order in result { order is not :go(_, _, _) }
  claim @has_released_stopped(result)

  loaded_at = @trucks[id].refill_ended_by(report)
  reply = @trucks[id].hear(report, now)
  if loaded_at is some(depot) {
    if @trucks[id].is_under_half_full() { @dry.add(depot) } else { @dry.swap_remove(depot) }
  }

  match reply {
    :carry_on => []
    :stop(reason) => [:stop(id, reason)]
    :repeat_job => [:job(id, @trucks[id].steps)]
  }
}

fn Board.start_pair(edit self, id: TruckId, now: Moment) -> Order? {
  claim if result is some(order) {
    order is :go(lane, one, other)
      and one == id
      and other != id
      and (old @trucks)[id].awaited() == (lane, other)
      and (old @trucks)[other].awaited() == (lane, id)
  }

  (lane, partner) = try @trucks[id].awaited()
  if partner == id or @trucks[partner].awaited() != (lane, id) { return none }
  @trucks[id].go(now)
  @trucks[partner].go(now)
  @ledger.start_pair(lane.id, id, partner)
  :go(lane, id, partner)
}

// Takes back every job that shouldn't go on.
pub fn Board.review(edit self, now: Moment) -> List<Order> {
  claim every order in result { order is :stop(_, reason) and reason is not :radio_check }
  claim @trucks.items.size == old @trucks.items.size

  // A truck is left as it was, or else its work is taken back for cause and it's told to stop.
  claim every i in 0..@trucks.items.size {
    @trucks.items[i] == (old @trucks).items[i] or @has_stopped(TruckId(i), old self, result, now)
  }

  claim @has_released_stopped(result)
  claim @is_up_to_date(now)

  var orders = List<Order>()
  for index in 0..@trucks.items.size {
    id = TruckId(index)
    reason = @fault_of(@trucks[id], now) else continue
    @trucks[id].take_back(reason)
    orders.push(:stop(id, reason))
  }

  @has_news = false

  // This comes second, since the trucks that were just stopped may have had partners.
  for index in 0..@trucks.items.size {
    id = TruckId(index)
    if not @has_lost_partner(id) { continue }
    @trucks[id].take_back(:partner_lost)
    orders.push(:stop(id, :partner_lost))
  }

  orders
}

fn Board.fault_of(self, truck: Truck, now: Moment) -> Reason? {
  if truck.status is :waiting(since) and now >= since + @patience.wait_limit(truck) {
    return :partner_late
  }

  if truck.has_job() and now >= truck.quiet_since + @patience.silence { return :silent }
  if not @has_news { return none }
  for step in truck.steps {
    if fault_in(step, @ledger, @blocked) is some(reason) { return reason }
  }

  none
}

fn fault_in(step: Step, ledger: Ledger, blocked: Set<RoadId>) -> Reason? {
  if step.lane() is some(lane) and blocked.has(lane.road) { return :road_blocked }
  if step.plowed_lane() is some(lane) and ledger.is_cleared(lane.id) { return :already_cleared }
  none
}

// A truck first finishes the wide lane that it's on, and any plowing of its own. Otherwise two
// trucks that keep missing each other would cancel each other's work forever.
fn Board.has_lost_partner(self, id: TruckId) -> Bool {
  truck = @trucks[id]
  truck.status is not :side_by_side(_)
    and truck.steps.last() is some(:plow_with(lane, partner))
    and not truck.steps.any(step => step is :plow(_))
    and not @trucks[partner].steps.has(:plow_with(lane, id))
}

// The next time that `review` would find something, if no message comes first.
pub fn Board.next_deadline(self) -> Moment? {
  claim every truck in @trucks.items {
    if truck.status is :waiting(since) {
      result is some(deadline) and deadline <= since + @patience.wait * (1 + truck.missed_meetings)
    }
  }

  claim every truck in @trucks.items {
    if truck.steps.size > 0 {
      result is some(deadline) and deadline <= truck.quiet_since + @patience.silence
    }
  }

  @trucks.items.filter_map(truck => @deadline_of(truck)).min()
}

fn Board.deadline_of(self, truck: Truck) -> Moment? {
  if not truck.has_job() { return none }
  silent_at = truck.quiet_since + @patience.silence
  if truck.status is :waiting(since) {
    min(silent_at, since + @patience.wait_limit(truck))
  } else {
    silent_at
  }
}
