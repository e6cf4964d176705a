// What the dispatcher knows of one truck, and how each of its reports changes that.
import ./county { JunctionId, Kilograms, Lane, TruckId }
import ./route { Step, is_connected, never_plows_wide_alone, salt_needed }

part radio_check

// For this long after a go, a repeated arrival is taken to have crossed it on the air.
const crossing_time = 30s

// An amount of salt is what the truck has left.
pub type Report =
  | ready(JunctionId, Kilograms)
  | drove(Lane)
  | cleared(Lane, Kilograms)
  | arrived(JunctionId)
  | refilled(Kilograms)
  | ping
  | copied  // It says `copy`, to show that it can hear.
  | down

// Why a truck has no work until it says that it's ready.
pub table Reason  | description: Str {
  not_checked_in  | "not checked in"
  silent          | "fell silent"
  down            | "broke down"
  low_salt        | "low on salt"
  off_route       | "off its route"
  road_blocked    | "road blocked"
  already_cleared | "lane already cleared"
  partner_late    | "partner is late"
  partner_lost    | "partner is not coming"
  radio_check     | "radio check"
}

pub type Status =
  | out(Reason)
  | in_service
  | waiting(since: Moment)       // It's at the start of a wide lane.
  | side_by_side(since: Moment)  // It was told to go, and hasn't finished that lane.

pub type Reply = carry_on | stop(Reason) | repeat_job

pub type Truck {
  pub readonly capacity: Kilograms,
  pub readonly at: JunctionId,
  pub readonly salt: Kilograms = 0,
  pub readonly steps: List<Step> = [],  // what's left of its assignment
  pub readonly status: Status = :out(:not_checked_in),
  pub readonly quiet_since: Moment = Moment.epoch(),
  pub readonly idle_metres: Int = 0,
  pub readonly refills: Int = 0,
  // Its salt is unchanged since its last refill.
  pub readonly is_topped_up: Bool = false,
  // Its last assignment ended in a wait for a partner who didn't come.
  pub readonly was_stood_up: Bool = false,
  // How many such waits it has had since its last go.
  pub readonly missed_meetings: Size = 0,
  // How many `job` lines it has been sent since it last said `copy` or reported progress.
  pub readonly unanswered_jobs: Size = 0,
  // It has been told "radio check", and hasn't answered.
  pub readonly owes_copy: Bool = false,
  pub readonly last_report: Report = :ping,  // not counting pings and copies
  // The driving that came next in a job that it has lost, and that it may have done unreported.
  lost_way: List<Lane> = [],
}
  // No assignment needs more salt than the truck carries.
  claim @steps.sum(step => step.salt()) <= @salt

  claim is_connected(@at, @steps) and never_plows_wide_alone(@steps)

  // A truck that's out holds no work.
  claim if @status is :out(_) { @steps.is_empty() }
  claim if @owes_copy { @status is :out(_) }

  claim if @status is :waiting(_) | :side_by_side(_) {
    @steps.size > 0 and @steps[0] is :plow_with(_, _)
  }

// `at` means nothing until the truck checks in.
pub fn Truck.new(capacity: Kilograms, at: JunctionId) -> Truck { Truck { capacity, at } }

pub fn Truck.has_job(self) -> Bool { not @steps.is_empty() }

pub fn Truck.is_free(self) -> Bool { @status is :in_service and not @has_job() }

// Where it will be, and with how much salt, once it has done its steps.
pub fn Truck.destination(self) -> JunctionId { @steps.last()?.end() else @at }

pub fn Truck.spare_salt(self) -> Int { @salt - salt_needed(@steps) }

pub fn Truck.is_under_half_full(self) -> Bool { 2 * @salt < @capacity }

// The depot of the refill step that this report would finish, if it would finish one.
pub fn Truck.refill_ended_by(self, report: Report) -> JunctionId? {
  if report is not :refilled(_) or @is_repeat(report) { return none }
  @steps[try @reported_step(report)].end()
}

// The wide lane that it's waiting at, and the partner that it's waiting for.
pub fn Truck.awaited(self) -> (Lane, TruckId)? {
  if @status is :waiting(_) and @steps[0] is :plow_with(lane, partner) {
    (lane, partner)
  } else {
    none
  }
}

// Nothing but driving lies between it and the wide lane, and it hasn't been told to go.
pub spec fn Truck.is_due_at(self, lane: Lane, partner: TruckId) -> Bool {
  @status is :in_service | :waiting(_)
    and @steps.first_where(step => step is not :drive(_)) == :plow_with(lane, partner)
}

// Such a truck holds no work, and can be given none.
pub spec fn Truck.has_failed_radio_check(self) -> Bool { @owes_copy and @unanswered_jobs >= 3 }

// It's just as it was `before`, but its silence counts from now.
pub spec fn Truck.is_excused(self, before: Truck, now: Moment) -> Bool {
  @quiet_since == now and identical(Truck { ..self, quiet_since: before.quiet_since }, before)
}

// It holds no work and has to check in, but its record from `before` is kept.
pub spec fn Truck.has_gone_home(self, before: Truck) -> Bool {
  @status == :out(:not_checked_in)
    and @steps.is_empty()
    and (@idle_metres, @refills, @salt) == (before.idle_metres, before.refills, before.salt)
    and (@owes_copy, @unanswered_jobs) == (before.owes_copy, before.unanswered_jobs)
}

// Whether it may be booked for a wide lane after its job. A truck has one meeting ahead of it at a
// time, so no ring of trucks can wait for each other.
pub fn Truck.is_bookable(self) -> Bool {
  ahead = if @status is :side_by_side(_) { @steps[1..] } else { @steps[..] }
  @status is not :out(_) and ahead.all(step => step is :drive(_) | :plow(_))
}

pub fn Truck.can_take(self, steps: [Step]) -> Bool {
  @status is not :out(_)
    and salt_needed(steps) <= @spare_salt()
    and is_connected(@destination(), steps)
    and never_plows_wide_alone(steps)
}

// Adds steps after those that the truck has.
pub fn Truck.assign(edit self, steps: [Step], now: Moment) {
  require @can_take(steps)
  claim @steps == old @steps + steps and @status == old @status
  claim @unanswered_jobs == old @unanswered_jobs + if (old @steps).is_empty() { 1 } else { 0 }

  if not @has_job() {
    @quiet_since = now  // A truck needn't talk while it has nothing to do.
    @unanswered_jobs += 1
  }

  @was_stood_up = false
  @steps.extend(steps)
}

pub fn Truck.take_back(edit self, reason: Reason) {
  claim @status == :out(reason)
  claim @missed_meetings == old @missed_meetings + if reason is :partner_late { 1 } else { 0 }

  if @has_job() { @lost_way = driving_ahead(@steps) }
  @steps.clear()
  @status = :out(reason)
  if reason is :partner_late {
    @was_stood_up = true
    @missed_meetings += 1
  }
}

// Nobody was listening until now, so its silence so far isn't held against it.
pub fn Truck.excuse_silence(edit self, now: Moment) { @quiet_since = now }

pub fn Truck.go(edit self, now: Moment) {
  require @status is :waiting(_)
  claim @status is :side_by_side(_) and @steps == old @steps and @missed_meetings == 0

  @status = :side_by_side(now)
  @missed_meetings = 0
}

pub fn Truck.hear(edit self, report: Report, now: Moment) -> Reply {
  // A truck keeps its work only if the salt that it has just reported covers that work.
  claim if report is :ready(_, salt) { @salt == salt }
  claim if report is :cleared(_, salt) | :refilled(salt) and report != old @last_report {
    @steps.sum(step => step.salt()) <= salt and (@status is :out(_) or @salt == salt)
  }

  // What the claims here let off as a repeat really is the last thing that it said.
  claim @last_report == if report is :ping | :copied { old @last_report } else { report }

  // A wait begins only when the truck says that it has arrived, and nothing it says extends one.
  claim if @status is :waiting(since) {
    if old @status is :waiting(began) {
      since == began and @steps == old @steps
    } else {
      since == now and report == :arrived(@steps[0].start())
    }
  }

  claim if report is :arrived(junction) and @status is :waiting(_) { junction == @steps[0].start() }
  claim if @status is :side_by_side(_) { old @status is :side_by_side(_) }

  // A truck that's at work with no job is told to stop, unless it's only repeating itself.
  claim if @status is :out(_) and report is not (:ping | :copied) and report != old @last_report {
    result is :stop(_)
  }

  // An arrival where it's due always counts.
  claim every lane: Lane {
    every partner: TruckId {
      if (old self).is_due_at(lane, partner) and report == :arrived(lane.from) {
        result is :carry_on
          and @awaited() == (lane, partner)
          and @steps.last() == (old @steps).last()
      }
    }
  }

  // It keeps all its plowing but the lane that it reports, unless it's stopped and keeps none.
  claim if result is :stop(_) { @steps.is_empty() }
  claim every step in old @steps {
    if result is not :stop(_) and step is :plow(lane) | :plow_with(lane, _) {
      @steps.has(step) or report is :cleared(done, _) and done.id == lane.id
    }
  }

  // A report that's only of moving changes nothing but where it is.
  claim if report is :ping | :copied | :drove(_) and result is :carry_on {
    @status == old @status
      and @salt == old @salt
      and every step in old @steps { step is :drive(_) or @steps.has(step) }
  }

  // A `ready` gets a radio check just when three jobs are unanswered, and any other answer that
  // leaves it holding work counts as one more. So saying `ready` can't keep work for good.
  claim if report is :ready(_, _) {
    (result is :stop(:radio_check)) == (old @unanswered_jobs >= 3)
      and @unanswered_jobs == old @unanswered_jobs + if @steps.is_empty() { 0 } else { 1 }
  }

  claim if report is :ping | :down { @unanswered_jobs == old @unanswered_jobs }

  // Nothing but a copy ends a radio check, and that gets no answer.
  claim if result is :stop(:radio_check) { @owes_copy }
  claim if report is :copied { @unanswered_jobs == 0 }
  claim if (old self).has_failed_radio_check() {
    if report is :copied { result is :carry_on } else { @has_failed_radio_check() }
  }

  // Nothing that it says gives it work.
  claim every step in @steps { (old @steps).has(step) }

  @quiet_since = now
  reply: Reply = if @is_repeat(report) { :carry_on } else { @answer(report, now) }
  @track_radio_check(report, reply)
  reply
}

// A driver who isn't sure of being heard says it again.
fn Truck.is_repeat(self, report: Report) -> Bool {
  report is :drove(_) | :cleared(_, _) | :refilled(_) and report == @last_report
}

fn Truck.answer(edit self, report: Report, now: Moment) -> Reply {
  if report is not (:ping | :copied) { @last_report = report }
  if report is :drove(lane) { @idle_metres += lane.length }
  if report is :refilled(_) { @refills += 1 }

  match report {
    :ready(at, salt) => @check_in(at, salt)
    :down => @stop(:down)
    :ping | :copied => @reply_to_call(report)
    :drove(_) | :cleared(_, _) | :arrived(_) | :refilled(_) => @follow(report, now)
  }
}

// A truck that's out may have missed its order to stop. One that's down may only be calling, and
// one that answers a radio check has heard.
fn Truck.reply_to_call(self, report: Report) -> Reply {
  :out(reason) = @status else return :carry_on
  if reason is :down or @is_answer_to_radio_check(report) { :carry_on } else { :stop(reason) }
}

fn Truck.stop(edit self, reason: Reason) -> Reply {
  @take_back(reason)
  :stop(reason)
}

// A truck that's stopped for what it says in its `ready` needn't say that again.
fn Truck.check_in(edit self, at: JunctionId, salt: Kilograms) -> Reply {
  reply = @reply_to_ready(at, salt)
  if reply is :stop(reason) { @take_back(reason) }
  @count_lost_way(:ready(at, salt))
  if salt != @salt { @is_topped_up = false }
  @at = at
  @salt = salt
  if reply is not :stop(:radio_check) { @return_to_service() }
  reply
}

fn Truck.reply_to_ready(self, at: JunctionId, salt: Kilograms) -> Reply {
  if @is_due_radio_check() { return :stop(:radio_check) }
  if not @has_job() { return :carry_on }
  if salt < salt_needed(@steps) { return :stop(:low_salt) }
  if at != @at or @status is not :in_service { return :stop(:off_route) }

  // A truck that's ready where its steps begin has missed them, or its report crossed them.
  :repeat_job
}

// Moves the truck along its assignment, or takes the assignment back if the report doesn't fit it.
fn Truck.follow(edit self, report: Report, now: Moment) -> Reply {
  if @crosses_go(report, now) { return :carry_on }
  index = @reported_step(report) else {
    reply: Reply = if @status is :out(reason) { :stop(reason) } else { @stop(:off_route) }
    @count_lost_way(report)
    return reply
  }

  if report is :arrived(_) and @status is :waiting(_) { return :carry_on }
  @idle_metres += @steps[..index].sum(step => step.length())

  if report is :arrived(junction) {
    @at = junction
    @steps.remove_range(0, index)
    @status = :waiting(now)
    return :carry_on
  }

  @at = @steps[index].end()
  @steps.remove_range(0, index + 1)
  @status = :in_service
  if report is :cleared(_, salt) | :refilled(salt) {
    @is_topped_up = report is :refilled(_) or @is_topped_up and salt == @salt
    is_low = salt < salt_needed(@steps)
    if is_low { @take_back(:low_salt) }
    @salt = salt
    if is_low { return :stop(:low_salt) }
  }

  :carry_on
}

// A report from along the way that it lost implies the driving up to there.
fn Truck.count_lost_way(edit self, report: Report) {
  seen_at = match report {
    :ready(at, _) | :arrived(at) => at
    :drove(lane) | :cleared(lane, _) => lane.from
    :refilled(_) | :ping | :copied | :down => return
  }

  passed = if @lost_way.find_where(lane => lane.to == seen_at) is some(index) {
    index + 1
  } else {
    0
  }

  @idle_metres += @lost_way[..passed].sum(lane => lane.length)
  keeps_to_it = report is :drove(lane) | :cleared(lane, _) and @lost_way.get(passed) == lane
  if keeps_to_it { @lost_way.remove_range(0, passed + 1) } else { @lost_way.clear() }
}

fn driving_ahead(steps: [Step]) -> List<Lane> {
  end = steps.find_where(step => step is not :drive(_)) else steps.size
  steps[..end].filter_map(step => step.lane())
}

fn Truck.crosses_go(self, report: Report, now: Moment) -> Bool {
  @status is :side_by_side(since) and report == :arrived(@at) and now < since + crossing_time
}

// A report may skip the driving that came before it, but never any plowing.
fn Truck.reported_step(self, report: Report) -> Size? {
  claim if result is some(index) { index < @steps.size and fits(report, @steps[index], @status) }
  claim every i in 0..@steps.size {
    if @steps[..i].all(step => step is :drive(_)) and fits(report, @steps[i], @status) {
      result is some(index) and index <= i
    }
  }

  claim if result is some(index) { @steps[..index].all(step => step is :drive(_)) }

  for index, step in @steps {
    if fits(report, step, @status) { return index }
    if step is not :drive(_) { break }
  }

  none
}

fn fits(report: Report, step: Step, status: Status) -> Bool {
  match (report, step) {
    (:drove(lane), :drive(next)) => lane.id == next.id
    (:cleared(lane, _), :drive(next) | :plow(next)) => lane.id == next.id
    (:cleared(lane, _), :plow_with(next, _)) => lane.id == next.id and status is :side_by_side(_)
    // A truck that missed its go is too late to follow the other one.
    (:arrived(junction), :plow_with(next, _)) =>
      junction == next.from and status is not :side_by_side(_)
    (:refilled(_), :refill(_)) => true
    else => false
  }
}
