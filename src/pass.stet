// One plowing pass, from the first report to its end. The caller supplies the time.
import ./board { Board, Message, Obstacle, Order, Patience }
import ./county { County, Lane, Metres, TruckId }
import ./planner { Planner }
import ./route { Step, plows_only }

// The pass is given up once no truck has had anything to do for `give_up`.
pub data Settings { stretch: Metres, patience: Patience, give_up: Duration }

pub table Ending | description: Str {
  all_cleared    | "every lane is cleared"
  stalled        | "no truck could do what remains"
  radio_closed   | "the radio closed"
  interrupted    | "it was interrupted"
  office_ended   | "the office ended it"
}

pub type Pass {
  pub readonly began: Moment,
  pub readonly board: Board,
  pub readonly ending: Ending? = none,
  // It has stopped for its `ending`, but the trucks haven't been told, and carry on.
  pub readonly is_paused: Bool = false,
  planner: Planner,
  give_up: Duration,
  last_busy: Moment,
}
  // The command never reports success while a lane is under snow.
  claim if @ending == :all_cleared {
    every progress in @board.ledger.lanes.items { progress is :cleared(_) }
  }

pub fn Pass.new(county: County, settings: Settings, now: Moment) -> Pass {
  Pass {
    began: now,
    board: Board.new(county, settings.patience),
    planner: Planner.new(county, settings.stretch),
    give_up: settings.give_up,
    last_busy: now,
  }
}

pub fn Pass.hear(edit self, county: County, message: Message, now: Moment) -> List<Order> {
  // The board hears the message once, and its whole answer is sent, followed only by assignments.
  // So the claims on `Board.hear` hold of the command's answer.
  claim Board.hear.calls.size == 1
  claim before Board.hear(board, heard, at) {
    identical(board, old @board) and heard == message and at == now
  }

  claim every Board.hear(board, _, _) returned answer {
    result.starts_with(answer) and @board.has_only_assigned(board, result[answer.size..], now)
  }

  // Work is handed out in the same answer whenever a truck, lane, road or depot may have come free.
  claim after Board.hear returned _ {
    Planner.hand_out called or @ending == :all_cleared or @board.has_freed_nothing_since(old @board)
  }

  claim @board.has_noted_roads(message, old @board)
  claim @board.accounts_for_work(old @board, message, result)
  claim if @board.patience.leaves_time(now) { @board.is_up_to_date(now) }
  claim if @board.ledger.is_complete() { @ending == :all_cleared } else { @ending == old @ending }

  if @board.has_jobs() or shows_truck_at_work(@board, message) { @last_busy = now }
  orders = @board.hear(message, now)
  if @board.ledger.is_complete() {
    @ending = :all_cleared
    return orders
  }

  // These are most of the messages, and they free no lane unless a truck is stopped.
  is_routine =
    message is :report(id, :ping | :copied | :drove(_)) and not @board.trucks[id].is_free()
  if is_routine and orders.is_empty() { return orders }
  orders + @planner.hand_out(county, edit @board, now)
}

// A truck that was told to stop has no job, but it may have a long lane to finish.
fn shows_truck_at_work(board: Board, message: Message) -> Bool {
  message is :report(id, :ping | :copied | :drove(_) | :cleared(_, _))
    and board.trucks[id].status is :out(reason)
    and reason is not (:down | :not_checked_in)
}

// The office adds a lane to a truck's work. No truck is stopped here, so a limit that has just run
// out is left to `wake`.
pub fn Pass.send(edit self, county: County, id: TruckId, lane: Lane, now: Moment) -> List<Order> {
  // It's carried out just when the board allows it and a way is found.
  claim succeeds == ((old @board).may_send(id, lane) and Planner.steps_for_send returned some(_))

  // A refusal changes nothing, and no send takes work from a truck.
  claim if fails {
    identical(self, old self)
  } else {
    @board.has_only_assigned(old @board, result, now)
  }

  // The first order puts that lane, and no other, straight after the work that the truck had.
  claim if succeeds {
    had = (old @board).trucks[id].steps
    result.first() is some(order)
      and order is :job(to, steps) | :then(to, steps)
      and to == id
      and (order is :job(_, _)) == had.is_empty()
      and plows_only(steps, lane)
      and @board.trucks[id].steps.starts_with(had + steps)
  }

  claim if succeeds { Planner.hand_out called }
  claim @ending == old @ending
  claim if @board.patience.leaves_time(now) and (old @board).is_up_to_date(now) {
    @board.is_up_to_date(now)
  }

  if @board.obstacle_to_send(id, lane) is some(obstacle) { fail obstacle }
  steps = @planner.steps_for_send(@board, id, lane) else fail Obstacle.no_way
  order = @board.assign(id, steps, now)

  // The truck may now end up where another lacks a partner, or hold a street that barred the way.
  [order] + @planner.hand_out(county, edit @board, now)
}

// When `wake` should be called, if no message comes first.
pub fn Pass.next_deadline(self) -> Moment {
  // It's no later than any truck's limit for waiting or for silence.
  claim every truck in @board.trucks.items {
    if truck.status is :waiting(since) {
      result <= since + @board.patience.wait * (1 + truck.missed_meetings)
    }
  }

  claim every truck in @board.trucks.items {
    if truck.steps.size > 0 { result <= truck.quiet_since + @board.patience.silence }
  }

  @board.next_deadline() else (@last_busy + @give_up)
}

pub fn Pass.wake(edit self, county: County, now: Moment) -> List<Order> {
  // The board is reviewed once, and all its stops are sent, followed only by assignments.
  claim Board.review.calls.size == 1
  claim before Board.review(board, at) { identical(board, old @board) and at == now }
  claim every Board.review(board, _) returned stops {
    result.starts_with(stops) and @board.has_only_assigned(board, result[stops.size..], now)
  }

  claim after Board.review returned _ { Planner.hand_out called }
  claim @board.accounts_for_work(old @board, none, result)
  claim if @board.patience.leaves_time(now) { @board.is_up_to_date(now) }

  // The pass is never given up on a truck that has work, or before its time.
  claim if @ending != old @ending {
    @ending == :stalled and not @board.has_jobs() and now >= @last_busy + @give_up
  }

  if @board.has_jobs() { @last_busy = now }
  is_last_chance = now >= @last_busy + @give_up
  stops = @board.review(now)
  jobs = @planner.hand_out(county, edit @board, now, is_last_chance)
  if is_last_chance and not @board.has_jobs() { @ending = :stalled }
  stops + jobs
}

// Ends the pass for a reason that comes from outside, unless it has ended already. One with a
// journal can be resumed, so losing touch with the trucks only pauses it.
pub fn Pass.end(edit self, ending: Ending, has_journal: Bool = false) {
  require ending is :radio_closed | :interrupted | :office_ended
  claim @ending == (old @ending else ending)
  claim if old @ending is none { @is_paused == (has_journal and ending != :office_ended) }

  if @ending is not none { return }
  @ending = ending
  @is_paused = has_journal and ending is :radio_closed | :interrupted
}

// Goes on after a pause, a crash or an ending that left lanes under snow.
pub fn Pass.resume(edit self, settings: Settings, now: Moment) {
  require @ending != :all_cleared
  claim @ending is none and @began == old @began
  claim identical(@board.ledger, old @board.ledger)
    and identical(@board.blocked, old @board.blocked)
  claim @board.trucks.items.size == old @board.trucks.items.size

  // Unless the crews were told "all done", nothing changes but when silence counts from.
  claim if old @ending is none or old @is_paused {
    identical(@board.dry, old @board.dry) and every i in 0..@board.trucks.items.size {
      @board.trucks.items[i].is_excused((old @board).trucks.items[i], now)
    }
  } else {
    @board.dry.is_empty() and every i in 0..@board.trucks.items.size {
      @board.trucks.items[i].has_gone_home((old @board).trucks.items[i])
    }
  }

  if @ending is not none and not @is_paused { @board.send_home() }
  @board.resume(settings.patience, now)
  @planner.set_stretch(settings.stretch)
  @give_up = settings.give_up
  @last_busy = now
  @ending = none
  @is_paused = false
}

// The rest is for replaying a journal. That has the jobs that were given, so the planner isn't
// asked again, and a replay doesn't depend on its speed or its choices.

// The board's own answer to a message, or to a timer if there's none.
pub fn Pass.recall(edit self, message: Message?, now: Moment) -> List<Order> {
  claim @board.ledger.keeps_clearings_of(old @board.ledger)
  claim every i in 0..@board.ledger.lanes.items.size {
    if @board.ledger.lanes.items[i] is :cleared(clearing) {
      (old @board).ledger.lanes.items[i] is :cleared(_)
        or message is some(:report(id, :cleared(lane, _)))
          and (Int(lane.id), id, now) == (i, clearing.by, clearing.at)
    }
  }

  orders = if message is some(heard) { @board.hear(heard, now) } else { @board.review(now) }
  if @board.ledger.is_complete() { @ending = :all_cleared }
  orders
}

// Returns none if the assignment would break a rule.
pub fn Pass.recall_assignment(edit self, id: TruckId, steps: [Step], now: Moment) -> Order? {
  is_allowed = not steps.is_empty() and steps.all(step => @board.allows(id, step))
  if not is_allowed or not @board.trucks[id].can_take(steps) { return none }
  @board.assign(id, steps, now)
}

// Returns false if the pass can't have ended that way.
pub fn Pass.recall_ending(edit self, ending: Ending) -> Bool {
  match ending {
    :all_cleared => {}
    :stalled => if @ending is none and not @board.has_jobs() { @ending = :stalled }
    :radio_closed | :interrupted | :office_ended => @end(ending, has_journal: true)
  }

  @ending == ending
}
