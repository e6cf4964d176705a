// One plowing pass, from the first report to its end. The caller supplies the time.
import ./board { Board, Message, Order, Patience }
import ./county { County, Metres }
import ./planner { Planner }

// The pass is given up once no truck has had anything to do for `give_up`.
pub data Settings { stretch: Metres, patience: Patience, give_up: Duration }

pub table Ending | description: Str {
  all_cleared    | "every lane is cleared"
  stalled        | "no truck could do what remains"
  radio_closed   | "the radio closed"
  interrupted    | "it was interrupted"
}

pub type Pass {
  pub readonly began: Moment,
  pub readonly board: Board,
  pub readonly ending: Ending? = none,
  planner: Planner,
  give_up: Duration,
  last_busy: Moment,
}

pub fn Pass.new(county: County, settings: Settings, now: Moment) -> Pass {
  Pass {
    began: now,
    board: Board.new(county, settings.patience),
    planner: Planner.new(county, settings.stretch),
    give_up: settings.give_up,
    last_busy: now,
  }
}

pub fn Pass.hear(edit self, county: County, message: Message, now: Moment) -> List<Order> {
  if @board.has_jobs() or shows_truck_at_work(@board, message) { @last_busy = now }
  orders = @board.hear(message, now)
  if @board.ledger.is_complete() {
    @ending = :all_cleared
    return orders
  }

  // These are most of the messages, and they free no truck and no lane unless a truck is stopped.
  if message is :report(_, :ping | :drove(_)) and orders.is_empty() { return orders }
  orders + @planner.hand_out(county, edit @board, now)
}

// A truck that was told to stop has no job, but it may have a long lane to finish.
fn shows_truck_at_work(board: Board, message: Message) -> Bool {
  message is :report(id, :ping | :drove(_) | :cleared(_, _))
    and board.trucks[id].status is :out(reason)
    and reason is not (:down | :not_checked_in)
}

// When `wake` should be called, if no message comes first.
pub fn Pass.next_deadline(self) -> Moment { @board.next_deadline() else (@last_busy + @give_up) }

pub fn Pass.wake(edit self, county: County, now: Moment) -> List<Order> {
  if @board.has_jobs() { @last_busy = now }
  is_last_chance = now >= @last_busy + @give_up
  stops = @board.review(now)
  jobs = @planner.hand_out(county, edit @board, now, is_last_chance)
  if is_last_chance and not @board.has_jobs() { @ending = :stalled }
  stops + jobs
}

// Ends the pass for a reason that comes from outside, unless it has ended already.
pub fn Pass.end(edit self, ending: Ending) {
  require ending is :radio_closed | :interrupted

  if @ending is none { @ending = ending }
}
