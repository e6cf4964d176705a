// The task that runs the pass. It answers inputs and timers, and hands all that has to be written
// to the other tasks.
import sockets
import tasks { Notify }
import unix { SignalKind }
import ../account
import ../board { Order }
import ../county { County, Lane, TruckId }
import ../history
import ../journal { Entry, Event }
import ../pass { Ending, Pass }
import ../radio { Input }
import ./account_saver { save_interval }
import ./complaints { complain, complain_of_noise }
import ./journal_keeper
import ./listener { Backlog }
import ./steady_clock { SteadyClock }
import ./transmitter

const stop_signals: List<SignalKind> = [:int, :term, :hup]

// After a signal or lost output, the reports that have been read get this long.
const backlog_patience = 3s

// What stays the same while the pass runs.
pub data Dispatcher {
  county: read County,
  clock: SteadyClock,
  account_path: Path?,
  has_journal: Bool,
  output_lost: Notify,
}

// Runs the pass until it ends or is paused, unless it's complete already. Returns its last account.
pub fn Dispatcher.run(self, edit pass: Pass) -> Text {
  var now = @clock.start
  if pass.ending is none {
    _ = sockets.until_signal(stop_signals, backlog_patience + 5s, () => {
      @listen_and_answer(edit pass)
    })

    now = @clock.now()
    @record(Entry { at: now, event: :ended(pass.ending else panic("the pass has stopped")) })
  }

  text = account.write(@county, pass, now)
  @save_account(text, now)
  account_saver.close()
  text
}

// Answers the inbox while the listener fills it. If the input ends, the output is lost or it's
// canceled before the pass has ended, it answers the backlog and then stops the pass.
fn Dispatcher.listen_and_answer(self, edit pass: Pass) {
  // A pass that has ended gives no more orders, and keeps its ending.
  claim before Pass.hear(state, _, _, _) { state.ending is none }
  claim before Pass.send(state, _, _, _, _) { state.ending is none }
  claim before Pass.wake(state, _, _) { state.ending is none }

  // No report or deadline waits for a disk.
  claim never uses files

  (_, unqueued) = tasks.cancel_on_wake(@output_lost, () => {
    tasks.race(() => @answer_inbox(edit pass), () => listener.listen(@county))
  })

  backlog = listener.take_backlog(unqueued)

  // A timer ended it, so these reports don't follow the end, as those after `office end` do.
  if pass.ending == :stalled { complain_of_unheard(backlog.inputs.size) }
  if pass.ending is not none { return }

  ending: Ending = if tasks.is_canceled() { :interrupted } else { :radio_closed }

  // A second Ctrl-C would otherwise end the program with the reports in hand.
  sockets.ignore_signals(stop_signals, () => {
    tasks.uncanceled(backlog_patience, () => @answer_backlog(edit pass, backlog))
  })

  pass.end(ending, has_journal: @has_journal)
}

// Answers each input and timer as it comes, until the pass ends, the input ends or it's canceled.
fn Dispatcher.answer_inbox(self, edit pass: Pass) {
  // A wait that ran out before a resume is ended before any report is heard.
  @answer_timer_if_due(edit pass, @clock.start)

  var next_save = @clock.now() + save_interval
  while pass.ending is none {
    deadline = min(pass.next_deadline(), next_save)
    heard = tasks.limit_waits(deadline - @clock.now(), listener.next_input)
    now = @clock.now()
    match heard {
      :ok(input) => @answer_input(edit pass, input, now)
      :done => return
      :not_yet => if tasks.is_canceled() { return }
    }

    @answer_timer_if_due(edit pass, now)
    if now >= next_save {
      if @account_path is not none { @save_account(account.write(@county, pass, now), now) }
      next_save = now + save_interval
    }
  }
}

// Answers as much as it can before the task's deadline, and owns up to the rest.
fn Dispatcher.answer_backlog(self, edit pass: Pass, backlog: Backlog) {
  for heard, input in backlog.inputs {
    if not tasks.yield_now() {
      complain_of_unheard(backlog.inputs.size - heard)
      break
    }

    @answer_input(edit pass, input, @clock.now())
    if pass.ending is not none { return }
  }

  if backlog.partial_line is some(number) {
    complain("ignored line {number}: it was only partly read")
  }
}

fn complain_of_unheard(count: Size) {
  if count == 0 { return }
  complain(if count == 1 { "1 report wasn't heard" } else { "{count} reports weren't heard" })
}

fn Dispatcher.answer_timer_if_due(self, edit pass: Pass, now: Moment) {
  if pass.ending is none and now >= pass.next_deadline() {
    @give_orders(:woke, pass.wake(@county, now), now)
  }
}

fn Dispatcher.answer_input(self, edit pass: Pass, input: Input, now: Moment) {
  match input {
    :message(message) => {
      event: Event = :heard(radio.message_text(@county, message).trim_end())
      @give_orders(event, pass.hear(@county, message, now), now)
    }
    :office_send(id, lane) => @answer_office_send(edit pass, id, lane, now)
    :office_end => pass.end(:office_ended)
  }
}

// One that's refused has changed nothing, so the journal doesn't need it.
fn Dispatcher.answer_office_send(self, edit pass: Pass, id: TruckId, lane: Lane, now: Moment) {
  orders = pass.send(@county, id, lane, now) catch obstacle {
    return complain_of_noise("can't send {@county.fleet[id].name}: {obstacle.description}")
  }

  @give_orders(:heard(radio.send_text(@county, id, lane).trim_end()), orders, now)
}

// Transmits the orders, and records them with the event that they answer.
fn Dispatcher.give_orders(self, take event: Event, orders: [Order], now: Moment) {
  for order in orders { transmitter.transmit_soon(radio.order_text(@county, order)) }
  @record(Entry { at: now, event, orders: radio.orders_text(@county, orders) })
}

fn Dispatcher.save_account(self, take text: Text, now: Moment) {
  path = @account_path else return
  @record(history.account_entry(path, text, now))
  account_saver.save_soon(text)
}

fn Dispatcher.record(self, take entry: Entry) {
  if @has_journal { journal_keeper.record_soon(entry) }
}
