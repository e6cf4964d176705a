// Runs a pass against real trucks. Tasks of their own listen, dispatch, transmit, save, keep
// the journal and complain, so reports and deadlines are still handled while an output or the disk
// is stuck.
import io
import queue
import sockets
import system
import tasks { Notify }
import unix { SignalKind }
import ./account
import ./board { Order }
import ./county { County, Lane, TruckId }
import ./history
import ./journal { Entry, Event }
import ./journal_file { Writer }
import ./live/account_saver { Accounts, save_interval }
import ./live/complaints { Complaints, Waiting, complain, complain_of_noise, with_complaints }
import ./live/journal_keeper { Entries, with_journal }
import ./live/listener { Backlog, Inbox }
import ./live/steady_clock { SteadyClock }
import ./live/transmitter { Outbox, transmit_soon }
import ./pass { Ending, Pass }
import ./radio { Input }

const stop_signals: List<SignalKind> = [:int, :term, :hup]

// After a signal or lost output, the reports that have been read get this long.
const backlog_patience = 3s

pub data Files { account: Path?, journal: Path? }

// A pass whose files are ready. It has a writer if it has a journal.
pub data Session { pass: Pass, clock: SteadyClock, files: Files, writer: Writer? = none }

pub data Outcome { is_complete: Bool, was_output_lost: Bool }

pub fn run(county: County, take session: Session) -> Outcome {
  ((text, was_saved), was_sent) =
    run_tasks(county, edit session.pass, session.clock, session.files, edit session.writer)
  keeps_account = session.files.account is not none
  is_behind = session.writer is some(writer) and writer.is_behind

  // Standard error is the last place that the account can go.
  if not was_saved and (keeps_account or not was_sent) { io.print_error(text) }
  Outcome {
    is_complete: session.pass.ending == :all_cleared,
    was_output_lost: not was_sent or keeps_account and not was_saved or is_behind,
  }
}

// Returns the account and whether it's in its file, and whether all the output was written.
fn run_tasks(
  county: County,
  edit pass: Pass,
  clock: SteadyClock,
  files: Files,
  edit writer: Writer?,
) -> ((Text, Bool), Bool) {
  // A write to the log would hold up every task until somebody read it.
  claim never uses Log except [complaints.write]

  output_lost = Notify.new()
  with Inbox = queue.Queue<Input>.new(1024),
      Outbox = queue.Queue<Text>.new(system.no_limit),
      Accounts = queue.Queue<Text>.new(system.no_limit),
      Entries = queue.Queue<Entry>.new(system.no_limit),
      Complaints = Waiting.new() {
    with_complaints(
      () => with_journal(
        edit writer,
        () => tasks.all(
          () => {
            (text, was_saved) = tasks.all(
              () => see_through(county, edit pass, clock, files, output_lost),
              () => files.account is some(path) and account_saver.keep_saving(path),
            )

            if not pass.is_paused { transmit_soon(radio.sign_off) }
            if files.account is none { transmit_soon("\n" + text) }
            transmitter.close()
            (text, was_saved)
          },
          () => transmitter.keep_transmitting(output_lost),
        ),
      )
    )
  }
}

// Runs the pass until it ends or is paused, unless it's complete already. Returns its account.
fn see_through(
  county: County,
  edit pass: Pass,
  clock: SteadyClock,
  files: Files,
  output_lost: Notify,
) -> Text {
  var now = clock.start
  if pass.ending is none {
    _ = sockets.until_signal(stop_signals, backlog_patience + 5s, () => {
      follow_radio(county, edit pass, clock, files, output_lost)
    })

    now = clock.now()
    record(files, Entry { at: now, event: :ended(pass.ending else panic("the pass has stopped")) })
  }

  text = account.write(county, pass, now)
  save_account(files, text, now)
  account_saver.close()
  text
}

// Stops the pass at the end of the input, at lost output or at a cancel, unless it ends first.
fn follow_radio(
  county: County,
  edit pass: Pass,
  clock: SteadyClock,
  files: Files,
  output_lost: Notify,
) {
  // A pass that has ended gives no more orders, and keeps its ending.
  claim before Pass.hear(state, _, _, _) { state.ending is none }
  claim before Pass.send(state, _, _, _, _) { state.ending is none }
  claim before Pass.wake(state, _, _) { state.ending is none }

  // No report or deadline waits for a disk.
  claim never uses files

  (_, unqueued) = tasks.cancel_on_wake(output_lost, () => {
    tasks.race(() => dispatch(county, edit pass, clock, files), () => listener.listen(county))
  })

  backlog = listener.take_backlog(unqueued)

  // A timer ended it, so these reports don't follow the end, as those after `office end` do.
  if pass.ending == :stalled { complain_of_unheard(backlog.inputs.size) }
  if pass.ending is not none { return }

  ending: Ending = if tasks.is_canceled() { :interrupted } else { :radio_closed }

  // A second Ctrl-C would otherwise end the program with the reports in hand.
  sockets.ignore_signals(stop_signals, () => {
    tasks.uncanceled(backlog_patience, () => hear_backlog(county, edit pass, clock, files, backlog))
  })

  pass.end(ending, has_journal: files.journal is not none)
}

// Returns when the pass ends, the input ends or it's canceled.
fn dispatch(county: County, edit pass: Pass, clock: SteadyClock, files: Files) {
  // A wait that ran out before a resume is ended before any report is heard.
  if pass.ending is none and clock.start >= pass.next_deadline() {
    answer(county, files, clock.start, :woke, pass.wake(county, clock.start))
  }

  var next_save = clock.now() + save_interval
  while pass.ending is none {
    deadline = min(pass.next_deadline(), next_save)
    heard = tasks.limit_waits(deadline - clock.now(), () => listener.next_input())
    now = clock.now()
    match heard {
      :ok(input) => hear(county, edit pass, files, now, input)
      :done => return
      :not_yet => if tasks.is_canceled() { return }
    }

    if pass.ending is none and now >= pass.next_deadline() {
      answer(county, files, now, :woke, pass.wake(county, now))
    }

    if now >= next_save {
      if files.account is not none { save_account(files, account.write(county, pass, now), now) }
      next_save = now + save_interval
    }
  }
}

// Hears as much as it can before the task's deadline, and owns up to the rest.
fn hear_backlog(
  county: County,
  edit pass: Pass,
  clock: SteadyClock,
  files: Files,
  backlog: Backlog,
) {
  for heard, input in backlog.inputs {
    if not tasks.yield_now() {
      complain_of_unheard(backlog.inputs.size - heard)
      break
    }

    hear(county, edit pass, files, clock.now(), input)
    if pass.ending is not none { return }
  }

  if backlog.partial_line is some(number) {
    complain("ignored line {number}: it was only partly read")
  }
}

fn complain_of_unheard(count: Size) {
  if count == 0 { return }
  complain(if count == 1 { "1 report wasn't heard" } else { "{count} reports weren't heard" })
}

fn hear(county: County, edit pass: Pass, files: Files, now: Moment, input: Input) {
  match input {
    :message(message) => {
      event: Event = :heard(radio.message_text(county, message).trim_end())
      answer(county, files, now, event, pass.hear(county, message, now))
    }
    :office_send(id, lane) => answer_office_send(county, edit pass, files, now, id, lane)
    :office_end => pass.end(:office_ended)
  }
}

fn answer(county: County, files: Files, now: Moment, take event: Event, orders: [Order]) {
  for order in orders { transmit_soon(radio.order_text(county, order)) }
  record(files, Entry { at: now, event, orders: radio.orders_text(county, orders) })
}

// One that's refused has changed nothing, so the journal doesn't need it.
fn answer_office_send(
  county: County,
  edit pass: Pass,
  files: Files,
  now: Moment,
  id: TruckId,
  lane: Lane,
) {
  orders = pass.send(county, id, lane, now) catch obstacle {
    return complain_of_noise("can't send {county.fleet[id].name}: {obstacle.description}")
  }

  answer(county, files, now, :heard(radio.send_text(county, id, lane).trim_end()), orders)
}

fn save_account(files: Files, take text: Text, now: Moment) {
  path = files.account else return
  record(files, history.account_entry(path, text, now))
  account_saver.save_soon(text)
}

fn record(files: Files, take entry: Entry) {
  if files.journal is not none { journal_keeper.record_soon(entry) }
}
