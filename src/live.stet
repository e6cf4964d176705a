// Runs a pass against real trucks. Tasks of their own listen, dispatch, transmit, save, keep
// the journal and complain, so reports and deadlines are still handled while an output or the disk
// is stuck.
import cores
import io
import queue
import sockets
import streams
import system
import tasks
import ./account
import ./board { Order }
import ./county { County, Lane, TruckId }
import ./history
import ./journal { Entry, Event }
import ./journal_file { Writer }
import ./pass { Pass }
import ./radio { Input }

const save_interval = 1m
const retry_interval = 500ms

// A journal that takes this long gets a complaint, and at the end it's given no longer.
const journal_patience = 5s

const byte_order_mark = "\u{feff}"

shared port Inbox = queue.Queue<Input> { handle }
shared port Outbox = queue.Queue<Text> { handle }
shared port Accounts = queue.Queue<Text> { handle }
shared port Entries = queue.Queue<Entry> { handle }
shared port Complaints = queue.Queue<Text> { handle }

fn inbox(take request: queue.Request<Input>) -> queue.Response<Input> { Inbox.handle(request) }

fn outbox(take request: queue.Request<Text>) -> queue.Response<Text> { Outbox.handle(request) }

fn accounts(take request: queue.Request<Text>) -> queue.Response<Text> { Accounts.handle(request) }

fn entries(take request: queue.Request<Entry>) -> queue.Response<Entry> { Entries.handle(request) }

fn complaints(take request: queue.Request<Text>) -> queue.Response<Text> {
  Complaints.handle(request)
}

// The time of day, as it was at the start plus the time since. Setting the clock moves no deadline.
pub type SteadyClock { pub readonly start: Moment, start_reading: MonotonicTime }

pub fn SteadyClock.new(start: Moment) -> SteadyClock {
  SteadyClock { start, start_reading: Clock.monotonic() }
}

fn SteadyClock.now(self) -> Moment { @start + (Clock.monotonic() - @start_reading) }

pub data Files { account: Path?, journal: Path? }

// A pass whose files are ready. It has a writer if it has a journal.
pub data Session { pass: Pass, clock: SteadyClock, files: Files, writer: Writer? = none }

pub data Outcome { is_complete: Bool, was_output_lost: Bool }

pub fn run(county: County, take session: Session) -> Outcome {
  ((text, was_saved), was_sent) =
    run_tasks(county, edit session.pass, session.clock, session.files, edit session.writer)
  keeps_account = session.files.account is not none
  is_behind = session.writer is some(writer) and writer.is_behind

  // Standard error is the last place that the account can go.
  if not was_saved and (keeps_account or not was_sent) { io.print_error(text) }
  Outcome {
    is_complete: session.pass.ending == :all_cleared,
    was_output_lost: not was_sent or keeps_account and not was_saved or is_behind,
  }
}

// Returns the account and whether it's in its file, and whether all the output was written.
fn run_tasks(
  county: County,
  edit pass: Pass,
  clock: SteadyClock,
  files: Files,
  edit writer: Writer?,
) -> ((Text, Bool), Bool) {
  // A write to the log would hold up every task until somebody read it.
  claim never uses Log except [write_complaints]

  with Inbox = queue.Queue<Input>.new(1024),
      Outbox = queue.Queue<Text>.new(system.no_limit),
      Accounts = queue.Queue<Text>.new(system.no_limit),
      Entries = queue.Queue<Entry>.new(system.no_limit),
      Complaints = queue.Queue<Text>.new(system.no_limit) {
    with_complaints(
      () => with_journal(
        edit writer,
        () => tasks.all(() => {
          (text, was_saved) = tasks.all(
            () => see_through(county, edit pass, clock, files),
            () => files.account is some(path) and keep_saving(path),
          )

          if not pass.is_paused { send(radio.sign_off) }
          if files.account is none { send("\n" + text) }
          queue.close(outbox)
          (text, was_saved)
        }, transmit),
      )
    )
  }
}

// Runs the pass until it ends or is paused, unless it's complete already. Returns its account.
fn see_through(county: County, edit pass: Pass, clock: SteadyClock, files: Files) -> Text {
  var now = clock.start
  if pass.ending is none {
    _ = sockets.until_signal([:int, :term, :hup], 5s, () => {
      tasks.cancel_when(() => dispatch(county, edit pass, clock, files), () => listen(county))
    })

    now = clock.now()
    record(files, Entry { at: now, event: :ended(pass.ending else panic("the pass has stopped")) })
  }

  text = account.write(county, pass, now)
  save_soon(files, text, now)
  queue.close(accounts)
  text
}

fn dispatch(county: County, edit pass: Pass, clock: SteadyClock, files: Files) {
  // A pass that has ended gives no more orders, and keeps its ending.
  claim before Pass.hear(state, _, _, _) { state.ending is none }
  claim before Pass.send(state, _, _, _, _) { state.ending is none }
  claim before Pass.wake(state, _, _) { state.ending is none }

  // No report or deadline waits for a disk.
  claim never uses files

  // A wait that ran out before a resume is ended before any report is heard.
  if pass.ending is none and clock.start >= pass.next_deadline() {
    answer(county, files, clock.start, :woke, pass.wake(county, clock.start))
  }

  has_journal = files.journal is not none
  var next_save = clock.now() + save_interval
  while pass.ending is none {
    deadline = min(pass.next_deadline(), next_save)
    heard = tasks.limit_waits(deadline - clock.now(), () => queue.pop(inbox))
    now = clock.now()
    match heard {
      :ok(:message(message)) => {
        event: Event = :heard(radio.message_text(county, message).trim_end())
        answer(county, files, now, event, pass.hear(county, message, now))
      }
      :ok(:office_send(id, lane)) => answer_send(county, edit pass, files, now, id, lane)
      :ok(:office_end) => return pass.end(:office_ended, has_journal)
      _ if tasks.is_canceled() => return pass.end(:interrupted, has_journal)
      :done => return pass.end(:radio_closed, has_journal)
      :not_yet => {}
    }

    if pass.ending is none and now >= pass.next_deadline() {
      answer(county, files, now, :woke, pass.wake(county, now))
    }

    if now >= next_save {
      if files.account is not none { save_soon(files, account.write(county, pass, now), now) }
      next_save = now + save_interval
    }
  }
}

fn answer(county: County, files: Files, now: Moment, take event: Event, orders: [Order]) {
  for order in orders { send(radio.order_text(county, order)) }
  record(files, Entry { at: now, event, orders: radio.orders_text(county, orders) })
}

// One that's refused has changed nothing, so the journal doesn't need it.
fn answer_send(
  county: County,
  edit pass: Pass,
  files: Files,
  now: Moment,
  id: TruckId,
  lane: Lane,
) {
  orders = pass.send(county, id, lane, now) catch obstacle {
    return complain("can't send {county.fleet[id].name}: {obstacle.description}")
  }

  answer(county, files, now, :heard(radio.send_text(county, id, lane).trim_end()), orders)
}

// It returns only when it's canceled, so that the last reports are handled after the input ends.
fn listen(county: County) {
  read_reports(county) catch e {
    if not tasks.is_canceled() { complain("can't read the reports: {e}") }
  }

  queue.close(inbox)
  _ = tasks.sleep(forever)
}

fn read_reports(county: County) {
  // The reader skips a longer line without keeping it. Its limit counts bytes that ours doesn't.
  var lines = streams.LineReader.new(byte_order_mark.size + radio.max_line_bytes + "\r\n".size)
  loop {
    parsed = {
      has_line = lines.next(() => io.read_stdin_chunk()) catch streams.LineTooLong(_) {
        fail radio.Refusal.too_long
      }

      if not has_line { return }
      line = lines.line()
      unmarked = if lines.number == 1 { line.strip_prefix(byte_order_mark) } else { none }
      radio.parse_input(county, unmarked else line)
    } catch radio.Refusal(refusal) {
      complain("ignored line {lines.number}: {refusal.message}")
      none
    }

    if parsed is some(input) { _ = queue.put(inbox, input) }
  }
}

// The outbox has no limit, and stays open until the sign-off, so this never waits or fails.
fn send(take text: Text) {
  if not queue.try_put(outbox, text) { panic("the outbox is open") }
}

// Returns whether everything was written. If it can't reach the trucks, the pass has to end.
fn transmit() -> Bool {
  while queue.pop(outbox) is :ok(text) {
    io.write_stdout(text) catch e {
      complain("can't send the orders: {e}")
      queue.close(inbox)
      return false
    }
  }

  true
}

// Like `send`, this never waits or fails.
fn save_soon(files: Files, take text: Text, now: Moment) {
  path = files.account else return
  record(files, history.account_entry(path, text, now))
  if not queue.try_put(accounts, text) { panic("the queue of accounts is open") }
}

// Returns whether the last account is in the file.
fn keep_saving(path: Path) -> Bool {
  var was_saved = false
  while queue.pop(accounts) is :ok(text) { was_saved = save(path, text) }
  was_saved
}

// A disk that fails is no reason to stop the plows. One that hangs is given until the next account.
fn save(path: Path, text: Str) -> Bool {
  tasks.limit_waits(
    save_interval,
    () => cores.without_blocking(() => io.save(path, text)),
  ) catch e {
    match e {
      io.Error(reason) => complain("can't save the account: {reason}")
      cores.Interrupted(_) => complain("can't save the account: the disk doesn't answer")
    }

    return false
  }

  true
}

// Like `send`, this never waits or fails.
fn record(files: Files, take entry: Entry) {
  if files.journal is none { return }
  if not queue.try_put(entries, entry) { panic("the queue of entries is open") }
}

// Runs `work` while its entries are written to any journal, and then waits a little for the last of
// them.
fn with_journal<R>(edit journal: Writer?, work: fn() -> R) -> R {
  edit writer = journal else return work()
  outcome = tasks.cancel_when_with(
    edit writer,
    () => {
      done = work()
      queue.close(entries)
      _ = tasks.sleep(journal_patience)
      done
    },
    lent => keep_journal(edit lent),
  )

  if writer.is_behind { complain("the journal lacks the last of the pass") }
  outcome
}

// Returns once the last entry is safe, or when it's canceled. What comes during one flush goes in
// the next.
fn keep_journal(edit writer: Writer) {
  var is_failing = false
  while writer.is_behind or queue.wait_for_item(entries) {
    for entry in queue.drain(entries) { writer.add(entry) }
    tasks.cancel_when(() => writer.flush(), complain_if_slow) catch e {
      if e is io.Error(reason) and not is_failing { complain("can't write the journal: {reason}") }
      is_failing = true
      if tasks.sleep(retry_interval) is :woke { continue }
      return
    }

    if replace(edit is_failing, false) { complain("the journal has caught up") }
  }
}

// A slow write isn't given up and tried again, since it might still land after the later ones.
fn complain_if_slow() {
  if tasks.sleep(journal_patience) is not :woke { return }
  complain("can't write the journal: the disk doesn't answer")
  _ = tasks.sleep(forever)
}

fn complain(message: Str) {
  if not queue.try_put(complaints, "plow: {message}\n") { panic("the queue of complaints is open") }
}

// Runs `work` while its complaints are written to standard error, and then waits a little for the
// last of them.
fn with_complaints<R>(work: fn() -> R) -> R {
  tasks.cancel_when(() => {
    outcome = work()
    queue.close(complaints)
    _ = tasks.sleep(5s)
    outcome
  }, write_complaints)
}

// A complaint that can't be written is dropped, since there's nowhere left to say so.
fn write_complaints() {
  stream = Exec.standard_stream(:error)
  while not tasks.is_canceled() and queue.pop(complaints) is :ok(line) {
    match stream {
      :ok(conn) => _ = Net.write(conn, line)
      // This write can block, but it's the only kind that such a system offers.
      :failed(_) => _ = Stderr.write(line)
    }
  }
}
