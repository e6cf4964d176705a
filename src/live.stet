// Runs a pass against real trucks. Tasks of their own listen, dispatch, transmit, save and
// complain, so reports and deadlines are still handled while an output or the disk is stuck.
import cores
import io
import queue
import sockets
import streams
import system
import tasks
import ./account
import ./county { County }
import ./pass { Pass, Settings }
import ./radio { Input }

const save_interval = 1m
const byte_order_mark = "\u{feff}"

shared port Inbox = queue.Queue<Input> { handle }
shared port Outbox = queue.Queue<Text> { handle }
shared port Accounts = queue.Queue<Text> { handle }
shared port Complaints = queue.Queue<Text> { handle }

fn inbox(take request: queue.Request<Input>) -> queue.Response<Input> { Inbox.handle(request) }

fn outbox(take request: queue.Request<Text>) -> queue.Response<Text> { Outbox.handle(request) }

fn accounts(take request: queue.Request<Text>) -> queue.Response<Text> { Accounts.handle(request) }

fn complaints(take request: queue.Request<Text>) -> queue.Response<Text> {
  Complaints.handle(request)
}

// The time of day, as it was at the start plus the time since. Setting the clock moves no deadline.
type SteadyClock { start: Moment, start_reading: MonotonicTime }

fn SteadyClock.now(self) -> Moment { @start + (Clock.monotonic() - @start_reading) }

pub data Outcome { is_complete: Bool, was_output_lost: Bool }

// Fails, before it sends any order, if it can't create the account's file.
pub fn run(county: County, settings: Settings, account_file: Path?) -> Outcome {
  clock = SteadyClock { start: Clock.now(), start_reading: Clock.monotonic() }
  var pass = Pass.new(county, settings, clock.now())

  // A file that's there already may be the only record of an earlier pass.
  if account_file is some(path) { io.save_new(path, account.write(county, pass, clock.now())) }

  ((text, was_saved), was_sent) = run_tasks(county, edit pass, clock, account_file)

  // Standard error is the last place that the account can go.
  if not was_saved and (account_file is not none or not was_sent) { io.print_error(text) }
  Outcome {
    is_complete: pass.ending == :all_cleared,
    was_output_lost: not was_sent or account_file is not none and not was_saved,
  }
}

// Returns the account and whether it's in its file, and whether all the output was written.
fn run_tasks(
  county: County,
  edit pass: Pass,
  clock: SteadyClock,
  account_file: Path?,
) -> ((Text, Bool), Bool) {
  // A write to the log would hold up every task until somebody read it.
  claim never uses Log except [write_complaints]

  with Inbox = queue.Queue<Input>.new(1024),
      Outbox = queue.Queue<Text>.new(system.no_limit),
      Accounts = queue.Queue<Text>.new(system.no_limit),
      Complaints = queue.Queue<Text>.new(system.no_limit) {
    with_complaints(
      () => tasks.all(() => {
        (text, was_saved) = tasks.all(
          () => see_through(county, edit pass, clock, keeps_file: account_file is not none),
          () => account_file is some(path) and keep_saving(path),
        )

        send(radio.sign_off)
        if account_file is none { send("\n" + text) }
        queue.close(outbox)
        (text, was_saved)
      }, transmit)
    )
  }
}

// Runs the pass to its end, and returns its account.
fn see_through(county: County, edit pass: Pass, clock: SteadyClock, keeps_file: Bool) -> Text {
  _ = sockets.until_signal([:int, :term, :hup], 5s, () => {
    tasks.cancel_when(() => dispatch(county, edit pass, clock, keeps_file), () => listen(county))
  })

  text = account.write(county, pass, clock.now())
  if keeps_file { save_soon(text) }
  queue.close(accounts)
  text
}

fn dispatch(county: County, edit pass: Pass, clock: SteadyClock, keeps_file: Bool) {
  // A pass that has ended gives no more orders, and keeps its ending.
  claim before Pass.hear(state, _, _, _) { state.ending is none }
  claim before Pass.wake(state, _, _) { state.ending is none }

  // No report or deadline waits for a disk.
  claim never uses files

  var next_save = clock.now() + save_interval
  while pass.ending is none {
    deadline = min(pass.next_deadline(), next_save)
    heard = tasks.limit_waits(deadline - clock.now(), () => queue.pop(inbox))
    now = clock.now()
    orders = match heard {
      :ok(:message(message)) => pass.hear(county, message, now)
      :ok(:office_end) => return pass.end(:office_ended)
      _ if tasks.is_canceled() => return pass.end(:interrupted)
      :done => return pass.end(:radio_closed)
      :not_yet => []
    }

    for order in orders { send(radio.order_text(county, order)) }
    if pass.ending is none and now >= pass.next_deadline() {
      for order in pass.wake(county, now) { send(radio.order_text(county, order)) }
    }

    if now >= next_save {
      if keeps_file { save_soon(account.write(county, pass, now)) }
      next_save = now + save_interval
    }
  }
}

// It returns only when it's canceled, so that the last reports are handled after the input ends.
fn listen(county: County) {
  read_reports(county) catch e {
    if not tasks.is_canceled() { complain("can't read the reports: {e}") }
  }

  queue.close(inbox)
  _ = tasks.sleep(forever)
}

fn read_reports(county: County) {
  // The reader skips a longer line without keeping it. Its limit counts bytes that ours doesn't.
  var lines = streams.LineReader.new(byte_order_mark.size + radio.max_line_bytes + "\r\n".size)
  loop {
    parsed = {
      has_line = lines.next(() => io.read_stdin_chunk()) catch streams.LineTooLong(_) {
        fail radio.Refusal.too_long
      }

      if not has_line { return }
      line = lines.line()
      unmarked = if lines.number == 1 { line.strip_prefix(byte_order_mark) } else { none }
      radio.parse_input(county, unmarked else line)
    } catch radio.Refusal(refusal) {
      complain("ignored line {lines.number}: {refusal.message}")
      none
    }

    if parsed is some(input) { _ = queue.put(inbox, input) }
  }
}

// The outbox has no limit, and stays open until the sign-off, so this never waits or fails.
fn send(take text: Text) {
  if not queue.try_put(outbox, text) { panic("the outbox is open") }
}

// Returns whether everything was written. If it can't reach the trucks, the pass has to end.
fn transmit() -> Bool {
  while queue.pop(outbox) is :ok(text) {
    io.write_stdout(text) catch e {
      complain("can't send the orders: {e}")
      queue.close(inbox)
      return false
    }
  }

  true
}

// Like `send`, this never waits or fails.
fn save_soon(take text: Text) {
  if not queue.try_put(accounts, text) { panic("the queue of accounts is open") }
}

// Returns whether the last account is in the file.
fn keep_saving(path: Path) -> Bool {
  var was_saved = false
  while queue.pop(accounts) is :ok(text) { was_saved = save(path, text) }
  was_saved
}

// A disk that fails is no reason to stop the plows. One that hangs is given until the next account.
fn save(path: Path, text: Str) -> Bool {
  tasks.limit_waits(
    save_interval,
    () => cores.without_blocking(() => io.save(path, text)),
  ) catch e {
    match e {
      io.Error(reason) => complain("can't save the account: {reason}")
      cores.Interrupted(_) => complain("can't save the account: the disk doesn't answer")
    }

    return false
  }

  true
}

fn complain(message: Str) {
  if not queue.try_put(complaints, "plow: {message}\n") { panic("the queue of complaints is open") }
}

// Runs `work` while its complaints are written to standard error, and then waits a little for the
// last of them.
fn with_complaints<R>(work: fn() -> R) -> R {
  tasks.cancel_when(() => {
    outcome = work()
    queue.close(complaints)
    _ = tasks.sleep(5s)
    outcome
  }, write_complaints)
}

// A complaint that can't be written is dropped, since there's nowhere left to say so.
fn write_complaints() {
  stream = Exec.standard_stream(:error)
  while not tasks.is_canceled() and queue.pop(complaints) is :ok(line) {
    match stream {
      :ok(conn) => _ = Net.write(conn, line)
      // This write can block, but it's the only kind that such a system offers.
      :failed(_) => _ = Stderr.write(line)
    }
  }
}
