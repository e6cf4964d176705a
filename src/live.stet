// Runs a pass against real trucks, by starting the tasks in live/. Each has a queue of its own, so
// reports and deadlines are still handled while an output or a disk is stuck.
import io
import queue { Queue }
import system
import tasks { Notify }
import ./county { County }
import ./journal { Entry }
import ./journal_file { Writer }
import ./live/account_saver { Accounts }
import ./live/complaints { Complaints, Waiting, with_complaints }
import ./live/dispatcher { Dispatcher }
import ./live/journal_keeper { Entries, with_journal }
import ./live/listener { Inbox }
import ./live/steady_clock { SteadyClock }
import ./live/transmitter { Outbox }
import ./pass { Pass }
import ./radio { Input }

// A pass whose files are ready.
pub data Session { pass: Pass, clock: SteadyClock, account_path: Path?, journal: Writer? }

pub data Outcome {
  is_complete: Bool,
  was_all_written: Bool,  // the orders, the account and any journal
}

// `was_saved` is false if the account has no file.
data LastAccount { text: Text, was_saved: Bool }

data Delivery { account: LastAccount, was_all_transmitted: Bool }

pub fn run(county: County, take session: Session) -> Outcome {
  Delivery { account, was_all_transmitted } = run_tasks(county, edit session)
  was_account_written = if session.account_path is none {
    was_all_transmitted
  } else {
    account.was_saved
  }

  // Standard error is the last place that the account can go.
  if not was_account_written { io.print_error(account.text) }

  is_journal_behind = session.journal is some(writer) and writer.is_behind
  Outcome {
    is_complete: session.pass.ending == :all_cleared,
    was_all_written: was_all_transmitted and was_account_written and not is_journal_behind,
  }
}

// The complaints are written for longest, since any other task may add one as it ends.
fn run_tasks(county: County, edit session: Session) -> Delivery {
  // A write to the log would hold up every task until somebody read it.
  claim never uses Log except [complaints.write]

  dispatcher = Dispatcher {
    county,
    clock: session.clock,
    account_path: session.account_path,
    has_journal: session.journal is not none,
    output_lost: Notify.new(),
  }

  with Inbox = Queue<Input>.new(1024),
      Outbox = Queue<Text>.new(system.no_limit),
      Accounts = Queue<Text>.new(system.no_limit),
      Entries = Queue<Entry>.new(system.no_limit),
      Complaints = Waiting.new() {
    with_complaints(() => {
      with_journal(edit session.journal, () => run_and_transmit(dispatcher, edit session.pass))
    })
  }
}

fn run_and_transmit(dispatcher: Dispatcher, edit pass: Pass) -> Delivery {
  (account, was_all_transmitted) = tasks.all(
    () => run_and_sign_off(dispatcher, edit pass),
    () => transmitter.keep_transmitting(dispatcher.output_lost),
  )

  Delivery { account, was_all_transmitted }
}

// The crews are sent home only once the last save of the account has ended.
fn run_and_sign_off(dispatcher: Dispatcher, edit pass: Pass) -> LastAccount {
  (text, was_saved) = tasks.all(
    () => dispatcher.run(edit pass),
    () => dispatcher.account_path is some(path) and account_saver.keep_saving(path),
  )

  if not pass.is_paused { transmitter.transmit_soon(radio.sign_off) }
  if dispatcher.account_path is none { transmitter.transmit_soon("\n" + text) }
  transmitter.close()
  LastAccount { text, was_saved }
}
