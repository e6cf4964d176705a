// Runs a pass against real trucks. Tasks of their own listen, dispatch, transmit, save, keep
// the journal and complain, so reports and deadlines are still handled while an output or the disk
// is stuck.
import io
import queue
import system
import tasks { Notify }
import ./county { County }
import ./journal { Entry }
import ./journal_file { Writer }
import ./live/account_saver { Accounts }
import ./live/complaints { Complaints, Waiting, with_complaints }
import ./live/dispatcher { Dispatcher }
import ./live/journal_keeper { Entries, with_journal }
import ./live/listener { Inbox }
import ./live/steady_clock { SteadyClock }
import ./live/transmitter { Outbox, transmit_soon }
import ./pass { Pass }
import ./radio { Input }

pub data Files { account: Path?, journal: Path? }

// A pass whose files are ready. It has a writer if it has a journal.
pub data Session { pass: Pass, clock: SteadyClock, files: Files, writer: Writer? = none }

pub data Outcome { is_complete: Bool, was_output_lost: Bool }

pub fn run(county: County, take session: Session) -> Outcome {
  ((text, was_saved), was_sent) =
    run_tasks(county, edit session.pass, session.clock, session.files, edit session.writer)
  keeps_account = session.files.account is not none
  is_behind = session.writer is some(writer) and writer.is_behind

  // Standard error is the last place that the account can go.
  if not was_saved and (keeps_account or not was_sent) { io.print_error(text) }
  Outcome {
    is_complete: session.pass.ending == :all_cleared,
    was_output_lost: not was_sent or keeps_account and not was_saved or is_behind,
  }
}

// Returns the account and whether it's in its file, and whether all the output was written.
fn run_tasks(
  county: County,
  edit pass: Pass,
  clock: SteadyClock,
  files: Files,
  edit writer: Writer?,
) -> ((Text, Bool), Bool) {
  // A write to the log would hold up every task until somebody read it.
  claim never uses Log except [complaints.write]

  output_lost = Notify.new()
  has_journal = writer is not none
  dispatcher = Dispatcher { county, clock, account_path: files.account, has_journal, output_lost }
  with Inbox = queue.Queue<Input>.new(1024),
      Outbox = queue.Queue<Text>.new(system.no_limit),
      Accounts = queue.Queue<Text>.new(system.no_limit),
      Entries = queue.Queue<Entry>.new(system.no_limit),
      Complaints = Waiting.new() {
    with_complaints(
      () => with_journal(
        edit writer,
        () => tasks.all(
          () => {
            (text, was_saved) = tasks.all(
              () => dispatcher.run(edit pass),
              () => files.account is some(path) and account_saver.keep_saving(path),
            )

            if not pass.is_paused { transmit_soon(radio.sign_off) }
            if files.account is none { transmit_soon("\n" + text) }
            transmitter.close()
            (text, was_saved)
          },
          () => transmitter.keep_transmitting(output_lost),
        ),
      )
    )
  }
}
