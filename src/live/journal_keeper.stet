// The task that writes the journal, so that nothing else waits for that disk.
import io
import queue
import tasks
import ../journal { Entry }
import ../journal_file { Writer }
import ./complaints { complain }

const retry_interval = 500ms

// A journal that takes this long gets a complaint, and at the end it's given no longer.
const journal_patience = 5s

pub shared port Entries = queue.Queue<Entry> { handle }

fn entries(take request: queue.Request<Entry>) -> queue.Response<Entry> { Entries.handle(request) }

// The queue has no limit, and stays open while the pass runs, so this never waits or fails.
pub fn record_soon(take entry: Entry) {
  if not queue.try_put(entries, entry) { panic("the queue of entries is open") }
}

// Runs `work` while its entries are written to any journal, and then waits a little for the last of
// them.
pub fn with_journal<R>(edit journal: Writer?, work: fn() -> R) -> R {
  edit writer = journal else return work()
  outcome = tasks.cancel_when_with(
    edit writer,
    () => {
      done = work()
      queue.close(entries)
      _ = tasks.sleep(journal_patience)
      done
    },
    lent => keep_journal(edit lent),
  )

  if writer.is_behind { complain("the journal lacks the last of the pass") }
  outcome
}

// Returns once the last entry is safe, or when it's canceled. What comes during one flush goes in
// the next.
fn keep_journal(edit writer: Writer) {
  var is_failing = false
  while writer.is_behind or queue.wait_for_item(entries) {
    for entry in queue.drain(entries) { writer.add(entry) }
    tasks.cancel_when(() => writer.flush(), complain_if_slow) catch e {
      if e is io.Error(reason) and not is_failing { complain("can't write the journal: {reason}") }
      is_failing = true
      if tasks.sleep(retry_interval) is :woke { continue }
      return
    }

    if replace(edit is_failing, false) { complain("the journal has caught up") }
  }
}

// A slow write isn't given up and tried again, since it might still land after the later ones.
fn complain_if_slow() {
  if tasks.sleep(journal_patience) is not :woke { return }
  complain("can't write the journal: the disk doesn't answer")
  _ = tasks.sleep(forever)
}
