// The task that saves the account in its file, so that nothing else waits for that disk.
import cores
import io
import queue
import tasks
import ./complaints { complain }

pub const save_interval = 1m

pub shared port Accounts = queue.Queue<Text> { handle }

fn accounts(take request: queue.Request<Text>) -> queue.Response<Text> { Accounts.handle(request) }

// The queue has no limit, and stays open until the last account, so this never waits or fails.
pub fn save_soon(take text: Text) {
  if not queue.try_put(accounts, text) { panic("the queue of accounts is open") }
}

pub fn close() { queue.close(accounts) }

// Runs until the queue is closed, and returns whether the last account is in the file.
pub fn keep_saving(path: Path) -> Bool {
  var was_saved = false
  while queue.pop(accounts) is :ok(text) { was_saved = save(path, text) }
  was_saved
}

// A disk that fails is no reason to stop the plows. One that hangs is given until the next account.
fn save(path: Path, text: Str) -> Bool {
  tasks.limit_waits(
    save_interval,
    () => cores.without_blocking(() => io.save(path, text)),
  ) catch e {
    match e {
      io.Error(reason) => complain("can't save the account: {reason}")
      cores.Interrupted(_) => complain("can't save the account: the disk doesn't answer")
    }

    return false
  }

  true
}
