// The task that writes the orders to standard output, so that nothing else waits for their reader.
import io
import queue
import tasks { Notify }
import ./complaints { complain }

pub shared port Outbox = queue.Queue<Text> { handle }

fn outbox(take request: queue.Request<Text>) -> queue.Response<Text> { Outbox.handle(request) }

// The outbox has no limit, and stays open until the sign-off, so this never waits or fails.
pub fn transmit_soon(take text: Text) {
  if not queue.try_put(outbox, text) { panic("the outbox is open") }
}

pub fn close() { queue.close(outbox) }

// Runs until the outbox is closed, and returns whether everything was written. If it can't reach
// the trucks, the pass has to stop.
pub fn keep_transmitting(output_lost: Notify) -> Bool {
  while queue.pop(outbox) is :ok(text) {
    io.write_stdout(text) catch e {
      complain("can't send the orders: {e}")
      output_lost.wake_all()
      return false
    }
  }

  true
}
