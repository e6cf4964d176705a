// The task that reads the radio from standard input, and puts what it hears in the inbox.
import io
import queue
import streams
import tasks
import ../county { County }
import ../radio { Input }
import ./complaints { complain, complain_of_noise }

const byte_order_mark = "\u{feff}"

pub shared port Inbox = queue.Queue<Input> { handle }

fn inbox(take request: queue.Request<Input>) -> queue.Response<Input> { Inbox.handle(request) }

// It's `done` at the end of the input.
pub fn next_input() -> tasks.Next<Input> { queue.pop(inbox) }

// What has been read and not heard. `partial_line` is the number of a line whose end hasn't come.
pub data Backlog { inputs: List<Input> = [], partial_line: Int? = none }

// Empties the inbox. `unqueued` is what `listen` returned, which came after that.
pub fn take_backlog(unqueued: Backlog) -> Backlog {
  Backlog { ..unqueued, inputs: queue.drain(inbox) + unqueued.inputs }
}

// It returns only when it's canceled, so that the last reports are handled after the input ends.
// Its result is what it has read and not put in the inbox.
pub fn listen(county: County) -> Backlog {
  var unqueued = Backlog {}
  read_reports(county, edit unqueued) catch e {
    if not tasks.is_canceled() { complain("can't read the reports: {e}") }
  }

  queue.close(inbox)
  _ = tasks.sleep(forever)
  unqueued
}

// After a cancel, it goes through the lines that it has, and then fails.
fn read_reports(county: County, edit unqueued: Backlog) {
  // The reader skips a longer line without keeping it. Its limit counts bytes that ours doesn't.
  var lines = streams.LineReader.new(byte_order_mark.size + radio.max_line_bytes + "\r\n".size)
  var is_mid_line = false
  loop {
    parsed = {
      has_line = lines.next(() => {
        chunk = io.read_stdin_chunk()
        is_mid_line = chunk is some(bytes) and not bytes.ends_with("\n")
        chunk
      }) catch e {
        if e is streams.LineTooLong(_) { fail radio.Refusal.too_long }
        if is_mid_line { unqueued.partial_line = lines.number + 1 }
        fail e
      }

      if not has_line { return }
      line = lines.line()
      unmarked = if lines.number == 1 { line.strip_prefix(byte_order_mark) } else { none }
      radio.parse_input(county, unmarked else line)
    } catch radio.Refusal(refusal) {
      complain_of_noise("ignored line {lines.number}: {refusal.message}")
      none
    }

    if parsed is some(input) {
      if not queue.put(inbox, input) { unqueued.inputs.push(input) }
    }
  }
}
