// Complaints wait here for standard error, so that nothing else has to.
import queue { Queue }
import system
import tasks

const max_noise = 10_000

// Noise is what any number of lines can cause: an ignored line or a refused send.
pub data Complaint { line: Text, is_noise: Bool }

pub shared port Complaints = Waiting { handle, admit_noise, note_noise_written, take_dropped }

pub type Waiting {
  queue: Queue<Complaint>,
  noise: Size = 0,    // in the queue, or being written
  dropped: Size = 0,  // and not yet owned up to
}

pub fn Waiting.new() -> Waiting { Waiting { queue: Queue<Complaint>.new(system.no_limit) } }

pub fn Waiting.handle(
  edit self,
  take request: queue.Request<Complaint>,
) -> queue.Response<Complaint> {
  @queue.handle(request)
}

pub fn Waiting.admit_noise(edit self) -> Bool {
  has_room = @noise < max_noise
  if has_room { @noise += 1 } else { @dropped += 1 }
  has_room
}

pub fn Waiting.note_noise_written(edit self) { @noise -= 1 }

pub fn Waiting.take_dropped(edit self) -> Size { replace(edit @dropped, 0) }

fn waiting(take request: queue.Request<Complaint>) -> queue.Response<Complaint> {
  Complaints.handle(request)
}

pub fn complain(message: Str) { add(message, is_noise: false) }

pub fn complain_of_noise(message: Str) {
  if Complaints.admit_noise() { add(message, is_noise: true) }
}

fn add(message: Str, is_noise: Bool) {
  complaint = Complaint { line: "plow: {message}\n", is_noise }
  if not queue.try_put(waiting, complaint) { panic("the queue of complaints is open") }
}

// The queue has to fill with noise again before the next count, so the counts are bounded too.
fn own_up_to_dropped() {
  match Complaints.take_dropped() {
    0 => {}
    1 => complain("1 more complaint was dropped")
    count => complain("{count} more complaints were dropped")
  }
}

// Runs `work` while its complaints are written to standard error, and then waits a little for the
// last of them.
pub fn with_complaints<R>(work: fn() -> R) -> R {
  tasks.cancel_when(() => {
    outcome = work()
    own_up_to_dropped()
    queue.close(waiting)
    _ = tasks.sleep(5s)
    outcome
  }, write)
}

// A complaint that can't be written is dropped, since there's nowhere left to say so.
pub fn write() {
  stream = Exec.standard_stream(:error)
  while not tasks.is_canceled() and queue.pop(waiting) is :ok(complaint) {
    match stream {
      :ok(conn) => _ = Net.write(conn, complaint.line)
      // This write can block, but it's the only kind that such a system offers.
      :failed(_) => _ = Stderr.write(complaint.line)
    }

    if complaint.is_noise {
      Complaints.note_noise_written()
      own_up_to_dropped()
    }
  }
}
