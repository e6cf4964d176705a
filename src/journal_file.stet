// A journal on the disk.
import cores
import io
import system { Stat }
import ./journal { Contents, Entry, Tail }

// The file's lock keeps other dispatchers out for as long as this is kept.
pub type Lock { file: io.File }

pub type Writer {
  pub readonly is_behind: Bool = false,
  path: Path,
  identity: Stat,
  tail: Tail,
  has_spoiled_bytes: Bool = false,
}

// Fails if the name is taken. It doesn't wait for a sync.
pub fn create(path: Path, first_entries: [Entry]) -> (Lock, Writer) {
  file = io.create_new(path, replacing: none)

  identity = {
    // Only a resume can have the lock, and that will find the file empty and give up.
    file.lock(wait: 5s)
    file.stat()
  } catch e {
    io.remove(path)
    fail e
  }

  var writer = Writer { path, identity, tail: Tail.new() }
  for entry in first_entries { writer.add(entry) }

  // This is so that a kill doesn't leave it empty. The first flush writes it again, or complains.
  file.write_at(0, writer.tail.rest) catch _ {}
  (Lock { file }, writer)
}

// Fails with `busy` if another dispatcher has it. Nothing is changed until the first flush.
pub fn reopen(path: Path) -> (Lock, Writer, List<Entry>) {
  file = io.open_to_write(path, create: false)
  file.lock(wait: 0s)
  Contents { entries, tail } = contents_of(file)
  writer = Writer { path, identity: file.stat(), tail }
  (Lock { file }, writer, entries)
}

// Takes no lock, and doesn't mind if the file is growing.
pub fn read(path: Path) -> List<Entry> { contents_of(io.open(path)).entries }

fn contents_of(file: io.File) -> Contents {
  var bytes = List<u8>()
  file.read_with(max_bytes: file.size(), piece => bytes.extend(piece))
  journal.read(bytes)
}

pub fn Writer.add(edit self, entry: Entry) {
  @tail.add(entry)
  @is_behind = true
}

data FailedSync { error: io.Error }

// Waits for as long as the disk takes, and holds up no other task.
pub fn Writer.flush(edit self) {
  claim before Tail.mark_synced(_) { io.File.sync returned _ }

  @cut_off_spoiled_bytes()
  cores.without_blocking(() => @write_tail()) catch FailedSync(failure) {
    @has_spoiled_bytes = true
    @cut_off_spoiled_bytes()
    fail failure.error
  }

  @tail.mark_synced()
  @is_behind = false
}

// The bytes of a failed sync still read back, but no later sync saves them, even if they're written
// again.
fn Writer.cut_off_spoiled_bytes(edit self) {
  if not @has_spoiled_bytes { return }
  cores.without_blocking(() => @open().resize(@tail.start))
  @has_spoiled_bytes = false
}

fn Writer.write_tail(self) {
  file = @open()
  file.write_at(@tail.start, @tail.rest)
  if file.size() > @tail.end() { file.resize(@tail.end()) }
  file.sync() catch error {
    file.close() catch _ {}  // It fails for the same reason.
    fail FailedSync { error }
  }

  // A busy journal spends most of its time in the sync, so that's when it would be overwritten.
  @check_contents(file)
  if @tail.start == 0 { io.sync_parent(@path) }

  // The entries are safe without the mark, and the next flush writes it again.
  file.write_at(@tail.end(), journal.sync_mark) catch _ {}
}

// Each use has a handle of its own, since a failed sync spoils one, and closing one can block.
fn Writer.open(self) -> io.File {
  file = io.open_to_write(@path, create: false)
  if not file.stat().is_same_file(@identity) { fail file.error(:changed) }
  @check_contents(file)
  file
}

// A file that's cut or overwritten in place keeps its identity. An entry's checksum covers the
// earlier ones, so another journal doesn't have this one here.
fn Writer.check_contents(self, file: io.File) {
  saved = @tail.last_saved
  if file.read_exact(@tail.start - saved.size, saved.size) != saved { fail file.error(:changed) }
}
