// What a journal holds, and its bytes. Each entry is a line with a checksum and some JSON, and the
// checksum covers the earlier entries too. The writer adds a mark after each sync, which tells
// damage from the end of a write that never finished.
import crc
import json { Json }
import ./board { Patience }
import ./county { Metres }
import ./pass { Ending, Settings }

// JSON escapes the tab and the newline, so no entry contains this, even with a byte changed.
pub const sync_mark = "#\tsynced\n"

// `orders` is the answer to the event, as it was sent.
pub data Entry { at: Moment, event: Event, orders: Text = "" }

pub Entry is Json {
  is_saved = true
  omits_defaults = true
}

pub type Event =
  | began(map_digest: Text, Limits)
  | resumed(Limits)
  | heard(line: Text)
  | woke
  | ended(Ending)
  | saved(file_name: Text, digest: Text)  // an account

type Microseconds = Int where it > 0

// The settings, in a form that JSON can hold exactly.
pub data Limits {
  stretch: Metres,
  silence: Microseconds,
  wait: Microseconds,
  give_up: Microseconds,
}

pub fn Limits.from_settings(settings: Settings) -> Limits {
  Limits {
    stretch: settings.stretch,
    silence: settings.patience.silence.micros(),
    wait: settings.patience.wait.micros(),
    give_up: settings.give_up.micros(),
  }
}

pub fn Limits.settings(self) -> Settings {
  patience = Patience { silence: 1us * @silence, wait: 1us * @wait }
  Settings { stretch: @stretch, patience, give_up: 1us * @give_up }
}

// The end of a journal: its first `start` bytes are safe on the disk, and `rest` belongs after
// them.
pub type Tail {
  pub readonly start: Size = 0,
  pub readonly last_saved: List<u8> = [],  // the entry that ends at `start`
  pub readonly rest: List<u8> = [],
  checksum: u32 = 0,
}

pub fn Tail.new() -> Tail { Tail {} }

pub fn Tail.end(self) -> Size { @start + @rest.size }

pub fn Tail.add(edit self, entry: Entry) {
  text = json.encode(entry)
  @checksum = crc.crc32c(@checksum, text)
  @rest.extend("{@checksum.hex(8)} {text}\n")
}

// Notes that all of it has been written and synced.
pub fn Tail.mark_synced(edit self) {
  @start = @end()
  @last_saved = last_line(@rest)
  @rest = copy sync_mark.bytes
}

// It includes the line's ending.
fn last_line(lines: [u8]) -> List<u8> {
  before = lines.strip_suffix("\n") else return []
  concat([before.cut_last('\n').1 else before, "\n"])
}

pub data Contents { entries: List<Entry>, tail: Tail }
pub data Damaged { line: Int }

// After the last mark, a power cut may have left anything. So what follows it is dropped from the
// first bad line on, and has to be written again, since it may not be on the disk.
pub fn read(bytes: [u8]) -> Contents {
  var entries = List<Entry>(), checksum: u32 = 0, safe_size: Size = 0, size: Size = 0
  for line_number in 1..=bytes.size {
    (line, some(_)) = bytes[size..].cut('\n') else break
    if bytes[size..].starts_with(sync_mark) {
      safe_size = size
    } else if checked_text(line, checksum) is some((text, next_checksum)) {
      entries.push(json.decode_saved<Entry>(text) catch _ { fail Damaged { line: line_number } })
      checksum = next_checksum
    } else if bytes[size..].contains(sync_mark) {
      fail Damaged { line: line_number }
    } else {
      break
    }

    size += line.size + 1
  }

  tail = Tail {
    start: safe_size,
    last_saved: last_line(bytes[..safe_size]),
    rest: copy bytes[safe_size..size],
    checksum,
  }

  Contents { entries, tail }
}

// Returns the line's JSON and its checksum, if that follows from the previous one.
fn checked_text(line: [u8], previous: u32) -> ([u8], u32)? {
  (digits, some(text)) = line.cut(' ') else return none
  checksum = crc.crc32c(previous, text)
  if digits == checksum.hex(8).bytes { (text, checksum) } else { none }
}
