import random
import ./fixtures { minute }

// Adds the entries to the file's bytes, and syncs them.
fn append(edit bytes: List<u8>, edit tail: Tail, entries: [Entry]) {
  for entry in entries { tail.add(entry) }
  bytes.truncate(tail.start)
  bytes.extend(tail.rest)
  tail.mark_synced()
  bytes.extend(tail.rest)
}

fn bytes_of(batches: [List<Entry>]) -> List<u8> {
  var bytes = List<u8>(), tail = Tail.new()
  for batch in batches { append(edit bytes, edit tail, batch) }
  bytes
}

fn numbered(numbers: [Int]) -> List<Entry> {
  numbers.map(n => Entry { at: minute(n), event: :heard("T{n} ping"), orders: sync_mark })
}

fn sample() -> List<u8> { bytes_of([numbered([1, 2]), numbered([3, 4])]) }

test "entries read back exactly" (batches: List<List<Entry>>) {
  expect read(bytes_of(batches)).entries == batches.flat_map(batch => batch)
}

test "times and limits read back to the microsecond" {
  time = each(1us, 1500us, forever)
  settings = Settings { stretch: 1, patience: Patience { silence: time, wait: 2m }, give_up: time }
  expect Limits.from_settings(settings).settings() == settings

  entry = Entry { at: minute(30_000_000) + 1us, event: :woke }
  expect read(bytes_of([[entry]])).entries == [entry]
}

test "a journal that's cut anywhere keeps its whole entries, and can be added to" {
  var bytes = sample()
  bytes.truncate(each(0..=bytes.size))
  whole = bytes.utf8_lossy().count("}\n")
  kept = numbered([1, 2, 3, 4][..whole])
  contents = read(bytes)
  expect contents.entries == kept

  var tail = contents.tail
  append(edit bytes, edit tail, numbered([5]))
  expect read(bytes).entries == kept + numbered([5])
}

test "a changed byte is refused, unless it's in the last mark and nothing is lost" {
  var bytes = sample()
  at = each(0..bytes.size)
  bytes[at] ^= each(1, 32)
  if at < bytes.size - sync_mark.size {
    expect read(bytes) fails Damaged { .. }
  } else {
    expect read(bytes).entries == numbered([1, 2, 3, 4])
  }
}

test "a journal is refused if an entry is missing, repeated or out of order" {
  lines = sample().utf8_lossy().lines().map(line => "{line}\n")
  order: List<Int> = each([0, 2, 3, 4, 5], [0, 1, 1, 2, 3, 4, 5], [0, 1, 2, 4, 3, 5])
  expect read(order.map(index => lines[index]).join("")) fails Damaged { .. }
}

test "whatever a power cut does to the last write, the earlier ones stand" (seed: u32) {
  var rng = random.new(seed), bytes = bytes_of([numbered([1, 2]), numbered([3, 4, 5])])
  bytes.truncate(bytes.size - sync_mark.size)
  synced = bytes_of([numbered([1, 2])]).size - sync_mark.size
  hole = rng.between(synced, bytes.size)
  for at in hole..rng.between(hole, bytes.size) {
    bytes[at] = if seed % 2 == 0 { 0 } else { u8(rng.below(256)) }
  }

  entries = read(bytes).entries
  expect entries.size >= 2 and numbered([1, 2, 3, 4, 5]).starts_with(entries)
}

test "one garbled byte can't make a mark of an entry that quotes one" {
  var bytes = bytes_of([numbered([1, 2])])
  bytes.truncate(bytes.size - sync_mark.size)
  bytes[each(0..bytes.size)] = each('\n', '\t', '#')
  expect numbered([1, 2]).starts_with(read(bytes).entries)
}
