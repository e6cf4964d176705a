// Reads and creates the files that a command starts from. If it's refused, they're left as they
// were.
import io
import ./account
import ./county { County }
import ./history { History }
import ./journal { Entry, Limits }
import ./journal_file { Lock }
import ./live { Session }
import ./live/steady_clock { SteadyClock }
import ./map_file
import ./pass { Pass, Settings }

// The command couldn't begin its work.
pub data CannotStart { message: Text }

// The files that `dispatch` was given.
pub data Files { account: Path?, journal: Path? }

pub data CountyMap { county: County, digest: Text }

pub fn read_map(path: Path) -> CountyMap {
  text = io.read_text(path) catch e { fail CannotStart { message: "{e}" } }
  county = map_file.parse(text) catch bad {
    place = if bad.line is some(line) { "map line {line}: " } else { "" }
    fail CannotStart { message: "{place}{bad.mistake.message}" }
  }

  CountyMap { county, digest: map_file.digest(text) }
}

pub fn read_history(map: CountyMap, path: Path) -> History {
  using_journal(() => history.replay(map.county, map.digest, journal_file.read(path)))
}

fn using_journal<R>(use: fn() -> R fails io.Error | journal.Damaged | history.Fault) -> R {
  use() catch e {
    reason: Text = match e {
      io.Error(error) if error.reason is :busy => "another dispatcher is using it"
      io.Error(error) => "{error}"
      journal.Damaged(damage) => "it's damaged at line {damage.line}"
      history.Fault(fault) => fault.message
    }

    fail CannotStart { message: "can't use the journal: {reason}" }
  }
}

pub fn new_pass(map: CountyMap, settings: Settings, files: Files) -> (Session, Lock?) {
  clock = SteadyClock.new(Clock.now())
  pass = Pass.new(map.county, settings, clock.start)
  text = account.write(map.county, pass, clock.start)
  journal_path = files.journal else {
    if files.account is some(path) { create_account(path, text) }
    return (Session { pass, clock, account_path: files.account, journal: none }, none)
  }

  began = Entry { at: clock.start, event: :began(map.digest, Limits.from_settings(settings)) }
  var entries: List<Entry> = [began]
  if files.account is some(path) { entries.push(history.account_entry(path, text, clock.start)) }
  (lock, writer) = journal_file.create(journal_path, entries) catch e {
    fail CannotStart { message: "can't create the journal: {e}" }
  }

  if files.account is some(path) {
    create_account(path, text) catch refusal {
      io.remove(journal_path) catch e {
        fail CannotStart { message: "{refusal.message}, or remove the new journal: {e}" }
      }

      fail refusal
    }
  }

  (Session { pass, clock, account_path: files.account, journal: writer }, lock)
}

pub fn resumed_pass(map: CountyMap, settings: Settings, files: Files) -> (Session, Lock?) {
  journal_path = files.journal else fail CannotStart { message: "--resume needs --journal" }
  (lock, reopened, entries) = using_journal(() => journal_file.reopen(journal_path))
  var past = using_journal(() => history.replay(map.county, map.digest, entries)), writer = reopened

  // A pass that's complete only gives its account again, with the same times.
  is_complete = past.pass.ending == :all_cleared
  clock =
    SteadyClock.new(if is_complete { past.last_time } else { max(past.last_time, Clock.now()) })
  if not is_complete {
    past.pass.resume(settings, clock.start)
    writer.add(Entry { at: clock.start, event: :resumed(Limits.from_settings(settings)) })
  }

  if files.account is some(path) {
    text = account.write(map.county, past.pass, clock.start)
    replace_account(path, text, past) catch io.Error(e) {
      fail CannotStart { message: "can't use the account: {e}" }
    }

    writer.add(history.account_entry(path, text, clock.start))
  }

  (Session { pass: past.pass, clock, account_path: files.account, journal: writer }, lock)
}

// A file that's there already may be the only record of an earlier pass.
fn create_account(path: Path, text: Str) {
  io.save_new(path, text) catch e {
    fail CannotStart { message: "can't create the account: {e}" }
  }
}

fn replace_account(path: Path, text: Str, past: History) {
  found = io.stat(path) else return create_account(path, text)
  earlier = (if found.kind == :file { read_own_account(path, past) } else { none })
    else fail CannotStart { message: "can't use the account: this pass didn't write that file" }

  // The account is the only record of what was cleared while the journal couldn't be written.
  if not account.cleared_lanes(text).has_all(account.cleared_lanes(earlier)) {
    fail CannotStart {
      message: "the account has cleared lanes that the journal lacks, but another name will do",
    }
  }

  io.save(path, text)
}

// Returns none if the file isn't an account that this pass wrote.
fn read_own_account(path: Path, past: History) -> Text? {
  // Some other file might be too large to read.
  file = io.open(path)
  if file.read_exact(0, account.first_words.size) != account.first_words.bytes { return none }
  text = try file.read_all().into_text()
  if past.wrote_account(path, text) { text } else { none }
}
