// Reads and creates the files that a command starts from. If it's refused, they're left as they
// were.
import io
import ./account
import ./county { County }
import ./history { History }
import ./journal { Entry, Limits }
import ./journal_file { Lock }
import ./live { Files, Session, SteadyClock }
import ./map_file
import ./pass { Pass, Settings }

// The command couldn't begin its work.
pub data CannotStart { message: Text }

pub data CountyMap { county: County, digest: Text }

pub fn read_map(path: Path) -> CountyMap {
  text = io.read_text(path) catch e { fail CannotStart { message: "{e}" } }
  county = map_file.parse(text) catch bad {
    place = if bad.line is some(line) { "map line {line}: " } else { "" }
    fail CannotStart { message: "{place}{bad.mistake.message}" }
  }

  CountyMap { county, digest: map_file.digest(text) }
}

pub fn read_history(map: CountyMap, path: Path) -> History {
  using_journal(() => history.replay(map.county, map.digest, journal_file.read(path)))
}

fn using_journal<R>(use: fn() -> R fails io.Error | journal.Damaged | history.Fault) -> R {
  use() catch e {
    reason: Text = match e {
      io.Error(error) if error.reason is :busy => "another dispatcher is using it"
      io.Error(error) => "{error}"
      journal.Damaged(damage) => "it's damaged at line {damage.line}"
      history.Fault(fault) => fault.message
    }

    fail CannotStart { message: "can't use the journal: {reason}" }
  }
}

pub fn new_pass(map: CountyMap, settings: Settings, files: Files) -> (Session, Lock?) {
  clock = SteadyClock.new(Clock.now())
  var session = Session { pass: Pass.new(map.county, settings, clock.start), clock, files }
  path = files.journal else {
    create_account(map.county, session)
    return (session, none)
  }

  began = Entry { at: clock.start, event: :began(map.digest, Limits.from_settings(settings)) }
  (lock, writer) = journal_file.create(path, began) catch e {
    fail CannotStart { message: "can't create the journal: {e}" }
  }

  session.writer = writer
  create_account(map.county, session) catch refusal {
    io.remove(path) catch e {
      fail CannotStart { message: "{refusal.message}, or remove the new journal: {e}" }
    }

    fail refusal
  }

  (session, lock)
}

pub fn resumed_pass(map: CountyMap, settings: Settings, files: Files) -> (Session, Lock?) {
  path = files.journal else fail CannotStart { message: "--resume needs --journal" }
  (lock, reopened, entries) = using_journal(() => journal_file.reopen(path))
  var past = using_journal(() => history.replay(map.county, map.digest, entries)), writer = reopened

  // A pass that's complete only gives its account again, with the same times.
  var now = past.last_time
  if past.pass.ending != :all_cleared {
    now = max(now, Clock.now())
    past.pass.resume(settings, now)
    writer.add(Entry { at: now, event: :resumed(Limits.from_settings(settings)) })
  }

  session = Session { pass: past.pass, clock: SteadyClock.new(now), files, writer }
  create_account(map.county, session)
  (session, lock)
}

// A file that's there already may be the only record of an earlier pass.
fn create_account(county: County, session: Session) {
  path = session.files.account else return
  io.save_new(path, account.write(county, session.pass, session.clock.start)) catch e {
    fail CannotStart { message: "can't create the account: {e}" }
  }
}
