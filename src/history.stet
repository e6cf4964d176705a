// Rebuilds a pass from its journal's entries.
import codec
import sha256
import ./account { Stamp }
import ./board { Message }
import ./county { County }
import ./journal { Entry }
import ./pass { Pass }
import ./radio

pub table Fault | message: Str {
  no_entries    | "it's empty, or isn't a journal"
  other_map     | "its pass had a different map"
  impossible    | "it has an entry that doesn't follow from the earlier ones"
}

pub type History {
  pub pass: Pass,
  pub readonly last_time: Moment,
  account_digests: Set<Text> = Set(),
  last_accounts: Map<Text, Stamp> = Map(),  // by the name of the file
}

pub fn replay(county: County, map_digest: Str, entries: [Entry]) -> History {
  first = entries.first() else fail Fault.no_entries
  :began(digest, limits) = first.event else fail Fault.impossible
  if digest != map_digest { fail Fault.other_map }

  var history = History { pass: Pass.new(county, limits.settings(), first.at), last_time: first.at }
  for entry in entries[1..] {
    history.follow(county, entry) catch radio.Refusal(_) { fail Fault.impossible }
  }

  history
}

fn History.follow(edit self, county: County, entry: Entry) {
  // No entry undoes a clearing, and only one that holds a report adds any.
  claim @pass.board.ledger.keeps_clearings_of(old @pass.board.ledger)
  claim entry.event is :heard(_) or identical(@pass.board.ledger, old @pass.board.ledger)

  @last_time = entry.at
  match entry.event {
    :began(_, _) => fail Fault.impossible
    :resumed(limits) => {
      if @pass.ending == :all_cleared { fail Fault.impossible }
      @pass.resume(limits.settings(), entry.at)
    }
    :heard(line) => match radio.parse_input(county, line) {
      some(:message(message)) => @follow_answer(county, message, entry)
      some(:office_send(_, _)) => @follow_send(county, entry)
      some(:office_end) | none => fail Fault.impossible
    }
    :woke => @follow_answer(county, none, entry)
    :ended(ending) => if not @pass.recall_ending(ending) { fail Fault.impossible }
    :saved(file_name, digest) => {
      @account_digests.add(digest)
      @last_accounts[file_name] = account.stamp_at(@pass, entry.at)
    }
  }
}

// The board has to answer as it did then, and the rest of the orders are the planner's.
fn History.follow_answer(edit self, county: County, message: Message?, entry: Entry) {
  if @pass.ending is not none { fail Fault.impossible }
  answer = radio.orders_text(county, @pass.recall(message, entry.at))
  assignments = entry.orders.strip_prefix(answer) else fail Fault.impossible
  @follow_assignments(county, assignments, entry.at)
}

// A send is on record only if it was carried out, and its whole answer is assignments.
fn History.follow_send(edit self, county: County, entry: Entry) {
  if @pass.ending is not none or entry.orders.is_empty() { fail Fault.impossible }
  @follow_assignments(county, entry.orders, entry.at)
}

fn History.follow_assignments(edit self, county: County, assignments: Str, now: Moment) {
  for line in assignments.lines() {
    (id, steps) = radio.parse_assignment(county, line)
    _ = @pass.recall_assignment(id, steps, now) else fail Fault.impossible
  }
}

// The entry that lets a resume know this account.
pub fn account_entry(path: Path, text: Str, now: Moment) -> Entry {
  Entry { at: now, event: :saved(file_name_of(path), digest_of(text)) }
}

// An account doesn't wait for its entry, so one may be newer than any that the journal has.
pub fn History.wrote_account(self, path: Path, text: Str) -> Bool {
  if @account_digests.has(digest_of(text)) { return true }
  last = @last_accounts.get(file_name_of(path)) else return false
  account.stamp_of(text, @pass.began) is some(stamp) and stamp > last
}

fn digest_of(text: Str) -> Text { codec.hex(sha256.sha256(text)) }

// A resume may be run from another folder.
fn file_name_of(path: Path) -> Text { path.display().cut_last('/').1 else path.display() }
