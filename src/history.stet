// Rebuilds a pass from its journal's entries.
import ./board { Message }
import ./county { County }
import ./journal { Entry }
import ./pass { Pass }
import ./radio

pub table Fault | message: Str {
  no_entries    | "it's empty, or isn't a journal"
  other_map     | "its pass had a different map"
  impossible    | "it has an entry that doesn't follow from the earlier ones"
}

pub data History { pass: Pass, last_time: Moment }

pub fn replay(county: County, map_digest: Str, entries: [Entry]) -> History {
  first = entries.first() else fail Fault.no_entries
  :began(digest, limits) = first.event else fail Fault.impossible
  if digest != map_digest { fail Fault.other_map }

  var history = History { pass: Pass.new(county, limits.settings(), first.at), last_time: first.at }
  for entry in entries[1..] {
    history.follow(county, entry) catch radio.Refusal(_) { fail Fault.impossible }
  }

  history
}

fn History.follow(edit self, county: County, entry: Entry) {
  @last_time = entry.at
  match entry.event {
    :began(_, _) => fail Fault.impossible
    :resumed(limits) => {
      if @pass.ending == :all_cleared { fail Fault.impossible }
      @pass.resume(limits.settings(), entry.at)
    }
    :heard(line) =>
      @follow_answer(county, radio.parse(county, line) else fail Fault.impossible, entry)
    :woke => @follow_answer(county, none, entry)
    :ended(ending) => if not @pass.recall_ending(ending) { fail Fault.impossible }
  }
}

// The board has to answer as it did then, and the rest of the orders are the planner's.
fn History.follow_answer(edit self, county: County, message: Message?, entry: Entry) {
  if @pass.ending is not none { fail Fault.impossible }
  answer = radio.orders_text(county, @pass.recall(message, entry.at))
  assignments = entry.orders.strip_prefix(answer) else fail Fault.impossible
  for line in assignments.lines() {
    (id, steps) = radio.parse_assignment(county, line)
    _ = @pass.recall_assignment(id, steps, entry.at) else fail Fault.impossible
  }
}
