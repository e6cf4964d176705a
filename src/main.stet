// The command line, and the exit codes.
import cli
import io
import system
import ./account
import ./board { Patience }
import ./county { County, Metres }
import ./driver { Trouble }
import ./live
import ./pass { Settings }
import ./radio
import ./rehearsal
import ./start { CannotStart, CountyMap, read_map }

// Dispatches snowplows until every lane is cleared.
data Options {
  stretch: Metres = 3000,  // the most that one assignment plows, in metres
  silence: Timeout = 10m,  // take work back from a truck that's silent for this long
  wait: Timeout = 20m,     // free a truck that has waited this long for its partner
  give_up: Timeout = 30m,  // end the pass once no truck has had work for this long
  command: Command,
}

type Command =
  | check(map: cli.File)                       // read a map and say what's in it
  | dispatch(map: cli.File, Dispatch)          // hear reports on standard input, and print orders
  | account(map: cli.File, journal: cli.File)  // print the account of a journal's pass
  | rehearse(map: cli.File, Rehearse)          // run a pass with made-up drivers, without waiting

data Dispatch {
  account: cli.File?,  // keep the account in this new file
  journal: cli.File?,  // record the pass in this new file
  resume: Bool,        // continue the pass that's in the journal
}

data Rehearse {
  seed: Int = 1,         // the same seed gives the same mishaps
  trouble: Trouble = 3,  // the chance of a mishap at each step
  radio: Bool,           // print each report and order
}

type Timeout = Duration where it > 0s, "has to be more than 0"

Options is cli.Cli { stretch as "--stretch METRES", command as "COMMAND" }
Dispatch is cli.Cli { account as "--account FILE", journal as "--journal FILE" }
Rehearse is cli.Cli { trouble as "--trouble PERCENT" }

fn Options.settings(self) -> Settings {
  patience = Patience { silence: @silence, wait: @wait }
  Settings { stretch: @stretch, patience, give_up: @give_up }
}

fn check_map(county: County) -> u8 {
  lanes = county.lanes.size.with_noun("lane", "lanes")
  wide = county.lanes.count(lane => lane.is_wide)
  depots = county.junctions.count(junction => junction.is_depot).with_noun("depot", "depots")
  Console.print("{lanes} ({wide} wide), {depots}, {county.fleet.size.with_noun("truck", "trucks")}")
  0
}

fn dispatch(map: CountyMap, settings: Settings, options: Dispatch) -> u8 {
  files = start.Files { account: options.account?.path(), journal: options.journal?.path() }
  (session, _lock) = if options.resume {
    start.resumed_pass(map, settings, files)
  } else {
    start.new_pass(map, settings, files)
  }

  outcome = live.run(map.county, session)
  if not outcome.was_all_written { 3 } else if outcome.is_complete { 0 } else { 1 }
}

fn print_account(map: CountyMap, journal: cli.File) -> u8 {
  history = start.read_history(map, journal.path())
  Console.print(account.write(map.county, history.pass, history.last_time).trim_end())
  if history.pass.ending == :all_cleared { 0 } else { 1 }
}

fn rehearse(county: County, settings: Settings, options: Rehearse) -> u8 {
  if min(settings.patience.silence, settings.patience.wait) < rehearsal.least_patience {
    fail CannotStart {
      message: "a rehearsal needs --silence and --wait of {rehearsal.least_patience} or more",
    }
  }

  (pass, end) = rehearsal.run(
    county,
    settings,
    options.seed,
    options.trouble,
    Clock.now(),
    (now, call) => {
      if options.radio { print_call(county, now, call) }
    },
  )

  if options.radio { Console.print("") }
  Console.print(account.write(county, pass, end).trim_end())
  if pass.ending == :all_cleared { 0 } else { 1 }
}

fn print_call(county: County, now: Moment, call: rehearsal.Call) {
  (arrow, text) = match call {
    :heard(message) => ("<", radio.message_text(county, message))
    :ordered(order) => (">", radio.order_text(county, order))
  }

  for line in text.lines() { Console.print("{account.timestamp(now)} {arrow} {line}") }
}

fn run(options: Options) -> u8 {
  match options.command {
    :check(map) => check_map(read_map(map.path()).county)
    :dispatch(map, more) => dispatch(read_map(map.path()), options.settings(), more)
    :account(map, journal) => print_account(read_map(map.path()), journal)
    :rehearse(map, more) => rehearse(read_map(map.path()).county, options.settings(), more)
  }
}

fn main() -> u8 {
  options = cli.read<Options>("plow") catch e { return cli.report(e) }
  run(options) catch e { io.report(2, "plow: {system.unquoted_line(e.message)}") }
}
