// The command line, and the exit codes.
import cli
import io
import system
import ./board { Patience }
import ./county { County, Metres }
import ./live
import ./map_file
import ./pass { Settings }

// Dispatches snowplows until every lane is cleared.
data Options {
  stretch: Metres = 3000,  // the most that one assignment plows, in metres
  silence: Timeout = 10m,  // take work back from a truck that's silent for this long
  wait: Timeout = 20m,     // free a truck that has waited this long for its partner
  give_up: Timeout = 30m,  // end the pass once no truck has had work for this long
  command: Command,
}

type Command =
  | check(map: cli.File)               // read a map and say what's in it
  | dispatch(map: cli.File, Dispatch)  // hear reports on standard input, and print orders

data Dispatch {
  account: cli.File?,  // keep the account in this new file
}

type Timeout = Duration where it > 0s, "has to be more than 0"

Options is cli.Cli { stretch as "--stretch METRES", command as "COMMAND" }
Dispatch is cli.Cli { account as "--account FILE" }

fn Options.settings(self) -> Settings {
  patience = Patience { silence: @silence, wait: @wait }
  Settings { stretch: @stretch, patience, give_up: @give_up }
}

// The command couldn't begin its work.
type CannotStart { message: Text }

fn read_map(file: cli.File) -> County {
  text = io.read_text(file.path()) catch e { fail CannotStart { message: "{e}" } }
  map_file.parse(text) catch bad {
    place = if bad.line is some(line) { "map line {line}: " } else { "" }
    fail CannotStart { message: "{place}{bad.mistake.message}" }
  }
}

fn check_map(county: County) -> u8 {
  lanes = county.lanes.size.with_noun("lane", "lanes")
  wide = county.lanes.count(lane => lane.is_wide)
  depots = county.junctions.count(junction => junction.is_depot).with_noun("depot", "depots")
  Console.print("{lanes} ({wide} wide), {depots}, {county.fleet.size.with_noun("truck", "trucks")}")
  0
}

fn dispatch(county: County, settings: Settings, account: cli.File?) -> u8 {
  outcome = live.run(county, settings, account?.path()) catch e {
    fail CannotStart { message: "can't create the account: {e}" }
  }

  if outcome.was_output_lost { 3 } else if outcome.is_complete { 0 } else { 1 }
}

fn run(options: Options) -> u8 {
  match options.command {
    :check(map) => check_map(read_map(map))
    :dispatch(map, more) => dispatch(read_map(map), options.settings(), more.account)
  }
}

fn main() -> u8 {
  options = cli.read<Options>("plow") catch e { return cli.report(e) }
  run(options) catch e { io.report(2, "plow: {system.unquoted_line(e.message)}") }
}
