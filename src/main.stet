// The command line, and the exit codes.
import cli
import io
import system
import ./county { County }
import ./map_file

// Dispatches snowplows until every lane is cleared.
type Command =
  | check(map: cli.File)  // read a map and say what's in it

Command is cli.Cli

// The command couldn't begin its work.
type CannotStart { message: Text }

fn read_map(file: cli.File) -> County {
  text = io.read_text(file.path()) catch e { fail CannotStart { message: "{e}" } }
  map_file.parse(text) catch bad {
    place = if bad.line is some(line) { "map line {line}: " } else { "" }
    fail CannotStart { message: "{place}{bad.mistake.message}" }
  }
}

fn check_map(county: County) -> u8 {
  lanes = county.lanes.size.with_noun("lane", "lanes")
  wide = county.lanes.count(lane => lane.is_wide)
  depots = county.junctions.count(junction => junction.is_depot).with_noun("depot", "depots")
  Console.print("{lanes} ({wide} wide), {depots}, {county.fleet.size.with_noun("truck", "trucks")}")
  0
}

fn run(command: Command) -> u8 {
  match command {
    :check(map) => check_map(read_map(map))
  }
}

fn main() -> u8 {
  command = cli.read<Command>("plow") catch e { return cli.report(e) }
  run(command) catch e { io.report(2, "plow: {system.unquoted_line(e.message)}") }
}
