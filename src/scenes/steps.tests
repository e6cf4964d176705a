// What the scenes of several subjects share.
import server/scenarios { CommandResult, HostProcess, becomes_true, run_command, write_file }
import ../fixtures { rows_under }

// Sends the lines, and expects the orders so far to end with `answer`.
pub fn say(plow: HostProcess, lines: Str, answer: Str) {
  plow.type_text(lines + "\n")
  expect becomes_true(1s, () => plow.stdout().ends_with(answer + "\n"))
}

// Runs `dispatch` on a map and a list of reports. The account goes in the file `account`.
pub fn dispatched(map: Str, reports: [Str]) -> CommandResult {
  write_file("county.map", map)
  run_command("dispatch county.map --account account", input: reports.join("\n") + "\n")
}

// What `dispatch` gives for these orders, if the reports end while some lanes remain.
pub fn unfinished(orders: [Str]) -> CommandResult {
  CommandResult { exit_code: 1, stdout: orders.join("\n") + "\nall done\n" }
}

pub const journaled = "dispatch elm.map --journal night"
pub const resumed = "dispatch elm.map --journal night --resume"
pub const valley_night = "dispatch valley.map --journal night --account tonight"

pub const account_is_ahead = CommandResult {
  exit_code: 2,
  stderr: "plow: the account has cleared lanes that the journal lacks, but another name will do\n",
}

pub fn account_so_far() -> CommandResult { run_command("account elm.map night") }

// Runs `dispatch` on the journal `night`.
pub fn expect_run(arguments: Str, reports: [Str], exit_code: Int, orders: [Str]) {
  result = run_command("dispatch {arguments} --journal night", input: reports.join("\n") + "\n")
  expect result.exit_code == exit_code and result.stdout == orders.map(line => "{line}\n").join("")
}

// The reports of a rehearsal that clears the valley.
pub fn valley_reports(seed: Int) -> List<Text> {
  traffic = run_command("rehearse valley.map --seed {seed} --trouble 0 --radio").stdout
  traffic.lines().filter_map(line => "{try line.cut_text("Z < ").1}\n")
}

// The tests' own reading of an account, which is kept apart from `account.cleared_lanes`.
pub fn cleared_rows(account: Str) -> List<Text> { rows_under("CLEARED", account) }

pub fn cleared_lanes(account: Str) -> Set<Text> {
  Set.of(cleared_rows(account).map(row => row.words().list()[..3].join(" ")))
}
