// Descriptions for the tests that run the whole tool, and ways to read its report. The records have
// the description's own keys, and one that's none is left out.
import json { Json }
import server/scenarios { CommandResult, run_command, write_file }

with scenarios

pub data App is Json {
  link: AppConnection? = none,
  headers: Map<Text, Text>? = none,
  repeat_after_s: Int? = none,
  screens: List<AppScreen>,
}

pub data AppConnection is Json { kbps: Int, round_trip_ms: Int, max_parallel: Int? = none }

pub data AppScreen is Json {
  name: Text = "home",
  budget_ms: Int = 9000,
  repeat_budget_ms: Int? = none,
  repeat_after_s: Int? = none,
  reads: List<AppRead>,
}

pub data AppRead is Json {
  name: Text,
  for_each: Text? = none,
  path: Text,
  once_per_path: Bool? = none,
  shows: List<Text>? = none,
  optional: Bool? = none,
}

// A byte takes a millisecond.
pub const slow = AppConnection { kbps: 8, round_trip_ms: 100, max_parallel: 2 }

pub const me = AppRead { name: "me", path: "/me" }
pub const photo = AppRead { name: "photo", path: `{me.photo}` }

pub fn showing(name: Str, path: Str, take shows: List<Text>) -> AppRead {
  AppRead { name, path, shows }
}

// The usual description, with a screen named home on the slow connection.
pub fn one_screen(reads: [AppRead], budget_ms: Int = 9000, wait: Int? = none) -> App {
  App { link: slow, repeat_after_s: wait, screens: [AppScreen { budget_ms, reads }] }
}

// The same, with a screen for each list of reads. They're named s0, s1 and so on.
pub fn several_screens(reads: [List<AppRead>], wait: Int? = none) -> App {
  screens = List.filled_by(reads.size, at => AppScreen { name: "s{at}", reads: reads[at] })
  App { link: slow, repeat_after_s: wait, screens }
}

// The arguments for a server that isn't there, and the reason that its reads then give.
pub const no_server = "app.json --server http://127.0.0.1:9"
pub const refused = "not sent, because the connection failed: connection refused"

pub fn write_app(app: App) { write_file("app.json", json.encode(app)) }

pub fn run_app(arguments: Str, app: App) -> CommandResult {
  write_app(app)
  run_command(arguments)
}

// Returns the report's lines, with single spaces.
pub fn rows_of(run: CommandResult) -> List<Text> {
  run.stdout.lines().map(line => line.words().list().join(" "))
}

// The same, without the usual budget, for a run that has to pass.
pub fn passing_rows(arguments: Str, app: App) -> List<Text> {
  run = run_app(arguments, app)
  expect run.exit_code == 0
  rows_of(run).map(row => row.replace(" (budget 9,000 ms)", ""))
}
