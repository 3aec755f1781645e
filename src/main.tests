// Runs the real main on a simulated machine, for the tests in command/.
import server/scenarios { CommandResult, read_file, run_command, write_file }

pub const tower = """
  unit,floor,plan,price,status,features,deck
  101,1,"A, large",500000,,,
  102,1,"A, large",530000.50,,sea;corner,
  103,1,"A, large",450000,sold,sea,
  201,2,"A, large",510000,,,
  202,2,"A, large",540000.50,,sea;corner,
  203,2,"A, large",510000,,,
  204,2,"A, large",5100000,,,
  301,3,"A, large",514000,,,yes
  302,3,"A, large",510000,,,no
  """

pub const other_tower = "unit,floor,plan,price\n1,1,B,7\n"

// The machine starts with `tower` in the file "in", and `other_tower` in "other".
pub fn with_tool(scene: fn()) {
  scenarios.run(main, autostart: false, files: [("in", tower), ("other", other_tower)], scene)
}

pub fn refusal(exit_code: u8, message: Str) -> CommandResult {
  CommandResult { exit_code, stderr: "premiums: {message}\n" }
}

// Runs the command on a list, asking it to save to the folder o.
fn run_on(list: Str, options: Str = "") -> CommandResult {
  write_file("list.csv", list)
  run_command("list.csv --out o {options}")
}

// `saved` has the name and contents of each file in the results that should be checked.
pub fn expect_report(list: Str, report: Str, options: Str = "", saved: [(Text, Text)] = []) {
  with_tool(() => {
    expect run_on(list, options) == CommandResult { stdout: "{report}\n" }
    for (name, contents) in saved { expect read_file("o/{name}") == contents }
  })
}

pub fn expect_bad_list(list: Str, problem: Str, options: Str = "") {
  expect_nothing_saved(list, options, refusal(1, "list.csv: {problem}"))
}

pub fn expect_wrong_command(list: Str, options: Str, problem: Str) {
  expect_nothing_saved(list, options, refusal(2, problem))
}

fn expect_nothing_saved(list: Str, options: Str, outcome: CommandResult) {
  with_tool(() => {
    expect run_on(list, options) == outcome
    expect read_file("o/overrides.csv") is none
  })
}
