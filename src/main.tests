// Runs the real main on a simulated machine. Refused options are tested here, and the rest
// in compare_command.tests and watch_command.tests.
import server/scenarios { CommandResult, run_command }

with scenarios

fn result_of(arguments: Str) -> CommandResult {
  var result = CommandResult {}
  scenarios.run(main, autostart: false, () => { result = run_command(arguments) })
  result
}

// Returns what a command prints. It has to succeed, and complain of nothing.
pub fn output_of(arguments: Str) -> Text {
  result = result_of(arguments)
  expect result.exit_code == 0 and result.stderr == ""
  result.stdout
}

test "a bad option is refused before anything runs" {
  (arguments, complaint) = each(
    ("--runs 10", "--runs"),
    ("compare --slots 0", "--slots"),
    ("compare --slots 67108864", "--slots"),
    ("compare --sheep 0", "--sheep"),
    ("compare --runs 0", "--runs"),
    ("compare --tries 0", "--tries"),
    ("compare --seed -1", "--seed"),
    ("compare --scheme 2:0", "--scheme"),
    ("compare --scheme 2:9,8:1 --slots 7", "more copies than there are slots"),
    ("compare --scheme 3 --scheme 2:9,8:1 --slots 7", "more copies than there are slots"),
    ("compare --spread 0", "--spread"),
    ("compare --spread 1000001", "--spread"),
    ("compare --chatty 0", "--chatty"),
    ("compare --chatty 1000001", "--chatty"),
    ("watch --sheep 0", "--sheep"),
    ("watch --spread 0", "--spread"),
    ("watch --spread 1000001", "--spread"),
    ("watch --chatty 0", "--chatty"),
    ("watch --chatty 1000001", "--chatty"),
    ("watch --slots 1", "more copies than there are slots"),
  )
  result = result_of(arguments)
  expect result.exit_code == 2 and result.stdout == "" and result.stderr.contains(complaint)
}
