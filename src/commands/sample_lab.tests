// Runs the real main on a simulated machine, for the tests in this folder and in main.tests.
import server/scenarios { CommandResult, run_command }
import ../fixtures { make_file, make_link, make_program }
import ../main

pub const two_benches = """
  bench old /gen1:/gen2:/current
  bench new /gen3:/current:/gen1

  """

// A relative path to the root, from any working folder that a test has.
pub const to_root = "../../../../../../../../../../../../../../../../../../../.."

// Runs the scene on a machine that has three generations of tools, and a lab file named lab.
pub fn with_lab(lab_text: Str, scene: fn()) {
  scenarios.run(main.main, autostart: false, () => {
    make_file("lab", lab_text, mode: 0o644)
    make_program("/gen1/cc")
    make_program("/gen1/flash")
    make_program("/gen2/cc-2")
    make_link("/gen2/cc", "cc-2")
    make_program("/gen2/ld")
    make_link("/gen3/cc", "cc-3")
    make_program("/gen3/ld", mode: 0o644)
    make_link("/current", "gen2")
    scene()
  })
}

pub fn expect_only_stdout(arguments: Str, exit_code: Int, lines: Str) {
  expect run_command(arguments) == CommandResult { exit_code, stdout: "{lines}\n" }
}

pub fn expect_stdout_ignoring_stderr(arguments: Str, exit_code: Int, lines: Str) {
  result = run_command(arguments)
  expect (result.exit_code, result.stdout) == (exit_code, "{lines}\n")
}

pub fn expect_refusal(arguments: Str, input: Str, message: Str) {
  expect run_command(arguments, input)
    == CommandResult { exit_code: 2, stderr: "whichtool: {message}\n" }
}
