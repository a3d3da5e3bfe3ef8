// Runs the real main on a simulated machine. This has the README's examples, and the helpers for
// the tests in command/, which has a file for each of the command's jobs.
import server/scenarios { CommandResult, run_command, write_file }
import ./department { Department }

pub fn with_tool(scene: fn()) { scenarios.run(main, autostart: false, scene) }

// In both texts, a semicolon stands for a line break.
pub fn write_inputs(procedure: Str, people: Str) {
  write_file("procedure", procedure.replace(";", "\n"))
  write_file("roster", people.replace(";", "\n"))
}

pub fn check(procedure: Str, people: Str, options: Str = "") -> CommandResult {
  write_inputs(procedure, people)
  run_command("procedure roster {options}")
}

pub fn advice_on(procedure: Str, people: Str, batch: Str, options: Str = "") -> CommandResult {
  write_file("batch", batch.replace(";", "\n"))
  check(procedure, people, "--batch batch {options}")
}

pub fn check_drawn(drawn: Department, options: Str = "") -> CommandResult {
  check(drawn.procedure(), drawn.roster(), options)
}

pub fn printed(exit_code: u8, report: Str) -> CommandResult {
  CommandResult { exit_code, stdout: "{report}\n" }
}

pub fn refused(message: Str) -> CommandResult {
  CommandResult { exit_code: 2, stderr: "enough-to-sign: {message}\n" }
}

// Each step differs from the next, and the last from the first. With two operators, it takes
// guesses to staff an even ring, or to learn that an odd one is impossible.
pub fn ring_of(size: Int) -> Text {
  List.filled_by(size, at => "step s{at}: operator;different s{at}, s{(at + 1) % size}").join(";")
}

pub const weighing = "step weigh: operator;step verify: operator;different weigh, verify"
pub const two_operators = "Ana: operator;Ben: operator"
pub const three_operators = "{two_operators};Cy: operator"

pub const example_procedure: [u8] = embed "../examples/tablets.procedure"
pub const example_roster: [u8] = embed "../examples/day-shift.roster"
const example_report: [u8] = embed "../examples/tablets.report"
const example_batch: [u8] = embed "../examples/0417.batch"
const example_advice: [u8] = embed "../examples/0417.advice"

test "the README's example" with scenarios {
  with_tool(() => {
    write_file("procedure", example_procedure)
    write_file("roster", example_roster)
    expect run_command("procedure roster")
      == CommandResult { exit_code: 1, stdout: example_report.utf8_lossy() }
  })
}

test "the README's example of a batch" with scenarios {
  with_tool(() => {
    write_file("procedure", example_procedure)
    write_file("roster", example_roster)
    write_file("batch", example_batch)
    expect run_command("procedure roster --batch batch")
      == CommandResult { exit_code: 3, stdout: example_advice.utf8_lossy() }
  })
}
