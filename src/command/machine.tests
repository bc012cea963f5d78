// Runs the real main on a simulated machine, for main.tests and the tests in this folder.
import server/scenarios { CommandResult, run_command, write_file }
import /src/main

// Runs a scene on a machine that has these journals, as r1.log, r2.log and so on.
pub fn with_journals(journals: [Text], scene: fn()) {
  scenarios.run(main.main, autostart: false, () => {
    for index, text in journals { write_file("r{index + 1}.log", text) }
    scene()
  })
}

// Runs the command once, on these journals in this order.
pub fn run_on(journals: [Text], options: Str = "") -> CommandResult {
  names = List.filled_by(journals.size, index => "r{index + 1}.log")
  var ended = CommandResult {}
  with_journals(journals, () => { ended = run_command("{options} {names.join(" ")}") })
  ended
}

// How the command ends when it prints this report, which has no problems.
pub fn clean(report: Text) -> CommandResult { CommandResult { stdout: report } }

// How it ends when the report has some.
pub fn with_problems(report: Text) -> CommandResult {
  CommandResult {
    exit_code: 1,
    stdout: report,
    stderr: "rebuild-sales: the report lists problems\n",
  }
}
