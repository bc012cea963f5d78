// The command line, the exit codes and README.md's example. The tests in command/ run the real main
// too, a file for each subject.
import server/scenarios { CommandResult, run_command, start_command }
import ./command/machine { run_on, with_journals, with_problems }
import ./command/samples { discounted_sale }
import ./helpers { journal }

test "problems are listed, and the exit code is 1" with scenarios {
  r1 = journal("R1", "BEGIN; SCAN A 3.0; PAY card 3.00; END")
  expect run_on([r1]) == with_problems("""
    0 sales, 0.00 in all

    problem: r1.log:2: expected an amount from 0.00 to 9999999.99, with two decimal places
    problem: R1#1: no sale: some of the basket's lines are missing
    problem: R1#1: 3.00 was taken that belongs to no sale
    problem: R1#2: 1 line is missing or unreadable here

    """)
}

const readme: Str = embed "../README.md"
const example_r1: Str = embed "../example/r1.log"
const example_r2: Str = embed "../example/r2.log"

test "the example prints what the README shows" with scenarios {
  result = run_on([example_r1, example_r2])
  expect result.exit_code == 0 and readme.contains("```\n{result.stdout}```")
}

test "nothing is printed unless every journal can be read" with scenarios {
  with_journals([journal("R1", discounted_sale)], () => {
    expect run_command("r1.log r2.log") == CommandResult {
      exit_code: 2,
      stderr: "rebuild-sales: \"r2.log\": no such file or folder\n",
    }

    expect run_command("").exit_code == 2
  })
}

test "the exit code is 3 if the report can't be written" with scenarios {
  with_journals([journal("R1", discounted_sale)], () => {
    process = start_command("r1.log")
    process.close_output()
    expect process.wait_for_exit(1m) == 3
  })
}
