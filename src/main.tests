// These tests run the real main on a simulated machine.
import server/scenarios { CommandResult, run_command, start_command }
import ./samples { example }

const example_worksheet: [u8] = embed "../examples/alder-street.txt"

fn with_tool(scene: fn()) {
  scenarios.run(main, autostart: false, files: [("alder.json", example())], scene)
}

test "the example prints its worksheet, and exits with 1" with scenarios {
  expected = CommandResult { exit_code: 1, stdout: example_worksheet.utf8_lossy() }
  with_tool(() => {
    expect run_command("alder.json") == expected
    expect run_command("-", input: example()) == expected
  })
}

test "a design that passes exits with 0" with scenarios {
  with_tool(() => {
    run = run_command("-", input: example([(": 11 ", ": 10 ")]))
    expect run.exit_code == 0 and run.stdout.contains("Result: PASS")
  })
}

test "an application that can't be read exits with 2, and prints no worksheet" with scenarios {
  with_tool(() => {
    expect run_command("x")
      == CommandResult { exit_code: 2, stderr: "solar-check: \"x\": no such file or folder\n" }
    expect run_command("-", input: "")
      == CommandResult { exit_code: 2, stderr: "solar-check: line 1: must be JSON, but is empty\n" }
    expect run_command("").exit_code == 2
  })
}

test "a worksheet that can't be written exits with 3" with scenarios {
  with_tool(() => {
    process = start_command("alder.json")
    process.close_output()
    expect process.wait_for_exit(1m) == 3
  })
}
