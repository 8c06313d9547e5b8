// These tests run the real main on a simulated machine.
import server/scenarios { CommandResult, run_command, start_command }
import ./samples { example, replaced, single_spaced, wired_example, with_tolerance }

const example_worksheet: [u8] = embed "../examples/alder-street.txt"
const wired_application: [u8] = embed "../examples/birch-lane.json"
const readme: [u8] = embed "../README.md"

fn with_tool(scene: fn()) {
  scenarios.run(main, autostart: false, files: [("alder.json", example())], scene)
}

test "the example prints its worksheet, and exits with 1" with scenarios {
  expected = CommandResult { exit_code: 1, stdout: example_worksheet.utf8_lossy() }
  with_tool(() => {
    expect run_command("alder.json") == expected
    expect run_command("-", input: example()) == expected
  })
}

test "README.md's example runs as it's shown" with scenarios {
  input = wired_application.utf8_lossy()
  with_tool(() => {
    run = run_command("-", input: input)
    expect run.exit_code == 1
    expect readme.contains("```json\n{input}```") and readme.contains("```text\n{run.stdout}```")
  })
}

test "a design that passes exits with 0" with scenarios {
  with_tool(() => {
    run = run_command("-", input: example([("chains.SR-400", "10")]))
    expect run.exit_code == 0 and run.stdout.contains("Result: PASS")
  })
}

test "a figure that leads to too small a size doesn't change the exit code" with scenarios {
  input = replaced(example([("chains.SR-400", "10")]), `"fuse_size": 20`, `"fuse_needed_amps": 15`)
  with_tool(() => {
    run = run_command("-", input: input)
    expect run.exit_code == 0
    expect run.stdout.ends_with("Result: PASS (1 submitted figure leads to too small a size)\n")
  })
}

test "groups with the same name are checked separately" with scenarios {
  sound = `{ "name": "South roof", "chains": [{ "panels": { "SR-400": 10 } }] }`
  with_tool(() => {
    run = run_command("-", input: replaced(example(), `"groups": [`, `"groups": [` + sound + ","))
    lines = single_spaced(run.stdout)
    starts = ["Group South", "Chain 1 highest", "Group current"]
    expect run.exit_code == 1
    expect lines.filter(line => starts.any(start => line.starts_with(start))).join("\n") == """
      Group South roof
      Chain 1 highest voltage 545.787 545.79 V max 600 V 54.21 V PASS -
      Group current 14.556375 14.56 A max 40 A 25.44 A PASS -
      Group South roof
      Chain 1 highest voltage 600.3657 600.37 V max 600 V -0.37 V FAIL 599.5 V
      Group current 29.11275 29.12 A max 40 A 10.88 A PASS 29.12 A
      """
  })
}

test "an application that can't be read exits with 2, and prints no worksheet" with scenarios {
  with_tool(() => {
    expect run_command("x")
      == CommandResult { exit_code: 2, stderr: "solar-check: \"x\": no such file or folder\n" }
    expect run_command("-", input: "")
      == CommandResult { exit_code: 2, stderr: "solar-check: line 1: must be JSON, but is empty\n" }
    expect run_command("").exit_code == 2
  })
}

test "a wrong unit exits with 2, and prints no worksheet" with scenarios {
  unused = `"Spare": {"voc_volts": 49.5, "vmp_volts": 41.2, "isc_amps": 11.4, "max_fuse_amps": 20, `
    + `"voc_percent_per_c": -0.27, "vmp_percent_per_c": -0.35, "isc_percent_per_c": 0.0005}`
  (input, complaint) = each(
    (
      example([("voc_percent_per_c", "-0.0027")]),
      "SR-400.voc_percent_per_c: must be in percent per °C",
    ),
    (
      replaced(example(), `"SR-400": {`, unused + `, "SR-400": {`),
      "Spare.isc_percent_per_c: must be in percent per °C",
    ),
    (example([("lowest_c", "9"), ("highest_c", "100")]), "site.highest_c: must be in °C"),
  )
  with_tool(() => {
    run = run_command("-", input: input)
    expect run.exit_code == 2 and run.stdout == "" and run.stderr.contains(complaint)
  })
}

test "an impossible panel exits with 2, and is named" with scenarios {
  groups: Str = `[{"name": "South roof", "chains": [{"panels": {"SR-400": 10}}]}]`
  input = example([("voc_percent_per_c", "-0.72"), ("groups", groups)])
  with_tool(() => {
    run = run_command("-", input: input)
    expect run.exit_code == 2 and run.stdout == "" and run.stderr.contains("SR-400")
  })
}

test "a mistake in a wire exits with 2, and prints no worksheet" with scenarios {
  chain = `{"panels": {"SR-400": 10}, "submitted": {}, `
    + `"wire": {"length_m": 20, "heat_factor": 0.82, "bundle_factor": 0.8}}`
  (change, field) =
    each((("heat_factor", "82"), "heat_factor"), (("submitted", `{"wire_amps": 20}`), "wire_size"))
  input = wired_example(`{"name": "South roof", "chains": [` + chain + "]}", [change])
  with_tool(() => {
    run = run_command("-", input: input)
    expect run.exit_code == 2 and run.stdout == "" and run.stderr.contains(field)
  })
}

test "a tolerance that's out of range exits with 2, and prints no worksheet" with scenarios {
  input = with_tolerance(each("0", "5.01"), example())
  with_tool(() => {
    run = run_command("-", input: input)
    expect run.exit_code == 2 and run.stdout == "" and run.stderr.contains("tolerance_percent")
  })
}

test "a worksheet that can't be written exits with 3" with scenarios {
  with_tool(() => {
    process = start_command("alder.json")
    process.close_output()
    expect process.wait_for_exit(1m) == 3
  })
}
