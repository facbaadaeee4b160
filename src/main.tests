// Runs the real main on a simulated machine. The tests of its command line are here, and those of
// each other subject are in end_to_end/.
import server/scenarios { CommandResult, run_command, start_command, write_file }
import ./end_to_end/plans { hall }

pub fn with_files(files: [(Str, [u8])], scene: fn()) {
  scenarios.run(main, autostart: false, files: files, scene)
}

// The machine has the plan `hall` in a file of that name.
pub fn with_tool(scene: fn()) { with_files([("hall", hall)], scene) }

pub fn refusal(message: Str) -> CommandResult {
  CommandResult { exit_code: 2, stderr: "houseboat: {message}\n" }
}

// The plan gives just this list, and exits with 1 if there's a complaint.
pub fn expect_list(plan: Str, expected: Str, complaint: Str = "") {
  with_tool(() => {
    write_file("boat.plan", plan)
    expect run_command("boat.plan") == CommandResult {
      exit_code: u8(not complaint.is_empty()),
      stdout: expected,
      stderr: if complaint.is_empty() { "" } else { "houseboat: {complaint}\n" },
    }
  })
}

test "prints its help, and refuses an unknown option" with scenarios {
  expected = """
    usage: houseboat [options] PLAN
    Works out the wiring of a houseboat's lamps and switches.
      PLAN        the boxes, cables, switches and lamps, or - for standard input
      --svg FILE  also save a drawing of the opened boxes
      -h, --help

    """
  with_tool(() => {
    expect run_command("--help") == CommandResult { stdout: expected }
    expect run_command("hall --png") == refusal("unknown option --png (see --help)")
  })
}

test "a reader that goes away ends the tool with 141" with scenarios {
  arguments = each("hall", "--help")
  with_tool(() => {
    process = start_command(arguments)
    process.close_output()
    expect process.wait_for_exit(1m) == 141
  })
}
