// These tests run the real main on a simulated machine.
import tasks
import server/scenarios { CommandResult, run_command, start_command }

const farm = """
  mast 100 100
  antenna sector width 100 range 50 capacity 3
  antenna spare width 350 range 50 capacity 3
  forbid 170 190
  customer east 110 110
  customer west 90 110
  customer south 100 90
  customer north 100 130
  customer distant 200 100
  """

const farm_plan = """
  Serving 3 of 5 customers.

  sector: aim 0.00° ± 5.00°, beam 310.00° to 50.00°, load 3 of 3
    west at 315.00°
    north at 0.00°
    east at 45.00°

  spare: switch off, no customers

  Left out:
    south: in a forbidden direction
    distant: out of every antenna's range

  """

fn with_tool(scene: fn()) {
  scenarios.run(main, autostart: false, files: [("farm", farm)], scene)
}

test "prints the plan for a file, or for standard input" with scenarios {
  with_tool(() => {
    expect run_command("farm") == CommandResult { stdout: farm_plan }
    expect run_command("", input: farm) == CommandResult { stdout: farm_plan }
    expect run_command("-", input: farm) == CommandResult { stdout: farm_plan }
  })
}

test "says so when another order of the antennas might serve more" with scenarios {
  lines = List.filled_by(10, i => "customer c{i} {i} 9\n")
    + List.filled_by(9, i => "antenna a{i} width 1 range {90 + i} capacity 2\n")
  with_tool(() => {
    expect run_command("", input: lines.join("")).stdout
      .starts_with("Serving 9 of 10 customers.\nThere are too many kinds of antenna")
  })
}

test "a mistake in the site exits with 1, and prints no plan" with scenarios {
  with_tool(() => {
    expect run_command("", input: "{farm}\nmast 1")
      == CommandResult { exit_code: 1, stderr: "aim: line 10: expected: mast EAST NORTH\n" }
    expect run_command("", input: "")
      == CommandResult { exit_code: 1, stderr: "aim: the site has no antennas\n" }
  })
}

test "a missing file or a wrong option exits with 2" with scenarios {
  with_tool(() => {
    expect run_command("x")
      == CommandResult { exit_code: 2, stderr: "aim: \"x\": no such file or folder\n" }
    expect run_command("--fast").exit_code == 2
    expect run_command("--help").stdout.contains("customer NAME EAST NORTH")
  })
}

test "a reader that goes away ends the tool with 141" with scenarios {
  with_tool(() => {
    process = start_command("farm")
    process.close_output()
    expect process.wait_for_exit(1m) == 141
  })
}

// Changes one byte of a valid site, or truncates it there.
test "damaged input doesn't hang or crash the program" (position: u16, new_byte: u8?) {
  var input = copy farm.bytes
  index = Int(position) % input.size
  if new_byte is some(byte) { input[index] = byte } else { input.truncate(index) }
  site = site_file.parse(input) catch _ { return }
  _ = tasks.isolated(
    limits: tasks.Limits { cpu: :total(1s), memory: 1 << 28 },
    () => report.describe(site, planner.make_plan(site)).size,
  )
}
