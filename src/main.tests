// These tests run the real main on a simulated machine, to try its input, options and exit codes.
// Those in cases/ run it the same way, to compare printed plans.
import tasks
import server/scenarios { CommandResult, run_command, start_command, write_file }

const farm = """
  mast 100 100
  antenna sector width 100 range 50 capacity 3
  antenna spare width 350 range 50 capacity 3
  forbid 170 190
  customer east 110 110
  customer west 90 110
  customer south 100 90
  customer north 100 130
  customer distant 200 100
  """

const farm_plan = """
  Serving 3 of 5 customers.

  sector: aim 0.00° ± 5.00°, beam 310.00° to 50.00°, load 3 of 3
    west at 315.00°
    north at 0.00°
    east at 45.00°

  spare: switch off, no customers

  Left out:
    south: in a forbidden direction
    distant: out of every antenna's range

  """

pub fn with_tool(scene: fn()) {
  scenarios.run(main, autostart: false, files: [("farm", farm)], scene)
}

pub fn expect_plan(arguments: Str, site: Str, plan: Str) {
  with_tool(() => {
    expect run_command(arguments, input: site) == CommandResult { stdout: "{plan}\n" }
  })
}

test "prints the plan for a file, or for standard input" with scenarios {
  with_tool(() => {
    expect run_command("farm") == CommandResult { stdout: farm_plan }
    expect run_command("", input: farm) == CommandResult { stdout: farm_plan }
    expect run_command("-", input: farm) == CommandResult { stdout: farm_plan }
  })
}

test "a room is from 0 to 180 degrees, in hundredths" with scenarios {
  with_tool(() => {
    expect run_command("farm --room 0") == CommandResult { stdout: farm_plan }
    expect run_command("farm --room 180").stdout.starts_with("Serving 0 of 5")
    expect run_command("--help").stdout.contains("--room DEGREES")
    for room in ["1.234", "-0.01", "180.01", "wide", "1e3", ""] {
      refusal = run_command("farm --room {room}")
      expect refusal.exit_code == 2 and refusal.stdout == "" and refusal.stderr.contains("--room")
    }
  })
}

test "the turns are a whole number from 0, and don't matter on a bare mast" with scenarios {
  with_tool(() => {
    for turns in [0, Int.max_value()] {
      expect run_command("farm --turns {turns}") == CommandResult { stdout: farm_plan }
    }

    expect run_command("--help").stdout.contains("--turns N")
    for turns in ["-1", "1.5", "few", ""] {
      refusal = run_command("farm --turns {turns}")
      expect refusal.exit_code == 2 and refusal.stdout == "" and refusal.stderr.contains("--turns")
    }
  })
}

test "--whole is in the help, and takes no value" with scenarios {
  with_tool(() => {
    expect run_command("--help").stdout.contains("--whole")
    expect run_command("--whole farm") == CommandResult { stdout: farm_plan }
    refusal = run_command("farm --whole=1")
    expect refusal.exit_code == 2 and refusal.stdout == "" and refusal.stderr.contains("--whole")
  })
}

test "a named file can have a mast line, comments and CR LF" with scenarios {
  site = """
    # The ridge mast
    mast 100 -50

    antenna north width 60 range 20 capacity 3  # new this year
    forbid 170 190 # the airstrip
    customer ash 98 -41
    customer birch 103 -42
    customer hut 100 -50
    customer hangar 100 -55
    customer summit 130 -49
    """
  plan = """
    Serving 2 of 5 customers.

    north: aim 4.02° ± 13.45°, beam 334.02° to 34.02°, load 2 of 3
      ash at 347.47°
      birch at 20.55°

    Left out:
      hut: at the mast itself, in no direction
      hangar: in a forbidden direction
      summit: out of every antenna's range
    """
  with_tool(() => {
    write_file("ridge.site", "{site}\n".replace("\n", "\r\n"))
    expect run_command("ridge.site") == CommandResult { stdout: "{plan}\n" }
  })
}

test "two customers with one name are a mistake on the later line" with scenarios {
  site = """
    antenna north width 60 range 20 capacity 3
    customer ash 0 7
    customer ash 5 5
    """
  with_tool(() => {
    expect run_command("", input: "{site}\n")
      == CommandResult { exit_code: 1, stderr: "aim: line 3: another customer has this name\n" }
  })
}

test "a mistake in the site exits with 1, and prints no plan" with scenarios {
  with_tool(() => {
    expect run_command("", input: "{farm}\nmast 1")
      == CommandResult { exit_code: 1, stderr: "aim: line 10: expected: mast EAST NORTH\n" }
    expect run_command("", input: "{farm}\nantenna a width 90 range 50 capacity 4 aimed 360.01")
      == CommandResult {
        exit_code: 1,
        stderr: "aim: line 10: a bearing must be from 0 to 360 degrees, with at most two decimal places\n",
      }

    expect run_command("", input: "")
      == CommandResult { exit_code: 1, stderr: "aim: the site has no antennas\n" }
  })
}

test "a missing file or a wrong option exits with 2" with scenarios {
  with_tool(() => {
    expect run_command("x")
      == CommandResult { exit_code: 2, stderr: "aim: \"x\": no such file or folder\n" }
    expect run_command("missing.site")
      == CommandResult { exit_code: 2, stderr: "aim: \"missing.site\": no such file or folder\n" }
    expect run_command("--fast").exit_code == 2
    expect run_command("--help").stdout.contains("customer NAME EAST NORTH")
    expect run_command("--help").stdout.contains("[aimed BEARING]")
  })
}

test "a reader that goes away ends the tool with 141" with scenarios {
  with_tool(() => {
    process = start_command("farm")
    process.close_output()
    expect process.wait_for_exit(1m) == 141
  })
}

// Changes one byte of a valid site, or truncates it there.
test "damaged input doesn't hang or crash the program" (position: u16, new_byte: u8?) {
  var input = copy farm.bytes
  index = Int(position) % input.size
  if new_byte is some(byte) { input[index] = byte } else { input.truncate(index) }
  site = site_file.parse(input) catch _ { return }
  _ = tasks.isolated(
    limits: tasks.Limits { cpu: :total(1s), memory: 1 << 28 },
    () => report.describe(site, planner.make_plan(site)).size,
  )
}
