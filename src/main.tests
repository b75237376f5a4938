// These tests run the real main on a simulated machine.
import tasks
import server/scenarios { CommandResult, run_command, start_command, write_file }

const farm = """
  mast 100 100
  antenna sector width 100 range 50 capacity 3
  antenna spare width 350 range 50 capacity 3
  forbid 170 190
  customer east 110 110
  customer west 90 110
  customer south 100 90
  customer north 100 130
  customer distant 200 100
  """

const farm_plan = """
  Serving 3 of 5 customers.

  sector: aim 0.00° ± 5.00°, beam 310.00° to 50.00°, load 3 of 3
    west at 315.00°
    north at 0.00°
    east at 45.00°

  spare: switch off, no customers

  Left out:
    south: in a forbidden direction
    distant: out of every antenna's range

  """

fn with_tool(scene: fn()) {
  scenarios.run(main, autostart: false, files: [("farm", farm)], scene)
}

test "prints the plan for a file, or for standard input" with scenarios {
  with_tool(() => {
    expect run_command("farm") == CommandResult { stdout: farm_plan }
    expect run_command("", input: farm) == CommandResult { stdout: farm_plan }
    expect run_command("-", input: farm) == CommandResult { stdout: farm_plan }
  })
}

// Also tries the site with its antennas' lines reversed, which only reverses their paragraphs.
fn expect_in_either_order(site: Str, plan: Str) {
  antennas = site.lines().filter(line => line.starts_with("antenna"))
  reversed_site = (antennas.reversed() + site.lines()[antennas.size..]).join("\n")
  var paragraphs = plan.split_text("\n\n").list()
  paragraphs[1..].reverse()
  reversed_plan = paragraphs.join("\n\n")
  with_tool(() => {
    expect run_command("", input: site) == CommandResult { stdout: "{plan}\n" }
    expect run_command("", input: reversed_site) == CommandResult { stdout: "{reversed_plan}\n" }
  })
}

test "the busiest antenna is the one that lets the others even out" with scenarios {
  site = """
    antenna narrow width 30.0 range 20 capacity 5
    antenna medium width 60.0 range 20 capacity 5
    antenna wide width 120.0 range 20 capacity 5
    customer ash 3 7
    customer birch 3 -2
    customer cedar 8 5
    customer elm -9 1
    customer fir 6 -7
    customer hazel 4 -4
    customer larch -2 -9
    """
  plan = """
    Serving 7 of 7 customers.

    narrow: aim 131.55° ± 7.14°, beam 116.55° to 146.55°, load 3 of 5
      birch at 123.69°
      hazel at 135.00°
      fir at 139.39°

    medium: aim 40.60° ± 12.59°, beam 10.60° to 70.60°, load 2 of 5
      ash at 23.19°
      cedar at 57.99°

    wide: aim 234.44° ± 18.08°, beam 174.44° to 294.44°, load 2 of 5
      larch at 192.52°
      elm at 276.34°
    """
  expect_in_either_order(site, plan)
}

test "two antennas swap their loads if that gives more room" with scenarios {
  site = """
    antenna wide width 90.0 range 20 capacity 4
    antenna narrow width 30.0 range 20 capacity 4
    customer ash -1 4
    customer birch 1 4
    customer cedar 0 -5
    """
  plan = """
    Serving 3 of 3 customers.

    wide: aim 0.00° ± 30.96°, beam 315.00° to 45.00°, load 2 of 4
      ash at 345.96°
      birch at 14.03°

    narrow: aim 180.00° ± 15.00°, beam 165.00° to 195.00°, load 1 of 4
      cedar at 180.00°
    """
  expect_in_either_order(site, plan)
}

test "the second smallest room decides when the smallest is the same" with scenarios {
  site = """
    antenna narrow width 30.0 range 12 capacity 2
    antenna wide width 90.0 range 12 capacity 2
    forbid 265.00 270.00
    customer ash -2 -1
    customer birch -1 3
    """
  plan = """
    Serving 2 of 2 customers.

    narrow: aim 239.22° ± 10.77°, beam 224.22° to 254.22°, load 1 of 2
      ash at 243.43°

    wide: aim 350.79° ± 35.77°, beam 305.79° to 35.79°, load 1 of 2
      birch at 341.56°
    """
  expect_in_either_order(site, plan)
}

test "shares of different capacities can tie" with scenarios {
  site = """
    antenna wide width 120.0 range 20 capacity 8
    antenna medium width 60.0 range 20 capacity 4
    antenna narrow width 30.0 range 20 capacity 4
    customer ash 8 0
    customer birch 6 6
    customer cedar 3 -2
    customer elm 5 1
    customer fir 9 3
    customer hazel -3 -3
    customer larch -8 6
    customer oak 8 5
    """
  plan = """
    Serving 8 of 8 customers.

    wide: aim 84.35° ± 20.65°, beam 24.35° to 144.35°, load 6 of 8
      birch at 45.00°
      oak at 57.99°
      fir at 71.56°
      elm at 78.69°
      ash at 90.00°
      cedar at 123.69°

    medium: aim 306.87° ± 29.99°, beam 276.87° to 336.87°, load 1 of 4
      larch at 306.86°

    narrow: aim 225.00° ± 15.00°, beam 210.00° to 240.00°, load 1 of 4
      hazel at 225.00°
    """
  expect_in_either_order(site, plan)
}

fn expect_plan(arguments: Str, site: Str, plan: Str) {
  with_tool(() => {
    expect run_command(arguments, input: site) == CommandResult { stdout: "{plan}\n" }
  })
}

test "a customer is left out if serving them would leave too little room" with scenarios {
  site = """
    antenna solo width 60.0 range 50 capacity 5
    forbid 40.00 50.00
    customer ash -3 9
    customer birch 1 9
    customer cedar 6 9
    """
  plan = """
    Serving 2 of 3 customers.

    solo: aim 353.17° ± 16.82°, beam 323.17° to 23.17°, load 2 of 5
      ash at 341.56°
      birch at 6.34°

    Left out:
      cedar: outside every beam
    """
  expect_plan("--room {each("4", "16.82")}", site, plan)
}

test "a room is from 0 to 180 degrees, in hundredths" with scenarios {
  with_tool(() => {
    expect run_command("farm --room 0") == CommandResult { stdout: farm_plan }
    expect run_command("farm --room 180").stdout.starts_with("Serving 0 of 5")
    expect run_command("--help").stdout.contains("--room DEGREES")
    for room in ["1.234", "-0.01", "180.01", "wide", "1e3", ""] {
      refusal = run_command("farm --room {room}")
      expect refusal.exit_code == 2 and refusal.stdout == "" and refusal.stderr.contains("--room")
    }
  })
}

const three_mounted = """
  antenna north width 60.0 range 50 capacity 4 aimed 0.00
  antenna east width 60.0 range 50 capacity 4 aimed 70.00
  antenna south width 60.0 range 50 capacity 4 aimed 190.00
  forbid 150.00 160.00
  customer ash -3 8
  customer birch 2 9
  customer cedar 9 2
  customer elm 8 -1
  customer fir 7 -5
  customer hazel -6 -7
  customer larch -8 -4
  """

test "keeping the antennas as they are comes before balance and room" with scenarios {
  site = """
    antenna north width 90.0 range 50 capacity 4 aimed 360
    antenna east width 90.0 range 50 capacity 4 aimed 100.00
    customer ash -3 8
    customer birch 2 9
    customer cedar 7 9
    customer elm 9 -2
    """
  plan = """
    Serving 4 of 4 customers.
    Turning 0 of 2 mounted antennas.

    north: aim 0.00° ± 7.12°, beam 315.00° to 45.00°, load 3 of 4, keep as mounted
      ash at 339.44°
      birch at 12.52°
      cedar at 37.87°

    east: aim 100.00° ± 42.47°, beam 55.00° to 145.00°, load 1 of 4, keep as mounted
      elm at 102.52°
    """
  expect_plan("", site, plan)
}

test "no more are turned than it takes to serve the most" with scenarios {
  expect_plan(each("", "--turns 2", "--turns 9"), three_mounted, """
    Serving 7 of 7 customers.
    Turning 2 of 3 mounted antennas.

    north: aim 0.00° ± 9.44°, beam 330.00° to 30.00°, load 2 of 4, keep as mounted
      ash at 339.44°
      birch at 12.52°

    east: aim 101.51° ± 5.96°, beam 71.51° to 131.51°, load 3 of 4, turn from 70.00°
      cedar at 77.47°
      elm at 97.12°
      fir at 125.53°

    south: aim 232.02° ± 18.58°, beam 202.02° to 262.02°, load 2 of 4, turn from 190.00°
      hazel at 220.60°
      larch at 243.43°
    """)
}

test "a single turn goes where it serves the most" with scenarios {
  expect_plan("--turns 1", three_mounted, """
    Serving 6 of 7 customers.
    Turning 1 of 3 mounted antennas.

    north: aim 0.00° ± 9.44°, beam 330.00° to 30.00°, load 2 of 4, keep as mounted
      ash at 339.44°
      birch at 12.52°

    east: aim 70.00° ± 2.87°, beam 40.00° to 100.00°, load 2 of 4, keep as mounted
      cedar at 77.47°
      elm at 97.12°

    south: aim 232.02° ± 18.58°, beam 202.02° to 262.02°, load 2 of 4, turn from 190.00°
      hazel at 220.60°
      larch at 243.43°

    Left out:
      fir: outside every beam
    """)
}

test "with no turns, a beam that touches a forbidden direction is switched off" with scenarios {
  expect_plan("--turns 0", three_mounted, """
    Serving 4 of 7 customers.
    Turning 0 of 3 mounted antennas.

    north: aim 0.00° ± 9.44°, beam 330.00° to 30.00°, load 2 of 4, keep as mounted
      ash at 339.44°
      birch at 12.52°

    east: aim 70.00° ± 2.87°, beam 40.00° to 100.00°, load 2 of 4, keep as mounted
      cedar at 77.47°
      elm at 97.12°

    south: switch off, not clear of forbidden directions

    Left out:
      fir: outside every beam
      hazel: outside every beam
      larch: outside every beam
    """)
}

test "a kept antenna needs its room too, and aiming a spare one isn't a turn" with scenarios {
  site = """
    antenna north width 90.0 range 50 capacity 4 aimed 2.00
    antenna west width 60.0 range 50 capacity 4 aimed 270.00
    antenna spare width 30.0 range 50 capacity 4
    forbid 302
    customer ash 5 5
    customer birch -8 9
    customer cedar 0 7
    customer elm -9 -1
    customer fir -9 1
    """
  plan = """
    Serving 4 of 5 customers.
    Turning 0 of 2 mounted antennas.

    north: aim 2.00° ± 2.00°, beam 317.00° to 47.00°, load 2 of 4, keep as mounted
      cedar at 0.00°
      ash at 45.00°

    west: switch off, not clear of forbidden directions

    spare: aim 270.00° ± 8.65°, beam 255.00° to 285.00°, load 2 of 4
      elm at 263.65°
      fir at 276.34°

    Left out:
      birch: in the beam of north, but too near its edge
    """
  expect_plan("--turns 0 --room 2", site, plan)
}

test "the turns are a whole number from 0, and don't matter on a bare mast" with scenarios {
  with_tool(() => {
    for turns in [0, Int.max_value()] {
      expect run_command("farm --turns {turns}") == CommandResult { stdout: farm_plan }
    }

    expect run_command("--help").stdout.contains("--turns N")
    for turns in ["-1", "1.5", "few", ""] {
      refusal = run_command("farm --turns {turns}")
      expect refusal.exit_code == 2 and refusal.stdout == "" and refusal.stderr.contains("--turns")
    }
  })
}

test "whole aims have their own edges and rooms" with scenarios {
  site = """
    antenna narrow width 30.0 range 20 capacity 5
    antenna medium width 60.0 range 20 capacity 5
    antenna wide width 120.0 range 20 capacity 5
    customer ash 3 7
    customer birch 3 -2
    customer cedar 8 5
    customer elm -9 1
    customer fir 6 -7
    customer hazel 4 -4
    customer larch -2 -9
    """
  plan = """
    Serving 7 of 7 customers.

    narrow: aim 132.00° ± 6.69°, beam 117.00° to 147.00°, load 3 of 5
      birch at 123.69°
      hazel at 135.00°
      fir at 139.39°

    medium: aim 41.00° ± 12.19°, beam 11.00° to 71.00°, load 2 of 5
      ash at 23.19°
      cedar at 57.99°

    wide: aim 234.00° ± 17.65°, beam 174.00° to 294.00°, load 2 of 5
      larch at 192.52°
      elm at 276.34°
    """
  expect_plan("--whole", site, plan)
}

test "half a degree goes clockwise, and a beam's edges needn't be whole" with scenarios {
  site = """
    antenna solo width 65.5 range 50 capacity 4
    customer ash 0 7
    customer birch 5 5
    """
  plan = """
    Serving 2 of 2 customers.

    solo: aim 23.00° ± 9.75°, beam 350.25° to 55.75°, load 2 of 4
      ash at 0.00°
      birch at 45.00°
    """
  expect_plan("--whole", site, plan)
}

test "an aim that rounds to 360 is 0" with scenarios {
  site = """
    antenna solo width 90.0 range 50 capacity 4
    customer ash -5 19
    customer birch 1 4
    """
  plan = """
    Serving 2 of 2 customers.

    solo: aim 0.00° ± 30.25°, beam 315.00° to 45.00°, load 2 of 4
      ash at 345.25°
      birch at 14.03°
    """
  expect_plan("--whole", site, plan)
}

test "a whole aim's room stops at a forbidden direction" with scenarios {
  site = """
    antenna narrow width 30.0 range 12 capacity 2
    antenna wide width 90.0 range 12 capacity 2
    forbid 265.00 270.00
    customer ash -2 -1
    customer birch -1 3
    """
  plan = """
    Serving 2 of 2 customers.

    narrow: aim 239.00° ± 10.56°, beam 224.00° to 254.00°, load 1 of 2
      ash at 243.43°

    wide: aim 351.00° ± 35.56°, beam 306.00° to 36.00°, load 1 of 2
      birch at 341.56°
    """
  expect_plan("--whole", site, plan)
}

test "a kept antenna isn't rounded, and nor is the bearing that one turns from" with scenarios {
  site = """
    antenna north width 60.0 range 50 capacity 4 aimed 4.37
    antenna south width 60.0 range 50 capacity 4 aimed 190.25
    antenna spare width 30.0 range 5 capacity 4
    forbid 150.00 160.00
    customer ash -3 8
    customer birch 2 9
    customer hazel -6 -7
    customer larch -8 -4
    """
  plan = """
    Serving 4 of 4 customers.
    Turning 1 of 2 mounted antennas.

    north: aim 4.37° ± 5.07°, beam 334.37° to 34.37°, load 2 of 4, keep as mounted
      ash at 339.44°
      birch at 12.52°

    south: aim 232.00° ± 18.56°, beam 202.00° to 262.00°, load 2 of 4, turn from 190.25°
      hazel at 220.60°
      larch at 243.43°

    spare: switch off, no customers
    """
  expect_plan("--turns 1 --room 2 --whole", site, plan)
}

test "the reasons speak of the beams at their whole aims" with scenarios {
  site = """
    antenna solo width 60.0 range 90 capacity 2
    customer ash 3 7
    customer birch 4 7
    customer cedar 6 4
    """
  plan = """
    Serving 2 of 3 customers.

    solo: aim 26.00° ± 26.25°, beam 356.00° to 56.00°, load 2 of 2
      ash at 23.19°
      birch at 29.74°

    Left out:
      cedar: outside every beam
    """
  expect_plan("--whole", site, plan)
}

test "an aim that can't be rounded is marked" with scenarios {
  site = """
    antenna north width 45.5 range 99 capacity 3
    customer ash 0 7
    customer birch 5 5
    """
  plan = """
    Serving 2 of 2 customers.

    north: aim 22.50° ± 0.25°, beam 359.75° to 45.25°, load 2 of 3, too tight to round
      ash at 0.00°
      birch at 45.00°
    """
  expect_plan("--whole", site, plan)
}

test "the mark follows a turn, and isn't for a kept aim or a plan without --whole" with scenarios {
  site = """
    antenna north width 45.5 range 99 capacity 2 aimed 130
    antenna south width 30 range 99 capacity 2 aimed 180.25
    antenna west width 20 range 99 capacity 1
    customer ash 0 7
    customer birch 5 5
    customer cedar 0 -9
    customer elm -9 1
    """
  whole = """
    Serving 4 of 4 customers.
    Turning 1 of 2 mounted antennas.

    north: aim 22.50° ± 0.25°, beam 359.75° to 45.25°, load 2 of 2, turn from 130.00°, too tight to round
      ash at 0.00°
      birch at 45.00°

    south: aim 180.25° ± 14.75°, beam 165.25° to 195.25°, load 1 of 2, keep as mounted
      cedar at 180.00°

    west: aim 276.00° ± 9.65°, beam 266.00° to 286.00°, load 1 of 1
      elm at 276.34°
    """
  exact = """
    Serving 4 of 4 customers.
    Turning 1 of 2 mounted antennas.

    north: aim 22.50° ± 0.25°, beam 359.75° to 45.25°, load 2 of 2, turn from 130.00°
      ash at 0.00°
      birch at 45.00°

    south: aim 180.25° ± 14.75°, beam 165.25° to 195.25°, load 1 of 2, keep as mounted
      cedar at 180.00°

    west: aim 276.35° ± 9.99°, beam 266.35° to 286.35°, load 1 of 1
      elm at 276.34°
    """
  expect_plan("--whole", site, whole)
  expect_plan("", site, exact)
}

test "a whole aim isn't marked, however little room it has" with scenarios {
  site = """
    antenna north width 46 range 99 capacity 5
    customer ash 0 7
    customer birch 5 5
    """
  plan = """
    Serving 2 of 2 customers.

    north: aim 23.00° ± 0.00°, beam 0.00° to 46.00°, load 2 of 5
      ash at 0.00°
      birch at 45.00°
    """
  expect_plan("--whole", site, plan)
}

test "--whole is in the help, and takes no value" with scenarios {
  with_tool(() => {
    expect run_command("--help").stdout.contains("--whole")
    expect run_command("--whole farm") == CommandResult { stdout: farm_plan }
    refusal = run_command("farm --whole=1")
    expect refusal.exit_code == 2 and refusal.stdout == "" and refusal.stderr.contains("--whole")
  })
}

test "past eight antennas, customers on either side of due north are neighbors" with scenarios {
  site = """
    antenna a width 60 range 10 capacity 1 aimed 160
    antenna b width 20 range 10 capacity 2 aimed 300
    antenna c width 30 range 10 capacity 5 aimed 270
    antenna d width 30 range 10 capacity 28 aimed 140
    antenna e width 120 range 10 capacity 2 aimed 220
    antenna f width 30 range 10 capacity 5 aimed 120
    antenna g width 45 range 10 capacity 5 aimed 190
    antenna h width 120 range 10 capacity 2 aimed 75
    antenna i width 120 range 10 capacity 2 aimed 40
    antenna j width 90 range 10 capacity 1 aimed 120
    antenna k width 30 range 10 capacity 5 aimed 35
    customer ash -1 7
    customer birch 3 7
    customer cedar 4 6
    customer elm 4 3
    customer fir 7 1
    customer hazel 2 0
    """
  plan = """
    Serving 6 of 6 customers.
    Turning 0 of 11 mounted antennas.

    a: switch off, no customers

    b: switch off, no customers

    c: switch off, no customers

    d: switch off, no customers

    e: switch off, no customers

    f: switch off, no customers

    g: switch off, no customers

    h: aim 75.00° ± 38.13°, beam 15.00° to 135.00°, load 2 of 2, keep as mounted
      elm at 53.13°
      fir at 81.86°

    i: aim 40.00° ± 11.86°, beam 340.00° to 100.00°, load 2 of 2, keep as mounted
      ash at 351.86°
      birch at 23.19°

    j: aim 120.00° ± 15.00°, beam 75.00° to 165.00°, load 1 of 1, keep as mounted
      hazel at 90.00°

    k: aim 35.00° ± 13.69°, beam 20.00° to 50.00°, load 1 of 5, keep as mounted
      cedar at 33.69°
    """
  expect_plan("--room 7", site, plan)
  expect_plan("--turns 0 --room 7", site, plan)
}

test "that site has the same groups after a quarter turn" with scenarios {
  site = """
    antenna a width 60 range 10 capacity 1 aimed 250
    antenna b width 20 range 10 capacity 2 aimed 30
    antenna c width 30 range 10 capacity 5 aimed 0
    antenna d width 30 range 10 capacity 28 aimed 230
    antenna e width 120 range 10 capacity 2 aimed 310
    antenna f width 30 range 10 capacity 5 aimed 210
    antenna g width 45 range 10 capacity 5 aimed 280
    antenna h width 120 range 10 capacity 2 aimed 165
    antenna i width 120 range 10 capacity 2 aimed 130
    antenna j width 90 range 10 capacity 1 aimed 210
    antenna k width 30 range 10 capacity 5 aimed 125
    customer ash 7 1
    customer birch 7 -3
    customer cedar 6 -4
    customer elm 3 -4
    customer fir 1 -7
    customer hazel 0 -2
    """
  plan = """
    Serving 6 of 6 customers.
    Turning 0 of 11 mounted antennas.

    a: switch off, no customers

    b: switch off, no customers

    c: switch off, no customers

    d: switch off, no customers

    e: switch off, no customers

    f: switch off, no customers

    g: switch off, no customers

    h: aim 165.00° ± 38.13°, beam 105.00° to 225.00°, load 2 of 2, keep as mounted
      elm at 143.13°
      fir at 171.86°

    i: aim 130.00° ± 11.86°, beam 70.00° to 190.00°, load 2 of 2, keep as mounted
      ash at 81.86°
      birch at 113.19°

    j: aim 210.00° ± 15.00°, beam 165.00° to 255.00°, load 1 of 1, keep as mounted
      hazel at 180.00°

    k: aim 125.00° ± 13.69°, beam 110.00° to 140.00°, load 1 of 5, keep as mounted
      cedar at 123.69°
    """
  expect_plan("--room 7", site, plan)
}

test "past eight antennas, none is turned for nothing" with scenarios {
  site = """
    antenna a width 20 range 100 capacity 3 aimed 200
    antenna b width 20 range 100 capacity 3 aimed 270
    antenna c width 30 range 100 capacity 2 aimed 250
    antenna d width 30 range 100 capacity 2 aimed 210
    antenna e width 60 range 100 capacity 2 aimed 320
    antenna f width 60 range 100 capacity 3 aimed 240
    antenna g width 45 range 100 capacity 3 aimed 80
    antenna h width 60 range 100 capacity 1 aimed 190
    antenna i width 60 range 100 capacity 1 aimed 50
    customer ash 1 4
    customer birch 3 2
    customer cedar 2 1
    customer elm 6 1
    customer fir 9 1
    customer hazel -7 1
    customer larch -9 2
    customer maple -8 3
    customer oak -9 4
    customer pine -4 2
    customer rowan -8 6
    customer willow -5 7
    """
  plan = """
    Serving 12 of 12 customers.
    Turning 2 of 9 mounted antennas.

    a: aim 288.25° ± 4.27°, beam 278.25° to 298.25°, load 3 of 3, turn from 200.00°
      larch at 282.52°
      maple at 290.55°
      oak at 293.96°

    b: aim 270.00° ± 1.86°, beam 260.00° to 280.00°, load 1 of 3, keep as mounted
      hazel at 278.13°

    c: switch off, no customers

    d: switch off, no customers

    e: aim 320.00° ± 6.56°, beam 290.00° to 350.00°, load 2 of 2, keep as mounted
      pine at 296.56°
      rowan at 306.86°

    f: aim 349.25° ± 5.21°, beam 319.25° to 19.25°, load 2 of 3, turn from 240.00°
      willow at 324.46°
      ash at 14.03°

    g: aim 80.00° ± 5.93°, beam 57.50° to 102.50°, load 3 of 3, keep as mounted
      cedar at 63.43°
      elm at 80.53°
      fir at 83.65°

    h: switch off, no customers

    i: aim 50.00° ± 23.69°, beam 20.00° to 80.00°, load 1 of 1, keep as mounted
      birch at 56.30°
    """
  expect_plan("", site, plan)
}

test "says so when another order of the antennas might serve more" with scenarios {
  lines = List.filled_by(14, i => "customer c{i} {i} 9\n")
    + List.filled_by(13, i => "antenna a{i} width 1 range {90 + i} capacity 2\n")
  with_tool(() => {
    expect run_command("", input: lines.join("")).stdout
      .starts_with("Serving 13 of 14 customers.\nThere are too many kinds of antenna")
  })
}

test "that warning follows the number of turns" with scenarios {
  lines = List.filled_by(14, i => "customer c{i} {i} 9\n")
    + List.filled_by(13, i => "antenna a{i} width 1 range {90 + i} capacity 2 aimed 180\n")
  with_tool(() => {
    expect run_command("--turns 2", input: lines.join("")).stdout.starts_with(
      "Serving 2 of 14 customers.\nTurning 2 of 13 mounted antennas.\nThere are too many kinds"
    )
  })
}

const three_tiers = """
  antenna low1 width 60.0 range 10 capacity 2 aimed 0.00
  antenna low2 width 60.0 range 10 capacity 2 aimed 120.00
  antenna low3 width 60.0 range 10 capacity 2 aimed 240.00
  antenna mid1 width 30.0 range 20 capacity 2 aimed 60.00
  antenna mid2 width 30.0 range 20 capacity 2 aimed 180.00
  antenna mid3 width 30.0 range 20 capacity 2 aimed 300.00
  antenna far1 width 20.0 range 40 capacity 2 aimed 30.00
  antenna far2 width 20.0 range 40 capacity 2 aimed 150.00
  antenna far3 width 20.0 range 40 capacity 2 aimed 270.00
  """

const fourth_tier = """
  antenna top1 width 10.0 range 40 capacity 1 aimed 90.00
  antenna top2 width 10.0 range 40 capacity 1 aimed 210.00
  antenna top3 width 10.0 range 40 capacity 1 aimed 345.00
  """

const link = "antenna link width 10.0 range 40 capacity 1 aimed 110.00"

// Those antennas face these four as they're mounted, and none that reaches fir faces it.
const faced = """
  customer ash 1 8
  customer birch 13 8
  customer cedar 15 -27
  customer elm -8 -5
  """

const fir = "customer fir -20 22"

const plan_for_three_tiers = """
  low1: aim 0.00° ± 22.87°, beam 330.00° to 30.00°, load 1 of 2, keep as mounted
    ash at 7.12°

  low2: switch off, no customers

  low3: aim 240.00° ± 27.99°, beam 210.00° to 270.00°, load 1 of 2, keep as mounted
    elm at 237.99°

  mid1: aim 60.00° ± 13.39°, beam 45.00° to 75.00°, load 1 of 2, keep as mounted
    birch at 58.39°

  mid2: switch off, no customers

  mid3: switch off, no customers

  far1: switch off, no customers

  far2: aim 150.00° ± 9.05°, beam 140.00° to 160.00°, load 1 of 2, keep as mounted
    cedar at 150.94°

  far3: switch off, no customers
  """

test "nine mounted antennas that leave someone out don't warn of other orders" with scenarios {
  plan = """
    Serving 4 of 5 customers.
    Turning 0 of 9 mounted antennas.

    {plan_for_three_tiers}

    Left out:
      fir: outside every beam
    """
  expect_plan("--turns 0", [three_tiers, faced, fir].join("\n"), plan)
}

test "nor do they with a turn, in whole degrees" with scenarios {
  customers = """
    customer ash 15 27
    customer birch 15 -27
    customer cedar -20 22
    customer elm -18 25
    customer fir -15 -27
    customer hazel 1 8
    """
  plan = """
    Serving 5 of 6 customers.
    Turning 1 of 9 mounted antennas.

    low1: aim 0.00° ± 22.87°, beam 330.00° to 30.00°, load 1 of 2, keep as mounted
      hazel at 7.12°

    low2: switch off, no customers

    low3: switch off, no customers

    mid1: switch off, no customers

    mid2: switch off, no customers

    mid3: switch off, no customers

    far1: aim 30.00° ± 9.05°, beam 20.00° to 40.00°, load 1 of 2, keep as mounted
      ash at 29.05°

    far2: aim 150.00° ± 9.05°, beam 140.00° to 160.00°, load 1 of 2, keep as mounted
      birch at 150.94°

    far3: aim 321.00° ± 6.72°, beam 311.00° to 331.00°, load 2 of 2, turn from 270.00°
      cedar at 317.72°
      elm at 324.24°

    Left out:
      fir: outside every beam
    """
  expect_plan("--turns 1 --whole", [three_tiers, customers].join("\n"), plan)
}

test "nor do nine that aren't mounted" with scenarios {
  site = """
    antenna a1 width 30.0 range 10 capacity 2
    antenna a2 width 30.0 range 20 capacity 2
    antenna a3 width 30.0 range 30 capacity 2
    antenna a4 width 30.0 range 40 capacity 2
    antenna a5 width 30.0 range 50 capacity 2
    antenna a6 width 30.0 range 60 capacity 2
    antenna a7 width 30.0 range 70 capacity 2
    antenna a8 width 30.0 range 80 capacity 2
    antenna a9 width 30.0 range 90 capacity 2
    customer ash 0 85
    customer birch 15 84
    customer cedar 0 -88
    """
  plan = """
    Serving 2 of 3 customers.

    a1: switch off, no customers

    a2: switch off, no customers

    a3: switch off, no customers

    a4: switch off, no customers

    a5: switch off, no customers

    a6: switch off, no customers

    a7: switch off, no customers

    a8: switch off, no customers

    a9: aim 5.07° ± 9.93°, beam 350.07° to 20.07°, load 2 of 2
      ash at 0.00°
      birch at 10.12°

    Left out:
      cedar: outside every beam
    """
  expect_plan("", site, plan)
}

test "nor do twelve" with scenarios {
  plan = """
    Serving 4 of 5 customers.
    Turning 0 of 12 mounted antennas.

    {plan_for_three_tiers}

    top1: switch off, no customers

    top2: switch off, no customers

    top3: switch off, no customers

    Left out:
      fir: outside every beam
    """
  expect_plan("--turns 0", [three_tiers, fourth_tier, faced, fir].join("\n"), plan)
}

test "thirteen do, even if most are switched off" with scenarios {
  plan = """
    Serving 4 of 5 customers.
    Turning 0 of 13 mounted antennas.
    There are too many kinds of antenna to try every order, so another may serve more.

    {plan_for_three_tiers}

    top1: switch off, no customers

    top2: switch off, no customers

    top3: switch off, no customers

    link: switch off, no customers

    Left out:
      fir: outside every beam
    """
  expect_plan("--turns 0", [three_tiers, fourth_tier, link, faced, fir].join("\n"), plan)
}

test "thirteen that serve everyone don't" with scenarios {
  plan = """
    Serving 4 of 4 customers.
    Turning 0 of 13 mounted antennas.

    {plan_for_three_tiers}

    top1: switch off, no customers

    top2: switch off, no customers

    top3: switch off, no customers

    link: switch off, no customers
    """
  expect_plan("--turns 0", [three_tiers, fourth_tier, link, faced].join("\n"), plan)
}

test "a named file can have a mast line, comments and CR LF" with scenarios {
  site = """
    # The ridge mast
    mast 100 -50

    antenna north width 60 range 20 capacity 3  # new this year
    forbid 170 190 # the airstrip
    customer ash 98 -41
    customer birch 103 -42
    customer hut 100 -50
    customer hangar 100 -55
    customer summit 130 -49
    """
  plan = """
    Serving 2 of 5 customers.

    north: aim 4.02° ± 13.45°, beam 334.02° to 34.02°, load 2 of 3
      ash at 347.47°
      birch at 20.55°

    Left out:
      hut: at the mast itself, in no direction
      hangar: in a forbidden direction
      summit: out of every antenna's range
    """
  with_tool(() => {
    write_file("ridge.site", "{site}\n".replace("\n", "\r\n"))
    expect run_command("ridge.site") == CommandResult { stdout: "{plan}\n" }
  })
}

test "with every direction forbidden, every antenna is switched off" with scenarios {
  site = """
    antenna north width 60.0 range 20 capacity 3 aimed 0.00
    antenna spare width 30.0 range 20 capacity 3
    forbid 0 360
    customer ash -2 9
    customer birch 3 -8
    """
  plan = """
    Serving 0 of 2 customers.
    Turning 0 of 1 mounted antenna.

    north: switch off, not clear of forbidden directions

    spare: switch off, no customers

    Left out:
      ash: in a forbidden direction
      birch: in a forbidden direction
    """
  expect_plan("-", site, plan)
}

test "a customer can be too near a forbidden direction, or in too narrow a gap" with scenarios {
  site = """
    antenna north width 40.0 range 20000 capacity 3
    forbid 90
    forbid 180
    forbid 210
    customer ash -20 90
    customer birch 10000 1
    customer cedar -20 -90
    """
  plan = """
    Serving 1 of 3 customers.

    north: aim 347.48° ± 19.99°, beam 327.48° to 7.48°, load 1 of 3
      ash at 347.47°

    Left out:
      birch: less than 0.01° from a forbidden direction
      cedar: no antenna in range fits between the forbidden directions on either side
    """
  expect_plan("", site, plan)
}

test "a customer can be in a full beam, or beyond the beam that faces them" with scenarios {
  site = """
    antenna near width 60.0 range 10 capacity 2
    antenna far width 20.0 range 50 capacity 2
    customer ash 1 8
    customer birch 2 8
    customer cedar 4 7
    customer elm 3 30
    customer fir 1 -30
    customer hazel 2 -40
    """
  plan = """
    Serving 4 of 6 customers.

    near: aim 10.58° ± 26.54°, beam 340.58° to 40.58°, load 2 of 2
      ash at 7.12°
      birch at 14.03°

    far: aim 177.62° ± 9.51°, beam 167.62° to 187.62°, load 2 of 2
      hazel at 177.13°
      fir at 178.09°

    Left out:
      cedar: in the beam of near, which is full
      elm: in the direction of near, but out of its range
    """
  expect_plan("", site, plan)
}

test "a customer can be cut off from a group by another" with scenarios {
  site = """
    antenna near width 90.0 range 10 capacity 3
    antenna far width 90.0 range 99 capacity 3
    customer ash 0 5
    customer birch 10 50
    customer cedar 2 5
    customer elm 30 50
    customer fir 40 50
    """
  plan = """
    Serving 4 of 5 customers.

    near: aim 10.91° ± 34.09°, beam 325.91° to 55.91°, load 2 of 3
      ash at 0.00°
      cedar at 21.80°

    far: aim 34.81° ± 41.15°, beam 349.81° to 79.81°, load 2 of 3
      elm at 30.96°
      fir at 38.65°

    Left out:
      birch: in the beam of far, but cut off from its group by another
    """
  expect_plan("", site, plan)
}

test "an aim goes to its other side if the nearest whole degree isn't safe" with scenarios {
  site = """
    antenna north width 46.0 range 20 capacity 3
    forbid 46
    customer ash 0 7
    customer birch 5 5
    """
  plan = """
    Serving 2 of 2 customers.

    north: aim 22.00° ± 0.00°, beam 359.00° to 45.00°, load 2 of 3
      ash at 0.00°
      birch at 45.00°
    """
  expect_plan("--whole", site, plan)
}

test "two customers with one name are a mistake on the later line" with scenarios {
  site = """
    antenna north width 60 range 20 capacity 3
    customer ash 0 7
    customer ash 5 5
    """
  with_tool(() => {
    expect run_command("", input: "{site}\n")
      == CommandResult { exit_code: 1, stderr: "aim: line 3: another customer has this name\n" }
  })
}

test "a mistake in the site exits with 1, and prints no plan" with scenarios {
  with_tool(() => {
    expect run_command("", input: "{farm}\nmast 1")
      == CommandResult { exit_code: 1, stderr: "aim: line 10: expected: mast EAST NORTH\n" }
    expect run_command("", input: "{farm}\nantenna a width 90 range 50 capacity 4 aimed 360.01")
      == CommandResult {
        exit_code: 1,
        stderr: "aim: line 10: a bearing must be from 0 to 360 degrees, with at most two decimal places\n",
      }

    expect run_command("", input: "")
      == CommandResult { exit_code: 1, stderr: "aim: the site has no antennas\n" }
  })
}

test "a missing file or a wrong option exits with 2" with scenarios {
  with_tool(() => {
    expect run_command("x")
      == CommandResult { exit_code: 2, stderr: "aim: \"x\": no such file or folder\n" }
    expect run_command("missing.site")
      == CommandResult { exit_code: 2, stderr: "aim: \"missing.site\": no such file or folder\n" }
    expect run_command("--fast").exit_code == 2
    expect run_command("--help").stdout.contains("customer NAME EAST NORTH")
    expect run_command("--help").stdout.contains("[aimed BEARING]")
  })
}

test "a reader that goes away ends the tool with 141" with scenarios {
  with_tool(() => {
    process = start_command("farm")
    process.close_output()
    expect process.wait_for_exit(1m) == 141
  })
}

// Changes one byte of a valid site, or truncates it there.
test "damaged input doesn't hang or crash the program" (position: u16, new_byte: u8?) {
  var input = copy farm.bytes
  index = Int(position) % input.size
  if new_byte is some(byte) { input[index] = byte } else { input.truncate(index) }
  site = site_file.parse(input) catch _ { return }
  _ = tasks.isolated(
    limits: tasks.Limits { cpu: :total(1s), memory: 1 << 28 },
    () => report.describe(site, planner.make_plan(site)).size,
  )
}
