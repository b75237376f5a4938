// Printed plans for a mast that's already up.
import server/scenarios
import /src/main { expect_plan }

const three_mounted = """
  antenna north width 60.0 range 50 capacity 4 aimed 0.00
  antenna east width 60.0 range 50 capacity 4 aimed 70.00
  antenna south width 60.0 range 50 capacity 4 aimed 190.00
  forbid 150.00 160.00
  customer ash -3 8
  customer birch 2 9
  customer cedar 9 2
  customer elm 8 -1
  customer fir 7 -5
  customer hazel -6 -7
  customer larch -8 -4
  """

test "keeping the antennas as they are comes before balance and room" with scenarios {
  site = """
    antenna north width 90.0 range 50 capacity 4 aimed 360
    antenna east width 90.0 range 50 capacity 4 aimed 100.00
    customer ash -3 8
    customer birch 2 9
    customer cedar 7 9
    customer elm 9 -2
    """
  plan = """
    Serving 4 of 4 customers.
    Turning 0 of 2 mounted antennas.

    north: aim 0.00° ± 7.12°, beam 315.00° to 45.00°, load 3 of 4, keep as mounted
      ash at 339.44°
      birch at 12.52°
      cedar at 37.87°

    east: aim 100.00° ± 42.47°, beam 55.00° to 145.00°, load 1 of 4, keep as mounted
      elm at 102.52°
    """
  expect_plan("", site, plan)
}

test "no more are turned than it takes to serve the most" with scenarios {
  expect_plan(each("", "--turns 2", "--turns 9"), three_mounted, """
    Serving 7 of 7 customers.
    Turning 2 of 3 mounted antennas.

    north: aim 0.00° ± 9.44°, beam 330.00° to 30.00°, load 2 of 4, keep as mounted
      ash at 339.44°
      birch at 12.52°

    east: aim 101.51° ± 5.96°, beam 71.51° to 131.51°, load 3 of 4, turn from 70.00°
      cedar at 77.47°
      elm at 97.12°
      fir at 125.53°

    south: aim 232.02° ± 18.58°, beam 202.02° to 262.02°, load 2 of 4, turn from 190.00°
      hazel at 220.60°
      larch at 243.43°
    """)
}

test "a single turn goes where it serves the most" with scenarios {
  expect_plan("--turns 1", three_mounted, """
    Serving 6 of 7 customers.
    Turning 1 of 3 mounted antennas.

    north: aim 0.00° ± 9.44°, beam 330.00° to 30.00°, load 2 of 4, keep as mounted
      ash at 339.44°
      birch at 12.52°

    east: aim 70.00° ± 2.87°, beam 40.00° to 100.00°, load 2 of 4, keep as mounted
      cedar at 77.47°
      elm at 97.12°

    south: aim 232.02° ± 18.58°, beam 202.02° to 262.02°, load 2 of 4, turn from 190.00°
      hazel at 220.60°
      larch at 243.43°

    Left out:
      fir: outside every beam
    """)
}

test "with no turns, a beam that touches a forbidden direction is switched off" with scenarios {
  expect_plan("--turns 0", three_mounted, """
    Serving 4 of 7 customers.
    Turning 0 of 3 mounted antennas.

    north: aim 0.00° ± 9.44°, beam 330.00° to 30.00°, load 2 of 4, keep as mounted
      ash at 339.44°
      birch at 12.52°

    east: aim 70.00° ± 2.87°, beam 40.00° to 100.00°, load 2 of 4, keep as mounted
      cedar at 77.47°
      elm at 97.12°

    south: switch off, not clear of forbidden directions

    Left out:
      fir: outside every beam
      hazel: outside every beam
      larch: outside every beam
    """)
}

test "a kept antenna needs its room too, and aiming a spare one isn't a turn" with scenarios {
  site = """
    antenna north width 90.0 range 50 capacity 4 aimed 2.00
    antenna west width 60.0 range 50 capacity 4 aimed 270.00
    antenna spare width 30.0 range 50 capacity 4
    forbid 302
    customer ash 5 5
    customer birch -8 9
    customer cedar 0 7
    customer elm -9 -1
    customer fir -9 1
    """
  plan = """
    Serving 4 of 5 customers.
    Turning 0 of 2 mounted antennas.

    north: aim 2.00° ± 2.00°, beam 317.00° to 47.00°, load 2 of 4, keep as mounted
      cedar at 0.00°
      ash at 45.00°

    west: switch off, not clear of forbidden directions

    spare: aim 270.00° ± 8.65°, beam 255.00° to 285.00°, load 2 of 4
      elm at 263.65°
      fir at 276.34°

    Left out:
      birch: in the beam of north, but too near its edge
    """
  expect_plan("--turns 0 --room 2", site, plan)
}
