// Printed plans with `--whole`.
import server/scenarios
import /src/main { expect_plan }

test "whole aims have their own edges and rooms" with scenarios {
  site = """
    antenna narrow width 30.0 range 20 capacity 5
    antenna medium width 60.0 range 20 capacity 5
    antenna wide width 120.0 range 20 capacity 5
    customer ash 3 7
    customer birch 3 -2
    customer cedar 8 5
    customer elm -9 1
    customer fir 6 -7
    customer hazel 4 -4
    customer larch -2 -9
    """
  plan = """
    Serving 7 of 7 customers.

    narrow: aim 132.00° ± 6.69°, beam 117.00° to 147.00°, load 3 of 5
      birch at 123.69°
      hazel at 135.00°
      fir at 139.39°

    medium: aim 41.00° ± 12.19°, beam 11.00° to 71.00°, load 2 of 5
      ash at 23.19°
      cedar at 57.99°

    wide: aim 234.00° ± 17.65°, beam 174.00° to 294.00°, load 2 of 5
      larch at 192.52°
      elm at 276.34°
    """
  expect_plan("--whole", site, plan)
}

test "half a degree goes clockwise, and a beam's edges needn't be whole" with scenarios {
  site = """
    antenna solo width 65.5 range 50 capacity 4
    customer ash 0 7
    customer birch 5 5
    """
  plan = """
    Serving 2 of 2 customers.

    solo: aim 23.00° ± 9.75°, beam 350.25° to 55.75°, load 2 of 4
      ash at 0.00°
      birch at 45.00°
    """
  expect_plan("--whole", site, plan)
}

test "an aim that rounds to 360 is 0" with scenarios {
  site = """
    antenna solo width 90.0 range 50 capacity 4
    customer ash -5 19
    customer birch 1 4
    """
  plan = """
    Serving 2 of 2 customers.

    solo: aim 0.00° ± 30.25°, beam 315.00° to 45.00°, load 2 of 4
      ash at 345.25°
      birch at 14.03°
    """
  expect_plan("--whole", site, plan)
}

test "a whole aim's room stops at a forbidden direction" with scenarios {
  site = """
    antenna narrow width 30.0 range 12 capacity 2
    antenna wide width 90.0 range 12 capacity 2
    forbid 265.00 270.00
    customer ash -2 -1
    customer birch -1 3
    """
  plan = """
    Serving 2 of 2 customers.

    narrow: aim 239.00° ± 10.56°, beam 224.00° to 254.00°, load 1 of 2
      ash at 243.43°

    wide: aim 351.00° ± 35.56°, beam 306.00° to 36.00°, load 1 of 2
      birch at 341.56°
    """
  expect_plan("--whole", site, plan)
}

test "a kept antenna isn't rounded, and nor is the bearing that one turns from" with scenarios {
  site = """
    antenna north width 60.0 range 50 capacity 4 aimed 4.37
    antenna south width 60.0 range 50 capacity 4 aimed 190.25
    antenna spare width 30.0 range 5 capacity 4
    forbid 150.00 160.00
    customer ash -3 8
    customer birch 2 9
    customer hazel -6 -7
    customer larch -8 -4
    """
  plan = """
    Serving 4 of 4 customers.
    Turning 1 of 2 mounted antennas.

    north: aim 4.37° ± 5.07°, beam 334.37° to 34.37°, load 2 of 4, keep as mounted
      ash at 339.44°
      birch at 12.52°

    south: aim 232.00° ± 18.56°, beam 202.00° to 262.00°, load 2 of 4, turn from 190.25°
      hazel at 220.60°
      larch at 243.43°

    spare: switch off, no customers
    """
  expect_plan("--turns 1 --room 2 --whole", site, plan)
}

test "the reasons speak of the beams at their whole aims" with scenarios {
  site = """
    antenna solo width 60.0 range 90 capacity 2
    customer ash 3 7
    customer birch 4 7
    customer cedar 6 4
    """
  plan = """
    Serving 2 of 3 customers.

    solo: aim 26.00° ± 26.25°, beam 356.00° to 56.00°, load 2 of 2
      ash at 23.19°
      birch at 29.74°

    Left out:
      cedar: outside every beam
    """
  expect_plan("--whole", site, plan)
}

test "an aim goes to its other side if the nearest whole degree isn't safe" with scenarios {
  site = """
    antenna north width 46.0 range 20 capacity 3
    forbid 46
    customer ash 0 7
    customer birch 5 5
    """
  plan = """
    Serving 2 of 2 customers.

    north: aim 22.00° ± 0.00°, beam 359.00° to 45.00°, load 2 of 3
      ash at 0.00°
      birch at 45.00°
    """
  expect_plan("--whole", site, plan)
}

test "an aim that can't be rounded is marked" with scenarios {
  site = """
    antenna north width 45.5 range 99 capacity 3
    customer ash 0 7
    customer birch 5 5
    """
  plan = """
    Serving 2 of 2 customers.

    north: aim 22.50° ± 0.25°, beam 359.75° to 45.25°, load 2 of 3, too tight to round
      ash at 0.00°
      birch at 45.00°
    """
  expect_plan("--whole", site, plan)
}

test "'too tight to round' follows a turn, and isn't for a kept aim or a plan without --whole"
    with scenarios {
  site = """
    antenna north width 45.5 range 99 capacity 2 aimed 130
    antenna south width 30 range 99 capacity 2 aimed 180.25
    antenna west width 20 range 99 capacity 1
    customer ash 0 7
    customer birch 5 5
    customer cedar 0 -9
    customer elm -9 1
    """
  whole = """
    Serving 4 of 4 customers.
    Turning 1 of 2 mounted antennas.

    north: aim 22.50° ± 0.25°, beam 359.75° to 45.25°, load 2 of 2, turn from 130.00°, too tight to round
      ash at 0.00°
      birch at 45.00°

    south: aim 180.25° ± 14.75°, beam 165.25° to 195.25°, load 1 of 2, keep as mounted
      cedar at 180.00°

    west: aim 276.00° ± 9.65°, beam 266.00° to 286.00°, load 1 of 1
      elm at 276.34°
    """
  exact = """
    Serving 4 of 4 customers.
    Turning 1 of 2 mounted antennas.

    north: aim 22.50° ± 0.25°, beam 359.75° to 45.25°, load 2 of 2, turn from 130.00°
      ash at 0.00°
      birch at 45.00°

    south: aim 180.25° ± 14.75°, beam 165.25° to 195.25°, load 1 of 2, keep as mounted
      cedar at 180.00°

    west: aim 276.35° ± 9.99°, beam 266.35° to 286.35°, load 1 of 1
      elm at 276.34°
    """
  expect_plan("--whole", site, whole)
  expect_plan("", site, exact)
}

test "a whole aim isn't marked, however little room it has" with scenarios {
  site = """
    antenna north width 46 range 99 capacity 5
    customer ash 0 7
    customer birch 5 5
    """
  plan = """
    Serving 2 of 2 customers.

    north: aim 23.00° ± 0.00°, beam 0.00° to 46.00°, load 2 of 5
      ash at 0.00°
      birch at 45.00°
    """
  expect_plan("--whole", site, plan)
}
