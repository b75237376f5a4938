// Printed plans that leave customers out, and say why.
import server/scenarios
import /src/main { expect_plan }

test "a customer is left out if serving them would leave too little room" with scenarios {
  site = """
    antenna solo width 60.0 range 50 capacity 5
    forbid 40.00 50.00
    customer ash -3 9
    customer birch 1 9
    customer cedar 6 9
    """
  plan = """
    Serving 2 of 3 customers.

    solo: aim 353.17° ± 16.82°, beam 323.17° to 23.17°, load 2 of 5
      ash at 341.56°
      birch at 6.34°

    Left out:
      cedar: outside every beam
    """
  expect_plan("--room {each("4", "16.82")}", site, plan)
}

test "with every direction forbidden, every antenna is switched off" with scenarios {
  site = """
    antenna north width 60.0 range 20 capacity 3 aimed 0.00
    antenna spare width 30.0 range 20 capacity 3
    forbid 0 360
    customer ash -2 9
    customer birch 3 -8
    """
  plan = """
    Serving 0 of 2 customers.
    Turning 0 of 1 mounted antenna.

    north: switch off, not clear of forbidden directions

    spare: switch off, no customers

    Left out:
      ash: in a forbidden direction
      birch: in a forbidden direction
    """
  expect_plan("-", site, plan)
}

test "a customer can be too near a forbidden direction, or in too narrow a gap" with scenarios {
  site = """
    antenna north width 40.0 range 20000 capacity 3
    forbid 90
    forbid 180
    forbid 210
    customer ash -20 90
    customer birch 10000 1
    customer cedar -20 -90
    """
  plan = """
    Serving 1 of 3 customers.

    north: aim 347.48° ± 19.99°, beam 327.48° to 7.48°, load 1 of 3
      ash at 347.47°

    Left out:
      birch: less than 0.01° from a forbidden direction
      cedar: no antenna in range fits between the forbidden directions on either side
    """
  expect_plan("", site, plan)
}

test "a customer can be in a full beam, or beyond the beam that faces them" with scenarios {
  site = """
    antenna near width 60.0 range 10 capacity 2
    antenna far width 20.0 range 50 capacity 2
    customer ash 1 8
    customer birch 2 8
    customer cedar 4 7
    customer elm 3 30
    customer fir 1 -30
    customer hazel 2 -40
    """
  plan = """
    Serving 4 of 6 customers.

    near: aim 10.58° ± 26.54°, beam 340.58° to 40.58°, load 2 of 2
      ash at 7.12°
      birch at 14.03°

    far: aim 177.62° ± 9.51°, beam 167.62° to 187.62°, load 2 of 2
      hazel at 177.13°
      fir at 178.09°

    Left out:
      cedar: in the beam of near, which is full
      elm: in the direction of near, but out of its range
    """
  expect_plan("", site, plan)
}

test "a customer can be cut off from a group by another" with scenarios {
  site = """
    antenna near width 90.0 range 10 capacity 3
    antenna far width 90.0 range 99 capacity 3
    customer ash 0 5
    customer birch 10 50
    customer cedar 2 5
    customer elm 30 50
    customer fir 40 50
    """
  plan = """
    Serving 4 of 5 customers.

    near: aim 10.91° ± 34.09°, beam 325.91° to 55.91°, load 2 of 3
      ash at 0.00°
      cedar at 21.80°

    far: aim 34.81° ± 41.15°, beam 349.81° to 79.81°, load 2 of 3
      elm at 30.96°
      fir at 38.65°

    Left out:
      birch: in the beam of far, but cut off from its group by another
    """
  expect_plan("", site, plan)
}
