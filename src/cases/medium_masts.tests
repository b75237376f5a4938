// Printed plans for nine to twelve antennas.
import server/scenarios
import /src/main { expect_plan }

test "past eight antennas, customers on either side of due north are neighbors" with scenarios {
  site = """
    antenna a width 60 range 10 capacity 1 aimed 160
    antenna b width 20 range 10 capacity 2 aimed 300
    antenna c width 30 range 10 capacity 5 aimed 270
    antenna d width 30 range 10 capacity 28 aimed 140
    antenna e width 120 range 10 capacity 2 aimed 220
    antenna f width 30 range 10 capacity 5 aimed 120
    antenna g width 45 range 10 capacity 5 aimed 190
    antenna h width 120 range 10 capacity 2 aimed 75
    antenna i width 120 range 10 capacity 2 aimed 40
    antenna j width 90 range 10 capacity 1 aimed 120
    antenna k width 30 range 10 capacity 5 aimed 35
    customer ash -1 7
    customer birch 3 7
    customer cedar 4 6
    customer elm 4 3
    customer fir 7 1
    customer hazel 2 0
    """
  plan = """
    Serving 6 of 6 customers.
    Turning 0 of 11 mounted antennas.

    a: switch off, no customers

    b: switch off, no customers

    c: switch off, no customers

    d: switch off, no customers

    e: switch off, no customers

    f: switch off, no customers

    g: switch off, no customers

    h: aim 75.00° ± 38.13°, beam 15.00° to 135.00°, load 2 of 2, keep as mounted
      elm at 53.13°
      fir at 81.86°

    i: aim 40.00° ± 11.86°, beam 340.00° to 100.00°, load 2 of 2, keep as mounted
      ash at 351.86°
      birch at 23.19°

    j: aim 120.00° ± 15.00°, beam 75.00° to 165.00°, load 1 of 1, keep as mounted
      hazel at 90.00°

    k: aim 35.00° ± 13.69°, beam 20.00° to 50.00°, load 1 of 5, keep as mounted
      cedar at 33.69°
    """
  expect_plan("--room 7", site, plan)
  expect_plan("--turns 0 --room 7", site, plan)
}

test "eleven antennas keep their groups when a rotation moves due north from between neighbors"
    with scenarios {
  site = """
    antenna a width 60 range 10 capacity 1 aimed 250
    antenna b width 20 range 10 capacity 2 aimed 30
    antenna c width 30 range 10 capacity 5 aimed 0
    antenna d width 30 range 10 capacity 28 aimed 230
    antenna e width 120 range 10 capacity 2 aimed 310
    antenna f width 30 range 10 capacity 5 aimed 210
    antenna g width 45 range 10 capacity 5 aimed 280
    antenna h width 120 range 10 capacity 2 aimed 165
    antenna i width 120 range 10 capacity 2 aimed 130
    antenna j width 90 range 10 capacity 1 aimed 210
    antenna k width 30 range 10 capacity 5 aimed 125
    customer ash 7 1
    customer birch 7 -3
    customer cedar 6 -4
    customer elm 3 -4
    customer fir 1 -7
    customer hazel 0 -2
    """
  plan = """
    Serving 6 of 6 customers.
    Turning 0 of 11 mounted antennas.

    a: switch off, no customers

    b: switch off, no customers

    c: switch off, no customers

    d: switch off, no customers

    e: switch off, no customers

    f: switch off, no customers

    g: switch off, no customers

    h: aim 165.00° ± 38.13°, beam 105.00° to 225.00°, load 2 of 2, keep as mounted
      elm at 143.13°
      fir at 171.86°

    i: aim 130.00° ± 11.86°, beam 70.00° to 190.00°, load 2 of 2, keep as mounted
      ash at 81.86°
      birch at 113.19°

    j: aim 210.00° ± 15.00°, beam 165.00° to 255.00°, load 1 of 1, keep as mounted
      hazel at 180.00°

    k: aim 125.00° ± 13.69°, beam 110.00° to 140.00°, load 1 of 5, keep as mounted
      cedar at 123.69°
    """
  expect_plan("--room 7", site, plan)
}

test "past eight antennas, none is turned for nothing" with scenarios {
  site = """
    antenna a width 20 range 100 capacity 3 aimed 200
    antenna b width 20 range 100 capacity 3 aimed 270
    antenna c width 30 range 100 capacity 2 aimed 250
    antenna d width 30 range 100 capacity 2 aimed 210
    antenna e width 60 range 100 capacity 2 aimed 320
    antenna f width 60 range 100 capacity 3 aimed 240
    antenna g width 45 range 100 capacity 3 aimed 80
    antenna h width 60 range 100 capacity 1 aimed 190
    antenna i width 60 range 100 capacity 1 aimed 50
    customer ash 1 4
    customer birch 3 2
    customer cedar 2 1
    customer elm 6 1
    customer fir 9 1
    customer hazel -7 1
    customer larch -9 2
    customer maple -8 3
    customer oak -9 4
    customer pine -4 2
    customer rowan -8 6
    customer willow -5 7
    """
  plan = """
    Serving 12 of 12 customers.
    Turning 2 of 9 mounted antennas.

    a: aim 288.25° ± 4.27°, beam 278.25° to 298.25°, load 3 of 3, turn from 200.00°
      larch at 282.52°
      maple at 290.55°
      oak at 293.96°

    b: aim 270.00° ± 1.86°, beam 260.00° to 280.00°, load 1 of 3, keep as mounted
      hazel at 278.13°

    c: switch off, no customers

    d: switch off, no customers

    e: aim 320.00° ± 6.56°, beam 290.00° to 350.00°, load 2 of 2, keep as mounted
      pine at 296.56°
      rowan at 306.86°

    f: aim 349.25° ± 5.21°, beam 319.25° to 19.25°, load 2 of 3, turn from 240.00°
      willow at 324.46°
      ash at 14.03°

    g: aim 80.00° ± 5.93°, beam 57.50° to 102.50°, load 3 of 3, keep as mounted
      cedar at 63.43°
      elm at 80.53°
      fir at 83.65°

    h: switch off, no customers

    i: aim 50.00° ± 23.69°, beam 20.00° to 80.00°, load 1 of 1, keep as mounted
      birch at 56.30°
    """
  expect_plan("", site, plan)
}
