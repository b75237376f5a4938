// When a plan warns that another order of the antennas may serve more.
import server/scenarios { run_command }
import /src/main { expect_plan, with_tool }

const three_tiers = """
  antenna low1 width 60.0 range 10 capacity 2 aimed 0.00
  antenna low2 width 60.0 range 10 capacity 2 aimed 120.00
  antenna low3 width 60.0 range 10 capacity 2 aimed 240.00
  antenna mid1 width 30.0 range 20 capacity 2 aimed 60.00
  antenna mid2 width 30.0 range 20 capacity 2 aimed 180.00
  antenna mid3 width 30.0 range 20 capacity 2 aimed 300.00
  antenna far1 width 20.0 range 40 capacity 2 aimed 30.00
  antenna far2 width 20.0 range 40 capacity 2 aimed 150.00
  antenna far3 width 20.0 range 40 capacity 2 aimed 270.00
  """

const fourth_tier = """
  antenna top1 width 10.0 range 40 capacity 1 aimed 90.00
  antenna top2 width 10.0 range 40 capacity 1 aimed 210.00
  antenna top3 width 10.0 range 40 capacity 1 aimed 345.00
  """

const link = "antenna link width 10.0 range 40 capacity 1 aimed 110.00"

// Those antennas face these four as they're mounted, and none that reaches fir faces it.
const faced = """
  customer ash 1 8
  customer birch 13 8
  customer cedar 15 -27
  customer elm -8 -5
  """

const fir = "customer fir -20 22"

const plan_for_three_tiers = """
  low1: aim 0.00° ± 22.87°, beam 330.00° to 30.00°, load 1 of 2, keep as mounted
    ash at 7.12°

  low2: switch off, no customers

  low3: aim 240.00° ± 27.99°, beam 210.00° to 270.00°, load 1 of 2, keep as mounted
    elm at 237.99°

  mid1: aim 60.00° ± 13.39°, beam 45.00° to 75.00°, load 1 of 2, keep as mounted
    birch at 58.39°

  mid2: switch off, no customers

  mid3: switch off, no customers

  far1: switch off, no customers

  far2: aim 150.00° ± 9.05°, beam 140.00° to 160.00°, load 1 of 2, keep as mounted
    cedar at 150.94°

  far3: switch off, no customers
  """

test "a plan warns when another order of the antennas might serve more" with scenarios {
  lines = List.filled_by(14, i => "customer c{i} {i} 9\n")
    + List.filled_by(13, i => "antenna a{i} width 1 range {90 + i} capacity 2\n")
  with_tool(() => {
    expect run_command("", input: lines.join("")).stdout
      .starts_with("Serving 13 of 14 customers.\nThere are too many kinds of antenna")
  })
}

test "the warning of other orders follows the number of turns" with scenarios {
  lines = List.filled_by(14, i => "customer c{i} {i} 9\n")
    + List.filled_by(13, i => "antenna a{i} width 1 range {90 + i} capacity 2 aimed 180\n")
  with_tool(() => {
    expect run_command("--turns 2", input: lines.join("")).stdout.starts_with(
      "Serving 2 of 14 customers.\nTurning 2 of 13 mounted antennas.\nThere are too many kinds"
    )
  })
}

test "nine mounted antennas that leave someone out don't warn of other orders" with scenarios {
  plan = """
    Serving 4 of 5 customers.
    Turning 0 of 9 mounted antennas.

    {plan_for_three_tiers}

    Left out:
      fir: outside every beam
    """
  expect_plan("--turns 0", [three_tiers, faced, fir].join("\n"), plan)
}

test "nine mounted antennas with a turn, in whole degrees, don't warn of other orders"
    with scenarios {
  customers = """
    customer ash 15 27
    customer birch 15 -27
    customer cedar -20 22
    customer elm -18 25
    customer fir -15 -27
    customer hazel 1 8
    """
  plan = """
    Serving 5 of 6 customers.
    Turning 1 of 9 mounted antennas.

    low1: aim 0.00° ± 22.87°, beam 330.00° to 30.00°, load 1 of 2, keep as mounted
      hazel at 7.12°

    low2: switch off, no customers

    low3: switch off, no customers

    mid1: switch off, no customers

    mid2: switch off, no customers

    mid3: switch off, no customers

    far1: aim 30.00° ± 9.05°, beam 20.00° to 40.00°, load 1 of 2, keep as mounted
      ash at 29.05°

    far2: aim 150.00° ± 9.05°, beam 140.00° to 160.00°, load 1 of 2, keep as mounted
      birch at 150.94°

    far3: aim 321.00° ± 6.72°, beam 311.00° to 331.00°, load 2 of 2, turn from 270.00°
      cedar at 317.72°
      elm at 324.24°

    Left out:
      fir: outside every beam
    """
  expect_plan("--turns 1 --whole", [three_tiers, customers].join("\n"), plan)
}

test "nine antennas that aren't mounted don't warn of other orders" with scenarios {
  site = """
    antenna a1 width 30.0 range 10 capacity 2
    antenna a2 width 30.0 range 20 capacity 2
    antenna a3 width 30.0 range 30 capacity 2
    antenna a4 width 30.0 range 40 capacity 2
    antenna a5 width 30.0 range 50 capacity 2
    antenna a6 width 30.0 range 60 capacity 2
    antenna a7 width 30.0 range 70 capacity 2
    antenna a8 width 30.0 range 80 capacity 2
    antenna a9 width 30.0 range 90 capacity 2
    customer ash 0 85
    customer birch 15 84
    customer cedar 0 -88
    """
  plan = """
    Serving 2 of 3 customers.

    a1: switch off, no customers

    a2: switch off, no customers

    a3: switch off, no customers

    a4: switch off, no customers

    a5: switch off, no customers

    a6: switch off, no customers

    a7: switch off, no customers

    a8: switch off, no customers

    a9: aim 5.07° ± 9.93°, beam 350.07° to 20.07°, load 2 of 2
      ash at 0.00°
      birch at 10.12°

    Left out:
      cedar: outside every beam
    """
  expect_plan("", site, plan)
}

test "twelve mounted antennas that leave someone out don't warn of other orders" with scenarios {
  plan = """
    Serving 4 of 5 customers.
    Turning 0 of 12 mounted antennas.

    {plan_for_three_tiers}

    top1: switch off, no customers

    top2: switch off, no customers

    top3: switch off, no customers

    Left out:
      fir: outside every beam
    """
  expect_plan("--turns 0", [three_tiers, fourth_tier, faced, fir].join("\n"), plan)
}

test "thirteen antennas warn of other orders, even if most are switched off" with scenarios {
  plan = """
    Serving 4 of 5 customers.
    Turning 0 of 13 mounted antennas.
    There are too many kinds of antenna to try every order, so another may serve more.

    {plan_for_three_tiers}

    top1: switch off, no customers

    top2: switch off, no customers

    top3: switch off, no customers

    link: switch off, no customers

    Left out:
      fir: outside every beam
    """
  expect_plan("--turns 0", [three_tiers, fourth_tier, link, faced, fir].join("\n"), plan)
}

test "thirteen antennas that serve everyone don't warn of other orders" with scenarios {
  plan = """
    Serving 4 of 4 customers.
    Turning 0 of 13 mounted antennas.

    {plan_for_three_tiers}

    top1: switch off, no customers

    top2: switch off, no customers

    top3: switch off, no customers

    link: switch off, no customers
    """
  expect_plan("--turns 0", [three_tiers, fourth_tier, link, faced].join("\n"), plan)
}
