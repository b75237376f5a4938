// Printed plans that show how loads are evened out and rooms are widened.
import server/scenarios { CommandResult, run_command }
import /src/main { with_tool }

// Also tries the site with its antennas' lines reversed, which only reverses their paragraphs.
fn expect_in_either_order(site: Str, plan: Str) {
  antennas = site.lines().filter(line => line.starts_with("antenna"))
  reversed_site = (antennas.reversed() + site.lines()[antennas.size..]).join("\n")
  var paragraphs = plan.split_text("\n\n").list()
  paragraphs[1..].reverse()
  reversed_plan = paragraphs.join("\n\n")
  with_tool(() => {
    expect run_command("", input: site) == CommandResult { stdout: "{plan}\n" }
    expect run_command("", input: reversed_site) == CommandResult { stdout: "{reversed_plan}\n" }
  })
}

test "the busiest antenna is the one that lets the others even out" with scenarios {
  site = """
    antenna narrow width 30.0 range 20 capacity 5
    antenna medium width 60.0 range 20 capacity 5
    antenna wide width 120.0 range 20 capacity 5
    customer ash 3 7
    customer birch 3 -2
    customer cedar 8 5
    customer elm -9 1
    customer fir 6 -7
    customer hazel 4 -4
    customer larch -2 -9
    """
  plan = """
    Serving 7 of 7 customers.

    narrow: aim 131.55° ± 7.14°, beam 116.55° to 146.55°, load 3 of 5
      birch at 123.69°
      hazel at 135.00°
      fir at 139.39°

    medium: aim 40.60° ± 12.59°, beam 10.60° to 70.60°, load 2 of 5
      ash at 23.19°
      cedar at 57.99°

    wide: aim 234.44° ± 18.08°, beam 174.44° to 294.44°, load 2 of 5
      larch at 192.52°
      elm at 276.34°
    """
  expect_in_either_order(site, plan)
}

test "two antennas swap their loads if that gives more room" with scenarios {
  site = """
    antenna wide width 90.0 range 20 capacity 4
    antenna narrow width 30.0 range 20 capacity 4
    customer ash -1 4
    customer birch 1 4
    customer cedar 0 -5
    """
  plan = """
    Serving 3 of 3 customers.

    wide: aim 0.00° ± 30.96°, beam 315.00° to 45.00°, load 2 of 4
      ash at 345.96°
      birch at 14.03°

    narrow: aim 180.00° ± 15.00°, beam 165.00° to 195.00°, load 1 of 4
      cedar at 180.00°
    """
  expect_in_either_order(site, plan)
}

test "the second smallest room decides when the smallest is the same" with scenarios {
  site = """
    antenna narrow width 30.0 range 12 capacity 2
    antenna wide width 90.0 range 12 capacity 2
    forbid 265.00 270.00
    customer ash -2 -1
    customer birch -1 3
    """
  plan = """
    Serving 2 of 2 customers.

    narrow: aim 239.22° ± 10.77°, beam 224.22° to 254.22°, load 1 of 2
      ash at 243.43°

    wide: aim 350.79° ± 35.77°, beam 305.79° to 35.79°, load 1 of 2
      birch at 341.56°
    """
  expect_in_either_order(site, plan)
}

test "shares of different capacities can tie" with scenarios {
  site = """
    antenna wide width 120.0 range 20 capacity 8
    antenna medium width 60.0 range 20 capacity 4
    antenna narrow width 30.0 range 20 capacity 4
    customer ash 8 0
    customer birch 6 6
    customer cedar 3 -2
    customer elm 5 1
    customer fir 9 3
    customer hazel -3 -3
    customer larch -8 6
    customer oak 8 5
    """
  plan = """
    Serving 8 of 8 customers.

    wide: aim 84.35° ± 20.65°, beam 24.35° to 144.35°, load 6 of 8
      birch at 45.00°
      oak at 57.99°
      fir at 71.56°
      elm at 78.69°
      ash at 90.00°
      cedar at 123.69°

    medium: aim 306.87° ± 29.99°, beam 276.87° to 336.87°, load 1 of 4
      larch at 306.86°

    narrow: aim 225.00° ± 15.00°, beam 210.00° to 240.00°, load 1 of 4
      hazel at 225.00°
    """
  expect_in_either_order(site, plan)
}
