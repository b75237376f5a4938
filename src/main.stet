// aim [--turns N] [--room DEGREES] [--whole] [SITE]
//
// Reads a site from the named file, or from standard input if there's none, and prints its plan.
import cli
import io
import ./compass { Degrees }
import ./planner
import ./plans { Limits, Turns }
import ./report
import ./site_file { InvalidLine, NoAntennas }

// Aims a mast's sector antennas at its customers. SITE, or else standard input, has these lines:
//
//   mast EAST NORTH
//   antenna NAME width DEGREES range DISTANCE capacity CUSTOMERS [aimed BEARING]
//   forbid FROM [TO]
//   customer NAME EAST NORTH
//
// An antenna that's `aimed` is mounted, and points at that bearing today.
data Options {
  site: cli.FileOrDash?,
  turns: Turns?,   // turn at most N mounted antennas (no limit by default)
  room: Room = 0,  // the least room for error of every antenna that's on
  whole: Bool,     // round each new aim to a whole degree, unless it has too little room for that
}

type Room = Degrees where 0 <= it <= 180

Options is cli.Cli {
  site as "SITE", turns as "--turns N", room as "--room DEGREES"
}

fn main() -> u8 {
  options = cli.read<Options>("aim") catch e { return cli.report(e) }
  input = io.reader_or_stdin(options.site?.path()).read_all() catch e {
    return io.report(2, "aim: {e}")
  }

  site = site_file.parse(input) catch e {
    return match e {
      InvalidLine(line) => io.report(1, "aim: line {line.number}: {line.problem.message}")
      NoAntennas(_) => io.report(1, "aim: the site has no antennas")
    }
  }

  limits = Limits {
    max_turns: options.turns,
    min_room: options.room.units,
    rounds_aims: options.whole,
  }

  text = report.describe(site, planner.make_plan(site, limits), limits)
  io.with_stdout(add => add(text)) catch e {
    return io.report(3, "aim: the output is incomplete: {e}")
  }

  0
}
