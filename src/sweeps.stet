// Finds the best groups along one stretch of the ring, by dynamic programming. A stage is a set of
// antennas, and its row holds the most that they can serve before each place.
part endings

import ./choices { Choices }
import ./scores { Score, Scorer }

// The last antenna of a stage, going clockwise, and the stage that holds the others.
data Move { antenna: Size, from: Size }

type Stage { moves: List<Move>, largest_load: Int }

// The first stage has no antennas, and the last has them all.
pub type Sweeper { choices: List<Choices>, stages: List<Stage> }

pub fn Sweeper.new(take choices: List<Choices>, chains: [List<Size>]) -> Sweeper {
  stages = stages_for(choices, chains)
  Sweeper { choices, stages }
}

pub fn Sweeper.set_chains(edit self, chains: [List<Size>]) {
  @stages = stages_for(@choices, chains)
}

// `chains` holds each antenna once. Those in one chain keep their order, and every way to
// interleave the chains is tried. So a stage's number has a digit for each chain, which says how
// many of its antennas the stage has.
fn stages_for(choices: [Choices], chains: [List<Size>]) -> List<Stage> {
  var stages: List<Stage> = [Stage { moves: [], largest_load: 0 }]
  for chain in chains {
    step = stages.size
    for antenna in chain {
      first = stages.size
      for earlier in 0..step {
        from = first - step + earlier
        var moves = stages[earlier].moves.map(move => Move { ..move, from: first + move.from })
        moves.push(Move { antenna, from })
        largest_load = stages[from].largest_load + choices[antenna].largest_load
        stages.push(Stage { moves, largest_load })
      }
    }
  }

  stages
}

// No plan serves more than this.
pub fn Sweeper.largest_load(self) -> Int { @stages[@stages.size - 1].largest_load }

// `served[0]` is for the place `first`.
type Row { first: Int, served: List<Int> }

fn Row.last(self) -> Int { @first + @served.size - 1 }
fn Row.at(self, place: Int) -> Int { @served[place - @first] }

pub type Sweep { rows: List<Row> }

pub fn Sweep.served(self) -> Int {
  row = @rows[@rows.size - 1]
  row.at(row.last())
}

// Sweeps the places in `start..end`. Returns none if fewer than `needed` of them can be served.
pub fn Sweeper.sweep(self, start: Int, end: Int, needed: Int) -> Sweep? {
  if needed > min(@largest_load(), end - start) { return none }
  var rows = List<Row>()
  for stage in @stages {
    // A row skips the places that leave too few customers before them, or too few after.
    first = start + max(0, needed - (@largest_load() - stage.largest_load))
    last = end - max(0, needed - stage.largest_load)
    var row = Row { first, served: List.filled(last - first + 1, 0) }
    for move in stage.moves { row.improve(rows[move.from], @choices[move.antenna]) }
    rows.push(row)
  }

  sweep = Sweep { rows }
  if sweep.served() >= needed { sweep } else { none }
}

// A place where a run could start. Adding the count at the run's end to `gain` gives the total.
type Opening { start: Int, gain: Int }

// Raises this row to what's served by following `before` with one more antenna's group.
fn Row.improve(edit self, before: Row, choices: Choices) {
  // The openings from `oldest` on have rising starts and falling gains, so the oldest is the best.
  var openings = List<Opening>(), oldest = 0, start = before.first, best = 0
  for end in @first..=@last() {
    while start <= min(end, before.last()) {
      gain = before.at(start) - choices.in_range_before[start]
      while openings.size > oldest and openings[openings.size - 1].gain <= gain {
        _ = openings.pop()
      }

      openings.push(Opening { start, gain })
      start += 1
    }

    while oldest < openings.size and openings[oldest].start < choices.earliest_start[end] {
      oldest += 1
    }

    if oldest < openings.size {
      best = max(best, openings[oldest].gain + choices.in_range_before[end])
    }

    @served[end - @first] = max(@at(end), best)
  }
}

// The antenna serves those in its range in `start..end`, who may be nobody.
pub data Run { antenna: Size, start: Int, end: Int }

// Traces a sweep's total back to the runs that make it up.
pub fn Sweeper.runs(self, sweep: Sweep) -> List<Run> {
  var runs = List<Run>(), stage = @stages.size - 1
  var end = sweep.rows[stage].last()
  while sweep.rows[stage].at(end) > 0 {
    row = sweep.rows[stage]
    while end > row.first and row.at(end - 1) == row.at(end) { end -= 1 }
    (move, start) = @last_move(sweep, stage, end)
    runs.push(Run { antenna: move.antenna, start, end })
    (stage, end) = (move.from, start)
  }

  runs
}

// Returns the move that gave a stage its total at `end`, and where that move's run starts.
fn Sweeper.last_move(self, sweep: Sweep, stage: Size, end: Int) -> (Move, Int) {
  total = sweep.rows[stage].at(end)
  for move in @stages[stage].moves {
    before = sweep.rows[move.from]
    choices = @choices[move.antenna]
    for start in max(before.first, choices.earliest_start[end])..=min(before.last(), end) {
      if before.at(start) + choices.load(start, end) == total { return (move, start) }
    }
  }

  panic("every rise in a row comes from a move")
}
