// Finds the best groups along one stretch of the ring, by dynamic programming. A stage is a set of
// antennas and a number of turns, and its row holds the most that they can serve before each place.
part endings, prices

import ./choices { Choices }
import ./runs { Run }
import ./scores { Score, Scorer }

// One way to use an antenna: aimed freely, or kept as it's mounted.
data Role { antenna: Size, is_kept: Bool = false }

// The role of a stage's last antenna, going clockwise, and the stage that holds the others.
data Move { role: Role, from: Size }

type Stage { moves: List<Move>, largest_load: Int }

// Only `max_turns` of the antennas in `kept` may be aimed freely. The rest have these choices.
pub data Budget { max_turns: Size = 0, kept: Map<Size, Choices> = Map() }
  where max_turns <= kept.size

// The first stage has no antennas, and the last has them all.
pub type Sweeper {
  choices: List<Choices>,
  budget: Budget,
  stages: List<Stage>,
  prices: Prices? = none,
}

pub fn Sweeper.new(
  take choices: List<Choices>,
  chains: [List<Size>],
  take budget: Budget = Budget {},
) -> Sweeper {
  var sweeper = Sweeper { choices, budget, stages: [] }
  sweeper.set_chains(chains)
  sweeper
}

pub fn Sweeper.set_chains(edit self, chains: [List<Size>]) {
  @stages = @split_by_turns(moves_for(chains))
}

// Returns the moves into each set of antennas, all aimed freely. `chains` holds each antenna once.
// Those in one chain keep their order, and every way to interleave the chains is tried. So a set's
// number has a digit for each chain, which says how many of its antennas the set has.
fn moves_for(chains: [List<Size>]) -> List<List<Move>> {
  var sets: List<List<Move>> = [[]]
  for chain in chains {
    step = sets.size
    for antenna in chain {
      first = sets.size
      for earlier in 0..step {
        var moves = sets[earlier].map(move => Move { ..move, from: first + move.from })
        moves.push(Move { role: Role { antenna }, from: first - step + earlier })
        sets.push(moves)
      }
    }
  }

  sets
}

// The stages of one set, which has `mounted` of the budget's antennas. They begin at `first`, and
// have spent from `fewest` through `most` turns.
type Split { first: Size, mounted: Int, fewest: Int, most: Int }

fn Split.stage(self, turns: Int) -> Size? {
  if @fewest <= turns <= @most { Size(@first + turns - @fewest) } else { none }
}

// Gives each set a stage for each number of turns that it may have spent. An antenna that's aimed
// freely can do all that a kept one can, so nothing is lost by spending the whole budget.
fn Sweeper.split_by_turns(self, sets: [List<Move>]) -> List<Stage> {
  var stages = List<Stage>(), splits = List<Split>()
  for moves in sets {
    mounted = if moves.first() is some(move) {
      splits[move.from].mounted + @turns_for(move.role)
    } else {
      0
    }

    fewest = max(0, @budget.max_turns - (@budget.kept.size - mounted))
    split = Split { first: stages.size, mounted, fewest, most: min(mounted, @budget.max_turns) }
    for turns in split.fewest..=split.most {
      var stage = Stage { moves: [], largest_load: 0 }
      for move in moves {
        if splits[move.from].stage(turns - @turns_for(move.role)) is some(from) {
          stage.moves.push(Move { ..move, from })
        }

        if @may_keep(move.role.antenna) and splits[move.from].stage(turns) is some(from) {
          stage.moves.push(Move { role: Role { ..move.role, is_kept: true }, from })
        }
      }

      for move in stage.moves {
        load = stages[move.from].largest_load + @choices_for(move.role).largest_load
        stage.largest_load = max(stage.largest_load, load)
      }

      stages.push(stage)
    }

    splits.push(split)
  }

  stages
}

fn Sweeper.may_keep(self, antenna: Size) -> Bool { @budget.kept.has(antenna) }

// Returns how many of the budget's turns this role spends.
fn Sweeper.turns_for(self, role: Role) -> Int {
  if not role.is_kept and @may_keep(role.antenna) { 1 } else { 0 }
}

fn Sweeper.choices_for(self, role: Role) -> read Choices {
  if not role.is_kept { return @choices[role.antenna] }
  @budget.kept.get(role.antenna) else panic("only the budget's antennas are kept")
}

// No plan serves more than this.
pub fn Sweeper.largest_load(self) -> Int { @stages[@stages.size - 1].largest_load }

// `served[0]` is for the place `first`. A row has just the places from which the sweep might still
// reach what's needed, so it may have none.
type Row { first: Int, served: List<Int> }

fn Row.last(self) -> Int { @first + @served.size - 1 }
fn Row.at(self, place: Int) -> Int { @served[place - @first] }

pub type Sweep { rows: List<Row>, keeps_ties: Bool }

pub fn Sweep.served(self) -> Int {
  row = @rows[@rows.size - 1]
  row.at(row.last())
}

// Sweeps the places in `start..end`. Returns none if fewer than `needed` of them can be served.
// With `keeps_ties` it holds every way to serve its total, and not just one, which takes longer.
pub fn Sweeper.sweep(self, start: Int, end: Int, needed: Int, keeps_ties: Bool = false) -> Sweep? {
  if needed > min(@largest_load(), end - start) { return none }
  forecast = @forecast(start, end, needed)
  if forecast is some(known) and known.most() < needed { return none }
  var rows = List<Row>(), gains = List.filled(end + 1, 0)
  for index, stage in @stages {
    least = needed - (@largest_load() - stage.largest_load)
    var row = if index == 0 {
      Row { first: start, served: [0] }
    } else {
      @next_row(rows, stage, least, end - max(0, needed - stage.largest_load), edit gains)
    }

    row.fit(end, keeps_ties, (place, served) => {
      served >= least
        and served + end - place >= needed
        and (forecast is not some(known) or served + known.most_after(index, place) >= needed)
    })

    rows.push(row)
  }

  if rows[rows.size - 1].served.is_empty() { none } else { Sweep { rows, keeps_ties } }
}

// Returns a stage's row, from where it might first serve `least` to where its last group might end,
// but not past `end`.
fn Sweeper.next_row(
  self,
  rows: [Row],
  stage: Stage,
  least: Int,
  end: Int,
  edit gains: [Int],
) -> Row {
  var first = end + 1, last = 0
  for move in stage.moves {
    before = rows[move.from]
    served = before.served.first() else continue
    first = min(first, before.first + max(0, least - served))
    last = max(last, min(@choices_for(move.role).latest_end[before.last()], end))
  }

  if first > last { return Row { first, served: [] } }
  var row = Row { first, served: List.filled(last - first + 1, 0) }
  for move in stage.moves {
    before = rows[move.from]
    if not before.served.is_empty() { row.improve(before, @choices_for(move.role), edit gains) }
  }

  // Passing over a place loses nobody who's served already.
  var most = 0
  for edit served in row.served {
    most = max(most, served)
    served = most
  }

  row
}

// Raises this row to what's served where one more antenna's group ends, after `before`. A start's
// gain, plus the count at the run's end, gives the total. `gains` is just room to work in.
//
// Each end needs the best gain in a window of starts, which only moves forward. So the ends go in
// blocks, whose windows all hold the start `pivot`. `gains` has the best from each start up to it,
// and `newer` has the best after it. The indexes `next`, `past` and `i` count from `from`.
fn Row.improve(edit self, before: Row, choices: Choices, edit gains: [Int]) {
  (from, to) = (max(@first, before.first), min(@last(), choices.latest_end[before.last()]))
  if from > to { return }
  (counts, earliest) = (choices.in_range_before[from..=to], choices.earliest_start[from..=to])
  earlier = before.served[min(from - before.first, before.served.size)..]
  edit served = @served[from - @first..=to - @first]
  var next = 0
  while next < served.size {
    (oldest, end) = (earliest[next], from + next)

    // Most places are outside a kept beam, and there the group is empty.
    if oldest == end {
      served[next] = max(served[next], earlier[next])
      next += 1
      continue
    }

    pivot = min(end, before.last())
    before.fill_gains(choices, oldest, pivot, edit gains)
    past = min(choices.latest_end[pivot] + 1 - from, served.size)
    var newer = Int.min_value()
    for i in next..min(past, earlier.size) {
      newer = max(newer, earlier[i] - counts[i])
      served[i] = max(served[i], max(gains[earliest[i]], newer) + counts[i])
    }

    // Beyond `before`, there are no more starts.
    for i in max(next, earlier.size)..past {
      served[i] = max(served[i], max(gains[earliest[i]], newer) + counts[i])
    }

    next = past
  }
}

// Gives each start from `oldest` through `pivot` the best gain from there through `pivot`. A start
// that's before this row has none of its own.
fn Row.fill_gains(self, choices: Choices, oldest: Int, pivot: Int, edit gains: [Int]) {
  first = max(oldest, @first)
  var best = Int.min_value()
  for start in reverse first..=pivot {
    best = max(best, @at(start) - choices.in_range_before[start])
    gains[start] = best
  }

  if oldest < first { gains[oldest..first].fill(best) }
}

// Makes the row run from its first hopeful place to its last, which may be as late as `end`.
// `is_hopeful` takes a place, and the number served before it.
fn Row.fit(edit self, end: Int, keeps_ties: Bool, is_hopeful: fn(Int, Int) -> Bool) {
  most = @served.last() else return
  while @last() < end and is_hopeful(@last() + 1, most) { @served.push(most) }
  var first = @first, last = @last()
  while first <= last and not is_hopeful(last, @at(last)) { last -= 1 }
  while first <= last and not is_hopeful(first, @at(first)) { first += 1 }

  // A place is no better to go on from than the next, if that has one more served.
  while not keeps_ties and first < last and @at(first + 1) > @at(first) { first += 1 }

  self = Row { first, served: copy @served[first - @first..last + 1 - @first] }
}

// Traces a sweep's total back to the runs that make it up.
pub fn Sweeper.runs(self, sweep: Sweep) -> List<Run> {
  var runs = List<Run>(), stage = @stages.size - 1
  var end = sweep.rows[stage].last()
  while sweep.rows[stage].at(end) > 0 {
    row = sweep.rows[stage]
    while end > row.first and row.at(end - 1) == row.at(end) { end -= 1 }
    (move, start) = @last_move(sweep, stage, end)
    runs.push(Run {
      antenna: move.role.antenna,
      start,
      end,
      kept_at: @choices_for(move.role).kept_at,
    })

    (stage, end) = (move.from, start)
  }

  runs
}

// Returns the move that gave a stage its total at `end`, and where that move's run starts.
fn Sweeper.last_move(self, sweep: Sweep, stage: Size, end: Int) -> (Move, Int) {
  total = sweep.rows[stage].at(end)
  for move in @stages[stage].moves {
    before = sweep.rows[move.from]
    choices = @choices_for(move.role)
    for start in max(before.first, choices.earliest_start[end])..=min(before.last(), end) {
      if before.at(start) + choices.load(start, end) == total { return (move, start) }
    }
  }

  panic("every rise in a row comes from a move")
}
