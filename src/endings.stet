// Finds the best score among all the ways to serve a sweep's total. It works back from the sweep's
// end, so it only builds on the places that one of those ways passes through.
part of sweeps

// The groups from some place to the end of a sweep.
pub type Ending { pub readonly score: Score, next: (Run, Frozen<Ending>)? }

pub fn Ending.runs(self) -> List<Run> {
  some((run, rest)) = @next else return []
  [run] + rest.runs()
}

// For each place in a stage's row, the best way for the other antennas to make up the total.
type Endings = List<Frozen<Ending>?>

fn improves_on(kept: Frozen<Ending>?, score: Score) -> Bool {
  if kept is some(ending) { score < ending.score } else { true }
}

pub fn Sweeper.best_ending(self, sweep: Sweep, scorer: Scorer) -> Frozen<Ending> {
  require sweep.keeps_ties

  var unvisited: List<Endings> = sweep.rows.map(row => List.filled(row.served.size, none))
  edit final = unvisited[unvisited.size - 1]
  final[final.size - 1] = Frozen.of(Ending { score: Score.idle(), next: none })

  var best: Frozen<Ending>? = none
  for stage, row in reverse sweep.rows {
    var endings = unvisited.pop() else panic("every stage has its endings")
    if endings.is_empty() { continue }
    leave_gaps(row, edit endings)

    // An ending with nobody served before it is a whole plan, with this stage's antennas off.
    if row.served[0] == 0 and endings[0] is some(ending) and improves_on(best, ending.score) {
      best = ending
    }

    var places = List<Int>()
    for index, ending in endings {
      if ending is not none { places.push(row.first + index) }
    }

    for move in @stages[stage].moves {
      choices = @choices_for(move.role)
      before = sweep.rows[move.from]
      link = Link { antenna: move.role.antenna, choices, scorer, before, after: row, endings }
      link.extend(edit unvisited[move.from], places)
    }
  }

  best else panic("some groups serve a sweep's total")
}

// An ending may also begin by passing over a place, if the row gains nothing from that place.
fn leave_gaps(row: Row, edit endings: Endings) {
  for i in reverse 1..endings.size {
    if row.served[i - 1] != row.served[i] { continue }
    if endings[i] is some(ending) and improves_on(endings[i - 1], ending.score) {
      endings[i - 1] = ending
    }
  }
}

// Puts one antenna's group in front of the endings of the row `after`.
type Link {
  antenna: Size,
  choices: read Choices,
  scorer: read Scorer,
  before: read Row,
  after: read Row,
  endings: read Endings,
}

// `places` are those that have an ending. A run here begins and ends with a customer in range.
fn Link.extend(self, edit earlier: Endings, places: [Int]) {
  ends = places.filter(end => end > @before.first and @choices.reaches(end - 1))
  if ends.is_empty() or @before.served.is_empty() { return }
  var starts = List<Int>()
  first = max(@before.first, @choices.earliest_start[ends[0]])
  for start in first..min(@before.last() + 1, ends[ends.size - 1]) {
    if @choices.reaches(start) { starts.push(start) }
  }

  @pair(edit earlier, starts, ends)
}

// Gives each start its best end. A later start never needs an earlier end: if one run lay strictly
// inside another, trading their ends would serve as many, and lower the larger load. So the middle
// start's end divides the ends in two, and the time is n log n.
fn Link.pair(self, edit earlier: Endings, starts: [Int], ends: [Int]) {
  if starts.is_empty() or ends.is_empty() { return }
  middle = starts.size / 2
  start = starts[middle]
  first = ends.partition_point(end => end <= start)
  past = ends.partition_point(end => @choices.earliest_start[end] <= start)
  some(least) = ends[first..past].map(end => @shortfall(start, end)).min() else {
    @pair(edit earlier, starts[..middle], ends[..first])
    @pair(edit earlier, starts[middle + 1..], ends[first..])
    return
  }

  var chosen = first, best: Score? = none
  for index in first..past {
    if @shortfall(start, ends[index]) > least { continue }
    score = @score(start, ends[index])
    if best is some(kept) and kept <= score { continue }
    (chosen, best) = (index, score)
  }

  if least == 0 and best is some(score) and improves_on(earlier[start - @before.first], score) {
    run = Run { antenna: @antenna, start, end: ends[chosen], kept_at: @choices.kept_at }
    earlier[start - @before.first] = Frozen.of(Ending { score, next: (run, @ending(run.end)) })
  }

  @pair(edit earlier, starts[..middle], ends[..chosen + 1])
  @pair(edit earlier, starts[middle + 1..], ends[chosen..])
}

// Says how far short of the sweep's total a plan with this run would fall.
fn Link.shortfall(self, start: Int, end: Int) -> Int {
  @after.at(end) - @before.at(start) - @choices.load(start, end)
}

fn Link.score(self, start: Int, end: Int) -> Score {
  @scorer.add(
    @ending(end).score,
    @antenna,
    @choices.load(start, end),
    start,
    end - 1,
    @choices.kept_at,
  )
}

fn Link.ending(self, place: Int) -> read Frozen<Ending> {
  @endings[place - @after.first] else panic("a run only ends where an ending begins")
}
