// Ranges of cuts. A ring has no start, so a search cuts it somewhere, and sweeps one lap from
// there.
import ./choices { Choices }

// The places from `first` through `last`, each of which is a cut just before that place.
pub data Cuts { first: Int, last: Int }

pub fn Cuts.halves(self) -> [Cuts; 2] {
  middle = (@first + @last) / 2
  [Cuts { first: @first, last: middle }, Cuts { first: middle + 1, last: @last }]
}

pub fn Cuts.spread(self) -> Int { @last - @first }

// Returns the smallest range that has all the live ones among these cuts, or none if there are
// none.
pub fn Cuts.trimmed(self, live: [Cuts]) -> Cuts? {
  first = max(@first, (try live.first_where(each => each.last >= @first)).first)
  last = min(@last, (try live.last_where(each => each.first <= @last)).last)
  if first <= last { Cuts { first, last } } else { none }
}

// Returns the smallest range that has all of these, which are in order, or none if there are none.
pub fn span_of(ranges: [Cuts]) -> Cuts? {
  Cuts { first: (try ranges.first()).first, last: (try ranges.last()).last }
}

// Returns a stretch that contains the laps from all these cuts. None of them serves more.
pub fn Cuts.outer(self, lap: Int) -> (Int, Int) { (@first, @last + lap) }

// Returns the stretch that all their laps share. A lap has only `spread` more places to serve.
pub fn Cuts.inner(self, lap: Int) -> (Int, Int) { (@last, @first + lap) }

pub fn all_cuts(lap: Int) -> Cuts { Cuts { first: 0, last: max(lap - 1, 0) } }

// Returns a range of cuts such that every plan leaves one of them between its groups. Any place
// gives such a range, since a group that holds the place starts no earlier than the longest run
// through it. The shortest range is often one cut, as it is beside a forbidden direction.
pub fn cuts_to_try(choices: [Choices], lap: Int) -> Cuts {
  var shortest = all_cuts(lap)
  for last in 0..lap {
    var first = last
    for each in choices {
      first = min(first, each.earliest_start[lap + last + 1] - lap)
    }

    if first >= 0 and last - first < shortest.spread() { shortest = Cuts { first, last } }
  }

  shortest
}
