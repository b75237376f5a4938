// Compares plans that serve equally many, without regard to which antenna does what.
import ./compass { Angle, Tick, full_turn }
import ./rings { Ring }
import ./sites { Antenna, Positive }

// The most antennas that a score can describe.
pub const max_scored_antennas = 8

// Of two scores, the lower is the better. Each list has its largest first, and ends with a 0 for
// each antenna that's off. Adding the same group to two scores never changes which is lower, which
// is what lets a search keep only the best way to serve each stretch of the ring.
pub type Score {
  shares: [Int; max_scored_antennas] = [0; max_scored_antennas],  // As ranks.
  // A full turn, less the room for error.
  tightness: [u16; max_scored_antennas] = [0; max_scored_antennas],
}

Score is Ordered

// The score of serving nobody, which no other is below.
pub fn Score.idle() -> Score { Score {} }

// Returns this score with one more antenna's group.
pub fn Score.plus(self, share_rank: Int, room: Angle) -> Score {
  tightness = u16(full_turn - room)
  var sum = Score {}
  sum.shares[0] = max(@shares[0], share_rank)
  sum.tightness[0] = max(@tightness[0], tightness)
  for i in 1..max_scored_antennas {
    sum.shares[i] = max(@shares[i], min(@shares[i - 1], share_rank))
    sum.tightness[i] = max(@tightness[i], min(@tightness[i - 1], tightness))
  }

  sum
}

// A load, as a share of a capacity.
type Share { load: Size, capacity: Positive }

// Returns the largest load, up to `limit`, that's no more than this share of `capacity`.
fn Share.of_capacity(self, capacity: Positive, limit: Size) -> Size {
  claim result <= limit and result * @capacity <= @load * capacity
  claim result == limit or (result + 1) * @capacity > @load * capacity

  Size(min(i128(@load) * capacity / @capacity, limit))
}

// A share's rank is how many customers the antennas can hold without passing it.
spec fn rank_of(load: Int, capacity: Positive, antennas: [Antenna], limit: Int) -> Int {
  antennas.sum(other => min(load * other.capacity / capacity, limit))
}

// The share `b` is one that an antenna of the site can have.
pub proof fn ranks_compare_as_shares(
  antennas: [Antenna],
  limit: Size,
  a: Share,
  b: Share,
  owner: Size,
) {
  require b.load <= limit, owner < antennas.size, antennas[owner].capacity == b.capacity
  claim (rank_of(a.load, a.capacity, antennas, limit)
      < rank_of(b.load, b.capacity, antennas, limit))
    == (a.load * b.capacity < b.load * a.capacity)

  if a.load * b.capacity < b.load * a.capacity {
    prove every other in antennas {
      a.load * other.capacity / a.capacity <= b.load * other.capacity / b.capacity
    } by {
      holds_no_more(a, b, other.capacity)
    }
  } else {
    prove every other in antennas {
      b.load * other.capacity / b.capacity <= a.load * other.capacity / a.capacity
    } by {
      holds_no_more(b, a, other.capacity)
    }
  }
}

proof fn holds_no_more(a: Share, b: Share, capacity: Positive) {
  require a.load * b.capacity <= b.load * a.capacity
  claim a.load * capacity / a.capacity <= b.load * capacity / b.capacity

  spec held = a.load * capacity / a.capacity
  prove held * a.capacity <= a.load * capacity
}

// Returns a rank for each load of each antenna, up to `limit`. Ranks compare more quickly than
// shares do.
fn share_ranks(antennas: [Antenna], limit: Size) -> List<List<Int>> {
  claim result.size == antennas.size
  claim every i, ranks in result { ranks.size == min(antennas[i].capacity, limit) + 1 }
  claim every i, ranks in result {
    every load, rank in ranks { rank == rank_of(load, antennas[i].capacity, antennas, limit) }
  }

  antennas.map(antenna => List.filled_by(min(antenna.capacity, limit) + 1, load => {
    share = Share { load, capacity: antenna.capacity }
    antennas.sum(other => share.of_capacity(other.capacity, limit))
  }))
}

// Scores the groups of one ring.
pub type Scorer { antennas: [Antenna], ring: read Ring, ranks: List<List<Int>> }

pub fn Scorer.new(antennas: [Antenna], ring: Ring) -> Scorer {
  require antennas.size <= max_scored_antennas

  Scorer { antennas, ring, ranks: share_ranks(antennas, ring.lap()) }
}

// Returns `score` with a group of `load` customers, of whom `first` and `last` are the outermost.
pub fn Scorer.add(
  self,
  score: Score,
  antenna: Size,
  load: Int,
  first: Int,
  last: Int,
  kept_at: Tick? = none,
) -> Score {
  aim = @ring.best_aim(@antennas[antenna].width, first, last, kept_at)
    else panic("a beam covers a group")
  score.plus(@ranks[antenna][load], aim.room)
}
