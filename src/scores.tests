import ./samples { even_site }

type Rank = Int where 1 <= it <= 4
type Room = Int where 0 <= it <= 3
type Groups = List<(Rank, Room)> where it.size <= 8

fn score_of(groups: [(Rank, Room)]) -> Score {
  var score = Score.idle()
  for (rank, room) in groups { score = score.plus(rank, room) }
  score
}

fn sorted_lists(groups: [(Rank, Room)]) -> (List<Int>, List<Int>) {
  (
    groups.map(group => Int(group.0)).sorted().reversed(),
    groups.map(group => -group.1).sorted().reversed(),
  )
}

test "scores compare as their sorted shares do, and then their rooms" (a: Groups, b: Groups) {
  expect (score_of(a) < score_of(b)) == (sorted_lists(a) < sorted_lists(b))
}

test "with the same shares, the first room that differs decides" {
  expect score_of([(1, 0), (2, 3)]) < score_of([(2, 0), (1, 2)])
  expect score_of([(1, 1), (2, 1)]) < score_of([(2, 0), (1, 3)])
  expect score_of([(1, 0), (2, 3)]) == score_of([(2, 0), (1, 3)])
}

test "ranks compare exactly as shares do, even for the largest capacities" {
  largest = Int.max_value()
  capacities: List<Positive> = [1, 4, 6, 8, 1000, largest - 1, largest]
  antennas = capacities.map(capacity => Antenna { name: "", width: 90_00, range: 1, capacity })
  ranks = share_ranks(antennas, 6)
  (a, b) = (each(0..7), each(0..7))
  expect ranks[a].size == min(capacities[a], 6) + 1 and ranks[a][0] == 0
  for load, rank in ranks[a] {
    for other_load, other_rank in ranks[b] {
      expect (rank < other_rank) == (i128(load) * capacities[b] < i128(other_load) * capacities[a])
    }
  }
}

test "a scorer tells apart any two shares of large antennas" {
  site = even_site(u32(each(0..4)), 3, 600)
  ring = Ring.of(site)
  scorer = Scorer.new(site.antennas, ring)
  var shares = List<(F64, [Int; max_scored_antennas])>()
  for index, antenna in site.antennas {
    for load in 1..=min(antenna.capacity, ring.lap()) {
      score = scorer.add(Score.idle(), index, load, 0, 0)
      shares.push((F64(load) / F64(antenna.capacity), score.shares))
    }
  }

  shares.sort_by(share => share.0)
  for i in 1..shares.size {
    expect (shares[i - 1].0 < shares[i].0) == (shares[i - 1].1 < shares[i].1)
    expect shares[i - 1].1 <= shares[i].1
  }
}
