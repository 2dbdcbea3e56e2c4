// A knockout tournament between runs of rows, each of which plays with its first row. Only claims
// use this module, and sorted_rows.stet has the code.
//
// Match 1 is the final, match m is between the winners of 2m and 2m + 1, and run r stands where
// match `runs.size + r` would.
part tournament_lemmas

import ./page { Row }
import ./sorting { is_stable_sort, with_key }
import ./tree_rows { is_sorted }

// The smaller key wins, and the earlier run wins a tie. An empty run loses to any row.
pub spec fn beats(runs: [List<Row>], first: Int, second: Int) -> Bool {
  0 <= first < runs.size
    and 0 <= second < runs.size
    and match (runs[first].first(), runs[second].first()) {
      (some(mine), some(theirs)) =>
        mine.key < theirs.key or (mine.key == theirs.key and first < second)
      (some(_), none) => true
      (none, some(_)) => false
      (none, none) => first < second
    }
}

// The winner at `place` would go on to play in this match, if it kept winning.
pub spec fn leads_to(place: Int, number: Int) -> Bool {
  decreases place
  claim if result { place >= number }

  place == number or (place > number and place > 0 and leads_to(place / 2, number))
}

pub spec fn winner_of(runs: [List<Row>], place: Int) -> Int {
  decreases runs.size - place
  claim if 1 <= place < 2 * runs.size { 0 <= result < runs.size }

  if place < 1 or place >= runs.size { return place - runs.size }
  left = winner_of(runs, 2 * place)
  right = winner_of(runs, 2 * place + 1)
  if beats(runs, left, right) { left } else { right }
}

pub spec fn loser_of(runs: [List<Row>], number: Int) -> Int {
  left = winner_of(runs, 2 * number)
  right = winner_of(runs, 2 * number + 1)
  if beats(runs, left, right) { right } else { left }
}

// What's kept at a match while the winner at `place` has yet to play on. One that it leads to has
// the winner from the other side.
pub spec fn kept_at(runs: [List<Row>], number: Int, place: Int) -> Int {
  if leads_to(place, 2 * number) { return winner_of(runs, 2 * number + 1) }
  if leads_to(place, 2 * number + 1) { return winner_of(runs, 2 * number) }
  loser_of(runs, number)
}

pub spec fn joined(runs: [List<Row>]) -> [Row] { runs.flat_map(run => run) }

// The rows in the order that they win.
pub spec fn merged(runs: [List<Row>]) -> [Row] {
  decreases runs.sum(run => run.size)

  winner = winner_of(runs, 1)
  if runs.is_empty() or runs[winner].is_empty() { return [] }
  [runs[winner][0]] + merged(runs.with_item_at(winner, runs[winner][1..]))
}

pub proof fn merges_stably(runs: [List<Row>]) {
  require runs.size >= 1, every run in runs { is_sorted(run) }
  decreases runs.sum(run => run.size)
  claim is_stable_sort(merged(runs), joined(runs))

  winner = winner_of(runs, 1)
  winner_beats_all(runs)
  if not runs[winner].is_empty() {
    row = runs[winner][0]
    rest = runs.with_item_at(winner, runs[winner][1..])
    merges_stably(rest)
    prove merged(runs) == [row] + merged(rest)
    takes_first(runs, winner)

    sorting.sorted_join([row], merged(rest))
    prove every key: List<u8> { with_key(merged(runs), key) == with_key(joined(runs), key) }
  }
}
