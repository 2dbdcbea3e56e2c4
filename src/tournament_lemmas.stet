// Who wins a tournament, and which matches a change to one run can affect.
part of tournament

pub proof fn leads_by_one_side(place: Int, number: Int) {
  require number >= 1
  decreases place
  claim leads_to(place, number)
    == (place == number or leads_to(place, 2 * number) or leads_to(place, 2 * number + 1))
  claim not (leads_to(place, 2 * number) and leads_to(place, 2 * number + 1))

  if place > 0 { leads_by_one_side(place / 2, number) }
}

pub proof fn leads_to_final(place: Int) {
  require place >= 1
  claim leads_to(place, 1)
}

proof fn wins_its_part(runs: [List<Row>], place: Int, run: Int) {
  require 1 <= place < 2 * runs.size, 0 <= run < runs.size
  decreases runs.size - place
  claim leads_to(runs.size + winner_of(runs, place), place)
  claim if leads_to(runs.size + run, place) and run != winner_of(runs, place) {
    beats(runs, winner_of(runs, place), run)
  }

  if place < runs.size {
    wins_its_part(runs, 2 * place, run)
    wins_its_part(runs, 2 * place + 1, run)
    leads_by_one_side(runs.size + run, place)
    leads_by_one_side(runs.size + winner_of(runs, place), place)
  }
}

pub proof fn winner_is_from(runs: [List<Row>], place: Int) {
  require 1 <= place < 2 * runs.size
  claim leads_to(runs.size + winner_of(runs, place), place)

  wins_its_part(runs, place, 0)
}

pub proof fn winner_beats_all(runs: [List<Row>]) {
  require runs.size >= 1
  claim every run in 0..runs.size {
    run == winner_of(runs, 1) or beats(runs, winner_of(runs, 1), run)
  } by {
    wins_its_part(runs, 1, run)
    leads_to_final(runs.size + run)
  }
}

proof fn has_no_key(runs: [List<Row>], key: [u8]) {
  require every run in runs {
    every row in run { row.key[..] != key }
  }

  claim with_key(joined(runs), key) == []
}

// No earlier run has the winner's key, so its row is the first to have arrived with it.
proof fn takes_first(runs: [List<Row>], winner: Int) {
  require 0 <= winner < runs.size, not runs[winner].is_empty(), every run in runs { is_sorted(run) }
  require every run in 0..winner { beats(runs, winner, run) }

  spec rest = runs.with_item_at(winner, runs[winner][1..])
  claim joined(runs).size == 1 + joined(rest).size
  claim every key: List<u8> {
    with_key(joined(runs), key) == with_key([runs[winner][0]], key) + with_key(joined(rest), key)
  }

  (before, after) = (joined(runs[..winner]), joined(runs[winner + 1..]))
  prove rest == runs[..winner] + [runs[winner][1..]] + runs[winner + 1..]
  prove joined(runs) == before + [runs[winner][0]] + runs[winner][1..] + after
  prove joined(rest) == before + runs[winner][1..] + after
  has_no_key(runs[..winner], runs[winner][0].key)
}

proof fn is_unaffected(now: [List<Row>], was: [List<Row>], moved: Int, place: Int) {
  require now.size == was.size, every run in 0..now.size { run == moved or now[run] == was[run] }
  require 1 <= place < 2 * now.size, not leads_to(now.size + moved, place)
  decreases now.size - place
  claim winner_of(now, place) == winner_of(was, place) and winner_of(was, place) != moved
  claim place >= now.size
    or (loser_of(now, place) == loser_of(was, place) and loser_of(was, place) != moved)

  if place < now.size {
    leads_by_one_side(now.size + moved, place)
    is_unaffected(now, was, moved, 2 * place)
    is_unaffected(now, was, moved, 2 * place + 1)
  }
}

// Once the winner has moved on, each match's loser is what it has to keep for the replay.
pub proof fn losers_are_kept(now: [List<Row>], was: [List<Row>], number: Int) {
  spec moved = winner_of(was, 1)

  require now.size == was.size, every run in 0..now.size { run == moved or now[run] == was[run] }
  require 1 <= number < now.size

  claim kept_at(now, number, now.size + moved) == loser_of(was, number)
    and loser_of(was, number) != moved

  leads_by_one_side(now.size + moved, number)
  winner_beats_all(was)
  if leads_to(now.size + moved, number) {
    side = if leads_to(now.size + moved, 2 * number) { 2 * number } else { 2 * number + 1 }
    other = 4 * number + 1 - side
    wins_its_part(was, side, moved)
    is_unaffected(now, was, moved, other)
  } else {
    is_unaffected(now, was, moved, number)
  }
}

// Playing the match above `place` changes what's kept there, and nowhere else.
pub proof fn moves_up(runs: [List<Row>], place: Int) {
  spec other = winner_of(runs, if place % 2 == 0 { place + 1 } else { place - 1 })
  spec mine = winner_of(runs, place)

  require 2 <= place < 2 * runs.size

  claim kept_at(runs, place / 2, place) == other and other != mine
  claim winner_of(runs, place / 2) == if beats(runs, other, mine) { other } else { mine }
  claim kept_at(runs, place / 2, place / 2) == if beats(runs, other, mine) { mine } else { other }
  claim every number in 1..runs.size {
    number == place / 2 or kept_at(runs, number, place / 2) == kept_at(runs, number, place)
  }

  winner_is_from(runs, 2 * (place / 2))
  leads_by_one_side(runs.size + mine, place / 2)
}

// With a power of two of runs, all are equally far from the final.

pub spec fn is_power_of_two(number: Int) -> Bool {
  decreases number

  number == 1 or (number > 1 and number % 2 == 0 and is_power_of_two(number / 2))
}

pub proof fn doubles_from_one(bits: Int) {
  require 0 <= bits < 63
  decreases bits
  claim is_power_of_two(1 << bits)

  if bits > 0 { doubles_from_one(bits - 1) }
}

proof fn keeps_sides(size: Int, left: Int, right: Int, number: Int) {
  require is_power_of_two(size), size <= left < 2 * size, size <= right < 2 * size, number >= 1
  require leads_to(left, 2 * number), leads_to(right, 2 * number + 1)
  decreases size
  claim left < right

  if left > 2 * number + 1 and right > 2 * number + 1 {
    keeps_sides(size / 2, left / 2, right / 2, number)
  }
}

pub proof fn left_is_earlier(runs: [List<Row>], number: Int) {
  require is_power_of_two(runs.size), 1 <= number < runs.size
  claim winner_of(runs, 2 * number) < winner_of(runs, 2 * number + 1)

  winner_is_from(runs, 2 * number)
  keeps_sides(
    runs.size,
    runs.size + winner_of(runs, 2 * number),
    runs.size + winner_of(runs, 2 * number + 1),
    number,
  )
}
