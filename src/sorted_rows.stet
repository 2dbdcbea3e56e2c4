// Merges sorted runs of rows. Of two rows with equal keys, the one in the earlier run comes first.
//
// The runs play a knockout tournament with their next rows. Each match keeps its loser, so when the
// winner moves on to another row, only its own matches have to be played again.
part sorted_rows_lemmas

import ./encoding { fits_format, row_bytes, rows_bytes }
import ./keys { Head }
import ./page { Row }
import ./scratch { Scratch, is_kept }
import ./short_copy { row_block }
import ./sorting
import ./tournament { beats, kept_at, leads_to, loser_of, winner_of }
import ./tree_rows

// Each run is read through a window of this size, unless a row needs more.
const usual_window_bytes = 1 << 13

// It's above every key's head, and isn't cut short.
const finished: Head = 0xffff_ffff_ffff_ff10

// The run's next row is from `at` to `row_end` in the windows, and those that have been read end at
// `filled`. The rest are from `unread` to `end` in the scratch space.
//
// Its window ends at `limit`. `front` has the next row, once it has been found, and `later` the
// rest.
type Run {
  window: Size,
  at: Size,
  row_end: Size,
  filled: Size,
  unread: Size,
  end: Size,
  limit: ProofOnly<Size>,
  front: ProofOnly<List<Row>> = proof_only([]),
  later: ProofOnly<List<Row>>,
}

fn Run.new(
  window: Size,
  limit: Size,
  start: Size,
  end: Size,
  take rows: ProofOnly<List<Row>>,
) -> Run {
  Run {
    window,
    at: window,
    row_end: window,
    filled: window,
    unread: start,
    end,
    limit: proof_only(limit),
    later: rows,
  }
}

data Player { head: Head, run: u32 }

// There's a power of two of runs, some of them empty. Match 1 is the final, match m is between the
// winners of 2m and 2m + 1, and run r stands where match `runs.size + r` would. `heads_seen` is the
// bitwise or of all heads so far.
pub unique type SortedRows {
  scratch: Scratch,
  window_bytes: Size,
  windows: List<u8> = [],
  runs: List<Run> = [],
  losers: List<Player> = [],
  winner: Player = Player { head: finished, run: 0 },
  heads_seen: u64 = 0,
}

// The rows that are still to come, in order.
pub spec fn SortedRows.left(self) -> [Row] {
  opaque

  tournament.merged(rows_of(@runs))
}

// It stays sound for as long as the scratch file gives back what was written.
pub spec fn SortedRows.is_sound(self) -> Bool {
  opaque

  @has_sound_runs() and @has_begun() and is_played(rows_of(@runs), @losers, @winner, 1)
}

// These bytes have these runs of rows, which end at these places.
pub spec fn are_runs(bytes: [u8], ends: [Size], runs: [List<Row>]) -> Bool {
  ends.size == runs.size and every index in 0..runs.size {
    start = if index == 0 { 0 } else { ends[index - 1] }
    start <= ends[index] <= bytes.size
      and bytes[start..ends[index]] == rows_bytes(runs[index])
      and every row in runs[index] { fits_format(row) }
  }
}

// The runs follow each other in `scratch`, and their rows are written as in a leaf. None has more
// than `largest_row` bytes in its key and value. `runs` has those rows, for the claim.
pub fn SortedRows.new(
  take scratch: Scratch,
  run_ends: [Size],
  largest_row: Size,
  runs: ProofOnly<List<List<Row>>>,
) -> SortedRows {
  spec is_given_runs = are_runs((old scratch).contents(), run_ends, runs)
  claim if succeeds
      and is_kept()
      and is_given_runs
      and (every run in runs { tree_rows.is_sorted(run) }) {
    result.is_sound() and sorting.is_stable_sort(result.left(), tournament.joined(runs))
  }

  var rows = SortedRows.unplayed(scratch, run_ends, max(usual_window_bytes, 2 * largest_row), runs)
  prove every place in 1..2 * rows.runs.size { leads_to(place, 1) } by {
    tournament.leads_to_final(place)
  }

  rows.winner = rows.play_all(1)
  proof if is_given_runs and (every run in runs { tree_rows.is_sorted(run) }) and is_kept() {
    tournament.merges_stably(rows_of(rows.runs))
    prove rows.has_sound_runs() and rows.has_begun()
    prove is_played(rows_of(rows.runs), rows.losers, rows.winner, 1)
  }

  rows
}

fn SortedRows.unplayed(
  take scratch: Scratch,
  run_ends: [Size],
  window_bytes: Size,
  runs: ProofOnly<List<List<Row>>>,
) -> SortedRows {
  spec contents = (old scratch).contents()
  claim if are_runs(contents, run_ends, runs) {
    result.has_sound_runs()
      and (every run in result.runs { run.front.is_empty() })
      and is_padded(rows_of(result.runs), runs)
      and tournament.joined(rows_of(result.runs)) == tournament.joined(runs)
  }

  var all = List<Run>(), start = 0, window = 0
  for index, end in run_ends {
    invariant all.size == index and start == if index == 0 { 0 } else { run_ends[index - 1] }
    invariant if are_runs(contents, run_ends, runs) {
      are_new(all, window, contents, window_bytes) and rows_of(all) == runs[..index]
    }

    limit = window + min(end - start, window_bytes)
    all.push(Run.new(window, limit, start, end, proof_only(runs.get(index) else [])))
    window = limit
    start = end
  }

  while not all.size.is_power_of_two() {
    invariant if are_runs(contents, run_ends, runs) {
      are_new(all, window, contents, window_bytes) and is_padded(rows_of(all), runs)
    }

    all.push(Run.new(window, window, 0, 0, proof_only([])))
  }

  proof tournament.doubles_from_one(all.size.trailing_zeros())
  losers = List.filled(all.size, Player { head: finished, run: 0 })
  SortedRows { scratch, window_bytes, windows: List.filled(window, 0), runs: all, losers }
}

// Plays a match and all that lead to it, and returns its winner.
fn SortedRows.play_all(edit self, number: Size) -> Player {
  claim if succeeds and is_kept() and (old self).is_unplayed(number) {
    @has_played(old self, number)
      and is_player(result, rows_of(@runs), winner_of(rows_of(@runs), number))
  }

  // Every other place that leads to this match does so by just one of its two sides.
  prove every place in 0..2 * @runs.size {
    number < 1
      or leads_to(place, number)
          == (place == number or leads_to(place, 2 * number) != leads_to(place, 2 * number + 1))
        and not (leads_to(place, 2 * number) and leads_to(place, 2 * number + 1))
  }

  if number >= @runs.size { return @next_row(u32(number - @runs.size)) }

  left = @play_all(2 * number)
  right = @play_all(2 * number + 1)
  proof if (old self).is_unplayed(number) {
    // Both winners are from runs that have begun, so they can be compared.
    tournament.winner_is_from(rows_of(old @runs), 2 * number)
    tournament.winner_is_from(rows_of(old @runs), 2 * number + 1)
  }

  is_left_first = @is_before(left, right)
  @losers[number] = if is_left_first { right } else { left }
  if is_left_first { left } else { right }
}

pub fn SortedRows.is_done(self) -> Bool {
  claim if @is_sound() { result == @left().is_empty() }

  @winner.head == finished
}

// The rest of these need a row to be left.

pub spec fn SortedRows.has_row(self) -> Bool { @is_sound() and not @left().is_empty() }

pub fn SortedRows.key(self) -> [u8] {
  claim if @has_row() { result == @left()[0].key }

  @key_in(@winner.run)
}

pub fn SortedRows.value(self) -> [u8] {
  claim if @has_row() { result == @left()[0].value }

  proof if @is_sound() { first_is_winners(self) }
  @windows[@runs[@winner.run].at + 4 + @key().size..@runs[@winner.run].row_end]
}

// The number of bytes that the row takes in a leaf.
pub fn SortedRows.entry_size(self) -> Size { @runs[@winner.run].row_end - @runs[@winner.run].at }

// Adds the row, as it's written in a leaf.
pub inline fn SortedRows.write(self, edit out: List<u8>) {
  claim if @has_row() {
    out == old out + row_bytes(@left()[0]) and fits_format(@left()[0])
  }

  run = @runs[@winner.run]
  short_copy.extend(edit out, @windows, run.at, run.row_end, row_block)
}

pub inline fn SortedRows.advance(edit self) {
  claim if succeeds and is_kept() and (old self).has_row() {
    @is_sound() and @left() == (old self).left()[1..]
  }

  player = @next_row(@winner.run)
  proof if is_kept() and (old self).has_row() { is_ready_to_replay(self, old self, player) }
  @winner = if keys.any_is_cut_short(@heads_seen) {
    @replay(player)
  } else {
    replay_by_heads(player, edit @losers, proof_only(rows_of(@runs)))
  }
}

// Plays the matches above a run that has moved on, and returns the final's winner.
fn SortedRows.replay(edit self, moved: Player) -> Player {
  spec runs = rows_of(old @runs)
  spec is_ready = (old self).has_sound_runs()
    and (old self).has_begun()
    and is_played(runs, old @losers, moved, runs.size + moved.run)
  claim if is_ready { is_played(runs, @losers, result, 1) }

  var player = moved, place = @losers.size + moved.run
  while place > 1 {
    invariant if is_ready { is_played(runs, @losers, player, place) }

    proof if is_ready { tournament.moves_up(runs, place) }
    place /= 2
    if @is_before(@losers[place], player) { swap(edit @losers[place], edit player) }
  }

  player
}

// Does the same if no head is cut short. The results can't be predicted, so it doesn't branch on
// them.
inline fn replay_by_heads(
  moved: Player,
  edit losers: [Player],
  runs: ProofOnly<List<List<Row>>>,
) -> Player {
  spec is_ready = have_short_keys(runs)
    and tournament.is_power_of_two(runs.size)
    and is_played(runs, old losers, moved, runs.size + moved.run)
  claim if is_ready { is_played(runs, losers, result, 1) }

  var head = moved.head, run = moved.run, place = losers.size + moved.run
  while place > 1 {
    invariant if is_ready { is_played(runs, losers, Player { head, run }, place) }

    proof if is_ready {
      tournament.moves_up(runs, place)
      tournament.left_is_earlier(runs, place / 2)
      heads_decide(runs, losers[place / 2], Player { head, run })
    }

    edit other = losers[place >> 1]

    // A tie goes to the player from the left.
    is_beaten = other.head < head + u64(place & 1)
    prove if is_ready { is_beaten == beats(runs, other.run, run) }
    run_change = (run ^ other.run) & (u32(0) -% u32(is_beaten))
    prove run ^ run_change == (if is_beaten { other.run } else { run })
      and other.run ^ run_change == (if is_beaten { run } else { other.run })
    (head, other.head) = (min(head, other.head), max(head, other.head))
    run ^= run_change
    other.run ^= run_change
    place >>= 1
  }

  Player { head, run }
}

fn SortedRows.is_before(self, player: Player, other: Player) -> Bool {
  claim if @has_sound_runs() and @is_playing(player) and @is_playing(other) {
    result == beats(rows_of(@runs), player.run, other.run)
  }

  proof if @is_playing(player) and @is_playing(other) {
    heads_decide(rows_of(@runs), player, other)
  }

  if player.head != other.head { return player.head < other.head }
  if not keys.is_cut_short(player.head) { return player.run < other.run }

  key = @key_in(player.run)
  if player.run < other.run { key <= @key_in(other.run) } else { key < @key_in(other.run) }
}

fn SortedRows.key_in(self, run: Size) -> [u8] {
  claim if @has_sound_runs() and run < @runs.size and @runs[run].front.first() is some(row) {
    result == row.key
  }

  at = @runs[run].at
  @windows[at + 2..at + 2 + @windows.load_le16(at)]
}

// Moves a run on to its next row.
inline fn SortedRows.next_row(edit self, number: u32) -> Player {
  claim @losers == old @losers
  claim if succeeds and is_kept() and (old self).has_sound_runs() {
    @has_sound_runs()
      and @has_moved(old self, number)
      and @is_playing(result)
      and result.run == number
  }

  spec is_sound = (old self).has_sound_runs()
  has_row = @runs[number].move_on(edit @windows, @window_bytes, @scratch)
  proof if is_sound and is_kept() {
    others_are_kept(
      @runs,
      old @runs,
      @windows,
      old @windows,
      number,
      @scratch.contents(),
      @window_bytes,
    )
  }

  if not has_row { return Player { head: finished, run: number } }

  // It'll be a while before this run wins again.
  run = @runs[number]
  @windows.prefetch(run.row_end + 64)
  proof if is_sound and is_kept() { encoding.row_reads_back(@windows, run.at, run.front[0]) }
  head = keys.head_at(@windows, run.at + 2, @windows.load_le16(run.at))
  proof cut_heads_are_seen(@heads_seen, head)
  @heads_seen |= head
  Player { head, run: number }
}

// Returns false if there's no next row.
inline fn Run.move_on(edit self, edit windows: [u8], window_bytes: Size, scratch: Scratch) -> Bool {
  spec is_sound = (old self).is_sound(old windows, scratch.contents(), window_bytes)
  claim if succeeds and is_kept() and is_sound {
    @is_sound(windows, scratch.contents(), window_bytes)
      and @keeps_outside(old self, windows, old windows)
      and @front + @later == old @later
      and result == (@front.size == 1)
      and result == (old @later.size > 0)
  }

  @at = @row_end
  @front = proof_only([])
  proof if is_sound {
    finds_next_row(self, windows, scratch.contents(), window_bytes)
  }

  @row_end = row_end(windows[..@filled], @at) else {
    if @unread == @end { return false }
    @refill(edit windows, window_bytes, scratch)
    proof if is_sound and is_kept() {
      finds_next_row(self, windows, scratch.contents(), window_bytes)
    }

    row_end(windows[..@filled], @at) else panic("a window has room for a row")
  }

  @front = proof_only(@later[..min(1, @later.size)])
  @later = proof_only(@later[min(1, @later.size)..])
  true
}

// Returns where the row that begins at `at` ends, if all of it is there.
inline fn row_end(bytes: [u8], at: Size) -> Size? {
  claim (result is not none) == encoding.has_entry_at(bytes, at, 0)
  claim if result is some(end) { end == encoding.entry_end(bytes, at, 0) }

  value_at = at + 2 + try bytes.le16(at)
  end = value_at + 2 + try bytes.le16(value_at)
  if end <= bytes.size { end } else { none }
}

// Moves what's left to the start of the window, and reads more after it.
fn Run.refill(edit self, edit windows: [u8], window_bytes: Size, scratch: Scratch) {
  claim @front == old @front and @later == old @later
  claim if succeeds
      and is_kept()
      and (old self).is_sound(old windows, scratch.contents(), window_bytes)
      and old @front.is_empty() {
    @is_sound(windows, scratch.contents(), window_bytes)
      and @keeps_outside(old self, windows, old windows)
  }

  kept = @filled - @at
  windows.copy_items(@at, @window, kept)
  added = Size(min(window_bytes - kept, @end - @unread))
  @at = @window
  @row_end = @window
  @filled = @window + kept + added
  scratch.read(@unread, edit windows[@window + kept..@filled])
  @unread += added
}
