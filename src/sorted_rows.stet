// Merges sorted runs of rows. Of two rows with equal keys, the one in the earlier run comes first.
//
// The runs play a knockout tournament with their next rows. Each match keeps its loser, so when the
// winner moves on to another row, only its own matches have to be played again.
import ./keys { Head }
import ./layout { largest_layout }
import ./scratch { Scratch }

// Each run is read through a window of this size, which has room for the largest row.
const window_bytes = 1 << 15

expect window_bytes > largest_layout.quarter()

// It's above every key's head, and isn't cut short.
const finished: Head = 0xffff_ffff_ffff_ff10

// The run's next row is from `at` to `row_end` in the windows, and those that have been read end at
// `filled`. The rest are from `unread` to `end` in the scratch space.
type Run { window: Size, at: Size, row_end: Size, filled: Size, unread: Size, end: Size }

data Player { head: Head, run: Size }

// There's a power of two of runs, some of them empty. Match 1 is the final, match m is between the
// winners of 2m and 2m + 1, and run r stands where match `runs.size + r` would.
pub unique type SortedRows {
  scratch: Scratch,
  windows: List<u8> = [],
  runs: List<Run> = [],
  losers: List<Player> = [],
  winner: Player = Player { head: finished, run: 0 },
}

// The runs follow each other in `scratch`, and their rows are written as in a leaf.
pub fn SortedRows.new(take scratch: Scratch, run_ends: [Size]) -> SortedRows {
  var rows = SortedRows { scratch }, start = 0, window = 0
  for end in run_ends {
    rows.runs.push(Run { window, at: window, row_end: window, filled: window, unread: start, end })
    window += min(end - start, window_bytes)
    start = end
  }

  rows.windows = List.filled(window, 0)
  while not rows.runs.size.is_power_of_two() {
    rows.runs.push(Run { window, at: window, row_end: window, filled: window, unread: 0, end: 0 })
  }

  rows.losers = List.filled(rows.runs.size, rows.winner)
  rows.winner = rows.play_all(1)
  rows
}

// Plays a match and all that lead to it, and returns its winner.
fn SortedRows.play_all(edit self, number: Size) -> Player {
  if number >= @runs.size { return @next_row(number - @runs.size) }

  left = @play_all(2 * number)
  right = @play_all(2 * number + 1)
  is_left_first = @is_before(left, right, wins_tie: true)
  @losers[number] = if is_left_first { right } else { left }
  if is_left_first { left } else { right }
}

pub fn SortedRows.is_done(self) -> Bool { @winner.head == finished }

// The rest of these need a row to be left.

pub fn SortedRows.key(self) -> [u8] { @key_in(@winner.run) }

// The row, as it's written in a leaf.
pub fn SortedRows.entry_bytes(self) -> [u8] {
  run = @runs[@winner.run]
  @windows[run.at..run.row_end]
}

pub fn SortedRows.value(self) -> [u8] { @entry_bytes()[4 + @key().size..] }

pub fn SortedRows.advance(edit self) {
  var player = @next_row(@winner.run), place = @runs.size + @winner.run
  while place > 1 {
    other = @losers[place / 2]
    is_beaten = @is_before(other, player, wins_tie: place % 2 == 1)

    // The result can't be predicted, so the two are swapped without a branch.
    swap_mask = u64(0) -% u64(is_beaten)
    head_change = (player.head ^ other.head) & swap_mask
    run_change = (player.run ^ other.run) & -Int(is_beaten)
    @losers[place / 2] = Player { head: other.head ^ head_change, run: other.run ^ run_change }
    player = Player { head: player.head ^ head_change, run: player.run ^ run_change }
    place /= 2
  }

  @winner = player
}

inline fn SortedRows.is_before(self, player: Player, other: Player, wins_tie: Bool) -> Bool {
  if (player.head == other.head) & keys.is_cut_short(player.head) {
    return @has_earlier_key(player.run, other.run)
  }

  player.head < other.head + u64(wins_tie)
}

fn SortedRows.has_earlier_key(self, run: Size, other: Size) -> Bool {
  if run < other { @key_in(run) <= @key_in(other) } else { @key_in(run) < @key_in(other) }
}

fn SortedRows.key_in(self, run: Size) -> [u8] {
  at = @runs[run].at
  @windows[at + 2..at + 2 + @windows.load_le16(at)]
}

// Moves a run on to its next row.
inline fn SortedRows.next_row(edit self, number: Size) -> Player {
  edit run = @runs[number]
  run.at = run.row_end
  run.row_end = row_end(@windows[..run.filled], run.at) else {
    if run.unread == run.end { return Player { head: finished, run: number } }
    run.refill(edit @windows, @scratch)
    row_end(@windows[..run.filled], run.at) else panic("a window has room for a row")
  }

  // It'll be a while before this run wins again.
  @windows.prefetch(run.row_end + 64)
  Player { head: keys.head_at(@windows, run.at + 2, @windows.load_le16(run.at)), run: number }
}

// Returns where the row that begins at `at` ends, if all of it is there.
inline fn row_end(bytes: [u8], at: Size) -> Size? {
  value_at = at + 2 + try bytes.le16(at)
  end = value_at + 2 + try bytes.le16(value_at)
  if end <= bytes.size { end } else { none }
}

// Moves what's left to the start of the window, and reads more after it.
fn Run.refill(edit self, edit windows: [u8], scratch: Scratch) {
  kept = @filled - @at
  windows.copy_items(@at, @window, kept)
  added = min(window_bytes - kept, @end - @unread)
  @at = @window
  @filled = @window + kept + added
  scratch.read(@unread, edit windows[@window + kept..@filled])
  @unread += added
}
