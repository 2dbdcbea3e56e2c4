// Merges sorted runs of rows. Of two rows with equal keys, the one in the earlier run comes first.
//
// The runs play a knockout tournament with their next rows. Each match keeps its loser, so when the
// winner moves on to another row, only its own matches have to be played again.
import ./keys { Head }
import ./scratch { Scratch }
import ./short_copy { row_block }

// Each run is read through a window of this size, unless a row needs more.
const usual_window_bytes = 1 << 13

// It's above every key's head, and isn't cut short.
const finished: Head = 0xffff_ffff_ffff_ff10

// The run's next row is from `at` to `row_end` in the windows, and those that have been read end at
// `filled`. The rest are from `unread` to `end` in the scratch space.
type Run { window: Size, at: Size, row_end: Size, filled: Size, unread: Size, end: Size }

fn Run.new(window: Size, start: Size, end: Size) -> Run {
  Run { window, at: window, row_end: window, filled: window, unread: start, end }
}

data Player { head: Head, run: u32 }

// There's a power of two of runs, some of them empty. Match 1 is the final, match m is between the
// winners of 2m and 2m + 1, and run r stands where match `runs.size + r` would. `heads_seen` is the
// bitwise or of all heads so far.
pub unique type SortedRows {
  scratch: Scratch,
  window_bytes: Size,
  windows: List<u8> = [],
  runs: List<Run> = [],
  losers: List<Player> = [],
  winner: Player = Player { head: finished, run: 0 },
  heads_seen: u64 = 0,
}

// The runs follow each other in `scratch`, and their rows are written as in a leaf. None has more
// than `largest_row` bytes in its key and value.
pub fn SortedRows.new(take scratch: Scratch, run_ends: [Size], largest_row: Size) -> SortedRows {
  window_bytes = max(usual_window_bytes, 2 * largest_row)
  var rows = SortedRows { scratch, window_bytes }, start = 0, window = 0
  for end in run_ends {
    rows.runs.push(Run.new(window, start, end))
    window += min(end - start, window_bytes)
    start = end
  }

  rows.windows = List.filled(window, 0)
  while not rows.runs.size.is_power_of_two() { rows.runs.push(Run.new(window, 0, 0)) }
  rows.losers = List.filled(rows.runs.size, rows.winner)
  rows.winner = rows.play_all(1)
  rows
}

// Plays a match and all that lead to it, and returns its winner.
fn SortedRows.play_all(edit self, number: Size) -> Player {
  if number >= @runs.size { return @next_row(u32(number - @runs.size)) }

  left = @play_all(2 * number)
  right = @play_all(2 * number + 1)
  is_left_first = @is_before(left, right)
  @losers[number] = if is_left_first { right } else { left }
  if is_left_first { left } else { right }
}

pub fn SortedRows.is_done(self) -> Bool { @winner.head == finished }

// The rest of these need a row to be left.

pub fn SortedRows.key(self) -> [u8] { @key_in(@winner.run) }

pub fn SortedRows.value(self) -> [u8] {
  @windows[@runs[@winner.run].at + 4 + @key().size..@runs[@winner.run].row_end]
}

// The number of bytes that the row takes in a leaf.
pub fn SortedRows.entry_size(self) -> Size { @runs[@winner.run].row_end - @runs[@winner.run].at }

// Adds the row, as it's written in a leaf.
pub inline fn SortedRows.write(self, edit out: List<u8>) {
  run = @runs[@winner.run]
  short_copy.extend(edit out, @windows, run.at, run.row_end, row_block)
}

pub inline fn SortedRows.advance(edit self) {
  player = @next_row(@winner.run)
  @winner = if keys.any_is_cut_short(@heads_seen) {
    @replay(player)
  } else {
    replay_by_heads(player, edit @losers)
  }
}

// Plays the matches above a run that has moved on, and returns the final's winner.
fn SortedRows.replay(edit self, moved: Player) -> Player {
  var player = moved, number = (@losers.size + moved.run) / 2
  while number > 0 {
    if @is_before(@losers[number], player) { swap(edit @losers[number], edit player) }
    number /= 2
  }

  player
}

// Does the same if no head is cut short. The results can't be predicted, so it doesn't branch on
// them.
inline fn replay_by_heads(moved: Player, edit losers: [Player]) -> Player {
  var head = moved.head, run = moved.run, place = losers.size + moved.run
  while place > 1 {
    edit other = losers[place >> 1]

    // A tie goes to the player from the left.
    is_beaten = other.head < head + u64(place & 1)
    run_change = (run ^ other.run) & (u32(0) -% u32(is_beaten))
    (head, other.head) = (min(head, other.head), max(head, other.head))
    run ^= run_change
    other.run ^= run_change
    place >>= 1
  }

  Player { head, run }
}

fn SortedRows.is_before(self, player: Player, other: Player) -> Bool {
  if player.head != other.head { return player.head < other.head }
  if not keys.is_cut_short(player.head) { return player.run < other.run }

  key = @key_in(player.run)
  if player.run < other.run { key <= @key_in(other.run) } else { key < @key_in(other.run) }
}

fn SortedRows.key_in(self, run: Size) -> [u8] {
  at = @runs[run].at
  @windows[at + 2..at + 2 + @windows.load_le16(at)]
}

// Moves a run on to its next row.
inline fn SortedRows.next_row(edit self, number: u32) -> Player {
  edit run = @runs[number]
  run.at = run.row_end
  run.row_end = row_end(@windows[..run.filled], run.at) else {
    if run.unread == run.end { return Player { head: finished, run: number } }
    run.refill(edit @windows, @window_bytes, @scratch)
    row_end(@windows[..run.filled], run.at) else panic("a window has room for a row")
  }

  // It'll be a while before this run wins again.
  @windows.prefetch(run.row_end + 64)
  head = keys.head_at(@windows, run.at + 2, @windows.load_le16(run.at))
  @heads_seen |= head
  Player { head, run: number }
}

// Returns where the row that begins at `at` ends, if all of it is there.
inline fn row_end(bytes: [u8], at: Size) -> Size? {
  value_at = at + 2 + try bytes.le16(at)
  end = value_at + 2 + try bytes.le16(value_at)
  if end <= bytes.size { end } else { none }
}

// Moves what's left to the start of the window, and reads more after it.
fn Run.refill(edit self, edit windows: [u8], window_bytes: Size, scratch: Scratch) {
  kept = @filled - @at
  windows.copy_items(@at, @window, kept)
  added = min(window_bytes - kept, @end - @unread)
  @at = @window
  @filled = @window + kept + added
  scratch.read(@unread, edit windows[@window + kept..@filled])
  @unread += added
}
