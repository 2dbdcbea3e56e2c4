// How the windows and the players stand for runs of rows.
part of sorted_rows

// The runs

spec fn rows_of(runs: [Run]) -> [List<Row>] { runs.map(run => run.front + run.later) }

spec fn Run.is_sound(self, windows: [u8], contents: [u8], window_bytes: Int) -> Bool {
  @window <= @at <= @row_end <= @filled <= @limit <= windows.size
    and @unread <= @end <= contents.size
    and @window + min(window_bytes, @filled - @at + @end - @unread) <= @limit
    and @front.size <= 1
    and (every row in @front { fits_format(row) })
    and (every row in @later { fits_format(row) })
    and windows[@at..@row_end] == (if @front.is_empty() { [] } else { row_bytes(@front[0]) })
    and windows[@row_end..@filled] + contents[@unread..@end] == rows_bytes(@later)
}

spec fn Run.has_begun(self) -> Bool { @front.size == 1 or @later.is_empty() }

// It has the same window, and the bytes outside that are as they were.
spec fn Run.keeps_outside(self, was: Run, windows: [u8], old_windows: [u8]) -> Bool {
  @window == was.window
    and @limit == was.limit
    and @window <= @limit <= windows.size == old_windows.size
    and windows[..@window] == old_windows[..@window]
    and windows[@limit..] == old_windows[@limit..]
}

spec fn are_apart(runs: [Run]) -> Bool {
  every later in 0..runs.size {
    every earlier in 0..later { runs[earlier].limit <= runs[later].window }
  }
}

spec fn are_sound(runs: [Run], windows: [u8], contents: [u8], window_bytes: Int) -> Bool {
  are_apart(runs) and every run in runs { run.is_sound(windows, contents, window_bytes) }
}

spec fn SortedRows.has_sound_runs(self) -> Bool {
  are_sound(@runs, @windows, @scratch.contents(), @window_bytes)
    and @losers.size == @runs.size
    and tournament.is_power_of_two(@runs.size)
    and (@heads_seen & 8 != 0
      or every run in @runs { run.front.is_empty() or run.front[0].key.size < 8 })
}

spec fn SortedRows.has_begun(self) -> Bool {
  every run in @runs { run.has_begun() }
}

// Nothing has been read from these runs, whose windows end by `size`.
spec fn are_new(runs: [Run], size: Int, contents: [u8], window_bytes: Int) -> Bool {
  size >= 0 and are_apart(runs) and every run in runs {
    run.window == run.at == run.row_end == run.filled
      and run.unread <= run.end <= contents.size
      and run.window + min(window_bytes, run.end - run.unread) <= run.limit <= size
      and run.front.is_empty()
      and (every row in run.later { fits_format(row) })
      and contents[run.unread..run.end] == rows_bytes(run.later)
  }
}

spec fn is_padded(padded: [List<Row>], runs: [List<Row>]) -> Bool {
  runs.is_prefix_of(padded) and every index in runs.size..padded.size { padded[index].is_empty() }
}

proof fn finds_next_row(run: Run, windows: [u8], contents: [u8], window_bytes: Int) {
  require run.is_sound(windows, contents, window_bytes), run.front.is_empty()

  spec end = encoding.entry_end(windows[..run.filled], run.at, 0)
  claim if end <= run.filled {
    run.later.size > 0
      and windows[run.at..end] == row_bytes(run.later[0])
      and windows[end..run.filled] + contents[run.unread..run.end] == rows_bytes(run.later[1..])
  }

  claim if end > run.filled and run.unread == run.end { run.later.is_empty() }

  if run.later.size > 0 {
    all = rows_bytes(run.later)
    prove run.later == [run.later[0]] + run.later[1..]
    encoding.row_reads_back(all, 0, run.later[0])
  }
}

proof fn others_are_kept(
  now: [Run],
  was: [Run],
  windows: [u8],
  old_windows: [u8],
  moved: Int,
  contents: [u8],
  window_bytes: Int,
) {
  require are_sound(was, old_windows, contents, window_bytes), 0 <= moved < now.size == was.size
  require every index in 0..now.size { index == moved or now[index] == was[index] }
  require now[moved].is_sound(windows, contents, window_bytes),
    now[moved].keeps_outside(was[moved], windows, old_windows)
  claim are_sound(now, windows, contents, window_bytes)
}

// That run has dropped the row at its front, if it had one, and the others are as they were.
spec fn SortedRows.has_moved(self, was: SortedRows, moved: Int) -> Bool {
  0 <= moved < @runs.size == was.runs.size
    and @runs[moved].front + @runs[moved].later == was.runs[moved].later
    and every index in 0..@runs.size { index == moved or @runs[index] == was.runs[index] }
}

// The players

spec fn is_player(player: Player, runs: [List<Row>], run: Int) -> Bool {
  player.run == run
    and run < runs.size
    and player.head
      == if runs[run].is_empty() { Int(finished) } else { keys.head_for(runs[run][0].key) }
}

spec fn SortedRows.is_playing(self, player: Player) -> Bool {
  is_player(player, rows_of(@runs), player.run) and @runs[player.run].has_begun()
}

// `player` has won at `place`, and all the matches have been played but those above it.
spec fn is_played(runs: [List<Row>], losers: [Player], player: Player, place: Int) -> Bool {
  losers.size == runs.size
    and 1 <= place < 2 * runs.size
    and is_player(player, runs, winner_of(runs, place))
    and every number in 1..losers.size {
      is_player(losers[number], runs, kept_at(runs, number, place))
    }
}

spec fn have_short_keys(runs: [List<Row>]) -> Bool {
  every run in runs { run.is_empty() or run[0].key.size < 8 }
}

proof fn cut_heads_are_seen(seen: u64, head: u64) {
  claim if seen & 8 != 0 or head % 256 == 8 { (seen | head) & 8 != 0 } by bits
}

proof fn heads_decide(runs: [List<Row>], player: Player, other: Player) {
  require is_player(player, runs, player.run), is_player(other, runs, other.run)
  claim if player.head != other.head {
    beats(runs, player.run, other.run) == (player.head < other.head)
  }

  claim if player.head == other.head and player.head % 256 != 8 {
    beats(runs, player.run, other.run) == (player.run < other.run)
  }
}

spec fn SortedRows.is_unplayed(self, number: Int) -> Bool {
  @has_sound_runs() and 1 <= number < 2 * @runs.size and every run in 0..@runs.size {
    not leads_to(@runs.size + run, number) or @runs[run].front.is_empty()
  }
}

// The match and all that lead to it have been played, and nothing else has changed.
spec fn SortedRows.has_played(self, was: SortedRows, number: Int) -> Bool {
  @has_sound_runs()
    and @runs.size == was.runs.size == was.losers.size
    and rows_of(@runs) == rows_of(was.runs)
    and (every run in 0..@runs.size {
      if leads_to(@runs.size + run, number) {
        @runs[run].has_begun()
      } else {
        @runs[run] == was.runs[run]
      }
    })
    and every played in 1..@runs.size {
      if leads_to(played, number) {
        is_player(@losers[played], rows_of(was.runs), loser_of(rows_of(was.runs), played))
      } else {
        @losers[played] == was.losers[played]
      }
    }
}

proof fn first_is_winners(rows: SortedRows) {
  require rows.is_sound()
  claim rows.has_sound_runs() and rows.winner.run < rows.runs.size
  claim (rows.winner.head == finished) == rows.left().is_empty()
  claim rows.left().is_empty() or {
    run = rows.runs[rows.winner.run]
    row = rows.left()[0]
    run.front == [row]
      and fits_format(row)
      and run.at <= run.row_end <= rows.windows.size
      and rows.windows[run.at..run.row_end] == row_bytes(row)
      and rows.windows[run.at + 4 + row.key.size..run.row_end] == row.value
  }
}

proof fn is_ready_to_replay(now: SortedRows, was: SortedRows, player: Player) {
  spec runs = rows_of(now.runs)

  require was.has_row(), now.has_sound_runs(), now.has_moved(was, was.winner.run)
  require now.losers == was.losers, now.is_playing(player), player.run == was.winner.run

  claim now.has_begun() and is_played(runs, now.losers, player, runs.size + player.run)
  claim tournament.merged(runs) == was.left()[1..]
  claim now.heads_seen & 8 != 0 or have_short_keys(runs)

  unfold was.is_sound()
  first_is_winners(was)
  before = rows_of(was.runs)
  prove runs == before.with_item_at(player.run, before[player.run][1..])
  prove every number in 1..runs.size {
    is_player(now.losers[number], runs, kept_at(runs, number, runs.size + player.run))
  } by {
    tournament.losers_are_kept(runs, before, number)
  }
}
