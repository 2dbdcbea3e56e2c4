// Where the copies of one row are, as far as the store has been searched for them.
import ./page { Row }
import ./tree_rows { AnyRows }

// `places` has the position of each copy that's before the position `known`. Searches add no more
// once it has `room` of them.
pub type Trail {
  pub readonly places: List<Size> = [],
  pub readonly known: Size = 0,
  pub readonly room: Size,
}

pub spec fn Trail.is_true_of(self, row: Row, rows: [Row]) -> Bool {
  @known <= rows.size
    and (every place in @places { place < @known and rows[place] == row })
    and every at in 0..@known { rows[at] != row or @places.has(at) }
}

pub fn Trail.new(room: Size) -> Trail { Trail { room } }

// A search that begins at `start` can carry this trail on.
pub fn Trail.is_open_to(self, start: Size) -> Bool { start <= @known and @places.size < @room }

// It's true, and can be carried on to `end` if it's open to a search that began at `start`.
pub spec fn Trail.keeps_up(self, row: Row, rows: [Row], start: Size, end: Int) -> Bool {
  @is_true_of(row, rows)
    and (not @is_open_to(start) or every at in @known..min(end, rows.size) { rows[at] != row })
}

// A search that began at `start` has come to a copy.
pub fn Trail.meet(edit self, start: Size, position: Size) {
  claim every row: Row {
    every rows: AnyRows {
      if rows.get(position) == row and (old self).keeps_up(row, rows, start, position) {
        @keeps_up(row, rows, start, position + 1)
      }
    }
  }

  if @is_open_to(start) and @known <= position {
    @places.push(position)
    @known = position + 1
  }
}

// A search that began at `start` has met every copy before `end`.
pub fn Trail.catch_up(edit self, start: Size, end: Size) {
  claim every row: Row {
    every rows: AnyRows {
      if end <= rows.size and (old self).keeps_up(row, rows, start, end) { @is_true_of(row, rows) }
    }
  }

  if @is_open_to(start) { @known = max(@known, end) }
}

pub fn Trail.note_insert(edit self, position: Size, is_copy: Bool) {
  claim every row: Row {
    every rows: AnyRows {
      if position < rows.size
          and is_copy == (rows[position] == row)
          and (old self).is_true_of(row, rows.without(position)) {
        @is_true_of(row, rows)
      }
    }
  }

  if @known < position { return }

  @known += 1
  for edit place in @places {
    if place >= position { place += 1 }
  }

  if is_copy { @places.push(position) }
}

pub fn Trail.note_removal(edit self, start: Size, count: Size) {
  claim every row: Row {
    every rows: AnyRows {
      if start + count <= rows.size and (old self).is_true_of(row, rows) {
        @is_true_of(row, rows[..start] + rows[start + count..])
      }
    }
  }

  if @known <= start { return }

  @known = max(@known - count, start)
  @places.retain(place => place < start or place >= start + count)
  for edit place in @places {
    if place >= start + count { place -= count }
  }
}
