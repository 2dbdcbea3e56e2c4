// What a batch's searches have seen of the rows that its steps name, so that many steps can share
// one pass through a key's ties.
//
// Once a search among a key's rows has been long, each named row with that key gets a trail. Later
// searches carry on from where theirs ends, and add to the others as they go. Every change has to
// move every trail, which is why keys with few rows have none.
import ./page { Row }
import ./trail { Trail }
import ./tree_rows { AnyRows }

// The trails of one key's rows, by their values.
type Trails = Map<List<u8>, Trail>

// Passing a row takes about as long as reading this many more bytes.
const row_work = 100

// With about this much work in a key's longest search, some 4,000 short rows, trails begin to pay.
const long_search_work = 1 << 19

// A trail has room for a copy for each step that names its row. It has this many more, since a
// `remove` takes copies without naming them.
const spare_room = 8

// `waiting` has the named values of each key that has no trails yet.
pub type Sightings {
  waiting: Map<List<u8>, List<List<u8>>> = Map(),
  followed: Map<List<u8>, Trails> = Map(),
  long_work: Int = long_search_work,
}

// One search for the first copy of `row`, which isn't before the position `start`.
pub type Search { pub readonly row: Row, pub readonly start: Size, trails: Trails, work: Int = 0 }

pub spec fn Sightings.are_true_of(self, rows: [Row]) -> Bool {
  every key, trails in @followed { are_true(trails, key, rows) }
}

spec fn are_true(trails: Trails, key: List<u8>, rows: [Row]) -> Bool {
  every value, trail in trails { trail.is_true_of(Row { key, value }, rows) }
}

// No copy of its row is before `end`, and its trails have all that they need from there.
pub spec fn Search.has_reached(self, end: Int, rows: [Row]) -> Bool {
  (every at in 0..min(max(@start, end), rows.size) { rows[at] != @row })
    and every value, trail in @trails {
      trail.keeps_up(Row { key: @row.key, value }, rows, @start, end)
    }
}

// `named` has a row for each search that's to come.
pub fn Sightings.new(take named: List<Row>, long_work: Int = long_search_work) -> Sightings {
  claim every rows: AnyRows { result.are_true_of(rows) }

  var sightings = Sightings { long_work }
  for row in take named {
    sightings.waiting.get_or_insert(row.key, []).push(take row.value)
  }

  sightings
}

// Returns the position of the row's first copy, if that has been seen.
pub fn Sightings.first_place(self, row: Row) -> Size? {
  claim every rows: AnyRows {
    if @are_true_of(rows) and result is not none { result == rows.find(row) }
  }

  trails = try @followed.get(row.key)
  (try trails.get(row.value)).places.min()
}

// The search has its key's trails until it ends.
pub fn Sightings.begin_search(edit self, row: Row) -> Search {
  claim result.row == row
  claim every rows: AnyRows {
    if (old self).are_true_of(rows) { @are_true_of(rows) and result.has_reached(0, rows) }
  }

  trails = @followed.swap_remove(row.key) else Map()
  start = if trails.get(row.value) is some(trail) and trail.places.is_empty() {
    trail.known
  } else {
    0
  }

  Search { row, start, trails }
}

// Takes the next row that has the search's key, and returns whether it's the one.
pub fn Search.meet(edit self, position: Size, value: [u8]) -> Bool {
  claim result == (value == @row.value) and @row == old @row and @start == old @start
  claim every rows: AnyRows {
    if rows.get(position) is some(met)
        and met.key == @row.key
        and met.value == value
        and (old self).has_reached(position, rows) {
      @has_reached(if result { position } else { position + 1 }, rows)
    }
  }

  @work += row_work + @row.key.size + value.size
  if not @trails.is_empty() and edit @trails.get(value) is some(trail) {
    trail.meet(@start, position)
  }

  value == @row.value
}

// The search has met all its key's rows from its start up to `end`.
pub fn Sightings.end_search(edit self, take search: Search, end: Size) {
  claim every rows: AnyRows {
    if end <= rows.size and (old self).are_true_of(rows) and (old search).has_reached(end, rows) {
      @are_true_of(rows)
    }
  }

  var Search { row, start, trails, work } = take search
  for _, edit trail in trails { trail.catch_up(start, end) }

  if work >= @long_work and @waiting.swap_remove(row.key) is some(values) and values.size > 1 {
    trails = new_trails(values)
  }

  if not trails.is_empty() { @followed[row.key] = trails }
}

fn new_trails(values: [List<u8>]) -> Trails {
  claim every _, trail in result { trail.known == 0 and trail.places.is_empty() }

  var searches = Map<List<u8>, Int>(), trails = Trails()
  for value in values { searches.increment(value) }
  for value, count in searches { trails[value] = Trail.new(count + spare_room) }
  trails
}

pub fn Sightings.note_insert(edit self, position: Size, row: Row) {
  claim every rows: AnyRows {
    if rows.get(position) == row and (old self).are_true_of(rows.without(position)) {
      @are_true_of(rows)
    }
  }

  for key, edit trails in @followed { note_insert_in(edit trails, key, position, row) }
}

fn note_insert_in(edit trails: Trails, key: List<u8>, position: Size, row: Row) {
  claim every rows: AnyRows {
    if rows.get(position) == row and are_true(old trails, key, rows.without(position)) {
      are_true(trails, key, rows)
    }
  }

  is_same_key = key == row.key
  for value, edit trail in trails {
    trail.note_insert(position, is_same_key and value == row.value)
  }
}

pub fn Sightings.note_removal(edit self, start: Size, count: Size) {
  claim every rows: AnyRows {
    if start + count <= rows.size and (old self).are_true_of(rows) {
      @are_true_of(rows[..start] + rows[start + count..])
    }
  }

  for _, edit trails in @followed { note_removal_in(edit trails, start, count) }
}

fn note_removal_in(edit trails: Trails, start: Size, count: Size) {
  claim every key: List<u8> {
    every rows: AnyRows {
      if start + count <= rows.size and are_true(old trails, key, rows) {
        are_true(trails, key, rows[..start] + rows[start + count..])
      }
    }
  }

  for _, edit trail in trails { trail.note_removal(start, count) }
}
