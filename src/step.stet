// One thing that's asked of an open store, and the line that answers it.
import ./outcome
import ./page { Row }
import ./reply { Reply, no_such_row, past_the_end, rank_reply, row_reply, rows }
import ./store { Store }
import ./tree_rows { StoredRows, is_sorted, reads_agree_with }

// A `named` row is the first that has that key and that value.
pub type Step =
  | insert(Row)
  | delete_key(key: List<u8>)
  | delete_row(named: Row)
  | remove(start: Size, count: Size)
  | move(named: Row, new_key: List<u8>)
  | find(named: Row)
  | at(position: Size)
  | rank(key: List<u8>)

pub fn Step.is_question(self) -> Bool {
  claim result == outcome.is_question(self)

  match self {
    :find(_) | :at(_) | :rank(_) => true
    :insert(_) | :delete_key(_) | :delete_row(_) | :remove(_, _) | :move(_, _) => false
  }
}

// The row that has to fit the store's pages, whether or not the step finds anything.
pub fn Step.new_row(self) -> Row? {
  match self {
    :insert(row) => row
    :move(named, new_key) => Row { key: new_key, value: named.value }
    :delete_key(_) | :delete_row(_) | :remove(_, _) | :find(_) | :at(_) | :rank(_) => none
  }
}

// The row that the step searches for.
pub fn Step.named_row(self) -> Row? {
  match self {
    :delete_row(named) | :move(named, _) | :find(named) => named
    :insert(_) | :delete_key(_) | :remove(_, _) | :at(_) | :rank(_) => none
  }
}

// The store's rows have changed just as the step says, and the reply is the step's.
spec fn Step.has_run(self, now: Store, was: Store, reply: Reply) -> Bool {
  now.keeps_true_sightings(was) and every disk: StoredRows {
    before = was.rows(disk)
    if was.is_searchable(disk) or (outcome.goes_by_position(self) and reads_agree_with(disk)) {
      now.rows(disk) == outcome.rows_after(self, before)
        and reply.is_found == outcome.is_found(self, before)
        and reply.text == outcome.line(self, before)
    }
  }
}

// The answer to a change says what was done to the store, which began as `was`. A question does
// nothing to it, so there's nothing to report.
pub spec fn Step.is_reported(self, was: Store, is_found: Bool, text: [u8]) -> Bool {
  match self {
    :insert(_) => is_found
      and Store.insert.calls.size == 1
      and any Store.insert(_, _) returned position {
        text == "inserted at position " + signed_decimal(position) + "\n"
      }
    :delete_key(_) => not is_found
      or (Store.delete.calls.size == 1
        and any Store.delete(_, _) returned count {
          count > 0 and text == "deleted {rows(count)}\n"
        })
    :delete_row(_) => not is_found or (Store.remove.calls.size == 1 and text == "deleted 1 row\n")
    :remove(start, count) => is_found == (start + count <= was.row_count())
      and (not is_found or text == "removed {rows(count)}\n")
    :move(_, _) => not is_found
      or (Store.move.calls.size == 1
        and any Store.move(_, _, _) returned some(moved) {
          text == "moved from position {moved.from} to position {moved.to}\n"
        })
    :find(_) | :at(_) | :rank(_) => true
  }
}

// Any change is left for the caller to commit.
pub fn Step.run(self, edit engine: Store) -> Reply {
  claim if succeeds { @has_run(engine, old engine, result) }

  match self {
    :insert(row) => insert(edit engine, row)
    :delete_key(key) => delete_key(edit engine, key)
    :delete_row(named) => delete_row(edit engine, named)
    :remove(start, count) => remove(edit engine, start, count)
    :move(named, new_key) => move(edit engine, named, new_key)
    :find(named) => find(edit engine, named)
    :at(position) => row_at(edit engine, position)
    :rank(key) => rank(edit engine, key)
  }
}

fn insert(edit engine: Store, row: Row) -> Reply {
  claim if succeeds { Step.insert(row).has_run(engine, old engine, result) }

  position = engine.insert(row)

  // In sorted rows, the end of a key is the number of rows whose keys aren't greater.
  prove every disk: StoredRows {
    was = (old engine).rows(disk)
    if reads_agree_with(disk) and is_sorted(was) { position == outcome.end_of(row.key, was) }
  } by {
    outcome.inserted_at_end((old engine).rows(disk), row.key, position)
  }

  Reply.found("inserted at position {position}")
}

fn delete_key(edit engine: Store, key: [u8]) -> Reply {
  claim if succeeds { Step.delete_key(key).has_run(engine, old engine, result) }

  count = engine.delete(key)
  prove every disk: StoredRows {
    was = (old engine).rows(disk)
    if reads_agree_with(disk) and is_sorted(was) {
      engine.rows(disk) == outcome.rows_after(:delete_key(key), was)
        and count == outcome.end_of(key, was) - outcome.start_of(key, was)
        and (count > 0) == outcome.is_found(:delete_key(key), was)
    }
  } by {
    outcome.deleted_span(engine.rows(disk), (old engine).rows(disk), key, count)
  }

  if count == 0 { Reply.not_found("no such key") } else { Reply.found("deleted {rows(count)}") }
}

fn delete_row(edit engine: Store, named: Row) -> Reply {
  claim if succeeds { Step.delete_row(named).has_run(engine, old engine, result) }

  position = engine.find(named) else return no_such_row()
  engine.remove(position, 1)
  Reply.found("deleted 1 row")
}

// A span that runs past the end is refused, since whoever asked has the positions wrong.
fn remove(edit engine: Store, start: Size, count: Size) -> Reply {
  claim if succeeds {
    Step.remove(start, count).has_run(engine, old engine, result)
  }

  if start + count > engine.row_count() { return past_the_end(engine.row_count()) }
  engine.remove(start, count)
  Reply.found("removed {rows(count)}")
}

fn move(edit engine: Store, named: Row, new_key: [u8]) -> Reply {
  claim if succeeds {
    Step.move(named, new_key).has_run(engine, old engine, result)
  }

  moved = engine.move(named, new_key) else return no_such_row()
  prove every disk: StoredRows {
    was = (old engine).rows(disk)
    if (old engine).is_searchable(disk) and new_key != named.key {
      moved.from < was.size and moved.to == outcome.end_of(new_key, was.without(moved.from))
    }
  } by {
    rest = (old engine).rows(disk).without(moved.from)
    prove is_sorted(rest)
    outcome.inserted_at_end(rest, new_key, moved.to)
  }

  Reply.found("moved from position {moved.from} to position {moved.to}")
}

fn find(edit engine: Store, named: Row) -> Reply {
  claim if succeeds { Step.find(named).has_run(engine, old engine, result) }

  position = engine.find(named) else return no_such_row()
  row_reply(position, named)
}

fn row_at(edit engine: Store, position: Size) -> Reply {
  claim if succeeds { Step.at(position).has_run(engine, old engine, result) }

  row = engine.row_at(position) else return past_the_end(engine.row_count())
  row_reply(position, row)
}

fn rank(edit engine: Store, key: [u8]) -> Reply {
  claim if succeeds { Step.rank(key).has_run(engine, old engine, result) }

  rank_reply(engine.rank(key))
}
