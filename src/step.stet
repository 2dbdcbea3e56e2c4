// One thing that's asked of an open store, and the line that answers it.
import ./listing { StoredRows, is_sorted, reads_agree_with }
import ./lookup { Rank }
import ./outcome
import ./page { Row }
import ./row_text
import ./store { Store }

// A `named` row is the first that has that key and that value.
pub type Step =
  | insert(Row)
  | delete_key(key: List<u8>)
  | delete_row(named: Row)
  | remove(start: Size, count: Size)
  | move(named: Row, new_key: List<u8>)
  | find(named: Row)
  | at(position: Size)
  | rank(key: List<u8>)

// `line` ends with its line feed.
pub data Reply { line: List<u8>, is_found: Bool }

pub fn Step.is_question(self) -> Bool {
  match self {
    :find(_) | :at(_) | :rank(_) => true
    :insert(_) | :delete_key(_) | :delete_row(_) | :remove(_, _) | :move(_, _) => false
  }
}

// The row that has to fit the store's pages, whether or not the step finds anything.
pub fn Step.new_row(self) -> Row? {
  match self {
    :insert(row) => row
    :move(named, new_key) => Row { key: new_key, value: named.value }
    :delete_key(_) | :delete_row(_) | :remove(_, _) | :find(_) | :at(_) | :rank(_) => none
  }
}

// Any change is left for the caller to commit.
pub fn Step.run(self, edit engine: Store) -> Reply {
  claim every disk: StoredRows {
    was = (old engine).rows(disk)
    if succeeds and reads_agree_with(disk) and (self is :remove(_, _) or is_sorted(was)) {
      engine.rows(disk) == outcome.rows_after(self, was)
        and result.is_found == outcome.is_found(self, was)
        and result.line == outcome.line(self, was)
    }
  }

  match self {
    :insert(row) => Reply.found("inserted at position {engine.insert(row)}")
    :delete_key(key) => {
      count = engine.delete(key)
      if count == 0 { Reply.not_found("no such key") } else { Reply.found("deleted {rows(count)}") }
    }
    :delete_row(named) => {
      position = engine.find(named) else return no_such_row()
      engine.remove(position, 1)
      Reply.found("deleted {rows(1)}")
    }
    :remove(start, count) => {
      // A span that runs past the end is refused, since whoever asked has the positions wrong.
      if start + count > engine.row_count() { return past_the_end(engine.row_count()) }
      engine.remove(start, count)
      Reply.found("removed {rows(count)}")
    }
    :move(named, new_key) => {
      move = engine.move(named, new_key) else return no_such_row()
      Reply.found("moved from position {move.from} to position {move.to}")
    }
    :find(named) => {
      position = engine.find(named) else return no_such_row()
      row_reply(position, named)
    }
    :at(position) => {
      row = engine.row_at(position) else return past_the_end(engine.row_count())
      row_reply(position, row)
    }
    :rank(key) => rank_reply(engine.rank(key))
  }
}

pub fn Reply.found(words: Str) -> Reply { Reply { line: concat([words, "\n"]), is_found: true } }

fn Reply.not_found(words: Str) -> Reply { Reply { line: concat([words, "\n"]), is_found: false } }

pub fn row_reply(position: Size, row: Row) -> Reply {
  var line = List<u8>()
  row_text.write_row(position, row.key, row.value, edit line)
  Reply { line, is_found: true }
}

fn no_such_row() -> Reply { Reply.not_found("no such row") }

pub fn past_the_end(row_count: Size) -> Reply {
  Reply.not_found("past the end: the store has {rows(row_count)}")
}

pub fn rank_reply(rank: Rank) -> Reply {
  if rank.is_found { return Reply.found("rank {rank.position}") }
  Reply.not_found("no such key: it would have rank {rank.position}")
}

pub fn rows(count: Int) -> Text { count.with_noun("row", "rows") }
