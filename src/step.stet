// One thing that's asked of an open store, and the line that answers it.
import ./listing { StoredRows, is_sorted, reads_agree_with }
import ./lookup { Rank }
import ./outcome
import ./page { Row }
import ./store { Store }

pub type Step = insert(Row) | delete_key(key: List<u8>) | remove(start: Size, count: Size)

// `line` ends with its line feed.
pub data Reply { line: List<u8>, is_found: Bool }

// Any change is left for the caller to commit.
pub fn Step.run(self, edit engine: Store) -> Reply {
  claim every disk: StoredRows {
    was = (old engine).rows(disk)
    if succeeds and reads_agree_with(disk) and (self is :remove(_, _) or is_sorted(was)) {
      engine.rows(disk) == outcome.rows_after(self, was)
        and result.is_found == outcome.is_found(self, was)
        and result.line == outcome.line(self, was)
    }
  }

  match self {
    :insert(row) => Reply.found("inserted at position {engine.insert(row)}")
    :delete_key(key) => {
      count = engine.delete(key)
      if count == 0 { Reply.not_found("no such key") } else { Reply.found("deleted {rows(count)}") }
    }
    :remove(start, count) => {
      // A span that runs past the end is refused, since whoever asked has the positions wrong.
      if start + count > engine.row_count() { return past_the_end(engine.row_count()) }
      engine.remove(start, count)
      Reply.found("removed {rows(count)}")
    }
  }
}

pub fn Reply.found(words: Str) -> Reply { Reply { line: concat([words, "\n"]), is_found: true } }

fn Reply.not_found(words: Str) -> Reply { Reply { line: concat([words, "\n"]), is_found: false } }

pub fn past_the_end(row_count: Size) -> Reply {
  Reply.not_found("past the end: the store has {rows(row_count)}")
}

pub fn rank_reply(rank: Rank) -> Reply {
  if rank.is_found { return Reply.found("rank {rank.position}") }
  Reply.not_found("no such key: it would have rank {rank.position}")
}

pub fn rows(count: Int) -> Text { count.with_noun("row", "rows") }
