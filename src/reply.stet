// The words in which commands and steps answer.
import ./lookup { Rank }
import ./page { Row }
import ./row_text

// Each line of `text` ends with a line feed.
pub data Reply { text: List<u8>, is_found: Bool }

pub fn Reply.found(words: Str) -> Reply { Reply { text: concat([words, "\n"]), is_found: true } }

pub fn Reply.not_found(words: Str) -> Reply {
  Reply { text: concat([words, "\n"]), is_found: false }
}

pub fn row_reply(position: Size, row: Row) -> Reply {
  var text = List<u8>()
  row_text.write_row(position, row.key, row.value, edit text)
  Reply { text, is_found: true }
}

pub fn no_such_row() -> Reply { Reply.not_found("no such row") }

pub fn past_the_end(row_count: Size) -> Reply {
  Reply.not_found("past the end: the store has {rows(row_count)}")
}

pub fn rank_reply(found: Rank) -> Reply {
  if found.is_found { return Reply.found("rank {found.position}") }
  Reply.not_found("no such key: it would have rank {found.position}")
}

pub fn rows(count: Int) -> Text { count.with_noun("row", "rows") }
