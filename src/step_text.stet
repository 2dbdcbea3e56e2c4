// A batch's input: a step on each line, with a tab before each argument.
import io
import ./page { Row }
import ./step { Step }

const max_steps = 10_000
const max_line_bytes = 65_536

// What makes a line a bad request, whatever the store.
pub table Mistake | message: Literal {
  blank           | "a line can't be blank"
  unknown_step    | "a step has to be insert, delete, remove, move, find, at or rank"
  wrong_arguments | "the step has too few arguments, or too many"
  bad_number      | "a position or a count has to be an integer that's at least 0, and not too large"
  no_line_feed    | "a line has to end with a line feed, so the input may have been cut short"
  too_long        | "a line can have at most 65,536 bytes"
  too_many        | "a batch can have at most 10,000 steps"
}

// If there's a mistake, it's in the line after these steps, and nothing later has been read.
pub data Request { steps: List<Step>, mistake: Mistake? = none }

pub fn read_all(take input: io.Reader) -> Request {
  var reader = input, steps = List<Step>()
  loop {
    step = read_step(edit reader) catch Mistake(mistake) { return Request { steps, mistake } }
    some(next) = step else return Request { steps }
    if steps.size == max_steps { return Request { steps, mistake: :too_many } }
    steps.push(next)
  }
}

// Returns none at the end of the input.
fn read_step(edit reader: io.Reader) -> Step? {
  start = reader.position()

  // The reader's limit includes the line feed.
  found = reader.read_until('\n', max_line_bytes + 1) catch io.Error { reason: :too_large, .. } {
    fail Mistake.too_long
  }

  line = try found
  if reader.position() == start + line.size { fail Mistake.no_line_feed }
  parse(line)
}

fn parse(line: [u8]) -> Step {
  fields = line.split('\t').list()
  match fields {
    [""] => fail Mistake.blank
    ["insert", key, ..] => :insert(row_of(key, fields[2..]))
    ["delete", key] => :delete_key(key)
    ["delete", key, _, ..] => :delete_row(row_of(key, fields[2..]))
    ["remove", start] => :remove(number(start), 1)
    ["remove", start, count] => :remove(number(start), number(count))
    ["move", key, new_key, _, ..] => :move(row_of(key, fields[3..]), new_key)
    ["find", key, _, ..] => :find(row_of(key, fields[2..]))
    ["at", position] => :at(number(position))
    ["rank", key] => :rank(key)
    ["insert" | "delete" | "remove" | "move" | "find" | "at" | "rank", ..] =>
      fail Mistake.wrong_arguments
    else => fail Mistake.unknown_step
  }
}

// The value is the rest of the line, tabs included.
fn row_of(key: [u8], rest: [[u8]]) -> Row { Row { key, value: rest.join("\t") } }

fn number(field: [u8]) -> Size {
  integer = field.to_int() else fail Mistake.bad_number
  Size.of(integer) else fail Mistake.bad_number
}
