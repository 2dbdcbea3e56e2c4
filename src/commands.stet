// What each command does. A command unlocks the store before any of its answer is printed, so a
// slow reader of the output holds up nobody else.
import io
import ./bulk
import ./layout { Layout, PageSize }
import ./leaders
import ./outcome
import ./page { Row }
import ./page_file { Committed, Delay }
import ./pager { Pager }
import ./printout { Printout }
import ./reply { Reply, past_the_end, rank_reply, row_reply, rows }
import ./row_text
import ./snapshot { Snapshot }
import ./sorter
import ./sorting
import ./standings
import ./step { Step }
import ./step_text { Mistake, Request }
import ./store { RowTooLarge, Store }
import ./store_folder
import ./tree_rows { StoredRows, is_sorted, reads_agree_with, rows_in, views_agree_with }

// `delayed_by` is why a change that's safe in the journal hasn't reached the pages yet.
// `printed` is what has already gone out ahead of `text`.
pub data Answer {
  text: List<u8>,
  pages_read: Int,
  is_found: Bool = true,
  is_change: Bool = false,
  delayed_by: Delay? = none,
  printed: ProofOnly<List<u8>> = proof_only([]),
}

pub data BadLine { number: Int, row: RowTooLarge }
pub data BadStep { number: Int, mistake: Mistake }

fn answer(take reply: Reply, pages_read: Int) -> Answer {
  Answer { is_found: reply.is_found, text: take reply.text, pages_read }
}

// A change is only answered once it's committed. The commit may read free pages to reuse them, so
// the pages are counted after it.
fn confirm(committed: Committed, take text: List<u8>) -> Answer {
  Answer {
    text,
    pages_read: committed.pages_read,
    is_change: true,
    delayed_by: committed.delayed_by,
  }
}

fn levels(count: Int) -> Text { count.with_noun("level", "levels") }

pub fn create(path: Path, page_size: PageSize) -> Answer {
  store.create(path, page_size)
  Answer { text: concat(["created, with pages of {page_size} bytes\n"]), pages_read: 0 }
}

pub fn run_step(path: Path, step: Step) -> Answer {
  // It commits the store's rows with just this step's change.
  claim before Pager.commit(_, root) {
    any store.open(_, _) returned opened {
      every disk: StoredRows {
        was = opened.rows(disk)
        if reads_agree_with(disk) and outcome.is_defined(step, was) {
          outcome.is_found(step, was)
            and rows_in(root.entries, disk) == outcome.rows_after(step, was)
        }
      }
    }
  }

  // It prints the step's line, and only skips a change's commit if the step finds nothing.
  claim every disk: StoredRows {
    if succeeds and reads_agree_with(disk) {
      any store.open(_, _) returned opened {
        was = opened.rows(disk)
        not outcome.is_defined(step, was)
          or (result.is_found == outcome.is_found(step, was)
            and result.text == outcome.line(step, was))
      }
    }
  }

  claim if succeeds and result.is_found and not step.is_question() { Pager.commit returned _ }

  // Those two suppose sound pages. But a change is committed even if they aren't, so whatever they
  // hold, its answer says what the store did.
  claim if succeeds {
    any store.open(_, _) returned opened { step.is_reported(opened, result.is_found, result.text) }
  }

  // A question runs beside other readers, and commits nothing.
  claim before store.open(_, access) { (access is :reading) == step.is_question() }
  claim if step.is_question() { Pager.commit never called }

  var engine =
    store.open(store_folder.open(path), if step.is_question() { :reading } else { :writing })
  reply = step.run(edit engine)
  if step.is_question() or not reply.is_found { return answer(reply, engine.pages_read()) }
  confirm(engine.commit(), reply.text)
}

// Runs a step for each line, as one change. As for a load, the input is read before the store is
// locked.
pub fn batch(path: Path, take input: io.Reader) -> Answer {
  // It commits the rows that its steps would leave if run singly, and only if none would be
  // refused.
  claim before Pager.commit(_, root) {
    any step_text.read_all(_) returned request {
      any store.open(_, _) returned opened {
        every disk: StoredRows {
          was = opened.rows(disk)
          if reads_agree_with(disk) and is_sorted(was) {
            outcome.all_go_through(request.steps, was)
              and rows_in(root.entries, disk) == outcome.rows_after_all(request.steps, was)
          }
        }
      }
    }
  }

  // It prints what they would print, or else just the answer of the first that's refused.
  claim every disk: StoredRows {
    if succeeds and reads_agree_with(disk) {
      any step_text.read_all(_) returned request {
        any store.open(_, _) returned opened {
          not is_sorted(opened.rows(disk))
            or is_answer_to(request.steps, opened.rows(disk), result.is_found, result.text)
        }
      }
    }
  }

  // It holds the store once throughout, and commits just if it has a change and goes through.
  claim store.open.calls.size <= 1 and Pager.commit.calls.size <= 1
  claim if succeeds {
    any step_text.read_all(_) returned request {
      if result.is_found and has_change(request) {
        Pager.commit returned _
      } else {
        Pager.commit never called
      }
    }
  }

  // It has all its input by then, and only keeps readers out if it may change something.
  claim before store.open(_, access) {
    any step_text.read_all(_) returned request { (access is :writing) == has_change(request) }
  }

  // No step runs if any line is bad, so a bad line outranks a step that finds nothing.
  claim before run_steps(steps, engine) {
    any step_text.read_all(_) returned request {
      steps == request.steps and is_good(request, engine.layout())
    }
  }

  request = step_text.read_all(input)
  is_change = request.mistake is none and request.steps.any(step => not step.is_question())
  var engine = store.open(store_folder.open(path), if is_change { :writing } else { :reading })
  fail_at_first_bad_line(request, engine)

  reply = run_steps(request.steps, edit engine)
  if not (is_change and reply.is_found) { return answer(reply, engine.pages_read()) }
  confirm(engine.commit(), reply.text)
}

spec fn has_change(request: Request) -> Bool {
  request.mistake is none and any step in request.steps { not outcome.is_question(step) }
}

spec fn is_good(request: Request, limits: Layout) -> Bool {
  request.mistake is none and every step in request.steps { outcome.fits(step, limits) }
}

spec fn is_answer_to(steps: [Step], was: [Row], is_found: Bool, text: [u8]) -> Bool {
  if is_found {
    return outcome.all_go_through(steps, was) and text == outcome.lines(steps, was)
  }

  any index in 0..steps.size { outcome.stops_at(index, steps, was, text) }
}

// Replies with every step's line, or else with that of the first change that finds nothing.
fn run_steps(steps: [Step], edit engine: Store) -> Reply {
  claim every disk: StoredRows {
    was = (old engine).rows(disk)
    if succeeds and reads_agree_with(disk) and is_sorted(was) {
      is_answer_to(steps, was, result.is_found, result.text)
        and (not result.is_found or engine.rows(disk) == outcome.rows_after_all(steps, was))
    }
  }

  engine.expect_searches(steps.filter_map(step => step.named_row()))
  var text = List<u8>()
  for index, step in steps {
    invariant every disk: StoredRows {
      was = (old engine).rows(disk)
      if reads_agree_with(disk) and is_sorted(was) {
        engine.is_searchable(disk)
          and engine.rows(disk) == outcome.rows_after_all(steps[..index], was)
          and outcome.all_go_through(steps[..index], was)
          and text == outcome.lines(steps[..index], was)
      }
    }

    prove every disk: StoredRows {
      if is_sorted(engine.rows(disk)) { is_sorted(outcome.rows_after(step, engine.rows(disk))) }
    } by {
      outcome.keeps_order(step, engine.rows(disk))
    }

    reply = step.run(edit engine)
    if not (reply.is_found or step.is_question()) {
      return Reply { text: concat(["line {index + 1}: ", reply.text]), is_found: false }
    }

    text.extend(reply.text)
  }

  Reply { text, is_found: true }
}

// Only the store can say whether a row is too large, and one may come before the mistake.
fn fail_at_first_bad_line(request: Request, engine: Store) {
  claim succeeds == is_good(request, engine.layout())

  for index, step in request.steps {
    new_row = step.new_row() else continue
    engine.fail_if_too_large(new_row) catch row { fail BadLine { number: index + 1, row } }
  }

  if request.mistake is some(mistake) { fail BadStep { number: request.steps.size + 1, mistake } }
}

// Inserts a row for each line, as one change. The input is read before the store is locked, since
// it may come from another command on it.
pub fn load(path: Path, take input: io.Reader) -> Answer {
  // It commits the store's rows and one for each line, sorted. Each key has its old rows and then
  // its new ones, in the order of their lines.
  claim before Pager.commit(_, root) {
    any sorter.read_all(_, _) returned lines {
      any store.open(_, _) returned opened {
        every disk: StoredRows {
          if bulk.agrees_with(disk) and is_sorted(opened.rows(disk)) {
            sorting.is_stable_sort(rows_in(root.entries, disk), opened.rows(disk) + lines.arrived)
          }
        }
      }
    }
  }

  // It says how many rows that was, and only skips the commit if there were none.
  claim if succeeds {
    any sorter.read_all(_, _) returned lines {
      result.text == "inserted {rows(lines.row_count)}\n"
        and lines.row_count == lines.arrived.size
        and (lines.row_count == 0 or Pager.commit returned _)
    }
  }

  // It never waits for its own lock: the store is only opened again once a failure has closed it.
  claim before store.open(_, _) { store.open never returned _ or store.Store.load failed }

  // It settles on a store as late as it can, which is before any rows are put aside in its folder.
  var reader = input
  _ = reader.fill(sorter.chunk_bytes)
  folder = store_folder.open(path)

  lines = sorter.read_all(reader, store_folder.reopen(folder))
  count = lines.row_count
  engine = store.open(folder, :writing)
  if count == 0 {
    return answer(Reply.found("inserted {rows(0)}"), engine.pages_read())
  }

  if lines.first_too_large(engine.layout()) is some(line) {
    row = RowTooLarge { size: line.row_size, limit: engine.layout().max_row_bytes() }
    fail BadLine { number: line.number, row }
  }

  // allow(slow-guard): it runs once for the whole load
  sorted = lines.into_rows()
  committed = engine.load(sorted, count) catch failure {
    store.tidy_up(folder) catch _ {}
    fail failure
  }

  confirm(committed, concat(["inserted {rows(count)}\n"]))
}

pub fn row_at(path: Path, position: Size) -> Answer {
  // It prints the row that has `position` rows before it, and only says otherwise if there's none.
  claim every disk: StoredRows {
    if succeeds and views_agree_with(disk) {
      any snapshot.open(_) returned opened {
        found = opened.rows(disk).get(position)
        result.is_found == (found is not none)
          and (found is not some(row) or result.text == row_text.line_of(position, row))
      }
    }
  }

  claim never uses files except [files.read, store_folder.open, snapshot.open]

  // The answer reports no more pages than the tree has levels.
  claim if succeeds {
    any snapshot.open(_) returned opened { result.pages_read <= opened.levels() }
  }

  var engine = snapshot.open(store_folder.open(path))
  row = engine.row_at(position)
    else return answer(past_the_end(engine.row_count()), engine.pages_read())

  answer(row_reply(position, row), engine.pages_read())
}

// The start of a long listing is passed to `print`, and the answer has the rest. Its pages are read
// twice, since nothing is printed until all of them are known to be sound.
pub fn list<E>(path: Path, start: Size, limit: Size?, print: fn([u8]) fails E) -> Answer {
  // It prints each row from `start` on, once and in order, up to the limit or the last row.
  claim every disk: StoredRows {
    if succeeds and views_agree_with(disk) {
      any snapshot.open(_) returned opened {
        all = opened.rows(disk)
        result.is_found == (start <= all.size)
          and (start > all.size or {
            end = min(start + (limit else all.size), all.size)
            result.printed + result.text == row_text.lines_of(start, all[start..end])
          })
      }
    }
  }

  // Nothing is printed until every page has been read once, and writers have been let in.
  claim before Printout.begin_printing(_) { Snapshot.list returned _ and Snapshot.pin returned _ }
  claim never uses files except [files.read, store_folder.open, snapshot.open, Snapshot.pin]

  var engine = snapshot.open(store_folder.open(path)), out = Printout.new(start)
  if start > engine.row_count() {
    return answer(past_the_end(engine.row_count()), engine.pages_read())
  }

  count = min(limit else engine.row_count(), engine.row_count() - start)
  engine.list(start, count, edit out, print)
  if out.count < count {
    engine.pin()
    out.begin_printing()
    engine.list(start + out.count, count - out.count, edit out, print)
  }

  Answer {
    printed: proof_only(out.printed),
    text: out.into_text(),
    pages_read: engine.pages_read(),
  }
}

// Lists up to `limit` rows from the highest key down, after the first `skip`.
pub fn top(path: Path, limit: Size, skip: Size) -> Answer {
  // It prints the rows in the places from `skip` on, up to the limit or the last place.
  claim every disk: StoredRows {
    if succeeds and reads_agree_with(disk) {
      any store.open(_, _) returned opened {
        all = opened.rows(disk)
        result.is_found == (skip <= all.size)
          and (skip > all.size
            or not is_sorted(all)
            or result.text == standings.lines(skip, min(skip + limit, all.size), all))
      }
    }
  }

  // It opens the store once, as a reader, and after that only reads.
  claim store.open.calls.size <= 1
  claim before store.open(_, access) { access is :reading }
  claim never uses files except [files.read, store_folder.open, store.open]

  var engine = store.open(store_folder.open(path), :reading)
  if skip > engine.row_count() {
    return answer(past_the_end(engine.row_count()), engine.pages_read())
  }

  text = leaders.lines(edit engine, skip, min(limit, engine.row_count() - skip))
  Answer { text, pages_read: engine.pages_read() }
}

spec fn is_rank_of(key: [u8], all: [Row], given: Answer) -> Bool {
  words = if given.is_found { "rank " } else { "no such key: it would have rank " }
  given.is_found == (any row in all { row.key == key })
    and given.text == words + signed_decimal(all.count(row => row.key[..] < key)) + "\n"
}

pub fn rank(path: Path, key: [u8]) -> Answer {
  // It prints the number of rows with smaller keys, and says whether any row has this one.
  claim every disk: StoredRows {
    if succeeds and views_agree_with(disk) {
      any snapshot.open(_) returned opened {
        not is_sorted(opened.rows(disk)) or is_rank_of(key, opened.rows(disk), result)
      }
    }
  }

  claim never uses files except [files.read, store_folder.open, snapshot.open]
  claim if succeeds {
    any snapshot.open(_) returned opened { result.pages_read <= opened.levels() }
  }

  var engine = snapshot.open(store_folder.open(path))
  reply = rank_reply(engine.rank(key))
  answer(reply, engine.pages_read())
}

pub fn count_rows(path: Path) -> Answer {
  claim every disk: StoredRows {
    if succeeds {
      any snapshot.open(_) returned opened {
        result.text == "{rows(opened.rows(disk).size)} in {levels(opened.levels())}\n"
      }
    }
  }

  engine = snapshot.open(store_folder.open(path))
  answer(
    Reply.found("{rows(engine.row_count())} in {levels(engine.levels())}"),
    engine.pages_read(),
  )
}

pub fn check(path: Path) -> Answer {
  var engine = snapshot.open(store_folder.open(path))
  report = engine.check()
  pages =
    "{report.tree_pages.with_noun("page", "pages")} used, {report.free_pages.with_commas()} free"
  answer(
    Reply.found("ok: {rows(report.rows)} in {levels(report.levels)}, {pages}"),
    engine.pages_read(),
  )
}
