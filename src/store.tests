import random
import system { FakeDisk }
import ./audit { Report }
import ./helpers { forge, merge_of, row_of, test_folder }
import ./snapshot
import ./store_folder

with Fs, Disk, FileInfo, FileControl = FakeDisk.new()

// The smallest pages take rows of up to 32 bytes, so a few hundred rows make a deep tree.
fn new_store() -> Store {
  create("store", 256)
  open(test_folder(), :writing)
}

fn check(path: Path) -> Report {
  var saved = snapshot.open(store_folder.open(path))
  saved.check()
}

// Commits, and audits what was saved.
fn reopened(take engine: Store) -> Store {
  row_count = engine.row_count()
  expect engine.commit().delayed_by is none
  expect check("store").rows == row_count
  open(test_folder(), :writing)
}

// Many keys are equal, and their lengths vary widely. The value tells rows apart.
fn random_row(edit rng: random.Rng, serial: Int) -> Row {
  key = List.filled(rng.choice([0, 1, 2, 13, 26, 27]) else 0, u8('a' + rng.below(8)))
  Row { key, value: concat(["{serial}"]) }
}

// The plain version of a store: a list in which each new row goes after all that aren't greater.
type Model { rows: List<Row> = [], arrivals: Int = 0 }

fn Model.insert(edit self, row: Row) -> Int {
  position = @rows.count(other => other.key <= row.key)
  @rows.insert(position, row)
  @arrivals += 1
  position
}

fn insert_in_both(edit engine: Store, edit model: Model, edit rng: random.Rng, count: Int) {
  for _ in 0..count {
    row = random_row(edit rng, model.arrivals)
    expect engine.insert(row) == model.insert(row)
  }
}

// Commits, and then merges in rows as a large load does. They may all be bunched at one key.
fn merge_in_both(take engine: Store, edit model: Model, edit rng: random.Rng, count: Int) -> Store {
  bunch = if rng.below(3) == 0 { some(random_row(edit rng, 0).key) } else { none }
  var runs = List<List<Row>>()
  for _ in 0..count {
    var row = random_row(edit rng, model.arrivals)
    if bunch is some(key) { row.key = key }
    _ = model.insert(row)
    runs.push([row])
  }

  expect reopened(engine).merge(merge_of(runs), count).delayed_by is none
  expect check("store").rows == model.rows.size
  open(test_folder(), :writing)
}

fn Model.rank(self, key: [u8]) -> Rank {
  position = @rows.count(row => row.key[..] < key)
  Rank { position, is_found: @rows.any(row => row.key == key) }
}

// A row that's usually there. If not, it may have one row's key and another's value.
fn Model.some_row(self, edit rng: random.Rng) -> Row {
  if rng.below(4) > 0 and rng.choice(@rows) is some(row) { return row }
  random_row(edit rng, rng.below(@arrivals + 1))
}

// Asks one question of each kind.
fn ask_both(edit engine: Store, model: Model, edit rng: random.Rng) {
  start = rng.below(model.rows.size + 1)
  limit = rng.below(60)
  key = random_row(edit rng, 0).key
  expect engine.row_at(start) == model.rows.get(start)
  expect engine.rows_from(start, limit) == model.rows[start..].first_items(limit)
  expect engine.rank(key) == model.rank(key)
  expect engine.end_of(key) == model.rows.count(row => row.key <= key)

  row = model.some_row(edit rng)
  expect engine.find(row) == model.rows.find(row)
}

fn expect_same_rows(edit engine: Store, model: Model) {
  expect engine.row_count() == model.rows.size
  expect engine.rows_from(0, model.rows.size) == model.rows
  for position in 0..=model.rows.size { expect engine.row_at(position) == model.rows.get(position) }
}

fn remove_in_both(edit engine: Store, edit model: Model, start: Size, count: Size) {
  engine.remove(start, count)
  model.rows.remove_range(start, start + count)
}

fn Model.move(edit self, named: Row, new_key: [u8]) -> Move? {
  from = try @rows.find(named)
  if new_key == named.key { return Move { from, to: from } }

  _ = @rows.remove(from)
  Move { from, to: @insert(Row { key: new_key, value: named.value }) }
}

// Removes all but a few rows at each end, which leaves a thin path down each side of the tree.
fn hollow_out_both(edit engine: Store, edit model: Model, edit rng: random.Rng) {
  start = min(rng.below(4), model.rows.size)
  end = max(model.rows.size - rng.below(4), start)
  remove_in_both(edit engine, edit model, start, end - start)
}

type Action =
  | insert_one
  | insert_many(u8)
  | merge_few
  | merge_many(u8)
  | remove_few
  | remove_span
  | hollow_out
  | delete
  | move_many(u8)
  | commit

type Actions = List<Action> where it.size <= 16

test "a store agrees with a plain list" (actions: Actions, seed: u16) {
  var engine = new_store(), model = Model {}, rng = random.new(seed)
  for action in actions {
    match action {
      :insert_one => insert_in_both(edit engine, edit model, edit rng, 1)
      :insert_many(count) => insert_in_both(edit engine, edit model, edit rng, count)
      :merge_few => engine = merge_in_both(engine, edit model, edit rng, 1 + rng.below(4))
      :merge_many(count) => engine = merge_in_both(engine, edit model, edit rng, count)
      :remove_few | :remove_span => {
        start = rng.below(model.rows.size + 1)
        count = rng.below(model.rows.size - start + 1)
        remove_in_both(
          edit engine,
          edit model,
          start,
          if action is :remove_few { count % 4 } else { count },
        )
      }
      :hollow_out => hollow_out_both(edit engine, edit model, edit rng)
      :delete => {
        key = random_row(edit rng, 0).key
        expect engine.delete(key) == model.rows.count(row => row.key == key)
        model.rows.retain(row => row.key != key)
      }
      :move_many(count) => for _ in 0..count {
        named = model.some_row(edit rng)
        new_key = random_row(edit rng, 0).key
        expect engine.move(named, new_key) == model.move(named, new_key)
      }
      :commit => engine = reopened(engine)
    }

    ask_both(edit engine, model, edit rng)
  }

  expect_same_rows(edit engine, model)
  engine = reopened(engine)
  expect_same_rows(edit engine, model)
}

test "the store stays sound through a long run of commits" (seed: u16) {
  var engine = new_store(), model = Model {}, rng = random.new(seed)
  for _ in 0..60 {
    insert_in_both(edit engine, edit model, edit rng, rng.choice([1, 1, 5, 120]) else 0)
    engine = reopened(engine)
    start = rng.below(model.rows.size)
    remove_in_both(edit engine, edit model, start, rng.below((model.rows.size - start) / 3 + 1))
    engine = reopened(engine)
    ask_both(edit engine, model, edit rng)
  }

  expect_same_rows(edit engine, model)
}

test "the store stays sound through a long run of merges" (seed: u16) {
  var engine = new_store(), model = Model {}, rng = random.new(seed)
  for _ in 0..30 {
    engine = merge_in_both(engine, edit model, edit rng, rng.choice([1, 2, 5, 30, 200]) else 0)
    start = rng.below(model.rows.size)
    remove_in_both(edit engine, edit model, start, rng.below((model.rows.size - start) / 4 + 1))
    ask_both(edit engine, model, edit rng)
  }

  expect_same_rows(edit engine, model)
}

test "a merge of a few rows reads only the pages near them" {
  var (engine, model) = deep_store(2000)
  levels = engine.levels()
  row = Row { key: model.rows[each(0, 1000, 1999)].key, value: "new".bytes }
  expect engine.merge(merge_of([[row]]), 1).pages_read <= 2 * levels
}

test "a row is found by reading one page at each level" {
  (engine, model) = deep_store(400)
  _ = take engine

  for position, row in model.rows {
    var reader = open(test_folder(), :reading)
    expect reader.row_at(position) == row and reader.pages_read() == reader.levels()
    expect reader.rank(row.key) == model.rank(row.key)
    expect reader.pages_read() == 2 * reader.levels() - 1  // The root is only read once.
  }
}

test "equal keys keep their order of arrival across many pages and commits" {
  var engine = new_store()
  for arrival in 0..300 {
    expect engine.insert(Row { key: ['k'], value: concat(["{999 - arrival}"]) }) == arrival
    if arrival % 40 == 0 { engine = reopened(engine) }
  }

  for position in 0..300 {
    expect engine.row_at(position)?.value == "{999 - position}".bytes
  }
}

test "a key and a value name the first row that has both, among ties that fill many pages" {
  var engine = new_store()
  for key in ["j", "k", "k\u{0}"] {
    for arrival in 0..300 { _ = engine.insert(row_of(key, "{arrival % 200}")) }
  }

  if each(false, true) { engine = reopened(engine) }
  for value in 0..200 { expect engine.find(row_of("k", "{value}")) == 300 + value }
  for value in ["", "200", "01"] { expect engine.find(row_of("k", value)) is none }
  for key in ["", "jj", "l"] { expect engine.find(row_of(key, "0")) is none }
}

// Every search counts as long. Each row is expected once, so its copies soon outnumber the room for
// them, and some rows aren't expected at all.
test "searches that share their work agree with a plain list, whatever changes between them" (
  seed: u16,
) {
  var engine = new_store(), model = Model {}, rng = random.new(seed)
  values = rng.choice([2, 6, 60]) else 0
  for _ in 0..rng.below(300) {
    row = tied_row(edit rng, values)
    expect engine.insert(row) == model.insert(row)
  }

  engine = reopened(engine)
  engine.sightings = Sightings.new(List.filled_by(2 * values, _ => tied_row(edit rng, values)), 0)
  for _ in 0..200 {
    row = tied_row(edit rng, values)
    match rng.below(40) {
      0 => {
        expect engine.delete(row.key) == model.rows.count(other => other.key == row.key)
        model.rows.retain(other => other.key != row.key)
      }
      1..=6 => {
        start = rng.below(model.rows.size + 1)
        count = min(rng.choice([0, 1, 1, 2, 30]) else 0, model.rows.size - start)
        remove_in_both(edit engine, edit model, start, count)
      }
      7..=18 => expect engine.insert(row) == model.insert(row)
      19..=30 => {
        new_key = tied_row(edit rng, values).key
        expect engine.move(row, new_key) == model.move(row, new_key)
      }
      else => expect engine.find(row) == model.rows.find(row)
    }
  }

  expect_same_rows(edit engine, model)
}

fn tied_row(edit rng: random.Rng, values: Int) -> Row {
  row_of(rng.choice(["j", "k", "k", "k", "l"]) else "", "{rng.below(values)}")
}

test "a search reads the pages of its key's rows, and at most one leaf more" {
  var (engine, model) = deep_store(2000)
  for key in Set.of(model.rows.map(row => row.key) + [['a', 'b'], ['z']]) {
    before = engine.pages_read()
    expect engine.find(Row { key, value: ['?'] }) is none
    searched = engine.pages_read()

    _ = engine.rows_from(model.rank(key).position, model.rows.count(row => row.key == key) + 1)
    expect searched - before <= engine.pages_read() - searched
  }
}

test "a row that's too large is refused, and the store can still be used" {
  var engine = new_store()
  expect engine.insert(Row { key: List.filled(32, u8(1)), value: ['v'] }) fails RowTooLarge {
    size: 33,
    limit: 32,
  }

  expect engine.insert(Row { key: List.filled(32, u8(1)), value: [] }) == 0
  expect reopened(engine).row_count() == 1
}

test "changes that aren't committed are dropped" {
  var engine = new_store()
  _ = engine.insert(Row { key: ['k'], value: [] })
  _ = take engine
  expect open(test_folder(), :reading).row_count() == 0
}

// A committed store, of at least four levels.
fn deep_store(row_count: Int) -> (Store, Model) {
  var engine = new_store(), model = Model {}, rng = random.new(1)
  insert_in_both(edit engine, edit model, edit rng, row_count)
  expect engine.levels() >= 4
  (reopened(engine), model)
}

test "removing a long span reads only the pages at its ends, and their neighbors" {
  var (engine, model) = deep_store(2000)
  levels = engine.levels()
  remove_in_both(edit engine, edit model, each(0, 1, 200), each(1, 1000, 1799))
  expect engine.pages_read() <= 4 * levels
  engine = reopened(engine)
  expect_same_rows(edit engine, model)
}

test "a tree that's emptied a row at a time shrinks to one leaf" {
  var (engine, model) = deep_store(400)
  share = each(0, 50, 100)  // From the front, the middle or the back
  while not model.rows.is_empty() {
    remove_in_both(edit engine, edit model, (model.rows.size - 1) * share / 100, 1)
    engine = reopened(engine)
    if model.rows.size % 50 == 0 { expect_same_rows(edit engine, model) }
  }

  expect engine.levels() == 1
}

test "deleting a key leaves the keys that begin with it" {
  var engine = new_store()
  for key in ["a", "a\u{0}", "a", "ab", ""] { _ = engine.insert(Row { key: key.bytes, value: [] }) }
  expect engine.delete("a") == 2 and engine.delete("a") == 0
  expect engine.rows_from(0, 9).map(row => row.key.utf8_lossy()) == ["", "a\u{0}", "ab"]
}

test "a branch that shrinks as a short key is added after a long one is refilled" {
  var engine = new_store()
  for number in 0..200 {
    _ = engine.insert(Row { key: [u8(number)], value: List.filled(31, u8(0)) })
  }

  // Each round trims the last branch while a long key pads it, and then adds a short key after
  // that.
  while engine.row_count() > 3 {
    _ = engine.insert(Row { key: List.filled(32, u8(254)), value: [] })
    engine.remove(engine.row_count() - 4, 3)
    _ = engine.insert(Row { key: [255], value: [] })
    engine = reopened(engine)
    engine.remove(engine.row_count() - 2, 2)
  }
}

// Frees every page unread, and then uses them all again.
fn replace_every_row(rows: [Row]) {
  var engine = open(test_folder(), :writing)
  _ = engine.delete(rows[0].key)
  engine.remove(0, engine.row_count())
  for row in rows { _ = engine.insert(row) }
  _ = engine.commit()
}

fn merge_every_row(rows: [Row]) {
  _ = open(test_folder(), :writing).merge(merge_of([copy rows]), rows.size)
}

// Commits nothing until the journal is due, so that the file has every page.
fn apply_journal() {
  while Fs.files.has("store/journal") { _ = open(test_folder(), :writing).commit() }
}

test "a forged page doesn't crash the engine" (seed: u16) {
  var (engine, model) = deep_store(400), rng = random.new(seed)
  engine.remove(100, 50)
  _ = engine.commit()
  apply_journal()
  sound = copy Fs.files["store/pages"]

  for _ in 0..20 {
    Fs.files["store/pages"] = copy sound
    _ = Fs.files.swap_remove("store/journal")
    forge(rng.below(sound.size / 256), rng.below(64), u8(rng.below(256)))
    _ = check("store") catch _ {}
    forged = copy Fs.files["store/pages"]
    replace_every_row(model.rows) catch _ {}

    Fs.files["store/pages"] = forged
    _ = Fs.files.swap_remove("store/journal")
    merge_every_row(model.rows) catch _ {}
  }
}

test "a merge that isn't committed leaves every page that the store needs" (seed: u16) {
  var engine = new_store(), model = Model {}, rng = random.new(seed)
  for _ in 0..6 {
    engine = merge_in_both(engine, edit model, edit rng, rng.choice([5, 300]) else 0)
    start = rng.below(model.rows.size)
    remove_in_both(edit engine, edit model, start, rng.below(model.rows.size - start + 1))
    _ = engine.commit()
    report = check("store")

    lost = merge_of(List.filled_by(400, serial => [random_row(edit rng, serial)]))
    (pages, root) = pager.open(test_folder(), :writing)
    _ = bulk.merge(pages, root, lost, 400)
    expect check("store") == report
    engine = open(test_folder(), :writing)
    expect engine.rows_from(0, model.rows.size) == model.rows
  }
}

test "a damaged store that passes its check has all its rows, and can still be changed" (
  seed: u16,
) {
  var (engine, model) = deep_store(400), rng = random.new(seed)
  for _ in 0..3 {
    insert_in_both(edit engine, edit model, edit rng, 2)
    engine = reopened(engine)
    start = rng.below(model.rows.size)
    remove_in_both(edit engine, edit model, start, rng.below((model.rows.size - start) / 2 + 1))
    engine = reopened(engine)
  }

  _ = take engine
  sound = copy Fs.files
  for _ in 0..10 {
    Fs.files = copy sound
    name = rng.choice(sound.keys()) else panic("a store has a file")
    at = rng.below(sound[name].size)
    Fs.files[name][at] ^= 1
    _ = check("store") catch _ { continue }

    var reader = open(test_folder(), :reading)
    expect reader.rows_from(0, reader.row_count()) == model.rows
    _ = take reader

    apply_journal()
    replace_every_row(model.rows)
    expect check("store").rows == model.rows.size
  }
}
