// A page of the tree, as it's held in memory. Only this module can change a page or an entry, so
// the claims on those two types hold for the whole program.

pub type PageNumber = Size

pub data Row { key: List<u8>, value: List<u8> }

// What an entry leads to. A child is `loaded` from when it's first changed until the change is
// committed, and has no page number during that time.
pub type Target = value(List<u8>) | stored(PageNumber) | loaded(Page)

// A leaf has an entry for each row, and a branch has one for each child. `count` is the number of
// rows beneath the entry, and `key` is the key of the last of them.
pub type Entry { pub readonly key: List<u8>, pub readonly count: Size, pub readonly target: Target }
  claim @count >= 1
  claim if @target is :value(_) { @count == 1 }
  claim if @target is :loaded(child) { @count == child.count and child.last_key() == @key }

// `level` is 0 in a leaf. `size` is the number of bytes that the entries take on disk.
pub type Page {
  pub readonly level: Size,
  pub readonly entries: List<Entry>,
  pub readonly count: Size,
  pub readonly size: Size,
}
  claim @count == @entries.sum(entry => entry.count)
  claim @size == @entries.sum(entry => entry.size())
  claim every entry in @entries { entry.belongs_at(@level) }

// Where a position is in a page: beneath the entry at `index`, after `offset` of its rows.
pub data Place { index: Size, offset: Size }

pub fn Entry.of_row(take row: Row) -> Entry {
  Row { key, value } = take row
  Entry { key, count: 1, target: :value(value) }
}

pub fn Entry.of_stored(take key: List<u8>, count: Size, number: PageNumber) -> Entry {
  require count >= 1

  Entry { key, count, target: :stored(number) }
}

// These two are `of_row` and `of_stored`, for claims.

pub spec fn row_entry(row: Row) -> Entry {
  Entry { key: row.key, count: 1, target: :value(row.value) }
}

pub spec fn stored_entry(key: [u8], count: Size, number: PageNumber) -> Entry {
  require count >= 1

  Entry { key, count, target: :stored(number) }
}

// The row in a leaf's entry.
pub spec fn row_of(entry: Entry) -> Row {
  Row { key: entry.key, value: if entry.target is :value(value) { value } else { [] } }
}

pub fn Entry.of_child(take child: Page) -> Entry {
  key = copy child.last_key() else panic("an empty page is never a child")
  Entry { key, count: child.count, target: :loaded(child) }
}

pub fn Entry.into_target(take self) -> Target { take @target }

// A row is written with two 16-bit lengths, and a child with one, a count and a page number.
pub fn Entry.size(self) -> Int {
  if @target is :value(value) { 4 + @key.size + value.size } else { 18 + @key.size }
}

pub fn Entry.belongs_at(self, level: Int) -> Bool {
  match @target {
    :value(_) => level == 0
    :stored(_) => level > 0
    :loaded(child) => level == child.level + 1
  }
}

pub fn Page.empty(level: Size) -> Page { Page { level, entries: [], count: 0, size: 0 } }

pub fn Page.into_entries(take self) -> List<Entry> { take @entries }

pub fn Page.last_key(self) -> [u8]? { (try @entries.last()).key }

// Returns the number of rows beneath the entries before `index`.
pub fn Page.count_before(self, index: Size) -> Size {
  require index <= @entries.size

  claim result == @entries[..index].sum(entry => entry.count)

  if @level == 0 { index } else { @entries[..index].sum(entry => entry.count) }
}

// The position after the last row is at the index after the last entry.
pub fn Page.locate(self, position: Size) -> Place {
  require position <= @count

  claim result.index <= @entries.size
  claim @entries[..result.index].sum(entry => entry.count) + result.offset == position
  claim if result.index < @entries.size {
    result.offset < @entries[result.index].count
  } else {
    result.offset == 0
  }

  var offset = position
  for index, entry in @entries {
    if offset < entry.count { return Place { index, offset } }
    offset -= entry.count
  }

  Place { index: @entries.size, offset }
}

pub fn Page.insert(edit self, index: Size, take entry: Entry) {
  require index <= @entries.size, entry.belongs_at(@level)

  @count += entry.count
  @size += entry.size()
  @entries.insert(index, entry)
}

pub fn Page.remove(edit self, index: Size) -> Entry {
  require index < @entries.size

  entry = @entries.remove(index)
  @count -= entry.count
  @size -= entry.size()
  entry
}

// Moves the entries from `index` on to a new page.
pub fn Page.split_off(edit self, index: Size) -> Page {
  require index <= @entries.size

  entries = @entries.split_off(index)
  count = entries.sum(entry => entry.count)
  size = entries.sum(entry => entry.size())
  @count -= count
  @size -= size
  Page { level: @level, entries, count, size }
}

// Moves the entries from `start` up to `end` to a new page.
pub fn Page.remove_range(edit self, start: Size, end: Size) -> Page {
  require start <= end <= @entries.size

  rest = @split_off(end)
  removed = @split_off(start)
  @append(rest)
  removed
}

pub fn Page.append(edit self, take right: Page) {
  require right.level == @level

  @count += right.count
  @size += right.size
  @entries.append(take right.entries)
}

// Returns the first index that has at least half of the page's bytes before it.
pub fn Page.middle(self) -> Size {
  var size = 0
  for index, entry in @entries {
    if 2 * size >= @size { return index }
    size += entry.size()
  }

  @entries.size
}

// Returns how many of the first entries fit in `room` bytes.
pub fn Page.entries_within(self, room: Int) -> Size {
  var size = 0
  for index, entry in @entries {
    size += entry.size()
    if size > room { return index }
  }

  @entries.size
}
