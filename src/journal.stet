// A journal has every page that one change writes. It's saved whole before the file of pages is
// touched, and it can be applied any number of times.
import bytes { Bytes }
import crc
import io
import ./layout { PageSize }
import ./page { PageNumber }

// `old_page_count` is from before the change. The pages that it adds follow those without a gap.
pub data Journal { page_size: PageSize, old_page_count: Size, pages: Map<PageNumber, List<u8>> }

Journal is Bytes { is_saved = true }

pub data DamagedJournal {}

pub DamagedJournal is Shown {
  fn text(self) -> LogLine { "the store is damaged: its journal can't be read" }
}

pub fn Journal.new_page_count(self) -> Size {
  @old_page_count + @pages.count((number, _) => number >= @old_page_count)
}

// After a crash the file is either whole or absent, so the checksum only has to notice later decay.
pub fn Journal.save(self, path: Path) {
  var saved = bytes.encode(self)
  saved.put_le32(crc.crc32c(0, saved))
  io.save(path, saved)
}

pub fn load(path: Path) -> Journal? {
  saved = io.read(path) catch io.Error { reason: :missing, .. } { return none }
  end = saved.size - 4
  if end < 0 or saved.le32(end) != crc.crc32c(0, saved[..end]) { fail DamagedJournal {} }

  journal = bytes.try_decode<Journal>(saved[..end]) else fail DamagedJournal {}
  if not journal.is_well_formed() { fail DamagedJournal {} }
  journal
}

fn Journal.is_well_formed(self) -> Bool {
  if @old_page_count > (1 << 55) / @page_size { return false }
  page_count = @new_page_count()
  @pages.all((number, page) => number < page_count and page.size == @page_size)
}

pub fn Journal.apply(self, file: io.File) {
  // A block that an earlier attempt added and failed to sync may never reach the disk, even if it's
  // written again. Cutting the file back gets rid of it.
  old_size = @old_page_count * @page_size
  if file.size() > old_size { file.resize(old_size) }

  for number in @pages.keys().sorted() { file.write_at(number * @page_size, @pages[number]) }
  file.sync()
}
