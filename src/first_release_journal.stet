// A journal as the first release saved it, with every page that one change writes. One that a crash
// left behind can still be read.
import bytes { Bytes }
import crc
import ./damage { DamagedJournal }
import ./layout { PageSize }
import ./page { PageNumber }

// `old_page_count` is from before the change. The pages that it adds follow those without a gap.
pub data Journal { page_size: PageSize, old_page_count: Size, pages: Map<PageNumber, List<u8>> }

Journal is Bytes { is_saved = true }

fn Journal.new_page_count(self) -> Size {
  @old_page_count + @pages.count((number, _) => number >= @old_page_count)
}

pub fn decode(saved: [u8]) -> Journal {
  end = saved.size - 4
  if end < 0 or saved.le32(end) != crc.crc32c(0, saved[..end]) { fail DamagedJournal {} }

  journal = bytes.try_decode<Journal>(saved[..end]) else fail DamagedJournal {}
  if not journal.is_well_formed() { fail DamagedJournal {} }
  journal
}

fn Journal.is_well_formed(self) -> Bool {
  if @old_page_count > (1 << 55) / @page_size { return false }
  page_count = @new_page_count()
  @pages.all((number, page) => number < page_count and page.size == @page_size)
}
