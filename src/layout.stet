// How much fits in a page.
import ./page { Page, Row }

pub type PageSize = Int
  where 256 <= it <= 65_536 and it.is_power_of_two(), "has to be a power of two from 256 to 65536"

// This covers a page's frame, its level and number of entries, and the header in page 0. Every page
// leaves room for the header, so that any page can become the root.
const reserved_bytes = 32

pub data Layout { page_size: PageSize }

pub const largest_layout = Layout { page_size: 65_536 }

// The number of bytes that a page has for its entries.
pub fn Layout.capacity(self) -> Int { @page_size - reserved_bytes }

// No entry takes more than this, and every page but the root holds more than this. So such a page
// has at least two entries, and neither half of a page that's split is underfull.
pub fn Layout.quarter(self) -> Int { @capacity() / 4 }

// The limit for a key and its value together. It allows for the key being copied to a branch.
pub fn Layout.max_row_bytes(self) -> Int {
  claim result + 18 <= @quarter()

  @page_size / 4 - 32
}

pub fn Layout.fits(self, row: Row) -> Bool { row.key.size + row.value.size <= @max_row_bytes() }

pub fn Layout.is_overfull(self, page: Page) -> Bool { page.size > @capacity() }

pub fn Layout.is_underfull(self, page: Page) -> Bool { page.size <= @quarter() }

expect Layout { page_size: 4096 }.max_row_bytes() == 992
