// Questions about the tree. None of these changes it.
import ./page { Page, Row }
import ./pager { Pager }

// Returns the row that has `position` rows before it in this page.
pub fn row_at(parent: Page, position: Size, edit pages: Pager) -> Row {
  require position < parent.count

  place = parent.locate(position)
  entry = parent.entries[place.index]
  match entry.target {
    :value(value) => Row { key: entry.key, value }
    :loaded(child) => row_at(child, place.offset, edit pages)
    :stored(_) => row_at(pages.read_child(entry, parent.level - 1), place.offset, edit pages)
  }
}
