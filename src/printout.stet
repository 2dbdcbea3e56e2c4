// The text of a listing. It's gathered whole up to a limit, and after that is printed in pieces.
import ./page { Row }
import ./page_view { PageView }
import ./row_text { RowPrinter, lines_of }

const max_gathered_bytes = 1 << 18
const piece_bytes = 1 << 16

// `rows` are the `count` that it has taken, from position `start` on.
pub type Printout {
  printer: RowPrinter,
  pub readonly is_printing: Bool = false,
  pub readonly text: List<u8> = [],
  pub readonly count: Size = 0,
  pub readonly start: Size,
  pub readonly rows: ProofOnly<List<Row>> = proof_only([]),
  pub readonly printed: ProofOnly<List<u8>> = proof_only([]),
}
  // What has been printed and what's waiting have one line for each row, with its position.
  claim @printed + @text == lines_of(@start, @rows)
  claim @count == @rows.size and @printer.next.number == @start + @count
  claim @is_printing or @printed.is_empty()

pub fn Printout.new(start: Size) -> Printout { Printout { printer: RowPrinter.new(start), start } }

// It then takes no more rows until `begin_printing`.
pub fn Printout.is_full(self) -> Bool { not @is_printing and @text.size >= max_gathered_bytes }

pub fn Printout.begin_printing(edit self) { @is_printing = true }

pub fn Printout.into_text(take self) -> List<u8> { take @text }

// It has taken all of these rows since it `was`, or else as many as it had room for.
pub spec fn Printout.has_taken(self, was: Printout, offered: [Row]) -> Bool {
  taken = @count - was.count
  0 <= taken <= offered.size
    and @rows == was.rows + offered[..taken]
    and (taken == offered.size or @is_full())
    and (not was.is_full() or (taken == 0 and @is_full()))
}

// Offers it a leaf's rows from index `first` up to `end`.
pub fn Printout.add<E>(edit self, leaf: PageView, first: Size, end: Size, print: fn([u8]) fails E) {
  proved require leaf.is_shown() and leaf.level == 0 and first <= end <= leaf.entry_count

  claim if succeeds {
    @has_taken(old self, leaf.entries[first..end].map(page.row_of))
  }

  claim @start == old @start and @is_printing == old @is_printing

  // `printed` gains just what's passed to `print`.
  claim pass_on.calls.size <= 1
  claim if succeeds {
    (pass_on never called and @printed == old @printed)
      or any pass_on(piece, _) returned _ { @printed == old @printed + piece }
  }

  if @is_full() { return }

  if @is_printing and @text.size >= piece_bytes {
    pass_on(@text, print)
    @printed = proof_only(@printed + @text)
    @text.clear()
  }

  spec added = leaf.entries[first..end].map(page.row_of)
  proof row_text.lines_of_join(@start, @rows, added)
  @printer.print(leaf, first, end, edit @text)
  @count += end - first
  @rows = proof_only(@rows + added)
}

// A claim can name this, but not a closure.
fn pass_on<E>(piece: [u8], print: fn([u8]) fails E) { print(piece) }
