// Closes a series, without waiting for any writer, even one that's suspended.
//
// A writer makes its copy and then looks for the series' mark. `close` makes the mark and then
// removes the series' copies. So a writer either sees the mark, or has made its link by the time
// that its copy is removed, or can never make it.
import io
import ./copies
import ./drafts { Series }
import ./ledgers
import ./numbering { Number }
import ./register { Mark }

pub type Obstacle = never_used | lost_register

// Returns the series' last number, once nothing can change it.
pub fn close(books: io.Folder, series: Series) -> Number {
  // There's no reopening, so the series is checked before it's marked.
  var ledger = ledgers.load(books, series, register.read_mark(books, series))
  if ledger.entries.is_empty() { fail Obstacle.never_used }

  // A writer makes this folder before its link, so look only now that an invoice has been seen.
  if not register.has_series(books, series) { fail Obstacle.lost_register }

  // Otherwise a power cut could keep the mark, and take away the series' only invoice.
  books.sync(series)
  register.mark_closing(books, series)

  // Writers may have added to the series since, and been killed before syncing or registering.
  mark = make_final(books, series)
  ledger = ledgers.load(books, series, mark)
  ledger.settle(books)
  register.sync(books, series)

  last = mark.last() else Number.of(ledger.entries.size) else fail Obstacle.never_used
  register.mark_closed(books, series, last)
  last
}

// Whether no writer can add to the series any more. Unlike `make_final`, it only reads.
pub fn is_final(books: io.Folder, series: Series, mark: Mark) -> Bool {
  match mark {
    :open => false
    :closing => copies.list_for(books, series).is_empty()
    :closed(_) => true
  }
}

// Returns the series' mark. Unless that's `open`, it's on the disk, and no writer can add to the
// series any more. Whoever made it may have been killed before seeing to either.
pub fn make_final(books: io.Folder, series: Series) -> Mark {
  mark = register.read_mark(books, series)
  if mark is :closing {
    register.sync(books, series)
    copies.remove_all_for(books, series)
  }

  mark
}
