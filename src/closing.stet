// Closes a series, without waiting for any writer, even one that's suspended.
//
// A writer makes its copy and then looks for the series' mark. `close` makes the mark and then
// removes the series' copies. So a writer either sees the mark, or has made its link by the time
// that its copy is removed, or can never make it.
import io
import ./copies
import ./drafts { Series }
import ./ledgers
import ./marks { Mark }
import ./numbering { Number }
import ./register

pub type Obstacle = never_used | lost_register

// Returns the series' last number, once nothing can change it.
pub fn close(books: io.Folder, series: Series) -> Number {
  // It only marks a series in which it has found invoices, with none missing, and a register.
  claim before marks.mark_closing(_, marked) {
    marked == series
      and last ledgers.load(_, series) returned checked
      and not checked.entries.is_empty()
      and register.has_series(series: series) returned true
      and after ledgers.load returned _ { io.Folder.sync(path: series) returned _ }
  }

  // Nor does it make any folder that would hide a lost register.
  claim before io.Folder.make_folders(_, _, _, _) {
    register.has_series(series: series) returned true
  }

  // It only syncs and registers invoices that have been found, each under its own number.
  claim before ledgers.Ledger.settle(ledger, _) {
    ledger.series == series and ledgers.were_found(series, ledger.entries)
  }

  // It counts the invoices after it has made the mark and stopped the writers, and not before.
  claim before make_final(_, stopped) {
    stopped == series and marks.mark_closing(series: series) returned _
  }

  claim before marks.mark_closed(_, marked, number) {
    marked == series
      and last make_final returned final
      and final is not :open
      and after make_final returned _ { ledgers.load(series: series) returned _ }
      and last ledgers.load returned counted
      and number == (counted.mark.last() else counted.entries.size)
      and number <= counted.entries.size
  }

  // By then each of them is on the disk, and so is its link in the register.
  claim before marks.mark_closed(_, _, _) {
    last ledgers.load returned counted
      and (every at, entry in counted.entries { ledgers.was_registered(series, at + 1, entry) })
      and (after ledgers.load returned _ { io.Folder.sync(path: series) returned _ })
      and after ledgers.Ledger.settle returned _ { register.sync(series: series) returned _ }
  }

  claim if succeeds { marks.mark_closed(series: series, last: result) returned _ }

  // There's no reopening, so the series is checked before it's marked.
  var ledger = ledgers.load(books, series)
  if ledger.entries.is_empty() { fail Obstacle.never_used }

  // A writer makes this folder before its link, so look only now that an invoice has been seen.
  if not register.has_series(books, series) { fail Obstacle.lost_register }

  // Otherwise a power cut could keep the mark, and take away the series' only invoice.
  books.sync(series)
  marks.mark_closing(books, series)

  // Writers may have added to the series since, and been killed before syncing or registering.
  mark = make_final(books, series)
  if mark is :open { fail Obstacle.lost_register }  // Someone has just removed the mark.
  ledger = ledgers.load(books, series)
  last = ledger.mark.last() else Number.of(ledger.entries.size) else fail Obstacle.never_used

  ledger.settle(books)
  register.sync(books, series)
  marks.mark_closed(books, series, last)
  last
}

// Whether no writer can add to the series any more. Unlike `make_final`, it only reads.
pub fn is_final(books: io.Folder, series: Series, mark: Mark) -> Bool {
  match mark {
    :open => false
    :closing => not copies.has_any_for(books, series)
    :closed(_) => true
  }
}

// Returns the series' mark. Unless that's `open`, it's on the disk, and no writer can add to the
// series any more. Whoever made it may have been killed before seeing to either.
pub fn make_final(books: io.Folder, series: Series) -> Mark {
  claim if succeeds { last marks.read_mark(_, series) returned result }
  claim if succeeds and result is :closing {
    after marks.read_mark returned _ {
      io.Folder.sync(path: "{series}/.closed") returned _
        and io.Folder.sync(path: ".register/{series}") returned _
        and copies.remove_all_for(series: series) returned _
    }
  }

  // It only disturbs writers that would be refused, and none of another series.
  claim before copies.remove_all_for(_, swept) {
    swept == series and last marks.read_mark(_, series) returned :closing
  }

  mark = marks.read_mark(books, series)
  if mark is :closing {
    marks.sync_mark(books, series)
    copies.remove_all_for(books, series)
  }

  mark
}
