// What one writer knows of a series. Other writers may have added to it since, but an invoice never
// changes, so a ledger is always a true beginning of its series.
import io
import ./drafts { Series }
import ./invoices { Damaged }
import ./numbering { Entry }

pub type Ledger { series: Series, pub readonly entries: List<Entry> = [] }

// Fails with Damaged unless the series runs from 1 to its highest number.
pub fn load(books: io.Folder, series: Series) -> Ledger {
  last = invoices.list(books, series).max() else 0
  var ledger = Ledger { series }
  for number in 1..=last {
    if not ledger.read_next(books) { fail Damaged { series, number, problem: :missing } }
  }

  ledger
}

// Reads what has been issued since.
pub fn Ledger.catch_up(edit self, books: io.Folder) {
  while @read_next(books) {}
}

fn Ledger.read_next(edit self, books: io.Folder) -> Bool {
  invoice = invoices.read(books, @series, @entries.size + 1) else return false
  @entries.push(Entry.of(invoice))
  true
}

// Makes sure that a power cut can't take away any invoice in the ledger. Whoever linked one may
// have been killed before its own sync.
pub fn Ledger.settle(self, books: io.Folder) { books.sync(@series) }
