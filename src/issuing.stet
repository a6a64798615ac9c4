// Issues a draft. A writer takes no turn and waits for nobody: it tries for the next number, and if
// it loses, it reads what the winner issued and asks the rules again.
import io
import time { Date }
import ./copies { PrivateCopy }
import ./drafts { Draft, Series }
import ./invoices
import ./ledgers { Ledger }
import ./numbering { Entry, Number, Verdict }

pub type Refusal = conflict(series: Series, number: Number) | backdated(latest: Date)

// Returns the draft's number, once its invoice is safely on the disk.
pub fn issue(books: io.Folder, draft: Draft) -> Number {
  entry = Entry.of(draft)
  copies.clear_leftovers(books)
  loop {
    var ledger = ledgers.load(books, draft.series)

    // Asking first means that a retry or a refusal writes no copy, and works on a full disk.
    if numbering.judge(ledger.entries, entry) is :next(_) {
      _ = copies.with_copy(
        books,
        draft,
        private_copy => contend(books, edit ledger, draft, private_copy),
      )
    }

    match numbering.judge(ledger.entries, entry) {
      :repeat(number) => {
        ledger.confirm(books, number, draft)
        return number
      }
      :conflict(number) => fail Refusal.conflict(draft.series, number)
      :backdated(latest) => fail Refusal.backdated(latest)
      :next(_) => {}  // Another writer removed our copy.
    }
  }
}

// Goes on until the ledger has the draft or rules it out, or else until the copy is removed.
fn contend(books: io.Folder, edit ledger: Ledger, draft: Draft, private_copy: PrivateCopy) {
  entry = Entry.of(draft)
  books.make_folders(draft.series)
  while numbering.judge(ledger.entries, entry) is :next(number) {
    // If the invoices before it weren't on the disk, a power cut could leave a hole behind ours.
    ledger.settle(books)
    match private_copy.link(books, invoices.path(draft.series, number)) {
      :linked | :name_taken => ledger.catch_up(books)
      :copy_removed => return
    }
  }
}
