// What a writer makes sure of before it issues a credit note or a replacement. Documents are only
// ever added, so what it finds here still holds when it makes its link.
import io
import ./chains { Document, Reason }
import ./documents
import ./drafts { Correction, Draft }
import ./holdings
import ./invoices { Damaged }
import ./numbering { Fingerprint, Tie }
import ./register { Record }

pub type Objection =
  | never_issued(path: Text)
  | another_order(path: Text)
  | in_the_way(Reason, Document)

// Returns once the document that the draft follows is known to be intact, on the disk, and
// in the register, unless its series has lost that.
pub fn check(books: io.Folder, draft: Draft, correction: Correction) {
  // The rules are asked about this draft, and see only its own order's documents.
  claim before chains.judge(known, tie, date) {
    tie == Tie.of(correction)
      and date == draft.date
      and every document in known { document.entry.order == numbering.fingerprint(draft.order) }
  }

  claim if succeeds {
    last chains.judge returned :follows(followed)
      and documents.was_intact(followed)
      and after chains.judge returned _ { io.Folder.sync(path: followed.series) returned _ }
  }

  // It's as safe from a removal as a document whose number was printed, if its series has a
  // register.
  claim if succeeds {
    last chains.judge returned :follows(followed)
      and (register.has_series(series: followed.series) returned false or was_guarded(followed))
  }

  // It registers nothing else, and so no stray. Nor does it hide that a register was lost.
  claim before register.add(_, series, records) {
    last chains.judge returned :follows(followed)
      and series == followed.series
      and records == [Record { number: followed.number, entry: followed.entry }]
      and documents.was_intact(followed)
      and io.Folder.sync(path: series) returned _
      and register.has_series(series: series) returned true
  }

  claim if fails Objection.in_the_way(reason, document) {
    last chains.judge returned :refused(reason, document)
      and (document.trace is :registered | :reused
        or io.Folder.sync(path: document.series) returned _)
  }

  claim if fails Objection.never_issued(_) or fails Objection.another_order(_) {
    last chains.judge returned :no_such_invoice
  }

  order = numbering.fingerprint(draft.order)
  history = documents.history(books, order)
  if history.unreadable.first() is some(file) { fail file.cause }

  // The writer of any of these may have been killed before syncing it.
  match chains.judge(history.steps.map(step => step.document), Tie.of(correction), draft.date) {
    :follows(followed) => {
      documents.check_intact(books, followed)
      books.sync(followed.series)
      if register.has_series(books, followed.series) { guard(books, followed) }
    }
    :refused(reason, document) => {
      if document.trace is :unregistered | :stray { books.sync(document.series) }
      fail Objection.in_the_way(reason, document)
    }
    :no_such_invoice => {
      path = invoices.path(correction.series, correction.number)

      // If it's this order's, it has been issued since the search.
      if find_order(books, correction) is some(other) and other != order {
        fail Objection.another_order(path)
      }

      fail Objection.never_issued(path)
    }
  }
}

// Registers just this document, so that damage elsewhere in its series holds up no correction.
fn guard(books: io.Folder, document: Document) {
  Document { series, number, entry, trace } = document
  if trace is not :registered {
    register.add(books, series, [Record { number, entry }])

    // Until now, it could have been removed and its number given to another order.
    documents.check_intact(books, document)
  }

  register.sync(books, series)
}

spec fn was_guarded(document: Document) -> Bool {
  record = Record { number: document.number, entry: document.entry }
  (document.trace is :registered or any register.add(_, series, records) returned _ {
    series == document.series and records.has(record)
  })
    and register.sync(series: document.series) returned _
    and after register.add returned _ { register.sync(series: document.series) returned _ }
}

// Returns the order of the invoice that a correction names, or none if that was never issued.
fn find_order(books: io.Folder, correction: Correction) -> Fingerprint? {
  Correction { series, number, .. } = correction
  var held = holdings.read_register(books, series)
  if held.entry(number) is some(entry) { return entry.order }

  held.read_folder(books)
  is_reached = held.numbers().any(listed => listed >= number and not held.is_stray(listed))
  if held.is_stray(number) or not is_reached { return none }
  invoice = invoices.read(books, series, number)
    else fail Damaged { series, number, problem: :missing }
  books.sync(series)
  numbering.fingerprint(invoice.order)
}

pub fn Objection.message(self, draft: Draft) -> Text {
  match self {
    :never_issued(path) => "{path} was never issued"
    :another_order(path) => "{path} belongs to another order, and not to {draft.order}"
    :in_the_way(reason, document) => explain(reason, document, draft)
  }
}

fn explain(reason: Reason, document: Document, draft: Draft) -> Text {
  (path, date) = (document.path(), document.entry.date)
  match reason {
    :is_stray => invoices.describe_stray(document.series, document.number)
    :is_credit_note => "{path} is a credit note, and not an invoice"
    :not_cancelled => "{path} isn't cancelled, so it can't be replaced"
    :has_replaced_it => "{path} has replaced that invoice, so it already had a credit note"
    :still_stands => "{path} still stands for order {draft.order}"
    :is_dated_later =>
      "{path} is dated {date}, so what follows it can't be dated before, on {draft.date}"
  }
}
