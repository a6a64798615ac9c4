// Finds an order's documents, in whichever series they are, and checks that a document is intact.
// It only reads, and may run beside writers.
import io
import ./chains { Document, Step }
import ./drafts { Draft, Series }
import ./holdings { Trace }
import ./invoices { Damaged, Unreadable }
import ./numbering { Entry, Fingerprint, Number }
import ./register { Record }

// A file that's unreadable and isn't in the register may be any order's.
pub data History { steps: List<Step>, unreadable: List<Unreadable> }

pub type Condition = intact(Draft) | faulty(problem: Text)

data Search { found: List<Document> = [], unreadable: List<Unreadable> = [] }

// Returns the order as it stood at some moment during the call.
pub fn history(books: io.Folder, order: Fingerprint) -> History {
  claim if succeeds {
    every step in result.steps { step.document.entry.order == order }
  }

  Search { found, unreadable } = search(books, Set.of([order]))

  // The strays come last, so that none is taken for the original of a document that was issued.
  seen = found.sorted_by(document => document.trace is :stray)
  steps = chains.arrange(seen)
  if not unreadable.is_empty() or steps.all(step => step.fault is none) {
    return History { steps, unreadable }
  }

  trace_back(books, seen)
}

// A search goes through one series after another, so beside writers it can see a document and miss
// the one that it follows. But that one was issued first, so any later search finds it.
pub fn trace_back(books: io.Folder, seen: [Document]) -> History {
  claim if succeeds {
    every step in result.steps {
      any document in seen { document.entry.order == step.document.entry.order }
    }
  }

  var again = search(books, Set.of(seen.map(document => document.entry.order)))
  again.found.retain(document => document.trace is not :stray)
  History { steps: chains.arrange(seen, again.found), unreadable: again.unreadable }
}

fn search(books: io.Folder, orders: Set<Fingerprint>) -> Search {
  claim if succeeds {
    every document in result.found { orders.has(document.entry.order) }
  }

  var so_far = Search {}
  for series in register.list_series(books) { so_far.add_series(books, series, orders) }
  so_far
}

fn Search.add_series(edit self, books: io.Folder, series: Series, orders: Set<Fingerprint>) {
  var held = holdings.read_register(books, series)
  held.read_folder(books)
  for Record { number, entry } in held.records {
    if orders.has(entry.order) {
      @found.push(Document { series, number, entry, trace: held.trace(number) })
    }
  }

  for number in held.files_without_record() {
    invoice = invoices.read(books, series, number) catch e {
      if e is io.Error(cause) { @unreadable.push(Unreadable { series, number, cause }) }
      continue
    }

    if invoice is some(found) and orders.has(numbering.fingerprint(found.order)) {
      @found.push(Document { series, number, entry: Entry.of(found), trace: held.trace(number) })
    }
  }
}

// Fails with Damaged unless the document's file is there, as it was issued.
pub fn check_intact(books: io.Folder, document: Document) {
  claim if succeeds { was_intact(document) }

  _ = read_intact(books, document.series, document.number, document.trace, document.entry)
}

// Makes the same check for a report, which goes on after a failure. With no `entry` to compare the
// file with, any invoice of the series is intact.
pub fn inspect(
  books: io.Folder,
  series: Series,
  number: Number,
  trace: Trace,
  entry: Entry?,
) -> Condition {
  invoice = read_intact(books, series, number, trace, entry) catch e {
    return :faulty(match e {
      Damaged(damage) => damage.message()
      io.Error(cause) => Unreadable { series, number, cause }.message()
    })
  }

  :intact(invoice)
}

fn read_intact(
  books: io.Folder,
  series: Series,
  number: Number,
  trace: Trace,
  entry: Entry?,
) -> Draft {
  if trace is :reused { fail Damaged { series, number, problem: :reused } }
  invoice = invoices.read(books, series, number)
    else fail Damaged { series, number, problem: :missing }
  if entry is some(issued) and not issued.describes(invoice) {
    fail Damaged { series, number, problem: :altered }
  }

  invoice
}

pub spec fn was_intact(document: Document) -> Bool {
  any invoices.read(_, series, number) returned some(file) {
    series == document.series
      and number == document.number
      and numbering.fingerprint(file.contents) == document.entry.contents
  }
}

// Reads each document, and returns a line for each thing that's wrong.
pub fn History.find_problems(self, books: io.Folder) -> List<Text> {
  claim if result.is_empty() {
    every step in @steps {
      was_intact(step.document) and step.document.trace is not :stray
    }
  }

  var problems = @unreadable.map(file => file.message())
  for step in @steps {
    Document { series, number, entry, trace } = step.document
    if trace is :stray {
      problems.push(invoices.describe_stray(series, number))
      continue
    }

    if step.problem() is some(line) { problems.push(line) }
    if inspect(books, series, number, trace, entry) is :faulty(line) { problems.push(line) }
  }

  problems
}
