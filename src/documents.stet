// Finds an order's documents, in whichever series they are. It only reads, and may run beside
// writers.
import io
import ./chains { Document, Step, Trace }
import ./drafts { Series }
import ./invoices { Damaged, Unreadable }
import ./marks
import ./numbering { Entry, Fingerprint, Number }
import ./register

// A file that's unreadable and isn't in the register may be any order's.
pub data History { steps: List<Step>, unreadable: List<Unreadable> }

data Search {
  found: List<Document> = [],
  strays: List<Document> = [],
  unreadable: List<Unreadable> = [],
}

// Returns the order as it stood at some moment during the call.
pub fn history(books: io.Folder, order: Fingerprint) -> History {
  claim if succeeds {
    every step in result.steps { step.document.entry.order == order }
  }

  // The strays come last, so that none is taken for the original of a document that was issued.
  Search { found, strays, unreadable } = search(books, Set.of([order]))
  seen = found + strays
  steps = chains.arrange(seen)
  if not unreadable.is_empty() or steps.all(step => step.fault is none) {
    return History { steps, unreadable }
  }

  trace_back(books, seen)
}

// A search goes through one series after another, so beside writers it can see a document and miss
// the one that it follows. But that one was issued first, so any later search finds it.
pub fn trace_back(books: io.Folder, seen: [Document]) -> History {
  claim if succeeds {
    every step in result.steps {
      any document in seen { document.entry.order == step.document.entry.order }
    }
  }

  Search { found, unreadable, .. } =
    search(books, Set.of(seen.map(document => document.entry.order)))
  History { steps: chains.arrange(seen, found), unreadable }
}

fn search(books: io.Folder, orders: Set<Fingerprint>) -> Search {
  claim if succeeds {
    every document in result.found + result.strays { orders.has(document.entry.order) }
  }

  var so_far = Search {}
  for series in register.list_series(books) { so_far.add_series(books, series, orders) }
  so_far
}

fn Search.add_series(edit self, books: io.Folder, series: Series, orders: Set<Fingerprint>) {
  records = register.list(books, series)
  var links = Map<Number, Int>()
  for record in records { links.increment(record.number) }
  for record in records {
    if orders.has(record.entry.order) {
      trace: Trace = if links.get(record.number) == 1 { :registered } else { :reused }
      @found.push(Document { series, number: record.number, entry: record.entry, trace })
    }
  }

  numbers = invoices.list(books, series)
  mark = marks.read_mark(books, series)
  for number in numbers {
    if links.has(number) { continue }
    invoice = invoices.read(books, series, number) catch e {
      if e is io.Error(cause) { @unreadable.push(Unreadable { series, number, cause }) }
      continue
    }

    if invoice is some(found) and orders.has(numbering.fingerprint(found.order)) {
      entry = Entry.of(found)
      if mark.ends_before(number) {
        @strays.push(Document { series, number, entry, trace: :stray })
      } else {
        @found.push(Document { series, number, entry, trace: :unregistered })
      }
    }
  }
}

// Fails with Damaged unless the document's file is there, as it was issued.
pub fn check_intact(books: io.Folder, document: Document) {
  claim if succeeds { was_intact(document) }

  Document { series, number, entry, trace } = document
  if trace is :reused { fail Damaged { series, number, problem: :reused } }
  invoice = invoices.read(books, series, number)
    else fail Damaged { series, number, problem: :missing }
  if not entry.describes(invoice) { fail Damaged { series, number, problem: :altered } }
}

pub spec fn was_intact(document: Document) -> Bool {
  any invoices.read(_, series, number) returned some(file) {
    series == document.series
      and number == document.number
      and numbering.fingerprint(file.contents) == document.entry.contents
  }
}

// Reads each document, and returns a line for each thing that's wrong.
pub fn History.find_problems(self, books: io.Folder) -> List<Text> {
  claim if result.is_empty() {
    every step in @steps {
      was_intact(step.document) and step.document.trace is not :stray
    }
  }

  var problems = @unreadable.map(file => file.message())
  for step in @steps {
    Document { series, number, trace, .. } = step.document
    if trace is :stray {
      problems.push(invoices.describe_stray(series, number))
      continue
    }

    if step.problem() is some(line) { problems.push(line) }
    check_intact(books, step.document) catch e {
      problems.push(match e {
        Damaged(damage) => damage.message()
        io.Error(cause) => Unreadable { series, number, cause }.message()
      })
    }
  }

  problems
}
