// Reads every invoice, and reports what has been done to the folder by hand. It changes nothing,
// and may run beside writers.
import io
import time { Date }
import ./chains { Document }
import ./closing
import ./documents
import ./drafts { Draft, Order, Series }
import ./invoices { Damaged, Unreadable }
import ./marks
import ./numbering { Entry, Number }
import ./register { Record }

pub type Audit {
  lines: List<Text> = [],
  pub readonly problems: Int = 0,
  first_invoices: Map<Order, Text> = Map(),  // the path at which each order was first seen
  corrections: List<Document> = [],          // the credit notes and replacements that were seen
}

data Gap { first: Int, last: Int }

pub fn audit(books: io.Folder) -> Audit {
  claim never uses files except [files.read]

  // It only finds no problems if each listed series has no hole, and has every invoice that's in
  // its register, unaltered.
  claim if succeeds and result.problems == 0 {
    any register.list_series(_) returned all_series {
      every series in all_series { was_whole(series) }
    }
  }

  // Each that has invoices has a register too, or nothing could show that its latest was removed.
  claim if succeeds and result.problems == 0 {
    any register.list_series(_) returned all_series {
      every series in all_series { was_empty_or_had_register(series) }
    }
  }

  var findings = Audit {}
  all_series = register.list_series(books)
  for done, series in all_series {
    invariant findings.problems >= 0
    invariant findings.problems > 0 or every earlier in all_series[..done] {
      was_whole(earlier) and was_empty_or_had_register(earlier)
    }

    findings.check_series(books, series)
  }

  findings.check_corrections(books)
  findings
}

pub fn Audit.report(self) -> Text {
  verdict = if @problems == 0 { "no problems" } else { @problems.with_noun("problem", "problems") }
  (@lines + [verdict]).join("\n") + "\n"
}

fn Audit.add_problem(edit self, take line: Text) {
  @lines.push(line)
  @problems += 1
}

fn Audit.check_series(edit self, books: io.Folder, series: Series) {
  claim @problems >= old @problems
  claim if succeeds and @problems == old @problems { was_whole(series) }
  claim if succeeds and @problems == old @problems { was_empty_or_had_register(series) }

  // This comes first, so that the listings of a closed series have all that it will ever have.
  mark = marks.read_mark(books, series)
  is_closed = closing.is_final(books, series, mark)

  var registered = Map<Number, List<Record>>()
  records = register.list(books, series)
  for done, record in records {
    invariant every earlier in records[..done] {
      registered.get(earlier.number) is some(group) and group.has(earlier)
    }

    registered.get_or_insert(record.number, []).push(record)
    if record.entry.tie is not none {
      @corrections.push(Document {
        series,
        number: record.number,
        entry: record.entry,
        trace: :registered,
      })
    }
  }

  var numbers = registered.keys() + invoices.list(books, series)
  if mark is :closed(final) { numbers.push(final) }
  last = numbers.max() else {
    // It may be an innocent shortcut, so it doesn't count as a problem.
    if books.stat(series)?.kind is some(:link) {
      @lines.push("{series} is a symbolic link, so any invoices behind it weren't checked")
    }

    return
  }

  prove every record in records { record.number <= last }
  state = if is_closed { "closed, and " } else { "" }
  @lines.push("{series}: {state}the last number is {mark.last() else last}")

  // A writer makes this folder before its link, so look only now that an invoice has been seen.
  if not register.has_series(books, series) { @add_problem("{series} has lost its register") }

  // A listing can miss what's issued while it's made, but this second one has all up to `last`.
  listed = invoices.list(books, series).filter(number => number <= last)
  known = Set.of(registered.keys() + listed + [last]).keys().sorted()
  expected = known.filter(number => not mark.ends_before(number))
  prove mark.ends_before(last) or expected.has(last)
  for gap in gaps(expected) { @add_problem(describe_gap(series, gap)) }
  prove @problems > old @problems
    or mark.ends_before(last)
    or every number in 1..=last { known.has(number) }

  var previous_date: Date? = none
  spec problems_before = @problems
  for done, number in known {
    invariant @problems >= problems_before
    invariant @problems > problems_before or every earlier in known[..done] {
      was_read(series, earlier)
        and not mark.ends_before(earlier)
        and every record in records { record.number != earlier or was_intact(series, record) }
    }

    if mark.ends_before(number) and not registered.has(number) {
      @add_problem(invoices.describe_stray(series, number))
      continue
    }

    invoice = @read_intact(books, series, number, registered.get(number) else []) else continue
    path = invoices.path(series, number)
    if mark.ends_before(number) { @add_problem(invoices.describe_stray(series, number)) }
    if previous_date is some(date) and invoice.date < date {
      @add_problem("{path} is dated {invoice.date}, after an invoice of {date}")
    }

    previous_date = invoice.date
    if registered.get(number) is some([record]) {
      if record.entry.tie is not none { continue }
    } else if invoice.kind is :correction(_) {
      @corrections.push(Document { series, number, entry: Entry.of(invoice), trace: :unregistered })
      continue
    }

    first = copy @first_invoices.get_or_insert(invoice.order, path)
    if first != path {
      @add_problem("{path} repeats order {invoice.order} of {first}")
    }
  }

  // With no new problem there was no gap, so the loop read every number, and checked every record.
  prove @problems > old @problems or were_read(series, last)
  prove @problems > old @problems or every record in records { known.has(record.number) }
  prove @problems > old @problems or every record in records { was_intact(series, record) }
}

fn Audit.check_corrections(edit self, books: io.Folder) {
  claim @problems >= old @problems

  if @corrections.is_empty() { return }
  traced = documents.trace_back(books, @corrections)
  reported = Set.of(@lines)
  for file in traced.unreadable {
    if not reported.has(file.message()) { @add_problem(file.message()) }
  }

  // A plain invoice that repeats an order has been reported with its series.
  for step in traced.steps {
    if step.document.entry.tie is not none and step.problem() is some(line) { @add_problem(line) }
  }
}

// Returns the invoice if it's as it was issued, and otherwise adds a problem.
fn Audit.read_intact(
  edit self,
  books: io.Folder,
  series: Series,
  number: Number,
  records: [Record],
) -> Draft? {
  claim if result is none {
    @problems > old @problems
  } else {
    @problems == old @problems
      and was_read(series, number)
      and every record in records { record.number != number or was_intact(series, record) }
  }

  {
    if records.size > 1 { fail Damaged { series, number, problem: :reused } }
    invoice = invoices.read(books, series, number)
      else fail Damaged { series, number, problem: :missing }
    if records.any(record => not record.entry.describes(invoice)) {
      fail Damaged { series, number, problem: :altered }
    }

    invoice
  } catch e {
    problem = match e {
      Damaged(damage) => damage.message()
      io.Error(cause) => Unreadable { series, number, cause }.message()
    }

    @add_problem(problem)
    for record in records { @lines.push("  {describe_spare(books, series, record)}") }
    none
  }
}

fn describe_spare(books: io.Folder, series: Series, record: Record) -> Text {
  path = register.path(series, record)
  contents = books.read(path) catch e { return "its copy can't be read: {e}" }
  altered = "it was dated {record.entry.date}, and its copy has been altered"
  spare = drafts.parse(contents) catch _ { return altered }
  if not record.entry.describes(spare) { return altered }
  "order {spare.order} of {spare.date} is kept as {path}"
}

fn describe_gap(series: Series, gap: Gap) -> Text {
  (first, last) = (invoices.path(series, gap.first), invoices.path(series, gap.last))
  which = if first == last { "{first} is" } else { "{first} to {last} are" }
  "{which} missing, with no copy in the register"
}

// Returns the runs of numbers that a rising list skips. They're runs, so that one stray file with a
// huge number doesn't make a huge report.
fn gaps(known: [Number]) -> List<Gap> {
  claim if result.is_empty() {
    every last in known {
      every number in 1..=last { known.has(number) }
    }
  }

  var found = List<Gap>(), previous = 0
  for number in known {
    if number - previous > 1 { found.push(Gap { first: previous + 1, last: number - 1 }) }
    previous = number
  }

  found
}

// Each invoice in the register was read, and is as it was registered. So was every number up to any
// that the register or the series' folder has.
spec fn was_whole(series: Series) -> Bool {
  (any register.list(_, listed) returned records {
    listed == series and every record in records {
      was_intact(series, record) and were_read(series, record.number)
    }
  })
    and any invoices.list(_, listed) returned numbers {
      listed == series and every number in numbers { were_read(series, number) }
    }
}

spec fn was_empty_or_had_register(series: Series) -> Bool {
  (any invoices.list(_, listed) returned numbers { listed == series and numbers.is_empty() })
    or any io.Folder.stat(_, path) returned some(found) {
      path == ".register/{series}" and found.kind is :folder
    }
}

spec fn was_intact(series: Series, record: Record) -> Bool {
  any invoices.read(_, read_series, number) returned some(invoice) {
    read_series == series and number == record.number and record.entry.describes(invoice)
  }
}

spec fn were_read(series: Series, last: Int) -> Bool {
  every number in 1..=last { was_read(series, number) }
}

spec fn was_read(series: Series, number: Int) -> Bool {
  any invoices.read(_, read_series, read_number) returned some(_) {
    read_series == series and read_number == number
  }
}

test "the gaps hold just the numbers that are absent below the last" (is_present: List<Bool>) {
  var known = List<Number>(), absent = List<Int>(), reported = List<Int>()
  for at, has_number in is_present + [true] {
    if has_number { known.push(at + 1) } else { absent.push(at + 1) }
  }

  for gap in gaps(known) {
    for number in gap.first..=gap.last { reported.push(number) }
  }

  expect reported == absent
}
