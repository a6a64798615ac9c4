// Reads every invoice, and reports what has been done to the folder by hand. It changes nothing,
// and may run beside writers.
import io
import time { Date }
import ./chains { Document }
import ./closing
import ./documents
import ./drafts { Draft, Order, Series }
import ./holdings { Holdings }
import ./invoices
import ./marks
import ./numbering { Entry, Number }
import ./register { Record }

pub type Audit {
  lines: List<Text> = [],
  pub readonly problems: Int = 0,
  first_invoices: Map<Order, Text> = Map(),  // the path at which each order was first seen
  corrections: List<Document> = [],          // the credit notes and replacements that were seen
}

data Gap { first: Int, last: Int }

pub fn audit(books: io.Folder) -> Audit {
  claim never uses files except [files.read]

  // It only finds no problems if each listed series has no hole, and has every invoice that's in
  // its register, unaltered. Both claims say `any` and not `last`, since `check_corrections` lists
  // the series again, and may see one that a writer has begun since.
  claim if succeeds and result.problems == 0 {
    any register.list_series(_) returned all_series {
      every series in all_series { was_whole(series) }
    }
  }

  // Each that has invoices has a register too, or nothing could show that its latest was removed.
  claim if succeeds and result.problems == 0 {
    any register.list_series(_) returned all_series {
      every series in all_series { was_empty_or_had_register(series) }
    }
  }

  var findings = Audit {}
  all_series = register.list_series(books)
  for done, series in all_series {
    invariant findings.problems >= 0
    invariant findings.problems > 0 or every earlier in all_series[..done] {
      was_whole(earlier) and was_empty_or_had_register(earlier)
    }

    findings.check_series(books, series)
  }

  findings.check_corrections(books)
  findings
}

pub fn Audit.report(self) -> Text {
  verdict = if @problems == 0 { "no problems" } else { @problems.with_noun("problem", "problems") }
  (@lines + [verdict]).join("\n") + "\n"
}

fn Audit.add_problem(edit self, take line: Text) {
  @lines.push(line)
  @problems += 1
}

fn Audit.check_series(edit self, books: io.Folder, series: Series) {
  claim @problems >= old @problems
  claim if succeeds and @problems == old @problems { was_whole(series) }
  claim if succeeds and @problems == old @problems { was_empty_or_had_register(series) }

  // Unlike in `read_folder`, the mark comes first, so that the listings of a series that's called
  // closed have all that it will ever have.
  mark = marks.read_mark(books, series)
  is_closed = closing.is_final(books, series, mark)
  records = register.list(books, series)
  held = Holdings(series, records, invoices.list(books, series), mark)
  highest = Number.of(held.highest()) else return @mention_if_link(books, series)

  // A closed series may have files past its last number.
  state = if is_closed { "closed, and " } else { "" }
  @lines.push("{series}: {state}the last number is {mark.last() else highest}")

  // A writer makes this folder before its link, so look only now that an invoice has been seen.
  if not register.has_series(books, series) { @add_problem("{series} has lost its register") }

  numbers = list_up_to(books, held, highest)
  @check_gaps(held, numbers)
  @collect_registered_corrections(held)
  @check_files(books, held, numbers)

  // With no new problem there was no gap, so every number was read, and every record checked.
  prove @problems > old @problems or not mark.ends_before(highest)
  prove @problems > old @problems or every number in 1..=highest { numbers.has(number) }
  prove @problems > old @problems or every number in numbers { was_read(series, number) }
  prove @problems > old @problems or were_read(series, highest)
  prove @problems > old @problems or every record in held.records { was_intact(series, record) }
}

// It may be an innocent shortcut, so it doesn't count as a problem.
fn Audit.mention_if_link(edit self, books: io.Folder, series: Series) {
  if books.stat(series)?.kind is some(:link) {
    @lines.push("{series} is a symbolic link, so any invoices behind it weren't checked")
  }
}

// Returns `highest` and each number before it that has a record or a file, in order. A listing can
// miss what's issued while it's made, but this second one has all up to the highest in the first.
fn list_up_to(books: io.Folder, held: Holdings, highest: Number) -> List<Number> {
  claim if succeeds {
    result.has(highest) and every record in held.records { result.has(record.number) }
  }

  files = invoices.list(books, held.series).filter(number => number <= highest)
  Set.of(held.records.map(record => record.number) + files + [highest]).keys().sorted()
}

fn Audit.check_gaps(edit self, held: Holdings, numbers: [Number]) {
  claim @problems >= old @problems
  claim @problems > old @problems or every last in numbers {
    held.mark.ends_before(last) or every number in 1..=last { numbers.has(number) }
  }

  // Nothing is missing between a closed series' last number and a file past it.
  issued = numbers.filter(number => not held.mark.ends_before(number))
  for gap in gaps(issued) { @add_problem(describe_gap(held.series, gap)) }
}

// These count even if their files have been removed or altered.
fn Audit.collect_registered_corrections(edit self, held: Holdings) {
  for Record { number, entry } in held.records {
    if entry.tie is not none {
      @corrections.push(Document { series: held.series, number, entry, trace: :registered })
    }
  }
}

fn Audit.check_files(edit self, books: io.Folder, held: Holdings, numbers: [Number]) {
  claim @problems >= old @problems
  claim @problems > old @problems or every number in numbers { was_sound(held, number) }

  var previous_date: Date? = none
  for number in numbers {
    invariant @problems >= old @problems

    if held.is_stray(number) {
      @add_problem(invoices.describe_stray(held.series, number))
      continue
    }

    invoice = @read_or_report(books, held, number) else continue
    path = invoices.path(held.series, number)

    // An earlier build has registered it, so it's checked as an invoice too.
    if held.mark.ends_before(number) { @add_problem(invoices.describe_stray(held.series, number)) }
    if previous_date is some(date) and invoice.date < date {
      @add_problem("{path} is dated {invoice.date}, after an invoice of {date}")
    }

    previous_date = invoice.date

    // The register knows best whether it's a correction, since an old invoice may read as one.
    match held.entry(number) {
      some(entry) if entry.tie is not none => {}
      none if invoice.kind is :correction(_) => @collect_unregistered_correction(number, invoice)
      else => @check_order_is_new(invoice.order, path)
    }
  }
}

// Returns the invoice if it's as it was issued, and otherwise adds a problem.
fn Audit.read_or_report(edit self, books: io.Folder, held: Holdings, number: Number) -> Draft? {
  claim if result is none {
    @problems > old @problems
  } else {
    @problems == old @problems and was_read_intact(held, number)
  }

  match documents.inspect(books, held.series, number, held.trace(number), held.entry(number)) {
    :intact(invoice) => invoice
    :faulty(problem) => {
      @add_problem(problem)
      for record in held.records_of(number) {
        @lines.push("  {describe_spare(books, held.series, record)}")
      }

      none
    }
  }
}

fn Audit.collect_unregistered_correction(edit self, number: Number, correction: Draft) {
  entry = Entry.of(correction)
  @corrections.push(Document { series: correction.series, number, entry, trace: :unregistered })
}

fn Audit.check_order_is_new(edit self, order: Order, path: Text) {
  first = copy @first_invoices.get_or_insert(order, path)
  if first != path { @add_problem("{path} repeats order {order} of {first}") }
}

fn Audit.check_corrections(edit self, books: io.Folder) {
  claim @problems >= old @problems

  if @corrections.is_empty() { return }
  traced = documents.trace_back(books, @corrections)
  reported = Set.of(@lines)
  for file in traced.unreadable {
    if not reported.has(file.message()) { @add_problem(file.message()) }
  }

  // A plain invoice that repeats an order has been reported with its series.
  for step in traced.steps {
    if step.document.entry.tie is not none and step.problem() is some(line) { @add_problem(line) }
  }
}

fn describe_spare(books: io.Folder, series: Series, record: Record) -> Text {
  path = register.path(series, record)
  contents = books.read(path) catch e { return "its copy can't be read: {e}" }
  altered = "it was dated {record.entry.date}, and its copy has been altered"
  spare = drafts.parse(contents) catch _ { return altered }
  if not record.entry.describes(spare) { return altered }
  "order {spare.order} of {spare.date} is kept as {path}"
}

fn describe_gap(series: Series, gap: Gap) -> Text {
  (first, last) = (invoices.path(series, gap.first), invoices.path(series, gap.last))
  which = if first == last { "{first} is" } else { "{first} to {last} are" }
  "{which} missing, with no copy in the register"
}

// Returns the runs of numbers that a rising list skips. They're runs, so that one file with a huge
// number doesn't make a huge report.
fn gaps(known: [Number]) -> List<Gap> {
  claim if result.is_empty() {
    every last in known {
      every number in 1..=last { known.has(number) }
    }
  }

  var found = List<Gap>(), previous = 0
  for number in known {
    if number - previous > 1 { found.push(Gap { first: previous + 1, last: number - 1 }) }
    previous = number
  }

  found
}

// Each invoice in the register was read, and is as it was registered. So was every number up to any
// that the register or the series' folder has.
//
// This is true of a series' first listings, and says `any` since a claim can't name the first. It
// isn't true of the last: `list_up_to` and `check_corrections` list a series again, and may then
// see invoices that writers have issued since, which this audit doesn't check.
spec fn was_whole(series: Series) -> Bool {
  (any register.list(_, listed) returned records {
    listed == series and every record in records {
      was_intact(series, record) and were_read(series, record.number)
    }
  })
    and any invoices.list(_, listed) returned numbers {
      listed == series and every number in numbers { were_read(series, number) }
    }
}

// As above, a series may have begun since its first listing.
spec fn was_empty_or_had_register(series: Series) -> Bool {
  (any invoices.list(_, listed) returned numbers { listed == series and numbers.is_empty() })
    or any io.Folder.stat(_, path) returned some(found) {
      path == ".register/{series}" and found.kind is :folder
    }
}

spec fn was_sound(held: Holdings, number: Int) -> Bool {
  was_read_intact(held, number) and not held.mark.ends_before(number)
}

spec fn was_read_intact(held: Holdings, number: Int) -> Bool {
  was_read(held.series, number)
    and every record in held.records { record.number != number or was_intact(held.series, record) }
}

spec fn was_intact(series: Series, record: Record) -> Bool {
  any invoices.read(_, read_series, number) returned some(invoice) {
    read_series == series and number == record.number and record.entry.describes(invoice)
  }
}

spec fn were_read(series: Series, last: Int) -> Bool {
  every number in 1..=last { was_read(series, number) }
}

spec fn was_read(series: Series, number: Int) -> Bool {
  any invoices.read(_, read_series, read_number) returned some(_) {
    read_series == series and read_number == number
  }
}

test "the gaps hold just the numbers that are absent below the last" (is_present: List<Bool>) {
  var known = List<Number>(), absent = List<Int>(), reported = List<Int>()
  for at, has_number in is_present + [true] {
    if has_number { known.push(at + 1) } else { absent.push(at + 1) }
  }

  for gap in gaps(known) {
    for number in gap.first..=gap.last { reported.push(number) }
  }

  expect reported == absent
}
