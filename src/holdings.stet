// What a series holds, going by names alone: its register joined to its folder and to its mark.
// Commands differ in what they do about a number, but this is the one place that says what it is.
import io
import ./drafts { Series }
import ./invoices
import ./marks { Mark }
import ./numbering { Entry, Number }
import ./register { Record }

// What the register has under a number.
pub type Trace =
  | registered    // one record
  | reused        // several
  | unregistered  // none, as when a writer is between its two links or was killed there
  | stray         // none, and it's past a closed series' last number, so it was never issued

pub type Holdings {
  pub readonly series: Series,
  pub readonly records: List<Record>,
  pub readonly files: List<Number>,
  pub readonly mark: Mark,
  first_records: Map<Number, Size>,  // a position in `records`
  later_records: Map<Number, List<Record>>,
}
  claim every number, at in @first_records { at < @records.size and @records[at].number == number }
  claim every record in @records { is_indexed(record, @records, @first_records, @later_records) }

// The register may already have the caller's answer, so the rest is left to `read_folder`.
pub fn read_register(books: io.Folder, series: Series) -> Holdings {
  Holdings(series, register.list(books, series), [], :open)
}

// The mark is read last, so that it rules out any listed file that came once the series was closed.
pub fn Holdings.read_folder(edit self, books: io.Folder) {
  @files = invoices.list(books, @series)
  @mark = marks.read_mark(books, @series)
}

pub fn Holdings.new(
  series: Series,
  take records: List<Record>,
  take files: List<Number>,
  mark: Mark,
) -> Holdings {
  var first_records = Map<Number, Size>(), later_records = Map<Number, List<Record>>()
  first_records.reserve(records.size)
  for done, record in records {
    invariant every number, at in first_records { at < done and records[at].number == number }
    invariant every earlier in records[..done] {
      is_indexed(earlier, records, first_records, later_records)
    }

    if first_records.get_or_insert(record.number, done) != done {
      later_records.get_or_insert(record.number, []).push(record)
    }
  }

  Holdings { series, records, files, mark, first_records, later_records }
}

pub fn Holdings.has_record(self, number: Number) -> Bool {
  claim result == any record in @records { record.number == number }

  @first_records.has(number)
}

// A file that an earlier build has registered past the last number isn't a stray.
pub fn Holdings.is_stray(self, number: Number) -> Bool {
  @mark.ends_before(number) and not @has_record(number)
}

pub fn Holdings.trace(self, number: Number) -> Trace {
  if @is_stray(number) { return :stray }
  if not @has_record(number) { return :unregistered }
  if @later_records.has(number) { :reused } else { :registered }
}

pub fn Holdings.find_reused(self) -> Number? { @later_records.keys().first() }

// Returns the entry of the number's first record.
pub fn Holdings.entry(self, number: Number) -> read Entry? {
  claim @trace(number) is :reused
    or every record in @records { record.number != number or result == record.entry }

  @records[try @first_records.get(number)].entry
}

pub fn Holdings.records_of(self, number: Number) -> List<Record> {
  first = @first_records.get(number) else return []
  [@records[first]] + (@later_records.get(number) else [])
}

// Only reading one of these can tell whose it is. They include the strays.
pub fn Holdings.files_without_record(self) -> List<Number> {
  @files.filter(number => not @has_record(number))
}

// Returns each number that has a record or a file, in no order, and twice if it has both.
pub fn Holdings.numbers(self) -> List<Number> { @first_records.keys() + @files }

// Returns the highest number that anything shows, even a stray or just the mark, or else 0.
pub fn Holdings.highest(self) -> Int {
  claim every record in @records { record.number <= result }
  claim every number in @files { number <= result }
  claim result >= (@mark.last() else 0)

  listed = max(@first_records.keys().max() else 0, @files.max() else 0)
  max(listed, @mark.last() else 0)
}

spec fn is_indexed(
  record: Record,
  records: [Record],
  first_records: Map<Number, Size>,
  later_records: Map<Number, List<Record>>,
) -> Bool {
  first_records.get(record.number) is some(at)
    and (records.get(at) == record
      or (later_records.get(record.number) is some(later) and later.has(record)))
}
