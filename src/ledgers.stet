// What one writer knows of a series. Other writers may have added to it since, but an invoice never
// changes, so a ledger is always a true beginning of its series.
import io
import ./drafts { Draft, Series }
import ./holdings { Holdings }
import ./invoices { Damaged }
import ./marks { Mark }
import ./numbering { Entry, Number, is_in_the_way }
import ./register { Record }

pub type Ledger {
  pub readonly series: Series,
  pub readonly mark: Mark = :open,  // as it was just after the series was listed
  pub readonly entries: List<Entry> = [],
  unregistered: List<Record> = [],
}
  claim every record in @unregistered { @entries.get(record.number - 1) == record.entry }

// Fails with Damaged unless the series runs from 1 to the highest number that it has ever had.
// Strays don't count.
pub fn load(books: io.Folder, series: Series) -> Ledger {
  claim if succeeds {
    result.series == series and were_found(series, result.entries)
  }

  claim if succeeds { result.follows(Ledger { series }) }

  // It leaves out no number that the register or the series' folder has, up to a closed one's last.
  claim if succeeds {
    any register.list(_, listed) returned records {
      listed == series and every record in records { result.accounts_for(record.number) }
    }
  }

  claim if succeeds {
    any invoices.list(_, listed) returned numbers {
      listed == series and every number in numbers { result.accounts_for(number) }
    }
  }

  // Each of its numbers has a file. A link in the register isn't enough.
  claim if succeeds {
    every number in 1..=result.entries.size { has_a_file(series, number) }
  }

  // It ends at a closed series' last number, unless the register already has more.
  claim if succeeds and result.mark is :closed(last) {
    last <= result.entries.size
      and every number in last + 1..=result.entries.size { has_a_record(series, number) }
  }

  // The mark is read after the listing, so it rules out any file that came once the series was
  // closed.
  claim if succeeds {
    last marks.read_mark(_, series) returned mark
      and mark == result.mark
      and after invoices.list returned _ { marks.read_mark returned _ }
  }

  var held = holdings.read_register(books, series)
  if held.find_reused() is some(number) { fail Damaged { series, number, problem: :reused } }

  held.read_folder(books)
  files = Set.of(held.files)
  var ledger = Ledger { series, mark: held.mark }
  for number in 1..=held.highest() {
    invariant ledger.series == series and ledger.mark == held.mark
    invariant ledger.entries.size == number - 1
    invariant every earlier in 1..number { has_a_file(series, earlier) }
    invariant every earlier in 1..number {
      not held.mark.ends_before(earlier) or has_a_record(series, earlier)
    }

    // Each entry so far is from the register, or else was read and is due to be registered.
    invariant were_found(series, ledger.entries) and ledger.follows(Ledger { series })

    if held.is_stray(number) { break }
    if files.has(number) and held.entry(number) is some(entry) {
      ledger.entries.push(entry)
    } else if not ledger.read_next(books) {
      fail Damaged { series, number, problem: :missing }
    }
  }

  ledger
}

spec fn Ledger.accounts_for(self, number: Int) -> Bool {
  number <= @entries.size
    or (@mark is :closed(last) and last < number and not has_a_record(@series, @entries.size + 1))
}

spec fn has_a_record(series: Series, number: Int) -> Bool {
  any register.list(_, listed) returned records {
    listed == series and any record in records { record.number == number }
  }
}

spec fn has_a_file(series: Series, number: Int) -> Bool {
  (any invoices.list(_, listed) returned numbers { listed == series and numbers.has(number) })
    or any invoices.read(_, read_series, read_number) returned some(_) {
      read_series == series and read_number == number
    }
}

// Looks for a document that rules out a draft, in a series that we won't add to. Damage there
// doesn't hold up our own series, and one that was removed or altered still counts as it was
// registered.
pub fn find_conflict(books: io.Folder, series: Series, draft: Entry) -> Record? {
  // It only finds nothing if no record is in the way, and nor is any invoice without a record.
  claim if succeeds and result is none {
    last register.list(_, series) returned records
      and (every record in records { not is_in_the_way(record.entry, draft) })
      and last invoices.list(_, series) returned numbers
      and every number in numbers {
        records.any(record => record.number == number) or is_harmless(series, number, draft)
      }
  }

  // What it finds is in the draft's way, and is on the disk. A registered one always is.
  claim if succeeds and result is some(found) { is_in_the_way(found.entry, draft) }
  claim if succeeds and result is some(found) {
    (last register.list(_, series) returned records and records.has(found))
      or (last invoices.read(_, series, found.number) returned some(invoice)
        and Entry.of(invoice) == found.entry
        and after invoices.read returned _ { io.Folder.sync(path: series) returned _ })
  }

  records = register.list(books, series)
  if records.first_where(record => record.entry.rules_out(draft)) is some(record) { return record }

  // A stray keeps its order out of other series until it's removed, so the mark isn't needed.
  held = Holdings(series, records, invoices.list(books, series), :open)
  numbers = held.files_without_record()
  for done, number in numbers {
    invariant every earlier in numbers[..done] { is_harmless(series, earlier, draft) }

    invoice = invoices.read(books, series, number) catch Damaged(_) { continue }
    found = invoice else continue
    if numbering.fingerprint(found.order) == draft.order and Entry.of(found).rules_out(draft) {
      books.sync(series)  // Its writer may have been killed before doing so.
      return Record { number, entry: Entry.of(found) }
    }
  }

  none
}

// The file was read, and it isn't in the draft's way, or it's gone, or it isn't an invoice.
spec fn is_harmless(series: Series, number: Number, draft: Entry) -> Bool {
  invoices.read(series: series, number: number) failed Damaged(_)
    or any invoices.read(_, read_series, read_number) returned invoice {
      read_series == series
        and read_number == number
        and not (invoice is some(found) and is_in_the_way(Entry.of(found), draft))
    }
}

// Reads what has been issued since.
pub fn Ledger.catch_up(edit self, books: io.Folder) {
  claim @follows(old self)
  claim every at in (old @entries).size..@entries.size { was_read(@series, at + 1, @entries[at]) }
  claim before invoices.read(_, series, number) {
    last marks.read_mark(_, series) returned mark and not (mark is :closed(last) and last < number)
  }

  while @has_next(books) and @read_next(books) {}
}

// The series may be closed at any moment, so its mark is only read once the file has been seen.
fn Ledger.has_next(self, books: io.Folder) -> Bool {
  number = @entries.size + 1
  invoices.exists(books, @series, number)
    and not marks.read_mark(books, @series).ends_before(number)
}

fn Ledger.read_next(edit self, books: io.Folder) -> Bool {
  number = @entries.size + 1
  invoice = invoices.read(books, @series, number) else return false
  entry = Entry.of(invoice)
  @entries.push(entry)
  @unregistered.push(Record { number, entry })
  true
}

// Makes sure that a power cut can't take away any invoice in the ledger, and registers each.
// Whoever linked one may have been killed before doing either.
pub fn Ledger.settle(edit self, books: io.Folder) {
  claim @series == old @series and @entries == old @entries
  claim if succeeds { io.Folder.sync(path: @series) returned _ }
  claim if succeeds { @follows(old self) and @unregistered.is_empty() }
  claim before register.add(_, series, records) {
    series == old @series
      and io.Folder.sync(path: series) returned _
      and every record in records { (old @entries).get(record.number - 1) == record.entry }
  }

  books.sync(@series)
  if @unregistered.is_empty() { return }
  register.add(books, @series, @unregistered)
  @unregistered.clear()
}

// The last step before a number is given out: it's on the disk, and it's this draft's alone.
pub fn Ledger.confirm(edit self, books: io.Folder, number: Number, draft: Draft) {
  claim if succeeds {
    io.Folder.sync(path: draft.series) returned _
      and any invoices.read(_, series, read_number) returned some(invoice) {
        series == draft.series and read_number == number and invoice.contents == draft.contents
      }
  }

  // Once our own link was in the register, it had no other invoice under a number up to ours.
  claim if succeeds {
    after Ledger.settle returned _ {
      any register.list(_, series) returned records {
        series == draft.series and every record in records {
          record.number > number or @entries.get(record.number - 1) == record.entry
        }
      }
    }
  }

  require @series == draft.series and number <= @entries.size

  @settle(books)
  register.sync(books, @series)

  // Since the ledger was loaded, someone may have removed an invoice whose number was then taken
  // again, by us or by another writer. The rules never saw that invoice, which may be this order's.
  for record in register.list(books, @series) {
    if record.number <= number and record.entry != @entries[record.number - 1] {
      fail Damaged { series: @series, number: record.number, problem: :reused }
    }
  }

  invoice = invoices.read(books, @series, number)
    else fail Damaged { series: @series, number, problem: :missing }
  if invoice.contents != draft.contents {
    fail Damaged { series: @series, number, problem: :altered }
  }
}

// Each entry came from the disk, from under its own number in this series.
pub spec fn were_found(series: Series, entries: [Entry]) -> Bool {
  every at, entry in entries { was_found(series, at + 1, entry) }
}

spec fn was_found(series: Series, number: Int, entry: Entry) -> Bool {
  was_listed(series, number, entry) or was_read(series, number, entry)
}

pub spec fn was_registered(series: Series, number: Int, entry: Entry) -> Bool {
  was_listed(series, number, entry) or any register.add(_, added_to, records) returned _ {
    added_to == series and has_record(records, number, entry)
  }
}

// The ledger goes on from `earlier`, and has forgotten no invoice that it has yet to register.
pub spec fn Ledger.follows(self, earlier: Ledger) -> Bool {
  @series == earlier.series
    and @entries.starts_with(earlier.entries)
    and every at, entry in @entries {
      was_registered(@series, at + 1, entry)
        or has_record(@unregistered, at + 1, entry)
        or (at < earlier.entries.size and not has_record(earlier.unregistered, at + 1, entry))
    }
}

spec fn has_record(records: [Record], number: Int, entry: Entry) -> Bool {
  any record in records { record.number == number and record.entry == entry }
}

spec fn was_listed(series: Series, number: Int, entry: Entry) -> Bool {
  any register.list(_, listed) returned records {
    listed == series and has_record(records, number, entry)
  }
}

spec fn was_read(series: Series, number: Int, entry: Entry) -> Bool {
  any invoices.read(_, read_series, read_number) returned some(invoice) {
    read_series == series and read_number == number and Entry.of(invoice) == entry
  }
}
