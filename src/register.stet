// Each invoice's spare: a second hard link, in a hidden folder, under a name that holds its entry,
// .register/SERIES/NUMBER_DATE_ORDER_CONTENTS. It shows that a number was issued even after the
// invoice is removed, which nothing else can for the latest one. It also keeps the bytes, and lets
// a writer learn a whole series from a listing. A correction's name goes on with its tie, as
// _cancels_INVOICE or _replaces_INVOICE.
//
// It may lag behind a series, since a writer can die between its two links, but it's never ahead.
import file_details
import io
import time { Date }
import ./copies
import ./drafts { Action, Series }
import ./invoices { Damaged }
import ./numbering { Entry, Fingerprint, Number, Tie }

const top = ".register"

pub data Record { number: Number, entry: Entry }

// The folder was never set up as books, or is a copy that left the register behind.
pub data NoRegister {}

pub fn folder(series: Series) -> Text { "{top}/{series}" }

pub fn path(series: Series, record: Record) -> Text { "{folder(series)}/{record.file_name()}" }

fn Record.file_name(self) -> Text {
  name = "{@number.zero_pad(6)}_{@entry.date}_{@entry.order}_{@entry.contents}"
  if @entry.tie is some(tie) { "{name}_{tie.action.name}_{tie.invoice}" } else { name }
}

fn record_in(name: Str) -> Record? {
  // Every writer reads every name, so this makes no list of the parts.
  (number, some(after_number)) = name.cut('_') else return none
  (date, some(after_date)) = after_number.cut('_') else return none
  (order, some(after_order)) = after_date.cut('_') else return none
  (contents, rest) = after_order.cut('_')
  tie: Tie? = if rest is some(text) { try tie_in(text) } else { none }
  Record {
    number: try Number.of(try number.parse_digits(10)),
    entry: Entry {
      date: try Date.parse(date),
      order: try Fingerprint.of(order),
      contents: try Fingerprint.of(contents),
      tie,
    },
  }
}

fn tie_in(text: Str) -> Tie? {
  (action, some(invoice)) = text.cut('_') else return none
  if invoice.has('_') { return none }
  Tie { action: try Action.from_name(action), invoice: try Fingerprint.of(invoice) }
}

pub fn create(books: io.Folder) { books.make_folders(top) }

pub fn check_exists(books: io.Folder) {
  found = books.stat(top) else fail NoRegister {}
  match found.kind {
    :folder => {}
    :link => fail books.error(top, :link)
    else => fail books.error(top, :not_folder)
  }
}

// Returns every series that has a folder, or a link in its place, or that has had one.
pub fn list_series(books: io.Folder) -> List<Series> {
  registered = books.list_names(top) catch io.Error { reason: :missing, .. } { [] }
  present =
    books.list().filter(entry => entry.stat.kind is :folder | :link).map(entry => entry.name)
  var names = (registered + present).sorted()
  names.dedup()
  names.filter_map(name => Series.of(name))
}

// An unrelated file in the register may be named like a series, and holds no records. A symbolic
// link is still an error, since there may be records behind it.
pub fn list(books: io.Folder, series: Series) -> List<Record> {
  names = books.list_names(folder(series)) catch io.Error { reason: :missing | :not_folder, .. } {
    return []
  }

  var records = List<Record>()
  records.reserve(names.size)
  for name in names {
    record = record_in(name) else continue

    // A build from before corrections registers one again, with no tie. That name sorts just
    // before.
    if record.entry.tie is not none
        and records.last() == Record { ..record, entry: record.entry.untied() } {
      _ = records.pop()
    }

    records.push(record)
  }

  records
}

pub fn has_series(books: io.Folder, series: Series) -> Bool {
  books.stat(folder(series))?.kind is some(:folder)
}

// Puts the series' folder in the register on the disk, or fails if something is in its way.
pub fn make_room(books: io.Folder, series: Series) {
  books.make_folders(top)
  books.make_folders(folder(series))
}

// The invoices have to be on the disk already, or a power cut could make one look removed.
pub fn add(books: io.Folder, series: Series, records: [Record]) {
  // Each link has a record's name, and is to that record's invoice or to a copy of it.
  claim before file_details.make_hard_link_in(_, from, at) {
    any record in records {
      at == path(series, record) and is_invoice(series, record.number, from)
    }
  }

  // The register's folders are on the disk before anything is linked into them.
  claim before file_details.make_hard_link_in(_, _, _) {
    io.Folder.make_folders(path: top, durable: true) returned _
      and io.Folder.make_folders(path: folder(series), durable: true) returned _
  }

  claim if succeeds {
    every record in records { is_linked(path(series, record)) }
  }

  make_room(books, series)
  for record in records {
    invoice_path = invoices.path(series, record.number)
    file_details.make_hard_link_in(books, invoice_path, path(series, record)) catch e {
      match e.reason {
        :exists => {}  // Another writer has registered it.
        :denied => add_copy(books, series, record)
        else => fail e
      }
    }
  }
}

spec fn is_invoice(series: Series, number: Number, from: Str) -> Bool {
  from == invoices.path(series, number)
    or any invoices.read(_, read_series, read_number) returned some(invoice) {
      read_series == series and read_number == number and copies.is_copy_of(invoice, from)
    }
}

// We made the link, or found that another writer had.
spec fn is_linked(name: Str) -> Bool {
  file_details.make_hard_link_in(at: name) returned _
    or any file_details.make_hard_link_in(_, _, at) failed e { at == name and e.reason is :exists }
}

// Linux may refuse a link to another user's read-only file (fs.protected_hardlinks).
fn add_copy(books: io.Folder, series: Series, record: Record) {
  invoice = invoices.read(books, series, record.number)
    else fail Damaged { series, number: record.number, problem: :missing }
  loop {
    link = copies.with_copy(books, invoice, spare => spare.link(books, path(series, record)))
    if link is some(:linked | :name_taken) { return }
  }
}

pub fn sync(books: io.Folder, series: Series) {
  claim if succeeds { io.Folder.sync(path: ".register/{series}") returned _ }

  books.sync(folder(series))
}

test "a record's name reads back" (number: Number, date: Date, order: Text, contents: Text) {
  action: Action? = each(none, :cancels, :replaces)
  entry = Entry {
    date,
    order: numbering.fingerprint(order),
    contents: numbering.fingerprint(contents),
    tie: action.map(chosen => Tie {
      action: chosen,
      invoice: numbering.fingerprint_path("FT", number),
    }),
  }

  record = Record { number, entry }
  expect record_in(record.file_name()) == record
}
