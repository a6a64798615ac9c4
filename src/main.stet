// The command line: its arguments, what it prints, and its exit codes.
import cli
import file_details
import io
import system
import ./auditing
import ./chains
import ./closing { Obstacle }
import ./copies
import ./corrections { Objection }
import ./documents
import ./drafts { Draft, Series }
import ./invoices { Damaged }
import ./issuing { Malformed, Refusal }
import ./ledgers
import ./marks
import ./numbering
import ./register { NoRegister }
import ./slips { Slip }

// Gives invoices consecutive numbers, with no holes and no duplicates.
type Command =
  | init(books: cli.File)                          // set up an existing folder as books
  | issue(books: cli.File, draft: cli.FileOrDash)  // issue a draft, and print its number
  | close(books: cli.File, series: Text)           // close a series, and print its last number
  | audit(books: cli.File)                         // report invoices that were removed or changed
  | history(books: cli.File, order: Text)          // list an order's invoices and credit notes

Command is cli.Cli

table Failure | code: u8 {
  refused     | 1
  bad_input   | 2
  interrupted | 3
  damaged     | 4
}

// The program writes and removes files only among the private copies. Anywhere else, it can only
// add a folder, a hard link or a closed series' empty mark, and none of those replaces anything.
claim never uses io.Folder.create_new except [copies.write, marks.put]

claim before io.Folder.remove(_, path, _) { path.starts_with(".pending/") }
claim never uses io.File.add except [copies.write]

// There are two kinds of link, and the claims on `issuing.issue` say when each is made.
claim never uses file_details.make_hard_link_in except [invoices.add, register.add]
claim never uses invoices.add except [issuing.contend]
claim never uses issuing.contend except [issuing.issue]
claim never uses issuing.issue except [issue]
claim never uses register.add except [ledgers.Ledger.settle, corrections.check]
claim never uses corrections.check except [issuing.issue]
claim never uses ledgers.Ledger.settle except [issuing.issue, closing.close]

// Nothing else closes a series, and the claims on `closing.close` say when it does.
claim never uses marks.mark_closing except [closing.close]
claim never uses marks.mark_closed except [closing.close]
claim never uses marks.restore except [issuing.issue]
claim never uses closing.close except [close]

claim never uses files except [
  files.read,
  io.Folder.open_to_edit,
  io.Folder.make_folders,
  file_details.make_hard_link_in,
  io.Folder.create_new,
  io.Folder.remove,
  io.File.add,
  io.File.lock,
  io.File.close,
  io.sync_parent,
  io.Folder.sync,
  io.File.sync,
]

fn main() -> u8 {
  command = cli.read<Command>("invoices") catch e { return cli.report(e) }
  match command {
    :init(books) => init(books.path())
    :issue(books, draft) => issue(books.path(), draft.path())
    :close(books, series) => close(books.path(), series)
    :audit(books) => audit(books.path())
    :history(books, order) => history(books.path(), order)
  }
}

fn init(books_path: Path) -> u8 {
  claim if result == 0 {
    io.Folder.make_folders(path: ".register", durable: true) returned _
  }

  // It makes nothing else. A series' folder in the register would hide that its links were lost.
  claim before io.Folder.make_folders(_, path, _, _) { path == ".register" }
  claim never uses files except [
    files.read,
    io.Folder.open_to_edit,
    io.Folder.make_folders,
    io.sync_parent,
  ]

  // The folder is never made here, or a slip in its name would start every series again from 1.
  books = io.Folder.open_to_edit(books_path) catch e { return report(failure_to_open(e), "{e}") }
  {
    if invoices.find_at_top(books) is some(name) {
      return report(:bad_input, "\"{books.name}\" holds {name}, so it's a series and not the books")
    }

    sync_name(books_path)
    register.create(books)
  } catch e {
    return report_failed_change(e, "run init again")
  }

  0
}

fn issue(books_path: Path, draft_path: Path?) -> u8 {
  claim before issuing.issue(_, submitted) {
    last io.Reader.read_all returned input and submitted.contents == input
  }

  claim before io.write_stdout(output) {
    last issuing.issue returned number and output == "{number}\n".bytes
  }

  claim never uses Stdout except [io.write_stdout]

  // It issues nothing and changes nothing, unless it has found that the folder was set up as books.
  claim before issuing.issue(folder, _) { has_register(folder) }
  claim never uses files except [files.read, io.Folder.open_to_edit, io.sync_parent, issuing.issue]

  draft = drafts.parse(io.reader_or_stdin(draft_path).read_all()) catch e {
    failure = if e is io.Error(cause) { failure_to_open(cause) } else { :bad_input }
    return report(failure, "can't read the draft: {e}")
  }

  books = io.Folder.open_to_edit(books_path) catch e { return report(failure_to_open(e), "{e}") }
  number = {
    register.check_exists(books)
    sync_name(books_path)
    issuing.issue(books, draft)
  } catch e {
    return match e {
      NoRegister(_) => report_no_register(books)
      Refusal(refusal) => report(:refused, "refused: {explain(books, refusal, draft)}")
      Objection(objection) => report(:refused, "refused: {objection.message(draft)}")
      Slip(slip) => report_slip(slip, draft)
      Malformed(_) => report_malformed()
      Damaged(damage) => report(:damaged, "{damage.message()}; audit the folder")
      io.Error(cause) => report_failed_change(cause, "submit the same draft again")
    }
  }

  io.write_stdout("{number}\n") catch e {
    return report(:interrupted, "{e}; submit the same draft again")
  }

  0
}

fn close(books_path: Path, name: Str) -> u8 {
  claim before io.write_stdout(output) {
    last closing.close returned number and output == "{number}\n".bytes
  }

  claim never uses Stdout except [io.write_stdout]
  claim before closing.close(folder, series) { has_register(folder) and series == name }
  claim never uses files except [files.read, io.Folder.open_to_edit, io.sync_parent, closing.close]

  series = Series.of(name) else return report(:bad_input, "\"{name}\" can't be a series' name")
  books = io.Folder.open_to_edit(books_path) catch e { return report(failure_to_open(e), "{e}") }
  last = {
    register.check_exists(books)
    sync_name(books_path)
    closing.close(books, series)
  } catch e {
    return match e {
      NoRegister(_) => report_no_register(books)
      Obstacle(:never_used) => report(:refused, "refused: {series} has never had a document")
      Obstacle(:lost_register) =>
        report(:damaged, "{series} has lost its register; audit the folder")
      Damaged(damage) => report(:damaged, "{damage.message()}; audit the folder")
      io.Error(cause) => report_failed_change(cause, "run close again")
    }
  }

  io.write_stdout("{last}\n") catch e { return report(:interrupted, "{e}; run close again") }
  0
}

fn audit(books_path: Path) -> u8 {
  claim if result == 0 {
    last auditing.audit returned audited and audited.problems == 0
  }

  claim before auditing.audit(folder) { has_register(folder) }
  claim never uses files except [files.read]

  books = io.Folder.open_to_read(books_path) catch e { return report(failure_to_open(e), "{e}") }
  findings = {
    register.check_exists(books)
    auditing.audit(books)
  } catch e {
    return match e {
      NoRegister(_) => report_no_register(books)
      io.Error(cause) => report(:interrupted, "{cause}")
    }
  }

  io.write_stdout(findings.report()) catch e { return report(:interrupted, "{e}") }
  if findings.problems == 0 { 0 } else { Failure.damaged.code }
}

fn history(books_path: Path, order: Str) -> u8 {
  claim if result == 0 {
    last documents.history returned listed
      and not listed.steps.is_empty()
      and every step in listed.steps { documents.was_intact(step.document) }
  }

  claim before documents.history(folder, _) { has_register(folder) }
  claim never uses files except [files.read]

  books = io.Folder.open_to_read(books_path) catch e { return report(failure_to_open(e), "{e}") }
  found = {
    register.check_exists(books)
    documents.history(books, numbering.fingerprint(order))
  } catch e {
    return match e {
      NoRegister(_) => report_no_register(books)
      io.Error(cause) => report(:interrupted, "{cause}")
    }
  }

  problems = found.find_problems(books)
  io.write_stdout(chains.describe(found.steps)) catch e { return report(:interrupted, "{e}") }
  for problem in problems { _ = report(:damaged, problem) }
  if not problems.is_empty() { return Failure.damaged.code }
  if found.steps.is_empty() { Failure.refused.code } else { 0 }
}

spec fn has_register(books: io.Folder) -> Bool {
  any io.Folder.stat(folder, path) returned some(found) {
    folder.name == books.name and path == ".register" and found.kind is :folder
  }
}

// The folder may have just been made. Its path may be a link, or end in a dot, so this syncs the
// name that it really has too, unless the system can't say, as when /proc isn't mounted.
fn sync_name(books_path: Path) {
  io.sync_parent(books_path)
  real_path = io.real_path(books_path) catch e {
    if e.reason is :missing | :unsupported | :denied { return }
    fail e
  }

  io.sync_parent(system.any_path(real_path))
}

// Tells a mistake on the command line from a failure of the machine, after which a retry may work.
fn failure_to_open(cause: io.Error) -> Failure {
  match cause.reason {
    :missing | :denied | :invalid | :not_folder | :is_folder | :not_file | :link => :bad_input
    else => :interrupted
  }
}

fn explain(books: io.Folder, refusal: Refusal, draft: Draft) -> Text {
  match refusal {
    :conflict(series, record) => {
      path = invoices.path(series, record.number)
      if draft.kind is :correction(correction) {
        invoice = invoices.path(correction.series, correction.number)
        return "{invoice} already has a different {correction.action.noun}, {path}"
      }

      first = if record.entry.tie is none {
        path
      } else {
        find_first_invoice(books, draft) else path
      }

      "order {draft.order} is already {first}, with different contents"
    }
    :backdated(latest) => "{draft.date} is before {latest}, the latest date in {draft.series}"
    :closed => "{draft.series} is closed"
  }
}

// This only makes for a better message, so a failure here doesn't change the refusal.
fn find_first_invoice(books: io.Folder, draft: Draft) -> Text? {
  found = documents.history(books, numbering.fingerprint(draft.order)) catch _ { return none }
  found.steps.first_where(step => step.document.entry.tie is none)?.document.path()
}

fn report_slip(slip: Slip, draft: Draft) -> u8 {
  match slip {
    :reference(flaw) => report(:bad_input, "the draft's \"order\" {flaw.message()}")
    :future(last_allowed) => report(
      :refused,
      "refused: {draft.date} is too far in the future; the last date allowed is {last_allowed}",
    )
  }
}

fn report_malformed() -> u8 {
  rule = `a draft may have one "cancels" or one "replaces", and not both`
  report(:bad_input, "{rule}, whose value is an invoice's name such as \"FT/000001.json\"")
}

fn report_no_register(books: io.Folder) -> u8 {
  advice = `if it's the right folder, set it up with "invoices init"`
  report(:bad_input, "\"{books.name}\" has no register; {advice}")
}

fn report_failed_change(cause: io.Error, how_to_retry: Str) -> u8 {
  if cause.reason is :not_folder | :link {
    report(:damaged, "{cause}; put the real folder back, or if there was none, move this")
  } else {
    report(:interrupted, "{cause}; {how_to_retry}")
  }
}

fn report(failure: Failure, message: Str) -> u8 {
  io.report(failure.code, "invoices: {system.unquoted_line(message)}")
}
