// Helpers for the tests that run the real main on a simulated machine, whose folder is "books".
import codec
import io
import sha256
import sim
import tasks
import time
import server/scenarios { CommandResult, main_host, read_file, run_command, write_file }
import ./main

pub fn with_books(scene: fn()) {
  with_bare_folder(() => {
    expect init() == CommandResult {}
    scene()
  })
}

pub fn with_two_invoices(scene: fn()) {
  with_books(() => {
    expect submit(draft("a")) == printed(1) and submit(draft("b")) == printed(2)
    scene()
  })
}

pub fn with_bare_folder(scene: fn()) {
  scenarios.run(main.main, autostart: false, () => {
    set_clock("2027-01-31T12:00:00Z")
    main_host().run_function(() => io.make_folders("books"))
    scene()
  })
}

pub fn set_clock(to: Str) {
  moment = time.parse(to) else panic("a test's time is wrong")
  main_host().move_clock(moment - main_host().run_function(() => Clock.now()))
}

pub fn draft(order: Str, date: Str = "2027-01-31", series: Str = "FT", cents: Int = 100) -> Text {
  "\{\"series\":\"{series}\",\"date\":\"{date}\",\"order\":\"{order}\",\"cents\":{cents}}\n"
}

pub fn with_fields(text: Str, fields: Str) -> Text { text.replace(`"cents"`, "{fields},\"cents\"") }

pub fn credit_note(invoice: Str, date: Str = "2027-01-31", series: Str = "NC") -> Text {
  with_fields(draft("a", date, series, cents: -100), "\"cancels\":\"{invoice}\"")
}

pub fn replacement(invoice: Str, date: Str = "2027-01-31", series: Str = "FT") -> Text {
  with_fields(draft("a", date, series), "\"replaces\":\"{invoice}\"")
}

// A draft, and the number that it's due to get.
pub data Planned { series: Text, text: Text, number: Int }

// An order's invoice, credit note, replacement and so on, with a letter for the series of each.
pub fn chain(layout: Str) -> List<Planned> {
  var documents = List<Planned>(), invoice = ""
  for at, letter in layout.char_list() {
    series = "{letter}"
    number = documents.count(earlier => earlier.series == series) + 1
    text = if at == 0 {
      draft("a", series: series)
    } else if at % 2 == 1 {
      credit_note(invoice, series: series)
    } else {
      replacement(invoice, series: series)
    }

    if at % 2 == 0 { invoice = "{series}/00000{number}.json" }
    documents.push(Planned { series, text, number })
  }

  documents
}

pub fn issue_all(documents: [Planned]) {
  for document in documents { expect submit(document.text) == printed(document.number) }
}

pub fn init() -> CommandResult { run_command("init books") }

pub fn submit(text: Str) -> CommandResult { run_command("issue books -", input: text) }

pub fn submit_together(texts: [Text]) -> List<CommandResult> {
  tasks.map_index(texts.size, at => submit(texts[at]))
}

pub fn close(series: Str = "FT") -> CommandResult { run_command("close books {series}") }

pub fn audit() -> CommandResult { run_command("audit books") }

pub fn history(order: Str = "a") -> CommandResult { run_command("history books {order}") }

pub fn printed(number: Int) -> CommandResult { CommandResult { stdout: "{number}\n" } }

pub fn failed(exit_code: Int, message: Str) -> CommandResult {
  CommandResult { exit_code, stderr: "invoices: {message}\n" }
}

pub fn refused(reason: Str) -> CommandResult { failed(1, "refused: {reason}") }

pub fn postdated(date: Str, last_allowed: Str) -> CommandResult {
  refused("{date} is too far in the future; the last date allowed is {last_allowed}")
}

pub fn closed(series: Str = "FT") -> CommandResult { refused("{series} is closed") }

pub const closed_at_two = "FT: closed, and the last number is 2\n"

// This is more file operations than one command makes here.
pub const operations = 250

// Runs `others` while `first` is paused at that file operation, or after it if it makes fewer.
pub fn interleave<R: Owned>(
  operation: Int,
  first: fn() -> CommandResult,
  others: fn() -> R,
) -> (CommandResult, R) {
  (result, meanwhile) = sim.pause_at_file_operation(operation, 1m, () => first(), _ => others())
  if operation == operations { expect meanwhile is none }
  (result, meanwhile else others())
}

// Kills the command at that file operation, or lets it finish if it makes fewer.
pub fn kill_at(operation: Int, command: fn() -> CommandResult) -> ignorable CommandResult {
  (result, kill) = sim.pause_at_file_operation(operation, 1m, () => command(), run => sim.kill(run))
  if operation == operations { expect kill is none }
  result
}

// Works in the folder as a person would. The scene's own `read_file` and `remove_file` won't do,
// since they know a hard-linked file by only one of its names.
pub fn by_hand<R: Owned>(work: fn(io.Folder) -> R) -> R {
  main_host().run_function(() => work(io.Folder.open_to_edit("books")))
}

pub fn names_in(folder: Str) -> List<Text> {
  by_hand(books => books.list_names(folder) catch io.Error { reason: :missing, .. } { [] })
}

// Returns the path of an invoice's spare, which is its link in the register.
pub fn spare_path(number: Int, series: Str = "FT") -> Text {
  folder = ".register/{series}"
  names = names_in(folder).filter(name => name.starts_with("{number.zero_pad(6)}_"))
  [name] = names else panic("number {number} of {series} has {names.size} spares")
  "{folder}/{name}"
}

pub fn all_paths() -> List<Text> {
  by_hand(books => books.walk("", _ => true).map(entry => entry.name))
}

// Leaves the books as a git clone has them: every file, with no empty folder and no hard link.
pub fn keep_only_files() {
  by_hand(books => {
    entries = books.walk("", _ => true).filter(entry => entry.stat.kind is :file)
    files = entries.map(entry => (entry.name, books.read(entry.name)))
    for name in books.list_names() { books.remove_tree(name) }
    for (path, contents) in files {
      books.make_folders(path.cut_last('/').0)
      books.save(path, contents)
    }
  })
}

// Returns the contents of invoice 1, 2 and so on. It fails the test if the series has a hole, or
// any other file but its mark.
pub fn issued(series: Str = "FT") -> List<Text> {
  names = names_in(series).filter(name => name != ".closed")
  for at, name in names { expect name == "{(at + 1).zero_pad(6)}.json" }
  names.map(name => by_hand(books => books.read_text("{series}/{name}")))
}

// Counts the documents in the series that chains and their rivals go to.
pub fn count_issued() -> Int { ["A", "B", "C", "D", "X"].sum(series => issued(series).size) }

// Leaves an invoice of order a as the build from before corrections did. Returns its spare's path.
pub fn write_old_invoice(series: Str, number: Str, text: Str) -> Text {
  hashes = ["a", text].map(part => codec.hex(sha256.sha256(part)[..16]))
  spare = ".register/{series}/{number}_2027-01-31_{hashes.join("_")}"
  for path in ["{series}/{number}.json", spare] { write_file("books/{path}", text) }
  spare
}
