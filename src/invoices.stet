// The issued invoices. Each is a file such as FT2027/000017.json, with its draft's exact bytes.
import file_details
import io
import ./copies { Link, PrivateCopy }
import ./drafts { Draft, Series }
import ./numbering { Number }

// Someone other than this program has changed a series.
pub data Damaged { series: Series, number: Number, problem: Problem }

pub table Problem | words: Str {
  missing         | "is missing"
  not_a_file      | "isn't a plain file in its series' folder"
  not_an_invoice  | "isn't an invoice of this series"
  altered         | "has been altered since it was issued"
  reused          | "was removed, and then its number was taken again"
}

pub fn Damaged.message(self) -> Text { "{path(@series, @number)} {@problem.words}" }

pub fn describe_stray(series: Series, number: Number) -> Text {
  "{path(series, number)} was added after {series} was closed"
}

pub data Unreadable { series: Series, number: Number, cause: io.Error }

pub fn Unreadable.message(self) -> Text {
  "{path(@series, @number)} can't be read: {@cause.reason}"
}

pub fn path(series: Series, number: Number) -> Text { "{series}/{file_name(number)}" }

pub fn parse_path(text: Str) -> (Series, Number)? {
  (folder, name) = text.cut('/')
  (try Series.of(folder), try number_in(try name))
}

fn file_name(number: Number) -> Text { "{number.zero_pad(6)}.json" }

// A number has only one spelling, since that's what makes a second link to it fail.
fn number_in(name: Str) -> Number? {
  digits = try name.strip_suffix(".json")
  number = try Number.of(try digits.parse_digits(10))
  if file_name(number) == name { number } else { none }
}

// The moment of issue.
pub fn add(books: io.Folder, series: Series, number: Number, private_copy: PrivateCopy) -> Link {
  claim before file_details.make_hard_link_in(_, from, at) {
    from == copies.path(private_copy.name) and at == path(series, number)
  }

  private_copy.link(books, path(series, number))
}

// A listing may leave out an invoice that's issued meanwhile, and still have a later one. So only
// `read` can say that one is missing.
pub fn list(books: io.Folder, series: Series) -> List<Number> {
  names = books.list_names(series) catch io.Error { reason: :missing | :not_folder | :link, .. } {
    return []
  }

  names.filter_map(name => number_in(name))
}

// Returns a name that shows the folder to be a series' own. A series may be named like an invoice,
// so folders don't count.
pub fn find_at_top(folder: io.Folder) -> Text? {
  entries = folder.list().filter(entry => entry.stat.kind is not :folder)
  entries.first_where(entry => number_in(entry.name) is not none)?.name
}

pub fn exists(books: io.Folder, series: Series, number: Number) -> Bool {
  books.exists(path(series, number)) catch io.Error { reason: :link, .. } { false }
}

pub fn read(books: io.Folder, series: Series, number: Number) -> Draft? {
  contents = books.read(path(series, number)) catch e {
    match e.reason {
      :missing => return none
      :not_file | :is_folder | :not_folder | :link => fail Damaged {
        series,
        number,
        problem: :not_a_file,
      }
      else => fail e
    }
  }

  damage = Damaged { series, number, problem: :not_an_invoice }
  invoice = drafts.parse(contents) catch _ { fail damage }
  if invoice.series != series { fail damage }
  invoice
}

test "a number's name reads back, past a million too" {
  number = each(1, 17, 999_999, 1_000_000, Int.max_value())
  expect number_in(file_name(number)) == number
}

test "no other name counts as an invoice" {
  name = each("17.json", "0000017.json", "000000.json", "+00017.json", "000017.json~", ".json")
  expect number_in(name) is none
  expect number_in("99999999999999999999.json") is none
}
