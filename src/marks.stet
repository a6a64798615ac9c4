// A closed series has a folder in the register, .register/SERIES/closed. Once its last number is
// certain, that holds an empty folder with the number as its name.
import io
import ./drafts { Series }
import ./numbering { Number }
import ./register

// How far closing a series has come. It never goes back.
pub type Mark =
  | open
  | closing  // No writer can start, but one that was already running may still make its link.
  | closed(last: Number)

pub fn Mark.last(self) -> Number? {
  if self is :closed(last) { last } else { none }
}

fn mark_path(series: Series) -> Text { "{register.folder(series)}/closed" }

pub fn read_mark(books: io.Folder, series: Series) -> Mark {
  names = books.list_names(mark_path(series)) catch io.Error {
    reason: :missing | :not_folder,
    ..,
  } {
    return :open
  }

  last = names.filter_map(name => Number.of(try name.parse_digits(10))).max() else return :closing
  :closed(last)
}

pub fn mark_closing(books: io.Folder, series: Series) {
  claim if succeeds {
    io.Folder.make_folders(path: ".register/{series}/closed", durable: true) returned _
  }

  register.make_room(books, series)
  books.make_folders(mark_path(series))
}

pub fn sync_mark(books: io.Folder, series: Series) { books.sync(register.folder(series)) }

// The invoices have to be on the disk already, or a power cut could make one look removed.
pub fn mark_closed(books: io.Folder, series: Series, last: Number) {
  claim if succeeds {
    io.Folder.make_folders(path: ".register/{series}/closed/{last}", durable: true) returned _
  }

  books.make_folders("{mark_path(series)}/{last}")
}
