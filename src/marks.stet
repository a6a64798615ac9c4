// What shows that a series is closed. It's kept in SERIES/.closed and in .register/SERIES/closed,
// so that it outlasts the loss of either. Each holds the empty file `closing`, and once the last
// number is certain, one that's named for that. They're files since backups drop empty folders.
//
// An earlier build made only the register's folder, with a folder for the number. Both still count.
import io
import ./drafts { Series }
import ./numbering { Number }
import ./register

const read_only = 0o444

// How far closing a series has come. It never goes back.
pub type Mark =
  | open
  | closing  // No writer can start, but one that was already running may still make its link.
  | closed(last: Number)

pub fn Mark.last(self) -> Number? {
  if self is :closed(last) { last } else { none }
}

// A file under such a number was never issued.
pub fn Mark.ends_before(self, number: Int) -> Bool { self is :closed(last) and last < number }

type Place = in_series | in_register

fn Place.folder(self, series: Series) -> Text {
  match self {
    :in_series => "{series}/.closed"
    :in_register => "{register.folder(series)}/closed"
  }
}

// The zero keeps it apart from an earlier build's folder, and that build can still read it.
fn name_for(last: Number) -> Text { "0{last}" }

fn last_in(names: [Text]) -> Number? {
  names.filter_map(name => Number.of(try name.parse_digits(10))).max()
}

pub fn read_mark(books: io.Folder, series: Series) -> Mark {
  (in_series, in_register) = (list_in_series(books, series), list_in_register(books, series))
  if last_in(in_series + (in_register else [])) is some(last) { return :closed(last) }
  if in_series.has("closing") or in_register is not none { :closing } else { :open }
}

fn list_in_series(books: io.Folder, series: Series) -> List<Text> {
  books.list_names(Place.in_series.folder(series)) catch io.Error {
    reason: :missing | :not_folder | :link,
    ..,
  } {
    []
  }
}

fn list_in_register(books: io.Folder, series: Series) -> List<Text>? {
  books.list_names(Place.in_register.folder(series)) catch io.Error {
    reason: :missing | :not_folder,
    ..,
  } {
    return none
  }
}

pub fn mark_closing(books: io.Folder, series: Series) {
  claim if succeeds { was_put_twice(series, "closing") }

  // The register's folder counts even while it's empty, so it mustn't be the only sign.
  claim before put(_, _, place, _) {
    place is :in_series or was_put("{series}/.closed", "closing")
  }

  // There's no reopening, so don't begin what an unrelated file would keep us from finishing.
  folder = Place.in_register.folder(series)
  if books.stat(folder) is some(found) and found.kind is not :folder {
    fail books.error(folder, :not_folder)
  }

  put(books, series, :in_series, "closing")
  register.make_room(books, series)
  put(books, series, :in_register, "closing")
}

// Syncing a folder that's missing does nothing.
pub fn sync_mark(books: io.Folder, series: Series) {
  books.sync(Place.in_series.folder(series))
  books.sync(register.folder(series))
}

// The invoices have to be on the disk already, or a power cut could make one look removed.
pub fn mark_closed(books: io.Folder, series: Series, last: Number) {
  claim if succeeds { was_put_twice(series, "0{last}") }

  put(books, series, :in_series, name_for(last))
  put(books, series, :in_register, name_for(last))
}

// Gives a register that has been rebuilt its mark back.
pub fn restore(books: io.Folder, series: Series, last: Number) {
  if last_in(list_in_register(books, series) else []) is none {
    put(books, series, :in_register, name_for(last))
  }
}

fn put(books: io.Folder, series: Series, place: Place, name: Str) {
  claim if succeeds { was_put(place.folder(series), name) }
  claim if succeeds {
    (after io.Folder.create_new returned _ { was_synced(place.folder(series)) })
      and after io.Folder.create_new failed _ { was_synced(place.folder(series)) }
  }

  claim before io.Folder.create_new(_, path, _, _, _) {
    path == "{series}/.closed/{name}" or path == ".register/{series}/closed/{name}"
  }

  folder = place.folder(series)
  books.make_folders(folder)
  {
    books.create_new("{folder}/{name}", none, mode: read_only).sync()
  } catch io.Error { reason: :exists, .. } {}

  books.sync(folder)
}

spec fn was_put_twice(series: Series, name: Str) -> Bool {
  was_put("{series}/.closed", name) and was_put(".register/{series}/closed", name)
}

spec fn was_synced(folder: Str) -> Bool { io.Folder.sync(path: folder) returned _ }

// We made the file, or found that another run had, and its folder has been synced.
spec fn was_put(folder: Str, name: Str) -> Bool {
  io.Folder.make_folders(path: folder, durable: true) returned _
    and was_synced(folder)
    and (io.Folder.create_new(path: "{folder}/{name}") returned _
      or any io.Folder.create_new(_, path, _, _, _) failed e {
        path == "{folder}/{name}" and e.reason is :exists
      })
}
