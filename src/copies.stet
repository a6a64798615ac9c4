// A writer's private copy of its draft, which is complete and on the disk before it gets a number.
//
// Removing a copy is always safe. If it has been linked, the invoice keeps its other name. If it
// hasn't, its writer's link fails, and that writer starts again.
import codec
import file_details
import io
import ./drafts { Draft, Series }
import ./numbering { fingerprint }

const folder = ".pending"
const read_only = 0o444

// The file stays open for its lock, which the kernel releases however the writer ends.
pub type PrivateCopy { pub readonly name: Text, file: io.File }

pub type Link = linked | name_taken | copy_removed

// Lends a new copy to `work`, and then removes it. Returns none if someone else removed it before
// it was finished.
pub fn with_copy<R: Owned, E>(
  books: io.Folder,
  draft: Draft,
  work: fn(PrivateCopy) -> R fails E,
) -> R? {
  private_copy = try write(books, draft)
  outcome = work(private_copy) catch e {
    remove_or_warn(books, private_copy.name)
    fail e
  }

  remove_or_warn(books, private_copy.name)
  outcome
}

fn write(books: io.Folder, draft: Draft) -> PrivateCopy? {
  claim before io.Folder.create_new(_, created, _, _, _) { created.starts_with(".pending/") }

  // Its rivals in other series know it by its name.
  claim if succeeds and result is some(made) { made.name.starts_with(series_prefix(draft)) }

  // The file under the copy's name got the draft's bytes and no others, and was then synced.
  claim if succeeds and result is some(made) {
    file_name = books.name_of(path(made.name))
    io.File.add.calls.size == 1
      and any io.File.add(file, data) returned _ {
        file.name == file_name and data == draft.contents
      }
      and after io.File.add returned _ {
        any io.File.sync(file) returned _ { file.name == file_name }
      }
  }

  books.make_folders(folder, durable: false)
  name = "{series_prefix(draft)}{codec.hex(Random.bytes(16))}"
  file = books.create_new(path(name), none, mode: read_only)
  {
    // It's only busy if another writer has just taken it for a leftover, and is removing it.
    file.lock(wait: 0s) catch io.Error { reason: :busy, .. } {}

    // The runtime warns of lost data if a removed file is synced through the handle that wrote it.
    // This one is opened first, so that the kernel tells it of any write that fails.
    sync_handle = books.open(path(name))
    file.add(draft.contents)
    sync_handle.sync()
  } catch e {
    remove_or_warn(books, name)
    _ = file.close() catch _ {}  // Its bytes are no longer wanted.
    if e.reason is :missing { return none }
    fail e
  }

  PrivateCopy { name, file }
}

// `from` is the path of a finished copy of this draft.
pub spec fn is_copy_of(draft: Draft, from: Str) -> Bool {
  any write(_, written) returned some(made) { written == draft and from == path(made.name) }
}

// The kernel lets only one link have a name, and that's all that keeps a number from two writers.
pub fn PrivateCopy.link(self, books: io.Folder, at: Str) -> Link {
  file_details.make_hard_link_in(books, path(@name), at) catch e {
    if e.reason is :exists { return :name_taken }
    if e.reason is :missing and not books.exists(path(@name)) { return :copy_removed }
    fail e
  }

  :linked
}

// Removes the copies of this draft's order that are bound for other series. From then on, each of
// their writers either has its invoice already, or can't get one without starting again.
pub fn remove_rivals(books: io.Folder, draft: Draft) {
  claim if succeeds {
    last list returned names and every name in names { is_harmless(name, draft) }
  }

  names = list(books)
  for done, name in names {
    invariant every earlier in names[..done] { is_harmless(earlier, draft) }

    if name.starts_with(order_prefix(draft)) and not name.starts_with(series_prefix(draft)) {
      books.remove(path(name), durable: false)
    }
  }
}

// The copy is another order's, or is bound for the same series, or has been removed.
spec fn is_harmless(name: Str, draft: Draft) -> Bool {
  not name.starts_with(order_prefix(draft))
    or name.starts_with(series_prefix(draft))
    or io.Folder.remove(path: path(name)) returned _
}

// Whether any copy is bound for this series, whatever its order.
pub fn has_any_for(books: io.Folder, series: Series) -> Bool {
  list(books).any(name => name.contains(series_infix(series)))
}

// Removes the copies that are bound for this series. From then on, each of their writers either has
// its invoice already, or has to start again.
pub fn remove_all_for(books: io.Folder, series: Series) {
  claim if succeeds {
    last list returned names and every name in names {
      not is_bound_for(name, series) or io.Folder.remove(path: path(name)) returned _
    }
  }

  claim before io.Folder.remove(_, removed, _) {
    last list returned names
      and any name in names { removed == path(name) and is_bound_for(name, series) }
  }

  for name in list(books) {
    if name.contains(series_infix(series)) { books.remove(path(name), durable: false) }
  }
}

spec fn is_bound_for(name: Str, series: Series) -> Bool { name.contains("_{fingerprint(series)}_") }

// A copy's name is ORDER_SERIES_RANDOM.
fn order_prefix(draft: Draft) -> Text { "{fingerprint(draft.order)}_" }
fn series_prefix(draft: Draft) -> Text { "{order_prefix(draft)}{fingerprint(draft.series)}_" }
fn series_infix(series: Series) -> Text { "_{fingerprint(series)}_" }

// Removes the copies whose writers have died.
pub fn clear_leftovers(books: io.Folder) {
  for name in list(books) {
    is_leftover = is_abandoned(books, name) catch e {
      warn(e)
      continue
    }

    if is_leftover { remove_or_warn(books, name) }
  }
}

fn is_abandoned(books: io.Folder, name: Str) -> Bool {
  books.open(path(name)).lock(wait: 0s, shared: true) catch io.Error {
    reason: :busy | :missing,
    ..,
  } {
    return false
  }

  true
}

pub fn path(name: Str) -> Text { "{folder}/{name}" }

fn list(books: io.Folder) -> List<Text> {
  books.list_names(folder) catch io.Error { reason: :missing, .. } { [] }
}

// A copy that's left behind does no harm, so failing to remove one mustn't stop an invoice.
fn remove_or_warn(books: io.Folder, name: Str) {
  books.remove(path(name), durable: false) catch e { warn(e) }
}

fn warn(cause: io.Error) { Log.line("invoices: left a copy behind: {cause}") }
