// A writer's private copy of its draft, which is complete and on the disk before it gets a number.
import codec
import file_details
import io
import ./drafts { Draft }

const folder = ".pending"
const read_only = 0o444

pub type PrivateCopy { path: Text }

pub type Link = linked | taken

pub fn write(books: io.Folder, draft: Draft) -> PrivateCopy {
  books.make_folders(folder, durable: false)
  path = "{folder}/{codec.hex(Random.bytes(16))}"
  file = books.create_new(path, none, mode: read_only)
  private_copy = PrivateCopy { path }
  {
    file.add(draft.contents)
    file.sync()
  } catch e {
    private_copy.discard(books)
    fail e
  }

  private_copy
}

// The kernel lets only one link have a name, and that's all that keeps a number from two writers.
pub fn PrivateCopy.link(self, books: io.Folder, at: Str) -> Link {
  file_details.make_hard_link_in(books, @path, at) catch io.Error { reason: :exists, .. } {
    return :taken
  }

  :linked
}

// A copy that's left behind does no harm, so failing to remove one mustn't hide the outcome.
pub fn PrivateCopy.discard(self, books: io.Folder) {
  books.remove(@path, durable: false) catch e { Log.line("invoices: left a copy behind: {e}") }
}
