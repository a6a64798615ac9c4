// A draft is a JSON object with a series, a date and an order reference, and it may name an invoice
// that it cancels or replaces. Its other fields are the billing script's business. JSON also shows
// when a script died halfway through writing a draft.
import json { Json }
import time { Date }
import unicode
import ./invoices
import ./numbering { Number }

const max_name_bytes = 255  // Linux allows no more in a folder's name.

const series_characters =
  ascii_set_where(c => c is 'A'..='Z' | 'a'..='z' | '0'..='9' | '-' | '_' | '.')

// A series names a folder, and the names that begin with a dot are kept for the program's own use.
pub type Series = Text
  where is_series(it),
    "must be 1 to 255 ASCII letters, digits, '-', '_' or '.', and not begin with '.'"

// An extra space or newline would make a retry look like a new order.
pub type Order = Text
  where is_order(it), "can't be blank, have control characters, or begin or end with a space"

data Heading is Json { series: Series, date: Date, order: Order }

data FullHeading is Json {
  series: Series,
  date: Date,
  order: Order,
  cancels: Text?,
  replaces: Text?,
}

pub table Action | noun: Str {
  cancels        | "credit note"
  replaces       | "replacement"
}

// What a credit note or a replacement does, and to which invoice.
pub data Correction { action: Action, series: Series, number: Number }

// A malformed draft is never issued now. But those two fields were once free, so an invoice may be.
pub type Kind = plain | correction(Correction) | malformed

pub type Draft {
  pub readonly series: Series,
  pub readonly date: Date,
  pub readonly order: Order,
  pub readonly kind: Kind,
  pub readonly contents: List<u8>,  // the whole draft, exactly as it was handed in
}

pub fn is_series(name: Str) -> Bool {
  1 <= name.size <= max_name_bytes
    and not name.starts_with(".")
    and name.bytes.all(byte => series_characters.has(byte))
}

fn is_order(reference: Str) -> Bool {
  not reference.is_empty()
    and unicode.trim(reference) == reference
    and not reference.chars.any(char => char.is_unsafe_to_print())
}

pub fn parse(contents: [u8]) -> Draft {
  claim if succeeds { result.contents == contents }

  heading = json.decode<FullHeading>(contents) catch _ {
    Heading { series, date, order } = json.decode<Heading>(contents)
    return Draft { series, date, order, kind: :malformed, contents }
  }

  kind = heading.kind()
  Draft { series: heading.series, date: heading.date, order: heading.order, kind, contents }
}

fn FullHeading.kind(self) -> Kind {
  (action, name) = match (@cancels, @replaces) {
    (none, none) => return :plain
    (some(name), none) => (Action.cancels, name)
    (none, some(name)) => (Action.replaces, name)
    (some(_), some(_)) => return :malformed
  }

  (series, number) = invoices.parse_path(name) else return :malformed
  :correction(Correction { action, series, number })
}
