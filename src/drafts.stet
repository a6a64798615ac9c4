// A draft is a JSON object with a series, a date and an order reference. Its other fields are the
// billing script's business. JSON also shows when a script died halfway through writing a draft.
import json { Json }
import time { Date }
import unicode

const max_name_bytes = 255  // Linux allows no more in a folder's name.

const series_characters =
  ascii_set_where(c => c is 'A'..='Z' | 'a'..='z' | '0'..='9' | '-' | '_' | '.')

// A series names a folder, and the names that begin with a dot are kept for the program's own use.
pub type Series = Text
  where is_series(it),
    "must be 1 to 255 ASCII letters, digits, '-', '_' or '.', and not begin with '.'"

// A stray space or newline would make a retry look like a new order.
pub type Order = Text
  where is_order(it), "can't be blank, have control characters, or begin or end with a space"

data Heading is Json { series: Series, date: Date, order: Order }

pub type Draft {
  pub readonly series: Series,
  pub readonly date: Date,
  pub readonly order: Order,
  pub readonly contents: List<u8>,  // the whole draft, exactly as it was handed in
}

pub fn is_series(name: Str) -> Bool {
  1 <= name.size <= max_name_bytes
    and not name.starts_with(".")
    and name.bytes.all(byte => series_characters.has(byte))
}

fn is_order(reference: Str) -> Bool {
  not reference.is_empty()
    and unicode.trim(reference) == reference
    and not reference.chars.any(char => char.is_unsafe_to_print())
}

pub fn parse(contents: [u8]) -> Draft {
  claim if succeeds { result.contents == contents }

  heading = json.decode<Heading>(contents)
  Draft { series: heading.series, date: heading.date, order: heading.order, contents }
}
