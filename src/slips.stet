// Slips in a draft that would spoil the books for good. These rules are only for new drafts. They
// can't be part of reading a draft, since an issued invoice may break them and still has its retry.
import time { Date }
import unicode
import ./drafts { Draft }

const max_days_ahead = 7

// JSON's reader gives this for half a surrogate pair, too.
const replacement_character = '\u{fffd}'

pub type Slip = reference(Flaw) | future(last_allowed: Date)

// Why a reference could look just like another.
pub type Flaw = invisible(Char) | odd_space(Char) | garbled | not_composed

pub fn find(draft: Draft, today: Date) -> Slip? {
  claim (result is some(:reference(_)))
    == (draft.kind is not :correction(_) and not is_plain(draft.order))
  claim if result is none { time.days_between(today, draft.date) <= 7 }
  claim if result is some(:future(last_allowed)) {
    time.days_between(today, draft.date) > 7 and time.days_between(today, last_allowed) == 7
  }

  // A correction's reference isn't new, since it has to be that of the invoice that it names.
  if draft.kind is not :correction(_) and find_flaw(draft.order) is some(flaw) {
    return :reference(flaw)
  }

  last_allowed = try today.plus_days(max_days_ahead)  // No date is past the calendar's end.
  if draft.date > last_allowed { :future(last_allowed) } else { none }
}

fn find_flaw(reference: Str) -> Flaw? {
  for char in reference.char_list() {
    if unicode.is_default_ignorable(char) { return :invisible(char) }
    if char.is_space() and char != ' ' { return :odd_space(char) }
    if char == replacement_character { return :garbled }
  }

  if unicode.nfc(reference) != reference { :not_composed } else { none }
}

pub fn Flaw.message(self) -> Text {
  match self {
    :invisible(char) => "has {code_point(char)}, an invisible (default ignorable) character"
    :odd_space(char) => "has {code_point(char)}, a space other than U+0020"
    :garbled => "has U+FFFD, the replacement character, or half a surrogate pair"
    :not_composed => "isn't in Unicode's composed form, NFC"
  }
}

fn code_point(char: Char) -> Text { "U+{Int(char).hex(4).upper_ascii()}" }

pub spec fn is_plain(reference: Str) -> Bool {
  unicode.nfc(reference) == reference and every char in reference.char_list() {
    not unicode.is_default_ignorable(char)
      and (char == ' ' or not char.is_space())
      and char != '\u{fffd}'
  }
}
