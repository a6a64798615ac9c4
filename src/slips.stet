// Slips in a draft that would spoil the books for good. These rules are only for new orders. They
// can't be part of reading a draft, since an issued invoice may break them and still has its retry.
import time { Date }
import unicode
import ./drafts { Draft }

const max_days_ahead = 7

pub type Slip = future(last_allowed: Date)

pub fn find(draft: Draft, today: Date) -> Slip? {
  claim match result {
    none => time.days_between(today, draft.date) <= 7
    some(:future(last_allowed)) =>
      time.days_between(today, draft.date) > 7 and time.days_between(today, last_allowed) == 7
  }

  last_allowed = try today.plus_days(max_days_ahead)  // No date is past the calendar's end.
  if draft.date > last_allowed { :future(last_allowed) } else { none }
}

pub spec fn is_plain(reference: Str) -> Bool {
  unicode.nfc(reference) == reference and every char in reference.char_list() {
    not unicode.is_default_ignorable(char)
      and (char == ' ' or not char.is_space())
      and char != '\u{fffd}'
  }
}
