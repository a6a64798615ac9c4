// The rules that give a draft its number, or refuse it. Nothing here touches a file.
//
// A series is a list of entries in which invoice 1 comes first, so it has no way to hold a hole.
import codec
import sha256
import time { Date }
import ./drafts { Action, Correction, Draft, Series }
import ./invoices

pub type Number = Int where it >= 1

// The first 128 bits of a SHA-256, in hex. It can go in a file name, whatever it's a hash of.
pub type Fingerprint = Text where it.size == 32

// All that the rules need to know about an invoice or a draft.
pub data Entry { date: Date, order: Fingerprint, contents: Fingerprint, tie: Tie? }

// What ties a credit note or a replacement to the invoice that it names.
pub data Tie { action: Action, invoice: Fingerprint }

pub type Verdict =
  | next(Number)      // The draft is new, and may take this number.
  | repeat(Number)    // This very draft has been issued, under this number.
  | conflict(Number)  // This document has the draft's place in its order, and different contents.
  | backdated(latest: Date)

pub fn fingerprint(bytes: [u8]) -> Fingerprint { codec.hex(sha256.sha256(bytes)[..16]) }

// A series' name may be too long to go in another file's name, so an invoice is known by this.
pub fn fingerprint_path(series: Series, number: Number) -> Fingerprint {
  fingerprint(invoices.path(series, number))
}

pub fn Tie.of(correction: Correction) -> Tie {
  Tie { action: correction.action, invoice: fingerprint_path(correction.series, correction.number) }
}

pub fn Entry.of(draft: Draft) -> Entry {
  // Other claims speak of a draft by its entry, so a slip here would change them all.
  claim result.date == draft.date
  claim result.order == fingerprint(draft.order) and result.contents == fingerprint(draft.contents)
  claim match draft.kind {
    :correction(named) => result.tie is some(tie)
      and tie.action == named.action
      and tie.invoice == fingerprint_path(named.series, named.number)
    :plain | :malformed => result.tie is none
  }

  tie: Tie? = if draft.kind is :correction(named) { Tie.of(named) } else { none }
  (order, contents) = (fingerprint(draft.order), fingerprint(draft.contents))
  Entry { date: draft.date, order, contents, tie }
}

pub fn Entry.untied(self) -> Entry { Entry { ..self, tie: none } }

// An invoice from before there were corrections was registered with no tie, whatever its fields.
pub fn Entry.describes(self, invoice: Draft) -> Bool {
  // The audit's claims rest on this, so a slip here would change them too.
  claim result
    == (@date == invoice.date
      and @order == fingerprint(invoice.order)
      and @contents == fingerprint(invoice.contents)
      and (@tie is none or @tie == Entry.of(invoice).tie))

  entry = Entry.of(invoice)
  self == entry or self == entry.untied()
}

// Whether this document leaves no room for the draft. Any of an order's documents shows that it was
// billed, and an invoice has room for one credit note and one replacement.
pub fn Entry.rules_out(self, draft: Entry) -> Bool {
  @order == draft.order and (draft.tie is none or @tie == draft.tie)
}

pub fn judge(issued: [Entry], draft: Entry) -> Verdict {
  claim match result {
    :next(number) => number == issued.size + 1
      and is_new(issued, draft)
      and (issued.is_empty() or issued[issued.size - 1].date <= draft.date)
    :repeat(number) => 1 <= number <= issued.size
      and is_same(issued[number - 1], draft)
      and (draft.tie is not none or is_first_in_the_way(issued, number, draft))
      and every entry in issued[..number - 1] { not is_same(entry, draft) }
    :conflict(number) =>
      is_first_in_the_way(issued, number, draft) and issued[number - 1].contents != draft.contents
    :backdated(latest) => is_new(issued, draft)
      and not issued.is_empty()
      and latest == issued[issued.size - 1].date
      and draft.date < latest
  }

  // An old invoice may read as a correction, though its entry has no tie. It still has its retry.
  if draft.tie is not none
      and issued.find_where(
        entry => entry.order == draft.order and entry.contents == draft.contents
      ) is some(at) {
    return :repeat(at + 1)
  }

  // The order comes before the date, since a retry may arrive after later invoices.
  if issued.find_where(entry => entry.rules_out(draft)) is some(at) {
    return if issued[at].contents == draft.contents { :repeat(at + 1) } else { :conflict(at + 1) }
  }

  if issued.last() is some(latest) and draft.date < latest.date { return :backdated(latest.date) }
  :next(issued.size + 1)
}

spec fn is_new(issued: [Entry], draft: Entry) -> Bool {
  every entry in issued {
    not is_in_the_way(entry, draft) and not is_same(entry, draft)
  }
}

spec fn is_same(entry: Entry, draft: Entry) -> Bool {
  entry.order == draft.order and entry.contents == draft.contents
}

pub spec fn is_in_the_way(entry: Entry, draft: Entry) -> Bool {
  entry.order == draft.order and match draft.tie {
    none => true
    some(tie) => entry.tie == tie
  }
}

spec fn is_first_in_the_way(issued: [Entry], number: Int, draft: Entry) -> Bool {
  1 <= number <= issued.size
    and is_in_the_way(issued[number - 1], draft)
    and is_new(issued[..number - 1], draft)
}

// What an inspector would ask of a series: no date goes backward, and an order only comes again in
// a correction that hasn't been made before.
spec fn is_sound(issued: [Entry]) -> Bool {
  every later in 0..issued.size {
    every earlier in 0..later {
      issued[earlier].date <= issued[later].date
        and (issued[earlier].order != issued[later].order
          or (issued[later].tie is not none and issued[later].tie != issued[earlier].tie))
    }
  }
}

pub proof fn issuing_keeps_a_series_sound(issued: [Entry], draft: Entry) {
  require is_sound(issued)
  claim if judge(issued, draft) is :next(_) { is_sound(issued + [draft]) }
}

// However many invoices have followed it, a resubmitted draft gets the number that it was given.
pub proof fn a_retry_gets_its_number_back(issued: [Entry], at: Size) {
  require at < issued.size
  claim if judge(issued[..at], issued[at]) is :next(number) {
    judge(issued, issued[at]) == :repeat(number)
  }
}

// So does an invoice from before there were corrections, which has no tie, however it's read now.
pub proof fn an_old_invoice_gets_its_number_back(issued: [Entry], at: Size, draft: Entry) {
  require at < issued.size and issued[at] == draft.untied()
  require every earlier in issued[..at] { earlier.order != draft.order }
  claim judge(issued, draft) == :repeat(at + 1)
}
