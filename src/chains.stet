// An order's documents form a chain: its first invoice, the credit note that cancels that, the
// replacement that bills it again, and so on. Nothing here touches a file.
import time { Date }
import ./drafts { Action, Series }
import ./holdings { Trace }
import ./invoices
import ./numbering { Entry, Fingerprint, Number, Tie }

// An invoice or a credit note that was issued, whatever has become of its file, or else a stray.
pub data Document { series: Series, number: Number, entry: Entry, trace: Trace }

pub data Step { document: Document, fault: Fault? }

// Why a document can't have been issued by the rules.
pub type Fault = repeats(Document) | dated_before(Document) | follows_nothing

pub type Ruling = follows(Document) | refused(Reason, Document) | no_such_invoice

// Each is said of the document that's in the way.
pub type Reason =
  | is_stray
  | is_credit_note
  | not_cancelled
  | has_replaced_it
  | still_stands
  | is_dated_later

pub fn Document.path(self) -> Text { invoices.path(@series, @number) }

pub fn Document.is_credit_note(self) -> Bool { @entry.tie is some(Tie { action: :cancels, .. }) }

fn Document.fingerprint(self) -> Fingerprint { numbering.fingerprint_path(@series, @number) }

fn Document.identity(self) -> (Series, Number, Fingerprint) { (@series, @number, @entry.contents) }

// Finds what a new correction would follow, among its order's documents. That it's the only one of
// its kind is for `Entry.rules_out` to say, since that can change until the moment of its link.
pub fn judge(documents: [Document], tie: Tie, date: Date) -> Ruling {
  // A credit note follows the invoice that it names, and a replacement that invoice's credit note.
  claim if result is :follows(followed) {
    documents.has(followed)
      and followed.entry.date <= date
      and is_followed_by(followed, tie)
      and followed.trace is not :stray
      and any named in documents {
        is_named(named, tie) and is_invoice(named) and named.trace is not :stray
      }
  }

  // Each refusal is true of the document that it names.
  claim (result is :no_such_invoice) == every document in documents { not is_named(document, tie) }
  claim if result is :refused(reason, document) {
    documents.has(document) and match reason {
      :is_stray =>
        document.trace is :stray and (is_named(document, tie) or is_followed_by(document, tie))
      :is_credit_note => is_named(document, tie) and not is_invoice(document)
      :not_cancelled => tie.action is :replaces
        and is_named(document, tie)
        and not was_made(documents, :cancels, tie.invoice)
      :has_replaced_it => tie.action is :cancels
        and is_tied(document, :replaces, tie.invoice)
        and not was_made(documents, :cancels, tie.invoice)
      :still_stands => tie.action is :replaces and stands(documents, document)
      :is_dated_later => is_followed_by(document, tie) and date < document.entry.date
    }
  }

  claim if result is :follows(_) and tie.action is :replaces {
    was_made(documents, :replaces, tie.invoice)
      or every document in documents { not stands(documents, document) }
  }

  invoice = documents.first_where(document => document.fingerprint() == tie.invoice)
    else return :no_such_invoice
  if invoice.trace is :stray { return :refused(:is_stray, invoice) }
  if invoice.is_credit_note() { return :refused(:is_credit_note, invoice) }

  credit_note = find_tied(documents, Tie { ..tie, action: :cancels })
  replacement = find_tied(documents, Tie { ..tie, action: :replaces })
  followed = match (tie.action, credit_note, replacement) {
    // Its credit note has left no trace, but there must have been one.
    (:cancels, none, some(later)) => return :refused(:has_replaced_it, later)
    (:cancels, _, _) => invoice
    (:replaces, none, _) => return :refused(:not_cancelled, invoice)
    (:replaces, some(note), _) if note.trace is :stray => return :refused(:is_stray, note)
    (:replaces, some(note), some(_)) => note
    (:replaces, some(note), none) => {
      // Only books that were changed by hand have one, and it mustn't get a second beside it.
      if find_standing(documents) is some(other) { return :refused(:still_stands, other) }
      note
    }
  }

  if date < followed.entry.date { :refused(:is_dated_later, followed) } else { :follows(followed) }
}

fn find_standing(documents: [Document]) -> Document? {
  ties = Set.of(documents.map(document => document.entry.tie))
  documents.first_where(document => document.is_standing(ties))
}

// `ties` are those of all its order's documents.
fn Document.is_standing(self, ties: Set<Tie?>) -> Bool {
  not @is_credit_note() and not ties.has(Tie { action: :cancels, invoice: @fingerprint() })
}

fn find_tied(documents: [Document], tie: Tie) -> Document? {
  documents.first_where(document => document.entry.tie == tie)
}

spec fn is_named(document: Document, tie: Tie) -> Bool {
  numbering.fingerprint_path(document.series, document.number) == tie.invoice
}

spec fn is_invoice(document: Document) -> Bool {
  not (document.entry.tie is some(tie) and tie.action is :cancels)
}

spec fn is_tied(document: Document, action: Action, invoice: Fingerprint) -> Bool {
  document.entry.tie is some(tie) and tie.action == action and tie.invoice == invoice
}

spec fn was_made(documents: [Document], action: Action, invoice: Fingerprint) -> Bool {
  any document in documents { is_tied(document, action, invoice) }
}

spec fn is_followed_by(document: Document, tie: Tie) -> Bool {
  match tie.action {
    :cancels => is_named(document, tie) and is_invoice(document)
    :replaces => is_tied(document, :cancels, tie.invoice)
  }
}

spec fn stands(documents: [Document], document: Document) -> Bool {
  is_invoice(document)
    and not was_made(
      documents,
      :cancels,
      numbering.fingerprint_path(document.series, document.number),
    )
}

// What a customer would ask of an order: I never owe it twice, and I'm never refunded twice.
spec fn is_fair(documents: [Document]) -> Bool {
  every later in 0..documents.size {
    every earlier in 0..later {
      not (stands(documents, documents[earlier]) and stands(documents, documents[later]))
        and (is_invoice(documents[later])
          or documents[later].entry.tie != documents[earlier].entry.tie)
    }
  }
}

pub proof fn issuing_keeps_an_order_fair(documents: [Document], new: Document) {
  require is_fair(documents)
  require every document in documents {
    document.entry.order == new.entry.order and not document.entry.rules_out(new.entry)
  }

  claim if new.entry.tie is some(tie) {
    if judge(documents, tie, new.entry.date) is :follows(_) { is_fair(documents + [new]) }
  } else {
    is_fair(documents + [new])
  }
}

// Returns each document that was seen, after the one that it follows. It takes from `others` only
// those that one of these follows, directly or not.
pub fn arrange(seen: [Document], others: [Document] = []) -> List<Step> {
  claim every step in result { seen.has(step.document) or others.has(step.document) }

  identities = Set.of(seen.map(document => document.identity()))
  documents = seen + others.filter(document => not identities.has(document.identity()))

  // Both give a position in `documents`, and their keys begin with the order.
  var invoices_by_path = Map<(Fingerprint, Fingerprint), Int>()
  var first_with_tie = Map<(Fingerprint, Tie?), Int>()
  for at, document in reverse documents {
    first_with_tie[(document.entry.order, document.entry.tie)] = at
    if not document.is_credit_note() {
      invoices_by_path[(document.entry.order, document.fingerprint())] = at
    }
  }

  follows: List<Int?> = documents.map(document => {
    tie = try document.entry.tie
    match tie.action {
      :cancels => invoices_by_path.get((document.entry.order, tie.invoice))
      :replaces => first_with_tie.get((document.entry.order, Tie { ..tie, action: :cancels }))
    }
  })

  var steps = List<Step>(), is_listed = List.filled(documents.size, false)
  for at in put_in_order(follows, seen.size) {
    document = documents[at]
    first = first_with_tie.get((document.entry.order, document.entry.tie))
      else panic("every document was put in")

    // In a ring of documents, the one that's listed first follows nothing.
    followed: Document? = if follows[at] is some(before) and is_listed[before] {
      documents[before]
    } else {
      none
    }

    fault: Fault? = if first != at {
      :repeats(documents[first])
    } else {
      find_fault(document, followed)
    }

    steps.push(Step { document, fault })
    is_listed[at] = true
  }

  steps
}

// Returns the first `count` positions and all that they follow, each after the one that it follows.
fn put_in_order(follows: [Int?], count: Int) -> List<Int> {
  var positions = List<Int>(), is_reached = List.filled(follows.size, false)
  for start in 0..count {
    var way_back = List<Int>(), next: Int? = start
    while next is some(at) and not is_reached[at] {
      is_reached[at] = true
      way_back.push(at)
      next = follows[at]
    }

    positions.append(way_back.reversed())
  }

  positions
}

fn find_fault(document: Document, followed: Document?) -> Fault? {
  if document.entry.tie is none { return none }
  earlier = followed else return :follows_nothing
  if document.entry.date < earlier.entry.date { :dated_before(earlier) } else { none }
}

pub fn Step.problem(self) -> Text? {
  noun = @document.entry.tie?.action.noun else "invoice"
  what = match try @fault {
    :repeats(first) => "repeats the {noun} {first.path()}"
    :dated_before(followed) => "is dated before {followed.path()}, which it follows"
    :follows_nothing => "is a {noun} that follows nothing that was issued for its order"
  }

  "{@document.path()} {what}"
}

// Returns a line for each of one order's documents.
pub fn describe(steps: [Step]) -> Text {
  ties = Set.of(steps.map(step => step.document.entry.tie))
  var lines = ""
  for Step { document, .. } in steps {
    state = if document.is_credit_note() {
      "credit note"
    } else if document.is_standing(ties) {
      "standing"
    } else {
      "cancelled"
    }

    lines.add("{document.path()} {document.entry.date} {state}\n")
  }

  lines
}
