// Issues a draft. A writer takes no turn and waits for nobody:
// 1. It reads its series, and asks the rules whether the draft is new (`admit`).
// 2. It writes a private copy, and syncs it (`copies.with_copy`).
// 3. It tries to link that under the next number. If it loses, it reads what the winner issued and
//    asks the rules again (`contend`).
// 4. It syncs the folder, and only then gives out the number (`Ledger.confirm`).
import io
import tasks
import time { Date }
import ./closing
import ./copies { PrivateCopy }
import ./corrections
import ./drafts { Draft, Series }
import ./invoices
import ./ledgers { Ledger }
import ./register { Record }
import ./marks { Mark }
import ./numbering { Entry, Number, Verdict }
import ./slips { Slip }

const pause_limit_ms = 60_000

pub type Refusal = conflict(series: Series, Record) | backdated(latest: Date) | closed

// The draft isn't a retry, and its `cancels` or `replaces` can't be understood.
pub data Malformed {}

// The verdicts that aren't refusals.
type Allowed = next(Number) | repeat(Number)

// How a try for a number ends, unless the draft is refused.
type Outcome =
  | issued(Number)  // by this writer, or by a twin: one whose draft has the same bytes
  | copy_removed    // by a rival in another series, by `close`, or as a leftover
  | series_closing

// Returns the draft's number, once its invoice is safely on the disk.
pub fn issue(books: io.Folder, draft: Draft) -> Number {
  // The rules are only asked about this draft, and about all that has been found in its series.
  claim before numbering.judge(issued, judged) {
    judged == Entry.of(draft)
      and ledgers.were_found(draft.series, issued)
      and last ledgers.load(_, draft.series) returned loaded
      and issued.starts_with(loaded.entries)
  }

  // The other series are searched for this draft's order, and no other's.
  claim before contend(_, _, contender, _) { contender == draft }

  // It only syncs and registers invoices that have been found, each under its own number.
  claim before ledgers.Ledger.settle(ledger, _) {
    ledger.series == draft.series and ledgers.were_found(draft.series, ledger.entries)
  }

  // It only links a finished copy of this draft, under the number that the rules have just given.
  claim before invoices.add(_, series, number, private_copy) {
    series == draft.series
      and last numbering.judge returned :next(number)
      and copies.is_copy_of(draft, copies.path(private_copy.name))
  }

  // No invoice is dated more than a week ahead, so none can hold up its series for longer.
  claim before invoices.add(_, _, _, _) {
    last Clock.now returned now and time.days_between(time.date(now), draft.date) <= 7
  }

  // Nor has any new order a reference with more to it than a person can see.
  claim before invoices.add(_, _, _, _) {
    draft.kind is :correction(_) or slips.is_plain(draft.order)
  }

  // A correction has passed its own checks, so the document that it follows is on the disk.
  claim before invoices.add(_, _, _, _) {
    match draft.kind {
      :plain => true
      :correction(named) => corrections.check(draft: draft, correction: named) returned _
      :malformed => false
    }
  }

  // A draft that the rules have found is never turned away for its fields, or for what it follows.
  claim if fails Malformed(_) {
    draft.kind is :malformed and last numbering.judge returned verdict and verdict is not :repeat(_)
  }

  claim before corrections.check(_, _, _) { last numbering.judge returned :next(_) }

  // By then the series' folder is on the disk, and so are all the invoices before that number.
  claim before invoices.add(_, series, number, _) {
    io.Folder.make_folders(path: series, durable: true) returned _
      and last ledgers.Ledger.settle(settled, _) returned _
      and settled.entries.size == number - 1
  }

  // The series has a place in the register too, without which its number could never be printed.
  // That's on the disk, or a power cut could leave an invoice whose register looks lost.
  claim before invoices.add(_, series, _, _) {
    io.Folder.make_folders(path: ".register", durable: true) returned _
      and io.Folder.make_folders(path: ".register/{series}", durable: true) returned _
  }

  // The last checks are made against what the rules saw.
  claim before ledgers.Ledger.confirm(ledger, _, _, _) {
    last numbering.judge(issued, _) returned _ and ledger.entries == issued
  }

  // When the register is synced for a number, it has every invoice that the rules were last asked
  // about. While the draft is still new, it's only synced for what a correction follows.
  claim before register.sync(_, series) {
    last numbering.judge(issued, _) returned verdict
      and (verdict is :next(_)
        or every at, entry in issued { ledgers.was_registered(series, at + 1, entry) })
  }

  // The rules found the draft under the number that's returned, and then the register was synced.
  claim if succeeds {
    last numbering.judge returned :repeat(result)
      and after numbering.judge returned _ { register.sync(series: draft.series) returned _ }
  }

  claim if succeeds {
    ledgers.Ledger.confirm(number: result, draft: draft) returned _
  }

  // A refusal is the rules' own, or else names a document in its way in another series. Either way,
  // the invoice behind it is on the disk.
  claim if fails Refusal.backdated(latest) {
    last numbering.judge returned :backdated(latest) and was_synced_since_judged(draft.series)
  }

  claim if fails Refusal.conflict(series, record) {
    ledgers.find_conflict(series: series, draft: Entry.of(draft)) returned some(record)
      or (series == draft.series
        and last numbering.judge returned :conflict(record.number)
        and was_synced_since_judged(series))
  }

  // What's in another series may follow this very draft, if the same bytes were issued meanwhile.
  // So a refusal in its name waits until the rules have seen the rest of our own series.
  claim if fails Refusal.conflict(series, _) and series != draft.series {
    (after find_in_another_series returned _ { ledgers.Ledger.catch_up returned _ })
      and last ledgers.Ledger.catch_up(ledger, _) returned _
      and last numbering.judge(issued, _) returned :next(_)
      and issued == ledger.entries
  }

  // A series is only called closed if nothing can be added to it, and if it then didn't have the
  // draft.
  claim if fails Refusal.closed {
    last closing.make_final(_, draft.series) returned mark
      and mark is not :open
      and (after closing.make_final returned _ { ledgers.load(series: draft.series) returned _ })
      and last numbering.judge returned verdict
      and verdict is not :repeat(_)
  }

  // It only gives the register a mark that the series has already.
  claim before marks.restore(_, series, number) {
    series == draft.series and last closing.make_final(_, series) returned :closed(number)
  }

  // Only a draft that no series has is turned away for a slip, so no invoice loses its retry.
  claim if fails Slip(_) {
    last numbering.judge(issued, _) returned _
      and (every invoice in issued { not numbering.is_in_the_way(invoice, Entry.of(draft)) })
      and last find_in_another_series(_, draft, _) returned none
  }

  // That uses no number, and leaves nothing behind.
  claim if fails Slip(_) { has_added_nothing() }

  claim if fails Slip(slip) {
    last Clock.now returned now and slips.find(draft, time.date(now)) == slip
  }

  found_slip = slips.find(draft, time.date(Clock.now()))
  copies.clear_leftovers(books)
  var longest_pause_ms = 10
  loop {
    invariant found_slip is none or has_added_nothing()

    // Only a mark from before the listing shows that the ledger has all that the series ever will,
    // and so that it hasn't missed a twin. The ledger's own mark has to be from after the listing,
    // to rule out strays, so neither can stand in for the other.
    mark_before_listing = closing.make_final(books, draft.series)
    var ledger = ledgers.load(books, draft.series)

    // Asking first means that a retry or a refusal writes no copy, and works on a full disk.
    allowed = admit(books, edit ledger, draft, mark_before_listing, found_slip)
    outcome: Outcome = match allowed {
      :repeat(number) => :issued(number)
      :next(_) => copies.with_copy(
        books,
        draft,
        private_copy => contend(books, edit ledger, draft, private_copy),
      ) else :copy_removed
    }

    match outcome {
      :issued(number) => {
        prove was_found_under(number, ledger)
        ledger.confirm(books, number, draft)
        prove after numbering.judge returned _ { register.sync(series: draft.series) returned _ }
        if mark_before_listing is :closed(last) { marks.restore(books, draft.series, last) }
        return number
      }
      :copy_removed | :series_closing => pause_before_next_try(edit longest_pause_ms)
    }
  }
}

// Finds the draft's number if it's a retry. Otherwise it fails with the first rule that the draft
// breaks, if there is one.
fn admit(
  books: io.Folder,
  edit ledger: Ledger,
  draft: Draft,
  mark: Mark,
  found_slip: Slip?,
) -> Allowed {
  claim if succeeds { ledger.follows(old ledger) }
  claim if succeeds and result is :next(_) { found_slip is none }
  claim if succeeds and result is :repeat(number) { was_found_under(number, ledger) }

  entry = Entry.of(draft)
  verdict = numbering.judge(ledger.entries, entry)
  if verdict is :repeat(number) { return :repeat(number) }
  if mark is not :open { fail Refusal.closed }
  if draft.kind is :malformed { fail Malformed {} }

  // An order that any series has isn't new, so it's refused as if it had no slip.
  if found_slip is some(slip) and verdict is not :conflict(_) {
    conflict = find_in_another_series(books, draft, entry) else fail slip
    return :repeat(find_twin(books, edit ledger, entry) else fail conflict)
  }

  allowed = enforce(books, ledger, verdict)
  if draft.kind is :correction(correction) { corrections.check(books, draft, correction) }
  allowed
}

// Tries to link the copy under one number after another, for as long as other writers get there
// first. It fails if one of their invoices, or a document in another series, rules the draft out.
fn contend(
  books: io.Folder,
  edit ledger: Ledger,
  draft: Draft,
  private_copy: PrivateCopy,
) -> Outcome {
  claim if succeeds { ledger.follows(old ledger) }
  claim if succeeds and result is :issued(number) { was_found_under(number, ledger) }
  claim if fails Refusal.backdated(latest) {
    last numbering.judge returned :backdated(latest) and was_synced_since_judged(old ledger.series)
  }

  // The copy that it links existed before the other series were searched.
  claim before invoices.add(_, _, _, linked) {
    linked.name == private_copy.name and find_in_another_series(draft: draft) returned none
  }

  // It also existed before the series was found to be open.
  claim before invoices.add(_, series, _, _) { last marks.read_mark(_, series) returned :open }

  claim before register.list_series(_) { copies.remove_rivals(draft: draft) returned _ }

  // Our copy exists, so a `close` that hasn't made its mark by now will find the copy and remove
  // it.
  if marks.read_mark(books, draft.series) is not :open { return :series_closing }

  // Links in different series can't collide, so they don't keep one order out of two series. These
  // two steps do, since our own copy exists. Of two rivals, whichever made its copy second finds
  // the other's and removes it, and then sees the other's invoice if there's ever to be one.
  // That goes for two credit notes or two replacements too, since they have the same order.
  copies.remove_rivals(books, draft)
  entry = Entry.of(draft)
  if find_in_another_series(books, draft, entry) is some(conflict) {
    return :issued(find_twin(books, edit ledger, entry) else fail conflict)
  }

  books.make_folders(draft.series)
  register.make_room(books, draft.series)
  loop {
    invariant ledger.follows(old ledger)

    number = match enforce(books, ledger, numbering.judge(ledger.entries, entry)) {
      :repeat(issued) => return :issued(issued)
      :next(free) => free
    }

    // The ledger stops at a closed series' last number, so there may be a file that it never gains.
    if marks.read_mark(books, draft.series) is not :open { return :series_closing }

    // If the invoices before it weren't on the disk, a power cut could leave a hole behind ours.
    ledger.settle(books)
    match invoices.add(books, draft.series, number, private_copy) {
      :linked | :name_taken => ledger.catch_up(books)  // The rules then say whose invoice it is.
      :copy_removed => return :copy_removed
    }
  }
}

// Fails if the verdict is a refusal.
fn enforce(books: io.Folder, ledger: Ledger, verdict: Verdict) -> Allowed {
  refusal: Refusal = match verdict {
    :next(number) => return :next(number)
    :repeat(number) => return :repeat(number)
    :conflict(number) =>
      :conflict(ledger.series, Record { number, entry: ledger.entries[number - 1] })
    :backdated(latest) => :backdated(latest)
  }

  // It rests on an invoice whose writer may have been killed before syncing it.
  books.sync(ledger.series)
  fail refusal
}

// A document in another series may only be in the way because it follows a twin's invoice. That
// was issued first, and so is there to be read.
fn find_twin(books: io.Folder, edit ledger: Ledger, entry: Entry) -> Number? {
  ledger.catch_up(books)
  match enforce(books, ledger, numbering.judge(ledger.entries, entry)) {
    :repeat(number) => number
    :next(_) => none
  }
}

fn find_in_another_series(books: io.Folder, draft: Draft, entry: Entry) -> Refusal? {
  proved require entry == Entry.of(draft)
  claim before ledgers.find_conflict(_, _, _) { register.list_series returned _ }
  claim if succeeds and result is none { is_in_no_other_series(draft) }
  claim if succeeds and result is some(refusal) {
    refusal is :conflict(series, record)
      and series != draft.series
      and ledgers.find_conflict(series: series, draft: entry) returned some(record)
  }

  all_series = register.list_series(books)
  for done, series in all_series {
    invariant every earlier in all_series[..done] { is_ruled_out(earlier, draft) }

    if series != draft.series and ledgers.find_conflict(books, series, entry) is some(record) {
      return Refusal.conflict(series, record)
    }
  }

  none
}

// Two rivals could remove each other's copies forever, so each waits a random, growing time.
fn pause_before_next_try(edit longest_ms: Int) {
  _ = tasks.sleep(1ms * Random.below(longest_ms))
  longest_ms = min(2 * longest_ms, pause_limit_ms)
}

spec fn has_added_nothing() -> Bool {
  invoices.add never called and io.Folder.make_folders never called
}

spec fn was_found_under(number: Number, ledger: Ledger) -> Bool {
  last numbering.judge(issued, _) returned :repeat(number) and issued == ledger.entries
}

spec fn was_synced_since_judged(series: Series) -> Bool {
  after numbering.judge returned _ { io.Folder.sync(path: series) returned _ }
}

spec fn is_in_no_other_series(draft: Draft) -> Bool {
  last register.list_series returned all_series
    and every series in all_series { is_ruled_out(series, draft) }
}

spec fn is_ruled_out(series: Series, draft: Draft) -> Bool {
  series == draft.series
    or ledgers.find_conflict(series: series, draft: Entry.of(draft)) returned none
}
