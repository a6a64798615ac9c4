// Issues a draft. A writer takes no turn and waits for nobody: it tries for the next number, and if
// it loses, it reads what the winner issued and asks the rules again.
import io
import tasks
import time { Date }
import ./closing
import ./copies { PrivateCopy }
import ./corrections
import ./drafts { Draft, Series }
import ./invoices
import ./ledgers { Ledger }
import ./register { Record }
import ./marks
import ./numbering { Entry, Number, Verdict }
import ./slips { Slip }

const pause_limit_ms = 60_000

pub type Refusal = conflict(series: Series, Record) | backdated(latest: Date) | closed

// The draft isn't a retry, and its `cancels` or `replaces` can't be understood.
pub data Malformed {}

// Returns the draft's number, once its invoice is safely on the disk.
pub fn issue(books: io.Folder, draft: Draft) -> Number {
  // The rules are only asked about this draft, and about all that has been found in its series.
  claim before numbering.judge(issued, judged) {
    judged == Entry.of(draft)
      and ledgers.were_found(draft.series, issued)
      and last ledgers.load(_, draft.series) returned loaded
      and issued.starts_with(loaded.entries)
  }

  // The other series are searched for this draft's order, and no other's.
  claim before contend(_, _, contender, _) { contender == draft }

  // It only syncs and registers invoices that have been found, each under its own number.
  claim before ledgers.Ledger.settle(ledger, _) {
    ledger.series == draft.series and ledgers.were_found(draft.series, ledger.entries)
  }

  // It only links a finished copy of this draft, under the number that the rules have just given.
  claim before invoices.add(_, series, number, private_copy) {
    series == draft.series
      and last numbering.judge returned :next(number)
      and copies.is_copy_of(draft, copies.path(private_copy.name))
  }

  // No invoice is dated more than a week ahead, so none can hold up its series for longer.
  claim before invoices.add(_, _, _, _) {
    last Clock.now returned now and time.days_between(time.date(now), draft.date) <= 7
  }

  // Nor has any new order a reference with more to it than a person can see.
  claim before invoices.add(_, _, _, _) {
    draft.kind is :correction(_) or slips.is_plain(draft.order)
  }

  // A correction has passed its own checks, so the document that it follows is on the disk.
  claim before invoices.add(_, _, _, _) {
    match draft.kind {
      :plain => true
      :correction(named) => corrections.check(draft: draft, correction: named) returned _
      :malformed => false
    }
  }

  // A draft that the rules have found is never turned away for its fields, or for what it follows.
  claim if fails Malformed(_) {
    draft.kind is :malformed and last numbering.judge returned verdict and verdict is not :repeat(_)
  }

  claim before corrections.check(_, _, _) { last numbering.judge returned :next(_) }

  // By then the series' folder is on the disk, and so are all the invoices before that number.
  claim before invoices.add(_, series, number, _) {
    io.Folder.make_folders(path: series, durable: true) returned _
      and last ledgers.Ledger.settle(settled, _) returned _
      and settled.entries.size == number - 1
  }

  // The series has a place in the register too, without which its number could never be printed.
  // That's on the disk, or a power cut could leave an invoice whose register looks lost.
  claim before invoices.add(_, series, _, _) {
    io.Folder.make_folders(path: ".register", durable: true) returned _
      and io.Folder.make_folders(path: ".register/{series}", durable: true) returned _
  }

  // The last checks are made against what the rules saw.
  claim before ledgers.Ledger.confirm(ledger, _, _, _) {
    last numbering.judge(issued, _) returned _ and ledger.entries == issued
  }

  // When the register is synced for a number, it has every invoice that the rules were last asked
  // about. While the draft is still new, it's only synced for what a correction follows.
  claim before register.sync(_, series) {
    last numbering.judge(issued, _) returned verdict
      and (verdict is :next(_)
        or every at, entry in issued { ledgers.was_registered(series, at + 1, entry) })
  }

  // The rules found the draft under the number that's returned, and then the register was synced.
  claim if succeeds {
    last numbering.judge returned :repeat(result)
      and after numbering.judge returned _ { register.sync(series: draft.series) returned _ }
  }

  claim if succeeds {
    ledgers.Ledger.confirm(number: result, draft: draft) returned _
  }

  // A refusal is the rules' own, or else names a document in its way in another series. Either way,
  // the invoice behind it is on the disk.
  claim if fails Refusal.backdated(latest) {
    last numbering.judge returned :backdated(latest) and was_synced_since_judged(draft.series)
  }

  claim if fails Refusal.conflict(series, record) {
    ledgers.find_conflict(series: series, draft: Entry.of(draft)) returned some(record)
      or (series == draft.series
        and last numbering.judge returned :conflict(record.number)
        and was_synced_since_judged(series))
  }

  // What's in another series may follow this very draft, if the same bytes were issued meanwhile.
  // So a refusal in its name waits until the rules have seen the rest of our own series.
  claim if fails Refusal.conflict(series, _) and series != draft.series {
    (after find_in_another_series returned _ { ledgers.Ledger.catch_up returned _ })
      and last ledgers.Ledger.catch_up(ledger, _) returned _
      and last numbering.judge(issued, _) returned :next(_)
      and issued == ledger.entries
  }

  // A series is only called closed if nothing can be added to it, and if it then didn't have the
  // draft.
  claim if fails Refusal.closed {
    last closing.make_final(_, draft.series) returned mark
      and mark is not :open
      and (after closing.make_final returned _ { ledgers.load(series: draft.series) returned _ })
      and last numbering.judge returned verdict
      and verdict is not :repeat(_)
  }

  // It only gives the register a mark that the series has already.
  claim before marks.restore(_, series, number) {
    series == draft.series and last closing.make_final(_, series) returned :closed(number)
  }

  // Only a draft that no series has is turned away for a slip, so no invoice loses its retry.
  claim if fails Slip(_) {
    last numbering.judge(issued, _) returned _
      and (every invoice in issued { not numbering.is_in_the_way(invoice, Entry.of(draft)) })
      and is_in_no_other_series(draft)
  }

  // That uses no number, and leaves nothing behind.
  claim if fails Slip(_) { has_added_nothing() }

  claim if fails Slip(slip) {
    last Clock.now returned now and slips.find(draft, time.date(now)) == slip
  }

  entry = Entry.of(draft)
  found_slip = slips.find(draft, time.date(Clock.now()))
  copies.clear_leftovers(books)
  var longest_pause_ms = 10
  loop {
    invariant found_slip is none or has_added_nothing()

    mark = closing.make_final(books, draft.series)
    var ledger = ledgers.load(books, draft.series)

    // Asking first means that a retry or a refusal writes no copy, and works on a full disk.
    first_verdict = numbering.judge(ledger.entries, entry)
    if mark is not :open and first_verdict is not :repeat(_) { fail Refusal.closed }
    if draft.kind is :malformed and first_verdict is not :repeat(_) { fail Malformed {} }

    var conflict_elsewhere: Refusal? = none
    if first_verdict is :next(_) | :backdated(_) and found_slip is some(slip) {
      // An order that another series has isn't new, so it's refused as if it had no slip.
      conflict_elsewhere = find_in_another_series(books, draft, entry)
      if conflict_elsewhere is none {
        prove is_in_no_other_series(draft)
        fail slip
      }
    } else if first_verdict is :next(_) {
      if draft.kind is :correction(correction) { corrections.check(books, draft, correction) }
      conflict_elsewhere = copies.with_copy(
        books,
        draft,
        private_copy => contend(books, edit ledger, draft, private_copy),
      ) else none
    }

    // If that follows a twin of this draft, the twin was issued first, and so is there to be read.
    if conflict_elsewhere is not none { ledger.catch_up(books) }
    verdict = numbering.judge(ledger.entries, entry)

    // A refusal rests on an invoice whose writer may have been killed before syncing it.
    if verdict is :conflict(_) | :backdated(_) { books.sync(draft.series) }
    match verdict {
      :repeat(number) => {
        ledger.confirm(books, number, draft)
        if mark is :closed(last) { marks.restore(books, draft.series, last) }
        return number
      }
      :conflict(number) =>
        fail Refusal.conflict(draft.series, Record { number, entry: ledger.entries[number - 1] })
      :backdated(latest) => fail Refusal.backdated(latest)
      :next(_) => if conflict_elsewhere is some(conflict) { fail conflict }
    }

    // Someone removed our copy, or has begun to close the series.
    // Two rivals could remove each other's copies forever, so each waits a random, growing time.
    _ = tasks.sleep(1ms * Random.below(longest_pause_ms))
    longest_pause_ms = min(2 * longest_pause_ms, pause_limit_ms)
  }
}

spec fn has_added_nothing() -> Bool {
  invoices.add never called and io.Folder.make_folders never called
}

spec fn was_synced_since_judged(series: Series) -> Bool {
  after numbering.judge returned _ { io.Folder.sync(path: series) returned _ }
}

// Goes on until the ledger has the draft or rules it out, or else until the copy is removed or the
// series is being closed. It doesn't start if another series has a conflict, which it returns.
fn contend(
  books: io.Folder,
  edit ledger: Ledger,
  draft: Draft,
  private_copy: PrivateCopy,
) -> Refusal? {
  claim if succeeds { ledger.follows(old ledger) }
  claim if succeeds and result is not none {
    last find_in_another_series(_, draft, _) returned result
  }

  // The copy that it links existed before the other series were searched.
  claim before invoices.add(_, _, _, linked) {
    linked.name == private_copy.name and find_in_another_series(draft: draft) returned none
  }

  // It also existed before the series was found to be open.
  claim before invoices.add(_, series, _, _) { last marks.read_mark(_, series) returned :open }

  claim before register.list_series(_) { copies.remove_rivals(draft: draft) returned _ }

  // Our copy exists, so a `close` that hasn't made its mark by now will find the copy and remove
  // it.
  if marks.read_mark(books, draft.series) is not :open { return none }

  // Links in different series can't collide, so they don't keep one order out of two series. These
  // two steps do, since our own copy exists. Of two rivals, whichever made its copy second finds
  // the other's and removes it, and then sees the other's invoice if there's ever to be one.
  // That goes for two credit notes or two replacements too, since they have the same order.
  copies.remove_rivals(books, draft)
  entry = Entry.of(draft)
  if find_in_another_series(books, draft, entry) is some(conflict) { return conflict }

  books.make_folders(draft.series)
  register.make_room(books, draft.series)
  while numbering.judge(ledger.entries, entry) is :next(number) {
    invariant ledger.follows(old ledger)

    // The ledger stops at a closed series' last number, so there may be a file that it never gains.
    if marks.read_mark(books, draft.series) is not :open { break }

    // If the invoices before it weren't on the disk, a power cut could leave a hole behind ours.
    ledger.settle(books)
    match invoices.add(books, draft.series, number, private_copy) {
      :linked | :name_taken => ledger.catch_up(books)
      :copy_removed => break
    }
  }

  none
}

fn find_in_another_series(books: io.Folder, draft: Draft, entry: Entry) -> Refusal? {
  proved require entry == Entry.of(draft)
  claim before ledgers.find_conflict(_, _, _) { register.list_series returned _ }
  claim if succeeds and result is none { is_in_no_other_series(draft) }

  all_series = register.list_series(books)
  for done, series in all_series {
    invariant every earlier in all_series[..done] { is_ruled_out(earlier, draft) }

    if series != draft.series and ledgers.find_conflict(books, series, entry) is some(record) {
      return Refusal.conflict(series, record)
    }
  }

  none
}

spec fn is_in_no_other_series(draft: Draft) -> Bool {
  last register.list_series returned all_series
    and every series in all_series { is_ruled_out(series, draft) }
}

spec fn is_ruled_out(series: Series, draft: Draft) -> Bool {
  series == draft.series
    or ledgers.find_conflict(series: series, draft: Entry.of(draft)) returned none
}
