# Notes

## Open questions about the spec
None.

## Rules that must always hold
1. The numbers in a series run 1, 2, 3 with no holes, and each has one complete invoice, whenever a
   writer is killed or the power fails.
2. A number that I've been given is mine for good: my invoice is on the disk, nothing changes or
   removes it, and nobody else gets that number.
3. If I resubmit any document, I get its original number back. That's so when two retries race,
   whatever has followed it, after its series is closed, and even if its date, its reference or its
   fields would be turned away in a new draft.
4. A draft that's turned away uses up no number and reserves no reference, so I can correct it and
   send it again. If that's because of an invoice, that invoice is on the disk.
5. The same reference with different contents is refused. The only exceptions are one credit note for
   each of the order's invoices, and one replacement for each that's cancelled. So an order never has
   two standing invoices, and no invoice is credited twice, even when writers race in different series.
   An invoice from before there were credit notes keeps its order, whatever its fields.
6. Dates never go backward in a series: a new draft that's dated before the latest invoice is refused.
   So is one that's dated more than seven days after today, in UTC.
7. A new reference with an invisible or garbled character, an odd space, or a spelling that isn't NFC
   is rejected. An issued invoice that has one can still be cancelled and replaced.
8. No number is ever issued in a folder that wasn't set up as books.
9. No kill or power cut leaves a credit note without its invoice, or a replacement without its credit
   note. Neither is dated before the document that it follows, or is issued while that's removed or
   altered. By then that document is as safe from a removal as one whose number was printed, unless
   its series has lost its register.
10. The audit names an invoice that was removed by hand, even the latest, and a series that has
    invoices but no folder in the register, which `init` doesn't hide. It names each document that
    repeats a credit note or a replacement, is dated before the one that it follows, or follows nothing
    that was issued. No kill, power cut or running writer causes any of those.
11. `history` changes nothing, and shows an order as it stood at some moment. It lists a removed or
    altered document too, and tells me which.
12. A closed series refuses every new document. Once it has refused one, or `close` has printed its
    last number, it stays closed at that number, even if writers were running or the power then fails.
    Closing it again prints the same number. That holds in any copy that has all of the books' files,
    and after the series' register is lost.
13. Closing one series holds up no other. Its invoices can still be cancelled and replaced there.
14. A file past a closed series' last number that the register doesn't have, a stray, was never issued.
    No command registers it, gives its number or issues a correction that follows it. It stops no retry
    and no `close`, and once it's removed, all is as before it came.

## Other rules
A number in brackets is an exit code.

### Drafts
- A reference is unique in the whole folder, so companies whose references overlap need a folder each.
- A reference is a JSON string that isn't blank, has no control characters, and has no space at either
  end. Two that differ only in half a surrogate pair are the same, since each half reads as U+FFFD.
- A series is compared exactly, has at most 255 characters and doesn't begin with a dot.
- A series that already has an invoice far in the future takes no other until a week before then.
- An order is new if no series has it. Its reference is checked first, then whether its date is in
  the future, and then whether it's before the latest.
- A retry or a refusal within a series writes no copy, so a full disk doesn't usually stop it.

### Corrections
- A draft that gives `cancels` or `replaces` twice is rejected (2), since it can be read in two ways.
- A draft with neither field is refused in the name of its order's first invoice, not of a correction.
- A replacement in another series needs its credit note intact, and not the invoice that it replaces.
- A named file with no link in the register counts as removed (4) if it's gone and its series has a
  later number, or if it's no longer an invoice. If it's gone and was the latest, even in a closed
  series, it was never issued (1).
- An invoice that has a replacement can't be credited (1), even if its credit note has left no trace.
- A cancelled invoice can't be replaced while its order has another that stands (1).
- `history` also exits with 4 for a document that the audit would name for its place in the order,
  and for any file that it can't read and that may be the order's.

### Closed series
- A `close` that meets a removal while it runs may leave the series closed.
- After an interrupted `close`, the audit only calls the series closed once no running writer can add
  to it. Until its last number is recorded, a file that's put into it counts as an invoice.
- A retry that rebuilds a closed series' register puts the mark back there too. Only `close` puts
  one back in the series' own folder.
- A closed series' last invoice counts as missing even if both of its links are gone, for `close`,
  the audit and drafts for that series.
- The audit only says of a stray that it was added, whatever it holds.
- A stray still counts in the states that `history` shows, and against its order's other corrections:
  a stray credit note blocks a real one, and a stray invoice blocks a replacement, until it's removed.
- Registered files past the last number only count for `issue` and `close` as far as they run on
  from it with no gap in the register.

### Removed and altered invoices, and lost registers
- A series with a missing invoice refuses retries too. Other series go on, and still refuse the
  missing invoice's order.
- An altered invoice counts as it was registered. It fails its own retry, but stops no new order.
- If an invoice is removed just as another writer is about to try its number, that writer's link may
  succeed. It then exits with 4 and prints no number, and the audit names both orders. To mend it,
  remove the newcomer and its link in the register, and put the first invoice back. Any writer that
  was already running and links after the newcomer exits with 4 too. If its invoice repeats an order
  or is backdated, the audit says so once the first is back.
- If an invoice is removed before its own writer has registered it, the newcomer may print that
  number, and it's the first writer that exits with 4. Then keep the newcomer, remove the link whose
  copy the audit calls altered, and submit the first draft again.
- In a half-rebuilt register, the latest invoice is unguarded until the series' next new order or
  retry. If it's removed before then, neither the audit nor `close` misses it.
- A refused draft doesn't rebuild a lost register, and nor does a correction in another series.
  One with a plain file in its place counts as lost.

### Other things in the folder
- A folder counts as books if it has a folder named `.register`, whoever made that. A file or a link
  of that name stops `init` and a writer (4), and the audit and `history` (3).
- `init` refuses a folder that holds a file or a link named like an invoice, even if it has a
  register. A folder of such a name doesn't count, since it may be a series.
- Files that aren't named like an invoice are ignored, by the audit too, and so are unrelated files in
  the register. But one that's in the place of a folder that a writer needs stops it (4), before a
  number is used.
- If part of the register or a series' folder can't be listed, the audit and every new order fail (3).
  A symbolic link in place of a register's folder also stops the audit (3) and a writer (4).
- A folder or a symbolic link in an invoice's place counts as damage, as does a series' folder that
  has been replaced by a link.
