# Notes

## Open questions about the spec
None.

## Rules that must always hold
1. The numbers in a series run 1, 2, 3 with no holes, and each has one complete invoice, whenever a
   writer is killed or the power fails.
2. A number that I've been given is mine for good: my invoice is on the disk, nothing changes or
   removes it, and nobody else gets that number.
3. An order never has two standing invoices, and no invoice is credited twice, even when writers race
   in different series. If I resubmit any document, I get its original number back, even when two
   retries race, whatever has followed it, and after its series is closed.
4. The same reference with different contents is refused, and uses up no number. The only exceptions
   are one credit note for each of the order's invoices, and one replacement for each that's cancelled.
5. Dates never go backward in a series. A draft that's dated before the latest invoice is refused,
   and uses up no number.
6. If someone removes an invoice by hand, even the latest, the audit tells me which.
7. If I'm refused because of an invoice, that invoice is on the disk.
8. No number is ever issued in a folder that wasn't set up as books.
9. A new order that's dated more than seven days after today, in UTC, is refused. It uses up no
   number, and can be corrected and sent again. An issued invoice never loses its retry to the clock.
10. If a series has invoices but no folder in the register, the audit tells me. `init` doesn't hide
    that, and no kill, power cut or running writer causes it.
11. A new reference with an invisible or garbled character, an odd space, or a spelling that isn't
    NFC is rejected. It uses up no number, and can be corrected and sent again. An issued invoice
    never loses its retry to that rule, and can still be cancelled and replaced.
12. No kill or power cut leaves a credit note without its invoice, or a replacement without its credit
    note. Neither is dated before the document that it follows, or is issued while that's removed
    or altered. By then that document is as safe from a removal as one whose number was printed,
    unless its series has lost its register.
13. An invoice from before there were credit notes keeps its order and its retry, whatever its fields.
14. `history` changes nothing, and shows an order as it stood at some moment. It lists a removed or
    altered document too, and tells me which.
15. The audit names each document that repeats a credit note or a replacement, is dated before the
    one that it follows, or follows nothing that was issued. No running writer causes that.
16. Once `close` has printed a number, that's the series' last for good, even if writers were running
    or the power then fails. Closing it again prints the same number. That holds in any copy that
    has all of the books' files, and after the series' register is lost.
17. A closed series refuses every new document, and that uses up no number. Once it has refused
    one, it stays closed, and no writer that was already running adds to it.
18. Closing one series holds up no other. Its invoices can still be cancelled and replaced there.
19. A file past a closed series' last number that the register doesn't have, a stray, was never issued.
    No command registers it, gives its number or issues a correction that follows it. It stops no retry
    and no `close`, and once it's removed, all is as before it came.

## Other rules
- A folder counts as books if it has a folder named `.register`, whoever made that, even a mistaken
  `issue` from before `init` existed. A file or a link of that name stops `init` and a writer with 4,
  and the audit and `history` with 3.
- `init` refuses a folder that holds a file or a link named like an invoice, even if it has a
  register. A folder of such a name doesn't count, since it may be a series.
- A reference is unique in the whole folder. So companies whose references overlap need a folder
  each.
- References and series are compared exactly, so `po-1` isn't `PO-1`. A reference is a JSON string
  that isn't blank, has no control characters, and has no space at either end.
- References that differ only in half a surrogate pair are the same, since each half reads as U+FFFD.
- A series has at most 255 characters and doesn't begin with a dot, since it names a folder.
- A draft may have the same date as the latest invoice. A resubmission is never refused for its date.
- A series that already has an invoice far in the future takes no other until a week before then.
- An order is new if no series has it. Its reference is checked first, then whether its date is in
  the future, and then whether it's before the latest.
- A refused draft doesn't reserve its reference, so it can be corrected and submitted again.
- A retry or a refusal within a series writes no copy, so a full disk doesn't usually stop it.
- A series with a missing invoice refuses every draft, retries too. Other series go on, and still
  refuse the missing invoice's order.
- An altered invoice counts as it was registered. It fails its own retry, but stops no new order.
- If an invoice is removed just as another writer is about to try its number, that writer's link may
  succeed. It then exits with 4 and prints no number, and the audit names both orders. To mend it,
  remove the newcomer and its link in the register, and put the first invoice back. Any writer that
  was already running and links after the newcomer exits with 4 too. If its invoice repeats an order
  or is backdated, the audit says so once the first is back.
- If an invoice is removed before its own writer has registered it, the newcomer may print that
  number, and it's the first writer that exits with 4. Then keep the newcomer, remove the link whose
  copy the audit calls altered, and submit the first draft again.
- The audit passes a half-rebuilt register, in which the latest invoice is unguarded until the series'
  next new order or retry.
- A refused draft doesn't rebuild a lost register, and nor does a correction in another series.
  One with a plain file in its place counts as lost.
- Files that aren't named like an invoice are ignored, by the audit too, and so are stray files in
  the register. But one that's in the place of a folder that a writer needs stops it with 4, before
  a number is used.
- If part of the register or a series' folder can't be listed, the audit and every new order fail
  with 3. A symbolic link in place of a register's folder stops them too: the audit with 3, and a
  writer with 4.
- A folder or a symbolic link in an invoice's place counts as damage, as does a series' folder that
  has been replaced by a link.
- A draft that gives `cancels` or `replaces` twice exits with 2, since it can be read in two ways.
- A draft with neither field is refused in the name of its order's first invoice, not of a correction.
- A replacement in another series needs its credit note intact, and not the invoice that it replaces.
- A named file with no link in the register counts as removed (4) if it's gone and its series has a
  later number, or if it's no longer an invoice. If it's gone and was the latest, it was never issued (1).
- `history` also exits with 4 for a document that the audit would name for its place in the order,
  and for any file that it can't read and that may be the order's.
- A file that isn't in the register is a correction if it has one well-formed `cancels` or `replaces`.
  An old invoice that's taken for one keeps its order and its retry, but the audit names it.
- An invoice that has a replacement can't be credited (1), even if its credit note has left no trace.
- A cancelled invoice can't be replaced while its order has another that stands (1).
- `close` waits for no writer. A running one either has its invoice counted, or is refused.
- A `close` that's interrupted, or that meets a removal while it runs, may leave the series closed.
  The audit only calls it closed once no running writer can add to it.
- A retry that rebuilds a closed series' register puts the mark back there too. Only `close` puts
  one back in the series' own folder.
- `close` looks for missing invoices as a writer does, by their names. An altered one doesn't stop it.
- A closed series' last invoice counts as missing even if both of its links are gone, for `close`,
  the audit and drafts for that series.
- Until an interrupted `close` is run again, the series may have no recorded last number, and then a
  file that's put into it counts as an invoice.
- The audit only says of a stray that it was added, whatever it holds. It names a correction that
  follows one too, which an earlier build may have issued.
- A stray still counts in the states that `history` shows, and against its order's other corrections:
  a stray credit note blocks a real one, and a stray invoice blocks a replacement, until it's removed.
- Registered files past the last number only count for `issue` and `close` as far as they run on
  from it with no gap in the register.
