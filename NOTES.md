# Notes

## Open questions about the spec
- **Should a register that a wrong `issue` once made count as setting a folder up?** It does, since
  books that have a register need no `init`. So if `issue books/FT` was ever run before `init`
  existed, it works there until books/FT/.register is moved away by hand.
- **Should the audit report a half-rebuilt register?** It only looks for the series' folder there,
  which a rebuild makes first. If that writer is killed, the audit passes, and the latest invoice is
  unguarded until the series' next new order or retry.
- **Are references that differ only in half a surrogate pair the same?** Each half reads as U+FFFD,
  and that's what the register has. So if one is already invoiced, the other is refused with 1 as its
  changed draft, and not with 2 as a new reference. Neither uses a number.

## Rules that must always hold
1. The numbers in a series run 1, 2, 3 with no holes, and each has one complete invoice, whenever a
   writer is killed or the power fails.
2. A number that I've been given is mine for good: my invoice is on the disk, nothing changes or
   removes it, and nobody else gets that number.
3. No order is invoiced twice. If I resubmit it, I get its original number back, even when two
   retries race.
4. The same reference with different contents is refused, and uses up no number.
5. Dates never go backward in a series. A draft that's dated before the latest invoice is refused,
   and uses up no number.
6. If someone removes an invoice by hand, even the latest, the audit tells me which.
7. If I'm refused because of an invoice, that invoice is on the disk.
8. No number is ever issued in a folder that wasn't set up as books.
9. A new order that's dated more than seven days after today, in UTC, is refused. It uses up no
   number, and can be corrected and sent again. An issued invoice never loses its retry to the clock.
10. If a series has invoices but no folder in the register, the audit tells me. `init` doesn't hide
    that, and no kill, power cut or running writer causes it.
11. A new reference with an invisible or garbled character, an odd space, or a spelling that isn't
    NFC is rejected. It uses up no number, and can be corrected and sent again. An issued invoice
    never loses its retry to that rule.

## Other rules
- A folder counts as books if it has a folder named `.register`, whoever made that. A file or a link
  of that name stops `init` and a writer with 4, and the audit with 3.
- `init` refuses a folder that holds a file or a link named like an invoice, even if it has a
  register. A folder of such a name doesn't count, since it may be a series.
- A reference is unique in the whole folder. So a credit note needs one of its own, and companies
  whose references overlap need a folder each.
- References and series are compared exactly, so `po-1` isn't `PO-1`. A reference is a JSON string
  that isn't blank, has no control characters, and has no space at either end.
- A series has at most 255 characters and doesn't begin with a dot, since it names a folder.
- A draft may have the same date as the latest invoice. A resubmission is never refused for its date.
- A series that already has an invoice far in the future stays closed until a week before that date.
- An order is new if no series has it. Its reference is checked first, then whether its date is in
  the future, and then whether it's before the latest.
- A refused draft doesn't reserve its reference, so it can be corrected and submitted again.
- A retry or a refusal within a series writes no copy, so a full disk doesn't usually stop it.
- A series with a missing invoice refuses every draft, retries too. Other series go on, and still
  refuse the missing invoice's order.
- An altered invoice counts as it was registered. It fails its own retry, but stops no new order.
- If an invoice is removed just as another writer is about to try its number, that writer's link may
  succeed. It then exits with 4 and prints no number, and the audit names both orders. To mend it,
  remove the newcomer and its link in the register, and put the first invoice back. Any writer that
  was already running and links after the newcomer exits with 4 too. If its invoice repeats an order
  or is backdated, the audit says so once the first is back.
- If an invoice is removed before its own writer has registered it, the newcomer may print that
  number, and it's the first writer that exits with 4. Then keep the newcomer, remove the link whose
  copy the audit calls altered, and submit the first draft again.
- A refused draft doesn't rebuild a lost register. One with a plain file in its place counts as lost.
- Files that aren't named like an invoice are ignored, by the audit too, and so are stray files in
  the register. But one that's in the place of a folder that a writer needs stops it with 4, before
  a number is used.
- If part of the register or a series' folder can't be listed, the audit and every new order fail
  with 3. A symbolic link in place of a register's folder stops them too: the audit with 3, and a
  writer with 4.
- A folder or a symbolic link in an invoice's place counts as damage, as does a series' folder that
  has been replaced by a link.
