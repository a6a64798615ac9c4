# Reviews

## 2027-01-06, at 64ae02d
One minor bug, which takes a file put in by hand. No race, kill or failing call left a hole or a
duplicate, or changed a closed series' last number.

**Tried,** on the built program:
- Odd JSON, dates at the edges, odd names of series, stray files, links, pipes and nested books.
- 500 writers at once, 60 rivals for one order or credit note, and rivals beside 200,000 invoices,
  which took 6 s at most.
- 250 rounds of `close` beside writers, corrections and audits, some of them killed or suspended.
- A kill, EIO, ENOSPC and EACCES at each file operation of `issue`, `close`, `audit` and `history`,
  each followed by a retry and an audit.
- Copies of closed books by `cp -a`, `cp -r`, `tar` and zip, which all stayed closed.

Real power cuts, `rsync`, a second user and removals in the middle of a race weren't tried.

### Bug: a file put into a closed series becomes an issued invoice
    d() { echo "{\"series\":\"${2:-FT}\",\"date\":\"2026-12-30\",\"order\":\"$1\"}"; }
    mkdir books; invoices init books
    d PO-1 | invoices issue books -      # 1
    d PO-2 | invoices issue books -      # 2
    invoices close books FT              # 2
    d PO-3 > books/FT/000003.json        # by hand; the audit rightly names it
    invoices close books FT              # 2; a retry of PO-1 here does the same harm
    rm books/FT/000003.json

**The right answer:** the series is whole again. The audit passes, `close` prints 2, PO-1's retry
prints 1, and PO-3 can be billed in an open series. No writer ever issued number 3, and NOTES.md says
that such a file doesn't change the last number (see also rules 3 and 16). Without the second
`close`, the audit does pass, and `close` prints 2.

**What it did:** the audit says "the last number is 2" and then "FT/000003.json is missing". `close`
and PO-1's retry exit with 4, and `d PO-3 G` is refused as "already FT/000003.json". The audit now
fails with the file or without it, until a link is removed from `.register/FT/`, which no page says.

Two more forms, while the file is there:
- `d PO-3 | invoices issue books -` prints **3** and exits with 0, after `close` has printed 2.
- If the file is `000005.json`, `close` and PO-1's retry exit with 4 and call `FT/000003.json`
  missing, though the series ended at 2.

### For the owner to decide
README.md or NOTES.md names each of these gaps. All were seen, and could hurt. The worst come first.
1. **A copy that drops empty folders reopens a series, and nothing warns of it.** In a git clone of
   books closed at 2, a draft of 2027-01-05 got 3. The audit said "no problems" before and after.
2. **So does a lost register, and the first writer wipes out the warning.** After
   `rm -r books/.register/FT` the audit reports the loss. After one retry or late draft it says "no
   problems", and the series is open. The late draft got 3.
3. **A build from before `close` still issues in a closed series.** It printed 3. The audit names
   that invoice, but the order can't then be billed in this year's series, and no mend is given.
4. **`close` doesn't check contents.** It closed a series for good, with exit 0, whose last invoice
   was cut to nothing or replaced by a folder. Only the audit tells.
5. **Removing both links of the latest document leaves no trace in an open series.** Its number went
   to another order, or a second credit note was issued. With a half-built register, removing the
   file is enough, and `close` then printed 2 for a series that had reached 3.
6. **In a closed series the audit names that loss, but the other commands miss it.** A credit note
   was told that the invoice "was never issued", and its order was billed again in another series.
7. **A series behind a symbolic link, with no register, passes the audit.** Its order was billed
   again, and `close` said that it "has never had a document".
8. **Look-alike references are billed twice,** as with `PO-1` and a Cyrillic O, an en dash, or a
   blank Braille cell (U+2800) at its end.
9. **An old credit note under a made-up reference doesn't stop a real one** for the same invoice.
