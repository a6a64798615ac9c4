# Reviews

## 2027-01-06, at 64ae02d
One minor bug, which takes a file put in by hand. No race, kill or failing call left a hole or a
duplicate, or changed a closed series' last number.

**Tried,** on the built program:
- Odd JSON, dates at the edges, odd names of series, stray files, links, pipes and nested books.
- 500 writers at once, 60 rivals for one order or credit note, and rivals beside 200,000 invoices,
  which took 6 s at most.
- 250 rounds of `close` beside writers, corrections and audits, some of them killed or suspended.
- A kill, EIO, ENOSPC and EACCES at each file operation of `issue`, `close`, `audit` and `history`,
  each followed by a retry and an audit.
- Copies of closed books by `cp -a`, `cp -r`, `tar` and zip, which all stayed closed.

Real power cuts, `rsync`, a second user and removals in the middle of a race weren't tried.

### Bug: a file put into a closed series becomes an issued invoice
    d() { echo "{\"series\":\"${2:-FT}\",\"date\":\"2026-12-30\",\"order\":\"$1\"}"; }
    mkdir books; invoices init books
    d PO-1 | invoices issue books -      # 1
    d PO-2 | invoices issue books -      # 2
    invoices close books FT              # 2
    d PO-3 > books/FT/000003.json        # by hand; the audit rightly names it
    invoices close books FT              # 2; a retry of PO-1 here does the same harm
    rm books/FT/000003.json

**The right answer:** the series is whole again. The audit passes, `close` prints 2, PO-1's retry
prints 1, and PO-3 can be billed in an open series. No writer ever issued number 3, and NOTES.md says
that such a file doesn't change the last number (see also rules 3 and 16). Without the second
`close`, the audit does pass, and `close` prints 2.

**What it did:** the audit says "the last number is 2" and then "FT/000003.json is missing". `close`
and PO-1's retry exit with 4, and `d PO-3 G` is refused as "already FT/000003.json". The audit now
fails with the file or without it, until a link is removed from `.register/FT/`, which no page says.

Two more forms, while the file is there:
- `d PO-3 | invoices issue books -` prints **3** and exits with 0, after `close` has printed 2.
- If the file is `000005.json`, `close` and PO-1's retry exit with 4 and call `FT/000003.json`
  missing, though the series ended at 2.

### For the owner to decide
README.md or NOTES.md names each of these gaps. All were seen, and could hurt. The worst come first.
1. **A copy that drops empty folders reopens a series, and nothing warns of it.** In a git clone of
   books closed at 2, a draft of 2027-01-05 got 3. The audit said "no problems" before and after.
2. **So does a lost register, and the first writer wipes out the warning.** After
   `rm -r books/.register/FT` the audit reports the loss. After one retry or late draft it says "no
   problems", and the series is open. The late draft got 3.
3. **A build from before `close` still issues in a closed series.** It printed 3. The audit names
   that invoice, but the order can't then be billed in this year's series, and no mend is given.
4. **`close` doesn't check contents.** It closed a series for good, with exit 0, whose last invoice
   was cut to nothing or replaced by a folder. Only the audit tells.
5. **Removing both links of the latest document leaves no trace in an open series.** Its number went
   to another order, or a second credit note was issued. With a half-built register, removing the
   file is enough, and `close` then printed 2 for a series that had reached 3.
6. **In a closed series the audit names that loss, but the other commands miss it.** A credit note
   was told that the invoice "was never issued", and its order was billed again in another series.
7. **A series behind a symbolic link, with no register, passes the audit.** Its order was billed
   again, and `close` said that it "has never had a document".
8. **Look-alike references are billed twice,** as with `PO-1` and a Cyrillic O, an en dash, or a
   blank Braille cell (U+2800) at its end.
9. **An old credit note under a made-up reference doesn't stop a real one** for the same invoice.

## 2027-01-06, second review, at 562473a
One bug, in a race that needs nothing done by hand. The code is as it was at the review above.

**Tried,** on the built program:
- `issue`, `close`, `history` and `audit`, each paused before every open, listing, link and removal in
  turn while up to five commands ran, in 83,000 runs. Then 24,000 random runs with two paused at
  once, some with a kill. Answers and files were compared with running the commands one at a time,
  and an audit had to pass. Only the bug below differed.
- 36,000 removals in the middle of a race. No number was printed for two drafts, and the audit named
  each lost invoice whose number had been printed. Both of NOTES.md's mends for such races worked.
- Latin-1 names, odd things in `.pending/`, closed or full standard output, SIGTERM, SIGINT and
  SIGHUP, references and series named like flags, a 1 GB draft, deep JSON, and 1,500 series.

Real power cuts, `rsync` and a second user still weren't tried.

### Bug: a racing retry is refused for "different contents" once its invoice has been cancelled
`strace` only stands in for a slow disk here, by holding one sync for two seconds.

    d() { echo "{\"series\":\"$1\",\"date\":\"2026-12-30\",\"order\":\"PO-1\"$2}"; }
    mkdir books; invoices init books
    d FT > a.json
    strace -o /dev/null -e inject=fsync:delay_enter=2s:when=3 invoices issue books a.json &
    sleep 1
    invoices issue books a.json                                    # 1
    d NC ',"cancels":"FT/000001.json"' | invoices issue books -    # 1
    wait $!

**The right answer:** the slow writer prints 1 and exits with 0, since its draft is FT/000001.json
byte for byte. SPEC.md says that a resubmitted order gets its original number back "even when two
retries race", and rule 3 of NOTES.md adds "whatever has followed it".

**What it did:** it exited with 1, and said "refused: order PO-1 is already FT/000001.json, with
different contents". That's false, and exit 1 tells a script that its draft wasn't issued and that
retrying is no use. The books stay sound, and submitting it once more does print 1.

It also happens if the credit note is in FT and the replacement is in another series, and if FT is
closed meanwhile. It needs no `strace`: with 24 scripts at once, half of them under `nice`, each
sending the same invoice and then its credit note, 67 of 600 orders met it. With 8 scripts and no
`nice`, none did.

### For the owner to decide
Both were seen, and README.md names or implies each. They add to the nine above.

10. **An invoice can be credited and still be unguarded.** Its writer was killed between its two
    links. `history` then listed it, and a credit note in another series cancelled it, but neither
    registered it. After one `rm`, PO-2 got its number, so the credit note names another order's
    invoice, and PO-1's retry is refused. The audit names the credit note, and not the lost invoice.
11. **Overwriting an invoice in place destroys the register's copy too,** since they're one file.
    Root can do that with `>`, despite the read-only mode. The audit reports it, but the bytes are
    gone, and the invoice can't be retried or cancelled until they're found elsewhere.
