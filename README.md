# invoices

Gives simultaneous invoice writers on one Linux machine consecutive numbers, so that crashes and
retries leave no holes and no duplicates.

Build it with `stet build`, and put tmp/main on your PATH as `invoices`.

    $ mkdir books
    $ invoices init books
    $ echo '{"series":"FT2027","date":"2027-01-29","order":"PO-88","total":"123.00"}' > draft.json
    $ invoices issue books draft.json
    1
    $ invoices issue books draft.json
    1
    $ sed s/PO-88/PO-89/ draft.json | invoices issue books -
    2
    $ sed s/123/999/ draft.json | invoices issue books -
    invoices: refused: order PO-88 is already FT2027/000001.json, with different contents
    $ invoices audit books
    FT2027: the last number is 2
    no problems

`init` gives an existing folder its register, `.register/`, and the other commands refuse a folder
that has none. Books that have theirs need no `init`, and repeating it is harmless. It refuses a
folder that directly holds a file named like an invoice, since that's a series.

A draft is a JSON object with a `series` (ASCII letters, digits, `-`, `_` and `.`), a `date` and an
`order` reference, and whatever else you like, apart from `cancels` and `replaces`. It becomes the
invoice byte for byte, and its number is in the file's name. **A retry has to send the same bytes.**

A new order is turned away, and uses no number, if:
- it's dated more than seven days after today, by the machine's clock in UTC (exit 1).
- its reference has a character that Unicode calls default ignorable, a space other than U+0020,
  U+FFFD or half a surrogate pair, or isn't in the composed form, NFC (exit 2). `Enc/São João-7` is
  fine.

Neither rule applies to a retry or to the audit, and only the first to a credit note or a replacement.
References are compared exactly, so **other look-alikes count as different orders,** such as `PO-1`
with a Cyrillic O, a zero or an en dash.

| Exit code | Meaning |
|-|-|
| 0 | The number or the history was printed, or the audit found no problems |
| 1 | Refused: the reference has other contents, the date is before the series' latest or too far in the future, the series is closed, or a correction isn't allowed. For `history`, the order was never billed. For `close`, the series has never had a document |
| 2 | The command line, the draft, or the folder's or series' name is wrong, or the folder has no register |
| 3 | A file operation failed. As after a kill, the draft may have been issued, so submit it again, or the series closed, so close it again |
| 4 | An invoice was removed or changed, or the audit or `history` can't read one or finds it out of place, or a file or link is in a folder's place. For the audit and `close`, also a lost register |

The folder needs a local disk with hard links. For several users to share it, make it group-writable
and setgid, but not sticky, and use umask 002.

## Correcting an invoice
A credit note cancels a whole invoice, whose file and number stay. A replacement then bills the order
again, and may be cancelled and replaced in its turn. Both name the invoice, have its `order`, and
take the next number in any series. Amounts aren't checked.

    $ cat wrong.json refund.json right.json
    {"series":"FT","date":"2025-01-30","order":"PO-1","total":"1230.00"}
    {"series":"NC","date":"2025-01-31","order":"PO-1","cancels":"FT/000001.json","total":"-1230.00"}
    {"series":"FT","date":"2025-01-31","order":"PO-1","replaces":"FT/000001.json","total":"123.00"}
    $ invoices issue books wrong.json
    1
    $ invoices issue books right.json
    invoices: refused: FT/000001.json isn't cancelled, so it can't be replaced
    $ invoices issue books refund.json
    1
    $ invoices issue books right.json
    2
    $ invoices history books PO-1
    FT/000001.json 2025-01-30 cancelled
    NC/000001.json 2025-01-31 credit note
    FT/000002.json 2025-01-31 standing

Resubmitting any of the three still gives its own number. A credit note follows its invoice, and a
replacement follows the credit note. A new one is turned away, and uses no number, if:
- the named file was never issued, is a credit note, or is another order's (exit 1).
- that invoice already has a different credit note or replacement, even a removed one (exit 1).
- it replaces an invoice that isn't cancelled, or is dated before what it follows (exit 1).
- the document that it follows was removed or altered (exit 4).
- it has both fields, or a value that isn't spelled like `FT/000001.json` (exit 2). `null` is absent.

`history` changes nothing. It lists a removed or altered document too, and then names it on standard
error and exits with 4. Put `--` before a reference that begins with a dash.

**Invoices from before there were corrections** keep their orders and their retries, whatever fields
they have, and the register knows them for ordinary invoices. But **a file that isn't in the register
counts as a correction if it has one well-formed `cancels` or `replaces`,** and a rebuilt register
records it as one. If it's really an old invoice, the audit and `history` then name it as out of
place, and one with `cancels` can't be cancelled. To mend that, stop the writers, resubmit it so that
it's registered, and rename its link in `.register/` to drop the ending `_cancels_…` or `_replaces_…`.

## Closing a series
When its year is over, close the series. That prints its last number, and **there's no reopening.**

    $ invoices close books FT2026
    412
    $ invoices issue books late.json
    invoices: refused: FT2026 is closed
    $ sed s/FT2026/FT2027/ late.json | invoices issue books -
    1
    $ invoices audit books
    FT2026: closed, and the last number is 412
    FT2027: the last number is 1
    no problems

A closed series refuses every new draft, whatever its date, credit notes and replacements too, and
that uses no number. **Resubmitting a document that it already has still gives that one's number.**
Its invoices can be cancelled and replaced by documents in an open series.

There's no need to stop the writers: one that's running either has its invoice counted or is refused.
But a build from before `close` existed doesn't see that a series is closed, so replace those first.
If `close` is interrupted, run it again, since the series may or may not be closed, and its last
number may not be recorded yet. Closing it again prints the same number.
`close` prints no number, and closes nothing, if:
- the series has never had a document (exit 1).
- the name can't be a series', or the folder has no register (exit 2).
- the series has a missing invoice, or has lost its register (exit 4).

A series stays closed, at the same number, in any copy that has all of the books' files, and if it
loses its register. Its mark is kept twice, as files in `FT2026/.closed/` and in
`.register/FT2026/closed/`, and either is enough.

**If an earlier build closed a series, close it again.** It's still closed, but only by empty folders
in the register, and it's safe in such copies once `close` has printed its number again.

These can still reopen a series, and the audit won't say that it was ever closed:
- Losing both marks, by hand or in a copy that leaves out hidden files at every level. After an
  interrupted `close`, there may be only the one in the series' folder.
- Going back to a copy that was made before it was closed.
- Losing empty folders or the register, if only an earlier build has closed it.
- Running an earlier build on books that have lost its register, since that only reads the mark there.

### A file that's put into a closed series
A file past the last number was never issued, and no command registers it. `close` and the series'
retries still print their numbers. Submitting it is refused as closed, and a correction that would
follow it is refused in its name (exit 1). The audit names it as added. `history` lists it, but names
it and exits with 4. It keeps its order out of other series until you remove it, and then all is as
before it came.

An earlier build may have registered such a file. Then it still counts as an invoice, and as missing
if it's removed. To clear it, stop the writers, and remove its link in the register too:

    $ rm -f books/FT2026/000413.json books/.register/FT2026/000413_*

Only do that for numbers past the last that the audit gives. If a credit note was issued for the file,
that stays and keeps the order from being billed, and the audit says that it follows nothing.

## How it works
1. A writer saves a read-only copy of its draft in `.pending/`, and syncs it.
2. It hard links the copy as `FT2027/000003.json`. That's the moment of issue. If the name is taken,
   it reads what was issued, applies the rules again, and tries the next number.
3. It syncs the series' folder, makes a second link in `.register/`, syncs that, and prints.

No writer waits for another, even one that's suspended. Each that prints a number finishes the syncs
and the second links of any that died before it in that series. A copy is locked while its writer
lives, and every `issue` removes the unlocked ones. An `issue` lists the whole register, which took
0.2 s at 100,000 invoices and 4 s at a million. A correction lists it once more, to find the document
that it follows, and syncs and registers that one before its own link, unless its series has lost its
register.

`close` makes the mark, an empty file named `closing`, which a writer looks for once it has its copy,
and then removes that series' copies. So each writer sees the mark, or has made its link, or has nothing
left to link. `close` then syncs and registers the invoices, and records their count as another empty
file, `0412`. If it's killed halfway, the series' next writer removes the copies in its place.

## When someone removes an invoice
The register shows that it was issued, even if it was the latest, and still has its bytes. Its
series issues nothing until it's put back.

    $ rm -f books/FT2027/000002.json
    $ invoices audit books
    FT2027: the last number is 2
    FT2027/000002.json is missing
      order PO-89 of 2027-01-29 is kept as .register/FT2027/000002_2027-01-29_…
    1 problem
    $ ln books/.register/FT2027/000002_* books/FT2027/000002.json

The audit also reports invoices that were altered, are out of date order, or repeat an order. It names
a credit note or a replacement that repeats another, is dated before what it follows, or follows
nothing that was issued, and a file that was added to a closed series.

In an open series, removing the latest invoices leaves no trace if their links in the register are gone
too, or were never made. Unless the register was lost, the second is only so of a number that hasn't
been printed, and that no correction follows.
A removal in the middle of a race is detected, and not prevented. A document that has lost both links
is in no history, and if it's a credit note that nothing followed, its invoice can be credited again.

If a series' folder is a symbolic link and it has no register, the audit only mentions the link, and
counts no problem. The invoices behind it aren't checked, and their orders can be billed again in
another series.

## Copying books, and recovering a lost register
Stop the writers, and copy the folder itself, with `cp -a books new` or `rsync -aH books/ new/`.
Any other copy that has all of the files will do, such as a git clone, even without the empty
folders or the hard links. But first close again any series that an earlier build closed.

**Don't use `cp -r books/* new`,** which leaves the register behind. Closed series stay closed, but
such a copy needs `init`, and then fails the audit:

    $ invoices init new
    $ invoices audit new
    FT2027: the last number is 2
    FT2027 has lost its register
    1 problem

If you still have the original, copy it again. Otherwise keep the writers stopped, since a series'
next new order or retry rebuilds its register from whatever invoices are there. For each series:

1. Check the last number against the office's own records. Unless it's closed, nothing can show that
   later invoices were lost, and their numbers would be given out again. Put back any that are missing.
2. Resubmit one of its invoices, as in `invoices issue new new/FT2027/000002.json`. If that's
   interrupted, repeat it until it prints the number, since the audit accepts a half-built register.
3. If it was closed and the audit doesn't say so, close it again, and check the number.
4. Audit again.

## What's proved and what's tested
**Proved of the rules,** given the documents that a writer has found
- A new draft gets the next number. A resubmitted one gets its original number, however many have
  followed, even if it's an old invoice that now reads as a correction.
- The numbering rules refuse a draft for just two reasons: it's dated before the series' latest, or
  it clashes with another document. An ordinary invoice clashes with any document of its order, and
  a correction with the same kind of correction of the same invoice. So within a series no date goes
  backward, and an order only comes again in a new correction.
- A credit note is only allowed after the invoice that it names, and a replacement after that
  invoice's credit note. Neither may be dated before what it follows, or name or follow a file that
  was found past a closed series' last number. The reason for a refusal is true of the document that
  it names.
- A document that's allowed, and clashes with none, never gives an order a second standing invoice,
  or an invoice a second credit note.

References, contents and the names of invoices are compared by 128 bits of their SHA-256.

**Proved of each run of `issue`**
- It numbers the draft by those rules, against every invoice up to the highest number that the
  series' folder or its register listed. In a closed series it stops at the recorded last number, or
  after those that the register already has, so it neither numbers nor registers a later file.
- The invoice is a synced copy of the draft's exact bytes. It only gets its number if:
  - the series' folder has been synced since the earlier invoices were found, and its folder in the
    register is on the disk.
  - the draft is dated at most seven days after the clock, and wasn't read as malformed.
  - an ordinary invoice's reference meets the Unicode rules above.
  - a correction has been allowed by the rules, and the document that it follows has been read
    intact and its folder synced. If that series was found to have a register, the document is in
    it, and it has been synced.
  - since making its copy, the writer has read the series as open.
  - since making its copy, it has also removed the copies that are named for this order in other
    series, and has then searched those series and found no clash.
- Before it prints the number, the series' folder has been synced, that invoice and all before it
  are in the register, and the register has been synced.
- A draft that it can read is only turned away for one of these reasons, apart from damage or a
  failed file operation:
  - It's too far in the future, or breaks the Unicode rules, and no document clashes with it. Then
    nothing has been linked, and no folder made.
  - Its `cancels` or `replaces` was read as malformed, and it isn't a retry.
  - The series was read as closed, and after that didn't have the draft. If `close` hadn't finished,
    the writer has first synced the mark and removed the copies that are named for that series.
  - The rules above refuse it, or it clashes with a document in another series. The document behind
    the refusal is in the register, or its folder has been synced. For a correction that names a file
    outside its order, that sync and the reason given are only tested.
- Before it's refused for a document in another series, it reads what its own has gained, and the
  rules still find the draft new.
- A retry that the rules have found is never put to the rules for corrections.

**Checked on every call of `issue`,** with a proof that it prints no number otherwise: the invoice has
been read back with exactly the draft's bytes, and the register shows no different invoice under that
number or an earlier one.

**Proved of each run of the other commands**
- `close` only closes a series that has a folder in the register, and an invoice for every number up
  to the highest listed, or to the last number if that's recorded. It registers no later file that
  the register doesn't have. **It goes by the files' names, and doesn't read the registered invoices
  back,** so run the audit first.
- `close` prints the last number that's recorded in the mark. If there's none yet, it makes and syncs
  the mark, removes the copies that are named for that series and no others, and only then counts the
  invoices. Before it prints, the invoices, their links in the register and that number are synced,
  and the number is a file's name both in the series' folder and in the register.
- The audit only exits with 0 if, in each series, it has read an invoice for every number up to the
  highest listed, each registered one is unchanged, and a series with invoices has a folder in the
  register.
- `history` only exits with 0 if it found a document, and has read each that it found intact.
- `init` makes nothing but `.register/`, and only exits with 0 once that's synced. No other command
  works in a folder until it has found `.register/` there.

**Proved of the whole program**
- It never renames a file, and only writes to one while it makes a copy. Outside `.pending/` it
  removes nothing, and adds only folders, hard links and closed series' marks.
  The audit and `history` only read.
- Each link is either a new invoice, or the register's link to an invoice whose folder has been
  synced, or to a copy of that invoice. The register's is named for what was found at that number.

**Where the proofs stop**
- The proofs about a run cover its own steps and their order. They don't model the disk or the other
  writers, so they trust the kernel to give a name to one link only, and to keep what was synced. A
  command that always failed would satisfy them.
- They take on trust what's read from the folder. So these are only tested: reading and hashing a
  draft, telling whether it's a correction, listing the series and their files, finding all of an
  order's documents and telling which are past a last number, reading a series' mark, and how files
  are named. That includes that a copy's name shows its order and its series, which is how rivals and
  `close` find it.

**Only tested**
- That the proved steps add up to the promises: races, kills, power cuts and a failing disk leave no
  hole, duplicate, partial invoice or backward date, a refusal uses no number, and an order stays
  out of a second series. The tests simulate those faults under up to three writers, whose drafts
  share or differ in order, contents, date and series. The scripts in test/ race and kill real
  processes, and check the order of the syncs and links.
- That a writer that's held up gets the number that the same bytes got meanwhile, whatever follows.
- That rival corrections in different series end with one credit note or replacement, that no power
  cut leaves one without what it follows, and that the audit and `history` are right beside writers.
- That the number which `close` prints stays the last under races, kills, power cuts and a failing
  disk, in copies and without the register, that other series go on, and what the audit says of a
  closed series.
- What each command says of a file past a closed series' last number, and that removing it undoes all.
- That a removed document is missed once a correction follows it, wherever its own writer was killed.
- What `history` prints, and which corrections the audit names.
- That a valid draft is issued, that a sound folder passes the audit, and what the audit's report
  says. Generated histories of drafts, corrections, closings, refusals, removals, repairs, copies and
  changes of the clock over three series are compared with a plain model after every step.
- That no kill, power cut or running writer makes a register look lost, and that a lost one is rebuilt.
- Which folders `init` refuses, and that it's harmless beside writers.
- That half a surrogate pair is rejected, and that an invoice with a flawed reference can still be read.
- Clearing leftover copies, syncing the folder's own name, and which exit code a failure gets.

Of sharing a folder between users, only registering another user's invoice is tested: in a
simulation, and against the real kernel if the scripts are run as root.
