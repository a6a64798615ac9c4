# invoices

This command gives invoices consecutive numbers, for an office in which several billing scripts run
at once on one Linux machine. A script hands it a finished draft and gets back the invoice's number.
Crashes and retries leave no holes and no duplicates. The invoices are plain files in a shared
folder, which this page calls the books.

Build it with `stet build`, and put tmp/main on your PATH as `invoices`. The examples below run in
order, from an empty folder.

## Issuing an invoice
Set up a folder as books with `init`, and then give each draft to `issue`, as a file or on standard
input. If you submit the same draft again, you get the same number.

    $ mkdir books
    $ invoices init books
    $ echo '{"series":"FT2025","date":"2025-12-29","order":"PO-1","total":"1230.00"}' > draft.json
    $ invoices issue books draft.json
    1
    $ invoices issue books draft.json
    1
    $ sed s/PO-1/PO-2/ draft.json | invoices issue books -
    2
    $ sed s/1230/123/ draft.json | invoices issue books -
    invoices: refused: order PO-1 is already FT2025/000001.json, with different contents
    $ cat books/FT2025/000002.json
    {"series":"FT2025","date":"2025-12-29","order":"PO-2","total":"1230.00"}
    $ invoices audit books
    FT2025: the last number is 2
    no problems

A draft is a JSON object with a `series` (ASCII letters, digits, `-`, `_` and `.`), a `date` and an
`order` reference, and whatever else you like, apart from `cancels` and `replaces`. It becomes the
invoice byte for byte, and its number is in the file's name. **A retry has to send the same bytes.**

Any other draft is turned away, and uses no number, if:
- its order has already been billed, in any series (exit 1).
- it's dated before the latest invoice in its series (exit 1).
- it's dated more than seven days after today, by the machine's clock in UTC (exit 1).
- its reference has a character that Unicode calls default ignorable, a space other than U+0020,
  U+FFFD or half a surrogate pair, or isn't in the composed form, NFC (exit 2). `Enc/São João-7` is
  fine.

The audit doesn't hold an issued invoice to the last two rules. References are compared exactly, so
**other look-alikes count as different orders,** such as `PO-1` in lower case, or with a Cyrillic O,
a zero, an en dash or a blank Braille cell.

| Exit code | Meaning |
|-|-|
| 0 | The command did its job, and the audit or `history` found no problems. |
| 1 | The draft was refused. For `history`, the order was never billed. For `close`, the series has never had a document. |
| 2 | The command line, the draft, or the folder's or series' name is wrong, or the folder has no register. |
| 3 | A file operation failed. As after a kill, the work may have been done, so run the same command again. |
| 4 | An invoice was removed or changed, or the audit or `history` can't read one or finds it out of place, or a file or link is in a folder's place. For the audit and `close`, a series may also have lost its register. |

`init` gives an existing folder its register, `.register/`, which will keep a second link to each
invoice. The other commands refuse a folder that has none. Books that have theirs need no `init`, and
repeating it is harmless. It refuses a folder that directly holds a file named like an invoice, since
that's a series.

The books need a local disk with hard links. For several users to share them, make the folder
group-writable and setgid, but not sticky, and use umask 002.

## Correcting an invoice
A credit note cancels a whole invoice, whose file and number stay. A replacement then bills the order
again, and may be cancelled and replaced in its turn. Both name the invoice, have its `order`, and
take the next number in any series. Amounts aren't checked.

    $ echo '{"series":"NC2025","date":"2025-12-30","order":"PO-1","cancels":"FT2025/000001.json","total":"-1230.00"}' > refund.json
    $ echo '{"series":"FT2025","date":"2025-12-30","order":"PO-1","replaces":"FT2025/000001.json","total":"123.00"}' > right.json
    $ invoices issue books right.json
    invoices: refused: FT2025/000001.json isn't cancelled, so it can't be replaced
    $ invoices issue books refund.json
    1
    $ invoices issue books right.json
    3
    $ invoices history books PO-1
    FT2025/000001.json 2025-12-29 cancelled
    NC2025/000001.json 2025-12-30 credit note
    FT2025/000003.json 2025-12-30 standing

Resubmitting any of the three still gives its own number. A credit note follows its invoice, and a
replacement follows the credit note. A new one has to meet the two rules on dates above, and is also
turned away if:
- the named file was never issued, is a credit note, or is another order's (exit 1).
- that invoice already has a different credit note or replacement, even a removed one (exit 1).
- it replaces an invoice that isn't cancelled, or is dated before what it follows (exit 1).
- the document that it follows was removed or altered (exit 4).
- it has both fields, or a value that isn't spelled like `FT2025/000001.json` (exit 2). A `null`
  counts as absent.

`history` changes nothing. It lists a removed or altered document too, and then names it on standard
error and exits with 4. Put `--` before a reference that begins with a dash.

## Closing a series
When its year is over, close the series. That prints its last number, and **there's no reopening.**
Run the audit first, since `close` goes by the files' names, and doesn't notice an altered invoice.

    $ invoices close books FT2025
    3
    $ echo '{"series":"FT2025","date":"2026-01-05","order":"PO-3","total":"45.00"}' > late.json
    $ invoices issue books late.json
    invoices: refused: FT2025 is closed
    $ sed s/FT2025/FT2026/ late.json | invoices issue books -
    1
    $ invoices audit books
    FT2025: closed, and the last number is 3
    FT2026: the last number is 1
    NC2025: the last number is 1
    no problems

A closed series refuses every new draft, whatever its date, credit notes and replacements too.
**Resubmitting a document that it already has still gives that one's number.** Its invoices can be
cancelled and replaced by documents in an open series.

There's no need to stop the writers: one that's running either has its invoice counted or is refused.
If `close` is interrupted, run it again, since the series may or may not be closed, and its last
number may not be recorded yet. Closing it again prints the same number. `close` prints no number,
and closes nothing, if:
- the series has never had a document (exit 1).
- the name can't be a series', or the folder has no register (exit 2).
- the series has a missing invoice, or has lost its register (exit 4).

A series stays closed, at the same number, in any copy that has all of the books' files, and if it
loses its register. Its mark is kept twice, as files in `FT2025/.closed/` and in
`.register/FT2025/closed/`, and either is enough. Two things can still reopen it, and the audit won't
say that it was ever closed:
- Both marks are lost, by hand or in a copy that leaves out hidden files at every level. After an
  interrupted `close`, there may be only the one in the series' folder.
- You go back to a copy that was made before it was closed.

## When someone changes the books by hand
### An invoice is removed or altered
The register shows that a removed invoice was issued, even if it was the latest, and still has its
bytes. Its series issues nothing until it's put back.

    $ rm -f books/FT2026/000001.json
    $ invoices audit books
    FT2025: closed, and the last number is 3
    FT2026: the last number is 1
    FT2026/000001.json is missing
      order PO-3 of 2026-01-05 is kept as .register/FT2026/000001_2026-01-05_82c50a6b0f2b95bb61df2d3ab17fe8a5_8a3f1331c5e566af12da23e33b283bc6
    NC2025: the last number is 1
    1 problem
    $ ln books/.register/FT2026/000001_* books/FT2026/000001.json

The audit also reports invoices that were altered, are out of date order, or repeat an order. It names
a credit note or a replacement that repeats another, is dated before what it follows, or follows
nothing that was issued.

The register doesn't take the place of a backup:
- **Overwriting an invoice in place destroys the register's bytes too,** since the two links are one
  file. Root can do that despite the read-only mode. The audit reports it, but the invoice can't be
  retried or cancelled until its bytes are found elsewhere.
- In an open series, removing the latest invoices leaves no trace if their links in the register are
  gone too, or were never made, and their numbers are then given out again. Unless the register was
  lost, a link is always made before its number is printed or a correction follows it.
- A document that has lost both links is in no history. Its order can be billed again, or if it's a
  credit note that nothing followed, its invoice can be credited again. That's so even in a closed
  series, where the audit does name the loss.
- A removal in the middle of a race is detected, and not prevented.
- If a series' folder is a symbolic link and it has no register, the audit only mentions the link, and
  counts no problem. The invoices behind it aren't checked, their orders can be billed again in
  another series, and `close` says that it has never had a document.

### A file is put into a closed series
A file past the last number was never issued, and no command registers it. `close` and the series'
retries still print their numbers. Submitting it is refused as closed, and a correction that would
follow it is refused in its name (exit 1). The audit names it as added. `history` lists it, but names
it and exits with 4. It keeps its order out of other series until you remove it, and then all is as
before it came.

## Copying books, and recovering a lost register
Stop the writers, and copy the folder itself, with `cp -a books new` or `rsync -aH books/ new/`.
Any other copy that has all of the files will do, such as a git clone, even without the empty
folders or the hard links.

**Don't use `cp -r books/* new`,** which leaves the register behind. Closed series stay closed, but
such a copy needs `init`, and then fails the audit:

    $ mkdir new
    $ cp -r books/* new
    $ invoices init new
    $ invoices audit new
    FT2025: closed, and the last number is 3
    FT2025 has lost its register
    FT2026: the last number is 1
    FT2026 has lost its register
    NC2025: the last number is 1
    NC2025 has lost its register
    3 problems

If you still have the original, copy it again. Otherwise keep the writers stopped, since a series'
next new order or retry rebuilds its register from whatever invoices are there, and the audit then
stops warning of it. For each series:

1. Check the last number against the office's own records. Unless it's closed, nothing can show that
   later invoices were lost, and their numbers would be given out again. Put back any that are missing.
2. Resubmit one of its invoices, as in `invoices issue new new/FT2026/000001.json`. If that's
   interrupted, repeat it until it prints the number, since the audit accepts a half-built register.
3. If it was closed and the audit doesn't say so, close it again, and check the number.
4. Audit again.

## How it works
1. A writer saves a read-only copy of its draft in `.pending/`, and syncs it.
2. It hard links the copy as `FT2026/000002.json`. That's the moment of issue. If the name is taken,
   it reads what was issued, applies the rules again, and tries the next number.
3. It syncs the series' folder, makes a second link in `.register/`, syncs that, and prints.

No writer waits for another, even one that's suspended. Each that prints a number finishes the syncs
and the second links of any that died before it in that series. A copy is locked while its writer
lives, and every `issue` removes the unlocked ones. An `issue` lists the whole register, which took
0.2 s at 100,000 invoices and 4 s at a million. A correction lists it once more, to find the document
that it follows, and syncs and registers that one before its own link, unless its series has lost its
register.

`close` waits for nobody either. It makes the mark, an empty file named `closing`, which a writer looks
for once it has its copy, and then removes that series' copies. So each writer sees the mark, or has
made its link, or has nothing left to link. `close` then syncs and registers the invoices, and records
their count as another empty file, such as `03`. If it's killed halfway, the series' next writer
removes the copies in its place.

## What's proved and what's tested
An office can rely on each series running 1, 2, 3, with one whole invoice for each number and no date
going backward. A number that has been printed stays that invoice's, a retry gets it back, and no
order is billed or refunded twice.

**That whole promise, under races, kills and power cuts, is tested and not proved.** What's proved is
that the rules are right, and that each run of a command takes the right steps in the right order.

### Proved
These hold of the rules, given the documents that a writer has found:
- A new draft gets the next number, and a resubmitted one gets its original number.
- No date goes backward in a series, and an order only comes again in a new correction.
- A credit note only follows its invoice, and a replacement that invoice's credit note. Neither is
  dated before what it follows, or follows a file that was found past a closed series' last number.
- No order gets a second standing invoice, and no invoice gets a second credit note.

These hold of each run:
- `issue` numbers a draft by those rules, against every invoice that it has found in the series. It
  links a synced copy of the draft's exact bytes, and only after syncing the invoices before it.
- It only makes that link if the draft meets the rules on future dates and references, the series was
  read as open, and a search of the other series found no clash. What a correction follows has been
  read intact, synced and, if its series has a register, registered.
- It only prints a number once that invoice and all before it are synced and registered.
- It only refuses a draft for a reason that the rules give. A document that's in the way is in the
  register, or its folder has been synced.
- `close` only closes a series that has its register and a file for every number. It counts them after
  it has made the mark and removed the writers' copies, or else keeps the number that's recorded. The
  invoices, the register and both marks are synced before it prints.
- The audit only passes if it has read an invoice for every number up to the highest that it listed,
  each registered one is unchanged, and each series with invoices has a register.
- `history` only exits with 0 if it found a document, and has read each that it found intact.
- `init` makes nothing but `.register/`, and no other command works in a folder without that.
- Outside `.pending/`, the program only adds folders, hard links and closed series' marks. It changes,
  renames and removes nothing there. The audit and `history` only read.

Two more things are **checked on every call** of `issue`, with a proof that it prints no number
otherwise. The invoice reads back with exactly the draft's bytes, and the register shows no different
invoice under that number or an earlier one.

The proofs don't model the disk or the other writers. They trust the kernel to give a name to one link
only, and to keep what was synced, and a command that always failed would satisfy them. References,
contents and the names of invoices are compared by 128 bits of their SHA-256.

### Only tested
- The proved steps add up to the promise. Simulations race writers, corrections, `close`, `init`, the
  audit and `history`, and add kills, power cuts and a failing disk. The scripts in test/ race and kill
  real processes, and check the order of their syncs and links.
- The number that `close` prints stays the last under those faults, in copies and without the register.
- The program reads the folder correctly, which the proofs take on trust. That covers parsing a draft,
  naming and listing files and copies, reading a mark, finding all of an order's documents, and telling
  which are past a last number.
- A valid draft is issued, a refusal uses no number, and sound books pass the audit. Generated runs of
  drafts, corrections, closings, removals, repairs and copies are compared with a plain model.
- The messages, the reports and the exit codes of failures are right. That includes which corrections
  the audit names, and the refusal of one that names a file outside its order.
- Leftover copies are cleared, the books' own name is synced, and `init` refuses a series' folder.

Of sharing books between users, only registering another user's invoice is tested: in a simulation,
and against the real kernel if the scripts are run as root. Real power cuts and `rsync` are untried.

## If an earlier build has used your books
You can skip this section if your books began with this build.

**Replace the earlier builds before you close a series.** One from before `close` existed doesn't see
that a series is closed, and still issues in it. One that kept the mark only in the register does the
same once the register is lost.

**If an earlier build closed a series, close it again,** and do so before you copy the books. It's
still closed, but only by empty folders in the register. Until `close` has printed its number again,
losing empty folders or the register reopens it, and the audit won't say that it was ever closed.

**An earlier build may have registered a file past a closed series' last number.** That still counts as
an invoice, and as missing if it's removed. To clear it, stop the writers, and remove its link in the
register too, as in `rm -f books/FT2025/000004.json books/.register/FT2025/000004_*`. Only do that for
numbers past the last that the audit gives. If a credit note was issued for the file, that stays and
keeps the order from being billed, and the audit says that it follows nothing.

**Invoices from before there were corrections** keep their orders and their retries, whatever fields
they have, and the register knows them for ordinary invoices. So an old credit note that was issued
under a made-up reference doesn't stop a real one for the same invoice.

But a file that isn't in the register counts as a correction if it has one well-formed `cancels` or
`replaces`, and a rebuilt register records it as one. If it's really an old invoice, it keeps its order
and its retry, but the audit and `history` name it as out of place, and one with `cancels` can't be
cancelled. To mend that, stop the writers, resubmit it so that it's registered, and rename its link in
`.register/` to drop the ending `_cancels_…` or `_replaces_…`.
