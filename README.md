# invoices

Gives simultaneous invoice writers on one Linux machine consecutive numbers, so that crashes and
retries leave no holes and no duplicates.

Build it with `stet build`, and put tmp/main on your PATH as `invoices`.

    $ mkdir books
    $ invoices init books
    $ echo '{"series":"FT2027","date":"2027-01-29","order":"PO-88","total":"123.00"}' > draft.json
    $ invoices issue books draft.json
    1
    $ invoices issue books draft.json
    1
    $ sed s/PO-88/PO-89/ draft.json | invoices issue books -
    2
    $ sed s/123/999/ draft.json | invoices issue books -
    invoices: refused: order PO-88 is already FT2027/000001.json, with different contents
    $ invoices audit books
    FT2027: the last number is 2
    no problems

`init` gives an existing folder its register, `.register/`, and `issue` and `audit` refuse a folder
that has none. Books that have theirs need no `init`, and repeating it is harmless. It refuses a
folder that directly holds a file named like an invoice, since that's a series.

A draft is a JSON object with a `series` (ASCII letters, digits, `-`, `_` and `.`), a `date` and an
`order` reference, and whatever else you like. It becomes the invoice byte for byte, and its number
is in the file's name. **A retry has to send the same bytes.**

A new order is turned away, and uses no number, if:
- it's dated more than seven days after today, by the machine's clock in UTC (exit 1).
- its reference has a character that Unicode calls default ignorable, a space other than U+0020,
  U+FFFD or half a surrogate pair, or isn't in the composed form, NFC (exit 2). `Enc/São João-7` is
  fine.

Neither rule applies to an order that's already invoiced, or to the audit. References are compared
exactly, so **other look-alikes count as different orders,** such as `PO-1` with a Cyrillic O, a zero
or an en dash.

| Exit code | Meaning |
|-|-|
| 0 | The number was printed, or the audit found no problems |
| 1 | Refused: the reference has other contents, or the date is before the series' latest or too far in the future |
| 2 | The command line, the draft or the folder's name is wrong, or the folder has no register |
| 3 | A file operation failed. As after a kill, the draft may have been issued, so submit it again |
| 4 | An invoice was removed or changed, or the audit can't read one, or a file or link is in a folder's place |

The folder needs a local disk with hard links. For several users to share it, make it group-writable
and setgid, but not sticky, and use umask 002.

## How it works
1. A writer saves a read-only copy of its draft in `.pending/`, and syncs it.
2. It hard links the copy as `FT2027/000003.json`. That's the moment of issue. If the name is taken,
   it reads what was issued, applies the rules again, and tries the next number.
3. It syncs the series' folder, makes a second link in `.register/`, syncs that, and prints.

No writer waits for another, even one that's suspended. Each that prints a number finishes the syncs
and the second links of any that died before it in that series. A copy is locked while its writer
lives, and every `issue` removes the unlocked ones. An `issue` lists the whole register, which took
0.2 s at 100,000 invoices and 4 s at a million.

## When someone removes an invoice
The register shows that it was issued, even if it was the latest, and still has its bytes. Its
series issues nothing until it's put back.

    $ rm -f books/FT2027/000002.json
    $ invoices audit books
    FT2027: the last number is 2
    FT2027/000002.json is missing
      order PO-89 of 2027-01-29 is kept as .register/FT2027/000002_2027-01-29_…
    1 problem
    $ ln books/.register/FT2027/000002_* books/FT2027/000002.json

The audit also reports invoices that were altered, are out of date order, or repeat an order.
Removing the latest invoices leaves no trace if their links in the register are gone too, or were
never made. Unless the register was lost, the second is only so of a number that hasn't been printed.
A removal in the middle of a race is detected, and not prevented.

If a series' folder is a symbolic link and it has no register, the audit only mentions the link, and
counts no problem. The invoices behind it aren't checked, and their orders can be billed again in
another series.

## Copying books, and recovering a lost register
Stop the writers, and copy the folder itself, with `cp -a books new` or `rsync -aH books/ new/`.
**Don't use `cp -r books/* new`,** which leaves the hidden register behind. Such a copy needs `init`,
and then fails the audit:

    $ invoices init new
    $ invoices audit new
    FT2027: the last number is 2
    FT2027 has lost its register
    1 problem

If you still have the original, copy it again. Otherwise keep the writers stopped, since a series'
next new order or retry rebuilds its register from whatever invoices are there. For each series:

1. Check the last number against the office's own records. Nothing in the folder can show that later
   invoices were lost, and their numbers would be given out again. Put back any that are missing.
2. Resubmit one of its invoices, as in `invoices issue new new/FT2027/000002.json`. If that's
   interrupted, repeat it until it prints the number, since the audit accepts a half-built register.
3. Audit again.

## What's proved and what's tested
**Proved**
- Given a series' invoices, the numbering rules give a new order the next number, and a resubmitted
  draft its original one, however many have followed. They refuse just a reference with other
  contents, or a date before the latest. So no order repeats in that series, and no date goes
  backward. References and contents are compared by 128 bits of their SHA-256.
- A writer asks those rules about its own draft and its own series. They see every invoice up to the
  highest number that the folder or the register listed, each as it was found under its number.
- It only issues a copy that it has filled with the draft's bytes and synced, and only under the
  number that the rules have just given. Before that link:
  - the series' folder has been synced since every earlier invoice was found.
  - the series has a folder in the register, which is on the disk.
  - the draft's date is at most seven days after the clock's, and its reference meets the Unicode
    rules above.
  - with its copy in place, it has removed the listed copies of that order for other series, and has
    then searched each other series for the order, and not found it.
- The only other link that the program makes is in the register. It's to an invoice whose folder has
  been synced, or to a copy of one, under the name that belongs to what was found at that number.
- Before a number is printed, the series' folder has been synced, that invoice and all before it
  have been linked into the register or found there, and then the register has been synced.
- Once a draft has been read, it's only turned away for a future date or for its reference if it
  breaks that rule, and its order was found in no series. By then nothing has been linked, and no
  folder made.
- Otherwise it's only refused if the numbering rules refuse it, or its order was found in another
  series. The invoice behind that refusal is in the register, or its folder has been synced since it
  was found.
- The audit only exits with 0 if, in each series, it has read an invoice for every number up to the
  highest that was listed, and each that's in the register is as it was registered. Each series
  with invoices was also found to have a folder in the register.
- Nothing is issued, changed or audited in a folder until `.register` has been found there as a
  folder, except by `init`. That makes nothing else, and only exits with 0 once it's synced.
- The program never renames a file, and writes only while it makes a copy. Outside `.pending/` it
  removes nothing, and adds only folders and hard links. The audit only reads.

**Checked on every call,** with a proof that no number is printed otherwise: the invoice under that
number has been read back with exactly the draft's bytes, and the register shows no other invoice
than the rules saw under that number or an earlier one.

**Where the proofs stop.** Apart from the first, they're about the steps that one run takes, and
their order. They don't model the disk or the other writers, so they trust the kernel to give a name
to one link only, and to keep what was synced. And a writer or an audit that always failed would
satisfy them.

**Only tested**
- That those steps add up to the promises: races, kills, power cuts and a failing disk leave no
  hole, duplicate, partial invoice or backward date, a refusal uses no number, and an order stays
  out of a second series. The tests simulate those faults under up to three writers, whose drafts
  share or differ in order, contents, date and series. The scripts in test/ race and kill real
  processes, and check the order of the syncs and links.
- That a valid draft is issued, that a sound folder passes the audit, and what the audit's report
  says. Generated histories of drafts, refusals, removals, repairs and changes of the clock over
  three series are compared with a plain model after every step.
- That no kill, power cut or running writer makes a register look lost, and that a lost one is rebuilt.
- Which folders `init` refuses, and that it's harmless beside writers.
- That half a surrogate pair is rejected, and that an invoice with a flawed reference can still be read.
- Reading and hashing a draft, listing the series and their files, and how those files are named.
- Clearing leftover copies, syncing the folder's own name, and which exit code a failure gets.

Of sharing a folder between users, only registering another user's invoice is tested: in a
simulation, and against the real kernel if the scripts are run as root.
