# stager

Stages legal documents for handover in installments, with permanent page numbers. It keeps each
message with its attachments, drops groups that wholly repeat another, and puts placeholders in place
of withheld items. Build it with `stet build -o stager`.

## Use
Describe the documents in a review sheet, a UTF-8 CSV file such as this `sheet.csv`:

    id,parent,file,pages,decision,redacted_file,reason
    M1,,offer.txt,2,release,,
    A1,M1,prices.pdf,3,redact,prices-redacted.pdf,trade secret
    A2,A1,advice.pdf,40,withhold,,privileged

| Column | What it holds |
|-|-|
| `id` | any name that's unique in the sheet |
| `parent` | the id of the document that this one is attached to, or nothing |
| `file` | the original's path inside the documents' folder |
| `pages` | its page count. For `redact`, that of the blacked-out version |
| `decision` | `release`, `withhold` or `redact` |
| `redacted_file` | the blacked-out version, for `redact` only. The column may be left out |
| `reason` | a note for the private log. The column may be left out |
| `replaces` | to change an issued decision, that document's first page. The column may be left out |

None of these eight may be repeated. Other columns are ignored, whatever they're called. With those
files in the folder `docs`:

    stager init case --prefix ACME    # once. --start N sets the first page number
    stager preview case sheet.csv docs
    stager issue case sheet.csv docs --approve CODE
    stager status case
    stager rebuild case VOL001 docs   # makes a delivery again, once it has been moved away

A prefix has at most 64 characters.

The preview shows the delivery and the private log, and ends with the CODE. That only works while the
sheet and its files stay as they were. `issue` then makes:

    case/deliveries/VOL001/              hand over this folder
      index.csv                          each document's pages, parent and treatment
      ACME-0000001/ACME-0000001.txt      the message
      ACME-0000001/ACME-0000003.pdf      the blacked-out attachment
      ACME-0000001/ACME-0000006.txt      the placeholder
    case/private/VOL001-log.csv          keep this: what became of each row, and why
    case/private/register.json           back this up: it holds the issued numbers

For the next installment, use a new sheet or add to the old one. A delivery may be moved elsewhere.

- **Repeats.** A group is a message with all its nested attachments. It's dropped if an earlier one,
  in this sheet or any installment, has identical originals nested in the same way. Otherwise it goes
  out whole, so a message that has gained an attachment goes out again under new numbers.
- **Conflicts.** Files are identical if their bytes are. They conflict if their decisions or their
  blacked-out versions differ, here or from a current issued document, or if a blacked-out version
  is identical to an original that's kept back. A recalled version conflicts with any row that hands
  it over. Every group with such a file is blocked and takes no numbers. The other groups go ahead.
- **Mending.** `issue` remembers a blocked group's rows, and `status` lists them. Their decisions
  count until you issue a sheet that lists each again, with the same `id` and `file` and the right
  decision. Changing a row's `file` doesn't mend it: list the old file under that id, and give the
  new one another. If a file has moved or changed, first put it back as it was, at its old path.
- **Containers.** An e-mail, an archive, a PDF or an Office file may have its attachments inside it.
  If it does, or its format can't be searched, it can't go out while one of them is kept back. That
  goes for a blacked-out version just as for an original. So withhold it, or give it a blacked-out
  version in plain text or as a printed PDF. The search only goes by signs of an attached file, so
  contents that are quoted, pictured or otherwise encoded aren't noticed.
- **Warnings.** The preview warns you if a sheet no longer has an attachment below the blocked
  container that it was in, or if a file's page count differs from that of its latest delivered copy.
  The sheet is believed, and a warning changes nothing that's issued.
- **Contents aren't changed.** Nothing is stamped on the pages, no metadata is removed, and neither
  page counts nor the blacking-out are checked against the files.

If you restore the register from a backup, check the next page number, which `status` shows, against
the last handover. An old register is only noticed while a later delivery or log is in the case.

It exits with 0 if all went well, 1 if it did its work but some groups are blocked, and 2 after an
error. If `issue` fails or is interrupted, `status` shows whether the installment was issued.

## Changing an issued decision
Give the row its new decision, and put the issued document's first page in `replaces`, exactly as it
was printed. That changes the decision for every copy of the original. Each group that has one, or
that handed over a file which is now recalled, goes out again whole, under new numbers. So the sheet
has to list them all, with identical originals nested in the same way, under any ids, paths and order.
If one is missing or blocked, the sheet is refused, and the message gives the group's first page.

**A later release.** A court orders the advice above released. Preview and issue this sheet:

    id,parent,file,pages,decision,redacted_file,reason,replaces
    M1,,offer.txt,2,release,,,
    A1,M1,prices.pdf,3,redact,prices-redacted.pdf,trade secret,
    A2,A1,advice.pdf,40,release,,court order,ACME-0000006

VOL002 has the whole group again, with the advice at ACME-0000012. Its `replacements.csv` tells the
other side which pages take the place of which, and the private log notes it for each row:

    old_first_page,old_last_page,new_first_page,new_last_page
    ACME-0000001,ACME-0000002,ACME-0000007,ACME-0000008
    ACME-0000003,ACME-0000005,ACME-0000009,ACME-0000011
    ACME-0000006,ACME-0000006,ACME-0000012,ACME-0000051

**A clawback.** The prices then turn out to be privileged. Name their current page, and issue again:

    id,parent,file,pages,decision,redacted_file,reason,replaces
    M1,,offer.txt,2,release,,,
    A1,M1,prices.pdf,3,withhold,,privileged,ACME-0000009
    A2,A1,advice.pdf,40,release,,court order,ACME-0000006

VOL003 has a placeholder for the prices, another `replacements.csv`, and a `recalls.csv` with every
copy that ever went out. `preview`, `issue` and `status` print a `Recall:` line for each too.

    first_page,last_page,installment,file
    ACME-0000003,ACME-0000005,VOL001,ACME-0000001/ACME-0000003.pdf
    ACME-0000009,ACME-0000011,VOL002,ACME-0000007/ACME-0000009.pdf

- **Old cells.** A document is current until it's replaced, and a change has to name a current one.
  If it doesn't, the message says which to name. A cell does nothing if its row has the current
  decision, as A2's has in the last sheet, so a sheet can be used again.
- **Recalls.** A change to `withhold` or `redact` recalls the original and all its earlier blacked-out
  versions, except the one that's now approved. Each delivered copy is recalled once. A version stays
  recalled until its original is released, or changed back to it. If it also went out for another
  original, or by itself, change that row too.
- **A limit of recalls.** A clawback doesn't recall an earlier blacked-out container that had the file
  inside it, if that version's original has been released since, and isn't a container. That version
  can't go out again, but you have to ask for it back by hand.
- **Containers and blocked rows** count as before. To claw back an attachment, change its released
  container too, and mend any blocked row that has the old decision.
- **Earlier deliveries and logs** stay as they are, and their numbers are never used again.

## Rebuilding a delivery
If a delivery has been moved out of the case, name it exactly as `status` does:

    $ stager rebuild case VOL003 docs
    Rebuilt VOL003: ACME-0000052 to ACME-0000094, 3 documents, 43 pages
    Hand over deliveries/VOL003.

The folder has the names and bytes that `issue` gave it, including the generated files. It needs no
sheet or code, just the files that were copied, at the paths that they had in `docs` then. It takes no
page numbers, and changes neither the register nor any log.

It says why, exits with 2 and delivers nothing if:
- no such installment has been issued, or its folder is still there.
- one of those files is missing, or its bytes have changed.
- **one of those files is now withheld, blacked out or recalled,** or is a container with such a file
  inside it. So after the clawback above, VOL001 and VOL002 can't be rebuilt, unless another change
  lets the blacked-out prices out again. A later release is no obstacle: the old placeholder is rebuilt.
- a blocked row conflicts with today's decision on one of its documents. Mend the row first.

After a crash or a disk error, the folder is either whole or not there.

## How far it's checked
The proofs begin with the sheet's parsed rows, each file's hash and whether it's a container, and the
register as it was read. They end where a file is passed to be copied, or a register to be saved. So
a container that isn't recognized gets past every rule below, and [REVIEWS.md](REVIEWS.md) lists some.

Here, a file is *kept back* if it's withheld, or is the original of a blacked-out one. A group's
*fingerprint* is a hash of its originals and how they're nested.

**Proved:**
- **Numbers** run on with no gap, within an installment and from one to the next, and none belongs to
  two documents. A command that has read the register only saves one that keeps all its installments.
- **Groups.** Every row is in a group, with its own files, pages and decision, and the groups have
  nothing else. A group holds all the attachments of its documents, at any depth.
- **Blocking.** A group is blocked if, and only if, one of its documents:
  - conflicts with a row of the sheet, with a current document whose decision the sheet doesn't
    change, or with a blocked row that hasn't been mended.
  - hands over a recalled version.
  - hands over a container, and the sheet keeps back a row below it.
- **Mending.** A blocked row is remembered until a sheet lists it again, and no other row is. If it
  keeps an original back, that only goes out if the sheet releases the file at that row's own path.
- **Repeats.** A group that isn't blocked is dropped if, and only if, its fingerprint has been issued
  and isn't being replaced, or is that of a group included earlier in the sheet. The other groups make
  up the installment, each whole and in order, and the register gets their fingerprints.
- **Changes.** A document only goes out with another decision than its current copies have if a row
  asks for that by naming one of them. Then every current group that has the original, or that handed
  over a file which is now recalled, goes out again, as a group with the same fingerprint.
- **Recalls.** A change recalls each issued copy of the files that it takes back, even a replaced copy,
  unless that page was recalled before. It recalls nothing else, and the register records the pages.
  A rebuild isn't recorded, so if one hands over a recalled page again, no later clawback lists it.
- **Files.** The layout has a placeholder for each withheld document, and the approved version of every
  other. `issue` only copies files that a row releases or names as a blacked-out version. It copies none
  that is:
  - identical to a recalled version.
  - identical to an original that's kept back by the sheet, by a current document whose decision the
    sheet doesn't change, or by a blocked row that hasn't been mended.
  - a container with a kept-back row below its own in this sheet.
- **Issuing.** `issue` only saves a plan that has the code it was given, and doesn't succeed without
  saving it. It makes every copy before it saves the register. A preview copies nothing, and doesn't
  save the register. `issue` never works out the preview's warnings.
- **Rebuilding.** The layout has a placeholder or the approved version for each document of the named
  installment. No file that `rebuild` copies is identical to a recalled version, or to an original that
  a current document or a blocked row keeps back. Every copy is made before the folder is moved into
  place, and the register is never saved.

**Checked on every run:**
- Each copy's bytes have the hash that was approved.
- A register's numbering is sound when it's read, and the case has no later delivery or log.
- No container goes out if a blocked group's rows put a kept-back file inside it, unless a later
  sheet lists both rows and says otherwise. Nor does one whose replaced group had a file inside it
  that's now issued as kept back.
- No delivery is rebuilt if one of its documents is in a conflict, or if a blocked or issued group puts
  a kept-back file inside one of its containers.

**Not checked:** `issue` doesn't look at what a current issued group has inside a container. If a later
sheet lists that container without its attachments, it can go out again though one is now kept back.
So list a container's attachments below every copy of it.

**Only tested:**
- The checks that are made on every run, reading the sheet, accepting a valid one, hashing and
  recognizing containers.
- That no row is gathered twice, the order within a group, and that two groups have the same
  fingerprint just when they repeat. Fingerprints are pinned by fixed values, and by a register that
  the first release saved.
- Which `replaces` cells are mistakes, pairing each document with the one that it replaces, and what
  replacements.csv, recalls.csv and the `Recall:` lines say. That a clawed-back original stays kept
  back afterwards, since that rests on the fingerprints.
- The names, placeholders, index and log, that a delivery shows no id, file name or reason, what a
  preview prints, including its warnings, and that a change gives another code.
- That a rebuilt delivery has the names and generated files that were issued, that a rebuild changes no
  log, and that none is refused without cause.
- Writing to disk: that nothing shows in deliveries/ until it's whole, synced and in the register, and
  that `init` never replaces a case. That includes kills, power cuts, disk errors and two runs at once.

Series of sheets are compared with a simple model (src/model.tests), both directly and through the
commands and the saved register, down to each delivered byte. A case of 99,000 small documents took
about 4 seconds for each of its two installments, and 7 for a clawback that replaced every group.
Rebuilding that clawback took 6.
