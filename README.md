# stager

`stager` is a command for a legal team that has to hand documents over in several installments. You
give it a review sheet, which says whether to release, withhold or black out each document. It gives
the pages permanent numbers, and copies the approved versions into a delivery under neutral names.
It keeps each message with its attachments, leaves out repeats, and puts a placeholder in place of
each withheld document. The reasons go in a private log, which you keep.

## A first delivery
Build the command with `stet build -o stager`, and put it on your PATH. Then, in an empty folder, make
some documents and their sheet. This one releases an offer, blacks out the prices that are attached
to it, and withholds the advice that's attached to those.

    mkdir docs
    echo 'Our offer is attached.' > docs/offer.txt
    echo 'We can go to 90.' > docs/prices.txt
    echo 'We can go to XX.' > docs/prices-black.txt
    echo 'Our advice is to settle.' > docs/advice.txt
    echo 'id,parent,file,pages,decision,redacted_file,reason' > sheet.csv
    echo 'M1,,offer.txt,2,release,,' >> sheet.csv
    echo 'A1,M1,prices.txt,3,redact,prices-black.txt,trade secret' >> sheet.csv
    echo 'A2,A1,advice.txt,40,withhold,,privileged' >> sheet.csv

Start a case, which you only do once, and preview the sheet:

    $ stager init case --prefix ACME
    Next is VOL001, from ACME-0000001.
    $ stager preview case sheet.csv docs
    Delivery VOL001: ACME-0000001 to ACME-0000006, 3 documents, 6 pages
      ACME-0000001/ACME-0000001.txt  copy of offer.txt
      ACME-0000001/ACME-0000003.txt  copy of prices-black.txt
      ACME-0000001/ACME-0000006.txt  generated
      index.csv                      generated

    Private log, not for handover
      id  parent  decision  reason        outcome   details
      M1          release                 included  ACME-0000001 to ACME-0000002
      A1  M1      redact    trade secret  included  ACME-0000003 to ACME-0000005
      A2  A1      withhold  privileged    included  ACME-0000006 to ACME-0000006

    Groups: 1 included, 0 repeated, 0 blocked.
    To issue VOL001, run `stager issue` with --approve 60b4f2234d9b

Check the preview, and then issue it with the code on its last line. That code only works while the
sheet and its files stay as they were.

    $ stager issue case sheet.csv docs --approve 60b4f2234d9b
    Groups: 1 included, 0 repeated, 0 blocked.
    Issued VOL001: ACME-0000001 to ACME-0000006, 3 documents, 6 pages
    Hand over deliveries/VOL001, and keep private/VOL001-log.csv.
    $ stager status case
    VOL001: ACME-0000001 to ACME-0000006, 3 documents, 6 pages
    Next is VOL002, from ACME-0000007.

The case now has these files:

    case/deliveries/VOL001/              hand over this folder
      index.csv                          each document's pages, parent and treatment
      ACME-0000001/ACME-0000001.txt      the message
      ACME-0000001/ACME-0000003.txt      the blacked-out attachment
      ACME-0000001/ACME-0000006.txt      the placeholder
    case/private/VOL001-log.csv          keep this: what became of each row, and why
    case/private/register.json           back this up: it holds the issued numbers

For the next installment, use a new sheet or add to the old one. A delivery may be moved elsewhere.

## Everyday use
### The sheet
A review sheet is a UTF-8 CSV file, with a row for each document.

| Column | What it holds |
|-|-|
| `id` | any name that's unique in the sheet |
| `parent` | the id of the document that this one is attached to, or nothing |
| `file` | the original's path inside the documents' folder |
| `pages` | its page count. For `redact`, that of the blacked-out version |
| `decision` | `release`, `withhold` or `redact` |
| `redacted_file` | the blacked-out version, for `redact` only. The column may be left out |
| `reason` | a note for the private log. The column may be left out |
| `replaces` | to change an issued decision, that document's first page. The column may be left out |

None of these eight may be repeated. Other columns are ignored, whatever they're called.

### Terms
- A **group** is a message with all its nested attachments.
- Two files are **identical** if their bytes are.
- A **clawback** withholds or blacks out a file that has already gone out. The copies that the other
  side has are then **recalled,** which means that you ask for them back.
- A file is **kept back** if it's withheld, if it's the original of a blacked-out version, or if it's a
  recalled version.
- A **container** is a file that has its attachments inside it, as an e-mail, an archive, a PDF or an
  Office file may. A file whose format can't be searched counts as one too.
- An issued document is **current** until a later installment replaces it, which only happens when you
  change a decision.

### What goes out
- **Repeats.** A group is dropped if an earlier one, in this sheet or any installment, has identical
  originals nested in the same way. Otherwise it goes out whole, so a message that has gained an
  attachment goes out again under new numbers.
- **Placeholders.** A withheld document takes one page number, however long it is.
- **Conflicts.** Identical files conflict if their decisions or their blacked-out versions differ, here
  or from a current document. So does a blacked-out version that's identical to a kept-back original,
  and a row that hands over a recalled version. Every group with such a file is *blocked*, and takes
  no numbers. The other groups go ahead.
- **Mending.** `issue` remembers a blocked group's rows, and `status` lists them. Their decisions
  count until you issue a sheet that lists each again, with the same `id` and `file` and the right
  decision. Changing a row's `file` doesn't mend it: list the old file under that id, and give the
  new one another. If a file has moved or changed, first put it back as it was, at its old path.
- **Containers.** A container can't go out while one of its attachments is kept back. That goes for a
  blacked-out version just as for an original. So withhold it, or give it a blacked-out version in
  plain text or as a printed PDF. The search for containers has [limits](#limits).
- **Warnings.** The preview warns you if a sheet no longer has an attachment below the blocked
  container that it was in, or if an included row's page count differs from that of its file's latest
  delivered copy. The sheet is believed, and a warning changes nothing that's issued.
- **Contents aren't changed.** Nothing is stamped on the pages, no metadata is removed, and neither
  page counts nor the blacking-out are checked against the files.

### The case
`init` takes a prefix of at most 64 characters, and `--start N` sets the first page number.

The command exits with 0 if all went well, 1 if a preview or an issue did its work but some groups are
blocked, and 2 after an error. If `issue` fails or is interrupted, `status` shows whether the
installment was issued.

If you restore the register from a backup, check the next page number, which `status` shows, against
the last handover. An old register is only refused while a later delivery or log is in the case.

## Changing an issued decision
Give the row its new decision, and put the issued document's first page in `replaces`, exactly as it
was printed. That changes the decision for every copy of the original. Each group that has one, or
that handed over a file which is now recalled, goes out again whole, under new numbers. So the sheet
has to list them all, with identical originals nested in the same way, under any ids, paths and order.
If one is missing or blocked, the sheet is refused, and the message gives the group's first page.

**A later release.** A court orders the advice above released. Preview and issue this sheet:

    id,parent,file,pages,decision,redacted_file,reason,replaces
    M1,,offer.txt,2,release,,,
    A1,M1,prices.txt,3,redact,prices-black.txt,trade secret,
    A2,A1,advice.txt,40,release,,court order,ACME-0000006

VOL002 has the whole group again, with the advice at ACME-0000012. Its `replacements.csv` tells the
other side which pages take the place of which, and the private log notes it for each row:

    old_first_page,old_last_page,new_first_page,new_last_page
    ACME-0000001,ACME-0000002,ACME-0000007,ACME-0000008
    ACME-0000003,ACME-0000005,ACME-0000009,ACME-0000011
    ACME-0000006,ACME-0000006,ACME-0000012,ACME-0000051

**A clawback.** The prices then turn out to be privileged. Name their current page, and issue again:

    id,parent,file,pages,decision,redacted_file,reason,replaces
    M1,,offer.txt,2,release,,,
    A1,M1,prices.txt,3,withhold,,privileged,ACME-0000009
    A2,A1,advice.txt,40,release,,court order,ACME-0000006

VOL003 has a placeholder for the prices, another `replacements.csv`, and a `recalls.csv` with every
copy that ever went out. `preview`, `issue` and `status` print a `Recall:` line for each too.

    first_page,last_page,installment,file
    ACME-0000003,ACME-0000005,VOL001,ACME-0000001/ACME-0000003.txt
    ACME-0000009,ACME-0000011,VOL002,ACME-0000007/ACME-0000009.txt

- **Old cells.** A change has to name a current document. If it doesn't, the message says which to
  name. A cell does nothing if its row has the current decision, as A2's has in the last sheet, so a
  sheet can be used again.
- **Recalls.** A change to `withhold` or `redact` recalls the original and all its earlier blacked-out
  versions, except the one that's now approved. Each delivered copy is recalled once. A version stays
  recalled until its original is released, or changed back to it. If it also went out for another
  original, or by itself, change that row too.
- **Blacked-out containers.** A clawback also recalls every copy of each one that was issued above the
  file, at any depth. It's then a recalled version for as long as the file is withheld or blacked out.
- **Containers and blocked rows** count as before. To claw back an attachment, change its released
  container too, and mend any blocked row that has the old decision.
- **Earlier deliveries and logs** stay as they are, and their numbers are never used again.

## Rebuilding a delivery
If a delivery has been moved out of the case, name it exactly as `status` does:

    $ stager rebuild case VOL003 docs
    Rebuilt VOL003: ACME-0000052 to ACME-0000094, 3 documents, 43 pages
    Hand over deliveries/VOL003.

The folder has the names and bytes that `issue` gave it, including the generated files. It needs no
sheet or code, just the files that were copied, at the paths that they had in `docs` then. It takes no
page numbers, and changes neither the register nor any log.

It says why, exits with 2 and delivers nothing if:
- no such installment has been issued, or its folder is still there.
- one of those files is missing, or its bytes have changed.
- **one of its pages has been recalled,** even if that file has been released again. So after the
  clawback above, VOL001 and VOL002 can never be rebuilt.
- **one of those files is now kept back,** or is a container with a kept-back file inside it. A later
  release is no obstacle: the old placeholder is rebuilt.
- a blocked row conflicts with today's decision on one of its documents, even one that it only has a
  placeholder for. Mend the row first.

After a crash or a disk error, the folder is either whole or not there.

## What's remembered inside containers
A sheet is refused if it would hand over a container while a file that the case has recorded inside it
is kept back, even if the sheet doesn't list that file.
- What an issued group has inside a container stays there for good.
- What a blocked group has stays there until a sheet lists both rows again, with the attachment no
  longer below. That's how you correct a wrong parent.
- A blacked-out version that's a container holds whatever is recorded inside its original, or inside
  another of its versions.

## Limits
Each of these can let a withheld file out, with no warning.
- **A container that isn't recognized.** The search only goes by signs of an attached file, so contents
  that are quoted, pictured or otherwise encoded aren't noticed. It's known to miss:
  - an archive with an Office name, such as a zip file called `b.docx` or `b.xlsx`.
  - a PDF with something before its header, such as a blank line or a byte-order mark.
  - a file in a Word document's `word/media/`, or inserted into one as `word/afchunk.txt`.
  - a calendar invitation's base64 `ATTACH`, a web page's `data:image` picture, and `uuencode -m` text.
  - a one-part e-mail whose body is an inline, named text file.
- **An attachment that was never listed below a container.** Nothing is recorded inside a plain
  original, so a later version that's a container doesn't hold the rows that were listed below it. If
  you give a plain message such a version, list its attachments again.
- **Ditto marks.** If two rows each have a bare `"` in a cell, CSV reads all that's between them as
  that one cell, so the second row is lost. Check that the preview has every row.
- **An old approval code** still works after someone else's blocked sheet has withheld one of its
  files, under the same id and path. That counts as mending the row, so preview just before you issue.
- **A clawback that's refused** records nothing, so `rebuild` still hands the file over.
- **An old backup of the register** has none of the rows that were blocked since, nor what was inside
  their containers. Checking the next page number doesn't show that.

A clawback only recalls the containers that were issued above the file. If one went out alone, and only
a blocked group put the file inside it, change its decision too.

### Cases from earlier releases
They still open, and their deliveries don't change. But an earlier release may have **forgotten:**
- what was inside a blocked container, once its row was repeated or issued without those attachments,
  or once it and they were withheld in separate sheets.
- what was inside a blocked blacked-out version whose original isn't a container, or inside a blocked
  file that it didn't know for a container.
- that a file was a blacked-out version of another, if its row was blocked and then mended.

So list each such container with all its attachments again, and issue that sheet. That records them,
even if the group is blocked.

It may also have **left unrecalled** these, which you have to ask for by hand:
- a blacked-out container above a file that it clawed back. That can't go out again while the file is
  kept back.
- a recalled page that it rebuilt after the file was released again.
- a container that it handed over with a withheld file inside.

And a clawback today doesn't recall a blacked-out version that was only ever issued above the file by a
release that didn't know it for a container.

## How far it's checked
What's proved holds for every input, and `stet prove` checks it. What's only tested has been tried on
examples and generated inputs, by `stet test --scripts`. A rule that's checked on every run stops the
command if it would be broken, but the check itself is only tested.

The proofs begin with the sheet's parsed rows, each file's hash and whether it's a container, and the
register as it was read. They end where a file is passed to be copied, or a register to be saved. So
a container that isn't recognized gets past every rule below.

A group's *fingerprint* is a hash of its originals and how they're nested.

### Proved
- **Numbers** run on with no gap, within an installment and from one to the next, and none belongs to
  two documents. A command that has read the register only saves one that keeps all its installments.
- **Groups.** Every row is in a group, with its own files, pages and decision, and the groups have
  nothing else. A group holds all the attachments of its documents, at any depth.
- **Blocking.** A group is blocked if, and only if, one of its documents:
  - conflicts with a row of the sheet, with a current document whose decision the sheet doesn't
    change, or with a blocked row that hasn't been mended.
  - hands over a recalled version.
  - hands over a container, and the sheet withholds or blacks out a row below it.
- **Mending.** A blocked row is remembered until a sheet lists it again, and no other row is. If it
  keeps an original back, that only goes out if the sheet releases the file at that row's own path.
- **Remembering.** What the case remembers inside a blocked container is only dropped by a sheet that
  lists both rows. A sheet that hands over no container is never refused for what's inside one.
- **Repeats.** A group that isn't blocked is dropped if, and only if, its fingerprint has been issued
  and isn't being replaced, or is that of a group included earlier in the sheet. The other groups make
  up the installment, each whole and in order, and the register gets their fingerprints.
- **Changes.** A document only goes out with another decision than its current copies have if a row
  asks for that by naming one of them. Then every current group that has the original, or that handed
  over a file which is now recalled, goes out again, as a group with the same fingerprint.
- **Recalls.** A change recalls each issued copy of the files that it takes back, even a replaced copy,
  unless that page was recalled before. It recalls nothing else, and the register records the pages.
  Those files include each blacked-out container that was issued above the changed one, at any depth,
  and that stays a recalled version while an issued decision withholds or blacks out the file.
- **Files.** The layout has a placeholder for each withheld document, and the approved version of every
  other. `issue` only copies files that a row releases or names as a blacked-out version. It copies none
  that is:
  - identical to a recalled version.
  - identical to an original that's kept back by the sheet, by a current document whose decision the
    sheet doesn't change, or by a blocked row that hasn't been mended.
  - a container with a withheld or blacked-out row below its own in this sheet.
- **Issuing.** `issue` only saves a plan that has the code it was given, and doesn't succeed without
  saving it. It makes every copy before it saves the register. A preview copies nothing, and doesn't
  save the register. `issue` never works out the preview's warnings.
- **Rebuilding.** The layout has a placeholder or the approved version for each document of the named
  installment. No file that `rebuild` copies is identical to a recalled version, or to an original that
  a current document or a blocked row keeps back. No installment with a recalled page is rebuilt. Every
  copy is made before the folder is moved into place, and the register is never saved.

### Checked on every run
- Each copy's bytes have the hash that was approved.
- A register's numbering is sound when it's read, and the case has no later delivery or log.
- Neither `issue` nor `rebuild` hands over a container while a file that the case has recorded inside it
  is kept back, unless a blocked group's wrong parent has been corrected.
- No delivery is rebuilt if one of its documents is in a conflict.

### Only tested
These have tests, but no proof:
- The checks that are made on every run, reading the sheet, accepting a valid one, hashing and
  recognizing containers.
- What's recorded inside which container or version, and that a sheet with both rows only drops that if
  it parts them or records it again.
- That a clawback recalls a released container above the file. That follows from its having to change.
- That no row is gathered twice, the order within a group, and that two groups have the same
  fingerprint just when they repeat. Fingerprints are pinned by fixed values, and by a register that
  the first release saved.
- Which `replaces` cells are mistakes, pairing each document with the one that it replaces, and what
  replacements.csv, recalls.csv and the `Recall:` lines say. That a clawed-back original stays kept
  back afterwards, since that rests on the fingerprints.
- The names, placeholders, index and log, that a delivery shows no id, file name or reason, what a
  preview prints, including its warnings, and that a change gives another code.
- That a rebuilt delivery has the names and generated files that were issued, that a rebuild changes no
  log, and that none is refused without cause.
- Writing to disk: that nothing shows in deliveries/ until it's whole, synced and in the register, and
  that `init` never replaces a case. That includes kills, power cuts, disk errors and two runs at once.

Series of sheets are compared with a simple model (src/model.tests), both directly and through the
commands and the saved register, down to each delivered byte. src/leaks.tests searches such series for
a kept-back file that goes out, or that isn't recalled. A case of 99,000 small documents took about 4
seconds for each of its two installments, and 7 for a clawback that replaced every group. Rebuilding
that clawback took 6.
