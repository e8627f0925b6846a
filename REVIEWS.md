# Reviews
Bugs 1, 2, 4 and 5 below have been mended since, as has the recall of a blacked-out container. README.md
gives the other findings that can let a withheld file out as limits.

## 2027-01-08, at 61c3270
Tried with the built program:
- 2,000 random series of nine sheets, with changes, containers and blocked rows, rebuilding every
  delivery after each sheet. None panicked, and every rebuilt delivery was the one issued. Twelve
  series ended when `rebuild` refused a delivery just issued. The one that I read was bug 1.
- 60 kills each of `issue` and `rebuild`, six of either at once, a full standard output, a register
  cut short or with overlapping numbers, and rebuilding a case that the first release issued.
- Odd cells and paths, links, a piped sheet, the case and the documents inside each other, missing and
  changed files, wrong installment names, and a dozen kinds of container.
- Groups 50,000 deep and 50,000 wide, a clawback from 49,999 groups, and a 1 GB file. No preview and
  issue together took over 10 seconds.

Power cuts and a failing disk weren't tried. Below, each case starts with `stager init case --prefix P`,
and each sheet is previewed and issued, with this header:

    id,parent,file,pages,decision,redacted_file,reason,replaces

### Bugs, worst first
**1. An issued archive goes out again with a file inside it that the sheet withholds.** `b.zip` holds
`advice.txt`. The first sheet is:

    Z,,b.zip,1,release,,,
    A,Z,advice.txt,1,release,,,

The second withholds the advice, and has a message that forwards the archive:

    A,,advice.txt,1,withhold,,,
    M,,fwd.txt,1,release,,,
    Z,M,b.zip,1,release,,,

- *Right:* the archive doesn't go out. The register says what's inside it, README.md says that a
  container can't go out while an attachment is kept back, and so does rule 3 in NOTES.md.
- *Seen:* A is blocked, but M and Z are issued with no warning, and the advice can be unzipped from
  `VOL002/P-0000003/P-0000004.zip`. Once that's moved away, `rebuild` refuses it, since "b.zip (Z) has
  advice.txt (A) inside it, which is kept back".
- It's the same if A was blocked by an earlier sheet, which is the third open question in NOTES.md.
  It also happens with no blocked row: the first release (5b5940f) issued a PDF with its embedded
  attachment withheld, and today's issues that PDF again below a new message.

**2. A clawback leaves out pages that `rebuild` handed over again.** Issue the first three of these
one-row sheets, move VOL001 away, run `stager rebuild case VOL001 docs`, and issue the fourth:

    A,,a.txt,1,release,,,
    A,,a.txt,1,withhold,,,P-0000001
    A,,a.txt,1,release,,,P-0000002
    A,,a.txt,1,withhold,,,P-0000003

- *Right:* VOL004 recalls P-0000001 as well as P-0000003, or else the rebuild is refused. Rule 12 says
  that a clawback lists every page under which the file ever went out. "Each delivered copy is recalled
  once" doesn't excuse it, since the rebuilt copy went out after the only recall of its page.
- *Seen:* the rebuild exits with 0 and says to hand over VOL001, which has the file at P-0000001.
  VOL004's `recalls.csv`, and what `issue` prints, list only P-0000003. So the other side isn't asked
  for the rebuilt copy. `status` shows the old recall, as if that had dealt with it.

**3. Two kinds of container are missed, and go out with their withheld attachment inside.** The sheet
is this, with either file below as FILE:

    Z,,FILE,1,release,,,
    A,Z,advice.txt,1,withhold,,,

- A plain zip of `advice.txt`, named `b.docx` or `b.xlsx`. Named `b.zip` or `b.dat`, it's blocked.
- A PDF with no NUL byte, `advice.txt` in an `/EmbeddedFile` stream, and a newline or a byte-order mark
  before `%PDF-`. Without that first character, it's blocked.
- *Right:* the group is blocked. NOTES.md says that an archive is a container "whatever its name", and
  that a PDF is searched for signs of an attached file.
- *Seen:* `issue` exits with 0 and no warning. The delivery has a placeholder for the advice, beside a
  file from which the advice can be read.

### For the owner to decide
All but the last are gaps that README.md or NOTES.md names. I saw each of them happen.
- **Attachments that the search doesn't notice.** With the sheet of bug 3, these all go out with the
  withheld file inside, and no warning: a Word file with it in `word/media/`, a calendar invitation with
  a base64 `ATTACH`, a web page with a `data:image` picture, and a one-part e-mail whose body is an
  inline, named text file. Should the preview warn of every file that goes out above a kept-back one?
- **A blacked-out container isn't recalled** if its original, which isn't a container, is released as
  its attachment is clawed back. You've put this off to a later ticket. Until then, nothing that
  `issue` prints says that there's a file to ask for by hand.
- **A blocked message can go out without its attachment.** Block a text message for a conflict over its
  attachment, and then list just the message. It's issued alone with no warning, while `status` still
  lists the attachment as blocked. The sheet is believed, but is that what rule 5 means?
- **An old backup of the register** reuses page numbers if the later deliveries and logs have been moved
  away. It also forgets the rows that were blocked since, so a file that one withheld can go out.
  Checking the next page number, as README.md advises, doesn't show that.
- **Ditto marks swallow a row.** If two rows of a hand-typed sheet each have a bare `"` as their reason,
  that's valid CSV for one row with a long reason. The second row, a withheld attachment in my case,
  is lost, and its message is included without it. The only sign is the odd reason in the preview.

## 2027-01-08, a second review, at 8ae4ff8
The code is the same as above, so this looks where that review didn't. Tried with the built program:
- 3,000 random series of ten sheets that leave attachments out, but never give a wrong parent. Each
  delivery was checked against what the issued sheets had put inside its containers. None panicked, and
  no clawback missed a copy of its original. The failures that I read were the two bugs below, and
  bug 1 above.
- A disk error, a full disk and a kill at each file-system call of `init`, `issue` and `rebuild`,
  injected by `strace`, in 2,283 runs. No part of a delivery ever showed alone. After `status`, the
  case was as before or as after a good run, apart from a hidden temporary file at times.
- 100 cases from each of four earlier releases (2c4767f, 644e659, c54f4ff and 0fbd3d8). All opened, and
  no old sheet was issued twice. Each delivery was rebuilt byte for byte, or refused for a blocked row.
- A file that's cut, added to or swapped while it's being copied, the eighth digit and the last page
  number, CR line endings, and terminal escapes in a cell.
- Blocking and mending 40,000 rows, whether deep, wide or in many groups, 40,000 changes in one sheet,
  and 1,010 installments. No preview and issue together took over 8 seconds.

Power cuts still weren't tried. The cases below start as above, and use the same header.

### Bugs, worst first
Unlike bug 1 above, both involve a blocked group's rows, and `rebuild` doesn't refuse either.

**4. A blocked e-mail goes out with its withheld attachment inside, once it's blacked out.** `m.eml` has
`advice.txt` attached. `m-black.eml` is that e-mail with a word blacked out, and the same attachment.
The first sheet is blocked, as it should be:

    M,,m.eml,1,release,,,
    A,M,advice.txt,1,withhold,,,

The second mends just the row that had the conflict:

    M,,m.eml,1,redact,m-black.eml,,

- *Right:* it's refused, as it is if that row still says `release`. The case has recorded that A is
  below M, and the program knows `m-black.eml` for a container. README.md says that a container can't
  go out while an attachment is kept back, and "that goes for a blacked-out version just as for an
  original". SPEC.md keeps withheld originals out of deliveries, as does rule 3.
- *Seen:* `preview` and `issue` exit with 0, and there's no warning. The advice can be read from
  `VOL001/P-0000001/P-0000001.eml`, while `status` lists it as withheld and blocked.
- It's the same if the first sheet was blocked with one such version, and the second names another.
- It also gets round rule 13. Issue `M,,m.eml,1,withhold,,,` as the second sheet, and
  `M,,m.eml,1,redact,m-black.eml,,P-0000001` as the third. The advice goes out in VOL002.

**5. Repeating an old row makes the case forget the withheld file inside an archive.** `b.zip` holds
`advice.txt`. Issue these four sheets. The second is blocked, and the third has the first one's row
again, as any sheet that's added to would:

    Z,,b.zip,1,release,,,

    Z,,b.zip,1,release,,,
    A,Z,advice.txt,1,withhold,,,

    Z,,b.zip,1,release,,,
    N,,a.txt,1,release,,,

    M,,fwd.txt,1,release,,,
    Z,M,b.zip,1,release,,,

- *Right:* the fourth is refused, and so is rebuilding VOL001. Both are, until the third is issued.
  README.md says: "No container goes out if a blocked group's rows put a kept-back file inside it,
  unless a later sheet lists both rows and says otherwise." No later sheet lists A.
- *Seen:* the third drops Z as a repeat. Then `rebuild case VOL001 docs` and the fourth sheet both exit
  with 0, and nothing gives a warning. The advice can be unzipped from the rebuilt VOL001, and from
  `VOL003/P-0000003/P-0000004.zip`, while `status` lists it as withheld and blocked.
- It also happens with no repeat. Block Z for another attachment, with A released. Mend all but A's row,
  so that Z goes out. Then issue the fourth sheet with `A,,advice.txt,1,withhold,,,` added. One delivery
  has both A's placeholder and the archive.

### For the owner to decide
I saw each of these happen.
- **An old approval code overrides a newer `withhold`.** Preview `A,,advice.txt,1,release,,,`. A colleague
  then issues the first sheet of bug 4. The old code still works: the advice goes out, and its blocked
  row disappears. That counts as mending, but whoever approved it never saw the other decision.
- **A refused clawback doesn't stop a rebuild.** If the sheet lacks one of the groups, nothing is
  recorded, as NOTES.md says. So `rebuild` still hands the file over, with no warning.
- **Two gaps that NOTES.md names for old cases let a withheld file out,** with no warning. Under
  c54f4ff, block an archive, and then withhold it and its attachment in separate sheets. Today's program
  lets it be changed to `release`. Under 644e659, block a text message whose blacked-out version is a
  container. Today's issues that row alone.
- **Ordinary text is taken for a container.** A letter with a line that starts "begin 2027 with", or a
  note with "metadata: application/pdf", is blocked for having its withheld attachment "inside it". The
  message doesn't say which words did it, and nothing overrules it.
- **Two more attachments that the search doesn't notice:** a file inserted into a Word document as
  `word/afchunk.txt`, and text from `uuencode -m`, which starts with `begin-base64`.
- **A corrected page count is dropped silently.** Issue a file with 3 pages, and list it again with 30.
  It's a repeat, with no warning. Your ticket only asked for one on included rows, but README.md
  promises it for any file.
- **`rebuild` can exit with 2 and leave the folder,** if a sync fails after the move. The folder is whole,
  as README.md says, but the ticket says that none is left, and the message only names `private/staging`.
- **A piped sheet can hang the case.** If the script that writes it calls `stager status` once `preview`
  has started, each waits for the other, and neither says so.
