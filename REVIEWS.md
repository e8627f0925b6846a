# Reviews

## 2027-01-08, at 61c3270
Tried with the built program:
- 2,000 random series of nine sheets, with changes, containers and blocked rows, rebuilding every
  delivery after each sheet. None panicked, and every rebuilt delivery was the one issued. Twelve
  series ended when `rebuild` refused a delivery just issued. The one that I read was bug 1.
- 60 kills each of `issue` and `rebuild`, six of either at once, a full standard output, a register
  cut short or with overlapping numbers, and rebuilding a case that the first release issued.
- Odd cells and paths, links, a piped sheet, the case and the documents inside each other, missing and
  changed files, wrong installment names, and a dozen kinds of container.
- Groups 50,000 deep and 50,000 wide, a clawback from 49,999 groups, and a 1 GB file. No preview and
  issue together took over 10 seconds.

Power cuts and a failing disk weren't tried. Below, each case starts with `stager init case --prefix P`,
and each sheet is previewed and issued, with this header:

    id,parent,file,pages,decision,redacted_file,reason,replaces

### Bugs, worst first
**1. An issued archive goes out again with a file inside it that the sheet withholds.** `b.zip` holds
`advice.txt`. The first sheet is:

    Z,,b.zip,1,release,,,
    A,Z,advice.txt,1,release,,,

The second withholds the advice, and has a message that forwards the archive:

    A,,advice.txt,1,withhold,,,
    M,,fwd.txt,1,release,,,
    Z,M,b.zip,1,release,,,

- *Right:* the archive doesn't go out. The register says what's inside it, README.md says that a
  container can't go out while an attachment is kept back, and so does rule 3 in NOTES.md.
- *Seen:* A is blocked, but M and Z are issued with no warning, and the advice can be unzipped from
  `VOL002/P-0000003/P-0000004.zip`. Once that's moved away, `rebuild` refuses it, since "b.zip (Z) has
  advice.txt (A) inside it, which is kept back".
- It's the same if A was blocked by an earlier sheet, which is the third open question in NOTES.md.
  It also happens with no blocked row: the first release (5b5940f) issued a PDF with its embedded
  attachment withheld, and today's issues that PDF again below a new message.

**2. A clawback leaves out pages that `rebuild` handed over again.** Issue the first three of these
one-row sheets, move VOL001 away, run `stager rebuild case VOL001 docs`, and issue the fourth:

    A,,a.txt,1,release,,,
    A,,a.txt,1,withhold,,,P-0000001
    A,,a.txt,1,release,,,P-0000002
    A,,a.txt,1,withhold,,,P-0000003

- *Right:* VOL004 recalls P-0000001 as well as P-0000003, or else the rebuild is refused. Rule 12 says
  that a clawback lists every page under which the file ever went out. "Each delivered copy is recalled
  once" doesn't excuse it, since the rebuilt copy went out after the only recall of its page.
- *Seen:* the rebuild exits with 0 and says to hand over VOL001, which has the file at P-0000001.
  VOL004's `recalls.csv`, and what `issue` prints, list only P-0000003. So the other side isn't asked
  for the rebuilt copy. `status` shows the old recall, as if that had dealt with it.

**3. Two kinds of container are missed, and go out with their withheld attachment inside.** The sheet
is this, with either file below as FILE:

    Z,,FILE,1,release,,,
    A,Z,advice.txt,1,withhold,,,

- A plain zip of `advice.txt`, named `b.docx` or `b.xlsx`. Named `b.zip` or `b.dat`, it's blocked.
- A PDF with no NUL byte, `advice.txt` in an `/EmbeddedFile` stream, and a newline or a byte-order mark
  before `%PDF-`. Without that first character, it's blocked.
- *Right:* the group is blocked. NOTES.md says that an archive is a container "whatever its name", and
  that a PDF is searched for signs of an attached file.
- *Seen:* `issue` exits with 0 and no warning. The delivery has a placeholder for the advice, beside a
  file from which the advice can be read.

### For the owner to decide
All but the last are gaps that README.md or NOTES.md names. I saw each of them happen.
- **Attachments that the search doesn't notice.** With the sheet of bug 3, these all go out with the
  withheld file inside, and no warning: a Word file with it in `word/media/`, a calendar invitation with
  a base64 `ATTACH`, a web page with a `data:image` picture, and a one-part e-mail whose body is an
  inline, named text file. Should the preview warn of every file that goes out above a kept-back one?
- **A blacked-out container isn't recalled** if its original, which isn't a container, is released as
  its attachment is clawed back. You've put this off to a later ticket. Until then, nothing that
  `issue` prints says that there's a file to ask for by hand.
- **A blocked message can go out without its attachment.** Block a text message for a conflict over its
  attachment, and then list just the message. It's issued alone with no warning, while `status` still
  lists the attachment as blocked. The sheet is believed, but is that what rule 5 means?
- **An old backup of the register** reuses page numbers if the later deliveries and logs have been moved
  away. It also forgets the rows that were blocked since, so a file that one withheld can go out.
  Checking the next page number, as README.md advises, doesn't show that.
- **Ditto marks swallow a row.** If two rows of a hand-typed sheet each have a bare `"` as their reason,
  that's valid CSV for one row with a long reason. The second row, a withheld attachment in my case,
  is lost, and its message is included without it. The only sign is the odd reason in the preview.
