# Notes

## Rules that must always hold
1. A page number that has been issued never changes, and is never given to another page, even if
   its document is replaced or recalled.
2. Each installment starts right after the one before, and no number is skipped.
3. A file that's withheld, or the original of a blacked-out one, never goes into a delivery while
   that decision stands.
4. If identical files have conflicting decisions, no group that contains one goes out.
5. A message goes out together with all its attachments, or not at all. A group is dropped only if
   the whole of it repeats a group that went out.
6. A delivery shows none of the team's file names, ids or reasons.
7. What's issued is what was previewed, and it's issued whole or not at all, even after a crash.
8. No container is issued or rebuilt while a file that the sheet lists below it, or that the case has
   recorded inside it, is kept back, unless a blocked group's wrong parent has been corrected. It
   doesn't get out by being blacked out, or by being withheld alone and then changed.
9. A case from an earlier release still opens, and what it has issued stays as it is.
10. A warning never changes what's issued.
11. An issued decision changes only by a row that names a current document, and then for every copy
    in one installment, or not at all.
12. A clawback lists every page under which the file ever went out, or a container that was issued
    above it. That file never goes out again without another change, and no recalled page ever does.
13. A rebuilt delivery is byte for byte the one that was issued, or isn't made at all, even after a
    crash, so an issued installment's names, placeholders and CSV files never change their form.
    Rebuilding takes no page numbers, and changes neither the register nor any log. Rules 3, 4, 8
    and 12 apply to it, by today's decisions.

## Other rules
### Sheets
- Any mistake in the sheet stops the whole run, as does a file that can't be read, even a withheld
  one. No link is followed inside the documents' folder or the case's.
- It's a mistake for a sheet to give two page counts to identical files that go out.
- Neither a preview nor a refused sheet records anything, so their blocked rows don't count later.
- An id only has meaning in its own sheet, except to mend a blocked row or correct its parent.

### Deliveries
- A group that's wholly withheld still goes out, as placeholders.
- A delivered file keeps its extension only if it's a well-known one (src/names.stet). Any other
  becomes `.bin`, since the end of a name can be private too.
- Page numbers have seven digits, and more when they need them, up to fifteen.
- Every command first finishes or discards an issue that was interrupted, discards an interrupted
  rebuild, and waits for other runs.

### Containers
- Text, PDF and Office files are searched to their end for signs of an attached file (the lists are
  in src/containers.stet). A PNG, JPEG, GIF or TIFF picture has none. An archive, an Outlook file, a
  .ppt or any other binary format is taken to have its attachments inside it.
- If the sheet or the register knows any copy of a file for a container, every copy holds the rows that
  were listed below it, whatever it's called.
- What a blocked group puts inside a container is remembered whatever the decisions, and even once the
  container has gone out.
- A file counts as an original's version for good, once a row that names it has been issued or blocked.

### Changes and recalls
- A `replaces` cell is checked even if it changes nothing. Spaces around it are dropped.
- The row that asks for a change may be in any group, even a repeated or blocked one. The other
  documents of a replaced group keep their decisions, unless rows change those too.
- A version that two originals have recalled stays recalled until both let it go.
- If a recalled version is also an original that's kept back, its conflict cites the recall.

### Warnings
- The warning for a corrected parent comes whatever the attachment's decision. It names the nearest
  container that it was in, and, if that was only a blacked-out version, the nearest original too.
- The preview's warnings come just before `Groups:`: moved attachments, then page counts, each in
  the order of the log, and then how to mend a row.

### Cases from earlier releases
- A group that was issued with a kept-back file inside a container keeps its numbers, but is blocked
  if a sheet lists it again, unless that sheet changes the container or releases the file.
- A rebuild searches each delivered file again if the case has attachments for it anywhere, in case an
  earlier release didn't know it for a container.
- A container that an earlier release's clawback left out doesn't count as recalled. The next change
  that keeps the file below it back recalls it.
- If an earlier release forgot what was inside a blocked container once it was issued as kept back, it's
  taken to hold the rows that are still blocked and have lost a parent with its id.
