# Notes

## Open questions
- Should a container version hold the rows that were listed below its original, if that original isn't a
  container? For now it doesn't, since nothing is recorded inside a plain message. So a plain message
  that's blocked with a withheld attachment can go out alone, even as a blacked-out e-mail.

## Rules that must always hold
1. A page number that has been issued never changes, and is never given to another page, even if
   its document is replaced or recalled.
2. Each installment starts right after the one before, and no number is skipped.
3. A file that's withheld, or the original of a blacked-out one, never goes into a delivery while
   that decision stands.
4. If identical files have conflicting decisions, no group that contains one goes out.
5. A message goes out together with all its attachments, or not at all. A group is dropped only if
   the whole of it repeats a group that went out.
6. A delivery shows none of the team's file names, ids or reasons.
7. What's issued is what was previewed, and it's issued whole or not at all, even after a crash.
8. No container goes out, whether released or blacked out, while the sheet keeps back something
   attached below it.
9. A case from an earlier release still opens, and what it has issued stays as it is.
10. A warning never changes what's issued.
11. An issued decision changes only by a row that names a current document, and then for every copy
    in one installment, or not at all.
12. A clawback lists every page under which the file ever went out, or a container that was issued
    above it, and that file never goes out again without another change.
13. A container that was blocked for what's inside it doesn't get out by being blacked out, or by
    being withheld alone and then changed.
14. A rebuilt delivery is byte for byte the one that was issued, or isn't made at all, even after a
    crash. So an issued installment's names, placeholders and CSV files never change their form.
15. Rebuilding takes no page numbers, and changes neither the register nor any log.
16. Neither `issue` nor `rebuild` hands over a container while a file that the case has recorded inside
    it is kept back, unless a blocked group's wrong parent has been corrected.
17. No recalled page goes out again, even once its file is released.

## Other rules
- A rebuilt delivery goes out again, so rules 3, 4, 8 and 12 apply to it, by today's decisions. One
  document stops the whole installment, and a blocked row's conflict does even over a placeholder.
- A rebuild searches each delivered file again if the case has attachments for it anywhere, in case an
  earlier release didn't know it for a container.
- A version that two originals have recalled stays recalled until both let it go.
- A container that an earlier release's clawback left out doesn't count as recalled. It's still refused
  for what's inside it, and the next change that keeps that file back recalls it.
- A `replaces` cell is checked even if it changes nothing. Spaces around it are dropped.
- The row that asks for a change may be in any group, even a repeated or blocked one. The other
  documents of a replaced group keep their decisions, unless rows change those too.
- A group is only replaced for a recalled file if it handed that file over.
- If a recalled version is also an original that's kept back, its conflict cites the recall.
- A sheet that's refused records nothing, not even its blocked rows.
- A preview records nothing, so a block only counts against later sheets once `issue` has been run.
- A withheld document takes one page number, however long it is. Its placeholder gives no reason. A
  group that's wholly withheld still goes out, as placeholders.
- A delivered file keeps its extension only if it's a well-known one (src/names.stet). Any other
  becomes `.bin`, since the end of a name can be private too.
- Page numbers have seven digits, and more when they need them, up to fifteen.
- Any mistake in the sheet stops the whole run, as does a file that can't be read, even a withheld
  one. No link is followed inside the documents' folder or the case's.
- Every command first finishes or discards an issue that was interrupted, discards an interrupted
  rebuild, and waits for other runs.
- A case whose register is older than its deliveries or logs is refused.
- `issue` remembers the rows of blocked groups, and their decisions count against later sheets until
  one lists the same file, at the same path, under the same id. In all other ways, an id only has
  meaning in its sheet.
- It's a mistake for a sheet to give two page counts to identical files that go out. A count that
  differs from the latest delivered copy's is allowed, with a warning.
- Text, PDF and Office files are searched to their end for signs of an attached file (the lists are
  in src/containers.stet). A PNG, JPEG, GIF or TIFF picture has none. An archive, an Outlook file, a
  .ppt or any other binary format is taken to have its attachments inside it, whatever its name.
- What a blocked group puts inside a container is remembered whatever the decisions, and even once the
  container has gone out. A recalled version inside a container counts as kept back.
- A file counts as an original's version for good, once a row that names it has been issued or blocked.
- Correcting a wrong parent gets a warning, whatever the attachment's decision. It names the nearest
  container that it was in, and, if that was only a blacked-out version, the nearest original too.
- The preview's warnings come just before `Groups:`: moved attachments, then page counts, each in
  the order of the log, and then how to mend a row. `issue` doesn't print them.
- A group that was issued with a kept-back file inside a container keeps its numbers, but is blocked
  if a sheet lists it again, unless that sheet changes the container or releases the file.
- If the sheet or the register knows any copy of a file for a container, every copy holds the rows that
  were listed below it, whatever it's called.
- An earlier release forgot what was inside a blocked container once it was issued as kept back. It's
  taken to hold the blocked rows that have lost a parent with its id. Rows that were mended before
  this release leave no trace.
