# Notes

## Open questions
- **May a decision change once it has been issued?** The spec is silent. For now it may not: a file
  that was withheld in one installment and is marked for release in a later one is a conflict, and
  so is the reverse. Handing over a withheld document after a court order would need a new feature.
- **Should the numbers be printed on the pages?** For now they're only in the file names and the
  index. Files are copied byte for byte, and the sheet's page counts are trusted.
- **May a message be released as it is when one of its attachments isn't?** If the attachment is inside
  it, the placeholder would hide nothing. For now that's a conflict if the file shows signs of one, or
  can't be searched. Quoted text, a picture on a page, and base64 in JSON or XML aren't
  noticed. It would be safer, but more work, to ask for a blacked-out
  version of every such message.
- **Should a sheet be believed when it moves an attachment?** For now, one that lists a blocked
  container again, and its withheld attachment with another parent or none, releases the container.
  Otherwise a wrong parent could never be corrected.
- **Should a preview remember what it blocked?** For now only `issue` does. So if a withheld row is
  deleted after just a preview, its container or an identical file can go out.
- **Should a page count be compared with an earlier installment's?** For now it isn't, so a file that
  took one number can later take five. A refusal would force the team to repeat a wrong count.
- **Should the last number be kept outside the case too?** If an old register is restored, and all the
  later deliveries and logs are gone, their numbers are issued again. `issue` could ask for the first.

## Rules that must always hold
1. A page number that has been issued never changes, and is never given to another page.
2. Each installment starts right after the one before, and no number is skipped.
3. A file that's withheld, or the original of a blacked-out one, never goes into a delivery.
4. If identical files have conflicting decisions, no group that contains one goes out.
5. A message goes out together with all its attachments, or not at all. A group is dropped only if
   the whole of it repeats a group that went out.
6. A delivery shows none of the team's file names, ids or reasons.
7. What's issued is what was previewed, and it's issued whole or not at all, even after a crash.
8. No container goes out, whether released or blacked out, while the sheet keeps back something
   attached below it.
9. A case from an earlier release still opens, and what it has issued stays as it is.

## Other rules
- A withheld document takes one page number, however long it is. Its placeholder gives no reason. A
  group that's wholly withheld still goes out, as placeholders.
- A delivered file keeps its extension only if it's a well-known one (src/names.stet). Any other
  becomes `.bin`, since the end of a name can be private too.
- Page numbers have seven digits, and more when they need them, up to fifteen.
- Any mistake in the sheet stops the whole run, as does a file that can't be read, even a withheld
  one. No link is followed inside the documents' folder or the case's.
- Every command first finishes or discards an issue that was interrupted, and waits for other runs.
- A case whose register is older than its deliveries or logs is refused.
- `issue` remembers the rows of blocked groups, and their decisions count against later sheets until
  one lists the same file, at the same path, under the same id. In all other ways, an id only has
  meaning in its sheet.
- It's a mistake for a sheet to give two page counts to identical files that go out.
- Text, PDF and Office files are searched to their end for signs of an attached file (the lists are
  in src/containers.stet). A PNG, JPEG, GIF or TIFF picture has none. An archive, an Outlook file, a
  .ppt or any other binary format is taken to have its attachments inside it, whatever its name.
- If a blocked message, archive or blacked-out version has a kept-back file inside it, a sheet is
  refused if it would hand over that container or a copy. That holds for a version even after its row
  has been mended with another. A wrong parent is corrected by a sheet that lists both rows again.
- A group that was issued with a kept-back file inside a container keeps its numbers, but is blocked
  if a sheet lists it again.
