# Reviews

## 2027-01-07, of 222a639
**No bug found.**

### What I tried
All of it was on the built program, in a terminal.
- Hiding: `h`, `s` and `u` around edits, changed samples, a renamed field, approval and reopening.
- 214 drawn mappings of 40 records, with pieces, every step, Arabic, accents, NULs, quotes and
  markup. Each had all its problems hidden, and was approved, exported and reopened. The export's
  problems and the converted count matched a separate model, and the approval and hiding lasted.
- 36 runs of 1,500 random keys, with the samples changing. None panicked, and each reopened with the
  same counts. Also control characters in the form for codes, and terminals down to 1 by 1.
- Files cut short, doubled, with a byte order mark or CR LF, reached through a link, or moved while
  open. Two analysts at once, and a closed terminal.
- Size. An edit took under a second with 100,000 records, 50,000 codes or a field 9,999 wide, and
  4 s with 300 fields and 5,000 records.

### For the owner to decide
These follow README.md, NOTES.md or a claim, but could hurt. I saw each one. The worst come first.
1. **Lines that don't fit can hide a collision.** On new branches, strip the spaces from the ends of
   the lines, as many editors do. 21 of the 26 records are rejected, the two branches 417 among
   them. The form says "No keys collide", beside the number rejected, and the mapping is approved.
   Should lines that don't fit block approval, or the form say that their keys weren't compared?
2. **Keys that only look equal are approved.** With a trimmed key, `417`, `417` + NUL and U+200F +
   `417` all convert, and keep their invisible characters. The page says "The samples show no
   problems". Should they collide, or be listed?
3. **Zeros can land before a minus sign, unlisted.** Padding to 9 bytes turns U+200F + `-12` into
   `000` + U+200F + `-12`, `-١٢` into `0000-١٢`, and `−12` (U+2212) into `0000−12`. NOTES.md doesn't
   count those as numbers, and no problem is listed. Should it be a loss, as it is for `- 12`?
4. **Values that differ only in the spaces in front aren't listed as merged.** Trimmed, `"A "` and
   `" A"` both give `A`, with no problem. That matters where each position is a flag. The claim
   leaves this out on purpose, but NOTES.md excuses only blanks and the spaces at the end.
5. **An old export still says "Approved"** after an edit withdraws the approval. And a name that's
   changed by hand in mapping.json opens as "Approved by" that name.
6. **Hiding counts as a colleague's change.** If two analysts have a folder open and one presses
   `h`, the other can't save or export until they reopen it. Their work goes to unsaved-1.json.
7. **An approval that "no longer holds" may come back.** Add a line to an approved folder's samples,
   open it and quit. Take the line out, and it opens approved again. But if `h` and `u` were pressed
   on that visit, the approval is gone for good. Which is wanted?
8. **A hidden problem can cover new old values that have a `|`.** Join two fields and shorten to 2.
   Hide "shortened" for `a|`,`b`, then change the record to `a`,`|b`. It stays hidden.

### Smaller things
- The Problems page cuts a name at 22 columns, however wide the terminal is. The rows for
  `adresse_correspondance_1` and `adresse_correspondance_2` look alike, so `h` can hide the wrong one.
- At 80 by 24, a "What happens to" panel has room for three problems. With more it gets a scroll
  bar, but Page Down moves the table above it.
