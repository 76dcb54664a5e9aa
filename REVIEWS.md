# Reviews

## 2027-01-07, of ba93acd
**Two bugs found.** I looked where the review below didn't. Its questions are still open.

### Bugs
1. **A line that fits is rejected if a field begins with a stray mark, and its collision is
   approved.**
   - Input: new branches. In record 15, put a kasra (U+0650, an easy slip on an Arabic keyboard) at
     the start of NOM_AR, position 39, and take one space off that field's end. The line still has
     84 characters, and NOM ends in padding.
   - Right answer: "Blocked: different keys become equal", since records 9 and 15 both give `00417`.
     SPEC.md says that always blocks approval. NOTES.md rejects a line of the right length where a
     field "ends between a letter and its marks", and NOM ends in a space, which is no letter.
   - What it did: rejected record 15 with "NOM ends inside a character", and said "0 keys collide"
     and "Ready to approve". The form said "No keys collide", and I approved and exported it.
   - U+200C and U+200D, which aren't marks, do the same. With U+200F there, it's rightly blocked.
     Record 25 is rejected that way too if its optional NOM_AR is U+200C and spaces, which NOTES.md
     calls a blank. And part 1–3 of `41`, a space, U+0650 and `سل` is refused as "cuts a character".
   - This isn't question 1 below, which is about lines that really don't fit.
2. **Esc is lost while an edit is running, and the keys after it edit the wrong thing.**
   - Input: new branches, with its 26 lines repeated to make 99,996 records. Press Enter and `n`.
     Then press `c`, Esc, `e`, `_`, `o`, `l`, `d` and Enter, 0.15 s apart, without waiting for the
     screen.
   - Right answer: the key gets the step "capitals" and the name `branch_id_old`. The same keys do
     that with 26 records, or with 99,996 and a wait after `c`. README.md says that Esc goes back,
     and gives 100,000 records as a size that works.
   - What it did: Esc and `e` did nothing, so the page of steps stayed open, and the `d` of the name
     deleted "capitals". That was saved, with no message, and the field wasn't renamed. It happened
     in all five tries, with gaps from 0.1 to 0.25 s. Likewise `c`, Esc, Down and `d` deletes that
     step, and not the field `region`.

### What else I tried
All of it was on the built program, in a terminal, and nothing else was wrong.
- Folders that were approved by builds of 9bece22, 433ce5d and 9cc5343. The first two stay approved,
  even after hiding. The third is from before results were covered, and rightly doesn't. Those
  builds refuse a folder with hidden problems.
- 20 runs of 400 random keys, clicks, pastes and resizes, each undone back to its first mapping. 20
  more, of keys and pastes, gave the same mapping typed ahead as typed slowly, with a pause at Esc.
- 17 hand edits of mapping.json, such as a code listed twice, a misspelled name and nulls. Codes
  added, renamed and deleted by key, and then approved, exported and reopened.
- A limit on file size during a save and an export, a folder in the export's place, permissions
  after a save, getting unsaved-1.json back, odd folder names, and input or output that's redirected.
- Samples with no line ends, or only CR, up to 100,000 records in one line. The ends of each long
  list with 100,000 records, and 30 edits in a row, over which memory stayed at about 500 MB.

### Smaller things
- On the screen, an example of "shortened" can leave out the spaces in front of its old value, so
  two different old values look the same.
- A misspelled name in mapping.json, such as `is_kye`, is reported as `old_fields[0].*`, which "a
  newer one may have saved". The message doesn't give the name.
- At 60 by 15, the Mapping page shows no row of its table.

## 2027-01-07, of 222a639
**No bug found.**

### What I tried
All of it was on the built program, in a terminal.
- Hiding: `h`, `s` and `u` around edits, changed samples, a renamed field, approval and reopening.
- 214 drawn mappings of 40 records, with pieces, every step, Arabic, accents, NULs, quotes and
  markup. Each had all its problems hidden, and was approved, exported and reopened. The export's
  problems and the converted count matched a separate model, and the approval and hiding lasted.
- 36 runs of 1,500 random keys, with the samples changing. None panicked, and each reopened with the
  same counts. Also control characters in the form for codes, and terminals down to 1 by 1.
- Files cut short, doubled, with a byte order mark or CR LF, reached through a link, or moved while
  open. Two analysts at once, and a closed terminal.
- Size. An edit took under a second with 100,000 records, 50,000 codes or a field 9,999 wide, and
  4 s with 300 fields and 5,000 records.

### For the owner to decide
These follow README.md, NOTES.md or a claim, but could hurt. I saw each one. The worst come first.
1. **Lines that don't fit can hide a collision.** On new branches, strip the spaces from the ends of
   the lines, as many editors do. 21 of the 26 records are rejected, the two branches 417 among
   them. The form says "No keys collide", beside the number rejected, and the mapping is approved.
   Should lines that don't fit block approval, or the form say that their keys weren't compared?
2. **Keys that only look equal are approved.** With a trimmed key, `417`, `417` + NUL and U+200F +
   `417` all convert, and keep their invisible characters. The page says "The samples show no
   problems". Should they collide, or be listed?
3. **Zeros can land before a minus sign, unlisted.** Padding to 9 bytes turns U+200F + `-12` into
   `000` + U+200F + `-12`, `-١٢` into `0000-١٢`, and `−12` (U+2212) into `0000−12`. NOTES.md doesn't
   count those as numbers, and no problem is listed. Should it be a loss, as it is for `- 12`?
4. **Values that differ only in the spaces in front aren't listed as merged.** Trimmed, `"A "` and
   `" A"` both give `A`, with no problem. That matters where each position is a flag. The claim
   leaves this out on purpose, but NOTES.md excuses only blanks and the spaces at the end.
5. **An old export still says "Approved"** after an edit withdraws the approval. And a name that's
   changed by hand in mapping.json opens as "Approved by" that name.
6. **Hiding counts as a colleague's change.** If two analysts have a folder open and one presses
   `h`, the other can't save or export until they reopen it. Their work goes to unsaved-1.json.
7. **An approval that "no longer holds" may come back.** Add a line to an approved folder's samples,
   open it and quit. Take the line out, and it opens approved again. But if `h` and `u` were pressed
   on that visit, the approval is gone for good. Which is wanted?
8. **A hidden problem can cover new old values that have a `|`.** Join two fields and shorten to 2.
   Hide "shortened" for `a|`,`b`, then change the record to `a`,`|b`. It stays hidden.

### Smaller things
- The Problems page cuts a name at 22 columns, however wide the terminal is. The rows for
  `adresse_correspondance_1` and `adresse_correspondance_2` look alike, so `h` can hide the wrong one.
- At 80 by 24, a "What happens to" panel has room for three problems. With more it gets a scroll
  bar, but Page Down moves the table above it.
