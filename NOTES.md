# Notes

## Rules that must always hold
1. Every sample record is counted once, as converted or as rejected.
2. An unknown code never gets a default unless I chose one.
3. Shortening never breaks a character.
4. If two different keys become equal, even by joining or by taking a part, I can't approve the
   mapping, whether or not their lines fit the old layout, and whatever invisible characters the new
   keys hold.
5. The counts and the approval are for the mapping as it is now, never for an earlier one.
6. What I export is the approved mapping, with examples of every problem that remains.
7. My edits are never lost in silence, and never overwrite a colleague's.
8. Padding with zeros or stripping them never changes what number a value is, and a number stays a
   number, spaces in front or not.
9. What I approve and export is always for the records that are in samples.txt at that moment.
10. A key or a required field never converts with nothing visible in it.
11. An approval never stands for results other than those that were approved.
12. Whatever can be seen in a sample that fits the layout is either read by a new field or listed as
    not carried over, though I may hide that row.
13. Hiding a problem changes no record's result, and no count of records.
14. A problem is never hidden while it has an example that it didn't have when I hid it.
15. What my keys do never depends on how fast I type, but for the limit on Esc in README.md.

## Other rules
These are the ones that neither SPEC.md nor README.md gives.

### Lines and widths
- A record ends with LF or CR LF, and the last needs neither. Changing those, or a byte order mark
  at the start of the file, doesn't change the samples. Samples that aren't UTF-8 aren't opened.
- Widths are from 1 to 9,999. Old positions and `chars` count Unicode code points. A new field's
  width counts bytes of UTF-8, unless the field says `chars`.
- A line, even a blank one, fits the old layout only if it's exactly as long, and no old field ends
  between a letter and its marks. A part that begins or ends there is refused, as "cuts a
  character". Either may begin or end directly after white space, even if a mark, U+200C or U+200D
  comes next.
- Spaces at the end of a value are padding, so losing them isn't a loss. Any other value that's too
  long is rejected, unless a step shortens it.

### Blanks
- A blank stays blank through a date, an amount or zero padding. Emptying an optional field that
  ends up blank isn't a loss, though cutting off visible text or giving a default on the way is.
- A name that's typed in a form can't be blank.

### Steps
- A mark that follows a space, or a control character such as U+200F, belongs to no letter.
  Shortening keeps both or neither, and may keep the letter before them.
- Removing accents leaves Arabic marks.
- A two-digit year needs the analyst to say where its hundred years begin.
- Amounts have up to 18 places. Spare decimals are cut off, not rounded, and are reported unless
  they're zeros.
- Zeros are padded or stripped after a number's sign, which counts towards the width. So they are
  after a `-` or `+` at the very start of other text, if a digit comes directly after it. A zero is
  stripped only if a digit follows it, so `-0000` gives `-0`.
- If padding puts zeros before white space, a `-`, a `+` or U+2212, in a value that has a decimal
  digit of any script, that's listed as a loss. Invisible characters in between make no difference.
  A tab counts as white space here, though it's a control character.
- A number has at least one digit, and only U+0020 counts as a space around it.

### Codes
- Codes match exactly, case included. A blank is a code like any other, so the blank code matches
  spaces but not a NUL.
- Old codes are listed without their padding. If one in mapping.json ends with a space, the message
  that refuses the file names it.
- A space that's typed as a new code stands for a blank, which isn't listed as a loss.

### Pieces
- A part's first and last positions count from 1 within its field, and both are included. Parts may
  overlap. A part can't be backwards or outside its field, and if narrowing an old field or opening
  mapping.json is refused for that, the message names the new field.
- Fixed text is kept exactly, and may be empty. A source of only fixed text gives that text in every
  record.
- A piece's width is in its new field's unit. Unless I give one, it's the number of characters that
  the piece reads.
- A lone piece is passed on as it is. Among several, one that reads an old field adds nothing if it
  ends up blank.
- Pieces follow an old field that's renamed or moved. If it's deleted, they stay, with no source. A
  new field has no source if it has no pieces, or any piece has none. It then rejects every record
  for that reason, whatever its other pieces give. Those still count as reading their old fields.
- Choosing another source in a new field's form replaces all of its pieces.

### Keys
- Old keys differ if any character does, and new keys are case-sensitive too.
- A new key keeps the invisible characters that its comparison leaves out, a tab included. So they
  take up room in padding and shortening, and a collision's examples show them.
- The same old key twice is reported, even if there's no new key or it's refused.

### Problems
- A problem is one field's problem of one kind. Each kind of loss is a problem of its own, and
  counts a record once, however many steps or pieces caused it.
- A record that's rejected for another field still counts in collisions and losses. A line that
  doesn't fit counts in collisions, and not in losses, merged values, repeated old keys, codes or
  what isn't carried over.
- Values are merged if two records get the same result though some piece read different values. Two
  blanks aren't different values.
- An example shows what each piece read, without its padding, and with `|` between. Fixed text reads
  nothing, so it isn't shown there.
- What no new field reads is listed as not carried over, in the records where it isn't blank. Where
  only some of an old field is read, each unbroken stretch is listed, with its positions there.

### Hiding
- A problem is hidden whenever it has the name in the Field column, and exactly the examples, that
  it had when I last hid it. So one that's listed again, or has gone, is hidden again if those
  return. "(key)" and "(record)" have no field to rename.
- An example, for hiding, is all that its line says but the record numbers. That includes a remark
  such as "needs 12 bytes". Old values that share a line, as `a|`,`b` and `a`,`|b` do, are one, so a
  problem stays hidden if one takes the other's place.
- Only problems that occur are counted as hidden, and a key field's panel counts those of "(key)" as
  its own. Neither the Problems page nor a panel says that there are no problems while some of its
  own are hidden.
- `s` shows hidden problems in the "What happens to" panels too. They're out of sight whenever the
  program opens, and `u` doesn't undo `s`.
- To a colleague who has the folder open, hiding and bringing back are changes to mapping.json like
  any other. Undoing them leaves the approval alone, even one that was given in between.
- A hidden problem still remains: it's counted when I approve, and the export doesn't say that it's
  hidden. The top line and `a` still say that a hidden collision blocks approval.

### Approving and exporting
- A collision is the only problem that blocks approval. Rejected records don't, and nor do losses,
  repeated old keys, merged values outside the key, or old fields that aren't carried over.
- An approval has a name, which nothing verifies, and a time in UTC.
- Any change to the mapping or the samples withdraws the approval, and undoing an edit brings it
  back. Otherwise a lapsed approval may return if its mapping, samples and results do, but needn't
  survive a save.
- An approval's results are each sample's new values, refusals and losses. Their wording doesn't
  count, and the keys of lines that don't fit, or how keys are compared, count only by showing a
  collision. If the results differ when a folder is opened, or the approval was saved before results
  were covered, the mapping opens whole, and the screen says that the approval no longer holds.
- samples.txt isn't watched. It's read again when I accept my name, and when I export an approved
  mapping. If it can't be read then, nothing is approved or exported, the screen says why, and the
  counts and any approval stay.
- An export stays in the folder until the next replaces it. It still says "Approved", even if that
  approval has been withdrawn.

### Saving
- If a save fails, or someone else has changed mapping.json, the screen says so. If that's still so
  at the end, the mapping goes to unsaved-N.json, or else is printed, and the exit code is 1.
- After a signal, or if the terminal is closed, keys that are still waiting are dropped.
- `--new` never replaces a mapping, and keeps samples that are already in the folder.
