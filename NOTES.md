# Notes

## Open questions
- May the limit on typing ahead cover a terminal's replies too? Esc with `P`, `]` or `_G` can begin
  one, as in Esc, `P`, `1`, and is then lost with the keys after it. None of those is a command, so
  I took it to be part of the limit that README.md gives.

The earlier questions, and those of the first review in REVIEWS.md, are settled. The rules below
have the answers.

## Rules that must always hold
1. Every sample record is counted once, as converted or as rejected.
2. An unknown code never gets a default unless I chose one.
3. Shortening never breaks a character.
4. If two different keys become equal, even by joining or by taking a part, I can't approve the
   mapping, whether or not their lines fit the old layout, and whatever invisible characters the new
   keys hold.
5. The counts and the approval are for the mapping as it is now, never for an earlier one.
6. What I export is the approved mapping, with examples of every problem that remains.
7. My edits are never lost in silence, and never overwrite a colleague's.
8. Padding with zeros or stripping them never changes what number a value is, and a number stays a
   number, spaces in front or not.
9. What I approve and export is always for the records that are in samples.txt at that moment.
10. A key or a required field never converts with nothing visible in it.
11. An approval never stands for results other than those that were approved.
12. Whatever can be seen in a sample that fits the layout is either read by a new field or listed as
    not carried over, though I may hide that row.
13. Hiding a problem changes no record's result, and no count of records.
14. A problem is never hidden while it has an example that it didn't have when I hid it.
15. What my keys do never depends on how fast I type, but for the limit on Esc in README.md.

## Other rules
- A new field's width counts bytes of UTF-8, unless the field says characters.
- Old positions count Unicode code points, so samples have to be turned into UTF-8 first.
- Keys are case-sensitive.
- Rejected records don't block approval.
- A line that isn't exactly as long as the old layout is rejected, even a blank one. So is one in
  which an old field ends between a letter and its marks. Samples that aren't UTF-8 aren't opened.
- An old field or a part may always end, or begin, directly after white space, even if a mark,
  U+200C or U+200D comes next. Shortening keeps a space and such a mark together.
- Widths are from 1 to 9,999, and amounts have up to 18 places. `chars` counts code points.
- Spaces at the end of a value are padding, so losing them isn't a loss. Any other value that's too
  long is rejected, unless a step shortens it.
- A mark that follows a control character, such as U+200F, belongs to no letter. Shortening keeps
  both or neither, and may keep the letter before them.
- A value is blank if it has only white space, control characters such as NUL, and characters that
  Unicode says to ignore when showing text, such as U+200F and U+FEFF. A name that's typed in a form
  can't be blank in this sense either.
- A key or a required field can't be blank. An optional field that ends up blank comes out empty,
  which isn't a loss, though cutting off visible text or giving a default on the way still is.
- A blank stays blank through a date, an amount or zero padding, and shortening it or removing its
  accents loses nothing. Two blanks aren't different values that were merged, and an old field
  that isn't carried over is listed only where it isn't blank.
- In a table of codes, a blank is a code like any other. Codes match exactly, case included, so the
  blank code matches spaces but not a NUL.
- Old codes are listed without their padding. A mapping.json in which one ends with a space isn't
  opened, and the message names it.
- A code is added to a table only once its new code has been typed. A space stands for a blank,
  which isn't listed as a loss.
- A number is any spaces (U+0020), a `-` or `+` if any, digits from 0 to 9 with at most one point
  and at least one digit, and any spaces. Padding with zeros and stripping them both drop the spaces
  in front of a number, which isn't a loss.
- A number's sign stays in front and counts towards the width. So does a `-` or `+` at the very
  start of other text, if a digit comes directly after it. Zeros are padded or stripped after the
  sign. A zero is stripped only if a digit follows it, so `-0000` gives `-0`.
- If padding puts zeros before white space, a `-`, a `+` or U+2212, in a value that has a decimal
  digit of any script, that's listed as a loss. Invisible characters in between make no difference.
  A tab counts as white space here, though it's a control character.
- A source is one or more pieces, in order. Each is an old field, a part of one, or fixed text. A
  part's first and last positions count from 1 within its field, and both are included. Parts may
  overlap. Fixed text is kept exactly, and may be empty.
- A piece that reads an old field has its own steps. Its width is in its new field's unit, and only
  its own padding and shortening use it. Unless I give one, it's the number of characters it reads.
- The pieces go through their steps and are joined, and then the field's steps and checks apply. A
  lone piece is passed on as it is. Among several, one that reads an old field loses its padding,
  and adds nothing if it ends up blank. If all of those end up blank, the joined value is empty,
  fixed text and all. A source of only fixed text gives that text in every record.
- A part that begins or ends between a letter and its marks is refused, as "cuts a character".
- A refused piece refuses its field, with the first such piece's reason. A piece's losses are its
  field's, and each kind counts once for a record.
- A part can't be backwards or outside its field. An old field can't be narrowed so that one is, and
  a mapping.json that has one isn't opened. Both messages name the new field.
- Pieces follow an old field that's renamed or moved. If it's deleted, they stay, with no source.
- A new field has no source if it has no pieces, or any piece has none. It then rejects every record
  for that reason, whatever its other pieces give. Those still count as reading their old fields.
- Choosing another source in a new field's form replaces all of its pieces.
- Values are merged if two records get the same result though some piece read different values. An
  example shows what each piece read, without its padding, and with `|` between. Fixed text reads
  nothing, so it isn't shown there. Values that differ only in the white space around them aren't
  merged.
- Where only some of an old field is read, each unbroken stretch that no new field reads is listed
  as not carried over, with its positions in that field, in the records where it isn't blank.
- A two-digit year needs the analyst to say where its hundred years begin. Spare decimals are cut
  off, not rounded, and are reported unless they're zeros. Removing accents leaves Arabic marks.
- The old key is the old fields that are marked as the key, and the whole of any that feeds the new
  key, even in part. Old keys differ if any character does. New keys are compared without their
  invisible characters: control characters, a tab included, and those that Unicode says to ignore
  when showing text. They're then equal if they differ only in padding, or in how an accent is
  stored. The values keep those characters, so they take up room in padding and shortening, and a
  collision's examples show them.
- A record that's rejected for another field still counts in collisions and losses. One whose new
  key is refused has no new key to collide.
- A line that doesn't fit is rejected, but its key is compared. It's read at the usual positions,
  with spaces for whatever is missing at the end, and any excess is ignored. It counts in
  collisions, and not in losses, merged values, repeated old keys, codes or what isn't carried over.
- Fail, Lose and Merge each count a record once for a field. The Problems page and the export list
  each kind of loss with its own count.
- The same old key twice is reported, even if there's no new key or it's refused, but doesn't block
  approval. Nor do merged values outside the key, or old fields that aren't carried over.
- A problem is one field's problem of one kind. It's hidden whenever it has exactly the examples
  that it had when I last hid it, whichever records hold them. So one that's listed again, or has
  gone, is hidden again if those examples return. Only problems that occur are counted as hidden.
- An example, for hiding, is all that its line says but the record numbers. That includes a remark
  such as "needs 12 bytes". Old values that share a line, as `a|`,`b` and `a`,`|b` do, are one, so a
  problem stays hidden if one takes the other's place.
- `s` shows hidden problems in the "What happens to" panels too.
- A collision can be hidden. It still blocks approval, and the top line and `a` still say so.
- What's hidden goes by the name in the Field column. A renamed field's problems are listed again,
  and are hidden again if it gets its old name back. Those of "(key)" and "(record)" have no field
  to rename. A key field's panel counts the hidden "(key)" problems as its own.
- Neither the Problems page nor a field's panel says that there are no problems while some of its
  own are hidden. Hidden ones are out of sight whenever the program opens, and `u` doesn't undo `s`.
- Hiding and bringing back are saved in mapping.json at once, as edits are, and `u` undoes them.
  Neither they nor undoing them changes the approval, even one that was given in between. To a
  colleague who has the folder open, they're a change to mapping.json like any other.
- A hidden problem still remains: it's counted when I approve, and it's in the export, unmarked.
- Approval also needs a key in both layouts, a source for every new field, and one converted record.
- An approval has a name, which nothing verifies, and a time in UTC. Any change to the mapping or
  the samples withdraws it, and undoing an edit brings it back. Undo lasts until the program ends.
- When a folder is opened, its approval holds only if each sample's new values, refusals and losses
  are what they were when it was approved. Their wording on the screen doesn't count. Otherwise the
  mapping opens whole but not approved, and the screen says that an earlier approval no longer
  holds. So it does for any approval that was saved before results were covered.
- A lapsed approval may return if its mapping, samples and results do, but needn't survive a save.
- An approval's name can be changed by hand in mapping.json, and it then opens under that name.
- The keys of lines that don't fit, and how keys are compared, aren't among an approval's results.
  They withdraw it only by showing a collision.
- samples.txt is read again when I accept my name, and when I export an approved mapping. It isn't
  watched at other times. If its records or their order differ, nothing is approved or exported: the
  samples are reloaded as by `r`, and the screen tells me to look again. If it can't be read,
  nothing is approved or exported, the screen says why, and the counts and any approval stay.
- A record ends with LF or CR LF, and the last needs neither. Changing those, or a byte order mark
  at the start of the file, doesn't change the samples.
- An export stays in the folder until the next replaces it, even if its approval is withdrawn. It
  still says "Approved".
- If a save fails, or someone else has changed mapping.json, the screen says so. If that's still so
  at the end, the mapping goes to unsaved-N.json, or else is printed, and the exit code is 1.
- After a signal, or if the terminal is closed, keys that are still waiting are dropped.
- `--new` never replaces a mapping, and keeps samples that are already in the folder.
