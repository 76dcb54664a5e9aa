# fieldmap

fieldmap is for the analysts at a Moroccan bank who are moving its branch and product records to a
new system. The old records are lines of fixed-width fields. In a full-screen table, an analyst
gives each new field a source and a few steps, such as trimming or converting a date. Every edit
reruns some made-up sample records, and shows what the conversion would reject, cut off, merge or
lose. The analyst then approves the mapping, and exports it with examples of each remaining problem.

```
Branches                                   Blocked: different keys become equal
26 records:  19 converted  7 rejected  12 shortened  2 keys collide
 1 Mapping   2 Problems   3 Records   4 Old fields
╭──────────────────────────────────────────────────────────────────────────────╮
│New field       Room     Source    Steps                      Fail Lose Merge │
│branch_id (key)  5 bytes AGENCE    trim › pad with zeros         ·    ·     2 │
│region           3 bytes REGION    9 codes                       1    ·     · │
│name            24 bytes NOM       trim › shorten                1    7     2 │
```

## Try it on the branches
Build the program, and start a mapping in the folder `work`:

    stet build
    tmp/main work --new branches

1. Press `a`. Approval is refused, since two regions each have a branch 417.
2. Press `1`, Down and `e` to edit `region`. Up, Left and Enter make it part of the key.
3. Go down to `status` and press Enter twice. Go down to the unknown code `T`, press Enter, type
   `PAUSED` and press Enter. Two more records convert.
4. Press `a`, type your name and press Enter. Then `x` exports, and `q` quits.

The result is work/agreed-mapping.html, which opens in a browser. Run `tmp/main work` to carry on
later. For a second example, start another folder with `--new products`.

## Start from your own layout and samples
Put your records in samples.txt, one on each line, and start a blank mapping beside them:

    mkdir towns
    printf '001Rabat   \n002Tanger  \n' > towns/samples.txt
    tmp/main towns --new blank

In a form, Tab goes to the next question, Left and Right change a choice, and Enter accepts it all.

1. Press `4` for the old fields, which you add in the order that a line has them. Press `n`, and add
   `CODE`, with a width of 3, as part of the key. Then add `NAME`, with a width of 8.
2. Press `1` for the new fields. Press `n`, and add `id`, with the source `CODE`, a width of 3 and
   the role `key`.
3. Add `name`, with the source `NAME` and a width of 5. Its Fail is 1, since `Tanger` is too long.
4. Press Enter for its steps, then `n` and `s` to add shortening, and Esc to go back. Both records
   now convert, and its Lose is 1. You can approve and export it as above.

A folder holds one kind of record, in these files:

| File | What it has |
|-|-|
| mapping.json | It has both layouts, the pieces, steps and codes, the approval, and what's hidden. Each change is saved at once. |
| samples.txt | It has a made-up record on each line, in UTF-8. Change it in any editor, and press `r`. |
| agreed-mapping.html | It's the last export: the approved mapping, with examples of every remaining problem. |

## What the counts mean
The line above the table counts the records that are converted and rejected, the values that are
shortened, and the different old keys that collide, which means that they get the same new key.
Each new field has three counts of its own, and a record is in each at most once.
- **Fail** counts the records that the field refuses, as for an unknown code, a wrong date or a
  value that's too long. Those records are rejected.
- **Lose** counts the records that the field accepts with a loss, as when text is shortened, accents
  are removed or a code is given the default.
- **Merge** counts the records whose new value is also made from a different old value.

## Working on a mapping
The bottom line lists the keys that work now. `1` to `4` change the page, `n` adds, `d` deletes, and
`J` and `K` move a row. `u` undoes, as far back as when you opened the program. Enter opens a
field's steps, or a step's settings or codes, and Esc goes back. The steps are trim, capitals,
remove accents, strip zeros, pad with zeros, shorten, date, amount and replace codes.

Approving and exporting both read samples.txt again. If its records or their order have changed,
they stop and show the new counts, for you to look at and approve.

### Pieces
A new field can be joined from several pieces, such as `"+212" + TEL 2–10`. Press `p` on the field
to see what each piece reads and gives, and the joined value. Left and Right choose the record.
- `n` adds an old field, or a part of one. Leave the positions empty for all of it.
- `t` adds fixed text.
- `e` changes the piece. Its width is only for its own padding and shortening.
- Enter opens the piece's own steps, which come before the joining. The field's come after.

Among several pieces, old values lose their padding. If they all end up blank, the joined value is
empty, fixed text and all. Whatever no piece reads is listed as not carried over.

### Hiding problems
On the Problems page, `h` hides the selected problem. It leaves that list and the "What happens to"
panels, which say how many are hidden. `s` shows the hidden ones too, until you press it again, and
`h` on one of them brings it back. `u` undoes either use of `h`.

A problem is listed again if an example is added, removed or altered, or if its field is renamed.
Which records hold the examples doesn't matter. Hiding leaves the counts, the approval and the
export as they are, so a hidden collision still blocks approval.

### Blanks, numbers and equal keys
- A character is *invisible* if it's a control character, or one that Unicode says to ignore when
  showing text, such as U+200F. A value is *blank* if it has only those and white space.
- A *number* is the digits 0 to 9 with at most one point. It may have `-` or `+` in front, and
  spaces around it.
- New keys are compared without their padding or invisible characters, and however their accents are
  stored. The old key includes all of any field that the new key reads.
- Values that differ only in the white space around them don't count as merged.

NOTES.md has the rest of the exact rules.

## Limits
- **A shifted key is misread.** A line that doesn't fit the old layout is rejected, but its key is
  still compared. It's read at the usual positions, with spaces for whatever is missing at the end,
  and any excess is ignored. So if a character is missing or added before the key's end, a collision
  can be missed or made up.
- **Esc can be lost in typing ahead.** You can type while an edit runs, Esc included, and Alt with a
  key counts as Esc and then that key. But a terminal sends keys such as Down as Esc and more
  characters. So an Esc that arrives together with `[` or `O` is taken as the start of such a key,
  and one with `P`, `]` or `_G` can be taken as the start of a terminal's reply. None of those is a
  command here.
- **Many records take time.** With 100,000 records, an edit takes about a second and 600 MB.
- **Arabic may look wrong on the screen.** Terminals differ in how they order and join its letters,
  so check it in the export.
- **An approval isn't a signature.** It has a SHA-256 fingerprint of the mapping, the samples and
  their results. Someone who edits mapping.json could change its name or time, or work out a new
  one.

## What is proved
The compiler proves these rules for every input. The proofs don't rule out a crash or running out of
memory. They trust the library's Unicode tables, and that no two texts have the same SHA-256.

- **Counts.** Every sample record is counted once, for the current mapping and samples. It's
  converted if it fits the old layout and none of its fields is refused, and otherwise rejected.
- **Records.** A record's old values are its whole line, cut at the old fields' widths, and a line
  of printable ASCII with the right length always fits. Each new field is made from its own source
  by its own steps, in order, and reports what they lost.
- **Pieces.** A piece gives its fixed text, or what its own steps make of what it reads, at its own
  width. Pieces are joined in order, as described above. The field has their losses, or is refused
  for the first one that's refused. Editing an old field or opening mapping.json can't leave a part
  outside its field.
- **Codes.** A listed code gets its replacement. An unknown one rejects its record unless the table
  has a default, and a field that's filled with a default's help reports it. The form for defaults
  sets one only if you choose it, and editing codes leaves it alone. The form for a code adds one
  only with the replacement that you typed. Neither it nor mapping.json lets in an old code that
  ends with a space.
- **Shortening.** It keeps the start of the text, gives text that fits, and leaves text that fits
  alone. It never cuts inside a code point, or parts a letter from its accent or Arabic vowel mark.
  It reports cutting more than padding off a value that isn't blank.
- **Blanks.** A key or a required field is never filled with a blank, and an optional one that ends
  up blank comes out empty. No step but a table of codes refuses a blank, or reports a loss for it.
- **Zeros.** Padding with zeros or stripping them leaves a number the same number, with no spaces in
  front and no loss.
- **Keys.** If two samples have different old keys and equal new keys, the mapping can't be
  approved, even by editing the file, and whether or not their lines fit. Nothing else is a
  collision, and a record whose new key is refused has none to compare. Approval also needs a key in
  both layouts, a source for every new field and piece, and one converted record.
- **Approval.** An edit that changes the mapping withdraws the approval. It holds only for what its
  fingerprint was made from, even after an undo or reopening. You can approve or export only for the
  records that have just been read from samples.txt, one for each line and in the same order.
- **Problems.** Lines that don't fit, refusals, losses, merged values and repeated old keys are
  always listed unless you hide them. So is any visible character that no new field reads, in a line
  that fits. Each has an example with its record and its old value.
- **Hiding.** Hiding a problem, bringing it back and undoing those change no result, no count of
  records and no approval. A problem is hidden only while it has the same field, kind and listed
  examples as when you last hid it. Edits and new samples don't make the program forget what you
  hid.
- **The export.** It's written only if the mapping is approved and has just been saved. It has every
  problem, hidden or not, with each example's old value. It has every code with its replacement, and
  a row for every piece of a source that isn't just one old field.
- **Saving.** mapping.json is replaced only after finding that nobody else has changed it. A save
  either works or is marked as failed. At the end, a changed mapping is saved, or else goes to a new
  file or is printed. Files are written only by saving, exporting and `--new`, which replaces none.

That a value fits its new field, and isn't blank unless it may be, is checked on every conversion,
and the record is rejected if not.

## What is only tested
- **The screens and keys** are only tested, at any speed of typing. So are all of the counts but
  converted and rejected, including Fail, Lose and Merge.
- **Lines and pieces.** Only tests show which other lines fit, which parts cut a character, and that
  each kind of loss counts once. The same goes for pieces following a renamed or moved old field,
  and for nothing else leaving a part outside its field.
- **Steps.** Trim, capitals, remove accents, date and amount are only tested, as is what they
  report. So is the number of zeros, and what zeros do to other text, including the loss before a
  space or sign. Only tests show that shortening keeps as much as fits, and keeps flags and joined
  emoji whole, that a blank stays blank, and that nothing else makes a default.
- **Problems.** Only tests show which colliding keys are listed, and that nothing is listed wrongly,
  such as two blanks as merged. An example's result is only tested, and so is its old value when the
  source has several pieces. Hiding relies on both. That a problem stays hidden when its examples
  move to other records is only tested too.
- **Approval.** Only tests show that an approval outlasts changes to the screen's wording, that
  those from earlier versions still hold, that changed samples are reloaded, and that unchanged ones
  go through.
- **The export.** Its tables of the layouts, what a piece's row says, the defaults, an example's
  result and records, and which characters are spelled out are only tested.
- **Saving.** Only tests show that a save follows each edit, writes the right file and reads back as
  it was, and that a signal leaves time for it. Saving with crashes, a failing disk or two analysts
  at once is only tested too.
