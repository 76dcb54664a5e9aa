# fieldmap

A full-screen table that maps old fixed-width record fields to new ones. Every edit reruns the
sample records, and shows what the conversion would reject, cut off, merge or lose.

```
Branches                                   Blocked: different keys become equal
26 records:  19 converted  7 rejected  12 shortened  2 keys collide
 1 Mapping   2 Problems   3 Records   4 Old fields
╭──────────────────────────────────────────────────────────────────────────────╮
│New field       Room     Source    Steps                      Fail Lose Merge │
│branch_id (key)  5 bytes AGENCE    trim › pad with zeros         ·    ·     2 │
│region           3 bytes REGION    9 codes                       1    ·     · │
│name            24 bytes NOM       trim › shorten                1    7     2 │
```

## Running it

    stet build
    tmp/main work --new branches    # start in the folder work: branches, products or blank
    tmp/main work                   # carry on

A folder holds one kind of record:

| File | What it has |
|-|-|
| mapping.json | Both layouts, the pieces, steps and codes, the approval, and what's hidden. Each change is saved. |
| samples.txt | A made-up record on each line, in UTF-8. Change it in any editor, and press `r`. |
| agreed-mapping.html | The last export: the approved mapping, with examples of every remaining problem. |

To try it, on the branches:
1. Press `a`. Approval is refused, since two regions each have a branch 417.
2. Press `1`, Down and `e` to edit `region`. Up, Left and Enter make it part of the key.
3. Go down to `status` and press Enter twice. Choose the unknown code `T`, press Enter, type
   `PAUSED` and press Enter. Two more records convert.
4. Press `a`, type your name and press Enter. Then `x` exports, and `q` quits.

A line that doesn't fit the old layout is rejected, but its key is still compared. It's read at the
usual positions, with spaces for whatever is missing at the end, and any excess is ignored. So if a
character is missing or added before the key's end, the key is misread, and a collision can be
missed or made up.

Approving and exporting both read samples.txt again. If its records have changed, they stop and
show the new counts, for you to look at and approve.

The bottom line lists the keys that work now. `1` to `4` change the page, `n` adds, `d` deletes,
`J` and `K` move a row, and `u` undoes. Enter opens a field's steps, or a step's settings or codes,
and Esc goes back. The steps are: trim, capitals, remove accents, strip zeros, pad with zeros,
shorten, date, amount and replace codes.

You can type ahead while an edit runs, Esc included. Alt with a key counts as Esc and then that key.
There's one limit: a terminal sends keys such as Down as Esc and more characters. So an Esc that
arrives together with `[` or `O` is taken as the start of such a key. Likewise, Esc with `P`, `]` or
`_G` can be taken as the start of a terminal's reply. None of those is a command here.

### Hiding problems
On the Problems page, `h` hides the selected problem. It leaves that list and the "What happens to"
panels, which say how many are hidden. `s` shows the hidden ones too, until you press it again, and
`h` on one of them brings it back. `u` undoes either use of `h`.

A problem is listed again if an example is added, removed or altered, or if its field is renamed.
Which records hold the examples doesn't matter. Hiding leaves the counts, the approval and the
export as they are, so a hidden collision still blocks approval.

### Pieces
A new field can be joined from several pieces, such as `"+212" + TEL 2–10`. Press `p` on the field
to see what each piece reads and gives, and the joined value. Left and Right choose the record.

| Key | What it does there |
|-|-|
| `n` | Adds an old field, or a part of one. Leave the positions empty for all of it. |
| `t` | Adds fixed text. |
| `e` | Changes the piece. Its width is only for its own padding and shortening. |
| Enter | Opens the piece's own steps, which come before the joining. The field's come after. |

Among several pieces, old values lose their padding. If they all end up blank, the joined value is
empty, fixed text and all. Whatever no piece reads is listed as not carried over. NOTES.md has the
exact rules.

With 100,000 records, an edit takes about a second and 600 MB. Terminals differ in how they order
and join Arabic letters, so check Arabic in the export.

## What's proved
Each point gives a rule, and then says where its proof stops. These limits apply to all of them:
- The screens and keys are only tested: that a key does the right thing to the selected row, and
  that the screen shows what was worked out, however fast you type.
- That mapping.json reads back as it was saved is only tested.
- The proofs don't rule out a crash or running out of memory. They trust the library's Unicode
  tables, and that no two texts have the same SHA-256.

The rules:
- **Counts.** Every sample record is counted once, as converted or as rejected, for the current
  mapping and samples. It's converted exactly when it fits the old layout and none of its fields is
  refused. The other counts are only tested.
- **Records.** A record's old values are its whole line, cut at the old fields' widths. Each new
  field is made from its own source by its own steps, in order, and reports what those steps lost.
  A line of printable ASCII with the right length always fits the layout. Which other lines do is
  only tested.
- **Pieces.** A piece gives its fixed text, or what it reads, put through its own steps at its own
  width. Pieces are joined in order, with padding and blanks treated as described above. The field
  has its pieces' losses, or is refused for the first piece that's refused. Editing an old field or
  opening mapping.json can't leave a part outside its field.
  Only tested: that nothing else can, which parts cut a character, that each kind of loss counts
  once, and that pieces follow a renamed or moved old field.
- **Codes.** A code that's in its table gets its replacement. An unknown code rejects its record,
  unless the table has a default. A field that's filled with the help of a default reports it. The
  form for defaults sets one only if you choose it, and editing codes leaves it alone. The form for
  a code adds one only with the replacement that you typed. Neither that form nor mapping.json lets
  in an old code that ends with a space. That nothing else makes a default is only tested.
- **Shortening** keeps the start of the text, leaves text that fits alone, and gives text that fits.
  It never cuts inside a code point, or parts a letter from its accent or Arabic vowel mark. Cutting
  more than padding off a value that isn't blank is reported. That it keeps as much as fits, and
  keeps flags and joined emoji whole, is only tested.
- **Blanks.** A blank has only white space, control characters and characters that Unicode says to
  ignore. A key or a required field is never filled with one. An optional field that ends up blank
  comes out empty. Only a table of codes can refuse a blank, or report a loss for it. That a blank
  stays blank through the steps, and that two blanks aren't listed as merged, are only tested.
- **Zeros.** Padding with zeros or stripping them leaves a number the same number, with no spaces in
  front and no loss. A number is the digits 0 to 9 with at most one point, and may have `-` or `+`
  in front and spaces around it. How many zeros, and what happens to other text, is only tested.
  That includes the listing of zeros before a space or sign.
- **Keys.** If two samples have different old keys and the same new key, the mapping can't be
  approved, even by editing the file, and whether or not their lines fit the layout. Nothing else
  counts as a collision. The old key includes all of any field that the new key reads. New keys are
  compared without their padding, control characters and characters that Unicode says to ignore,
  and however their accents are stored. A line that doesn't fit is read at the usual positions, so
  a shifted key is misread. A record whose new key is refused has none to compare. Approval also
  needs a key in both layouts, a source for every new field and piece, and one converted record.
  Which colliding keys are listed is only tested.
- **Approval.** An edit that changes the mapping withdraws the approval. An approval holds only for
  the mapping, the samples and the results that its fingerprint was made from, even after an undo or
  reopening. The fingerprint is a SHA-256, and not a signature: someone who edits mapping.json could
  change the name or the time, or work out a new one. That approvals outlast changes to the screen's
  wording, and that those from earlier versions still hold, are only tested.
- **Current samples.** An approval is given, or an export is made, only for the records that have
  just been read from samples.txt, one for each line and in the same order. That changed samples
  are reloaded, and that unchanged ones go through, are only tested.
- **Problems.** These are always listed, unless you hide them: lines that don't fit, refusals,
  losses, merged values, repeated old keys and values that aren't carried over. Each has an example
  with its record and its old value. Values that differ only in the white space around them don't
  count as merged. Each visible character of a line that fits is either read by a new field or
  listed as not carried over.
  Only tested: that nothing else is listed, that an example has the right result, and that it has
  the right old value when the source has several pieces.
- **Hiding.** Hiding a problem, bringing it back and undoing those change no record's result, no
  count of records and no approval. A problem is hidden only while it has the same field, kind and
  examples as when you last hid it. Edits and new samples don't make the program forget what you
  hid. This compares the examples as they're listed, so it relies on the parts of an example that
  are only tested (see Problems). That a problem stays hidden when its examples move to other
  records is only tested too.
- **The export** is written only if the mapping is approved and has just been saved. It has every
  problem, hidden or not, with the old value of every example. It has every code of every table,
  with its replacement, and a row for every piece of a source that isn't just one old field.
  Only tested: the tables of the layouts, what a piece's row says, the defaults, an example's result
  and records, and that only invisible characters are spelled out.
- **Saving** replaces mapping.json only after finding that nobody else has changed it. A save either
  works or is marked as failed. At the end, a mapping that has changed is saved, or else goes to a
  new file or is printed. Files are written only by saving, exporting and `--new`, which replaces
  none.
  Only tested: that a save follows each edit, that the right file is written, that a signal leaves
  time to save, and saving with crashes, a failing disk or two analysts at once.

## What else is only tested
The other steps: trim, capitals, remove accents, date and amount, and what each reports as lost.

That a value fits its new field, and isn't blank unless it may be, is checked on every conversion,
and the record is rejected if not.
