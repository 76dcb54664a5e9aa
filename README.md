# fieldmap

A full-screen table that maps old fixed-width record fields to new ones. Every edit reruns the
sample records, and shows what the conversion would reject, cut off, merge or lose.

```
Branches                                   Blocked: different keys become equal
26 records:  19 converted  7 rejected  12 shortened  2 keys collide
 1 Mapping   2 Problems   3 Records   4 Old fields
╭──────────────────────────────────────────────────────────────────────────────╮
│New field       Room     Source    Steps                      Fail Lose Merge │
│branch_id (key)  5 bytes AGENCE    trim › pad with zeros         ·    ·     2 │
│region           3 bytes REGION    9 codes                       1    ·     · │
│name            24 bytes NOM       trim › shorten                1    7     2 │
```

## Running it

    stet build
    tmp/main work --new branches    # start in the folder work: branches, products or blank
    tmp/main work                   # carry on

A folder holds one kind of record:

| File | What it has |
|-|-|
| mapping.json | Both layouts, the pieces, steps and codes, the approval, and what's hidden. Each change is saved. |
| samples.txt | A made-up record on each line, in UTF-8. Change it in any editor, and press `r`. |
| agreed-mapping.html | The last export: the approved mapping, with examples of every remaining problem. |

To try it, on the branches:
1. Press `a`. Approval is refused, since two regions each have a branch 417.
2. Press `1`, Down and `e` to edit `region`. Up, Left and Enter make it part of the key.
3. Go down to `status` and press Enter twice. Choose the unknown code `T`, press Enter, type
   `PAUSED` and press Enter. Two more records convert.
4. Press `a`, type your name and press Enter. Then `x` exports, and `q` quits.

Approving and exporting both read samples.txt again. If its records have changed, they stop and
show the new counts, for you to look at and approve.

The bottom line lists the keys that work now. `1` to `4` change the page, `n` adds, `d` deletes,
`J` and `K` move a row, and `u` undoes. Enter opens a field's steps, or a step's settings or codes,
and Esc goes back. The steps are: trim, capitals, remove accents, strip zeros, pad with zeros,
shorten, date, amount and replace codes.

### Hiding problems
On the Problems page, `h` hides the selected problem. It leaves that list and the "What happens to"
panels, which say how many are hidden. `s` shows the hidden ones too, until you press it again, and
`h` on one of them brings it back. `u` undoes either use of `h`.

A problem is listed again if an example is added, removed or altered, or if its field is renamed.
Which records hold the examples doesn't matter. Hiding leaves the counts, the approval and the
export as they are, so a hidden collision still blocks approval.

### Pieces
A new field can be joined from several pieces, such as `"+212" + TEL 2–10`. Press `p` on the field
to see what each piece reads and gives, and the joined value. Left and Right choose the record.

| Key | What it does there |
|-|-|
| `n` | Adds an old field, or a part of one. Leave the positions empty for all of it. |
| `t` | Adds fixed text. |
| `e` | Changes the piece. Its width is only for its own padding and shortening. |
| Enter | Opens the piece's own steps, which come before the joining. The field's come after. |

Among several pieces, old values lose their padding. If they all end up blank, the joined value is
empty, fixed text and all. Whatever no piece reads is listed as not carried over. NOTES.md has the
exact rules.

With 100,000 records, an edit takes about a second and 600 MB. Terminals differ in how they order
and join Arabic letters, so check Arabic in the export.

## What's proved
Each point says where its proof stops. The proofs are about calls that return, so they don't rule
out a panic or running out of memory. They take the library's Unicode tables and SHA-256 as given.

- **Counts.** Every sample record is counted once, as converted or as rejected, and those counts are
  for the mapping and samples that they're kept with. A record is converted just if it fits the old
  layout and none of its fields is refused. The other counts, and drawing them, are only tested.
- **Records.** A record's old values are its whole line, cut at the old fields' widths. Each new
  field is made from its own source by its own steps, in order, and reports what those steps lost.
  A line of printable ASCII with the right length always fits the layout. Which other lines do is
  only tested.
- **Pieces.** A piece gives its fixed text, or else the characters at its positions in its old
  field, after its own steps at its own width. Among several, such a piece loses its padding, and
  gives nothing if it's blank. They're joined in order, and the value is empty if some read and all
  of those gave nothing. The field has its pieces' losses, or else the refusal of the first that's
  refused. Neither the form for an old field nor mapping.json lets a part fall outside its field.
  Which parts cut a character, that each kind of loss counts once, that no other key leaves a part
  outside, and that pieces follow their old field, are only tested.
- **Codes.** A code that's in its table gets its replacement. One that isn't rejects its record,
  unless the table has a default, and then a field that's filled says that it was given the default.
  That holds for a piece's table as for a field's.
  The form for defaults sets one just if it's chosen, and editing codes leaves it alone. The form
  for a code adds one only with what was typed for it. Neither that form nor mapping.json lets in a
  code that has padding. That no other key makes a default is only tested.
- **Shortening** keeps the start of the text, leaves text that fits alone, and gives text that fits,
  in bytes or in characters. It never cuts inside a code point, or between what it keeps and an
  accent or vowel mark (any nonspacing mark) that comes directly after. The shorten step does just
  this, and reports it if more than padding is cut off a value that isn't blank. That it keeps as
  much as fits, and keeps flags and joined emoji whole, is only tested.
- **Blanks.** A key or a required field is never filled with only white space, control characters
  and characters that Unicode says to ignore. An optional field whose steps leave only those comes
  out empty. No step but a table of codes refuses a blank, or reports a loss for it. That a blank
  stays blank through the steps, and that two blanks aren't listed as merged, are only tested.
- **Zeros.** Padding with zeros or stripping them leaves a number the same number, with no spaces in
  front and no loss. A number is digits with at most one point, and may have `-` or `+` in front and
  spaces around it. How many zeros, and what those steps do to other text, is only tested.
- **Keys.** If two records differ in an old key field, and every new key field has the same text in
  both, the mapping can't be approved, even by a file that was edited by hand. An old field that a
  new key reads, even in part, counts whole. Approval is never blocked for a collision otherwise. It
  also needs a key in both layouts, a source for every new field and piece, and one converted
  record. Which colliding keys the screen lists is only tested.
- **Approval.** An edit that changes the mapping withdraws the approval. Any approval that the
  program holds, whether it's new, undone to or read from mapping.json, has the fingerprint of the
  mapping and samples that it's held with, and of each sample's new values, refusals and losses as
  this program works them out. That's a SHA-256 of JSON that has all of those. It shows a change,
  but isn't a signature: someone who edits the file could change the name or the time, or work out a
  new fingerprint. That it leaves out the screen's wording, and that approvals from before there
  were pieces still hold, are only tested.
- **Current samples.** An approval is given, or an export is made, only for the records that have
  just been read from samples.txt, in the same order, with a record for each of its lines. The
  reload after a change, and that unchanged samples go through, are only tested.
- **Problems.** Each line that doesn't fit, refusal, loss, merged value, repeated old key and value
  that isn't carried over is listed, though you may hide it, with an example that has its record and
  its old value. Each visible character of a line that fits is either read by a piece or in such an
  example. That nothing else is listed, how an example shows several pieces, and what it gives as
  the result, are only tested.
- **Hiding.** Hiding a problem, bringing it back and undoing those leave the mapping, each record's
  result, the problems, the counts and the approval as they were. A problem is hidden just if its
  field, its kind and the SHA-256 of its examples as they are now match what's remembered. Hiding it
  remembers those, in place of its earlier ones, and edits and new samples leave them alone. The
  text that's hashed differs whenever an example's old value or result is added, removed or altered.
  That other records with the same examples stay hidden, that `h` acts on the selected row,
  that what's hidden reads back the same, and what the screens show and count, are only tested.
- **The export** writes nothing unless the mapping is approved and has just been saved. What it
  writes has a section for every problem, hidden or not, with a row for each example that has its
  old value, and a row for every code of every table, with its replacement. It has a row for every
  piece, unless the source is one plain old field. A value with no invisible characters is written
  as it is. The tables of the layouts, what a piece's row says, the defaults, the rest of an
  example's row, and which characters are spelled out and how, are only tested.
- **Saving** replaces mapping.json only if it has just been found to hold what this program read or
  wrote. After each key the mapping is saved, or else is marked as not saved. At the end, a mapping
  that has changed is saved, or else goes to a new file or is printed. Files are written only by
  saving, exporting and `--new`, which replaces none. Which file each of those writes, that a
  mapping reads back the same, that a signal leaves time to save, and saving with crashes, a failing
  disk and two analysts at once, are only tested.

## What else is only tested
- The other steps: trim, capitals, remove accents, date and amount.
- The screens and keys.

That a value fits its new field, and isn't blank unless it may be, is checked on every conversion,
and the record is rejected if not.
