# fieldmap

A full-screen table that maps old fixed-width record fields to new ones. Every edit reruns the
sample records, and shows what the conversion would reject, cut off, merge or lose.

```
Branches                                   Blocked: different keys become equal
26 records:  19 converted  7 rejected  12 shortened  2 keys collide
 1 Mapping   2 Problems   3 Records   4 Old fields
╭──────────────────────────────────────────────────────────────────────────────╮
│New field       Room     Source    Steps                      Fail Lose Merge │
│branch_id (key)  5 bytes AGENCE    trim › pad with zeros         ·    ·     2 │
│region           3 bytes REGION    9 codes                       1    ·     · │
│name            24 bytes NOM       trim › shorten                1    7     2 │
```

## Running it

    stet build
    tmp/main work --new branches    # start in the folder work: branches, products or blank
    tmp/main work                   # carry on

A folder holds one kind of record:

| File | What it has |
|-|-|
| mapping.json | Both layouts, the steps, the codes and the approval. Each edit is saved. |
| samples.txt | A made-up record on each line, in UTF-8. Change it in any editor, and press `r`. |
| agreed-mapping.html | The last export: the approved mapping, with examples of every remaining problem. |

To try it, on the branches:
1. Press `a`. Approval is refused, since two regions each have a branch 417.
2. Press `1`, Down and `e` to edit `region`. Up, Left and Enter make it part of the key.
3. Go down to `status` and press Enter twice. Choose the unknown code `T`, press Enter, type
   `PAUSED` and press Enter. Two more records convert.
4. Press `a`, type your name and press Enter. Then `x` exports, and `q` quits.

Approving and exporting both read samples.txt again. If its records have changed, they stop and
show the new counts, for you to look at and approve.

The bottom line lists the keys that work now. `1` to `4` change the page, `n` adds, `d` deletes,
`J` and `K` move a row, and `u` undoes. Enter opens a field's steps, or a step's settings or codes,
and Esc goes back. The steps are: trim, capitals, remove accents, strip zeros, pad with zeros,
shorten, date, amount and replace codes.

With 100,000 records, an edit takes about a second and 500 MB. Terminals differ in how they order
and join Arabic letters, so check Arabic in the export.

## What's proved
- Every sample record is counted once, as converted or as rejected, and those results are for the
  mapping and samples that they're kept with.
- A code that isn't in its table gets the table's default if there is one. Otherwise the field is
  refused, and no later step can hide that.
- Shortening keeps the start of the text, never cuts inside a Unicode code point, and leaves text
  that fits alone.
- Padding with zeros or stripping them leaves a number the same number. A number here is digits
  with at most one point after the first, and may have `-` or `+` in front and spaces behind.
- If two records have different old keys and the same new key, the mapping can't be approved, even
  by a file that was edited by hand. A collision is never reported otherwise.
- The export writes nothing unless the mapping is approved.
- An approval is given, or an export is made, only for the records that have just been read from
  samples.txt, in the same order.

## What's only tested
- That shortening keeps a letter with its accents or vowel marks, and keeps as much as fits.
- How many zeros are padded or stripped, and what those steps do to other text.
- Splitting the samples into records and fields, picking out a record's keys, and the other steps.
- The counts of shortened and merged values, and that every problem is listed and exported.
- The screens and keys, including that a default comes only from the analyst's choice, and that an
  edit withdraws the approval.
- That changed samples make you look again before approving, and that unchanged ones don't.
- Saving, with crashes, a failing disk and two analysts at once.

That a value fits its new field is checked on every conversion.
