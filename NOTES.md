# Notes

## Open questions
- **Does the new system count a field's width in bytes or in characters?** An Arabic letter takes
  two bytes of UTF-8, so it matters. Each new field says which, and bytes is the default.
- **What do the old positions count?** Taken to be Unicode code points, one for each byte of an old
  single-byte code page. Samples have to be turned into UTF-8 first.
- **Does the new system ignore case in keys?** Taken not to. If it does, add the capitals step to
  each key field, and any clash will show.
- **May a mapping be approved while it rejects records?** Taken to be yes, since the export lists
  "every remaining problem".

## Rules that must always hold
1. Every sample record is counted once, as converted or as rejected.
2. An unknown code never gets a default unless I chose one.
3. Shortening never breaks a character.
4. If two different keys become equal, I can't approve the mapping.
5. The counts and the approval are for the mapping as it is now, never for an earlier one.
6. What I export is the approved mapping, with examples of every problem that remains.
7. My edits are never lost in silence, and never overwrite a colleague's.
