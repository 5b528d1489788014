# Notes

## Open questions
- **Must "the longest earlier match" be the longest of all?** Finding that takes an index that grows
  with the file, and the tables have to fit the chosen memory. So it is the longest among the match
  that is being followed and the latest places where the last 5, 12 and 24 bytes were seen, as far
  as the tables still remember them. Matches of 512 bytes or more count as equally long.
- **What is a model's "contribution"?** Here it is the model's part of the bytes saved: each bit's
  saving is shared out in proportion to the models' weighted votes. It isn't what would be lost
  without that model, since the others would make up for some of it.

## Rules that must always hold
1. I get back exactly the file that I compressed, on any machine, with nothing but the archive.
2. No bit is ever given zero probability, so any file at all can be compressed.
3. The tables never take more memory than I chose, however long the file is.
4. When a table is full, the least-used entry among those probed gives way, and no other.
5. A damaged or incomplete archive is refused, and is never passed off as my file.
6. A run that fails leaves my files as they were.
7. The report adds up to what was really saved, and asking for it doesn't change the archive.
