# Notes

## Rules that must always hold
1. I get back exactly what I compressed, on any machine, with nothing but the archive. A folder has
   the same names, bytes and links, and nothing is left out of it silently.
2. No bit is ever given zero probability, so any file at all can be compressed.
3. The tables never take more memory than I chose, however long the file is.
4. When a table is full, the least-used entry among those probed gives way, and no other.
5. A damaged or incomplete archive is refused, and is never passed off as my file. That includes one
   whose blocks were lost, repeated or reordered, whatever the file holds. README.md gives the limit
   of version 1's archives.
6. A run that fails leaves my files as they were. But if `--remove` fails once the archive is saved,
   the archive stays, since it may be the only copy, and the message says so.
7. The report adds up to what was really saved.
8. The archives that I already have still give back my files. An input that nothing changes gets the
   same archive as from the last release, byte for byte, with or without `--report` or `--remove`.
9. A private file's archive is private, and so is what's restored from it. Nobody whom the input
   shuts out can read the output, even by having owned the file that it replaced.
10. No archive, whoever made it, can create or change anything outside the output that I named.
11. What `list` shows, and what `--only` gives, is what a full restore has.
12. With `--remove`, exit code 0 means that the archive is saved and INPUT is gone. It removes
    nothing outside INPUT, and within README.md's limit, no version of a file that the archive
    doesn't hold.

## Other rules
Predicting:
- A table is full, for a given key, when the key's bucket is. That's 3 entries for a context, and 8
  for the match index. An entry's uses are its lookups since it was added, which stop at 65,535 and
  don't fade. The key's hash breaks a tie for least used.
- The longest earlier match is the longest among the match that's being followed and the latest
  places where the last 5, 12 and 24 bytes were seen, as far as the tables still remember them.
  Matches of 512 bytes or more count as equally long.
- The match and the line above reach back only as far as the window, which is the largest power of
  two within a sixth of the memory, up to 2G.
- A word is a run of ASCII letters, in either case, and bytes above 127. A line ends at LF, and
  columns count bytes.
- Each bit's saving is shared out in proportion to the models' weighted votes. So a model's
  contribution isn't what would be lost without it, since the others would make up for some of that.

Archives:
- A file's archive is never larger than the file by more than 36 bytes, plus 20 for each block.
- An archive doesn't hold INPUT's own name, any group or sticky bit, or a link's time.
- An archive is refused if it has bytes after its end, so archives can't be joined end to end. So is
  one whose entries aren't in the listing's order, or that lacks an entry's folder.
- If an archive turns out to be damaged, standard output or a pipe has already had the good blocks
  before the damage, and nothing else.

Folders:
- Without `--remove`, FOLDER itself may be a link to a folder, which is followed.
- A file that has a hard link inside FOLDER counts as inside it, as an archive.
- Compressing a folder also fails if an entry changes its kind or its target during the run, becomes
  too private for the archive, or is removed before it's read. A file that's removed after that
  stays in the archive.
- A control character, in a listing, is one of U+0000 to U+001F and U+007F to U+009F. A link's
  target is spelled as a path is.
- If a disk refuses to set a restored time, that's named on standard error, and the restore
  succeeds.

The output:
- The input is never replaced by its own output or added to, and only `--remove` removes it. That
  includes a file that standard input or output is redirected to, but a pipe hides its source, and
  a shell's `>` empties the file before cmc starts. README.md gives two more limits.
- Without `--force`, nothing that has the output's name is replaced, even if it appears during the
  run. That includes a link that leads nowhere, and a file that's named as /dev/stdout or /dev/fd/N.
- Decompressing takes its output's name, so that a later run finds it busy, once it has read the
  header, and a folder's names.
- A run that runs out of memory can leave its temporary file or folder, as a killed one does. So can
  Ctrl-C, if it takes over 5 more seconds to set up the tables, as many GB may, or to remove an
  unfinished folder.
- A file that the shell opened for the output, as with `>` or /dev/fd/3, keeps its mode.
- The temporary file may be more open than the output for an instant, while it's empty, if it
  replaces a more open file or has another group than the input. Whoever opens it in that instant
  can go on reading it.
- Everyone may read an input only if its owner may too, and may enter each of its folders.

`--remove`:
- A run also fails if INPUT is moved or removed, or if a link in it is replaced. A folder that's
  replaced may be noticed only by its contents.
- It removes a read-only file and an empty read-only folder, but it changes no mode to get past an
  input that it couldn't remove whole.
- An OUTPUT that leads out of INPUT by a link in it is saved where that leads, and the link is
  removed with the rest.
- Once it has begun removing, it ignores Ctrl-C, SIGTERM and SIGHUP. If the disk fails to sync a
  finished removal, that's named on standard error, and the run succeeds.
