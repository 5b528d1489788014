# Notes

## Rules that must always hold
1. I get back exactly the file that I compressed, on any machine, with nothing but the archive.
2. No bit is ever given zero probability, so any file at all can be compressed.
3. The tables never take more memory than I chose, however long the file is.
4. When a table is full, the least-used entry among those probed gives way, and no other.
5. A damaged or incomplete archive is refused, and is never passed off as my file. That includes one
   whose blocks were lost, repeated or reordered, whatever the file holds. README.md gives the limit
   of version 1's archives.
6. A run that fails leaves my files as they were. But if `--remove` fails once the archive is saved,
   the archive stays, since it may be the only copy, and the message says so.
7. The report adds up to what was really saved, and asking for it doesn't change the archive.
8. The archives that I already have still give back my files.
9. A private file's archive is private, and so is what's restored from it.
10. A folder that compresses comes back with the same names, bytes and links, and nothing is left
    out silently.
11. No archive, whoever made it, can create or change anything outside the output that I named.
12. What `list` shows, and what `--only` gives, is what a full restore has.
13. The archive is the same, byte for byte, with or without `--remove`.
14. `--remove` removes nothing outside INPUT.
15. With `--remove`, exit code 0 means that the archive is saved and INPUT is gone. It never deletes
    a version of a file that the archive doesn't hold, within README.md's limit.
16. Nobody whom the input shuts out can read the output by having owned the file that it replaced.
17. An input that nothing changes gets the same archive as from the last release, byte for byte.

## Other rules
- A table is full, for a given key, when the key's bucket is. That's 3 entries for a context, and 8
  for the match index. The key's hash breaks a tie for least used.
- An entry's uses are its lookups since it was added. They stop at 65,535, and don't fade.
- The longest earlier match is the longest among the match that's being followed and the latest
  places where the last 5, 12 and 24 bytes were seen, as far as the tables still remember them.
  Matches of 512 bytes or more count as equally long.
- A model's contribution is its part of the bytes saved: each bit's saving is shared out in
  proportion to the models' weighted votes. It isn't what would be lost without that model, since
  the others would make up for some of it.
- The match and the line above reach back only as far as the window, which is the largest power of
  two within a sixth of the memory, up to 2G.
- A word is a run of ASCII letters, in either case, and bytes above 127. A line ends at LF, and
  columns count bytes.
- A file's archive is never larger than the file by more than 36 bytes, plus 20 for each block of
  256K.
- The units K, M and G are powers of 1,024, and a size with no unit is in bytes.
- A single file's archive holds its bytes, and not its name, permissions or times.
- A folder's archive doesn't hold the folder's own name, owners, groups, set-ID or sticky bits,
  extended attributes, or a link's time.
- Only modes, groups and a replaced file's owner count for privacy, and not access lists.
- Everyone may read an input only if its owner may too, and may enter each of its folders.
- A disk with fixed modes is refused only if it would let in a reader whom the input shuts out.
- Compressing a folder also fails if an entry changes its kind or its target during the run, becomes
  too private for the archive, or is removed before it's read. A file that's removed after that
  stays in the archive, and without `--remove`, so does one that becomes a pipe, socket or device.
- Only `compress` watches a file while it's being read. An archive has its checksums.
- With `--remove`, a run also fails if INPUT is moved or removed, or if a file or a link in it is
  replaced, even by one with the same size and time. A folder that's replaced may be noticed only by
  its contents.
- `--remove` changes no mode to get past an input that it couldn't remove whole.
- With `--remove`, an OUTPUT that leads out of INPUT by a link in it is saved where that leads, and
  the link is removed with the rest.
- `--remove` removes a read-only file, and an empty read-only folder.
- A file that has a hard link inside FOLDER counts as inside it, as an archive.
- If a disk refuses to set a restored time, that's named on standard error, and the restore
  succeeds.
- Without `--remove`, FOLDER itself may be a link to a folder, which is followed.
- A control character, in a listing, is one of U+0000 to U+001F and U+007F to U+009F. A link's
  target is spelled as a path is.
- An archive whose entries aren't in the listing's order, or that lacks an entry's folder, is
  refused like one with a repeated path.
- A file that the shell opened for the output, as with `>` or /dev/fd/3, keeps its mode, as a stream
  does.
- The temporary file may be more open than the output for an instant, while it's empty, if it
  replaces a more open file or has another group than the input. Whoever opens it in that instant
  can go on reading it.
- The input is never replaced by its own output or added to, and only `--remove` removes it. That
  includes a file that standard input or output is redirected to, but a pipe hides its source, and
  a shell's `>` empties the file before cmc starts. README.md gives the limits for standard error
  and for a killed run's temporary file.
- Without `--force`, nothing that has the output's name is replaced, even if it appears during the
  run. That includes a link that leads nowhere, and a file that's named as /dev/stdout or /dev/fd/N.
- Decompressing takes its output's name, so that a later run finds it busy, once it has read the
  header, and a folder's names.
- Bytes after the end of an archive are refused, so archives can't be joined end to end.
- If an archive turns out to be damaged, standard output or a pipe has already had the good blocks
  before the damage, and nothing else.
- A run that's killed outright, or runs out of memory, can leave a hidden temporary file or folder
  beside the output. So can Ctrl-C, if it takes over 5 more seconds to set up the tables, as many GB
  may, or to remove an unfinished folder.
- Once `--remove` has begun removing, it ignores Ctrl-C, SIGTERM and SIGHUP.
- If the disk fails to sync a finished removal, that's named on standard error, and the run
  succeeds.
