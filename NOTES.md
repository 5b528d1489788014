# Notes

## Open questions
- **Should a disk that can't keep a file private be refused?** FAT and many network disks give every
  file one mode. If that's more open than the input allows, the run is refused with exit code 2,
  since rule 9 comes first. `cmc compress FILE - > OUTPUT` still writes there.
- **Should access lists count?** Only modes and groups are compared. If the input has an ACL, its
  mode shows the most that any entry gets, which may be more than its group does. An output's ACL,
  from its folder or from the file that it replaces, is limited only by its mode's group rights.

## Rules that must always hold
1. I get back exactly the file that I compressed, on any machine, with nothing but the archive.
2. No bit is ever given zero probability, so any file at all can be compressed.
3. The tables never take more memory than I chose, however long the file is.
4. When a table is full, the least-used entry among those probed gives way, and no other.
5. A damaged or incomplete archive is refused, and is never passed off as my file. That includes one
   whose blocks were lost, repeated or reordered, whatever the file holds. README.md gives the limit
   of version 1's archives.
6. A run that fails leaves my files as they were.
7. The report adds up to what was really saved, and asking for it doesn't change the archive.
8. The archives that I already have still give back my files.
9. A private file's archive is private, and so is what's restored from it.

## Other rules
- A table is full, for a given key, when the key's bucket is. That's 3 entries for a context, and 8
  for the match index. The key's hash breaks a tie for least used.
- An entry's uses are its lookups since it was added. They stop at 65,535, and don't fade.
- The longest earlier match is the longest among the match that's being followed and the latest
  places where the last 5, 12 and 24 bytes were seen, as far as the tables still remember them.
  Matches of 512 bytes or more count as equally long.
- A model's contribution is its part of the bytes saved: each bit's saving is shared out in
  proportion to the models' weighted votes. It isn't what would be lost without that model, since
  the others would make up for some of it.
- The match and the line above reach back only as far as the window, which is the largest power of
  two within a sixth of the memory, up to 2G.
- A word is a run of ASCII letters, in either case, and bytes above 127. A line ends at LF, and
  columns count bytes.
- An archive is never larger than its file by more than 36 bytes, plus 20 for each block of 256K.
- The units K, M and G are powers of 1,024, and a size with no unit is in bytes.
- An archive holds one file's bytes, and not its name, permissions or times.
- A file that the shell opened for the output, as with `>` or /dev/fd/3, keeps its mode, as a stream
  does.
- The temporary file may be more open than the output for an instant, while it's empty, if it
  replaces a more open file or has another group than the input. Whoever opens it in that instant
  can go on reading it.
- The input is never removed, replaced by its own output or added to. That includes a file that
  standard input or output is redirected to, but a pipe hides its source, and a shell's `>` empties
  the file before cmc starts.
- Without `--force`, nothing that has the output's name is replaced, even if it appears during the
  run. That includes a link that leads nowhere, and a file that's named as /dev/stdout or /dev/fd/N.
- Of two runs with the same new output, the later is refused as busy, unless both have `--force`.
- Bytes after the end of an archive are refused, so archives can't be joined end to end.
- If an archive turns out to be damaged, standard output or a pipe has already had the good blocks
  before the damage, and nothing else.
- A run that's killed outright, or runs out of memory, can leave a hidden temporary file beside the
  output. So can Ctrl-C, if the tables take over 5 more seconds to set up, as many GB may. The next
  run with that output removes it.
