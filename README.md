# cmc
cmc compresses a file or a folder slowly, to make it small. It predicts each bit with 13 models at
once, learns which of them to trust, and spends fewer bits on the likelier outcomes.

It's worth its time for text, tables and source code that you'll keep for long and seldom open.
Compressing takes 1.5 to 2 seconds for each MB, which is about half an hour for a GB, and 256 MB of
memory by default. Restoring takes as much again. It gains less on programs, and it has little to
gain on what's compressed already. These sizes are in bytes, with the default memory:

| Input | Size | `xz -9e` | cmc |
|-|-:|-:|-:|
| Newton's *Opticks* | 567,198 | 143,496 | 104,978 |
| A table of readings | 860,000 | 111,464 | 52,863 |
| Part of an executable | 2,000,000 | 879,104 | 763,072 |
| Go source code | 35,647,769 | 4,288,408 | 3,030,607 |

## Using it
Run these from the project's top. They build cmc, and then compress and restore a file:

    stet build -o cmc
    mkdir -p tmp/try
    ./cmc compress README.md tmp/try/readme.cmc
    ./cmc decompress tmp/try/readme.cmc tmp/try/readme.md
    cmp README.md tmp/try/readme.md

A folder takes the same two commands. You can also list its archive, or restore just a part:

    ./cmc compress src tmp/try/src.cmc
    ./cmc decompress tmp/try/src.cmc tmp/try/src
    diff -r src tmp/try/src
    ./cmc list tmp/try/src.cmc
    ./cmc decompress tmp/try/src.cmc - --only main.stet
    rm -r tmp/try

A dash stands for standard input or output. cmc keeps the original unless you give it `--remove`,
and it replaces no file unless you give it `--force`.

## How far to trust it
The compiler proves that each block of a file comes back exactly, that a block which is out of place
in a new archive is refused, and that the plan for the tables fits the memory that you chose. It
proves that no path in a folder's archive leads out of the folder, that `--remove` waits for a save,
and that the mode that's worked out for an archive lets in nobody whom the input's mode shuts out.

The work around those proofs is only tested. That includes reading and writing whole files, getting
a whole folder back, opening older archives, leaving your files as they were when a run fails, and
noticing an input that changes. Damage to an archive is caught by checksums, on every restore.

`--remove` doesn't read the archive back, and can't notice every edit. So stop whatever writes to
the input first, and if it's your only copy, try a restore and delete it yourself. The rest of this
page gives the details and the limits, and ends with just what's proved and what's tested.

## Options
| Option | For | Meaning |
|-|-|-|
| `-m`, `--memory SIZE` | compress | The size of the tables, from 256K to 64G, and 256M by default. Decompressing takes the same, and finds it in the archive. The program and its buffers take a few MB more. |
| `-r`, `--report` | compress | Shows each model's contribution, on standard error. |
| `--max-memory SIZE` | decompress, list | Refuses an archive whose tables need more. Use it for a stranger's archive, but see [Large folders](#large-folders). |
| `--only PATH` | decompress | Restores just that file or folder, spelled as it's listed. If it starts with a dash, write `--only=PATH`. A second `--only` is refused. |
| `-f`, `--force` | compress, decompress | Replaces a file that exists. A folder never replaces anything. |
| `--remove` | compress | Removes the input once its archive is saved. |

The units K, M and G are powers of 1,024, and a size with no unit is in bytes. If an option other
than `--only` is repeated, the last counts.

cmc exits with 1 if it refuses an archive, and 102 if the tables can't be allocated. It exits with 2
for any problem with the arguments or a file, which includes an input that changes or can't be
removed.

## The report
This is for *Opticks*.

    model       bits/byte alone  bytes saved  of the file
    order 0               4.744       11,134         2.0%
    order 1               3.486       30,072         5.3%
    order 2               2.573       55,698         9.8%
    order 3               2.151       60,393        10.6%
    order 4               2.268       49,091         8.7%
    order 5               2.670       28,594         5.0%
    order 6               3.208       52,405         9.2%
    word                  2.158       78,501        13.8%
    word pair             3.652       48,014         8.5%
    neighbors             4.331        4,168         0.7%
    column                4.971       17,839         3.1%
    byte above            6.224          558         0.1%
    match                 3.511       27,657         4.9%
    bias                              -1,799        -0.3%
    format                              -105        -0.0%
    total                 1.481      462,220        81.5%
    567,198 bytes became 104,978.

*Alone* is what the file would cost with only that model. *Saved* is the model's part of the real
saving, by its weighted votes, and is negative if they did more harm than good.

- **order N** goes by the last N bytes, **word** by the current word, and **word pair** by that and
  the word before.
- **byte above** expects a copy of the byte above, in the previous line. **neighbors** goes by that
  byte together with the next one and the last byte, and **column** by that byte and its column.
- **match** expects what followed the longest earlier match that it has found.
- **bias** is the mixer's constant input. **format** is the rest: headers, rounding, and what's won
  back by storing a block that would have grown.

## How far back a repeat is found
In noise with no other repeats, a repeat of 1,000 bytes is found up to about a thirtieth of the
memory back, which is 8M with the default 256M, and 500K with 16M. It's mostly missed beyond a
twentieth. A repeat of 100 bytes is found up to about a fiftieth back, and one of a MB up to about a
sixteenth. Nothing is found beyond a sixth of the memory, or 2G.

No distance is promised for other data. Once a file has had other repeats, the reach can be much
shorter. With 16M, a repeat of 1,000 bytes from 200,000 back saved nothing after 3 MB of doubled
noise, and about 40% of its size after 3 MB of Go source.

## Folders
`compress FOLDER ARCHIVE` keeps every file, folder and symbolic link below FOLDER, with names byte
for byte. Files and folders keep their nine permission bits, and their modification times to the
second. Links are kept as written and never followed, and hard links become separate files. Pipes,
sockets and devices are skipped, and named on standard error. ARCHIVE can't be inside FOLDER.

The files learn from each other. Go's net/http, with 128 entries and 2,258,388 bytes, takes 315,888,
where its sorted tar takes 316,770. The report counts the files' bytes, with the names under format.

Anything that's unreadable is named and fails the run. So does anything that couldn't be restored:
- a name of over 255 bytes, or a link's target of over 4,095;
- a name that starts with `.partial-tree-`, in any case, as an unfinished restore's does;
- a time that's 9 billion seconds or more from 1970. All of the years 1685 to 2254 are fine;
- files that add up to over 2^56 bytes.

`list ARCHIVE` prints `f SIZE PATH`, `d 0 PATH` or `l 0 PATH -> TARGET` for each entry. Each
folder's names come in byte order, and its contents directly follow it. Each byte of a control
character, a backslash or invalid UTF-8 is shown as `\xhh`. It decodes no file's contents, and lists
about 20,000 entries a second.

`decompress ARCHIVE OUTPUT` makes OUTPUT that folder, whole or not at all, and nothing may have that
name already. Modes and times come back whatever the umask, as far as the disk can store them, but a
folder's owner always gets full rights. Links come back wherever they point, so look at a stranger's
before you follow them. A time that the disk can't store is changed without a word, as one before
1901 is on ext4.

`--only` has to decode the files before the ones that it gives. It and `list` stop reading once they
have what they give, so they don't notice damage in later blocks. A full restore refuses any damage.

### Large folders
A path's length, its depth and the number of entries have no limit. Each entry takes memory beyond
the tables, which `--max-memory` doesn't count: 200,000 short paths took 90 MB to compress, and
40 MB to list or restore. With `--remove` the whole run took 161 MB. A forged archive of 27K took
62 MB to list. Compressing is also far slower once paths pass 4,096 bytes: 2,000 nested folders took
10 seconds, and 2,100 took 207, or 516 with `--remove`.

## Removing the original
`compress INPUT OUTPUT --remove` saves the same archive, and then removes INPUT: a file, or a folder
with everything in it. Exit code 0 means that the archive is saved and INPUT is gone. Links below a
folder are removed and never followed, and a file's hard links outside INPUT stay.

What an archive doesn't hold is lost for good, with no warning: a single file's mode and time, and
any owner, set-ID bit, extended attribute or hard link. Since the archive isn't read back, damage to
the temporary file isn't noticed, and nor is another run with `--force` that saves over the same
OUTPUT.

These are refused before any compressing:
- an INPUT that's `-`, a symbolic link, or anything else but a regular file or a folder;
- an OUTPUT that's `-`, a pipe, a device or a name such as /dev/fd/3;
- a pipe, socket or device in the folder;
- an INPUT that couldn't all be removed: one that ends in `.` or `..`, or that is or holds a mount
  point, an immutable or append-only file, something in a read-only folder, or someone else's entry
  in their sticky folder. A folder that has one of those two flags and holds no file may only be
  found out during the removal. `in/./` is taken to mean `in`.

**If the run fails,** INPUT and OUTPUT are as they were, unless the archive had been saved by then.
In that case it stays. INPUT is renamed to `.partial-tree-of-NAME` for its removal, and gets its
name back if that fails before anything is gone. A failure after that, a kill or a power cut can
leave the rest under the hidden name, for you to look at and delete. Until then the folder around it
can't be compressed, and the message calls it an unfinished restore.

An INPUT that can't be renamed is removed where it is. That's so if its name is over 238 bytes, if
the hidden name is taken, or if the disk won't do it. Then a part of a folder can be left under its
own name, so don't compress that over the archive with `--force`.

The archive and its name are synced before the removal begins. But a folder that you can't list
can't be synced, nor can any on some disks, so there a power cut soon after the run could undo the
archive's name.

## Who can read the output
A new output starts from the usual mode, and a replaced one from the mode that it had. If the input
is a regular file, named or redirected to standard input, the output then loses each right to read
or write that the input withholds from its group or from others. If the two files' groups differ,
the output's group and others keep only the rights that the input gives to both. So a file with mode
600 has an archive with mode 600, and so has what's restored from that. The temporary file is no
more open while it holds data. A stream's mode is never changed. The folders above INPUT don't
count, so a file of mode 644 in a private folder gets an archive of mode 644.

A folder's archive is narrowed in that way by every file and folder in it, and whoever can't enter
one of those folders gets no rights. What's restored from it starts from its recorded mode, and only
OUTPUT itself is narrowed. Whoever can't read the archive can't enter OUTPUT, even while it's
unfinished. A file from `--only` starts from its recorded mode even if it replaces a more private
one.

A replaced output keeps its old owner only if everyone may read all of the input, or the input is a
pipe, or a single file or device of that same owner. Otherwise it belongs to whoever ran the
command, as it always does unless that's root. When root takes a file over, it keeps its group and
its narrowed mode, but not its access list or extended attributes, and a device narrows that mode as
a file does. No data goes into a file that the old owner has had.

A disk with fixed modes, such as FAT, is refused only if it would let in a reader whom the input
shuts out. Access lists aren't compared, and one that a replaced file keeps may let in others.

## Older archives
cmc writes version 2 of its format for a file, and version 3 for a folder. In both, each block
records its position. A build from before a version can't read it.

Version 1's archives still open, but only a running CRC-32 keeps their blocks in order. So where a
file has the same CRC at the ends of two blocks, what lies between them can be lost or repeated
unnoticed, and two such stretches can be swapped. That's rare by chance, but it's so for the bytes
FF FF FF FF followed by zeros. To get the full check, decompress the archive and compress it again.
An archive's fourth byte is its version.

## An input that changes during the run
If a regular file's size or modification time changes while `compress` is reading it, it's named and
the run fails. That's so for INPUT, for a file that's redirected to standard input, and for a file
in a folder, and it includes a growing log. Nothing is saved, and a stream gets no complete archive.
A pipe isn't watched, and nor is an archive that's being restored, which has its checksums.

A file is being read from its first read to its last, and the compressing of its last block comes
after that. An edit before or after doesn't fail the run, unless it changes the size of a folder's
file. An edit that keeps both the size and the time isn't noticed, and nor is a program that has
paused halfway through rewriting the file.

Whatever appears in a folder during the run is named as skipped, whatever its mode or name, and the
run succeeds. It doesn't affect the archive's mode. A new folder's contents are named too, if it can
be listed. What comes and goes between two looks at the folder isn't noticed. An entry that turns
into a pipe, a socket or a device once it's been read is named as skipped too, but the archive has
it as it was.

### With `--remove`
The run skips nothing, and watches INPUT throughout. An entry that appears, or a file that's
replaced or edited, is named and fails it, even if the file's size and modification time are as they
were. So does a change to a file's mode, owner, hard links or extended attributes. That's checked
before the archive is saved, again before anything is removed, and for each entry just before it
goes.

The check doesn't compare contents. It goes by a file's inode number, size, modification time and
status-change time (ctime), which a program can't put back. So these are lost:
- an edit that leaves all of those as they were. That's so of one in the same tick of the disk's
  clock as the change before it (a few milliseconds, or 2 seconds on FAT), one that puts the time
  back on a disk with no status-change time of its own, such as FAT, and some writes through a
  memory mapping;
- an edit that keeps the size and puts the time back, if it's all done in the instant when cmc
  renames that file for its removal, or removes another of its hard links. Those set the
  status-change time too;
- a write that comes after the file's last check, as from a program that still has it open.

A change of a folder's mode or owner isn't noticed either, unless it's too private for the archive
or would stop the removal, and nor is an entry that comes and goes between two checks.

## Runs that share an output
Of two runs with the same new output, the later is refused as busy, unless both have `--force` and
write files. But a run that writes a file isn't refused while a folder is being restored to that
name. It's the restore that fails then, at its end.

A killed run can leave a hidden temporary file or folder beside its output. The next run with that
output removes it, though only a folder's restore removes a folder. That's so even if the leftover
is the next run's INPUT, so copy it before you try to rescue anything from it.

Standard error isn't checked against the input, so `2>> INPUT` adds any messages to it.

## What's proved, and what's only tested
The proofs assume that memory doesn't run out. Nothing has been tried on a real FAT disk, with a
real power cut, or as another user than root.

### Getting a file back
A file is compressed in blocks of up to 256K. These are proved:
- **Every block comes back.** For any version of the format, any memory size and any blocks, stored
  or coded, with or without a report, the decoder accepts the header and each block as they were
  written, returns the same bytes, and stops reading just where each one ends. That covers the
  predictor, the coder, the checksums and the framing.
- **No bit is given zero probability.** The coder leaves room for both bits at every probability
  that its type allows, and that type leaves out 0 and 1. `round_trips` in src/coder_proof.stet adds
  that any bits decode again at any such probabilities, and not just at those of today's models.
- **No block is accepted without a check** of its position, size and CRC-32, and decompressing a
  single file only succeeds after the archive's end. About one random change in 4 billion keeps its
  CRC, and a forger can always make one that does.
- **A block that's out of place is refused.** In a version 2 or 3 archive of up to 2^38 blocks,
  whatever the file holds, the decoder refuses each of the archive's blocks but the one that's due,
  and that includes the one that ends it.
- **Nothing in a file or an archive can make the coding of a block panic or hang,** and that
  includes the models and the mixer. No block grows by more than its header of 20 bytes.

The loops that read and write the blocks are only tested, on whole and damaged archives. So is that
saved archives stay readable, since the round trip would still be proved if both sides changed
together. test/pinned.py pins archives of up to 3.4 MB of data, at memory sizes from 256K to 1G.
Positions past 4 GiB are tested by starting near there. No test feeds that much, or runs on another
kind of machine.

### The models and their memory
These are proved:
- **The least-used entry gives way.** A lookup in either table finds the entry that has its key's
  16-bit check in the key's bucket, and counts the use. If there's none, a new one takes the place
  of a least-used one there. No other entry changes, in that bucket or any other.
- **The tables fit.** The window and the two hash tables are made with the planned sizes, and the
  predictor allocates nothing after that. At 64 bytes a bucket, and with 96K set aside for the
  tables of a fixed size, the plan never adds up to more than the chosen memory. How it divides the
  memory is proved too, for every size, since saved archives depend on that.

Those 64 bytes and 96K are only tested, and `slow/large.py PROGRAM` measures the real peak. How well
the models and the mixer predict is only tested. So are the report's figures, some of whose sums are
checked at run time, and that asking for it doesn't change the archive.

### Getting a folder back
The proofs about blocks cover a folder's too. These are proved as well:
- **Its catalog has no path that leads out of it.** That's the list of entries that every command
  works from, whoever made the archive. No path in it is absolute or repeated, has an empty, `.` or
  `..` part, or is below anything but one of its folders. Each file's contents start where the last
  one's end.
- **Each entry of a catalog reads back** with its path, kind, size or target, mode and time.
- **The entries that `--only` picks for a folder are just the catalog's entries below it,** with the
  same details, and the same places in the contents.

The rest is only tested, on generated, real and forged folders: accepting a good folder, the loop
over its entries, dividing the blocks into files, reading to the archive's end, finding a path by
its spelling, and listing or writing the entries.

### Saving and removing
These are proved:
- **cmc changes files only by saving an output, or by `--remove`.** That leaves out what it prints,
  which goes wherever the shell sends it. A file is saved, or a command writes to standard output,
  only after a check of the output. Without `--force`, that save asks the system to replace nothing,
  unless the check found a stream, such as a pipe. A folder's save never asks to replace anything.
- **`compress` removes its input only with `--remove`, and only after a save.** By then it has
  synced a file, given it its name, and asked for that name to be synced.
- **`--remove` looks at each entry before it removes it,** and goes on only if the entry has the
  expected kind, disk and inode number, and for a file or a link the expected size, modification
  time and status-change time.

What the check of the output finds, as that it isn't the input, is only tested. So is that a save
goes to OUTPUT, stays inside it, keeps a file that has appeared there, and writes whole or not at
all. That an archive holds one version of each file is checked on every run. Tests simulate kills,
power cuts, disk failures and other programs' edits, at each file operation.

For `--remove`, it's only tested that the saved file is the same whole archive, that exit code 0
means INPUT is gone, and that nothing outside INPUT goes. So are recording each entry's details,
expecting a new status-change time only after its own renaming or removing, and that the early check
for obstacles removes nothing. Mount points and sticky folders are only tried on a fake disk, and a
mount from the same disk isn't tried.

### Privacy
These are proved:
- **The mode that's worked out for an output lets in nobody whom an input's mode shuts out,** to
  read or to write, whatever groups they're in. A folder counts as shutting out whoever can't enter
  it, and a restored folder's mode lets in only those who can read the archive. That leaves out
  access lists, and the files' owners.
- **The rule for keeping a replaced file's owner passes nobody whom the input shuts out.** Unless
  the input is a pipe, they own that single file, or its modes let them read all of it, whatever
  groups they're in. A temporary file that could have inherited an owner is only saved after a check
  of its owner has passed.

Finding the real modes and owners, applying those rules to them, and that an owner who may stay
does, are only tested. That an output file has no reader whom its input shuts out is also checked on
every run, by asking the system for the temporary file's mode.

## Working on it
AGENTS.md has a map of the code, and NOTES.md has the rules that it has to keep.
