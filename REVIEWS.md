# Reviews
Each review is of the commit that it names. Bugs 1, 2 and 4 have been fixed since, and so have the
file that's rewritten during a run and the owner that `--force` keeps. The owner has settled that
the other points need no change, and README.md gives their limits.

## 2027-01-07, at bf22a8d
Tried on the built program, on ext4 and tmpfs:
- 1,200 random trees with odd names, links, modes and times, through `--remove`, a restore, `list`
  and `--only`. All came back, and each archive was the same without `--remove`.
- A small folder's archive, cut and changed at each byte. Each was refused, and left nothing behind.
- Inputs that were edited, replaced or added to during a run, two runs at once, a kill during the
  removal and then a restore, and many spellings of INPUT and OUTPUT.
- Pipes that stall for minutes, closed and full streams, a limit on file size, `nohup`, sparse and
  empty files, archives inside archives, deep folders, and the peak memory at three sizes.

Mount points, FAT, power cuts and runs as another user weren't tried.

### Bugs, worst first
**1. `--remove` deletes a file that was replaced during the run, and the archive has the old one.**

    mkdir in; head -c 1500000 /dev/urandom > in/z
    echo "version 1.0.1" > in/a; touch -d 2020-01-01 in/a
    cmc compress in in.cmc -m 1M --remove &
    sleep 1; rm in/a; echo "version 1.0.2" > in/a; touch -d 2020-01-01 in/a
    wait $!; echo $?; cmc decompress in.cmc - --only a

It should name `in/a`, exit with 2 and keep `in`. NOTES.md says that a run fails if an entry "is
replaced, even by one with the same size and time", and README.md says that a replaced file fails
it. Instead it exits with 0, `in` is gone, and the archive has `version 1.0.1`, so the new file is
lost. That happened 5 times out of 5 on ext4. It also happens if `tar -x` replaces the file, as it
would from a package whose files have a fixed time. A replacement by `mv` is noticed.

**2. `list` writes into the archive that it's reading.**

    mkdir in; echo hi > in/a; cmc compress in in.cmc -m 1M
    cmc list in.cmc >> in.cmc; echo $?; cmc decompress in.cmc out

It should exit with 2 and leave the archive alone, as `compress` and `decompress` do. NOTES.md says
that the input is never "added to", and that this includes a file that standard output is redirected
to. Instead `list` exits with 0 and appends its listing, and the restore is then refused with
"there's more data after the end of the archive". `list - < in.cmc >> in.cmc` does the same. With
`1<> in.cmc` it overwrites the header, and the file is "not a cmc archive".

**3. A deep folder takes minutes to compress once its paths pass 4,096 bytes.** Each of these is a
chain of nested folders, with files of 2 bytes in the last one, at `-m 1M`. Up to three ran at once,
on four cores.

| Depth | Bytes in a name | Files | `compress` | With `--remove` | `decompress` |
|-:|-:|-:|-:|-:|-:|
| 2,000 | 1 | 1 | 10 s | 16 s | 6 s |
| 2,100 | 1 | 1 | 207 s | 516 s | 4 s |
| 1,000 | 8 | 1 | stopped at 420 s | | |
| 90 | 40 | 1,000 | 6 s | 6 s | 6 s |
| 150 | 40 | 1,000 | 60 s | 105 s | 9 s |

They should all take seconds, as the restores do. README.md says that a path's length and depth have
no limit, and that either direction takes 1.5 to 2 seconds for each MB. Such folders are rare, but a
runaway recursive copy leaves one.

### For the owner to decide
Each of these was seen. None is counted as a bug, since the documents name the gap or leave it open.

Lost data:
- **A single file that's rewritten during a run gives an archive of neither version.** Without
  `--remove`, I overwrote a file of 1.5 MB with as many other bytes. The run exited with 0, and the
  archive had the old file's start and the new one's end. Bytes that are appended during the run are
  left out, also without a word. Should a changed time or size fail the run, or at least be named?
- **A retry after a kill can lose files, if the hidden name was taken.** With a leftover
  `.partial-tree-of-in`, `in` is removed in place. I killed that, and ran it again with `--force`. It
  exited with 0, and the archive went from 5,000 files to 3,984. Should a leftover refuse the run?
- **A program that still has INPUT open loses what it writes afterward,** as with a live log, and the
  run exits with 0.
- **Two runs at once with `--force --remove` and the same OUTPUT both exit with 0.** Both inputs are
  gone, and only one is in the archive. Should the later one be refused as busy?
- **`--remove` loses for good what an archive doesn't hold,** and gives no warning. A single script
  with mode 755 came back as 644, with today's time. In a folder, an owner, a set-user-ID bit and an
  extended attribute were lost, and hard links came back as separate files.
- **A version 1 archive that has lost a block can pass for the file.** For FF FF FF FF and then zeros,
  it gave 524,288 of the 786,432 bytes, and exit code 0.

Privacy:
- **`--force` keeps the owner of the file that it replaces.** Root compressed its own file of mode
  600 over another user's file, and that user owned the archive, and so could read it.
- **A single file's folder isn't counted.** A file of mode 644 in a folder of mode 700 gets an
  archive of mode 644, wherever that's saved.

Surprises:
- `compress in in/link/out --remove`, where the link leads out of `in`, exits with 0 and leaves
  nothing at the path `in/link/out`. The archive is where the link led.
- A leftover `.partial-tree-of-NAME` stops the folder around it from being compressed. The message
  calls it an unfinished restore, though it may hold the only copy of a file that changed.
- With `--remove`, `in/.` is refused, but `in/./` is accepted and removes `in`.

## 2027-01-07, a second look, at 8ef9f3d
The code is the same as above. Tried on the built program, where that review hadn't looked:
- Twenty kinds of change to a folder, to its modes or to the temporary file during a run, and runs
  of a file and of a folder that share an output, at once and after a kill.
- Modes such as 000 and 200, odd umasks, a drop folder and a closed folder above, with root's right
  to ignore modes dropped. Also a set-group-ID folder, and depth 1,200 with 256 descriptors.
- Names that resemble temporary files, escapes or `..`, chains of links as OUTPUT, paths to INPUT
  through its own links, misspelled options, files in /proc and /sys, and the first and last times.
- 30,000 skipped pipes with a slow standard error, and repeated Ctrl-C during a removal.
- The report on empty, constant, random and columnar data, eight source trees against their tars
  (each was smaller), and how far back a repeat is found once the tables are full.

Each restore that I compared with its original matched. Mount points, FAT, power cuts and runs as
another user still weren't tried.

### Bugs, worst first
None of these loses data. The numbers go on from the review above.

**4. Without `--remove`, a private file that appears in the folder fails the whole run.**

    umask 022; mkdir in; head -c 1500000 /dev/urandom > in/z
    cmc compress in in.cmc -m 1M &
    sleep 1; mktemp -p in; wait $!; echo $?

It should name the new file as skipped, save the archive and exit with 0. TICKET.md and NOTES.md
both say so of a file that appears during the run, and its mode can't matter to an archive that
doesn't hold it. Instead, once all the compressing is done, it says that the file "has changed since
it was read", exits with 2 and saves nothing. A new file of mode 644 is skipped as it should be. The
run also fails for a new private folder (`mktemp -d`), a new unreadable file, and a new
`.partial-tree-of-x`, which a restore into the folder would make.

**5. A repeat well within README.md's reach is missed, once the file has had other repeats.**

    cat > r.py <<'END'
    import random, sys
    noise = random.Random(1).randbytes
    lead, last = sys.argv[1:]
    start = b"".join(noise(1024) * 2 for _ in range(1536)) if lead == "twice" else noise(3 << 20)
    piece = noise(1000)
    first = start + noise(62_144) + piece + noise(199_000)
    sys.stdout.buffer.write(first + (piece if last == "repeat" else noise(1000)))
    END
    for last in repeat new; do python3 r.py twice $last | cmc compress - - -m 16M | wc -c; done

The first archive should be about 900 bytes smaller, as it is with `noise` in place of `twice`. Its
last 1,000 bytes repeat those from 200,000 back. README.md says that such a repeat is found up to
about 500K back with 16M, and gives noise as the hardest case. Instead both have 1,843,772 bytes, so
the repeat saves nothing.

Ordinary text does it too. This is the cost in bytes of a second copy of 1,000 random bytes, as a
mean of ten, when what comes before and between the copies is noise, or Go's sources in path order:

| Memory | Bytes before | Distance | Noise | Go source |
|-:|-:|-:|-:|-:|
| 16M | 3,000,000 | 200,000 | 20 | 597 |
| 16M | 3,000,000 | 450,000 | 67 | 898 |
| 16M | 10,000,000 | 450,000 | 87 | 13 |
| 256M | 60,000,000 | 6,000,000 | 62 | 302 |

So it depends on the text, and someone who chooses `--memory` by README.md can get a larger archive
than they planned for. Saved archives depend on the predictions, so it may be the promise that has
to change.

**6. A file that becomes a pipe during the run is called skipped, but it's in the archive.**

    mkdir in; echo hi > in/a; head -c 1500000 /dev/urandom > in/z
    cmc compress in in.cmc -m 1M &
    sleep 1; rm in/a; mkfifo in/a; wait $!; echo $?; cmc list in.cmc

It should exit with 2, as it does if `in/a` becomes a folder. NOTES.md says that the run fails "if
an entry changes its kind". Instead it says that `in/a` was skipped and exits with 0, and the
listing has `f 3 a`. An empty folder that becomes a pipe is also called skipped, with exit code 0.

**7. A later run takes the output of a folder's restore, and the earlier run is the one that
fails.** With the archive from bug 6:

    cmc decompress in.cmc out &
    sleep 1; cmc decompress in.cmc out --only a; echo $?; wait $!; echo $?

The later run should be refused as busy, and `out` should be the folder. NOTES.md says so of "two
runs with the same new output", and it's so in the other order. Instead the later run exits with 0,
and the restore fails with "it already exists", after all its work. Likewise, if the restore is
killed, a next run that writes a file to `out` leaves `.partial-tree-of-out` there, though NOTES.md
says that "the next run with that output removes it".

### For the owner to decide
Each of these was seen, and isn't counted as a bug.
- **`--remove` doesn't read the archive back.** I emptied the hidden temporary file during a run.
  The run exited with 0, the input was gone, and the output was "not a cmc archive". Removing that
  file is noticed. Should the saved archive be checked before the original goes?
- **Reading a killed run's temporary file can delete it.** `decompress .out.*.saving~ out` took its
  own input for a leftover and removed it, and then failed as incomplete, leaving nothing.
- **`--only FILE --force` can make a private file's name public.** The replaced file had mode 600,
  and the new one its recorded 644. From a single file's archive, the old mode is the start.
- **`--max-memory` doesn't bound a stranger's folder archive.** One of 27,078 bytes, with 100,000
  long names, took 62 MB to list with `--max-memory 1M`.
- **A time that the disk can't hold is changed without a word.** A file from 1811, restored on ext4,
  got a date in 1901. NOTES.md says that a time that the disk won't set is named.
- **Standard error isn't checked against the input.** `compress f f.cmc -r 2>> f` exits with 0, and
  adds the report to `f`.
