# Reviews

## 2027-01-07, at bf22a8d
Tried on the built program, on ext4 and tmpfs:
- 1,200 random trees with odd names, links, modes and times, through `--remove`, a restore, `list`
  and `--only`. All came back, and each archive was the same without `--remove`.
- A small folder's archive, cut and changed at each byte. Each was refused, and left nothing behind.
- Inputs that were edited, replaced or added to during a run, two runs at once, a kill during the
  removal and then a restore, and many spellings of INPUT and OUTPUT.
- Pipes that stall for minutes, closed and full streams, a limit on file size, `nohup`, sparse and
  empty files, archives inside archives, deep folders, and the peak memory at three sizes.

Mount points, FAT, power cuts and runs as another user weren't tried.

### Bugs, worst first
**1. `--remove` deletes a file that was replaced during the run, and the archive has the old one.**

    mkdir in; head -c 1500000 /dev/urandom > in/z
    echo "version 1.0.1" > in/a; touch -d 2020-01-01 in/a
    cmc compress in in.cmc -m 1M --remove &
    sleep 1; rm in/a; echo "version 1.0.2" > in/a; touch -d 2020-01-01 in/a
    wait $!; echo $?; cmc decompress in.cmc - --only a

It should name `in/a`, exit with 2 and keep `in`. NOTES.md says that a run fails if an entry "is
replaced, even by one with the same size and time", and README.md says that a replaced file fails
it. Instead it exits with 0, `in` is gone, and the archive has `version 1.0.1`, so the new file is
lost. That happened 5 times out of 5 on ext4. It also happens if `tar -x` replaces the file, as it
would from a package whose files have a fixed time. A replacement by `mv` is noticed.

**2. `list` writes into the archive that it's reading.**

    mkdir in; echo hi > in/a; cmc compress in in.cmc -m 1M
    cmc list in.cmc >> in.cmc; echo $?; cmc decompress in.cmc out

It should exit with 2 and leave the archive alone, as `compress` and `decompress` do. NOTES.md says
that the input is never "added to", and that this includes a file that standard output is redirected
to. Instead `list` exits with 0 and appends its listing, and the restore is then refused with
"there's more data after the end of the archive". `list - < in.cmc >> in.cmc` does the same. With
`1<> in.cmc` it overwrites the header, and the file is "not a cmc archive".

**3. A deep folder takes minutes to compress once its paths pass 4,096 bytes.** Each of these is a
chain of nested folders, with files of 2 bytes in the last one, at `-m 1M`. Up to three ran at once,
on four cores.

| Depth | Bytes in a name | Files | `compress` | With `--remove` | `decompress` |
|-:|-:|-:|-:|-:|-:|
| 2,000 | 1 | 1 | 10 s | 16 s | 6 s |
| 2,100 | 1 | 1 | 207 s | 516 s | 4 s |
| 1,000 | 8 | 1 | stopped at 420 s | | |
| 90 | 40 | 1,000 | 6 s | 6 s | 6 s |
| 150 | 40 | 1,000 | 60 s | 105 s | 9 s |

They should all take seconds, as the restores do. README.md says that a path's length and depth have
no limit, and that either direction takes 1.5 to 2 seconds for each MB. Such folders are rare, but a
runaway recursive copy leaves one.

### For the owner to decide
Each of these was seen. None is counted as a bug, since the documents name the gap or leave it open.

Lost data:
- **A single file that's rewritten during a run gives an archive of neither version.** Without
  `--remove`, I overwrote a file of 1.5 MB with as many other bytes. The run exited with 0, and the
  archive had the old file's start and the new one's end. Bytes that are appended during the run are
  left out, also without a word. Should a changed time or size fail the run, or at least be named?
- **A retry after a kill can lose files, if the hidden name was taken.** With a leftover
  `.partial-tree-of-in`, `in` is removed in place. I killed that, and ran it again with `--force`. It
  exited with 0, and the archive went from 5,000 files to 3,984. Should a leftover refuse the run?
- **A program that still has INPUT open loses what it writes afterward,** as with a live log, and the
  run exits with 0.
- **Two runs at once with `--force --remove` and the same OUTPUT both exit with 0.** Both inputs are
  gone, and only one is in the archive. Should the later one be refused as busy?
- **`--remove` loses for good what an archive doesn't hold,** and gives no warning. A single script
  with mode 755 came back as 644, with today's time. In a folder, an owner, a set-user-ID bit and an
  extended attribute were lost, and hard links came back as separate files.
- **A version 1 archive that has lost a block can pass for the file.** For FF FF FF FF and then zeros,
  it gave 524,288 of the 786,432 bytes, and exit code 0.

Privacy:
- **`--force` keeps the owner of the file that it replaces.** Root compressed its own file of mode
  600 over another user's file, and that user owned the archive, and so could read it.
- **A single file's folder isn't counted.** A file of mode 644 in a folder of mode 700 gets an
  archive of mode 644, wherever that's saved.

Surprises:
- `compress in in/link/out --remove`, where the link leads out of `in`, exits with 0 and leaves
  nothing at the path `in/link/out`. The archive is where the link led.
- A leftover `.partial-tree-of-NAME` stops the folder around it from being compressed. The message
  calls it an unfinished restore, though it may hold the only copy of a file that changed.
- With `--remove`, `in/.` is refused, but `in/./` is accepted and removes `in`.
