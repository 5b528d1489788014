# cmc
A slow, strong compressor. It predicts each bit with 13 models at once, an integer mixer learns which
of them to trust, and an arithmetic coder spends fewer bits on the likelier outcomes.

    stet build -o cmc
    ./cmc compress README.md readme.cmc --memory 64M --report
    ./cmc decompress readme.cmc restored.md
    cat README.md | ./cmc compress - - | ./cmc decompress - -

| Option | For | Meaning |
|-|-|-|
| `-m`, `--memory SIZE` | compress | The size of the tables, from 256K to 64G, and 256M by default. Decompressing takes the same, and finds it in the archive. The program and its buffers take a few MB more. |
| `-r`, `--report` | compress | Shows each model's contribution, on standard error. |
| `--max-memory SIZE` | decompress | Refuses an archive that needs more. Use it for a stranger's archive. |
| `-f`, `--force` | both | Replaces an output that exists. |

It exits with 1 if it refuses an archive, 2 for a problem with the arguments or a file, and 102 if
the tables can't be allocated.

Either direction takes 1.5 to 2 seconds for each MB. With the default memory, in bytes:

| Input | Size | `xz -9e` | cmc |
|-|-:|-:|-:|
| Newton's *Opticks* | 567,198 | 143,496 | 104,946 |
| A table of readings | 860,000 | 111,464 | 52,823 |
| Part of an executable | 2,000,000 | 879,104 | 763,000 |
| Go source code | 35,647,769 | 4,288,408 | 3,029,511 |

## The report
This is for *Opticks*.

    model       bits/byte alone  bytes saved  of the file
    order 0               4.744       11,134         2.0%
    order 1               3.486       30,072         5.3%
    order 2               2.573       55,698         9.8%
    order 3               2.151       60,393        10.6%
    order 4               2.268       49,091         8.7%
    order 5               2.670       28,594         5.0%
    order 6               3.208       52,405         9.2%
    word                  2.158       78,501        13.8%
    word pair             3.652       48,014         8.5%
    neighbors             4.331        4,168         0.7%
    column                4.971       17,839         3.1%
    byte above            6.224          558         0.1%
    match                 3.511       27,657         4.9%
    bias                              -1,799        -0.3%
    format                               -73        -0.0%
    total                 1.480      462,252        81.5%
    567,198 bytes became 104,946.

*Alone* is what the file would cost with only that model. *Saved* is the model's part of the real
saving, by its weighted votes, and is negative if they did more harm than good.

- **order N** goes by the last N bytes, **word** by the current word, and **word pair** by that and
  the word before.
- **byte above** expects a copy of the byte above, in the previous line. **neighbors** goes by that
  byte together with the next one and the last byte, and **column** by that byte and its column.
- **match** expects what followed the longest earlier match that it has found.
- **bias** is the mixer's constant input. **format** is the rest: headers, rounding, and what's won
  back by storing a block that would have grown.

## What's proved
- For any bits and any probabilities, the arithmetic decoder accepts what the encoder wrote and
  returns the same bits, without a panic, if it's given the same probabilities.
- The coder leaves room for both bits at every probability that its type allows. That type leaves
  out 0 and 1, so no bit can be given zero probability.
- Within a table's bucket, an entry that's there is found and its use is counted. A new one takes
  the place of a least-used one, and no other entry changes.
- The planned sizes of the tables, with 96K set aside for those of a fixed size, never add up to
  more than the chosen memory.
- The header gives back the memory size that was written, and no bytes can make reading it or a
  block's header panic.

## What's only tested, or checked at run time
- **That a whole file comes back** is tested, since it isn't proved that both sides make the same
  predictions. A test pins one archive, with and without vector instructions. Each block's CRC-32 is
  also checked on every run, before the block is written.
- **That the real tables are no larger than planned** is tested. `slow/large.py PROGRAM` measures the
  peak memory on a large file.
- **Damage** is tested by changing each byte of an archive, and by cutting it at each byte.
- **That a failed run leaves the output as it was** is tested with simulated kills, power cuts and
  disk failures.
- **The models, the mixer and the report** are tested, against plain versions where they have one.
  Some of their indexes and sums are checked at run time.

src/framing.stet describes the format, and src/predictor.stet is where the models meet.
