#!/bin/sh
# Tries the built program, $PROGRAM, on real files and pipes. It runs in an empty folder.
set -eu

# This takes several blocks, and is read in pieces that don't line up with them.
seq 1 100000 > numbers
"$PROGRAM" compress numbers numbers.cmc
"$PROGRAM" decompress numbers.cmc back
cmp numbers back
cat numbers | "$PROGRAM" compress - - | tee piped.cmc | "$PROGRAM" decompress - - | cmp - numbers
cmp numbers.cmc piped.cmc

# A pipe whose writer stops early doesn't pass for a whole archive.
code=0
head -c 100 numbers.cmc | "$PROGRAM" decompress - partial 2> message || code=$?
test "$code" = 1
grep -q 'the archive is incomplete' message
test ! -e partial

# A pipe that's named as the output still gets the blocks before the damage.
seq 1 100 > good
"$PROGRAM" compress good - -m 256K | head -c -1 > cut.cmc
"$PROGRAM" decompress cut.cmc /dev/fd/3 3>&1 > /dev/null 2> message | cmp - good

# The input isn't replaced by its own output, even if it comes by a link or as standard input.
seq 1 100 | tee small > copy
ln small hard
ln -s small soft
for names in "small hard" "small soft" "soft small" "- small" "- soft"; do
  code=0
  "$PROGRAM" compress $names --force -m 256K < small 2> message || code=$?
  test "$code" = 2
  grep -q 'the output is the same file as the input' message
  cmp small copy
done

# Nor is it written over by way of standard output.
code=0
"$PROGRAM" compress small - -m 256K 1<> small 2> message || code=$?
cmp small copy
test "$code" = 2

# Any other file can be standard input.
"$PROGRAM" compress - small.cmc -m 256K < small
"$PROGRAM" decompress - back --force < small.cmc
cmp small back

# A new output can be in another folder, but a folder's name isn't taken for a file's.
mkdir folder
(umask 022 && "$PROGRAM" compress small folder/new -m 256K)
cmp small.cmc folder/new
ls -l folder/new | grep -q '^-rw-r--r--'
for name in absent/ absent/. absent/new; do
  code=0
  "$PROGRAM" compress small "$name" -m 256K 2> message || code=$?
  test "$code" = 2
  test ! -e absent
done

# A run that's stopped leaves nothing behind. Its input never ends, so it can't finish first.
mkdir stopped
code=0
yes | timeout --preserve-status 2 "$PROGRAM" compress - stopped/out -m 1M 2> message || code=$?
test "$code" = 143
test -z "$(ls -A stopped)"

# The same goes for Ctrl-C and a hangup, and for an input that never makes it wait.
for signal in 1 2 15; do
  code=0
  timeout --preserve-status -s $signal 1 \
    "$PROGRAM" compress /dev/zero stopped/out -m 1M 2> message || code=$?
  test "$code" = $((128 + signal))
  test -z "$(ls -A stopped)"
done

# This is the archive that archive.tests pins, where the mixer runs without vector instructions.
seq 1 3000 | awk '{ print "line " $1 " of the Table, " $1 * $1 % 977 }' > table
test "$("$PROGRAM" compress table - -m 256K | cksum)" = "3458162448 4049"
