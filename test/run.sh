#!/bin/sh
# Runs the built program, $PROGRAM, in an empty folder.
set -eu

# A whole night, printed, is the same as that night saved frame by frame.
"$PROGRAM" --width 100 > night.ppm
"$PROGRAM" --width 100 --out frames
test "$(head -n 3 night.ppm | tr '\n' ' ')" = "P6 100 60 255 "
test "$(wc -c < night.ppm)" -eq $((720 * 18014))
cat frames/*.ppm | cmp - night.ppm

# It hasn't changed by accident. A change to how it's painted needs a new checksum here.
test "$(cksum < night.ppm)" = "2504903430 12970080"

# So is a night on which she's told to drowse for 30 frames.
"$PROGRAM" --width 100 --drowse 30 | cmp - night.ppm

# A frame is 960 by 576 unless another width is asked for.
test "$("$PROGRAM" --frames 1 | wc -c)" -eq $((15 + 960 * 576 * 3))

# A full disk is reported.
if [ -w /dev/full ]; then
  for option in --width=100 --diary; do
    code=0
    "$PROGRAM" "$option" > /dev/full 2> err || code=$?
    test "$code" -eq 1
    grep -q '^hippos: ' err
  done
fi

# So is a diary whose reader has gone.
{ "$PROGRAM" --diary --frames 100000 2> err || echo $? > code; } | head -n 1 > first
test "$(cat first) $(cat code)" = "52 yawn 513 316 1"

# A very long route is read, and she sets out on it.
yes 'wake 480 288' | head -n 1000000 > long.txt
test "$("$PROGRAM" --diary --route long.txt --frames 63 | tail -n 1)" = "62 done 1"

# A route can come from a pipe, and one with no stops changes no frame.
echo '# no stops' | "$PROGRAM" --width 100 --route /dev/stdin | cmp - night.ppm

# A folder isn't a route, and no folder is made for a film that's refused.
code=0
"$PROGRAM" --route frames --out unmade 2> err || code=$?
test "$code" -eq 2
grep -q frames err
test ! -e unmade

# The widest frame is whole.
test "$("$PROGRAM" --width 16384 --start 350 --frames 1 | wc -c)" -eq $((18 + 16384 * 9830 * 3))
