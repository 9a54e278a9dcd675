#!/bin/sh
# Runs the built program, $PROGRAM, in an empty folder.
set -eu

"$PROGRAM" --width 100 > lake.ppm
test "$(head -n 3 lake.ppm | tr '\n' ' ')" = "P6 100 60 255 "
test "$(wc -c < lake.ppm)" -eq 18014
