#!/bin/sh
set -eu
# Tries every pen line and tear on a few labels, and fails on a number that isn't in the bars.

lib=dist/for-marks
stet build --lib c --freestanding sweepcode.stet -o "$lib"
hosts/c/compile.sh marks "$lib"
"$lib/marks"
