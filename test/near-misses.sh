#!/bin/sh
set -eu
# Misreads are too rare for the short trials to notice them growing. So this repeats just those of
# the long run's sweeps that come closest to one, which slow/find-near-misses.sh picks out.

lib=dist/for-near-misses
stet build --lib c --freestanding sweepcode.stet -o "$lib"
hosts/c/compile.sh replay "$lib"
"$lib/replay" <test/near-misses.txt
