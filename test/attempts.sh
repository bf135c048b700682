#!/bin/sh
set -eu
# Counts reads, misreads and refusals in attempts of several sweeps.

lib=dist/for-attempts
stet build --lib c --freestanding sweepcode.stet -o "$lib"
hosts/c/compile.sh attempts "$lib"
"$lib/attempts"
