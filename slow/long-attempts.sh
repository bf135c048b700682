#!/bin/sh
set -eu
# Counts reads, misreads and refusals in 100,000 attempts, for README.md's table. It takes about ten
# minutes on four cores. Run it from the project's top after changing anything that affects a read.

lib=dist/for-long-attempts
stet release --lib c --freestanding sweepcode.stet -o "$lib"
hosts/c/compile.sh attempts "$lib"
"$lib/attempts" 10000 2
