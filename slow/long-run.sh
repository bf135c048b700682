#!/bin/sh
set -eu
# Counts misreads and refusals in 430,000 sweeps, for README.md's table. It takes about twenty
# minutes on four cores. Run it from the project's top after changing anything that affects a read.

lib=dist/for-long-run
stet release --lib c --freestanding sweepcode.stet -o "$lib"
hosts/c/compile.sh trials "$lib"
"$lib/trials" all 20000 2
