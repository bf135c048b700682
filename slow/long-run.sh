#!/bin/sh
set -eu
# Counts misreads and refusals in 450,000 sweeps, for README.md's table, and tries every mark on 200
# labels. It takes about twenty-five minutes on four cores. Run it from the project's top after
# changing anything that affects a read.

lib=dist/for-long-run
stet release --lib c --freestanding sweepcode.stet -o "$lib"
hosts/c/compile.sh trials "$lib"
"$lib/trials" all 20000 2
hosts/c/compile.sh marks "$lib"
"$lib/marks" 200 3
