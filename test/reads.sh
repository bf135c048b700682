#!/bin/sh
set -eu
# Counts misreads and refusals in the kinds of sweep that should be read.

lib=dist/for-reads
stet build --lib c --freestanding sweepcode.stet -o "$lib"
hosts/c/compile.sh trials "$lib"
"$lib/trials" reads
