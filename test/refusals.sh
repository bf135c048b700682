#!/bin/sh
set -eu
# Counts misreads and refusals in the kinds of sweep that should be refused.

lib=dist/for-refusals
stet build --lib c --freestanding sweepcode.stet -o "$lib"
hosts/c/compile.sh trials "$lib"
"$lib/trials" refusals
