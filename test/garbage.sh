#!/bin/sh
set -eu
# Feeds the library garbage from C. It has a build of its own, since scripts run side by side.

lib=dist/for-garbage
stet release --lib c --freestanding sweepcode.stet -o "$lib"
hosts/c/compile.sh garbage "$lib"
"$lib/garbage"
