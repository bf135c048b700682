#!/bin/sh
set -eu
# Feeds the library garbage from C. It has a build of its own, since scripts run side by side.

lib=dist/for-garbage
stet release --lib c --freestanding sweepcode.stet -o "$lib"
cc -O2 -Wall -Wextra -Werror -iquote "$lib" hosts/c/garbage.c hosts/c/wand.c \
  "$lib/sweepcode_rt.c" "$lib/libsweepcode.a" -lm -pthread -o "$lib/garbage"
"$lib/garbage"
