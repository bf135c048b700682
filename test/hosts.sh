#!/bin/sh
set -eu
# Builds the library as firmware would have it, and runs the demo and the trials.

stet release --lib c --freestanding sweepcode.stet -o dist/c

# The header defines this only if every call returns, with no panic, heap or recursion.
grep -q '#define sweepcode_stet_finishes_read' dist/c/sweepcode.h

compile() {
  cc -O2 -Wall -Wextra -Werror -iquote dist/c "hosts/c/$1.c" hosts/c/wand.c \
    dist/c/sweepcode_rt.c dist/c/libsweepcode.a -lm -pthread -o "dist/$1"
}

compile demo
dist/demo 4006381333931 >dist/demo.txt
diff - dist/demo.txt <<'END'
buzz: That was only part of a label. Sweep from margin to margin.
buzz: Couldn't make out the bars. Sweep again, steadily.
beep: 4006381333931
END

compile trials
dist/trials
