#!/bin/sh
set -eu
# Builds the library as firmware would have it, and runs the demo and expecting.c.

stet release --lib c --freestanding sweepcode.stet -o dist/c

# The header defines this only if every call returns, with no panic, heap or recursion.
for call in read Attempt_ordinary Attempt_confirmed Attempt_read \
  Attempt_ordinary_expecting Attempt_confirmed_expecting; do
  grep -q "#define sweepcode_stet_finishes_$call " dist/c/sweepcode.h
done

# The last two sweeps are each ambiguous alone.
hosts/c/compile.sh demo dist/c
dist/c/demo 4006381333931 >dist/c/demo.txt
diff - dist/c/demo.txt <<'END'
buzz: That was only part of a label. Sweep from margin to margin, or on a cleaner line.
buzz: Couldn't make out the bars. Sweep again, steadily, or on a cleaner line.
buzz: That could be more than one number. Sweep one label, on a cleaner line.
beep: 4006381333931
END

hosts/c/compile.sh expecting dist/c
dist/c/expecting
