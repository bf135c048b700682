#!/bin/sh
set -eu
# Rewrites test/near-misses.txt, which has the long run's sweeps that come closest to a misread.
# They're the ones that a reckless copy of the reader gets wrong, when it needs no lead or margins,
# and takes a much worse fit. Run this from the project's top after changing the simulated wand or
# the scoring.

copy=$(mktemp -d)
trap 'rm -rf "$copy"' EXIT
cp -R package.stet sweepcode.stet attempt.stet reader "$copy"
grep -q 'if not is_convincing(best) {' reader/tally.stet
grep -q 'if whole.digits != best.digits' reader/tally.stet
sed -e 's/if not is_convincing(best) {/if best.misfit > 1200 {/' \
  -e '/whole = @best_with_margins/,/if whole.digits != best.digits/d' \
  reader/tally.stet >"$copy/reader/tally.stet"
(cd "$copy" && stet build --lib c --freestanding sweepcode.stet -o lib)
hosts/c/compile.sh trials "$copy/lib"

# The reckless reader fails the trials, which is exit code 1.
"$copy/lib/trials" all 20000 2 >"$copy/report.txt" || [ $? = 1 ]
sed -n 's/^misread: //p' "$copy/report.txt" | LC_ALL=C sort -k3 -k1,1 >test/near-misses.txt
wc -l test/near-misses.txt
