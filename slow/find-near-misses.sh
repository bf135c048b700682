#!/bin/sh
set -eu
# Rewrites test/near-misses.txt, which has the long run's sweeps that come closest to a misread.
# They're the ones that a reckless copy of the reader gets wrong, when it needs no lead, lets any
# look give a number, and takes a much worse fit. Run this from the project's top after changing the
# simulated wand or the scoring.

copy=$(mktemp -d)
trap 'rm -rf "$copy"' EXIT
cp -R package.stet sweepcode.stet attempt.stet reader "$copy"

# usage: change_line PATTERN NEW
change_line() {
  if [ "$(grep -c "$1" "$copy/reader/tally.stet")" != 1 ]; then
    echo "reader/tally.stet should have just one line with: $1" >&2
    exit 1
  fi
  sed "s/.*$1.*/$2/" "$copy/reader/tally.stet" >"$copy/changed"
  mv "$copy/changed" "$copy/reader/tally.stet"
}

change_line 'if not is_convincing(best) {' '  if best.misfit > 1200 {'
change_line 'giver = @best_giver else fail' ''
change_line 'if giver.digits != best.digits' ''
(cd "$copy" && stet build --lib c --freestanding sweepcode.stet -o lib)
hosts/c/compile.sh trials "$copy/lib"

# The reckless reader fails the trials, which is exit code 1.
"$copy/lib/trials" all 20000 2 >"$copy/report.txt" || [ $? = 1 ]
sed -n 's/^misread: //p' "$copy/report.txt" | LC_ALL=C sort -k3 -k1,1 >test/near-misses.txt
wc -l test/near-misses.txt
