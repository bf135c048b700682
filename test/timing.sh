#!/bin/sh
set -eu
# Checks how long a read takes. Time varies with the machine, so its limit is wide. A count of
# instructions doesn't, so each kind's limit is up to about a sixth above what it takes today.

lib=dist/for-timing
stet build --lib c --freestanding sweepcode.stet -o "$lib"
hosts/c/compile.sh timing "$lib"

ms=$("$lib/timing" decent 200)
echo "decent: $ms ms for each sweep, of at most 20"
[ "$ms" -le 20 ]

if [ "$(uname -m)" != x86_64 ] || ! command -v valgrind >/dev/null; then
  echo "counting instructions needs valgrind on x86-64" >"${SKIP_FILE:-/dev/stderr}"
  exit 0
fi

# usage: check KIND MILLIONS
check() {
  valgrind -q --tool=callgrind --toggle-collect=timed_read --callgrind-out-file="$lib/counts" \
    "$lib/timing" "$1" 10 >/dev/null
  millions=$(($(sed -n 's/^totals: //p' "$lib/counts") / 10 / 1000000))
  echo "$1: $millions million instructions for each sweep, of at most $2"
  [ "$millions" -gt 0 ] # Otherwise nothing was counted.
  [ "$millions" -le "$2" ]
}

check decent 30
check slow 81
check glaring 29
check faded 198
check surrounded 87
