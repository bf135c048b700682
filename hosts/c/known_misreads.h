// The sweeps of the long run that are misread today. Any other misread fails a test. No change may
// make a kind misread more often, so only add a seed in place of another of the same kind.
#ifndef KNOWN_MISREADS_H
#define KNOWN_MISREADS_H

#include <stdbool.h>
#include <stdint.h>

static inline bool is_known_misread(uint64_t seed) {
  switch (seed) {
  // Scuffed. 9021603149966 and 4022605149966 differ in two modules, and scuffs took 97% and 71% of
  // the ink off just those, so the label does look more like the second.
  case 6015575952169891840:
  // Near stop, and turning back. The falter passes for a jerk of the hand, and stretches two
  // symbols into other digits that happen to pass the check. README.md lists this as a limit.
  case 1857024525635444736:
  case 8480445884294815744:
    return true;
  default:
    return false;
  }
}

// The same for slow/long-attempts.sh: the attempts that misread, though none of their sweeps would.
static inline bool is_known_pieced_misread(uint64_t seed) {
  switch (seed) {
  // Turning back. The falter passes for a steady stroke, and leaves clear but wrong symbols just
  // where another sweep is in doubt.
  case 8887510968090011648:
  case 2082058241801090048:
  // Changing in a series. A pen line joins the last bar to the guard, which leaves the last two
  // digits in doubt. The two cartons differ only in those.
  case 814201369309859840:
  case 6478554372774099968:
    return true;
  default:
    return false;
  }
}

#endif
