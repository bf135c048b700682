// Repeats the sweeps that are listed on standard input, as `trials` prints its misreads: a seed,
// the number of samples and the kind. A misread fails the run, unless it's a known one.
#include <inttypes.h>
#include <stdio.h>

#include "known_misreads.h"
#include "outcomes.h"
#include "scenes.h"
#include "sweepcode.h"

int main(void) {
  static Sweep sweep;
  uint64_t seed;
  size_t count;
  char kind[32];
  int counts[outcome_count] = {0}, newly_misread = 0;
  while (scanf("%" SCNu64 " %zu %31[^\n]", &seed, &count, kind) == 3) {
    make_sweep(kind, seed, &sweep);
    if (sweep.count != count) {
      printf("FAILED: %s %" PRIu64 " is no longer the sweep that was listed\n", kind, seed);
      return 1;
    }

    sweepcode_BarcodeOrRefusal result = sweepcode_read(samples_of(&sweep));
    Outcome outcome = outcome_of(result, sweep.digits);
    counts[outcome]++;
    if (outcome == misread) {
      bool is_known = is_known_misread(seed);
      newly_misread += !is_known;
      printf("%s %" PRIu64, kind, seed);
      print_digits(": read ", sweep.digits);
      print_digits(" as ", result.ok.digits.data);
      puts(is_known ? ", as before" : "  FAILED");
    }
  }

  printf("%d read, %d refused, %d known misreads, %d new ones\n", counts[right], counts[refused],
         counts[misread] - newly_misread, newly_misread);
  return feof(stdin) && counts[refused] + counts[right] > 0 && newly_misread == 0 ? 0 : 1;
}
