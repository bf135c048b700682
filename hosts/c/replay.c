// Repeats the sweeps that are listed on standard input, as `trials` prints its misreads: a seed,
// the number of samples and the kind. A misread fails the run, unless it's a known one.
#include <inttypes.h>
#include <stdio.h>
#include <string.h>

#include "known_misreads.h"
#include "scenes.h"
#include "sweepcode.h"

static void print_digits(const char *words, const uint8_t digits[13]) {
  printf("%s", words);
  for (int i = 0; i < 13; i++) putchar('0' + digits[i]);
}

int main(void) {
  static Sweep sweep;
  uint64_t seed;
  size_t count;
  char kind[32];
  int right = 0, refused = 0, known = 0, misread = 0;
  while (scanf("%" SCNu64 " %zu %31[^\n]", &seed, &count, kind) == 3) {
    make_sweep(kind, seed, &sweep);
    if (sweep.count != count) {
      printf("FAILED: %s %" PRIu64 " is no longer the sweep that was listed\n", kind, seed);
      return 1;
    }

    sweepcode_BarcodeOrRefusal result = sweepcode_read((sweepcode_U16Slice){sweep.samples, count});
    if (result.kind == sweepcode_BarcodeOrRefusal_failed) {
      refused++;
    } else if (memcmp(result.ok.digits.data, sweep.digits, 13) == 0) {
      right++;
    } else {
      bool is_known = is_known_misread(seed);
      *(is_known ? &known : &misread) += 1;
      printf("%s %" PRIu64, kind, seed);
      print_digits(": read ", sweep.digits);
      print_digits(" as ", result.ok.digits.data);
      puts(is_known ? ", as before" : "  FAILED");
    }
  }

  printf("%d read, %d refused, %d known misreads, %d new ones\n", right, refused, known, misread);
  return feof(stdin) && refused + right > 0 && misread == 0 ? 0 : 1;
}
