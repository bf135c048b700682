// Reads sweeps of one kind, and prints the processor time that a read takes on average, in whole
// milliseconds. Making the sweeps isn't counted.
#include <stdio.h>
#include <stdlib.h>
#include <time.h>

#include "outcomes.h"
#include "scenes.h"
#include "sweepcode.h"

// test/timing.sh counts the instructions inside this function, by its name.
__attribute__((noinline)) sweepcode_BarcodeOrRefusal timed_read(const Sweep *sweep) {
  return sweepcode_read(samples_of(sweep));
}

int main(int argc, char **argv) {
  int sweeps = argc == 3 ? atoi(argv[2]) : 0;
  if (sweeps < 1) {
    fprintf(stderr, "usage: timing KIND SWEEPS\n");
    return 2;
  }

  static Sweep sweep;
  Dice seeds = {1};
  clock_t spent = 0;
  for (int i = 0; i < sweeps; i++) {
    make_sweep(argv[1], next_seed(&seeds), &sweep);
    clock_t start = clock();
    timed_read(&sweep);
    spent += clock() - start;
  }

  printf("%.0f\n", 1000.0 * (double)spent / CLOCKS_PER_SEC / sweeps);
  return 0;
}
