// Feeds the library samples that no label made. Each call has to return promptly, give no number,
// and stay within the stack that the header promises.
#include <pthread.h>
#include <stdio.h>
#include <stdlib.h>
#include <time.h>

#include "sweepcode.h"
#include "wand.h"

// That's about four seconds of sweeping at 30,000 samples a second.
enum { longest = 1 << 17 };

// This is several times what the slowest kind takes, so only a hang should reach it.
static const double most_seconds = 20;

typedef enum {
  flat, spikes, hiss, ramp, stripes, random_walk, random_bars, faint_in_hiss, kind_count
} Kind;

static const char *const names[] = {"flat",    "spikes",      "hiss",        "ramp",
                                    "stripes", "random walk", "random bars", "faint + hiss"};

static void fill(Dice *dice, Kind kind, uint16_t *samples, size_t count) {
  uint16_t level = (uint16_t)dice_between(dice, 0, 65536);
  size_t run = 0;
  for (size_t i = 0; i < count; i++) {
    double roll = dice_between(dice, 0, 1);
    if (kind == spikes) level = roll < 0.01 ? 0 : 65535;
    if (kind == hiss) level = (uint16_t)(roll * 65536);
    if (kind == ramp) level = (uint16_t)(level + 37);
    if (kind == stripes) level = i % 2 ? 0 : 65535;
    if (kind == random_walk) level = (uint16_t)(level + (int)(2000 * roll) - 1000);

    // The faintest of bars bring in every filter, and the hiss gives each one edges to search.
    if (kind == faint_in_hiss) level = (uint16_t)(i < 100 ? i / 2 % 2 : roll * 65536);

    // These make a lot of work, since almost any stretch of them might be a label.
    if (kind == random_bars && run-- == 0) {
      level = level ? 0 : 65535;
      run = 1 + 2 * (size_t)(6 * roll * roll * roll);
    }
    samples[i] = level;
  }
}

// The buffer is exactly as long as the sweep, so that a memory checker would see an overrun. It's
// read alone if `attempt` is NULL.
static bool is_refused(Dice *dice, Kind kind, size_t count, sweepcode_Attempt *attempt) {
  uint16_t *samples = count ? malloc(count * sizeof *samples) : NULL;
  if (count && !samples) abort();
  fill(dice, kind, samples, count);
  sweepcode_U16Slice sweep = {samples, count};
  sweepcode_BarcodeOrRefusal result =
      attempt ? sweepcode_Attempt_read(attempt, sweep) : sweepcode_read(sweep);
  free(samples);

  if (result.kind == sweepcode_BarcodeOrRefusal_failed) return true;
  printf("FAILED: read a number from %zu samples of %s\n", count, names[kind]);
  return false;
}

static bool refuses_all(sweepcode_Attempt *attempt) {
  bool passed = true;
  Dice dice = {1};
  for (Kind kind = 0; kind < kind_count; kind++) {
    for (size_t count = 0; count < 3000; count += 1 + count / 50) {
      passed &= is_refused(&dice, kind, count, attempt);
    }

    clock_t start = clock();
    passed &= is_refused(&dice, kind, longest, attempt);
    double seconds = (double)(clock() - start) / CLOCKS_PER_SEC;
    printf("%-12s %.2f s for %d samples%s%s\n", names[kind], seconds, longest,
           attempt ? " in an attempt" : "", seconds < most_seconds ? "" : "  FAILED");
    passed &= seconds < most_seconds;
  }
  return passed;
}

static void *try_all(void *passed_out) {
  sweepcode_Attempt attempt;
  sweepcode_Attempt_ordinary(&attempt);
  *(bool *)passed_out = refuses_all(NULL) && refuses_all(&attempt);
  return NULL;
}

int main(void) {
  bool passed = true;
  pthread_t thread;
  pthread_attr_t small_stack;
  if (pthread_attr_init(&small_stack) ||
      pthread_attr_setstacksize(&small_stack, sweepcode_stet_stack) ||
      pthread_create(&thread, &small_stack, try_all, &passed) || pthread_join(thread, NULL)) {
    fprintf(stderr, "couldn't run a thread with a small stack\n");
    return 1;
  }
  return passed ? 0 : 1;
}
