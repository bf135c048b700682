// Sweeps many random labels under each set of conditions, and counts misreads and refusals
// separately. Any misread but a known one fails the run, and so do too many refusals.
#include <inttypes.h>
#include <pthread.h>
#include <stdio.h>
#include <stdlib.h>
#include <string.h>

#include "known_misreads.h"
#include "outcomes.h"
#include "scenes.h"
#include "sweepcode.h"

enum { any_reason = -1, reason_count = sweepcode_Refusal_bad_check_digit + 1 };

typedef struct {
  const char *kind;
  // These are percentages, set a little wide of what's measured so that a step back is noticed.
  double least_read, most_read;
  // At least nine refusals in ten have to give this reason, unless it's `any_reason`.
  int reason;
  // To save time, some kinds get a quarter as many sweeps.
  enum { full, quarter } share;
} Trial;

// A trial's seeds depend on its position, so add new ones at the end.
static const Trial trials[] = {
    {"decent", 99.9, 100, any_reason, full},
    {"fast", 98, 100, any_reason, full},
    {"slow", 99.9, 100, any_reason, full},
    {"jerky", 95, 100, any_reason, full},
    {"lurching", 95, 100, any_reason, full},
    {"blurred", 66, 100, any_reason, full},
    {"noisy", 80, 100, any_reason, full},
    {"glaring", 75, 100, any_reason, full},
    {"badly inked", 98, 100, any_reason, full},
    {"scuffed", 72, 100, any_reason, full},
    {"gouged", 3, 100, any_reason, full},
    {"awful", 13, 100, any_reason, full},
    {"two-faced", 0, 0.1, sweepcode_Refusal_ambiguous, full},
    {"unfocused", 0, 10, sweepcode_Refusal_unreadable, full},
    {"cut short", 0, 0, sweepcode_Refusal_incomplete_sweep, full},
    {"faded", 0, 10, sweepcode_Refusal_weak_contrast, full},
    {"not EAN-13", 0, 0, any_reason, full},
    {"surrounded", 99.7, 100, any_reason, quarter},
    {"same twice", 99.7, 100, any_reason, quarter},
    {"two labels", 0, 0, sweepcode_Refusal_ambiguous, quarter},
    {"near stop", 0, 1, any_reason, quarter},
    {"turning back", 0, 1, any_reason, quarter},
    {"inverted", 0, 0, any_reason, quarter},
    {"from rest", 96, 100, any_reason, full},
    {"pen line", 27, 100, any_reason, full},
    {"torn", 27, 100, any_reason, full},
    {"blurred 7/8", 33, 100, any_reason, full},
};

enum { trial_count = sizeof trials / sizeof *trials };

// Each trial has a thread of its own, which also shows that calls share no state.
typedef struct {
  const Trial *trial;
  int sweeps;
  Dice seeds;
  pthread_t thread;
  Sweep sweep;
  int counts[outcome_count], newly_misread, reasons[reason_count];
} Run;

static void *sweep_all(void *argument) {
  Run *run = argument;
  Sweep *sweep = &run->sweep;
  for (int i = 0; i < run->sweeps; i++) {
    uint64_t seed = next_seed(&run->seeds);
    make_sweep(run->trial->kind, seed, sweep);
    sweepcode_BarcodeOrRefusal result = sweepcode_read(samples_of(sweep));
    Outcome outcome = outcome_of(result, sweep->digits);
    run->counts[outcome]++;
    if (outcome == refused) run->reasons[result.failed]++;
    if (outcome == misread) {
      run->newly_misread += !is_known_misread(seed);
      printf("misread: %" PRIu64 " %zu %s\n", seed, sweep->count, run->trial->kind);
    }
  }
  return NULL;
}

// Prints one row of counts, and returns whether the trial passed.
static bool report(const Run *run) {
  const Trial *trial = run->trial;
  const int *counts = run->counts;
  double percent = 100.0 * counts[right] / run->sweeps;
  bool has_its_reason =
      trial->reason == any_reason || run->reasons[trial->reason] >= 0.9 * counts[refused];
  bool passed = run->newly_misread == 0 && has_its_reason &&
                trial->least_read <= percent && percent <= trial->most_read;

  printf("%-12s %7d %7d %7d |", trial->kind, counts[right], counts[misread], counts[refused]);
  for (int reason = 0; reason < reason_count; reason++) printf(" %10d", run->reasons[reason]);
  puts(passed ? "" : "  FAILED");
  return passed;
}

// A run can have just the kinds that should be read, or those that should be refused.
static bool is_chosen(const Trial *trial, const char *choice) {
  return !strcmp(choice, "all") || !strcmp(choice, trial->least_read > 0 ? "reads" : "refusals");
}

int main(int argc, char **argv) {
  const char *choice = argc > 1 ? argv[1] : "all";
  bool is_choice =
      !strcmp(choice, "all") || !strcmp(choice, "reads") || !strcmp(choice, "refusals");
  int sweeps = argc > 2 ? atoi(argv[2]) : 1000;
  Dice seeds = {argc > 3 ? strtoull(argv[3], NULL, 10) : 1};
  if (!is_choice || sweeps < 1 || argc > 4) {
    fprintf(stderr, "usage: trials [all|reads|refusals [SWEEPS [SEED]]]\n");
    return 2;
  }

  static Run runs[trial_count];
  for (int i = 0; i < trial_count; i++) {
    int share = trials[i].share == full ? sweeps : (sweeps + 3) / 4;
    runs[i] = (Run){.trial = &trials[i], .sweeps = share, .seeds = {next_seed(&seeds)}};
    if (!is_chosen(&trials[i], choice)) continue;
    if (pthread_create(&runs[i].thread, NULL, sweep_all, &runs[i])) abort();
  }

  bool passed = true;
  puts("                read misread refused |       weak incomplete unreadable  ambiguous  bad check");
  for (int i = 0; i < trial_count; i++) {
    if (!is_chosen(&trials[i], choice)) continue;
    if (pthread_join(runs[i].thread, NULL)) abort();
    passed &= report(&runs[i]);
  }
  return passed ? 0 : 1;
}
