// Makes many attempts of each kind, and counts reads, misreads and refusals. For comparison, it
// also counts what the same sweeps give when each is judged alone. Any misread that an attempt adds
// fails the run, unless it's a known one, and so do too many refusals.
#include <inttypes.h>
#include <pthread.h>
#include <stdio.h>
#include <stdlib.h>
#include <string.h>

#include "known_misreads.h"
#include "outcomes.h"
#include "scenes.h"
#include "sweepcode.h"

enum { most_sweeps = 4 };

typedef struct {
  const char *name;
  // The kinds of sweep that the picker makes, until a number is given.
  const char *sweeps[most_sweeps];
  bool is_confirmed;
  // Before those, the picker may have made two pen-lined sweeps at another carton in this attempt.
  enum { no_other, any_other, previous_in_series } other_carton;
  // A percentage, set a little wide of what's measured so that a step back is noticed.
  double least_read;
  // At most half as many labels may be left unread as when each sweep is judged alone.
  bool halves_refusals;
} Trial;

#define THRICE(kind) {kind, kind, kind}

// A trial's seeds depend on its position, so add new ones at the end.
static const Trial trials[] = {
    {"pen line", THRICE("pen line"), .least_read = 85, .halves_refusals = true},
    {"torn", THRICE("torn"), .least_read = 85, .halves_refusals = true},
    {"blurred", THRICE("blurred"), .least_read = 92},
    {"awful", THRICE("awful"), .least_read = 33},
    {"near stop", THRICE("near stop"), .least_read = 0},
    {"turning back", THRICE("turning back"), .least_read = 0},
    {"confirmed, all falter", {"turning back", "near stop", "turning back", "near stop"},
     .is_confirmed = true},
    {"confirmed, half falter", {"turning back", "decent", "near stop", "decent"},
     .is_confirmed = true, .least_read = 99},
    {"changing cartons", THRICE("pen line"), .other_carton = any_other, .least_read = 85},
    {"changing in a series", THRICE("pen line"), .other_carton = previous_in_series,
     .least_read = 85},
};

enum { trial_count = sizeof trials / sizeof *trials };

typedef struct {
  const Trial *trial;
  int attempts;
  Dice seeds;
  pthread_t thread;
  Sweep sweep;
  int together[outcome_count], alone[outcome_count], newly_misread;
} Run;

// Whatever those sweeps give, the firmware doesn't begin a new attempt as it should.
static void sweep_other_carton(Run *run, Dice *dice, const uint8_t digits[13],
                               sweepcode_Attempt *attempt) {
  uint8_t other[13];
  random_number(dice, other);
  if (run->trial->other_carton == previous_in_series) {
    memcpy(other, digits, sizeof other);
    other[11] = (uint8_t)((other[11] + 9) % 10);
    set_check_digit(other);
  }

  for (int i = 0; i < 2; i++) {
    make_retry("pen line", next_seed(dice), other, &run->sweep);
    sweepcode_Attempt_read(attempt, samples_of(&run->sweep));
  }
}

static void make_attempt(Run *run, uint64_t seed) {
  const Trial *trial = run->trial;
  Sweep *sweep = &run->sweep;
  Dice dice = {seed};
  uint8_t digits[13];
  random_number(&dice, digits);

  sweepcode_Attempt attempt;
  (trial->is_confirmed ? sweepcode_Attempt_confirmed : sweepcode_Attempt_ordinary)(&attempt);
  if (trial->other_carton != no_other) sweep_other_carton(run, &dice, digits, &attempt);

  Outcome together = refused, alone = refused;
  for (int i = 0; i < most_sweeps && trial->sweeps[i]; i++) {
    if (together != refused && alone != refused) break;
    make_retry(trial->sweeps[i], next_seed(&dice), digits, sweep);
    if (alone == refused) alone = outcome_of(sweepcode_read(samples_of(sweep)), sweep->digits);
    if (together == refused) {
      together = outcome_of(sweepcode_Attempt_read(&attempt, samples_of(sweep)), sweep->digits);
    }
  }

  run->together[together]++;
  run->alone[alone]++;
  if (together != misread) return;

  // An ordinary attempt has to give whatever a sweep gives alone, and trials.c watches those.
  if (alone == misread && !trial->is_confirmed) return;
  run->newly_misread += !is_known_pieced_misread(seed);
  printf("misread: %" PRIu64 " %s\n", seed, trial->name);
}

static void *make_all(void *argument) {
  Run *run = argument;
  for (int i = 0; i < run->attempts; i++) make_attempt(run, next_seed(&run->seeds));
  return NULL;
}

// Prints one row of counts, and returns whether the trial passed.
static bool report(const Run *run) {
  const Trial *trial = run->trial;
  int unread = run->attempts - run->together[right];
  bool passed = run->newly_misread == 0 &&
                100.0 * run->together[right] / run->attempts >= trial->least_read &&
                (!trial->halves_refusals || 2 * unread <= run->attempts - run->alone[right]);

  printf("%-23s", trial->name);
  for (int i = 0; i < outcome_count; i++) printf(" %7d", run->together[i]);
  printf(" |       ");
  for (int i = 0; i < outcome_count; i++) printf(" %7d", run->alone[i]);
  puts(passed ? "" : "  FAILED");
  return passed;
}

int main(int argc, char **argv) {
  int attempts = argc > 1 ? atoi(argv[1]) : 500;
  Dice seeds = {argc > 2 ? strtoull(argv[2], NULL, 10) : 1};
  if (attempts < 1 || argc > 3) {
    fprintf(stderr, "usage: attempts [ATTEMPTS [SEED]]\n");
    return 2;
  }

  // Each trial has a thread of its own, which also shows that attempts share no state.
  static Run runs[trial_count];
  for (int i = 0; i < trial_count; i++) {
    runs[i] = (Run){.trial = &trials[i], .attempts = attempts, .seeds = {next_seed(&seeds)}};
    if (pthread_create(&runs[i].thread, NULL, make_all, &runs[i])) abort();
  }

  bool passed = true;
  puts("                           read misread refused | alone:    read misread refused");
  for (int i = 0; i < trial_count; i++) {
    if (pthread_join(runs[i].thread, NULL)) abort();
    passed &= report(&runs[i]);
  }
  return passed ? 0 : 1;
}
