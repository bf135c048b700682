// What the test callers share for judging and printing the library's answers. demo.c doesn't use
// it, so that it shows all that firmware needs.
#ifndef OUTCOMES_H
#define OUTCOMES_H

#include <stdio.h>
#include <string.h>

#include "scenes.h"
#include "sweepcode.h"

typedef enum { right, misread, refused, outcome_count } Outcome;

// The digits are the ones on the label.
static inline Outcome outcome_of(sweepcode_BarcodeOrRefusal result, const uint8_t digits[13]) {
  if (result.kind == sweepcode_BarcodeOrRefusal_failed) return refused;
  return memcmp(result.ok.digits.data, digits, 13) == 0 ? right : misread;
}

static inline sweepcode_U16Slice samples_of(const Sweep *sweep) {
  return (sweepcode_U16Slice){sweep->samples, sweep->count};
}

static inline void print_digits(const char *before, const uint8_t digits[13]) {
  printf("%s", before);
  for (int i = 0; i < 13; i++) putchar('0' + digits[i]);
}

#endif
