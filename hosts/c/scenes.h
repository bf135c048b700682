// The kinds of sweep that the tests try, such as "decent" and "scuffed". scenes.c describes each.
#ifndef SCENES_H
#define SCENES_H

#include "wand.h"

typedef struct {
  uint8_t digits[13];  // Any other number is a misread.
  size_t count;
  uint16_t samples[wand_max_samples];
} Sweep;

uint64_t next_seed(Dice *seeds);

// The same kind and seed always give the same sweep.
void make_sweep(const char *kind, uint64_t seed, Sweep *sweep);

// The same, but across a label with these digits. Its speed, light and damage are all new.
void make_retry(const char *kind, uint64_t seed, const uint8_t digits[13], Sweep *sweep);

#endif
