// A simulated wand: it prints a label, wears it, and drags a noisy sensor across it.
// It shares no code or tables with the library, so that one slip can't hide in both.
#ifndef WAND_H
#define WAND_H

#include <stdbool.h>
#include <stddef.h>
#include <stdint.h>

// Lengths are in modules. A module is the width of the thinnest bar, and a label has 95.
enum { label_modules = 95, wand_max_samples = 1 << 16 };

// A seed. The same seed gives the same sweeps.
typedef struct { uint64_t state; } Dice;

// The ink on each module, from 0 for bare paper to 1 for a bar.
typedef struct { double ink[label_modules]; } Label;

typedef struct {
  double samples_per_module;  // At the stroke's fastest, leaving out the wobble.
  double speed_change;        // The last speed over the first: 3 triples it, and 0.5 halves it.
  double change_length;       // Most of that change comes within this many modules, mid-stroke.
  double wobble;              // The hand's tremor, as a fraction of its speed.
  double falter;              // The share of its speed that the hand briefly loses, mid-stroke. At
                              // 1 it stops, and above that it turns back before it goes on.
  double falter_length;       // That lasts about as long as this many modules would take.
  bool is_from_rest;          // The stroke starts from rest and ends at rest, as a reach does.
  bool is_backward;           // The stroke goes from right to left.
  double stops_short;         // The fraction of the label that the stroke never reaches.
  double margin;              // The blank paper that it covers at each end, or 0 for 7 to 12.
  double blur;                // The standard deviation of the sensor's spot, in modules.
  double ink_spread;          // How much wider each bar is printed than it should be.
  int scuffs;                 // Scratches and smudges, each 0.2 to 1 module wide.
  double pen_line;            // The width of a line of ink that the wand crosses, anywhere.
  double tear;                // The width of a tear, which shows bare paper.
  double contrast;            // The fraction of the paper's brightness that a bar takes away.
  double glare;               // A bright patch's peak, as a fraction of the paper's brightness.
  double noise;               // Its standard deviation, as a fraction of the contrast.
} Conditions;

double dice_between(Dice *dice, double low, double high);

// Works out the last digit from the other twelve.
void set_check_digit(uint8_t digits[13]);

// Picks 12 digits, and adds their check digit.
void random_number(Dice *dice, uint8_t digits[13]);

// Prints the digits as they are, even if the check digit is wrong.
Label print_label(const uint8_t digits[13]);

// Fills `samples` as a 12-bit converter would, and returns how many there are.
size_t sweep_label(Dice *dice, const Label *label, const Conditions *conditions,
                   uint16_t samples[wand_max_samples]);

enum { steady_margin = 11, steady_modules = label_modules + 2 * steady_margin };

// Sweeps at `pace` samples per module with no blur or noise, with paper at 1000 and ink at 200.
// Returns how many samples it filled, which is `steady_modules * pace`.
size_t sweep_steadily(const Label *label, int pace, uint16_t *samples);

// Puts a sweep in another light, which may take all 16 bits: each sample is multiplied by `gain`,
// and `ambient` is added.
void relight(uint16_t *samples, size_t count, double gain, double ambient);

// Adds up to three things that the wand might see after a sweep's last sample, such as a lamp,
// shiny wrap, tape or a shadow. Returns the new count.
size_t run_on(Dice *dice, uint16_t samples[wand_max_samples], size_t count);

#endif
