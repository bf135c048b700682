// Sweeps labels steadily with every pen line and tear of 1 to 4 modules, one mark at a time. A
// number that's given has to be the one in the bars, wherever the mark didn't touch them.
#include <stdio.h>
#include <stdlib.h>
#include <string.h>

#include "outcomes.h"
#include "sweepcode.h"
#include "wand.h"

enum { pace = 3, widest = 4 };

typedef struct { int first, width, ink; } Mark;

static sweepcode_BarcodeOrRefusal read_marked(const uint8_t digits[13], Mark mark) {
  Label label = print_label(digits);
  for (int i = 0; i < mark.width; i++) label.ink[mark.first + i] = mark.ink;

  uint16_t samples[steady_modules * pace];
  size_t count = sweep_steadily(&label, pace, samples);
  return sweepcode_read((sweepcode_U16Slice){samples, count});
}

// Whether the mark is on a digit's symbol. The first digit has none, and comes from the next six.
static bool touches(Mark mark, int digit) {
  int start = digit == 0 ? 3 : 7 * digit + (digit <= 6 ? -4 : 1);
  return mark.first < start + (digit == 0 ? 42 : 7) && start < mark.first + mark.width;
}

// Damage can turn a misprint into a valid label, but only by changing the symbols that it's on.
static bool is_misread(const uint8_t digits[13], bool is_misprint, Mark mark,
                       sweepcode_BarcodeOrRefusal result) {
  if (result.kind == sweepcode_BarcodeOrRefusal_failed) return false;
  for (int at = 0; at < 13; at++) {
    if (result.ok.digits.data[at] == digits[at] || (is_misprint && touches(mark, at))) continue;
    print_digits("", digits);
    printf(" with modules %d to %d %s", mark.first + 1, mark.first + mark.width,
           mark.ink ? "inked" : "blank");
    print_digits(": read as ", result.ok.digits.data);
    puts("  FAILED");
    return true;
  }
  return false;
}

static void try_mark(const uint8_t digits[13], Mark mark, int counts[outcome_count]) {
  sweepcode_BarcodeOrRefusal result = read_marked(digits, mark);
  if (result.kind != sweepcode_BarcodeOrRefusal_failed) {
    counts[is_misread(digits, false, mark, result) ? misread : right]++;
    return;
  }

  counts[refused]++;
  if (result.failed != sweepcode_Refusal_bad_check_digit) return;

  // The check digit hides nine wrong readings in ten. Changing a digit that's far from the mark
  // lets each of them out.
  uint8_t misprint[13];
  memcpy(misprint, digits, sizeof misprint);
  int far = mark.first < 60 ? 12 : 1;
  for (int step = 1; step < 10; step++) {
    misprint[far] = (uint8_t)((digits[far] + step) % 10);
    counts[misread] += is_misread(misprint, true, mark, read_marked(misprint, mark));
  }
}

int main(int argc, char **argv) {
  int labels = argc > 1 ? atoi(argv[1]) : 16;
  Dice dice = {argc > 2 ? strtoull(argv[2], NULL, 10) : 2};
  if (labels < 1 || argc > 3) {
    fprintf(stderr, "usage: marks [LABELS [SEED]]\n");
    return 2;
  }

  int counts[outcome_count] = {0};
  for (int i = 0; i < labels; i++) {
    uint8_t digits[13];
    random_number(&dice, digits);
    for (int width = 1; width <= widest; width++) {
      for (int first = 0; first <= label_modules - width; first++) {
        for (int ink = 0; ink <= 1; ink++) try_mark(digits, (Mark){first, width, ink}, counts);
      }
    }
  }

  printf("%d read, %d misread, %d refused\n", counts[right], counts[misread], counts[refused]);
  return counts[misread] == 0 && counts[right] > 0 ? 0 : 1;
}
