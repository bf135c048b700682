// A small caller. It makes an attempt at one simulated label, sweeping until the library gives its
// number, as a picker would. The label has a pen line, so few sweeps would read alone.
#include <stdio.h>
#include <string.h>

#include "sweepcode.h"
#include "wand.h"

// This is all that firmware has to do with a sweep. Printing stands in for the beeper.
static bool on_trigger_released(sweepcode_Attempt *attempt, const uint16_t *samples, size_t count) {
  sweepcode_BarcodeOrRefusal result =
      sweepcode_Attempt_read(attempt, (sweepcode_U16Slice){samples, count});
  if (result.kind == sweepcode_BarcodeOrRefusal_failed) {
    sweepcode_Str advice = sweepcode_Refusal_advice(result.failed);
    printf("buzz: %.*s\n", (int)advice.size, advice.data);
    return false;
  }

  printf("beep: ");
  for (int i = 0; i < 13; i++) putchar('0' + result.ok.digits.data[i]);
  putchar('\n');
  return true;
}

int main(int argc, char **argv) {
  if (argc != 2 || strlen(argv[1]) != 13 || strspn(argv[1], "0123456789") != 13) {
    fprintf(stderr, "usage: demo DIGITS, where there are 13 digits\n");
    return 2;
  }

  uint8_t digits[13];
  for (int i = 0; i < 13; i++) digits[i] = (uint8_t)(argv[1][i] - '0');
  Label label = print_label(digits);

  Conditions fair = {.samples_per_module = 4, .speed_change = 2.5, .change_length = 40,
                     .wobble = 0.05, .is_backward = true, .blur = 0.35, .pen_line = 2,
                     .contrast = 0.7, .glare = 0.2, .noise = 0.03};
  Conditions tries[] = {fair, fair, fair, fair, fair, fair, fair, fair};
  tries[0].stops_short = 0.4;
  tries[1].blur = 1.2;

  static uint16_t samples[wand_max_samples];
  Dice dice = {2};
  sweepcode_Attempt attempt;
  sweepcode_Attempt_ordinary(&attempt);
  for (size_t i = 0; i < sizeof tries / sizeof *tries; i++) {
    size_t count = sweep_label(&dice, &label, &tries[i], samples);
    if (on_trigger_released(&attempt, samples, count)) return 0;
  }
  return 1;
}
