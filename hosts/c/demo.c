// A small caller. It sweeps one simulated label until the library reads it, as a picker would.
#include <stdio.h>
#include <string.h>

#include "sweepcode.h"
#include "wand.h"

// This is all that firmware has to do with a sweep. Printing stands in for the beeper.
static bool on_trigger_released(const uint16_t *samples, size_t count) {
  sweepcode_BarcodeOrRefusal result = sweepcode_read((sweepcode_U16Slice){samples, count});
  if (result.kind == sweepcode_BarcodeOrRefusal_failed) {
    sweepcode_Str advice = sweepcode_Refusal_advice(result.failed);
    printf("buzz: %.*s\n", (int)advice.size, advice.data);
    return false;
  }

  printf("beep: ");
  for (int i = 0; i < 13; i++) putchar('0' + result.ok.digits.data[i]);
  putchar('\n');
  return true;
}

int main(int argc, char **argv) {
  if (argc != 2 || strlen(argv[1]) != 13 || strspn(argv[1], "0123456789") != 13) {
    fprintf(stderr, "usage: demo DIGITS, where there are 13 digits\n");
    return 2;
  }

  uint8_t digits[13];
  for (int i = 0; i < 13; i++) digits[i] = (uint8_t)(argv[1][i] - '0');
  Label label = print_label(digits);

  Conditions fair = {.samples_per_module = 4, .speed_change = 2.5, .change_length = 40,
                     .wobble = 0.05, .is_backward = true, .blur = 0.35, .scuffs = 1,
                     .contrast = 0.7, .glare = 0.2, .noise = 0.03};
  Conditions tries[] = {fair, fair, fair};
  tries[0].stops_short = 0.4;
  tries[1].blur = 1.2;

  static uint16_t samples[wand_max_samples];
  Dice dice = {1};
  for (size_t i = 0; i < sizeof tries / sizeof *tries; i++) {
    if (on_trigger_released(samples, sweep_label(&dice, &label, &tries[i], samples))) return 0;
  }
  return 1;
}
