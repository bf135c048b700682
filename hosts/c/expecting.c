// Checks what only C can see of an expected number: the reasons' values, bytes that aren't digits,
// and an attempt's memory being used again.
#include <stdio.h>
#include <string.h>

#include "outcomes.h"
#include "sweepcode.h"
#include "wand.h"

_Static_assert(sweepcode_Refusal_weak_contrast == 0 && sweepcode_Refusal_incomplete_sweep == 1 &&
                   sweepcode_Refusal_unreadable == 2 && sweepcode_Refusal_ambiguous == 3 &&
                   sweepcode_Refusal_bad_check_digit == 4 &&
                   sweepcode_Refusal_needs_confirming == 5 && sweepcode_Refusal_wrong_carton == 6,
               "firmware relies on the reasons' values");

static const sweepcode_U8Array13 a = {{4, 0, 0, 6, 3, 8, 1, 3, 3, 3, 9, 3, 1}};
static const sweepcode_U8Array13 b = {{4, 0, 0, 6, 3, 8, 1, 3, 3, 3, 9, 4, 8}};

static bool passed = true;

#define CHECK(condition) \
  ((condition) ? (void)0 : (passed = false, (void)printf("FAILED: line %d\n", __LINE__)))

static sweepcode_BarcodeOrRefusal sweep(sweepcode_Attempt *attempt, sweepcode_U8Array13 number) {
  enum { pace = 4 };
  Label label = print_label(number.data);
  uint16_t samples[steady_modules * pace];
  size_t count = sweep_steadily(&label, pace, samples);
  return sweepcode_Attempt_read(attempt, (sweepcode_U16Slice){samples, count});
}

static bool gives(sweepcode_Attempt *attempt, sweepcode_U8Array13 number) {
  return outcome_of(sweep(attempt, number), number.data) == right;
}

static bool refuses(sweepcode_Attempt *attempt, sweepcode_U8Array13 number, sweepcode_Refusal why) {
  sweepcode_BarcodeOrRefusal result = sweep(attempt, number);
  return result.kind == sweepcode_BarcodeOrRefusal_failed && result.failed == why;
}

static void expect_digits_from_a_read(void) {
  sweepcode_Attempt attempt;
  sweepcode_Attempt_ordinary(&attempt);
  sweepcode_BarcodeOrRefusal first = sweep(&attempt, a);
  sweepcode_Attempt_confirmed_expecting(&first.ok.digits, &attempt);

  // The attempt has its own copy.
  first.ok.digits = b;
  CHECK(refuses(&attempt, b, sweepcode_Refusal_wrong_carton));
  CHECK(refuses(&attempt, a, sweepcode_Refusal_needs_confirming));
  CHECK(gives(&attempt, a));
  CHECK(sweepcode_Refusal_advice(sweepcode_Refusal_wrong_carton).size > 0);
}

static void check_a_is_wrong(sweepcode_U8Array13 bytes) {
  sweepcode_Attempt attempt;
  sweepcode_Attempt_ordinary_expecting(&bytes, &attempt);
  CHECK(refuses(&attempt, a, sweepcode_Refusal_wrong_carton));
  sweepcode_Attempt_confirmed_expecting(&bytes, &attempt);
  CHECK(refuses(&attempt, a, sweepcode_Refusal_wrong_carton));
}

static void expect_any_bytes(void) {
  sweepcode_U8Array13 bytes;
  memcpy(bytes.data, "4006381333931", sizeof bytes.data);
  check_a_is_wrong(bytes);
  for (int byte = 0; byte <= 255; byte++) {
    memset(bytes.data, byte, sizeof bytes.data);
    check_a_is_wrong(bytes);
  }
}

static void use_the_memory_again(void) {
  sweepcode_Attempt attempt;
  sweepcode_Attempt_ordinary_expecting(&b, &attempt);
  sweepcode_Attempt_ordinary(&attempt);
  CHECK(gives(&attempt, a));
  CHECK(gives(&attempt, b));

  sweepcode_Attempt_confirmed_expecting(&b, &attempt);
  sweepcode_Attempt_confirmed(&attempt);
  CHECK(refuses(&attempt, a, sweepcode_Refusal_needs_confirming));
  CHECK(gives(&attempt, a));
}

int main(void) {
  expect_digits_from_a_read();
  expect_any_bytes();
  use_the_memory_again();
  return passed ? 0 : 1;
}
