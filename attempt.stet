// Puts a picker's retries together.

part of sweepcode

import ./reader/ean13 { Digits, passes_check_digit }
import ./reader/pieces { Pieces }

// What's remembered of the sweeps at one carton. It owns no other memory, so there's nothing to
// free.
pub type Attempt {
  is_confirmed: Bool,
  // The only number that may be given. These are the firmware's bytes, so they needn't be digits.
  expected: [u8; 13]? = none,
  pieces: Pieces = Pieces(),
  // The number that's waiting to be confirmed.
  held: Digits? = none,
}

// Begins an attempt that gives a number as soon as it has one.
export fn Attempt.ordinary() -> Attempt {
  claim not result.is_confirmed and result.pieces.is_empty() and result.held is none
  claim result.expected is none

  Attempt { is_confirmed: false }
}

// Begins an attempt that only gives a number when it has reached it twice running.
export fn Attempt.confirmed() -> Attempt {
  claim result.is_confirmed and result.pieces.is_empty() and result.held is none
  claim result.expected is none

  Attempt { is_confirmed: true }
}

// Begins an ordinary attempt that calls any other number the wrong carton. The digits are as a
// Barcode has them. If one is over 9, or they fail the check digit, every number is the wrong
// carton.
export fn Attempt.ordinary_expecting(digits: [u8; 13]) -> Attempt {
  claim not result.is_confirmed and result.pieces.is_empty() and result.held is none
  claim result.expected == digits

  Attempt { is_confirmed: false, expected: digits }
}

// The same for a confirmed attempt. It doesn't ask for a wrong carton's number to be confirmed.
export fn Attempt.confirmed_expecting(digits: [u8; 13]) -> Attempt {
  claim result.is_confirmed and result.pieces.is_empty() and result.held is none
  claim result.expected == digits

  Attempt { is_confirmed: true, expected: digits }
}

// Reads the next sweep of an attempt. If it's refused alone, its clear symbols may still complete
// those of earlier sweeps. The samples are as for `read`, and aren't needed after the call.
export fn Attempt.read(edit self, samples: [u16]) -> Barcode fails Refusal {
  claim terminates
  claim never allocates

  spec before = old self
  spec finding = examine(samples)

  claim if succeeds { ean13.has_right_check_digit(result.digits) }
  claim if succeeds { before.yields(finding, result.digits) }
  claim @is_confirmed == before.is_confirmed and @expected == before.expected

  // No number but the expected one is given, and no carton is called wrong on less than a whole
  // number.
  claim if succeeds and before.expected is some(expected) {
    every at in 0..13 { result.digits[at] == expected[at] }
  }

  claim if fails :wrong_carton {
    any digits: Digits {
      before.yields(finding, digits)
        and ean13.has_right_check_digit(digits)
        and before.expects_other_than(digits)
    }
  }

  // A number that's yielded is given, unless it's the wrong carton or needs confirming. Either way,
  // its sweeps are forgotten, so none of them can help to confirm it.
  claim every digits: Digits {
    if before.yields(finding, digits) {
      @pieces.is_empty()
        and if before.expects_other_than(digits) {
          @held is none and fails :wrong_carton
        } else if not @is_confirmed or before.held == digits {
          succeeds and result.digits == digits and @held is none
        } else if before.held is none {
          @held == digits and fails :needs_confirming
        } else {
          @held == digits and fails :ambiguous
        }
    }
  }

  // A sweep that counts shows a whole label, so the picker isn't told that it was only a part.
  claim if fails :incomplete_sweep { finding is not :refused(_, :one_label(_)) }

  // Nothing else changes the held number, but a sweep across two labels.
  claim if finding is :refused(reason, :nothing) {
    fails given and given == reason and self == before
  }

  claim if finding is :refused(reason, :two_labels) {
    fails given and given == reason and @pieces.is_empty() and @held is none
  }

  claim if finding is :refused(reason, :one_label(seen)) {
    if not any digits: Digits { before.yields(finding, digits) } {
      is_misprint = any digits: Digits { @pieces.spells(digits) }
      @pieces == before.pieces.with_sweep(seen)
        and @held == before.held
        and fails given
        and given == if is_misprint { :bad_check_digit } else { reason }
    }
  }

  Barcode { digits: @answer(examine(samples)) }
}

// The sweep reads alone, or it counts, and the sweeps that are then remembered have each of these
// symbols clear and contradict none.
spec fn Attempt.yields(self, finding: Finding, digits: Digits) -> Bool {
  match finding {
    :number(alone) => digits == alone
    :refused(_, :one_label(seen)) => {
      pieces = @pieces.with_sweep(seen)
      pieces.spells(digits) and pieces.allows(digits) and ean13.has_right_check_digit(digits)
    }
    :refused(_, _) => false
  }
}

spec fn Attempt.expects_other_than(self, digits: Digits) -> Bool {
  @expected is some(expected) and any at in 0..13 { expected[at] != digits[at] }
}

fn Attempt.answer(edit self, finding: Finding) -> Digits fails Refusal {
  digits = @reach(finding)
  @pieces = Pieces()
  if @expected is some(expected) and expected != digits {
    // The held number can't now be reached twice running.
    @held = none
    fail Refusal.wrong_carton
  }

  if @is_confirmed and @held != digits {
    reason: Refusal = if @held is none { :needs_confirming } else { :ambiguous }
    @held = digits
    fail reason
  }

  @held = none
  digits
}

fn Attempt.reach(edit self, finding: Finding) -> Digits fails Refusal {
  match finding {
    :number(digits) => digits
    :refused(reason, :nothing) => fail reason
    :refused(reason, :two_labels) => {
      @pieces = Pieces()
      @held = none
      fail reason
    }
    :refused(reason, :one_label(seen)) => {
      @pieces = @pieces.with_sweep(seen)
      digits = @pieces.spelled() else fail reason
      if not passes_check_digit(digits) { fail Refusal.bad_check_digit }
      digits
    }
  }
}
