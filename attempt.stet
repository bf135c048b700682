// Puts a picker's retries together.

part of sweepcode

import ./reader/ean13 { Digits, passes_check_digit }
import ./reader/pieces { Pieces }
import ./reader/tally { Salvage }

// What's remembered of the sweeps at one carton. It owns no other memory, so there's nothing to
// free.
pub type Attempt {
  is_confirmed: Bool,
  pieces: Pieces = Pieces(),
  // The number that's waiting to be confirmed.
  held: Digits? = none,
}

// Begins an attempt that gives a number as soon as it has one.
export fn Attempt.ordinary() -> Attempt { Attempt { is_confirmed: false } }

// Begins an attempt that only gives a number when it has reached it twice running.
export fn Attempt.confirmed() -> Attempt { Attempt { is_confirmed: true } }

// Reads the next sweep of an attempt. If it's refused alone, its clear symbols may still complete
// those of earlier sweeps. The samples are as for `read`, and aren't needed after the call.
export fn Attempt.read(edit self, samples: [u16]) -> Barcode fails Refusal {
  Barcode { digits: @answer(examine(samples)) }
}

// What one sweep gives by itself.
type Finding = number(Digits) | refused(Refusal, Salvage)

// Gives what `read` does, and what can be kept of a sweep that it refuses.
fn examine(samples: [u16]) -> Finding {
  if samples.is_empty() { return :refused(:incomplete_sweep, :nothing) }

  sweep = Sweep(samples)
  tally = tally_looks(sweep)
  digits = tally.verdict() catch reason {
    return :refused(if reason == :unreadable { diagnose(sweep) } else { reason }, tally.salvage())
  }

  :number(digits)
}

fn Attempt.answer(edit self, finding: Finding) -> Digits fails Refusal {
  digits = @reach(finding)
  @pieces = Pieces()
  if @is_confirmed and @held != digits {
    reason: Refusal = if @held is none { :needs_confirming } else { :ambiguous }
    @held = digits
    fail reason
  }

  @held = none
  digits
}

fn Attempt.reach(edit self, finding: Finding) -> Digits fails Refusal {
  match finding {
    :number(digits) => digits
    :refused(reason, :nothing) => fail reason
    :refused(reason, :two_labels) => {
      @pieces = Pieces()
      @held = none
      fail reason
    }
    :refused(reason, :one_label(seen)) => {
      @pieces = @pieces.with_sweep(seen)
      digits = @pieces.spelled() else fail reason
      if not passes_check_digit(digits) { fail Refusal.bad_check_digit }
      digits
    }
  }
}
