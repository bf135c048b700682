// Why a sweep gave no number.
pub type Refusal =
  // The bars are too faint to read, or there aren't any.
  | weak_contrast
  // The sweep covers only part of a label, or damage looks like the label's end.
  | incomplete_sweep
  // There are bars, but they're too damaged, blurred or fast to read, or they aren't EAN-13.
  | unreadable
  // Two readings are about equally believable, or the sweep crossed two different labels. In a
  // confirmed attempt, it may also be that the number isn't the one that was held.
  | ambiguous
  // One reading is clearly the best, but its check digit is wrong.
  | bad_check_digit
  // A confirmed attempt has a number, and will give it if it reaches the same one again.
  | needs_confirming
  // An attempt that expects a number has reached a different one.
  | wrong_carton

// What to tell the picker, in English.
export fn Refusal.advice(self) -> Str {
  match self {
    :weak_contrast => "The bars are too faint. Hold the wand against the label."
    :incomplete_sweep =>
      "That was only part of a label. Sweep from margin to margin, or on a cleaner line."
    :unreadable => "Couldn't make out the bars. Sweep again, steadily, or on a cleaner line."
    :ambiguous => "That could be more than one number. Sweep one label, on a cleaner line."
    :bad_check_digit => "The check digit is wrong. Sweep again, or check the label."
    :needs_confirming => "That needs confirming. Sweep the same label again."
    :wrong_carton => "That's the wrong carton. Check the pick list, and sweep the right one."
  }
}
