test Refusal.advice {
  :weak_contrast    => "The bars are too faint. Hold the wand against the label."
  :incomplete_sweep => "That was only part of a label. Sweep from margin to margin, or on a cleaner line."
  :unreadable       => "Couldn't make out the bars. Sweep again, steadily, or on a cleaner line."
  :ambiguous        => "That could be more than one number. Sweep one label, on a cleaner line."
  :bad_check_digit  => "The check digit is wrong. Sweep again, or check the label."
  :needs_confirming => "That needs confirming. Sweep the same label again."
  :wrong_carton     => "That's the wrong carton. Check the pick list, and sweep the right one."
}
