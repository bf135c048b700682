// Why a sweep gave no number.
pub type Refusal =
  // There are bars, but they're too scuffed, blurred or fast to read, or they aren't EAN-13.
  | unreadable
  // Two readings are about equally believable, or the sweep crossed two different labels.
  | ambiguous
  // One reading is clearly the best, but its check digit is wrong.
  | bad_check_digit
