// Reads and shows a tolerance as it's written on the command line.
part of tolerance

pub Tolerance is Shown {
  fn text(self) -> Text { @written }
}

pub Tolerance is FromText {
  misfit = "must be a plain decimal that isn't negative, such as 0.01"

  fn read(text: Str) -> Tolerance? {
    (whole, fraction) = text.cut('.')
    if not are_digits(whole) or not are_digits(fraction else "0") { return none }
    margin = try Number.parse(text)
    Tolerance { written: text, margin: if margin.coefficient.is_zero() { none } else { margin } }
  }
}

fn are_digits(text: Str) -> Bool { not text.is_empty() and text.bytes.all(it => it.is_digit()) }
