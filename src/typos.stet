// Recognizes a price that looks like a slip of the fingers for the one that the tables give.
import ./money { Money }

pub table Slip   | description: Str {
  shifted        | "a wrong number of zeros, or a misplaced decimal point"
  extra_digit    | "an extra digit"
  missing_digit  | "a missing digit"
  swapped_digits | "two digits swapped"
  wrong_digit    | "one wrong digit"
  out_of_scale   | "so far off that a digit may be extra or missing"
}

pub fn find_slip(listed: Money, expected: Money) -> Slip? {
  if listed == expected or expected <= 0 { return none }
  typed = listed.text()
  meant = expected.text()
  if significant_digits(typed) == significant_digits(meant) { return :shifted }
  if one_keystroke(typed.char_list(), meant.char_list()) is some(slip) { return slip }

  // The price that was meant may not be the tables' own, and then its digits can't be compared.
  if is_out_of_scale(listed.units, expected.units) { :out_of_scale } else { none }
}

pub fn is_out_of_scale(price: Int, typical: Int) -> Bool {
  i128(price) > i128(typical) * 5 or i128(typical) > i128(price) * 5
}

// The one slip that would turn `meant` into `typed`. It works for a name's letters too.
pub fn one_keystroke(typed: [Char], meant: [Char]) -> Slip? {
  if has_one_more(typed, meant) { return :extra_digit }
  if has_one_more(meant, typed) { return :missing_digit }
  if typed.size != meant.size { return none }

  match List.filled_by(typed.size, at => at).filter(at => typed[at] != meant[at]) {
    [_] => :wrong_digit
    [a, b] if b == a + 1 and typed[a] == meant[b] and typed[b] == meant[a] => :swapped_digits
    else => none
  }
}

fn significant_digits(number: Str) -> Text { number.replace(".", "").trim_chars("0") }

fn has_one_more(longer: [Char], shorter: [Char]) -> Bool {
  if longer.size != shorter.size + 1 { return false }
  for at in 0..longer.size {
    if longer[..at] == shorter[..at] and longer[at + 1..] == shorter[at..] { return true }
  }

  false
}

// A deliberate 10,000 more changes one digit too. So a wrong digit is only a likely slip if it
// moves the price by a tenth or more, or makes it less round than the list's usual `step`.
pub fn Slip.is_likely(self, listed: Money, expected: Money, step: Money) -> Bool {
  self != :wrong_digit or (listed - expected).abs() * 10 >= expected or listed % step != 0
}

// The largest power of ten that all of these prices are multiples of.
pub fn usual_step(prices: [Money]) -> Money {
  var step: Money = 0.01
  while not prices.is_empty()
      and prices.all(price => price >= step * 10 and price % (step * 10) == 0) {
    step = step * 10
  }

  step
}
