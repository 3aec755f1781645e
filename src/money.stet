// Amounts of money, and how people write them.
import unicode

pub type Money = Decimal(2)

// Ten trillion leaves room for any currency, and keeps sums of amounts far from overflow.
pub const max_price: Money = 10_000_000_000_000

pub type Price = Money where 0 < it <= max_price

const currency_signs: List<Text> = ["$", "€", "£", "¥", "₹", "₩", "₪", "฿", "₱", "₫"]

pub fn currency_sign(text: Str) -> Text? {
  currency_signs.first_where(each => text.starts_with(each))
}

// Reads a price such as 650000, 650000.50 or $650,000. It refuses anything that could be read two
// ways, such as 650.000 or 650,00.
pub fn parse_price(text: Str) -> Price? {
  sign = currency_sign(text)
  number = if sign is some(found) { unicode.trim(text.trim_prefix(found)) } else { text }
  (whole, fraction) = number.cut('.')
  if not is_whole_number(whole) { return none }
  if fraction is some(cents) and not (is_digits(cents) and cents.size <= 2) { return none }
  Price.of(try Money.read(number.replace(",", "")))
}

fn is_digits(text: Str) -> Bool {
  not text.is_empty() and text.bytes.all(byte => byte.is_digit())
}

fn is_whole_number(text: Str) -> Bool {
  groups = text.split(',').list()
  if not groups.all(group => is_digits(group)) { return false }
  groups.size == 1 or (groups[0].size <= 3 and groups[1..].all(group => group.size == 3))
}

// The cents that a program reads in a whole number, or in one with two decimal places.
pub spec fn cents_in(text: [u8]) -> Int? {
  point = text.size - 3
  if point > 0 and text[point] == '.' { return parsed_int(text[..point] + text[point + 1..]) }
  (try parsed_int(text)) * 100
}

// Writes an amount for a program, as in 650000 or -12.50.
pub fn plain(amount: Money) -> Text {
  claim cents_in(result) == amount.units

  proof amount_reads_back(amount.units)
  amount.text().trim_suffix(".00")
}

proof fn amount_reads_back(cents: Int) {
  spec text = fixed_point_text(cents, 2)
  claim cents_in(text) == cents
  claim if text.ends_with(".00") { cents_in(text[..text.size - 3]) == cents }

  // Without its point, the text has the digits of the number of cents.
  size = max(cents, -cents)
  whole = decimal(size / 100)
  tens = u8('0' + size % 100 / 10)
  ones = u8('0' + size % 10)
  prove pow10(2) == 100
  prove zero_padded(size % 100, 2) == [tens, ones]
  decimal_back(size / 100)
  prove value_of_digits(whole + [tens] + [ones], 10) == size
}

// Writes an amount for a person, as in 650,000.
pub fn pretty(amount: Money) -> Text { plain(amount).with_commas() }

// Writes a premium or a difference for a person, as in +25,000.
pub fn signed(amount: Money) -> Text {
  if amount > 0 { "+{pretty(amount)}" } else { pretty(amount) }
}
