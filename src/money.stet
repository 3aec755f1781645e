// Amounts of money, and how people write them.

pub type Money = Decimal(2)

// Ten trillion leaves room for any currency, and keeps sums of amounts far from overflow.
pub const max_price: Money = 10_000_000_000_000

pub type Price = Money where 0 < it <= max_price

const currency_signs: List<Text> = ["$", "€", "£", "¥", "₹", "₩", "₪", "฿", "₱", "₫"]

// Reads a price such as 650000, 650000.50 or $650,000. It refuses anything that could be read two
// ways, such as 650.000 or 650,00.
pub fn parse_price(text: Str) -> Price? {
  sign = currency_signs.first_where(each => text.starts_with(each))
  number = if sign is some(found) { text.trim_prefix(found).trim() } else { text }
  (whole, fraction) = number.cut('.')
  if not is_whole_number(whole) { return none }
  if fraction is some(cents) and not (is_digits(cents) and cents.size <= 2) { return none }
  Price.of(try Money.read(number.replace(",", "")))
}

fn is_digits(text: Str) -> Bool {
  not text.is_empty() and text.bytes.all(byte => byte.is_digit())
}

fn is_whole_number(text: Str) -> Bool {
  groups = text.split(',').list()
  if not groups.all(group => is_digits(group)) { return false }
  groups.size == 1 or (groups[0].size <= 3 and groups[1..].all(group => group.size == 3))
}

// Writes an amount for a program, as in 650000 or -12.50.
pub fn plain(amount: Money) -> Text { amount.text().trim_suffix(".00") }

// Writes an amount for a person, as in 650,000.
pub fn pretty(amount: Money) -> Text { plain(amount).with_commas() }

// Writes a premium or a difference for a person, as in +25,000.
pub fn signed(amount: Money) -> Text {
  if amount > 0 { "+{pretty(amount)}" } else { pretty(amount) }
}
