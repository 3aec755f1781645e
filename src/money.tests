test "reads prices as spreadsheets write them" {
  expect parse_price(each("650000", "650,000", "$650,000", "€ 650,000.00", "650000.0")) == 650_000
  expect parse_price("1,250,000.05") == 1_250_000.05
  expect parse_price("10,000,000,000,000") == max_price
}

test "refuses what's ambiguous, isn't a price or is out of range" {
  expect parse_price(each("650.000", "650,00", "650,0000", "6500,000", ",650", "650.")) is none
  expect parse_price(each("", "$", "POA", "65O000", "6.5e5", "-5", "+5", "0", "0.00")) is none
  expect parse_price(each("10000000000000.01", "99999999999999999999999")) is none
}

test "a written price reads back the same" (price: Price) {
  expect parse_price(plain(price)) == price
  expect parse_price(pretty(price)) == price
}

expect plain(-12.5) == "-12.50"
expect signed(25_000) == "+25,000" and signed(-250_000.1) == "-250,000.10" and signed(0) == "0"

expect parse_price("€\u{a0}650,000") == 650_000
