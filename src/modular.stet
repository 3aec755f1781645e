// Arithmetic modulo a large prime. Equations are solved in it because nothing rounds or overflows.
// A whole answer comes out as itself, and a fraction as a huge number that's easy to reject.

const prime = (1 << 61) - 1

pub type Residue = Int where 0 <= it < prime

pub fn of(number: Int) -> Residue { number.floor_mod(prime) }

// Returns the number nearest to zero that has this residue.
pub fn to_int(a: Residue) -> Int {
  if a > prime / 2 { a - prime } else { a }
}

pub fn add(a: Residue, b: Residue) -> Residue {
  if a + b >= prime { a + b - prime } else { a + b }
}

pub fn subtract(a: Residue, b: Residue) -> Residue {
  if a < b { a - b + prime } else { a - b }
}

pub fn multiply(a: Residue, b: Residue) -> Residue {
  // 2^61 is 1 modulo the prime, so the high bits can be added to the low ones.
  product = i128(a) * i128(b)
  add(of(Int(product >> 61)), of(Int(product & prime)))
}

pub fn divide(a: Residue, b: Residue) -> Residue {
  require b != 0

  // Nearly every divisor is one of these two.
  if b == 1 { return a }
  if b == prime - 1 { return subtract(0, a) }

  // This is the extended Euclidean algorithm.
  var remainders = (prime, Int(b)), factors = (0, 1)
  while remainders.1 != 0 {
    quotient = remainders.0 / remainders.1
    remainders = (remainders.1, remainders.0 - quotient * remainders.1)
    factors = (factors.1, factors.0 - quotient * factors.1)
  }

  multiply(a, of(factors.0))
}

// One over each number, and 0 for 0. It takes just one division, which is slow, for them all.
pub fn inverses(numbers: [Residue]) -> List<Residue> {
  var found = List<Residue>.filled(numbers.size, 0), product: Residue = 1
  for at, number in numbers {
    if number == 0 { continue }
    found[at] = product
    product = multiply(product, number)
  }

  var per_product = divide(1, product)
  for at, number in reverse numbers {
    if number == 0 { continue }
    found[at] = multiply(found[at], per_product)
    per_product = multiply(per_product, number)
  }

  found
}

test "division undoes multiplication" (a: Residue, b: Residue) {
  expect Int(i128(a) * i128(b) % prime) == multiply(a, b)
  if b != 0 { expect divide(multiply(a, b), b) == a }
}

test "inverses are what dividing one at a time gives" (numbers: List<Residue>) {
  expect inverses(numbers) == numbers.map(number => if number == 0 { 0 } else { divide(1, number) })
}

expect to_int(divide(of(-12), of(4))) == -3
expect to_int(divide(of(1), of(2))).abs() > 1 << 59
