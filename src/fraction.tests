fn fraction(numerator: Int, denominator: Int) -> Fraction {
  Fraction(Integer.from_int(numerator), Integer.from_int(denominator))
}

expect "{fraction(6, 4)}" == "3/2"
expect "{fraction(-6, 3)}" == "-2"
expect "{fraction(0, 7)}" == "0"

test "equal values make equal fractions" (numerator: i32, denominator: u8, factor: u8) {
  (below, times) = (Int(denominator) + 1, Int(factor) + 1)
  expect fraction(Int(numerator) * times, below * times) == fraction(numerator, below)
}

test "only a whole number that fits becomes an Int" {
  expect fraction(8, 4).to_int() == 2
  expect fraction(7, 2).to_int() is none
  expect Fraction(Integer.from_int(1).shl(63), Integer.from_int(1)).to_int() is none
}
