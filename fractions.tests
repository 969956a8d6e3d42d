fn shown(numerator: i128, denominator: Denominator) -> Text { "{Fraction(numerator, denominator)}" }

test shown {
  14, 4               => "7/2"
  -14, 4              => "-7/2"
  12, 4               => "3"
  0, 6                => "0"
  i128.min_value(), 6 => "-85070591730234615865843651857942052864/3"
}

test "the same number is the same fraction" (numerator: i32, denominator: u16, scale: u16) {
  parts = Int(denominator) + 1
  factor = Int(scale) + 1
  expect Fraction(i128(numerator) * factor, parts * factor) == Fraction(numerator, parts)
}
