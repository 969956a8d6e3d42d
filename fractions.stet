// Exact fractions.

pub type Denominator = Int where it >= 1

// A fraction in its lowest terms, so that two are `==` when they're the same number.
pub type Fraction { pub readonly numerator: i128, pub readonly denominator: Denominator }

pub Fraction is Equal

pub fn Fraction.new(numerator: i128, denominator: Denominator = 1) -> Fraction {
  claim result.is_in_units_of(denominator) and result.in_units_of(denominator) == numerator
  claim if numerator == 0 { result.numerator == 0 and result.denominator == 1 }

  common = denominator.gcd(Int(numerator % denominator))
  Fraction { numerator: numerator / common, denominator: denominator / common }
}

// Prints as "7/2", or as "3" if it's whole.
pub Fraction is Shown {
  fn text(self) -> Text {
    if @denominator == 1 { "{@numerator}" } else { "{@numerator}/{@denominator}" }
  }
}

// Whether the fraction is a whole number of units, where `parts` of them make 1.
pub spec fn Fraction.is_in_units_of(self, parts: Int) -> Bool { parts % @denominator == 0 }

// That number of units.
pub spec fn Fraction.in_units_of(self, parts: Int) -> Int { @numerator * (parts / @denominator) }
