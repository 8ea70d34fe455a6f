// Shares of descent, as exact fractions.
part proofs/share

import big { Nat, power }

// The fraction `numerator` / 2^`halvings`, which needn't be in lowest terms.
pub type Share { pub readonly numerator: Nat, pub readonly halvings: Size }
  // No share is more than the whole.
  claim @numerator.value() <= power(2, @halvings)

// How many of the 2^`generation` places in one generation of a pedigree the share comes to. It's
// exact from `halvings` on. Claims compare shares this way, since they have only whole numbers.
pub spec fn Share.places(self, generation: Int) -> Int {
  @numerator.value() * power(2, generation - @halvings)
}

pub fn Share.nothing() -> Share { Share { numerator: Nat.zero(), halvings: 0 } }

pub fn Share.whole() -> Share { Share { numerator: Nat.from_u64(1), halvings: 0 } }

// Half of the sire's share, and half of the dam's.
pub fn Share.of_child(sire: Share, dam: Share) -> Share {
  claim is_child_share(result, sire, dam)

  halvings = max(sire.halvings, dam.halvings)
  from_sire = sire.numerator.shl(halvings - sire.halvings)
  from_dam = dam.numerator.shl(halvings - dam.halvings)
  proof places_fit(sire, halvings)
  proof places_fit(dam, halvings)
  Share { numerator: from_sire.add(from_dam), halvings: halvings + 1 }
}

pub spec fn is_child_share(child: Share, sire: Share, dam: Share) -> Bool {
  child.halvings > max(sire.halvings, dam.halvings)
    and child.numerator.value() == sire.places(child.halvings - 1) + dam.places(child.halvings - 1)
}

// What one path with this many steps from child to parent contributes.
pub fn Share.of_path(steps: Size) -> Share { Share { numerator: Nat.from_u64(1), halvings: steps } }

// Returns none if `other` is the larger.
pub fn Share.minus(self, other: Share) -> Share? {
  claim if result is some(rest) { is_difference(rest, self, other) }

  halvings = max(@halvings, other.halvings)
  taken = other.numerator.shl(halvings - other.halvings)
  proof places_fit(self, halvings)
  Share { numerator: try @numerator.shl(halvings - @halvings).checked_sub(taken), halvings }
}

pub spec fn is_difference(rest: Share, whole: Share, taken: Share) -> Bool {
  rest.halvings >= max(whole.halvings, taken.halvings)
    and rest.numerator.value() == whole.places(rest.halvings) - taken.places(rest.halvings)
}

// The fraction in lowest terms, such as 3/8. The whole is 1/1.
pub fn Share.text(self) -> Text {
  common = @numerator.trailing_zeros() else @halvings
  "{@numerator.shr(common)}/{Nat.from_u64(1).shl(@halvings - common)}"
}

// The least share that a subscriber wants to hear of. It can be any fraction from 0 to 1.
pub type Minimum { pub readonly numerator: Nat, pub readonly denominator: Nat }
  claim @denominator.value() > 0 and @numerator.value() <= @denominator.value()

// Reads a fraction such as 1/8, or else 0 or 1.
pub fn Minimum.parse(word: Str) -> Minimum? {
  (above, below) = word.cut('/')
  numerator = try Nat.parse_decimal(above)
  denominator = try Nat.parse_decimal(below else "1")
  if denominator.is_zero() or numerator.compare(denominator) > 0 { return none }
  Minimum { numerator, denominator }
}

// A bird with no share isn't of the bloodline, so it doesn't reach even a minimum of 0.
pub fn Share.reaches(self, minimum: Minimum) -> Bool {
  claim result
    == (@numerator.value() > 0
      and @numerator.value() * minimum.denominator.value()
        >= minimum.numerator.value() * power(2, @halvings))

  not @numerator.is_zero()
    and @numerator.mul(minimum.denominator).compare(minimum.numerator.shl(@halvings)) >= 0
}
