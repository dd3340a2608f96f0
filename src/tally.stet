// An exact sum of many fractions, kept in groups so that like terms merge or cancel.
part proofs/tally

import big { Integer }
import ./bounds { Bounds }
import ./fraction { Fraction }
import ./ratio { Ratio, adding_keeps_equality, equality_is_transitive, sums_regroup }

pub type Tally { groups: List<Fraction>, places: Map<Integer, Size> }

pub spec fn Tally.comes_to(self, exact: Ratio) -> Bool {
  opaque
  Ratio.total(@groups).equals(exact)
}

pub fn Tally.new(first: Fraction) -> Tally {
  claim result.comes_to(Ratio.of(first))

  Tally { groups: [first], places: Map() }
}

// Any key gives the right sum. It stays short if terms that share a key share most of a
// denominator.
pub fn Tally.add(edit self, key: Integer, term: Fraction) {
  claim every exact: Ratio {
    if (old self).comes_to(exact) { @comes_to(exact.plus(Ratio.of(term))) }
  } by {
    (before, added) = (Ratio.total(old @groups), Ratio.of(term))
    adding_keeps_equality(before, exact, added)
    equality_is_transitive(Ratio.total(@groups), before.plus(added), exact.plus(added))
  }

  spec earlier = @groups
  place = @places.get_or_insert(key, @groups.size)
  if place == @groups.size {
    @groups.push(term)
  } else {
    @groups[place] = merged(@groups[place], term)
    proof total_gains_what_a_group_does(earlier, @groups, place, Ratio.of(term))
  }
}

pub fn Tally.enclose(self, bits: Size) -> Bounds {
  claim every exact: Ratio {
    if @comes_to(exact) { result.encloses(exact) }
  }

  var sum = Bounds.zero()
  for place, group in @groups {
    // The bounds follow the groups' total, which has the value of the terms' own.
    invariant sum.encloses(Ratio.total(@groups[..place]))

    // Adding 0 would only lengthen the denominator.
    if group.sign() == 0 {
      spec earlier = Ratio.total(@groups[..place])
      proof bounds_enclose_equals(sum, earlier, earlier.plus(Ratio.of(group)))
      continue
    }

    sum = sum.plus(group, bits)
  }

  sum
}

// Adds two fractions over their least common denominator.
fn merged(one: Fraction, other: Fraction) -> Fraction {
  claim Ratio.of(result).equals(Ratio.of(one).plus(Ratio.of(other)))

  common = one.denominator.magnitude.gcd(other.denominator.magnitude).to_integer()
  one_part = exact_quotient(one.denominator, common)
  other_part = exact_quotient(other.denominator, common)
  Fraction {
    numerator: one.numerator.mul(other_part).add(other.numerator.mul(one_part)),
    denominator: one.denominator.mul(other_part),
  }
}

// The library's common divisor isn't proved, so it's checked here.
fn exact_quotient(n: Integer, divisor: Integer) -> Integer {
  claim result.value() * divisor.value() == n.value()

  quotient = Fraction { numerator: n, denominator: divisor }.rounded(:floor)
  if quotient.mul(divisor).compare(n) != 0 { panic("a common divisor is wrong") }
  quotient
}
