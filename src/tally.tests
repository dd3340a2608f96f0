data SmallTerm { key: Bool, top: i8, extra_bottom: u8 }

fn SmallTerm.value(self) -> Fraction {
  Fraction.whole(@top).over(Fraction.whole(1 + Int(@extra_bottom)))
}

fn SmallTerm.group(self) -> Integer {
  Integer.from_int(if @key { 1 } else { 0 })
}

test "terms that cancel leave exactly 0, at any bits" (terms: List<SmallTerm>, bits: u8) {
  var tally = Tally(Fraction.whole(0))
  for term in terms { tally.add(term.group(), term.value()) }
  for term in terms { tally.add(term.group(), term.value().negated()) }
  sum = tally.enclose(Int(bits))
  expect sum.low.sign() == 0 and sum.high.sign() == 0
}

test "a group's denominator doesn't grow with its count of terms" {
  var tally = Tally(Fraction.whole(0))
  for n in 0..1200 {
    tally.add(Integer.from_int(1), Fraction.whole(1).over(Fraction.whole(4 + n % 2 * 2)))
  }

  expect tally.groups.last() == Fraction.whole(3000).over(Fraction.whole(12))
}
