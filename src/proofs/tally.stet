// Lemmas that say that grouping a sum's terms leaves its value alone.
part of tally

proof fn total_gains_what_a_group_does(
  before: [Fraction],
  after: [Fraction],
  place: Int,
  gain: Ratio,
) {
  require 0 <= place < before.size, after.size == before.size
  require every other in 0..before.size { other == place or after[other] == before[other] }
  require Ratio.of(after[place]).equals(Ratio.of(before[place]).plus(gain))
  claim Ratio.total(after).equals(Ratio.total(before).plus(gain))

  last = before.size - 1
  (rest, group) = (Ratio.total(before[..last]), Ratio.of(before[last]))
  sums_regroup(rest, group, gain)
  if place == last {
    adding_keeps_equality(Ratio.of(after[last]), group.plus(gain), rest)
  } else {
    total_gains_what_a_group_does(before[..last], after[..last], place, gain)
    adding_keeps_equality(Ratio.total(after[..last]), rest.plus(gain), group)
  }
}

proof fn bounds_enclose_equals(found: Bounds, one: Ratio, other: Ratio) {
  require found.encloses(one), one.equals(other)
  claim found.encloses(other)
}
