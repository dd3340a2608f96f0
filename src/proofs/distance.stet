// Lemmas that carry facts about whole-number gaps over to distances and their digits.
part of distance

// The worst error spares a decimal place just when every pair of states shares it.
pub proof fn worst_gap_decides_place(
  error: Distance,
  coarse: [State],
  coarse_bits: Int,
  fine: [State],
  fine_bits: Int,
  place: Int,
) {
  require error.is_gap(worst_gap(coarse, fine, fine_bits - coarse_bits), fine_bits)
  require coarse.size == fine.size
  claim error.spares(place) == every step in 0..coarse.size {
    share_place(coarse[step], coarse_bits, fine[step], fine_bits, place)
  }

  extra_bits = fine_bits - coarse_bits
  gap_spares_place(error, worst_gap(coarse, fine, extra_bits), fine_bits, place)
}

proof fn gap_spares_place(error: Distance, gap: Int, bits: Int, place: Int) {
  require error.is_gap(gap, bits)
  claim error.spares(place) == spares_place(gap, bits, place)
}

pub proof fn correct_places_are_spared(error: Distance, place: Int) {
  require place > 0
  claim if error.correct_places() returns places {
    (place <= (places else place)) == error.spares(place)
  }

  if error.correct_places() is some(places) and place <= places {
    spares_earlier_places(error, place, places)
  }
}

proof fn spares_earlier_places(error: Distance, earlier: Int, later: Int) {
  require 0 <= earlier <= later
  claim if error.spares(later) { error.spares(earlier) }
}

proof fn has_doubled_fewer_times(larger: Distance, smaller: Distance, fewer: Int, more: Int) {
  require smaller.squared.top() >= 0, fewer >= 0
  claim if fewer <= more and larger.has_doubled(more, smaller) {
    larger.has_doubled(fewer, smaller)
  }

  if fewer <= more { big.power_of_two_is_monotonic(2 * fewer, 2 * more) }
}
