// How far apart two runs are, and have been. The `fine` one has at least as many fractional bits as
// the `coarse` one.
import ./distance { Distance, are_apart, largest_gap, worst_gap }
import ./fraction { Fraction }
import ./run { Run }

pub fn distance_now(coarse: Run, fine: Run) -> Distance {
  claim if coarse.steps == 0 and fine.steps == 0 { is_furthest(result, coarse, fine, 1) }

  Distance.between(coarse.state, coarse.word().fraction_bits, fine.state, fine.word().fraction_bits)
}

// Brings the furthest that two runs have been apart up to date with their latest step.
pub fn furthest(take earlier: Distance, coarse: Run, fine: Run) -> Distance {
  claim if coarse.steps == fine.steps and is_furthest(old earlier, coarse, fine, fine.steps) {
    is_furthest(result, coarse, fine, fine.steps + 1)
  }

  spec extra_bits = fine.word().fraction_bits - coarse.word().fraction_bits
  spec latest = largest_gap(coarse.state.positions, fine.state.positions, extra_bits)

  // The worst gap is now this step's, or the worst of the earlier ones.
  prove if coarse.steps == fine.steps {
    worst_gap_of(coarse, fine, fine.steps + 1)
      == max(worst_gap_of(coarse, fine, fine.steps), latest)
  }

  earlier.max(distance_now(coarse, fine))
}

// Whether some star's places in the two runs were more than the tolerance apart at this step.
pub spec fn has_strayed(coarse: Run, fine: Run, step: Int, tolerance: Fraction) -> Bool {
  coarse.history.get(step) is some(one)
    and fine.history.get(step) is some(other)
    and are_apart(one, coarse.word().fraction_bits, other, fine.word().fraction_bits, tolerance)
}

// Whether `apart` is the furthest that any star's two places have been from each other, over the
// first `count` states of the two runs.
pub spec fn is_furthest(apart: Distance, coarse: Run, fine: Run, count: Int) -> Bool {
  0 <= count <= min(coarse.steps, fine.steps) + 1
    and apart.is_gap(worst_gap_of(coarse, fine, count), fine.word().fraction_bits)
}

pub spec fn worst_gap_of(coarse: Run, fine: Run, count: Int) -> Int {
  extra_bits = fine.word().fraction_bits - coarse.word().fraction_bits
  worst_gap(coarse.history[..count], fine.history[..count], extra_bits)
}
