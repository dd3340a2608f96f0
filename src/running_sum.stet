// A sum of many fractions, whose own fraction would be too long to work with.
import big { Integer }
import ./bounds { Bounds }
import ./fraction { Fraction }
import ./ratio { Ratio, sums_regroup }
import ./tally { Tally }

// How a sum is kept short.
pub type Method =
  | rounding(bits: Size)  // This takes little memory, but a sum that's been rounded isn't exact.
  | merging               // This is exact, but takes memory for each different key.

// Like terms share a key.
pub data Term { key: Integer, value: Fraction }

pub type RunningSum = rounded(Bounds, bits: Size) | merged(Tally)

pub spec fn RunningSum.comes_to(self, exact: Ratio) -> Bool {
  opaque
  match self {
    :rounded(found, _) => found.encloses(exact)
    :merged(groups) => groups.comes_to(exact)
  }
}

pub fn RunningSum.new(first: Fraction, method: Method) -> RunningSum {
  claim result.comes_to(Ratio.of(first))

  match method {
    :rounding(bits) => :rounded(Bounds.exactly(first), bits)
    :merging => :merged(Tally(first))
  }
}

pub fn RunningSum.add(edit self, key: Integer, value: Fraction) {
  claim every exact: Ratio {
    if (old self).comes_to(exact) { @comes_to(exact.plus(Ratio.of(value))) }
  }

  match edit self {
    :rounded(found, bits) => found = found.plus(value, bits)
    :merged(groups) => groups.add(key, value)
  }
}

// Adds `after` and subtracts `before`.
pub fn RunningSum.add_change(edit self, before: Term, after: Term) {
  spec change = Ratio.of(after.value).plus(Ratio.of(before.value).negated())
  claim every exact: Ratio {
    if (old self).comes_to(exact) { @comes_to(exact.plus(change)) }
  } by {
    sums_regroup(exact, Ratio.of(after.value), Ratio.of(before.value).negated())
  }

  match edit self {
    :rounded(found, bits) => {
      // Subtracting before any rounding leaves exactly 0 if nothing has changed.
      difference = after.value.minus(before.value)
      found = found.plus(difference, bits)
    }
    :merged(groups) => {
      groups.add(after.key, after.value)
      groups.add(before.key, before.value.negated())
    }
  }
}

// A merged sum is rounded to `bits` here. A rounded one keeps the bits that it was added up with.
pub fn RunningSum.enclose(self, bits: Size) -> Bounds {
  claim every exact: Ratio {
    if @comes_to(exact) { result.encloses(exact) }
  }

  match self {
    :rounded(found, _) => found
    :merged(groups) => groups.enclose(bits)
  }
}
