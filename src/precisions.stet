// The numbers of fractional bits to compare.
import ./word { Bits }

pub data Precisions { bits: List<Bits> }
  where bits.size >= 2,
    every later in 0..bits.size {
      every earlier in 0..later { bits[earlier] < bits[later] }
    }

pub fn Precisions.finest(self) -> Bits { @bits[@bits.size - 1] }
pub fn Precisions.coarser(self) -> [Bits] { @bits[..@bits.size - 1] }

pub Precisions is Shown, FromText {
  misfit = "must be two or more different numbers of bits, such as 16,32,64"

  fn text(self) -> Text { @bits.map(count => "{count}").join(",") }

  fn read(text: Str) -> Precisions? {
    // No precision is dropped, since it might be the cheapest, and none is made up.
    claim if result is some(precisions) {
      every count: Bits { precisions.bits.has(count) == lists(text.parts(','), count) }
    }

    // A list is only refused if an item isn't a count of bits, or they're all the same.
    claim if result is none {
      (any item in text.parts(',') { not is_count(item) }) or every one: Bits, other: Bits {
        if lists(text.parts(','), one) and lists(text.parts(','), other) { one == other }
      }
    }

    var bits = List<Bits>()
    for item in text.split(',') {
      invariant bits.size <= text.parts(',').size
        and _rest.remaining() == text.parts(',')[bits.size..]
      invariant every at, count in bits { parsed_int(text.parts(',')[at].trim()) == count }

      bits.push(try Bits.of(try item.trim().to_int()))
    }

    prove every count: Bits { bits.has(count) == lists(text.parts(','), count) }
    bits.sort()
    bits.dedup()
    if bits.size < 2 { return none }
    Precisions { bits }
  }
}

spec fn lists(items: [List<u8>], count: Int) -> Bool {
  any item in items { parsed_int(item.trim()) == count }
}

spec fn is_count(item: [u8]) -> Bool {
  parsed_int(item.trim()) is some(count) and 0 <= count <= 0xffff_ffff
}

expect Precisions.read("64, 0,16,64") == Precisions { bits: [0, 16, 64] }

test "there has to be something to compare" {
  expect Precisions.read(each("", "8", "8,8", "8,", "8,-1", "8,1.5", "8,4294967296")) is none
}
