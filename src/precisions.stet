// The numbers of fractional bits to compare.
import ./word { Bits }

pub data Precisions { bits: List<Bits> }
  where bits.size >= 2,
    every later in 0..bits.size {
      every earlier in 0..later { bits[earlier] < bits[later] }
    }

pub fn Precisions.finest(self) -> Bits { @bits[@bits.size - 1] }
pub fn Precisions.coarser(self) -> [Bits] { @bits[..@bits.size - 1] }

pub Precisions is Shown, FromText {
  misfit = "must be two or more different numbers of bits, such as 16,32,64"

  fn text(self) -> Text { @bits.map(count => "{count}").join(",") }

  fn read(text: Str) -> Precisions? {
    var bits = List<Bits>()
    for item in text.split(',') { bits.push(try Bits.of(try item.trim().to_int())) }
    bits.sort()
    bits.dedup()
    if bits.size < 2 { return none }
    Precisions { bits }
  }
}

expect Precisions.read("64, 0,16,64") == Precisions { bits: [0, 16, 64] }

test "there has to be something to compare" {
  expect Precisions.read(each("", "8", "8,8", "8,", "8,-1", "8,1.5", "8,4294967296")) is none
}
