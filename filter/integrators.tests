import random
import ./plain { plain_effect, plain_registers }
import ./settings { Stages }

fn agrees(before: Registers, bytes: [u8], start: Int, end: Int, stages: Stages) -> Bool {
  var fast = Integrators { registers: before }
  match stages {
    1 => fast.add_bits<1>(bytes, start, end)
    2 => fast.add_bits<2>(bytes, start, end)
    3 => fast.add_bits<3>(bytes, start, end)
    4 => fast.add_bits<4>(bytes, start, end)
    5 => fast.add_bits<5>(bytes, start, end)
    else => fast.add_bits<6>(bytes, start, end)
  }

  fast.registers[..stages] == plain_registers(before, bytes, start, end)[..stages]
}

test "any bits go into any registers as they would one at a time" (
  before: Registers,
  bytes: [u8],
  cuts: (u16, u16),
  stages: Stages,
) {
  a = Int(cuts.0) % (8 * bytes.size + 1)
  b = Int(cuts.1) % (8 * bytes.size + 1)
  expect agrees(before, bytes, min(a, b), max(a, b), stages)
}

test "every alignment and length is right, up to the buffer's last byte" {
  stages = each(4, 6)
  var rng = random.new(7)
  bytes = each(rng.bytes(26), List.filled(26, u8(0xff)))
  for start in 0..8 {
    for end in start..=8 * bytes.size {
      before = [rng.next(), rng.next(), rng.next(), rng.next(), rng.next(), rng.next()]
      expect agrees(before, bytes, start, end, stages)
      expect agrees(before, bytes[..end.ceil_div(8)], start, end, stages)
    }
  }
}

test "long runs are right at every alignment of both ends" {
  stages = each(1..=6)
  var rng = random.new(8)
  bytes = rng.bytes(1100)
  for start in 0..8 {
    for near in [min_bits_for_vectors, 512, 4096, 8192] {
      for end in near - 9..near + 18 {
        before = [rng.next(), rng.next(), rng.next(), rng.next(), rng.next(), rng.next()]
        expect agrees(before, bytes[..end.ceil_div(8)], start, end, stages)
      }
    }
  }
}

test "every entry of the byte table is right" {
  for place in 0..8 {
    for byte in 0..256 {
      expect agrees([0; 6], (u64(byte) << (8 * place)).be_bytes(), 0, 64, 6)
    }
  }
}

test "the fullest word fits the packed fields" {
  fullest = plain_effect([0xff; 8])
  expect fullest == [64, 2_080, 45_760, 766_480, 10_424_128, 119_877_472]
  expect Packed.of(fullest).unpack() == fullest
}
