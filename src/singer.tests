// Makes up recordings, and splits them into layers as PROTOCOL.md says, one bit at a time.
import crc
import random

// The samples of one block. They're noise over the whole range, so a misplaced bit is noticed.
pub fn samples(take_id: Int, block: Int) -> List<Int> {
  var rng = random.new(u64((take_id << 20) + block))
  List.filled_by(384, _ => rng.below(1 << 24) - (1 << 23))
}

pub fn pcm(values: [Int]) -> List<u8> {
  values.flat_map(value => [0, 8, 16].map(shift => u8.wrap(value >> shift)))
}

pub fn checksum(values: [Int]) -> u32 { crc.crc32(0, pcm(values)) }

pub fn packed(values: [Int], layer: Str, live_bits: Int) -> List<u8> {
  (low, high) = if layer == "upper" { (24 - live_bits, 24) } else { (0, 24 - live_bits) }
  var bytes = List<u8>(), count = 0
  for value in values {
    for place in reverse low..high {
      if count % 8 == 0 { bytes.push(0) }
      bytes[count / 8] |= u8(((value >> place) & 1) << (7 - count % 8))
      count += 1
    }
  }

  bytes
}

// The body of the datagram for one layer of a block.
pub fn piece(layer: Str, take_id: Int, block: Int, values: [Int], live_bits: Int = 12) -> List<u8> {
  concat(["{layer} {take_id} {block} {checksum(values)}\n", packed(values, layer, live_bits)])
}
