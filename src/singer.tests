// Makes up recordings, and splits them into layers as PROTOCOL.md says, one bit at a time.
import crc
import random

// The samples of one block. They're noise over the whole range, so a misplaced bit is noticed.
pub fn samples(take_id: Int, block: Int) -> List<Int> {
  var rng = random.new(u64((take_id << 20) + block))
  List.filled_by(384, _ => rng.below(1 << 24) - (1 << 23))
}

pub fn pcm(values: [Int]) -> List<u8> {
  values.flat_map(value => [0, 8, 16].map(shift => u8.wrap(value >> shift)))
}

// Each run is a number of samples, and their value.
pub fn pcm_of_runs(runs: [(Size, Int)]) -> List<u8> {
  pcm(runs.flat_map(((count, sample)) => List.filled(count, sample)))
}

pub fn checksum(values: [Int]) -> u32 { crc.crc32(0, pcm(values)) }

pub fn packed(values: [Int], layer: Str, live_bits: Int) -> List<u8> {
  (low, high) = if layer == "upper" { (24 - live_bits, 24) } else { (0, 24 - live_bits) }
  var bytes = List<u8>(), count = 0
  for value in values {
    for place in reverse low..high {
      if count % 8 == 0 { bytes.push(0) }
      bytes[count / 8] |= u8(((value >> place) & 1) << (7 - count % 8))
      count += 1
    }
  }

  bytes
}

// The body of the datagram for one layer of a block. It has the right checksum, unless it's `given`
// another.
pub fn piece(
  layer: Str,
  take_id: Int,
  block: Int,
  values: [Int],
  live_bits: Int = 12,
  given: u32? = none,
) -> List<u8> {
  line = "{layer} {take_id} {block} {given else checksum(values)}\n"
  concat([line, packed(values, layer, live_bits)])
}

// How a take sounds. It's noise, unless all of its samples have one `level`. With `checksum_of`,
// its pieces carry the checksum that they'd have at that level.
pub data Voice { live_bits: Int = 12, level: Int? = none, checksum_of: Int? = none }

pub fn Voice.piece(self, layer: Str, take_id: Int, block: Int) -> List<u8> {
  values = @level.map(level => List.filled(384, level)) else samples(take_id, block)
  given = @checksum_of.map(level => checksum(List.filled(384, level)))
  piece(layer, take_id, block, values, @live_bits, given)
}
