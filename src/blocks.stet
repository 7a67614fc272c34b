// Puts a block of samples back together from its two layers of bits.
import crc
import cursor/bits
import ./audio { BlockNumber, Format, Layer, TakeId, block_samples, sample_bits }

const sample_size = sample_bits / 8

pub type Sample = Int where -(1 << 23) <= it < 1 << 23

// A block's samples as a WAV file has them: three bytes each, with the lowest first.
pub type Pcm = List<u8> where it.size == block_samples * sample_size

// One layer of a block. The checksum is of the whole block, as the sender recorded it.
pub data Half { layer: Layer, checksum: u32, packed: List<u8> }

// What one datagram of audio carries.
pub data Piece { take_id: TakeId, block: BlockNumber, half: Half }

pub type BlockKey = (TakeId, BlockNumber)

pub fn Piece.key(self) -> BlockKey { (@take_id, @block) }

pub type Block = partial(Half) | exact(Pcm)

// **Exact means checked.** Whether a block may be stored as `kept`, if the studio had `held` and
// then received `pieces`. To become exact it needs both layers, each sent with its samples' CRC-32.
pub spec fn comes_from(kept: Block?, held: Block?, pieces: [Piece], key: BlockKey) -> Bool {
  opaque
  kept == held or match kept {
    some(:exact(pcm)) => every layer: Layer {
      was_sent(held, pieces, key, layer, crc.crc32(0, pcm))
    }
    some(:partial(half)) => was_sent(held, pieces, key, half.layer, half.checksum)
    none => false
  }
}

spec fn was_sent(
  held: Block?,
  pieces: [Piece],
  key: BlockKey,
  layer: Layer,
  checksum: u32,
) -> Bool {
  (held is some(:partial(half)) and half.layer == layer and half.checksum == checksum)
    or any piece in pieces {
      (piece.take_id, piece.block) == key
        and piece.half.layer == layer
        and piece.half.checksum == checksum
    }
}

// Whether the samples have this layer's checksum, and every one of its bits.
pub spec fn Half.is_part_of(self, pcm: Pcm, format: Format) -> Bool {
  opaque
  crc.crc32(0, pcm) == @checksum and every at in 0..384 {
    word = word_at(pcm, at)
    step = 1 << (24 - format.live_bits)
    @bits_of(at, format) == if @layer is :upper { word / step } else { word % step }
  }
}

// A sample's 24 bits, as an unsigned number.
spec fn word_at(pcm: [u8], at: Int) -> Int {
  if at < 0 or 3 * at + 3 > pcm.size { return 0 }
  pcm[3 * at] + 256 * pcm[3 * at + 1] + 65_536 * pcm[3 * at + 2]
}

// The same in two's complement.
pub spec fn signed_at(pcm: [u8], at: Int) -> Int {
  word = word_at(pcm, at)
  if word < 1 << 23 { word } else { word - (1 << 24) }
}

// What this layer has of one sample.
spec fn Half.bits_of(self, at: Int, format: Format) -> Int {
  width = if @layer is :upper { format.live_bits } else { 24 - format.live_bits }
  bits.number_at(@packed, at * width, width)
}

// What a later piece does to a block of which one layer is stored.
pub type Outcome = completes(Pcm) | repeats | disagrees

// Nobody here can tell which of two pieces is right, so the one that's `held` always stands.
pub fn combine(format: Format, held: Half, arrived: Half) -> Outcome {
  // A block is exact only with both layers, and only if it matches the checksum sent with each.
  claim if result is :completes(pcm) {
    held.layer != arrived.layer
      and crc.crc32(0, pcm) == held.checksum
      and held.checksum == arrived.checksum
      and held.is_part_of(pcm, format)
  }

  if arrived == held { return :repeats }
  if held.layer == arrived.layer or held.checksum != arrived.checksum { return :disagrees }
  first = held.unpack(format)
  second = arrived.unpack(format)
  pcm = to_pcm(List.filled_by(block_samples, at => first[at] + second[at]))
  if crc.crc32(0, pcm) == held.checksum { :completes(pcm) } else { :disagrees }
}

// From the worst to the best.
pub type Quality = missing | rough | exact

pub fn Quality.or_worse(self, other: Quality) -> Quality {
  if Int(other) < Int(self) { other } else { self }
}

pub data Sound { quality: Quality, pcm: Pcm }

// A rough block has zeros in place of its lower bits, and one without its upper bits is silence.
pub fn sound_of(stored: Block?, format: Format) -> Sound {
  match stored {
    some(:exact(pcm)) => Sound { quality: :exact, pcm }
    some(:partial(half)) if half.layer is :upper => Sound {
      quality: :rough,
      pcm: to_pcm(half.unpack(format)),
    }
    some(:partial(_)) | none => Sound {
      quality: :missing,
      pcm: List.filled(block_samples * sample_size, 0),
    }
  }
}

// Whether the word has this layer's bits of a sample, and zeros in place of the other layer's.
spec fn Half.is_in_place(self, word: Int, at: Int, format: Format) -> Bool {
  step = 1 << (24 - format.live_bits)
  match @layer {
    :upper => word == @bits_of(at, format) * step and 0 <= word <= (1 << 24) - step
    :lower => word == @bits_of(at, format) and 0 <= word < step
  }
}

// Returns this layer's bits of each sample, in their places among the 24.
fn Half.unpack(self, format: Format) -> List<Int> {
  claim result.size == block_samples
  claim every at, word in result { @is_in_place(word, at, format) }

  shift = match @layer {
    :upper => format.bits_in(:lower)
    :lower => 0
  }

  var reader = bits.reader(@packed), words = List<Int>()
  for done in 0..block_samples {
    invariant reader.position == done * format.bits_in(@layer)

    word = reader.unsigned(format.bits_in(@layer)) catch _ {
      panic("a layer's size is checked when it arrives")
    }

    words.push(word << shift)
  }

  words
}

// Keeps the low 24 bits of each number, so it may be a sample or its two's complement.
pub fn to_pcm(samples: [Int]) -> List<u8> {
  claim result.size == samples.size * sample_size
  claim every at, sample in samples {
    if 0 <= sample < 1 << 24 { word_at(result, at) == sample }
  }

  claim every at, sample in samples {
    if -(1 << 23) <= sample < 1 << 23 { signed_at(result, at) == sample }
  }

  var pcm = List<u8>()
  for sample in samples { pcm.extend(u32.wrap(sample).le_bytes()[..sample_size]) }
  pcm
}

pub fn sample_at(pcm: Pcm, index: Int) -> Sample {
  require 0 <= index < block_samples
  claim result == signed_at(pcm, index)

  at = index * sample_size
  Int(i8.wrap(pcm[at + 2])) * 65_536 + Int(pcm[at + 1]) * 256 + pcm[at]
}
