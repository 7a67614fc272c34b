// The units that audio is measured in. A sample has 24 bits, a frame has one sample for each
// channel, and a block is the samples that travel and are stored together.
import ./spans { Span }

pub const sample_bits = 24
pub const block_samples = 384  // A whole block fits in one datagram.

// A take can last over two hours in mono at 48 kHz.
pub const max_blocks = 1 << 20
pub const max_frames = max_blocks * block_samples

pub type TakeId = Int where 1 <= it <= 9999
pub type BlockNumber = Int where 0 <= it < max_blocks
pub type Frames = Int where 0 <= it <= max_frames
pub type SampleRate = Int where 8000 <= it <= 192_000
pub type Channels = Int where 1 <= it <= 2
pub type LayerBits = Int where 1 <= it < sample_bits

// Each sample is split into its upper bits, which are sent live, and its lower bits.
pub type Layer = upper | lower

// `live_bits` is how many of each sample's upper bits are sent live.
pub data Format { rate: SampleRate, channels: Channels, live_bits: LayerBits }

pub fn Format.block_frames(self) -> Int {
  if @channels == 1 { block_samples } else { block_samples / 2 }
}

pub fn Format.bits_in(self, layer: Layer) -> LayerBits {
  match layer {
    :upper => @live_bits
    :lower => sample_bits - @live_bits
  }
}

// The bytes that one layer of a block takes.
pub fn Format.layer_size(self, layer: Layer) -> Int { block_samples / 8 * @bits_in(layer) }

// The blocks that hold any of these frames.
pub fn Format.blocks_touching(self, frames: Span) -> Span {
  Span { start: frames.start / @block_frames(), end: frames.end.ceil_div(@block_frames()) }
}
