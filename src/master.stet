// Plays a passage from the best that's stored, with linear crossfades. Once all of it is exact,
// that's its master.
import ./audio { BlockNumber, Channels, TakeId }
import ./blocks { BlockKey, Quality, Sample, Sound }
import ./passages { Cut, Passage }
import ./spans { Position, Span }
import ./state { State }

data Source { take_id: TakeId, frame: Position }

// What one frame of a passage is made of. `step` counts from 0 up to the crossfade's `length`.
type Mix = only(Source) | crossfade(outgoing: Source, incoming: Source, step: Int, length: Int)

// The blocks that have been played from, and the worst of their qualities.
type BlockCache {
  channels: Channels,
  loaded: Map<BlockKey, Sound> = Map(),
  worst: Quality = :exact,
}

// Some frames of a passage. The quality is the worst of the blocks that they're made from.
pub data Rendering { quality: Quality, samples: List<Int> }

// One channel of a take's frame, if its block is stored as exact.
spec fn exact_sample(state: State, source: Source, channel: Int) -> Int? {
  channels = (try state.takes.row(source.take_id)).format.channels
  block = source.frame * channels / 384
  if not (0 <= channel < channels and block < audio.max_blocks) { return none }
  some(:exact(pcm)) = state.blocks.row((source.take_id, block)) else return none
  blocks.signed_at(pcm, source.frame * channels % 384 + channel)
}

// One channel of a mix, if all that it's made from is stored as exact.
spec fn exact_mix(state: State, mix: Mix?, channel: Int) -> Int? {
  opaque
  match try mix {
    :only(source) => exact_sample(state, source, channel)
    :crossfade(outgoing, incoming, step, length) => {
      if length <= 0 { return none }
      from = try exact_sample(state, outgoing, channel)
      to = try exact_sample(state, incoming, channel)
      from + ((to - from) * (2 * step + 1) + length).floor_div(2 * length)
    }
  }
}

// What the master has, counting samples from the frame `start`. It's none until that's settled.
spec fn master_sample(
  state: State,
  passage: Passage,
  start: Position,
  channels: Channels,
  at: Int,
) -> Int? {
  if not (0 <= at < 1 << 48) { return none }
  exact_mix(state, mix_at(passage, start + at / channels), at % channels)
}

// Whether these bytes are all that one reply has of the master, from the frame `start` on.
pub spec fn is_master(pcm: [u8], state: State, passage: Passage, start: Position) -> Bool {
  recording = state.takes.row(passage.cuts[0].take_id) else return false
  channels = recording.format.channels
  count = min(384, (passage.start_of(passage.cuts.size) - start) * channels)
  pcm.size == 3 * count and every at in 0..count {
    master_sample(state, passage, start, channels, at) == blocks.signed_at(pcm, at)
  }
}

// **What's exact now is what the master will have,** since every change meets this condition.
pub proof fn master_stays(
  pcm: [u8],
  before: State,
  after: State,
  passage: Passage,
  start: Position,
) {
  require after.takes_follow(before) and after.keeps_stored_audio_of(before)

  claim if is_master(pcm, before, passage, start) { is_master(pcm, after, passage, start) }
}

pub proof fn there_is_one_master(
  a: [u8],
  b: [u8],
  state: State,
  passage: Passage,
  start: Position,
) {
  require is_master(a, state, passage, start) and is_master(b, state, passage, start)

  claim a.size == b.size
    and every at in 0..a.size / 3 { blocks.signed_at(a, at) == blocks.signed_at(b, at) }
}

pub fn render(state: State, passage: Passage, frames: Span) -> Rendering {
  claim state.takes.row(passage.cuts[0].take_id) is some(recording)
    and result.samples.size == frames.size() * recording.format.channels
    and if result.quality is :exact {
      every at, sample in result.samples {
        master_sample(state, passage, frames.start, recording.format.channels, at) == sample
      }
    }

  claim every sample in result.samples { -(1 << 23) <= sample < 1 << 23 }

  channels = state.format_of(passage.cuts[0].take_id).channels
  var samples = List<Int>(), cache = BlockCache { channels }
  for at in 0..frames.size() * channels {
    invariant samples.size == at and cache.channels == channels and cache.is_true_to(state)
    invariant if cache.worst is :exact {
      every done, sample in samples {
        master_sample(state, passage, frames.start, channels, done) == sample
      }
    }

    mix = mix_at(passage, frames.start + at / channels)
      else panic("the frames are within the passage")
    samples.push(cache.play(state, mix, at % channels))
  }

  Rendering { quality: cache.worst, samples }
}

// Returns none past the end of the passage.
fn mix_at(passage: Passage, position: Size) -> Mix? {
  // Nothing is played that wasn't checked before the passage was called finished.
  claim match result {
    some(:only(source)) => passage.includes(source.take_id, source.frame)
    some(:crossfade(outgoing, incoming, step, length)) => 0 <= step < length
      and passage.includes(outgoing.take_id, outgoing.frame)
      and passage.includes(incoming.take_id, incoming.frame)
    none => position >= passage.start_of(passage.cuts.size)
  }

  // Each crossfade is played whole, and the rest of each cut is played by itself.
  claim every at in 0..passage.cuts.size {
    plays_cut(result, passage, at, position - passage.start_of(at))
  }

  cuts = passage.cuts
  var offset = position  // from the start of the cut
  for at, cut in cuts {
    invariant offset == position - passage.start_of(at)

    // Crossfades don't overlap, so none reaches back past the one before it.
    prove every later in at + 1..cuts.size {
      passage.start_of(later) - cuts[later].fade >= passage.start_of(at + 1) - cuts[at + 1].fade
    }

    if at > 0 and offset < cut.fade { return crossfade(cuts[at - 1], cut, offset) }
    past_end = offset - (cut.end - cut.start)
    if at + 1 < cuts.size and -cuts[at + 1].fade <= past_end < 0 {
      return crossfade(cut, cuts[at + 1], past_end)
    }

    if past_end < 0 {
      return :only(Source { take_id: cut.take_id, frame: cut.start + offset })
    }

    offset = past_end
  }

  none
}

// Whether `mix` is right for the frame that's `offset` from the start of a cut. It says nothing of
// frames before the cut's crossfade, or from the next one on.
spec fn plays_cut(mix: Mix?, passage: Passage, at: Int, offset: Int) -> Bool {
  cut = passage.cuts.get(at) else return true
  fade_out = passage.cuts.get(at + 1)?.fade else 0
  if -cut.fade <= offset < cut.fade {
    before = passage.cuts.get(at - 1) else return false
    mix is some(:crossfade(outgoing, incoming, step, length))
      and outgoing.take_id == before.take_id
      and outgoing.frame == before.end + offset
      and incoming.take_id == cut.take_id
      and incoming.frame == cut.start + offset
      and step == cut.fade + offset
      and length == 2 * cut.fade
  } else if cut.fade <= offset < cut.end - cut.start - fade_out {
    mix is some(:only(source))
      and source.take_id == cut.take_id
      and source.frame == cut.start + offset
  } else {
    true
  }
}

// `offset` is from the join, so it's negative in the first half of the crossfade.
fn crossfade(before: Cut, after: Cut, offset: Int) -> Mix {
  require -min(before.end, after.start) <= offset < after.fade

  outgoing = Source { take_id: before.take_id, frame: before.end + offset }
  incoming = Source { take_id: after.take_id, frame: after.start + offset }
  :crossfade(outgoing, incoming, after.fade + offset, 2 * after.fade)
}

// Each gain is taken at the middle of its frame, so the fade is symmetric. Halves round up.
fn blend(outgoing: Sample, incoming: Sample, step: Int, length: Int) -> Int {
  require 0 <= step < length <= 2 * audio.max_frames

  // A crossfade never clips, and leaves two sides that agree untouched.
  claim min(outgoing, incoming) <= result <= max(outgoing, incoming)

  outgoing + ((incoming - outgoing) * (2 * step + 1) + length).floor_div(2 * length)
}

// Each block has the cache's channels, and is stored as exact if the cache says so.
spec fn BlockCache.is_true_to(self, state: State) -> Bool {
  every key, sound in @loaded {
    state.takes.row(key.0)?.format.channels == @channels
      and if sound.quality is :exact {
        state.blocks.row(key) is some(:exact(pcm)) and pcm == sound.pcm
      }
  }
}

fn BlockCache.play(edit self, state: State, mix: Mix, channel: Size) -> Sample {
  proved require @is_true_to(state) and channel < @channels
  proved require if mix is :crossfade(_, _, step, length) {
    0 <= step < length <= 2 * audio.max_frames
  }

  claim @is_true_to(state)
  claim if @worst is :exact {
    old @worst is :exact and exact_mix(state, mix, channel) == result
  }

  match mix {
    :only(source) => @read(state, source, channel)
    :crossfade(outgoing, incoming, step, length) =>
      blend(@read(state, outgoing, channel), @read(state, incoming, channel), step, length)
  }
}

fn BlockCache.read(edit self, state: State, source: Source, channel: Size) -> Sample {
  proved require @is_true_to(state) and channel < @channels

  claim @is_true_to(state)
  claim if @worst is :exact {
    old @worst is :exact and exact_sample(state, source, channel) == result
  }

  first = source.frame * @channels
  block = BlockNumber.of(first / audio.block_samples) else panic("a passage lies within its takes")
  key = (source.take_id, block)
  channels = @channels
  sound = @loaded.get_or_insert_by(key, () => {
    format = state.format_of(source.take_id)
    if format.channels != channels { panic("a passage's takes have the same channels") }
    blocks.sound_of(state.blocks.get(key), format)
  })

  @worst = @worst.or_worse(sound.quality)
  blocks.sample_at(sound.pcm, first % audio.block_samples + channel)
}
