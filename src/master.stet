// Plays a passage from the best that's stored, with linear crossfades. Once all of it is exact,
// that's its master.
import ./audio { BlockNumber, TakeId }
import ./blocks { Quality, Sample, Sound }
import ./passages { Cut, Passage }
import ./spans { Position, Span }
import ./state { State }

data Source { take_id: TakeId, frame: Position }

// What one frame of a passage is made of. `step` counts from 0 up to the crossfade's `length`.
type Mix = only(Source) | crossfade(outgoing: Source, incoming: Source, step: Int, length: Int)

// The blocks that have been played from, and the worst of their qualities.
type BlockCache { loaded: Map<(TakeId, BlockNumber), Sound> = Map(), worst: Quality = :exact }

// Some frames of a passage. The quality is the worst of the blocks that they're made from.
pub data Rendering { quality: Quality, samples: List<Int> }

pub fn render(state: State, passage: Passage, frames: Span) -> Rendering {
  var samples = List<Int>(), cache = BlockCache {}
  for position in frames.start..frames.end {
    match mix_at(passage, position) else panic("the frames are within the passage") {
      :only(source) => for sample in cache.read_frame(state, source) { samples.push(sample) }
      :crossfade(outgoing, incoming, step, length) => {
        fading_in = cache.read_frame(state, incoming)
        for channel, sample in cache.read_frame(state, outgoing) {
          other = fading_in.get(channel) else panic("a passage's takes have the same channels")
          samples.push(blend(sample, other, step, length))
        }
      }
    }
  }

  Rendering { quality: cache.worst, samples }
}

// Returns none past the end of the passage.
fn mix_at(passage: Passage, position: Size) -> Mix? {
  // Nothing is played that wasn't checked before the passage was called finished.
  claim match result {
    some(:only(source)) => passage.includes(source.take_id, source.frame)
    some(:crossfade(outgoing, incoming, step, length)) => 0 <= step < length
      and passage.includes(outgoing.take_id, outgoing.frame)
      and passage.includes(incoming.take_id, incoming.frame)
    none => position >= passage.start_of(passage.cuts.size)
  }

  // Each crossfade is played whole, and the rest of each cut is played by itself.
  claim every at in 0..passage.cuts.size {
    plays_cut(result, passage, at, position - passage.start_of(at))
  }

  cuts = passage.cuts
  var offset = position  // from the start of the cut
  for at, cut in cuts {
    invariant offset == position - passage.start_of(at)

    // Crossfades don't overlap, so none reaches back past the one before it.
    prove every later in at + 1..cuts.size {
      passage.start_of(later) - cuts[later].fade >= passage.start_of(at + 1) - cuts[at + 1].fade
    }

    if at > 0 and offset < cut.fade { return crossfade(cuts[at - 1], cut, offset) }
    past_end = offset - (cut.end - cut.start)
    if at + 1 < cuts.size and -cuts[at + 1].fade <= past_end < 0 {
      return crossfade(cut, cuts[at + 1], past_end)
    }

    if past_end < 0 {
      return :only(Source { take_id: cut.take_id, frame: cut.start + offset })
    }

    offset = past_end
  }

  none
}

// Whether `mix` is right for the frame that's `offset` from the start of a cut. It says nothing of
// frames before the cut's crossfade, or from the next one on.
spec fn plays_cut(mix: Mix?, passage: Passage, at: Int, offset: Int) -> Bool {
  cut = passage.cuts.get(at) else return true
  fade_out = passage.cuts.get(at + 1)?.fade else 0
  if -cut.fade <= offset < cut.fade {
    before = passage.cuts.get(at - 1) else return false
    mix is some(:crossfade(outgoing, incoming, step, length))
      and outgoing.take_id == before.take_id
      and outgoing.frame == before.end + offset
      and incoming.take_id == cut.take_id
      and incoming.frame == cut.start + offset
      and step == cut.fade + offset
      and length == 2 * cut.fade
  } else if cut.fade <= offset < cut.end - cut.start - fade_out {
    mix is some(:only(source))
      and source.take_id == cut.take_id
      and source.frame == cut.start + offset
  } else {
    true
  }
}

// `offset` is from the join, so it's negative in the first half of the crossfade.
fn crossfade(before: Cut, after: Cut, offset: Int) -> Mix {
  require -min(before.end, after.start) <= offset < after.fade

  outgoing = Source { take_id: before.take_id, frame: before.end + offset }
  incoming = Source { take_id: after.take_id, frame: after.start + offset }
  :crossfade(outgoing, incoming, after.fade + offset, 2 * after.fade)
}

// Each gain is taken at the middle of its frame, so the fade is symmetric. Halves round up.
fn blend(outgoing: Sample, incoming: Sample, step: Int, length: Int) -> Int {
  require 0 <= step < length <= 2 * audio.max_frames

  // A crossfade never clips, and leaves two sides that agree untouched.
  claim min(outgoing, incoming) <= result <= max(outgoing, incoming)

  outgoing + ((incoming - outgoing) * (2 * step + 1) + length).floor_div(2 * length)
}

fn BlockCache.read_frame(edit self, state: State, source: Source) -> List<Sample> {
  format = state.format_of(source.take_id)
  block = BlockNumber.of(source.frame / format.block_frames())
    else panic("a passage lies within its takes")
  key = (source.take_id, block)
  sound = @loaded.get_or_insert_by(key, () => blocks.sound_of(state.blocks.get(key), format))
  @worst = @worst.or_worse(sound.quality)

  first = source.frame % format.block_frames() * format.channels
  List.filled_by(format.channels, channel => blocks.sample_at(sound.pcm, first + channel))
}
