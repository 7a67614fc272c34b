// Plays a passage from its exact blocks, with linear crossfades.
import ./audio { BlockNumber, TakeId }
import ./blocks { Pcm, Sample }
import ./passages { Cut, Passage }
import ./spans { Position, Span }
import ./state { State }

data Source { take_id: TakeId, frame: Position }

// What one frame of a passage is made of. `step` counts from 0 up to the crossfade's `length`.
type Mix = only(Source) | crossfade(outgoing: Source, incoming: Source, step: Int, length: Int)

type BlockCache { loaded: Map<(TakeId, BlockNumber), Pcm> = Map() }

// Returns the samples of some frames of a finished passage.
pub fn render(state: State, passage: Passage, frames: Span) -> List<Int> {
  var samples = List<Int>(), cache = BlockCache {}
  for position in frames.start..frames.end {
    match mix_at(passage, position) else panic("the frames are within the passage") {
      :only(source) => for sample in cache.read_frame(state, source) { samples.push(sample) }
      :crossfade(outgoing, incoming, step, length) => {
        fading_in = cache.read_frame(state, incoming)
        for channel, sample in cache.read_frame(state, outgoing) {
          other = fading_in.get(channel) else panic("a passage's takes have the same channels")
          samples.push(blend(sample, other, step, length))
        }
      }
    }
  }

  samples
}

// Returns none past the end of the passage.
fn mix_at(passage: Passage, position: Size) -> Mix? {
  // Nothing is played that wasn't checked before the passage was called finished.
  claim match result {
    some(:only(source)) => passage.includes(source.take_id, source.frame)
    some(:crossfade(outgoing, incoming, step, length)) => 0 <= step < length
      and passage.includes(outgoing.take_id, outgoing.frame)
      and passage.includes(incoming.take_id, incoming.frame)
    none => true
  }

  cuts = passage.cuts
  var offset = position  // from the start of the cut
  for at, cut in cuts {
    if at > 0 and offset < cut.fade { return crossfade(cuts[at - 1], cut, offset) }
    past_end = offset - (cut.end - cut.start)
    if at + 1 < cuts.size and -cuts[at + 1].fade <= past_end < 0 {
      return crossfade(cut, cuts[at + 1], past_end)
    }

    if past_end < 0 {
      return :only(Source { take_id: cut.take_id, frame: cut.start + offset })
    }

    offset = past_end
  }

  none
}

// `offset` is from the join, so it's negative in the first half of the crossfade.
fn crossfade(before: Cut, after: Cut, offset: Int) -> Mix {
  require -min(before.end, after.start) <= offset < after.fade

  outgoing = Source { take_id: before.take_id, frame: before.end + offset }
  incoming = Source { take_id: after.take_id, frame: after.start + offset }
  :crossfade(outgoing, incoming, after.fade + offset, 2 * after.fade)
}

// Each gain is taken at the middle of its frame, so the fade is symmetric. Halves round up.
fn blend(outgoing: Sample, incoming: Sample, step: Int, length: Int) -> Int {
  require 0 <= step < length <= 2 * audio.max_frames

  // A crossfade never clips, and leaves two sides that agree untouched.
  claim min(outgoing, incoming) <= result <= max(outgoing, incoming)

  outgoing + ((incoming - outgoing) * (2 * step + 1) + length).floor_div(2 * length)
}

fn BlockCache.read_frame(edit self, state: State, source: Source) -> List<Sample> {
  format = state.format_of(source.take_id)
  block = BlockNumber.of(source.frame / format.block_frames())
    else panic("a passage lies within its takes")
  key = (source.take_id, block)
  pcm = @loaded.get_or_insert_by(key, () => {
    some(:exact(stored)) = state.blocks.get(key) else panic("a finished passage's blocks are exact")
    stored
  })

  first = source.frame % format.block_frames() * format.channels
  List.filled_by(format.channels, channel => blocks.sample_at(pcm, first + channel))
}
