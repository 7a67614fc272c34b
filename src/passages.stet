// An edited passage: cuts from one or more takes, played in turn and joined by crossfades.
import server/store
import ./audio { Frames, TakeId }
import ./refusal { Refusal }
import ./spans { Span, Spans }

const max_cuts = 32

pub type Name = Text where 1 <= it.size <= 32 and it.bytes.all(byte => byte is '!'..='~')

// Passages with lower numbers are collected first.
pub type Priority = Int where 0 <= it <= 9999

// Frames `start` up to `end` of a take. The crossfade from the cut before is centered on the join,
// and reaches `fade` frames to each side of it.
pub data Cut { take_id: TakeId, start: Frames, end: Frames, fade: Frames }

// As the request `passage` takes it, after its crossfade if it has one.
pub fn Cut.to_words(self) -> Text {
  word = "{@take_id}:{@start}-{@end}"
  if @fade == 0 { word } else { "~{@fade} {word}" }
}

// Some frames of a take.
pub data Excerpt { take_id: TakeId, frames: Span }

// The claims are written out, since with a helper in them the proofs about the list's table fail.
pub type Passage { pub readonly cuts: List<Cut> }
  // The first cut has no crossfade before it.
  claim 1 <= @cuts.size <= max_cuts and @cuts[0].fade == 0
  claim every cut in @cuts {
    cut.fade <= cut.start < cut.end and cut.fade <= cut.end - cut.start
  }
  // A cut's two crossfades don't overlap.
  claim every at in 1..@cuts.size {
    @cuts[at - 1].fade + @cuts[at].fade <= @cuts[at - 1].end - @cuts[at - 1].start
  }

pub Passage is store.Row

pub fn Passage.new(take cuts: List<Cut>) -> Passage {
  claim if succeeds { result.cuts == old cuts }

  if cuts.size > max_cuts { fail Refusal.too_many }
  if cuts.is_empty() { fail Refusal.bad_cut }
  for at in 0..cuts.size {
    if not fits_its_fades(cuts, at) { fail Refusal.bad_cut }
  }

  Passage { cuts }
}

fn fade_after(cuts: [Cut], at: Size) -> Frames {
  if at + 1 < cuts.size { cuts[at + 1].fade } else { 0 }
}

// A cut's two crossfades mustn't overlap, and there has to be something to fade in, and to fade
// from.
fn fits_its_fades(cuts: [Cut], at: Size) -> Bool {
  require at < cuts.size

  cut = cuts[at]
  cut.start < cut.end
    and cut.fade + fade_after(cuts, at) <= cut.end - cut.start
    and cut.fade <= cut.start
    and (at > 0 or cut.fade == 0)
}

// Whether a frame of a take is in the passage: inside a cut, or on either side of a crossfade.
pub spec fn Passage.includes(self, take_id: TakeId, frame: Int) -> Bool {
  any at in 0..@cuts.size {
    cut = @cuts[at]
    is_inside = cut.start <= frame < cut.end
    is_fading_in = cut.start - cut.fade <= frame < cut.start + cut.fade
    is_fading_out =
      at + 1 < @cuts.size and cut.end - @cuts[at + 1].fade <= frame < cut.end + @cuts[at + 1].fade
    cut.take_id == take_id and (is_inside or is_fading_in or is_fading_out)
  }
}

// What the passage needs of each cut's take, which is more than the cut if it has a crossfade.
pub fn Passage.excerpts(self) -> List<Excerpt> {
  claim every take_id: TakeId, frame: Int {
    @includes(take_id, frame) == any excerpt in result {
      excerpt.take_id == take_id and excerpt.frames.start <= frame < excerpt.frames.end
    }
  }

  List.filled_by(@cuts.size, at => {
    cut = @cuts[at]
    frames = Span { start: cut.start - cut.fade, end: cut.end + fade_after(@cuts, at) }
    Excerpt { take_id: cut.take_id, frames }
  })
}

pub fn Passage.needs_any(self, take_id: TakeId, frames: Span) -> Bool {
  claim if not result {
    every frame in frames.start..frames.end { not @includes(take_id, frame) }
  }

  @excerpts().any(excerpt => {
    excerpt.take_id == take_id
      and max(excerpt.frames.start, frames.start) < min(excerpt.frames.end, frames.end)
  })
}

// Adds the frames that the passage needs of one take, including those of its crossfades.
pub fn Passage.add_needed(self, take_id: TakeId, edit needed: Spans) {
  claim every frame: Int {
    needed.holds(frame) == ((old needed).holds(frame) or @includes(take_id, frame))
  }

  for excerpt in @excerpts() {
    if excerpt.take_id == take_id { needed.add(excerpt.frames) }
  }
}

// Where a cut starts in the passage. After the last cut, that's the passage's length.
pub spec fn Passage.start_of(self, at: Int) -> Int {
  @cuts[..at.clamp(0, @cuts.size)].sum(cut => cut.end - cut.start)
}

pub fn Passage.length(self) -> Int { @cuts.sum(cut => cut.end - cut.start) }
