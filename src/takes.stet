// One take, and what the studio knows about it.
import server/store
import ./audio { BlockNumber, Format, Frames, Layer }
import ./refusal { Refusal }
import ./spans { Span, Spans }

const max_rejected_runs = 1024

pub type Take {
  pub readonly format: Format,
  pub readonly length: Frames? = none,     // This is none while the take is live.
  pub readonly exact: Spans = Spans(),     // the blocks that are stored whole
  pub readonly rejected: Spans = Spans(),  // the frames that the producer has given up
  upper: Spans = Spans(),                  // the blocks whose upper bits are stored
  lower: Spans = Spans(),
}

pub Take is store.Row

pub fn Take.new(format: Format) -> Take { Take { format } }

// How many blocks the take has, or may yet have if it's live.
pub fn Take.block_limit(self) -> Int {
  if @length is some(frames) { frames.ceil_div(@format.block_frames()) } else { audio.max_blocks }
}

pub fn Take.end(edit self, length: Frames) {
  if @length is some(known) and known != length { fail Refusal.wrong_length }
  beyond = Span { start: length.ceil_div(@format.block_frames()), end: audio.max_blocks }
  if beyond.start > beyond.end or @upper.overlaps(beyond) or @lower.overlaps(beyond) {
    fail Refusal.wrong_length
  }

  @length = length
}

pub fn Take.check_has_frames(self, frames: Span) {
  length = @length else fail Refusal.still_live
  if frames.end > length { fail Refusal.past_the_end }
}

// ## What has arrived

pub fn Take.mark_exact(edit self, block: BlockNumber) {
  @upper.add(Span.at(block))
  @lower.add(Span.at(block))
  @exact.add(Span.at(block))
}

// Records that `layer` is now the only one stored for the block.
pub fn Take.mark_partial(edit self, block: BlockNumber, layer: Layer) {
  match layer {
    :upper => {
      @upper.add(Span.at(block))
      @lower.remove(block)
    }
    :lower => {
      @lower.add(Span.at(block))
      @upper.remove(block)
    }
  }
}

pub fn Take.is_exact_in(self, frames: Span) -> Bool {
  @exact.covers(@format.blocks_touching(frames))
}

// ## What's missing

// The stretches that are kept, but aren't exact throughout. A live take has none, since it isn't
// old material yet.
pub fn Take.unfinished_frames(self) -> List<Span> {
  length = @length else return []
  @rejected.gaps_in(Span { start: 0, end: length }).filter(frames => not @is_exact_in(frames))
}

pub fn Take.to_request(self, layer: Layer, blocks: Span) -> List<Span> {
  match layer {
    :upper => @upper.gaps_in(blocks)
    :lower => @lower.gaps_in(blocks)
  }
}

// ## Rejecting and erasing

// Whether the frame is part of the take, and the producer hasn't given it up.
pub spec fn Take.keeps(self, frame: Int) -> Bool {
  frame >= 0 and not @rejected.holds(frame) and (@length is none or frame < (@length else 0))
}

pub fn Take.reject(edit self, frames: Span) {
  // Just the frames that were named are given up.
  claim if succeeds {
    every frame: Int {
      @keeps(frame) == ((old self).keeps(frame) and not (frames.start <= frame < frames.end))
    }
  }

  @check_has_frames(frames)
  @rejected.add(frames)
  if @rejected.runs.size > max_rejected_runs { fail Refusal.too_many }
}

// The blocks that the sender needn't keep. It can only send whole blocks, so one that's partly
// rejected has to stay until it's exact.
pub fn Take.erasable(self) -> Spans {
  claim every frame: Int {
    block = frame / @format.block_frames()
    if result.holds(block) and @keeps(frame) { @exact.holds(block) }
  }

  claim every block: Int {
    if @exact.holds(block) { result.holds(block) }
  }

  var erasable = @exact
  for frames in @rejected.runs { erasable.add(@blocks_within(frames)) }
  erasable
}

// The blocks that have no frames but these. The padding in the last block doesn't count.
fn Take.blocks_within(self, frames: Span) -> Span {
  size = @format.block_frames()
  end = if @length == frames.end { frames.end.ceil_div(size) } else { frames.end / size }
  Span { start: frames.start.ceil_div(size), end }
}
