// One take, and what the studio knows about it.
import server/store
import ./audio { BlockNumber, Format, Frames, Layer }
import ./link
import ./refusal { Refusal }
import ./spans { Span, Spans }

const max_rejected_runs = 1024

pub type Take {
  pub readonly format: Format,
  pub readonly length: Frames? = none,     // This is none while the take is live.
  pub readonly exact: Spans = Spans(),     // the blocks that are stored whole
  pub readonly rejected: Spans = Spans(),  // the frames that the producer has given up
  pub readonly upper: Spans = Spans(),     // the blocks whose upper bits are stored
  lower: Spans = Spans(),
  lost: Spans = Spans(),  // the blocks that can't be supplied, or that disagreed or were damaged
}

pub Take is store.Row

pub fn Take.new(format: Format) -> Take { Take { format } }

// What's settled about a take stays so: its format, its length, and what's exact or rejected.
pub spec fn Take.follows(self, earlier: Take) -> Bool {
  @format == earlier.format
    and (earlier.length is none or @length == earlier.length)
    and @exact.holds_all_of(earlier.exact)
    and @rejected.holds_all_of(earlier.rejected)
}

// How many blocks the take has, or may yet have if it's live.
pub fn Take.block_limit(self) -> Int {
  if @length is some(frames) { frames.ceil_div(@format.block_frames()) } else { audio.max_blocks }
}

// How many blocks there are up to the last one of which anything has arrived.
pub fn Take.blocks_so_far(self) -> Int { max(@upper.end(), @lower.end()) }

pub fn Take.end(edit self, length: Frames) {
  if @length is some(known) and known != length { fail Refusal.wrong_length }
  blocks = length.ceil_div(@format.block_frames())
  if blocks < @blocks_so_far() or blocks > audio.max_blocks { fail Refusal.wrong_length }
  @length = length
}

pub fn Take.check_has_frames(self, frames: Span) {
  length = @length else fail Refusal.still_live
  if frames.end > length { fail Refusal.past_the_end }
}

// ## What has arrived

pub fn Take.mark_exact(edit self, block: BlockNumber) {
  @upper.add(Span.at(block))
  @lower.add(Span.at(block))
  @exact.add(Span.at(block))
}

pub fn Take.mark_partial(edit self, block: BlockNumber, layer: Layer) {
  match layer {
    :upper => @upper.add(Span.at(block))
    :lower => @lower.add(Span.at(block))
  }
}

pub spec fn Take.has_exact(self, frame: Int) -> Bool {
  @exact.holds(frame * @format.channels / audio.block_samples)
}

pub fn Take.is_exact_in(self, frames: Span) -> Bool {
  claim if frames.start < frames.end {
    result == every frame in frames.start..frames.end { @has_exact(frame) }
  }

  prove every block in @format.blocks_touching(frames).start..@format.blocks_touching(frames).end {
    frame = max(frames.start, block * @format.block_frames())
    if frames.start < frames.end {
      frames.start <= frame < frames.end and @has_exact(frame) == @exact.holds(block)
    }
  }

  @exact.covers(@format.blocks_touching(frames))
}

// ## What's missing

// Whether every frame that the producer hasn't rejected is exact.
pub spec fn Take.has_all_kept(self) -> Bool {
  every frame: Int {
    if @keeps(frame) { @has_exact(frame) }
  }
}

// The stretches that are kept, but aren't exact throughout. A live take has none, since it isn't
// old material yet.
pub fn Take.unfinished_frames(self) -> List<Span> {
  claim result.is_empty() == (@length is none or @has_all_kept())

  length = @length else return []
  @rejected.gaps_in(Span { start: 0, end: length }).filter(frames => not @is_exact_in(frames))
}

// ## What's still wanted

// The blocks that can be asked for. What's still wanted is whatever the studio lacks of them.
type Obtainable { runs: List<Span> }

// Lost blocks are left out, or asking for them over and over could take all the spare capacity.
fn Take.obtainable(self, blocks: Span) -> Obtainable { Obtainable { runs: @lost.gaps_in(blocks) } }

fn Obtainable.lacking_from(self, had: Spans) -> List<Span> {
  @runs.flat_map(run => had.gaps_in(run))
}

// `left` calls this three times for each stretch that's kept, and is 5% slower if it isn't inline.
inline fn Obtainable.count_lacking_from(self, had: Spans) -> Size {
  amount(@runs.sum(run => i128(had.count_lacking(run))))
}

pub fn Take.to_request(self, layer: Layer, blocks: Span) -> List<Span> {
  match layer {
    :upper => @obtainable(blocks).lacking_from(@upper)
    :lower => @obtainable(blocks).lacking_from(@lower)
  }
}

// How many blocks are kept, and neither exact nor lost.
pub fn Take.count_wanted(self) -> Int {
  if @length is none { fail Refusal.still_live }
  @obtainable(Span { start: 0, end: @block_limit() }).count_lacking_from(@erasable())
}

// Counts of blocks that aren't exact. Those that don't count as lost are `missing` without their
// upper bits and `rough` with them, and `bytes` is what the layers that they lack cost to send.
pub data Shortfall { missing: Size = 0, rough: Size = 0, lost: Size = 0, bytes: Size = 0 }

fn amount(total: i128) -> Size { Size.of(total) else panic("each block is counted just once") }

pub fn Shortfall.add(edit self, other: Shortfall) {
  @missing = amount(@missing + other.missing)
  @rough = amount(@rough + other.rough)
  @lost = amount(@lost + other.lost)
  @bytes = amount(@bytes + other.bytes)
}

pub fn Take.shortfall_in(self, blocks: Span) -> Shortfall {
  obtainable = @obtainable(blocks)
  inexact = obtainable.count_lacking_from(@exact)
  uppers = obtainable.count_lacking_from(@upper)
  lowers = obtainable.count_lacking_from(@lower)
  bytes = i128(uppers) * link.piece_cost(@format, :upper)
    + i128(lowers) * link.piece_cost(@format, :lower)
  Shortfall {
    missing: uppers,
    rough: amount(inexact - uppers),
    lost: amount(@exact.count_lacking(blocks) - inexact),
    bytes: amount(bytes),
  }
}

// ## What's lost

pub fn Take.mark_lost(edit self, blocks: Span) {
  if blocks.end > @block_limit() { fail Refusal.past_the_end }
  @lost.add(blocks)
}

pub fn Take.mark_block_lost(edit self, block: BlockNumber) { @lost.add(Span.at(block)) }

pub fn Take.mark_found(edit self) { @lost = Spans() }

pub fn Take.mark_readable(edit self, block: BlockNumber) { @lost.remove(Span.at(block)) }

// Whether some of these frames can't become exact, because they count as lost.
pub fn Take.is_stuck_in(self, frames: Span) -> Bool {
  blocks = @format.blocks_touching(frames)
  @lost.overlaps(blocks) and @exact.gaps_in(blocks).any(gap => @lost.overlaps(gap))
}

// ## Rejecting and erasing

// Whether the frame is part of the take, and the producer hasn't given it up.
pub spec fn Take.keeps(self, frame: Int) -> Bool {
  frame >= 0 and not @rejected.holds(frame) and (@length is none or frame < (@length else 0))
}

// Only frames of a take that has ended are ever rejected.
pub spec fn Take.rejects_within_length(self) -> Bool {
  every frame: Int {
    if @rejected.holds(frame) { @length is some(length) and frame < length }
  }
}

// Whether the block is exact, or is part of the take and has had every frame rejected.
pub spec fn Take.may_erase(self, block: Int) -> Bool {
  size = if @format.channels == 1 { 384 } else { 192 }
  length = @length else 0
  @exact.holds(block)
    or (0 <= block * size < length
      and every frame in block * size..min(block * size + size, length) { @rejected.holds(frame) })
}

pub fn Take.reject(edit self, frames: Span) {
  // Just the frames that were named are given up.
  claim if succeeds {
    every frame: Int {
      @keeps(frame) == ((old self).keeps(frame) and not (frames.start <= frame < frames.end))
    }
  }

  @check_has_frames(frames)
  @rejected.add(frames)
  if @rejected.runs.size > max_rejected_runs { fail Refusal.too_many }
}

// Rejects every frame but those that are needed.
pub fn Take.trim(edit self, needed: Spans) {
  claim if succeeds {
    every frame: Int {
      @rejected.holds(frame)
        == (old @rejected.holds(frame) or ((old self).keeps(frame) and not needed.holds(frame)))
    }
  }

  claim if succeeds { @length is not none and not needed.runs.is_empty() }

  length = @length else fail Refusal.still_live
  if needed.runs.is_empty() { fail Refusal.unused }
  for frames in needed.gaps_in(Span { start: 0, end: length }) { @rejected.add(frames) }

  // The runs are only counted now, since a later gap may join up earlier rejections.
  if @rejected.runs.size > max_rejected_runs { fail Refusal.too_many }
}

// The blocks that the sender needn't keep. It can only send whole blocks, so one that's partly
// rejected has to stay until it's exact.
pub fn Take.erasable(self) -> Spans {
  claim every frame: Int {
    block = frame / @format.block_frames()
    if result.holds(block) and @keeps(frame) { @exact.holds(block) }
  }

  claim every block: Int {
    if @exact.holds(block) { result.holds(block) }
  }

  claim every block: Int {
    if @rejects_within_length() { result.holds(block) == @may_erase(block) }
  } by {
    rejected_block_is_within_a_run(self, block)
  }

  var erasable = @exact
  for done, frames in @rejected.runs {
    invariant every block: Int {
      erasable.holds(block) == (@exact.holds(block) or @is_within_first_runs(block, done))
    }

    erasable.add(@blocks_within(frames))
  }

  erasable
}

// The blocks that have no frames but these. The padding in the last block doesn't count.
fn Take.blocks_within(self, frames: Span) -> Span {
  size = @format.block_frames()
  end = if @length == frames.end { frames.end.ceil_div(size) } else { frames.end / size }
  Span { start: frames.start.ceil_div(size), end }
}

// Whether the block is within one of the first `count` runs of rejected frames.
spec fn Take.is_within_first_runs(self, block: Int, count: Int) -> Bool {
  any at in 0..min(count, @rejected.runs.size) {
    blocks = @blocks_within(@rejected.runs[at])
    blocks.start <= block < blocks.end
  }
}

proof fn rejected_block_is_within_a_run(recording: Take, block: Int) {
  require recording.rejects_within_length()

  spec runs = recording.rejected.runs
  claim recording.may_erase(block)
    == (recording.exact.holds(block) or recording.is_within_first_runs(block, runs.size))

  size = recording.format.block_frames()
  length = recording.length else 0
  prove every run in runs { recording.rejected.holds(run.end - 1) and run.end <= length }
  spans.stretch_is_in_one_run(recording.rejected, block * size, min(block * size + size, length))
}
