// All that the studio keeps on disk, and the ways that it can change. A request may be repeated
// when its reply is lost, so making any change twice is the same as making it once.
part state_rules

import server/saved_state
import server/store
import ./audio { Format, Frames, TakeId }
import ./blocks { Block, BlockKey, Piece }
import ./drops { Dropped, DropReason }
import ./lines
import ./link { Rate }
import ./passages { Name, Passage, Priority }
import ./refusal { Refusal }
import ./spans { Span, Spans }
import ./takes { Take }

const max_passages = 256

// The take that's being sung, and how much of the sender's link is set aside for it.
pub data Live { take_id: TakeId, reserve: Rate }

// An entry in the producer's list. Its revision changes whenever its cuts do, and is never reused.
pub data Listing { passage: Passage, priority: Priority, revision: Int }

pub type State {
  pub readonly takes: store.Table<TakeId, Take> = store.Table(),
  pub readonly blocks: store.Table<BlockKey, Block, store.OnDisk> = store.Table(),
  pub readonly live: Live? = none,
  pub readonly list: store.Table<Text, Listing> = store.Table(),
  last_revision: Int = 0,
}

pub State is store.Tables

pub const database = saved_state.Database<State>.new()

pub fn State.new() -> State { State {} }

// ## Takes

// Looks at a take that's known to exist, without copying it.
pub inline fn State.with_take<T: Owned>(self, take_id: TakeId, look: fn(Take) -> T) -> T {
  @takes.read(take_id, look) else panic("a take is never removed")
}

pub fn State.format_of(self, take_id: TakeId) -> Format {
  @with_take(take_id, recording => recording.format)
}

pub fn State.begin_take(edit self, take_id: TakeId, format: Format, reserve: Rate) {
  claim if succeeds { @live == Live { take_id, reserve } }
  claim if succeeds and (old self).keeps_listed_audio() { @keeps_listed_audio() }

  if reserve < link.least_reserve(format) { fail Refusal.reserve_too_small }
  live = Live { take_id, reserve }
  if @takes.get(take_id) is some(known) {
    if @live == live and known.format == format { return }
    fail Refusal.take_exists
  }

  if @live is not none { fail Refusal.still_live }
  @takes.insert(take_id, Take(format))
  @live = live
}

pub fn State.end_take(edit self, take_id: TakeId, length: Frames) {
  claim if succeeds and (old self).keeps_listed_audio() { @keeps_listed_audio() }

  if not @takes.update(take_id, recording => recording.end(length)) { fail Refusal.no_such_take }
  if @live?.take_id == take_id { @live = none }
}

pub fn State.mark_lost(edit self, take_id: TakeId, lost: Span) {
  claim if succeeds and (old self).keeps_listed_audio() { @keeps_listed_audio() }

  if not @takes.update(take_id, recording => recording.mark_lost(lost)) {
    fail Refusal.no_such_take
  }
}

pub fn State.mark_found(edit self, take_id: TakeId) {
  claim if succeeds and (old self).keeps_listed_audio() { @keeps_listed_audio() }

  if not @takes.update(take_id, recording => recording.mark_found()) { fail Refusal.no_such_take }
}

// A block that seemed to be damaged no longer counts as lost.
pub fn State.mark_readable(edit self, key: BlockKey) {
  claim if (old self).keeps_listed_audio() { @keeps_listed_audio() }

  (take_id, block) = key
  _ = @takes.update(take_id, recording => recording.mark_readable(block))
}

// How much of the sender's link old material mustn't use.
pub fn State.reserve(self) -> Rate { @live?.reserve else link.control_rate }

// ## Audio

spec fn State.keeps_exact_audio_of(self, earlier: State) -> Bool {
  every key: BlockKey {
    if earlier.blocks.row(key) is some(:exact(_)) { @blocks.row(key) == earlier.blocks.row(key) }
  }
}

pub spec fn State.has_same_audio_as(self, earlier: State) -> Bool {
  every key: BlockKey { @blocks.row(key) == earlier.blocks.row(key) }
}

pub spec fn State.stores_only_checked(self, earlier: State, pieces: [Piece]) -> Bool {
  every key: BlockKey {
    blocks.comes_from(@blocks.row(key), earlier.blocks.row(key), pieces, key)
  }
}

// Stores pieces, whether they came live or were requested, and returns those that it leaves out.
// The `damaged` blocks aren't read.
pub fn State.receive_all(edit self, pieces: [Piece], damaged: Set<BlockKey>) -> List<Dropped> {
  claim @keeps_exact_audio_of(old self) and @stores_only_checked(old self, pieces)
  claim @keeps_stored_audio_of(old self)
  claim if (old self).is_truthful() { @is_truthful() }
  claim @has_same_rejections_as(old self) and @has_same_list_as(old self)
  claim @live == old @live and @takes_follow(old self)
  claim if (old self).rejects_within_takes() { @rejects_within_takes() }
  claim if (old self).reserves_for_live_take() { @reserves_for_live_take() }
  claim if (old self).keeps_listed_audio() { @keeps_listed_audio() }

  var dropped = List<Dropped>()
  for piece in pieces {
    invariant @stores_only_checked(old self, pieces)
    invariant if (old self).keeps_listed_audio() { @keeps_listed_audio() }

    if @receive(piece, damaged) is some(reason) {
      dropped.push(Dropped { key: piece.key(), reason })
    }
  }

  dropped
}

// Returns why the piece is dropped, if it is.
fn State.receive(edit self, piece: Piece, damaged: Set<BlockKey>) -> DropReason? {
  var recording = @takes.get(piece.take_id) else return :no_such_take
  if piece.block >= recording.block_limit() { return :past_the_end }
  if piece.half.packed.size != recording.format.layer_size(piece.half.layer) { return :wrong_size }

  key = piece.key()
  if damaged.has(key) {
    @count_as_lost(piece, recording)
    return :damaged
  }

  match @blocks.get(key) {
    none => {
      @blocks.put(key, :partial(piece.half))
      recording.mark_partial(piece.block, piece.half.layer)
    }
    some(:partial(held)) => match blocks.combine(recording.format, held, piece.half) {
      :completes(pcm) => {
        @blocks.put(key, :exact(pcm))
        recording.mark_exact(piece.block)
      }
      :repeats => return none
      :disagrees => {
        @count_as_lost(piece, recording)
        return :disagrees
      }
    }
    some(:exact(_)) => return none
  }

  @takes.put(piece.take_id, recording)
  none
}

fn State.count_as_lost(edit self, piece: Piece, take recording: Take) {
  recording.mark_block_lost(piece.block)
  @takes.put(piece.take_id, recording)
}

// ## The producer's list

pub spec fn State.has_same_list_as(self, earlier: State) -> Bool {
  every name: Text { @list.row(name) == earlier.list.row(name) }
}

// Adds a passage, or replaces the one with that name.
pub fn State.list_passage(edit self, name: Name, priority: Priority, passage: Passage) {
  claim if succeeds and (old self).keeps_listed_audio() { @keeps_listed_audio() }

  @check_kept(passage)
  if not @has_one_format(passage) { fail Refusal.mixed_formats }
  listed = @list.get(name)
  if listed is none and @list.size() >= max_passages { fail Refusal.too_many }
  revision = if listed is some(earlier) and earlier.passage == passage {
    earlier.revision
  } else {
    @last_revision += 1
    @last_revision
  }

  @list.put(name, Listing { passage, priority, revision })
}

fn State.check_kept(self, passage: Passage) {
  claim if succeeds { @keeps_all_of(passage) }

  excerpts = passage.excerpts()
  for excerpt in excerpts {
    recording = @takes.get(excerpt.take_id) else fail Refusal.no_such_take
    recording.check_has_frames(excerpt.frames)
    if recording.rejected.overlaps(excerpt.frames) { fail Refusal.rejected }
  }
}

fn State.has_one_format(self, passage: Passage) -> Bool {
  formats = passage.cuts.map(cut => @format_of(cut.take_id))
  formats.all(format => format.rate == formats[0].rate and format.channels == formats[0].channels)
}

pub fn State.drop_passage(edit self, name: Name) {
  claim if (old self).keeps_listed_audio() { @keeps_listed_audio() }

  @list.remove(name)
}

// Whether the block that has this frame is on disk, whole.
pub spec fn State.stores_frame(self, take_id: TakeId, frame: Int) -> Bool {
  @takes.row(take_id) is some(recording)
    and @stores_exact(take_id, frame * recording.format.channels / audio.block_samples)
}

// Whether the studio has every sample of it, on both sides of each crossfade.
pub spec fn State.stores_all_of(self, passage: Passage) -> Bool {
  every take_id: TakeId, frame: Int {
    if passage.includes(take_id, frame) { @stores_frame(take_id, frame) }
  }
}

// Whether the take has ended, and the studio has every frame that the producer hasn't rejected.
pub spec fn State.stores_all_kept(self, take_id: TakeId) -> Bool {
  @takes.row(take_id) is some(recording) and recording.length is not none and every frame: Int {
    if recording.keeps(frame) { @stores_frame(take_id, frame) }
  }
}

pub fn State.is_finished(self, passage: Passage) -> Bool {
  claim if @is_truthful() { result == @stores_all_of(passage) }

  passage.excerpts().all(excerpt => {
    @with_take(excerpt.take_id, recording => recording.is_exact_in(excerpt.frames))
  })
}

pub fn State.is_stuck(self, passage: Passage) -> Bool {
  passage.excerpts().any(excerpt => {
    @with_take(excerpt.take_id, recording => recording.is_stuck_in(excerpt.frames))
  })
}

// ## Rejecting and erasing

pub spec fn State.has_rejected(self, take_id: TakeId, frame: Int) -> Bool {
  @takes.row(take_id) is some(recording) and recording.rejected.holds(frame)
}

pub spec fn State.has_same_rejections_as(self, earlier: State) -> Bool {
  every take_id: TakeId, frame: Int {
    @has_rejected(take_id, frame) == earlier.has_rejected(take_id, frame)
  }
}

pub fn State.reject(edit self, take_id: TakeId, frames: Span) {
  claim if succeeds and (old self).keeps_listed_audio() { @keeps_listed_audio() }

  if @is_needed(take_id, frames) { fail Refusal.in_use }
  if not @takes.update(take_id, recording => recording.reject(frames)) { fail Refusal.no_such_take }
}

fn State.is_needed(self, take_id: TakeId, frames: Span) -> Bool {
  claim every name: Text {
    if not result and @list.row(name) is some(listing) {
      every frame in frames.start..frames.end { not listing.passage.includes(take_id, frame) }
    }
  }

  @list.all().values().any(listing => listing.passage.needs_any(take_id, frames))
}

// Whether the frame is in a listed passage, inside a cut or on either side of a crossfade.
pub spec fn State.needs_frame(self, take_id: TakeId, frame: Int) -> Bool {
  any name: Text {
    @list.row(name) is some(listing) and listing.passage.includes(take_id, frame)
  }
}

// Rejects all of a take that no listed passage needs.
pub fn State.trim(edit self, take_id: TakeId) {
  claim if succeeds and (old self).keeps_listed_audio() { @keeps_listed_audio() }

  needed = @needed_frames(take_id)
  if not @takes.update(take_id, recording => recording.trim(needed)) { fail Refusal.no_such_take }
  prove needed.holds(needed.runs[0].start)  // so at least that frame is kept
}

fn State.needed_frames(self, take_id: TakeId) -> Spans {
  claim every frame: Int { result.holds(frame) == @needs_frame(take_id, frame) }

  var needed = Spans()
  listed = @list.all().to_list()
  prove every entry in listed { @list.row(entry.0) == some(entry.1) }
  for done, (_, listing) in listed {
    invariant every frame: Int {
      needed.holds(frame) == any at in 0..done { listed[at].1.passage.includes(take_id, frame) }
    }

    listing.passage.add_needed(take_id, edit needed)
  }

  needed
}

pub spec fn State.may_erase(self, take_id: TakeId, block: Int) -> Bool {
  @takes.row(take_id) is some(recording) and recording.may_erase(block)
}

// Whether every frame in the block is stored, unless the producer has rejected it.
pub spec fn State.can_spare(self, take_id: TakeId, block: Int) -> Bool {
  @takes.row(take_id) is some(found) and every frame: Int {
    if frame * found.format.channels / audio.block_samples == block and found.keeps(frame) {
      @stores_frame(take_id, frame)
    }
  }
}

// The blocks of a take that the sender may erase.
pub fn State.erasable(self, take_id: TakeId) -> Spans {
  claim if succeeds and @is_truthful() {
    every block: Int {
      if result.holds(block) { @can_spare(take_id, block) }
    }
  }

  claim if succeeds and @rejects_within_takes() {
    every block: Int { result.holds(block) == @may_erase(take_id, block) }
  }

  recording = @takes.get(take_id) else fail Refusal.no_such_take
  recording.erasable()
}
