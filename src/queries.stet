// The requests that only read. Each returns what follows `ok` in its reply.
import server/store
import ./audio { BlockNumber, Format, TakeId }
import ./backlog
import ./blocks { Quality }
import ./lines
import ./master
import ./passages { Passage }
import ./protocol { Query }
import ./refusal { Refusal }
import ./spans { Position, Span }
import ./state { Listing, State }
import ./takes { Take }

// This many of the longest possible lines fit in a datagram.
const passages_per_reply = 12
const takes_per_reply = 20
const erasable_runs_per_reply = 64

type Progress = live | collecting | stuck | finished

// What a client can rely on in the answer to each query.
pub spec fn is_true_answer(reply: [u8], state: State, query: Query) -> Bool {
  opaque
  match query {
    :erasable(take_id, from) =>
      is_true_of_erasable(reply, state, take_id) and leaves_none_out(reply, state, take_id, from)
    :wanted(_) | :cuts(_) | :left(_) => true  // These answers are only tested.
    :takes(_) => is_true_of_takes(reply, state)
    :report(_) => is_true_of_report(reply, state)
    :listen(take_id, block) => if state.blocks.row((take_id, block)) is some(:exact(pcm)) {
      reply == "exact\n".bytes + pcm
    } else {
      not reply.starts_with("exact")
    }
    :master(name, revision, from) => state.list.row(name) is some(listing)
      and listing.revision == revision
      and state.stores_all_of(listing.passage)
      and master.is_master(reply, state, listing.passage, from)
    :audition(name, revision, from) => state.list.row(name) is some(listing)
      and listing.revision == revision
      and if reply.starts_with("exact") {
        reply.strip_prefix("exact\n") is some(pcm)
          and master.is_master(pcm, state, listing.passage, from)
      }
  }
}

pub fn run(state: State, query: Query) -> List<u8> {
  claim if succeeds and state.is_valid() { is_true_answer(result, state, query) }

  // The audio is all that's read from disk, and no other answer looks at it.
  claim never uses store.DiskReads except [listen, read_master, audition]
  claim if query is not :listen(_, _) | :master(_, _, _) | :audition(_, _, _) {
    listen never called and read_master never called and audition never called
  }

  match query {
    :listen(take_id, block) => listen(state, take_id, block)
    :master(name, revision, from) => read_master(state, name, revision, from)
    :audition(name, revision, from) => audition(state, name, revision, from)
    :erasable(take_id, from) => erasable(state, take_id, from).into_bytes()
    :wanted(take_id) => wanted(state, take_id).into_bytes()
    :takes(after) => list_takes(state, after).into_bytes()
    :report(after) => report(state, after).into_bytes()
    :cuts(name) => list_cuts(state, name).into_bytes()
    :left(some(name)) => backlog.of_passage(state, name).to_line().into_bytes()
    :left(none) => backlog.of_all_kept(state).to_line().into_bytes()
  }
}

fn listen(state: State, take_id: TakeId, block: BlockNumber) -> List<u8> {
  // Getting the take would copy all of its gaps, for each block that's heard.
  limit =
    state.takes.read(take_id, recording => recording.block_limit()) else fail Refusal.no_such_take
  if block >= limit { fail Refusal.past_the_end }
  sound = blocks.sound_of(state.blocks.get((take_id, block)), state.format_of(take_id))
  line = "{sound.quality.name}\n"
  if sound.quality is :missing { line.into_bytes() } else { concat([line, sound.pcm]) }
}

fn read_master(state: State, name: Str, revision: Int, from: Position) -> List<u8> {
  // Only a finished passage has a master.
  claim before master.render(_, passage, _) { State.is_finished(_, passage) returned true }

  passage = passage_at(state, name, revision)
  if not state.is_finished(passage) { fail Refusal.unfinished }
  (quality, pcm) = render_from(state, passage, from)
  if quality is not :exact { panic("a finished passage's blocks are exact") }
  pcm
}

fn audition(state: State, name: Str, revision: Int, from: Position) -> List<u8> {
  (quality, pcm) = render_from(state, passage_at(state, name, revision), from)
  concat(["{quality.name}\n", pcm])
}

// A passage takes many requests to fetch. The revision keeps them from mixing two edits.
fn passage_at(state: State, name: Str, revision: Int) -> Passage {
  listing = state.list.get(name) else fail Refusal.no_such_passage
  if listing.revision != revision { fail Refusal.changed }
  listing.passage
}

// As much of a passage as fits in one reply.
fn render_from(state: State, passage: Passage, from: Position) -> (Quality, List<u8>) {
  claim if succeeds and result.0 is :exact { master.is_master(result.1, state, passage, from) }

  length = passage.length()
  if from >= length { fail Refusal.past_the_end }

  end = min(from + state.format_of(passage.cuts[0].take_id).block_frames(), length)
  rendering = master.render(state, passage, Span { start: from, end })
  (rendering.quality, blocks.to_pcm(rendering.samples))
}

// **Erasure.** Each line is a range of blocks, in which every frame is stored or was rejected.
spec fn is_true_of_erasable(reply: [u8], state: State, take_id: TakeId) -> Bool {
  every line in lines.are_in(reply) {
    lines.range_in(line) is some((start, end)) and every block in start..end {
      state.may_erase(take_id, block) and state.can_spare(take_id, block)
    }
  }
}

// Unless the reply is full, it has every block from `from` on that may be erased.
spec fn leaves_none_out(reply: [u8], state: State, take_id: TakeId, from: Int) -> Bool {
  lines.are_in(reply).size >= 64 or every block in from..audio.max_blocks {
    if state.may_erase(take_id, block) {
      any line in lines.are_in(reply) {
        lines.range_in(line) is some((start, end)) and start <= block < end
      }
    }
  }
}

fn erasable(state: State, take_id: TakeId, from: Position) -> Text {
  claim if succeeds and state.is_truthful() and state.rejects_within_takes() {
    is_true_of_erasable(result, state, take_id) and leaves_none_out(result, state, take_id, from)
  }

  runs = state.erasable(take_id).runs.filter(blocks => blocks.end > from)
  lines.join(runs.first_items(erasable_runs_per_reply).map(blocks => blocks.to_word()))
}

fn wanted(state: State, take_id: TakeId) -> Text {
  count = state.takes.read(take_id, recording => recording.count_wanted())
  "{count else fail Refusal.no_such_take}\n"
}

// **Finished means exact.** Each line names a listed passage and its revision, and says `finished`
// just if all of that passage is stored.
spec fn is_true_of_report(reply: [u8], state: State) -> Bool {
  every line in lines.are_in(reply) {
    any name: Text {
      state.list.row(name) is some(listing) and reports_on(line, state, name, listing)
    }
  }
}

spec fn reports_on(line: [u8], state: State, name: [u8], listing: Listing) -> Bool {
  line.parts(' ') is [first, progress, _, revision, ..]
    and first == name
    and parsed_int(revision) == listing.revision
    and (progress == "finished") == state.stores_all_of(listing.passage)
}

fn report(state: State, after: Str) -> Text {
  claim if state.is_valid() { is_true_of_report(result, state) }

  page = state.list.all().after(after).limit(passages_per_reply).to_list()
  lines.join(page.map(((name, listing)) => report_line(state, name, listing)))
}

fn report_line(state: State, name: Str, listing: Listing) -> Text {
  claim if state.is_truthful() and lines.is_word(name) {
    reports_on(result, state, name, listing) and not result.has('\n')
  }

  Listing { passage, priority, revision } = listing
  progress = passage_progress(state, passage).name
  format = state.format_of(passage.cuts[0].take_id)
  numbers = [priority, revision, format.rate, format.channels, passage.length()]
  lines.row(name, progress, numbers)
}

fn passage_progress(state: State, passage: Passage) -> Progress {
  if state.is_finished(passage) { return :finished }
  if state.is_stuck(passage) { :stuck } else { :collecting }
}

fn list_cuts(state: State, name: Str) -> Text {
  listing = state.list.get(name) else fail Refusal.no_such_passage
  "{listing.passage.cuts.map(cut => cut.to_words()).join(" ")}\n"
}

// Each line names a take, and says `finished` just if it has ended and all that's kept is stored.
spec fn is_true_of_takes(reply: [u8], state: State) -> Bool {
  every line in lines.are_in(reply) {
    any take_id: TakeId { describes(line, state, take_id) }
  }
}

spec fn describes(line: [u8], state: State, take_id: TakeId) -> Bool {
  line.parts(' ') is [first, progress, ..]
    and parsed_int(first) == take_id
    and (progress == "finished") == state.stores_all_kept(take_id)
}

fn list_takes(state: State, after: Int) -> Text {
  claim if state.is_valid() { is_true_of_takes(result, state) }

  ids = state.takes.all().keys().filter(take_id => take_id > after)
  lines.join(ids.first_items(takes_per_reply).map(take_id => take_line(state, take_id)))
}

fn take_line(state: State, take_id: TakeId) -> Text {
  claim if state.is_truthful() { describes(result, state, take_id) and not result.has('\n') }

  proof int_reads_back(take_id, 0)
  state.with_take(take_id, recording => {
    Format { rate, channels, live_bits } = recording.format
    frames = recording.length else (recording.blocks_so_far() * recording.format.block_frames())
    numbers = [rate, channels, live_bits, frames, recording.upper.count(), recording.exact.count()]
    lines.row("{take_id}", take_progress(recording).name, numbers)
  })
}

fn take_progress(recording: Take) -> Progress {
  claim (result is :finished) == (recording.length is not none and recording.has_all_kept())

  if recording.length is none { return :live }
  unfinished = recording.unfinished_frames()
  if unfinished.is_empty() { return :finished }
  if unfinished.any(frames => recording.is_stuck_in(frames)) { :stuck } else { :collecting }
}
