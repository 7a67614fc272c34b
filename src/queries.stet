// The requests that only read. Each returns what follows `ok` in its reply.
import ./audio { BlockNumber, Format, TakeId }
import ./passages { Passage }
import ./protocol { Query }
import ./refusal { Refusal }
import ./state { Listing, State }
import ./takes { Take }

// This many of the longest possible lines fit in a datagram.
const passages_per_reply = 12
const takes_per_reply = 20
const erasable_runs_per_reply = 64

type Progress = live | collecting | stuck | finished

pub fn run(state: State, query: Query) -> List<u8> {
  match query {
    :listen(take_id, block) => listen(state, take_id, block)
    :erasable(take_id, from) => erasable(state, take_id, from).into_bytes()
    :takes(after) => list_takes(state, after).into_bytes()
    :report(after) => report(state, after).into_bytes()
  }
}

fn listen(state: State, take_id: TakeId, block: BlockNumber) -> List<u8> {
  recording = state.takes.get(take_id) else fail Refusal.no_such_take
  if block >= recording.block_limit() { fail Refusal.past_the_end }
  match state.blocks.get((take_id, block)) {
    some(:exact(pcm)) => concat(["exact\n", pcm])
    some(:partial(half)) if half.layer is :upper =>
      concat(["rough\n", half.rough_pcm(recording.format)])
    some(:partial(_)) | none => copy "missing\n".bytes
  }
}

fn erasable(state: State, take_id: TakeId, from: BlockNumber) -> Text {
  runs = state.erasable(take_id).runs.filter(blocks => blocks.end > from)
  runs.first_items(erasable_runs_per_reply).map(blocks => "{blocks.to_word()}\n").join("")
}

fn report(state: State, after: Str) -> Text {
  page = state.list.all().after(after).limit(passages_per_reply)
  page.map(row => report_line(state, row.key(), row.value())).join("")
}

fn report_line(state: State, name: Str, listing: Listing) -> Text {
  Listing { passage, priority, revision } = listing
  progress = passage_progress(state, passage).name
  format = state.format_of(passage.cuts[0].take_id)
  "{name} {progress} {priority} {revision} {format.rate} {format.channels} {passage.length()}\n"
}

fn passage_progress(state: State, passage: Passage) -> Progress {
  if state.is_finished(passage) { return :finished }
  if state.is_stuck(passage) { :stuck } else { :collecting }
}

fn list_takes(state: State, after: Int) -> Text {
  ids = state.takes.all().keys().filter(take_id => take_id > after)
  ids.first_items(takes_per_reply)
    .map(take_id => "{take_id} {state.with_take(take_id, describe)}\n")
    .join("")
}

fn describe(recording: Take) -> Text {
  Format { rate, channels, live_bits } = recording.format
  frames = recording.length else (recording.blocks_so_far() * recording.format.block_frames())
  counts = "{recording.upper.count()} {recording.exact.count()}"
  "{take_progress(recording).name} {rate} {channels} {live_bits} {frames} {counts}"
}

fn take_progress(recording: Take) -> Progress {
  if recording.length is none { return :live }
  unfinished = recording.unfinished_frames()
  if unfinished.is_empty() { return :finished }
  if unfinished.any(frames => recording.is_stuck_in(frames)) { :stuck } else { :collecting }
}
