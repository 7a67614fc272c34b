// The requests that only read. Each returns what follows `ok` in its reply.
import ./audio { BlockNumber, TakeId }
import ./protocol { Query }
import ./refusal { Refusal }
import ./state { Listing, State }

// This many of the longest possible lines fit in a datagram.
const passages_per_reply = 12

pub fn run(state: State, query: Query) -> List<u8> {
  match query {
    :listen(take_id, block) => listen(state, take_id, block)
    :report(after) => report(state, after).into_bytes()
  }
}

fn listen(state: State, take_id: TakeId, block: BlockNumber) -> List<u8> {
  recording = state.takes.get(take_id) else fail Refusal.no_such_take
  if block >= recording.block_limit() { fail Refusal.past_the_end }
  match state.blocks.get((take_id, block)) {
    some(:exact(pcm)) => concat(["exact\n", pcm])
    some(:partial(half)) if half.layer is :upper =>
      concat(["rough\n", half.rough_pcm(recording.format)])
    some(:partial(_)) | none => copy "missing\n".bytes
  }
}

fn report(state: State, after: Str) -> Text {
  page = state.list.all().after(after).limit(passages_per_reply)
  page.map(row => report_line(state, row.key(), row.value())).join("")
}

fn report_line(state: State, name: Str, listing: Listing) -> Text {
  Listing { passage, priority, revision } = listing
  progress = if state.is_finished(passage) { "finished" } else { "collecting" }
  format = state.with_take(passage.cuts[0].take_id, recording => recording.format)
  "{name} {progress} {priority} {revision} {format.rate} {format.channels} {passage.length()}\n"
}
