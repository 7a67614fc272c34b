// The requests that only read. Each returns what follows `ok` in its reply.
import ./audio { BlockNumber, TakeId }
import ./protocol { Query }
import ./refusal { Refusal }
import ./state { State }

pub fn run(state: State, query: Query) -> List<u8> {
  match query {
    :listen(take_id, block) => listen(state, take_id, block)
  }
}

fn listen(state: State, take_id: TakeId, block: BlockNumber) -> List<u8> {
  recording = state.takes.get(take_id) else fail Refusal.no_such_take
  if block >= recording.block_limit() { fail Refusal.past_the_end }
  match state.blocks.get((take_id, block)) {
    some(:exact(pcm)) => concat(["exact\n", pcm])
    some(:partial(half)) if half.layer is :upper =>
      concat(["rough\n", half.rough_pcm(recording.format)])
    some(:partial(_)) | none => copy "missing\n".bytes
  }
}
