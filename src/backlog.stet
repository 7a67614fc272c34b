// How much is still to be collected, so that the producer can tell how long the singer must stay.
import ./audio { TakeId }
import ./passages { Excerpt }
import ./plan
import ./refusal { Refusal }
import ./spans { Spans }
import ./state { State }
import ./takes { Shortfall }

// `ahead` is the bytes that will be collected first, for other passages.
pub data Backlog { own: Shortfall, ahead: Int }

pub fn Backlog.to_line(self) -> Text {
  "{@own.missing} {@own.rough} {@own.lost} {@own.bytes} {@ahead}\n"
}

pub fn of_passage(state: State, name: Str) -> Backlog {
  listing = state.list.get(name) else fail Refusal.no_such_passage
  var needed = Needed {}
  needed.add(state, listing.passage.excerpts())
  own = needed.shortfall(state)

  for (other, earlier) in plan.in_turn(state) {
    if other == name { break }
    needed.add(state, earlier.passage.excerpts())
  }

  Backlog { own, ahead: needed.shortfall(state).bytes - own.bytes }
}

pub fn of_all_kept(state: State) -> Backlog {
  var needed = Needed {}
  needed.add(state, plan.kept_excerpts(state))
  Backlog { own: needed.shortfall(state), ahead: 0 }
}

// Each block is here once, however many excerpts need it.
type Needed { blocks: Map<TakeId, Spans> = Map() }

fn Needed.add(edit self, state: State, excerpts: [Excerpt]) {
  for Excerpt { take_id, frames } in excerpts {
    @blocks.get_or_insert(take_id, Spans()).add(state.format_of(take_id).blocks_touching(frames))
  }
}

fn Needed.shortfall(self, state: State) -> Shortfall {
  var total = Shortfall {}
  for take_id, blocks in @blocks {
    for run in blocks.runs {
      total.add(state.with_take(take_id, recording => recording.shortfall_in(run)))
    }
  }

  total
}
