// Decides which old material to ask for next.
import ./audio { Layer, TakeId }
import ./lines
import ./passages { Excerpt }
import ./spans { Span, Spans }
import ./state { Listing, State }

const max_runs = 40  // This many fit in one reply.

// One layer of some consecutive blocks.
pub data Run { take_id: TakeId, layer: Layer, blocks: Span }

pub fn Run.to_line(self) -> Text {
  claim not result.has('\n')
  claim result.parts(' ') is [layer, take_id, range]
    and layer == (if @layer is :upper { "upper" } else { "lower" })
    and parsed_int(take_id) == @take_id
    and lines.range_in(range) is some((start, end))
    and start == @blocks.start
    and end == @blocks.end

  proof parts_join(@layer.name, ' ', signed_decimal(@take_id))
  "{@layer.name} {@take_id} {@blocks.to_word()}"
}

type Plan {
  runs: List<Run> = [],
  covered: Map<(TakeId, Layer), Spans> = Map(),  // what's been requested or looked through already
}

// The most urgent material that's missing, apart from what's already `awaited`. The listed passages
// come first, and after them all that hasn't been rejected.
pub fn most_wanted(state: State, awaited: [Run]) -> List<Run> {
  var plan = Plan {}
  for run in awaited { _ = plan.cover(run) }

  for (_, listing) in in_turn(state) { plan.add_missing(state, listing.passage.excerpts()) }

  plan.add_missing(state, kept_excerpts(state))
  plan.runs
}

// The listed passages in the order that they're collected, which is by priority and then by name.
pub fn in_turn(state: State) -> List<(Text, Listing)> {
  state.list.all().to_list().sorted_by(((_, listing)) => listing.priority)
}

// What's kept of the takes that have ended. It leaves out what's exact, which is nearly everything
// late in a session.
pub fn kept_excerpts(state: State) -> List<Excerpt> {
  state.takes.all().keys().flat_map(take_id => {
    state
      .with_take(take_id, recording => recording.unfinished_frames())
      .map(frames => Excerpt { take_id, frames })
  })
}

fn Plan.add_missing(edit self, state: State, excerpts: [Excerpt]) {
  // A dropout is worse to hear than missing detail, so the upper bits come first.
  for layer in [Layer.upper, Layer.lower] {
    for excerpt in excerpts {
      if @runs.size >= max_runs { return }
      take_id = excerpt.take_id
      needed = Run {
        take_id,
        layer,
        blocks: state.format_of(take_id).blocks_touching(excerpt.frames),
      }

      for unseen in @cover(needed) {
        for blocks in state.with_take(take_id, recording => recording.to_request(layer, unseen)) {
          if @runs.size >= max_runs { return }
          @runs.push(Run { take_id, layer, blocks })
        }
      }
    }
  }
}

// Returns the parts of the run that weren't covered before.
fn Plan.cover(edit self, run: Run) -> List<Span> {
  edit covered = @covered.get_or_insert((run.take_id, run.layer), Spans())
  unseen = covered.gaps_in(run.blocks)
  covered.add(run.blocks)
  unseen
}
