import ./audio { Format }
import ./backlog
import ./blocks { Half, Piece }
import ./passages { Cut, Passage }
import ./singer

// A small studio, with two stereo takes of six blocks.
const length = 1100
const block_frames = 192

type SmallTake = Int where 1 <= it <= 2
type SmallBlock = Int where 0 <= it < 6
type Nudge = Int where -1 <= it <= 1
type Few = Int where 0 <= it <= 2

// A frame at or beside the edge of a block.
data Edge { after_block: SmallBlock?, nudge: Nudge }

fn Edge.frame(self) -> Int {
  (((@after_block else -1) + 1) * block_frames + @nudge).clamp(0, length)
}

type Step =
  | arrive(take_id: SmallTake, layer: Layer, block: SmallBlock)
  | list(name: Few, priority: Few, first: SmallTake, second: SmallTake, join: Edge, fade: Few)
  | drop(name: Few)
  | reject(take_id: SmallTake, start: Edge, end: Edge)
  | trim(take_id: SmallTake)

// The same studio with no spans or tables. A frame is a take's number and a position in it.
type Model {
  arrived: Set<(Int, Layer, Int)> = Set(),
  rejected: Set<(Int, Int)> = Set(),
  listed: Map<Int, (Int, List<(Int, Int)>)> = Map(),
}

fn frames_of(take_id: Int, start: Int, end: Int) -> List<(Int, Int)> {
  List.filled_by(max(end - start, 0), at => (take_id, start + at))
}

// Returns whether the step is allowed.
fn Model.apply(edit self, step: Step) -> Bool {
  match step {
    :arrive(take_id, layer, block) => _ = @arrived.add((take_id, layer, block))
    :list(name, priority, first, second, join, fade) => {
      at = join.frame()
      frames = frames_of(first, at - 9, at + fade) + frames_of(second, at - fade, at + 9)
      if frames.any(frame => not (0 <= frame.1 < length) or @rejected.has(frame)) { return false }
      @listed[name] = (priority, frames)
    }
    :drop(name) => _ = @listed.swap_remove(name)
    :reject(take_id, start, end) => {
      frames = frames_of(take_id, start.frame(), end.frame())
      if @listed.any((_, entry) => entry.1.any(frame => frames.has(frame))) { return false }
      @rejected.extend(frames)
    }
    :trim(take_id) => {
      needed = Set.of(@listed.values().flat_map(entry => entry.1))
      if not needed.any(frame => frame.0 == take_id) { return false }
      @rejected.extend(frames_of(take_id, 0, length).filter(frame => not needed.has(frame)))
    }
  }

  true
}

fn Model.is_exact(self, frame: (Int, Int)) -> Bool {
  Layer.all.all(layer => @arrived.has((frame.0, layer, frame.1 / block_frames)))
}

fn Model.wanted(self) -> List<(Int, Layer, Int)> {
  passages =
    @listed.entry_list().sorted_by(entry => (entry.value.0, entry.key)).map(entry => entry.value.1)
  kept =
    (frames_of(1, 0, length) + frames_of(2, 0, length)).filter(frame => not @rejected.has(frame))
  var wanted = List<(Int, Layer, Int)>()
  for frames in passages + [kept] {
    blocks = Set.of(frames.map(frame => (frame.0, frame.1 / block_frames)))
    for layer in Layer.all {
      for (take_id, block) in blocks {
        if not @arrived.has((take_id, layer, block)) { wanted.push_unique((take_id, layer, block)) }
      }
    }
  }

  wanted
}

fn Model.count_wanted_for(self, frames: [(Int, Int)]) -> Int {
  blocks = Set.of(frames.map(frame => (frame.0, frame.1 / block_frames)))
  @wanted().count(piece => blocks.has((piece.0, piece.2)))
}

// Returns whether the step was accepted.
fn apply(edit state: State, step: Step) -> Bool {
  match step {
    :arrive(take_id, layer, block) => {
      samples = singer.samples(take_id, block)
      half = Half {
        layer,
        checksum: singer.checksum(samples),
        packed: singer.packed(samples, layer.name, 12),
      }

      return state.receive_all([Piece { take_id, block, half }], damaged: Set()).is_empty()
    }
    :list(name, priority, first, second, join, fade) => {
      at = join.frame()
      if at < 9 { return false }  // The protocol has no way to say this.
      cuts = [
        Cut { take_id: first, start: at - 9, end: at, fade: 0 },
        Cut { take_id: second, start: at, end: at + 9, fade },
      ]
      state.list_passage("{name}", priority, Passage(copy cuts[..])) catch _ { return false }
    }
    :drop(name) => state.drop_passage("{name}")
    :reject(take_id, start, end) => {
      state.reject(take_id, Span { start: start.frame(), end: end.frame() }) catch _ {
        return false
      }
    }
    :trim(take_id) => state.trim(take_id) catch _ { return false }
  }

  true
}

fn pieces_of(runs: [Run]) -> List<(Int, Layer, Int)> {
  var pieces = List<(Int, Layer, Int)>()
  for run in runs {
    for block in run.blocks.start..run.blocks.end { pieces.push((run.take_id, run.layer, block)) }
  }

  pieces
}

test "what's wanted, finished and erasable agrees with a model of single frames" (
  steps: List<Step>,
) {
  var state = State(), model = Model {}
  for take_id in 1..=2 {
    state.begin_take(take_id, Format { rate: 48_000, channels: 2, live_bits: 12 }, 200_000)
    state.end_take(take_id, length)
  }

  for step in steps { expect apply(edit state, step) == model.apply(step) }

  wanted = most_wanted(state, [])
  expect pieces_of(wanted) == model.wanted()
  awaited = wanted.first_items(2)
  expect pieces_of(awaited) + pieces_of(most_wanted(state, awaited)) == pieces_of(wanted)

  for name, (_, frames) in model.listed {
    listing = state.list.get("{name}") else panic("the model lists it")
    expect state.is_finished(listing.passage) == frames.all(frame => model.is_exact(frame))

    // The backlog is all that's requested up to the passage's turn, with its own pieces apart.
    turn = (listing.priority, name)
    own = model.count_wanted_for(frames)
    up_to_turn = model.count_wanted_for(model.listed.entry_list().flat_map(entry => {
      if (entry.value.0, entry.key) <= turn { entry.value.1 } else { [] }
    }))

    left = backlog.of_passage(state, "{name}")
    expect (left.own.bytes, left.ahead) == (687 * own, 687 * (up_to_turn - own))
  }

  for take_id in 1..=2 {
    for block in 0..6 {
      frames = frames_of(take_id, block * block_frames, min((block + 1) * block_frames, length))
      expect state.erasable(take_id).covers(Span.at(block))
        == frames.all(frame => model.is_exact(frame) or model.rejected.has(frame))
    }
  }
}
