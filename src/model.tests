// A slow, plain studio, written from PROTOCOL.md, README.md and NOTES.md. It shares no code with
// the server. Every take is in stereo, and has three blocks.
import ./singer

const length = 400
const block_frames = 192
const layers: List<Text> = ["upper", "lower"]

// There are only a few of each, so that actions often meet.
pub type SmallTake = Int where 1 <= it <= 3
pub type SmallBlock = Int where 0 <= it < 3
pub type Bit = Int where 0 <= it <= 1

// Some frames that start and end at or beside the edges of blocks.
pub type Stretch = Int where 0 <= it < 6
const stretches = [(0, 400), (0, 192), (0, 193), (191, 384), (193, 400), (384, 400)]

pub type Action =
  | begin(SmallTake, extra_reserve: Bit)
  | end(SmallTake)
  | sing(SmallTake, SmallBlock, Singing)
  | send(SmallTake, SmallBlock, Sent)
  | lost(SmallTake, SmallBlock)
  | found(SmallTake)
  | passage(name: Bit, priority: Bit, SmallTake, Stretch)
  | drop(name: Bit)
  | reject(SmallTake, Stretch)
  | trim(SmallTake)
  | restart

pub type Singing = upper | lower | both

pub fn Singing.layers(self) -> List<Text> { layers.filter(it => self is :both or it == @name) }

// A copy of a block, in which each layer may have one bit flipped.
pub data Damage { upper: Bit, lower: Bit }

const undamaged = Damage { upper: 0, lower: 0 }

fn Damage.samples(self, take_id: Int, block: Int) -> List<Int> {
  var samples = singer.samples(take_id, block)
  samples[383] ^= (@upper << 12) | @lower
  samples
}

// A piece whose bits come from one copy, and whose checksum may come from another.
pub data Sent { is_upper: Bool, bits: Damage, checksum: Damage }

fn Sent.layer(self) -> Text {
  if @is_upper { "upper" } else { "lower" }
}

fn Sent.flipped(self) -> Bit {
  if @is_upper { @bits.upper } else { @bits.lower }
}

pub fn Sent.to_piece(self, take_id: Int, block: Int) -> List<u8> {
  checksum = singer.checksum(@checksum.samples(take_id, block))
  packed = singer.packed(@bits.samples(take_id, block), @layer(), 12)
  concat(["{@layer()} {take_id} {block} {checksum}\n", packed])
}

fn Sent.disagrees_with(self, first: Sent) -> Bool {
  if @checksum != first.checksum { return true }
  if @is_upper == first.is_upper { return @flipped() != first.flipped() }
  (upper, lower) = if @is_upper { (self, first) } else { (first, self) }
  Damage { upper: upper.flipped(), lower: lower.flipped() } != @checksum
}

data Listed { priority: Int, revision: Int, take_id: Int, frames: List<Int> }

pub type Model {
  begun: Set<Int> = Set(),
  live: (Int, Int)? = none,  // the take and its reserve
  arrived: Set<(Text, Int, Int)> = Set(),
  first: Map<(Int, Int), Sent> = Map(),  // each block's first piece
  lost: Set<(Int, Int)> = Set(),
  rejected: Set<(Int, Int)> = Set(),
  listed: Map<Int, Listed> = Map(),
  revisions: Int = 0,
}

pub fn Model.new() -> Model { Model {} }

pub fn Action.to_request(self) -> Text {
  match self {
    :begin(take_id, extra) => "begin {take_id} 48000 2 12 {reserve_with(extra)}"
    :end(take_id) => "end {take_id} {length}"
    :lost(take_id, block) => "lost {take_id} {block}-{block + 1}"
    :found(take_id) => "found {take_id}"
    :passage(name, priority, take_id, at) => "passage {name} {priority} {take_id}:{range_of(at)}"
    :drop(name) => "drop {name}"
    :reject(take_id, at) => "reject {take_id} {range_of(at)}"
    :trim(take_id) => "trim {take_id}"
    :sing(_, _, _) | :send(_, _, _) | :restart => panic("that isn't a request")
  }
}

fn reserve_with(extra: Bit) -> Int { 200_000 + 100_000 * extra }

fn range_of(at: Stretch) -> Text { "{stretches[at].0}-{stretches[at].1}" }

fn frames_from(start: Int, end: Int) -> List<Int> { List.filled_by(end - start, at => start + at) }

// Returns the reply, if the action is a request.
pub fn Model.apply(edit self, action: Action) -> Text {
  match action {
    :begin(take_id, extra) => {
      if @live == (take_id, reserve_with(extra)) { return "ok" }
      if @begun.has(take_id) { return "refused take_exists" }
      if @live is not none { return "refused still_live" }
      @begun.add(take_id)
      @live = (take_id, reserve_with(extra))
    }
    :end(take_id)
        | :lost(take_id, _)
        | :found(take_id)
        | :sing(take_id, _, _)
        | :send(take_id, _, _)
        | :passage(_, _, take_id, _)
        | :reject(take_id, _)
        | :trim(take_id) if not @begun.has(take_id) => return "refused no_such_take"
    :passage(_, _, take_id, _) | :reject(take_id, _) | :trim(take_id) if @is_live(take_id) =>
      return "refused still_live"
    :end(take_id) => if @is_live(take_id) { @live = none }
    :sing(take_id, block, singing) => for layer in singing.layers() {
      @receive(take_id, block, Sent {
        is_upper: layer == "upper",
        bits: undamaged,
        checksum: undamaged,
      })
    }
    :send(take_id, block, sent) => @receive(take_id, block, sent)
    :lost(take_id, block) => _ = @lost.add((take_id, block))
    :found(take_id) => @lost.retain(lost => lost.0 != take_id)
    :passage(name, priority, take_id, at) => {
      frames = frames_from(stretches[at].0, stretches[at].1)
      if frames.any(frame => @rejected.has((take_id, frame))) { return "refused rejected" }
      revision = if @listed.get(name) is some(was)
          and was.take_id == take_id
          and was.frames == frames {
        was.revision
      } else {
        @revisions += 1
        @revisions
      }

      @listed[name] = Listed { priority, revision, take_id, frames }
    }
    :drop(name) => _ = @listed.swap_remove(name)
    :reject(take_id, at) => {
      frames = frames_from(stretches[at].0, stretches[at].1)
      if @listed.any(
        (_, it) => it.take_id == take_id and it.frames.any(frame => frames.has(frame))
      ) {
        return "refused in_use"
      }

      for frame in frames { @rejected.add((take_id, frame)) }
    }
    :trim(take_id) => {
      users = @listed.values().filter(it => it.take_id == take_id)
      if users.is_empty() { return "refused unused" }
      for frame in 0..length {
        if not users.any(it => it.frames.has(frame)) { @rejected.add((take_id, frame)) }
      }
    }
    :restart => {}
  }

  "ok"
}

fn Model.receive(edit self, take_id: Int, block: Int, sent: Sent) {
  if @is_exact(take_id, block) { return }
  if sent.disagrees_with(@first.get_or_insert((take_id, block), sent)) {
    @lost.add((take_id, block))
  } else {
    @arrived.add((sent.layer(), take_id, block))
  }
}

fn Model.is_live(self, take_id: Int) -> Bool { @live is some(live) and live.0 == take_id }

pub fn Model.reserve(self) -> Int {
  if @live is some(live) { live.1 } else { 4000 }
}

fn Model.is_exact(self, take_id: Int, block: Int) -> Bool {
  layers.all(layer => @arrived.has((layer, take_id, block)))
}

fn blocks_of(frames: [Int]) -> List<Int> {
  Set.of(frames.map(frame => frame / block_frames)).keys()
}

fn Model.kept_blocks(self, take_id: Int) -> List<Int> {
  blocks_of(frames_from(0, length).filter(frame => not @rejected.has((take_id, frame))))
}

fn Model.progress(self, take_id: Int, blocks: [Int]) -> Text {
  missing = blocks.filter(block => not @is_exact(take_id, block))
  if missing.is_empty() { return "finished" }
  if missing.any(block => @lost.has((take_id, block))) { "stuck" } else { "collecting" }
}

// ## The lines of each reply

pub fn Model.report(self) -> List<Text> {
  @listed.entry_list().sorted_by(entry => entry.key).map(entry => {
    Listed { priority, revision, take_id, frames } = entry.value
    "{entry.key} {@progress(take_id, blocks_of(frames))} {priority} {revision} 48000 2 {frames.size}"
  })
}

pub fn Model.takes(self) -> List<Text> {
  @begun.keys().sorted().map(take_id => {
    audible = [0, 1, 2].count(block => @arrived.has(("upper", take_id, block)))
    exact = [0, 1, 2].count(block => @is_exact(take_id, block))
    if @is_live(take_id) {
      reached =
        @arrived.filter_map(it => if it.1 == take_id { it.2 + 1 } else { none }).max() else 0
      "{take_id} live 48000 2 12 {reached * block_frames} {audible} {exact}"
    } else {
      "{take_id} {@progress(take_id, @kept_blocks(take_id))} 48000 2 12 {length} {audible} {exact}"
    }
  })
}

// The whole reply, for a take that has begun.
pub fn Model.listen(self, take_id: Int, block: Int) -> List<u8> {
  if not @arrived.has(("upper", take_id, block)) { return copy "ok\nmissing\n".bytes }
  concat(["ok\n{@quality(take_id, [block])}\n", singer.pcm(@sound(take_id, block))])
}

fn Model.quality(self, take_id: Int, blocks: [Int]) -> Text {
  if blocks.any(block => not @arrived.has(("upper", take_id, block))) { return "missing" }
  if blocks.all(block => @is_exact(take_id, block)) { "exact" } else { "rough" }
}

fn Model.sound(self, take_id: Int, block: Int) -> List<Int> {
  if not @arrived.has(("upper", take_id, block)) { return List.filled(384, 0) }
  first = @first.get((take_id, block)) else panic("a piece has arrived")
  if @is_exact(take_id, block) { return first.checksum.samples(take_id, block) }
  first.bits.samples(take_id, block).map(sample => sample.floor_div(4096) * 4096)
}

// A request for the start of each passage, and its whole reply.
pub fn Model.auditions(self) -> List<(Text, List<u8>)> {
  @listed.map((name, listed) => {
    frames = listed.frames.first_items(block_frames)
    whole = [0, 1, 2].flat_map(block => @sound(listed.take_id, block))
    samples = frames.flat_map(frame => [whole[2 * frame], whole[2 * frame + 1]])
    quality = @quality(listed.take_id, blocks_of(frames))
    ("audition {name} {listed.revision} 0", concat(["ok\n{quality}\n", singer.pcm(samples)]))
  })
}

// Returns none if there's no such take.
pub fn Model.erasable(self, take_id: Int) -> List<Text>? {
  if not @begun.has(take_id) { return none }
  kept = @kept_blocks(take_id)
  var runs = List<Text>(), start = 0
  for block in 0..=3 {
    if block < 3 and (@is_exact(take_id, block) or not kept.has(block)) { continue }
    if start < block { runs.push("{start}-{block}") }
    start = block + 1
  }

  runs
}

// The whole reply to `wanted`.
pub fn Model.count_wanted(self, take_id: Int) -> Text {
  if not @begun.has(take_id) { return "refused no_such_take" }
  if @is_live(take_id) { return "refused still_live" }
  blocks = @wanted().filter(piece => piece.1 == take_id).map(piece => piece.2)
  "ok\n{Set.of(blocks).size}\n"
}

// The whole reply to `left NAME`.
pub fn Model.left_of(self, name: Int) -> Text {
  listed = @listed.get(name) else return "refused no_such_passage"
  own = listed.blocks()
  ahead = @listed.entry_list()
    .filter(entry => (entry.value.priority, entry.key) < (listed.priority, name))
    .flat_map(entry => entry.value.blocks())
    .filter(block => not own.has(block))
  @left(own, Set.of(ahead).keys())
}

pub fn Model.left_of_all(self) -> Text { @left(@all_kept(), []) }

fn Model.left(self, own: [(Int, Int)], ahead: [(Int, Int)]) -> Text {
  inexact = own.filter(block => not @is_exact(block.0, block.1))
  others = inexact.filter(block => not @lost.has(block))
  rough = others.count(block => @arrived.has(("upper", block.0, block.1)))
  "ok\n{others.size - rough} {rough} {inexact.size - others.size} {@cost(own)} {@cost(ahead)}\n"
}

fn Model.cost(self, blocks: [(Int, Int)]) -> Int {
  blocks
    .filter(block => not @lost.has(block))
    .sum(block => (576 + 111) * layers.count(layer => not @arrived.has((layer, block.0, block.1))))
}

fn Listed.blocks(self) -> List<(Int, Int)> { blocks_of(@frames).map(block => (@take_id, block)) }

// The kept blocks of the takes that have ended.
fn Model.all_kept(self) -> List<(Int, Int)> {
  @begun.keys()
    .sorted()
    .filter(take_id => not @is_live(take_id))
    .flat_map(take_id => @kept_blocks(take_id).map(block => (take_id, block)))
}

// Every piece that's still wanted, with the most urgent first.
pub fn Model.wanted(self) -> List<(Text, Int, Int)> {
  passages = @listed.entry_list()
    .sorted_by(entry => (entry.value.priority, entry.key))
    .map(entry => entry.value.blocks())
  var wanted = List<(Text, Int, Int)>()
  for blocks in passages + [@all_kept()] {
    for layer in layers {
      for (take_id, block) in blocks {
        piece = (copy layer, take_id, block)
        if not @arrived.has(piece) and not @lost.has((take_id, block)) { wanted.push_unique(piece) }
      }
    }
  }

  wanted
}
