// Why a piece wasn't stored. A piece gets no reply, so the log says, and all of its lines about
// dropped pieces are here.
import system { unquoted_line }
import tasks
import ./blocks { BlockKey }

pub type DropReason =
  | no_such_take
  | past_the_end  // Its take isn't that long.
  | wrong_size    // It has too many or too few bytes for its take's format.
  | disagrees     // It doesn't fit the piece that's stored for its block.
  | damaged       // The disk has damaged what's stored for its block.

pub data Dropped { key: BlockKey, reason: DropReason }

// Logs the pieces that were left out of a batch that was saved.
pub fn log(dropped: [Dropped]) {
  var unfit = List<DropReason>()
  for Dropped { key, reason } in dropped {
    match reason {
      :no_such_take | :past_the_end | :wrong_size => unfit.push(reason)
      :disagrees => Disagreements.add(key)
      :damaged => Log.line("dropped a piece whose stored audio is damaged: {name_of(key)}")
    }
  }

  if unfit.first() is some(reason) {
    Log.line("dropped {unfit.size} pieces, the first for {reason.name}")
  }
}

pub fn log_first_malformed() {
  Log.line("dropped a piece whose first line is malformed, and won't log any more of those")
}

pub fn log_unread(blocks: Size) {
  Log.line("dropped the pieces of {blocks} blocks that couldn't be read")
}

pub fn log_unsaved(pieces: Size, why: LogLine) { Log.line("couldn't save {pieces} pieces: {why}") }

fn name_of(key: BlockKey) -> LogLine { "take {key.0} block {key.1}" }

// ## Pieces that disagree

// Every block of a damaged take may disagree, so the log gets one short line in this time.
const disagreement_interval = 1s
const max_blocks_named = 8
const max_unlogged = 8192

const disagreed = tasks.Notify.new()

pub shared port Disagreements = Unlogged { add, take_all }

pub data Unlogged { keys: List<BlockKey> = [] }

fn Unlogged.add(edit self, key: BlockKey) {
  if @keys.size < max_unlogged { @keys.push(key) }
  disagreed.wake_all()
}

fn Unlogged.take_all(edit self) -> List<BlockKey>? {
  if @keys.is_empty() { none } else { replace(edit @keys, []) }
}

pub fn log_disagreements() {
  while disagreed.wait_for_item(() => Disagreements.take_all()) is :ok(unlogged) {
    keys = Set.of(unlogged).keys()
    var names = keys.first_items(max_blocks_named).map(key => "{name_of(key)}")
    if keys.size > max_blocks_named { names.push("and more") }
    Log.line("dropped a piece that disagrees with what's stored: {unquoted_line(names.join(", "))}")
    _ = tasks.sleep(disagreement_interval)
  }
}
