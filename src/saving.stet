// Saves the pieces that have arrived, in batches.
import error
import queue
import system { unquoted_line }
import tasks
import server/rules
import server/saved_state
import ./audio
import ./blocks { BlockKey, Piece }
import ./damage { KeyQueue }
import ./drops { Dropped }
import ./stalls { Stalls }
import ./state { database, State }

const max_queued_disagreements = 8192

// Audio gathers for this long between saves, so that a live take doesn't sync for every packet.
const save_interval = 20ms
const stall_interval = 1s  // between offers of audio that the store has turned away

// Every block of a damaged take may disagree, so the log gets one short line in this time.
const disagreement_interval = 1s
const max_blocks_named = 8

pub type PieceQueue = concurrent fn(take queue.Request<Piece>) -> queue.Response<Piece>
type DroppedQueue = concurrent fn(take queue.Request<Dropped>) -> queue.Response<Dropped>

// The live take is saved by itself, so it isn't held up or lost when old audio can't be read.
pub fn save_and_log(live: PieceQueue, older: PieceQueue) {
  queue.Queue<Dropped>.new(max_queued_disagreements).with_handle(disagreeing => {
    queue.Queue<BlockKey>.new(audio.max_blocks).with_handle(suspects => {
      _ = tasks.all(
        () => save(live, disagreeing, suspects),
        () => save(older, disagreeing, suspects),
        () => log_disagreements(disagreeing),
        () => damage.recheck(suspects),
      )
    })
  })
}

fn save(pieces: PieceQueue, disagreeing: DroppedQueue, suspects: KeyQueue) {
  while queue.wait_for_item(pieces) {
    batch = queue.drain(pieces)
    if offer(batch, disagreeing, suspects) is :turned_away {
      Stalls.begin()
      while tasks.sleep(stall_interval) is :woke {
        if offer(batch, disagreeing, suspects) is :done { break }
      }

      Stalls.end()
    }

    _ = tasks.sleep(save_interval)
  }
}

// A batch is `done` with once it has been saved, or dropped.
type Offer = done | turned_away

fn offer(batch: [Piece], disagreeing: DroppedQueue, suspects: KeyQueue) -> Offer {
  (pieces, damaged) = damage.read_ahead(batch)

  // A read may still fail in the change, and that ends the task that it's in.
  tasks.isolated(() => save_batch(pieces, damaged, disagreeing)) catch e {
    Log.line("couldn't save {pieces.size} pieces: {e}")
    if e is error.Error(failure) and failure.cause is :down { return :turned_away }
  }

  for key in damaged { _ = queue.try_put(suspects, key) }
  :done
}

fn save_batch(batch: [Piece], damaged: Set<BlockKey>, disagreeing: DroppedQueue) {
  claim saved_state.Database.change.calls.size == 1

  // Audio never rejects anything, or changes the producer's list or the reserve.
  claim before State.rules(earlier, saved, _) {
    saved.has_same_rejections_as(earlier)
      and saved.has_same_list_as(earlier)
      and saved.live == earlier.live
  }

  dropped = database.change(rules.no_caller(), (state, _) => {
    claim state.stores_only_checked(old state, batch)

    state.receive_all(batch, damaged)
  })

  for piece in dropped {
    if piece.reason is :disagrees { _ = queue.try_put(disagreeing, piece) }
    if piece.reason is :damaged {
      Log.line("dropped a piece whose stored audio is damaged: {name_of(piece.key)}")
    }
  }

  unfit = dropped.filter(piece => piece.reason is not :disagrees | :damaged)
  if unfit.first() is some(piece) {
    Log.line("dropped {unfit.size} pieces, the first for {piece.reason.name}")
  }
}

fn log_disagreements(disagreeing: DroppedQueue) {
  while queue.wait_for_item(disagreeing) {
    keys = Set.of(queue.drain(disagreeing).map(piece => piece.key)).keys()
    var names = keys.first_items(max_blocks_named).map(key => "{name_of(key)}")
    if keys.size > max_blocks_named { names.push("and more") }
    Log.line("dropped a piece that disagrees with what's stored: {unquoted_line(names.join(", "))}")
    _ = tasks.sleep(disagreement_interval)
  }
}

fn name_of(key: BlockKey) -> LogLine { "take {key.0} block {key.1}" }
