// Saves the pieces that have arrived, in batches.
import error
import queue
import tasks
import server/rules
import server/saved_state
import ./audio
import ./blocks { BlockKey, Piece }
import ./damage { KeyQueue }
import ./drops { Disagreements, Dropped, Unlogged }
import ./stalls { Stalls }
import ./state { database, State }

// Audio gathers for this long between saves, so that a live take doesn't sync for every packet.
const save_interval = 20ms
const stall_interval = 1s  // between offers of audio that the store has turned away

pub type PieceQueue = concurrent fn(take queue.Request<Piece>) -> queue.Response<Piece>

// The live take is saved by itself, so it isn't held up or lost when old audio can't be read.
pub fn save_and_log(live: PieceQueue, older: PieceQueue) {
  with Disagreements = Unlogged {} {
    queue.Queue<BlockKey>.new(audio.max_blocks).with_handle(suspects => {
      _ = tasks.all(
        () => save(live, suspects),
        () => save(older, suspects),
        drops.log_disagreements,
        () => damage.recheck(suspects),
      )
    })
  }
}

fn save(pieces: PieceQueue, suspects: KeyQueue) {
  while queue.wait_for_item(pieces) {
    batch = queue.drain(pieces)
    if offer(batch, suspects) is :turned_away {
      Stalls.begin()
      while tasks.sleep(stall_interval) is :woke {
        if offer(batch, suspects) is :done { break }
      }

      Stalls.end()
    }

    _ = tasks.sleep(save_interval)
  }
}

// A batch is `done` with once it has been saved, or dropped.
type Offer = done | turned_away

fn offer(batch: [Piece], suspects: KeyQueue) -> Offer {
  (pieces, damaged) = damage.read_ahead(batch)

  // A read may still fail in the change, and that ends the task that it's in.
  drops.log(tasks.isolated(() => save_batch(pieces, damaged))) catch e {
    drops.log_unsaved(pieces.size, "{e}")
    if e is error.Error(failure) and failure.cause is :down { return :turned_away }
  }

  for key in damaged { _ = queue.try_put(suspects, key) }
  :done
}

fn save_batch(batch: [Piece], damaged: Set<BlockKey>) -> List<Dropped> {
  claim saved_state.Database.change.calls.size == 1

  // Audio never rejects anything, or changes the producer's list or the reserve.
  claim before State.rules(earlier, saved, _) {
    saved.has_same_rejections_as(earlier)
      and saved.has_same_list_as(earlier)
      and saved.live == earlier.live
  }

  database.change(rules.no_caller(), (state, _) => {
    claim state.stores_only_checked(old state, batch)

    state.receive_all(batch, damaged)
  })
}
