// Saves the pieces that have arrived, in batches. Each batch has its blocks read ahead, is stored
// in one change, and then has whatever was dropped from it logged.
import error
import queue
import tasks
import server/rules
import server/saved_state
import ./blocks { BlockKey, Piece }
import ./damage { NewSuspects, Suspects }
import ./drops { Disagreements, Dropped, Unlogged }
import ./state { database, State }

// Audio gathers for this long between saves, so that a live take doesn't sync for every packet.
const save_interval = 20ms
const stall_interval = 1s  // between offers of audio that the store has turned away

pub type PieceQueue = concurrent fn(take queue.Request<Piece>) -> queue.Response<Piece>

// The live take is saved by itself, so it isn't held up or lost when old audio can't be read.
pub fn run(live: PieceQueue, older: PieceQueue) {
  with Disagreements = Unlogged {}, Suspects = NewSuspects {} {
    _ = tasks.all(
      () => save_from(live),
      () => save_from(older),
      drops.log_disagreements,
      damage.recheck,
    )
  }
}

fn save_from(pieces: PieceQueue) {
  while queue.wait_for_item(pieces) {
    batch = queue.drain(pieces)
    if offer(batch) is :turned_away {
      Stalls.begin()
      while tasks.sleep(stall_interval) is :woke and offer(batch) is :turned_away {}
      Stalls.end()
    }

    _ = tasks.sleep(save_interval)
  }
}

// A batch is `done` with once it has been saved, or dropped.
type Offer = done | turned_away

fn offer(batch: [Piece]) -> Offer {
  (pieces, damaged) = damage.read_ahead(batch)

  // A read may still fail in the change, and that ends the task that it's in.
  {
    dropped = tasks.isolated(() => save_batch(pieces, damaged))
    drops.log(dropped)
  } catch e {
    drops.log_unsaved(pieces.size, "{e}")
    if e is error.Error(failure) and failure.cause is :down { return :turned_away }
  }

  Suspects.add(damaged)
  :done
}

fn save_batch(batch: [Piece], damaged: Set<BlockKey>) -> List<Dropped> {
  claim saved_state.Database.change.calls.size == 1

  // Audio never rejects anything, or changes the producer's list or the reserve.
  claim before State.rules(earlier, saved, _) {
    saved.has_same_rejections_as(earlier)
      and saved.has_same_list_as(earlier)
      and saved.live == earlier.live
  }

  database.change(rules.no_caller(), (state, _) => {
    claim state.stores_only_checked(old state, batch)

    state.receive_all(batch, damaged)
  })
}

// Whether the store is turning audio away. A damaged file makes it do so in the end, while it still
// takes other changes, so the requests wouldn't find out by themselves.
pub shared port Stalls = StalledTasks { begin, end, are_any }

pub data StalledTasks { count: Int = 0 }

fn StalledTasks.begin(edit self) { @count += 1 }

fn StalledTasks.end(edit self) { @count -= 1 }

fn StalledTasks.are_any(self) -> Bool { @count > 0 }
