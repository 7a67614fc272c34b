// Finds the blocks whose stored audio the disk can't give back.
import tasks
import server/rules
import server/saved_state
import server/store
import ./blocks { BlockKey, Piece }
import ./drops
import ./state { database, State }

// One read that fails would stop a whole change, and all other changes wait for one that's slow. So
// this reads the pieces' blocks first, and returns the pieces and the blocks that are damaged. It
// leaves out a piece whose block can't be read for another reason, which is requested again.
pub fn read_ahead(batch: [Piece]) -> (List<Piece>, Set<BlockKey>) {
  keys = Set.of(batch.map(piece => piece.key())).keys()
  var damaged = Set<BlockKey>(), unread = Set<BlockKey>()
  read_blocks(keys) catch _ {
    for key in keys {
      read_blocks([key]) catch e {
        if e.cause is :damaged { damaged.add(key) } else { unread.add(key) }
      }
    }
  }

  if unread.size > 0 { drops.log_unread(unread.size) }

  (batch.filter(piece => not unread.has(piece.key())), damaged)
}

fn read_blocks(keys: [BlockKey]) {
  _ = store.read_state(database.state(), state => keys.count(key => state.blocks.has(key)))
}

// The damaged blocks that `recheck` hasn't yet heard of.
pub shared port Suspects = NewSuspects { add, take_new }

pub data NewSuspects { keys: Set<BlockKey> = Set() }

fn NewSuspects.add(edit self, keys: Set<BlockKey>) { @keys.add_all(keys) }

fn NewSuspects.take_new(edit self) -> Set<BlockKey> { replace(edit @keys, Set()) }

// When a damaged block was last read, and how long to wait after that.
type Suspect { since: MonotonicTime, wait: Duration }

// The store reports a read that fails only for a while just as it does damage. So each damaged
// block is read again after a second, and then after twice as long each time, until that works.
pub fn recheck() {
  var suspects = Map<BlockKey, Suspect>()
  while tasks.sleep(1s) is :woke {
    now = Clock.monotonic()
    for key in Suspects.take_new() { suspects[key] = Suspect { since: now, wait: 1s } }

    var readable = List<BlockKey>()
    for key, edit suspect in suspects {
      if now - suspect.since < suspect.wait { continue }
      suspect = Suspect { since: now, wait: suspect.wait * 2 }
      read_blocks([key]) catch _ { continue }
      readable.push(key)
    }

    if readable.is_empty() { continue }
    save_readable(readable) catch _ { continue }
    Log.line("{readable.size} blocks that seemed damaged can be read again")
    for key in readable { suspects.swap_remove(key) }
  }
}

fn save_readable(keys: [BlockKey]) {
  claim saved_state.Database.change.calls.size == 1

  // This never stores audio or rejects it, or changes the producer's list or the reserve.
  claim before State.rules(earlier, saved, _) {
    saved.has_same_audio_as(earlier)
      and saved.has_same_rejections_as(earlier)
      and saved.has_same_list_as(earlier)
      and saved.live == earlier.live
  }

  database.change(rules.no_caller(), (state, _) => {
    for key in keys { state.mark_readable(key) }
  })
}
