// Finds the blocks whose stored audio the disk can't give back.
import server/store
import ./blocks { BlockKey, Piece }
import ./state { database }

// One read that fails would stop a whole change, and all other changes wait for one that's slow. So
// this reads the pieces' blocks first, and returns those that are damaged. It drops the pieces of
// any that can't be read for another reason, and they're requested again.
pub fn read_ahead(edit batch: List<Piece>) -> Set<BlockKey> {
  keys = Set.of(batch.map(piece => piece.key())).keys()
  var damaged = Set<BlockKey>(), unread = Set<BlockKey>()
  read_blocks(keys) catch _ {
    for key in keys {
      read_blocks([key]) catch e {
        if e.cause is :damaged { damaged.add(key) } else { unread.add(key) }
      }
    }
  }

  if unread.size > 0 {
    Log.line("dropped the pieces of {unread.size} blocks that couldn't be read")
  }

  batch.retain(piece => not unread.has(piece.key()))
  damaged
}

fn read_blocks(keys: [BlockKey]) {
  _ = store.read_state(database.state(), state => keys.count(key => state.blocks.has(key)))
}
