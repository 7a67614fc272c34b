// Why a piece wasn't stored. A piece gets no reply, so only the log says.
import ./blocks { BlockKey }

pub type DropReason =
  | no_such_take
  | past_the_end  // Its take isn't that long.
  | wrong_size    // It has too many or too few bytes for its take's format.
  | disagrees     // It doesn't fit the piece that's stored for its block.
  | damaged       // The disk has damaged what's stored for its block.

pub data Dropped { key: BlockKey, reason: DropReason }
