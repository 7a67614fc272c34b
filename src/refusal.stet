// Why a request wasn't carried out. The reply gives the case's name.
pub type Refusal =
  | malformed    // It isn't a request, or a number is out of range.
  | not_allowed  // That request is the other role's.
  | no_such_take
  | take_exists        // That number belongs to a different take.
  | reserve_too_small  // The take's live stream wouldn't fit in its reserve.
  | still_live         // A take has to end first.
  | wrong_length       // The take can't have that many frames.
  | past_the_end       // The take isn't that long.
  | no_such_passage
  | bad_cut        // A cut is empty, or has no room for its crossfades.
  | mixed_formats  // A passage's takes differ in their sample rate or channels.
  | too_many       // There would be too many passages, cuts in one, or rejections in a take.
  | in_use         // A listed passage needs some of those frames.
  | rejected       // The passage needs frames that have been rejected.
  | unused         // No listed passage has a cut from that take.
  | changed        // The passage has been edited since that revision.
  | unfinished     // The passage isn't exact yet.
