// All that the studio keeps on disk, and the ways that it can change. A request may be repeated
// when its reply is lost, so making any change twice is the same as making it once.
import server/saved_state
import server/store
import ./audio { Format, Frames, TakeId }
import ./link { Rate }
import ./refusal { Refusal }
import ./takes { Take }

// The take that's being sung, and how much of the sender's link is set aside for it.
pub data Live { take_id: TakeId, reserve: Rate }

pub type State {
  pub readonly takes: store.Table<TakeId, Take> = store.Table(),
  pub readonly live: Live? = none,
}

pub State is store.Tables

pub State is saved_state.Stored {
  fn rules(_before: State, _after: State, edit _tx: saved_state.Tx) {}
}

pub const database = saved_state.Database<State>.new()

pub fn State.new() -> State { State {} }

// ## Takes

pub fn State.begin_take(edit self, take_id: TakeId, format: Format, reserve: Rate) {
  live = Live { take_id, reserve }
  if @takes.get(take_id) is some(known) {
    if @live == live and known.format == format { return }
    fail Refusal.take_exists
  }

  if @live is not none { fail Refusal.still_live }
  @takes.insert(take_id, Take(format))
  @live = live
}

pub fn State.end_take(edit self, take_id: TakeId, length: Frames) {
  if not @takes.update(take_id, recording => recording.end(length)) { fail Refusal.no_such_take }
  if @live?.take_id == take_id { @live = none }
}
