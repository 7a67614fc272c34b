// The rules that are proved of every change to the saved state, including any that's added later.
part of state

pub State is saved_state.Stored {
  fn rules(before: State, after: State, edit tx: saved_state.Tx) {
    exact_is_final = after.blocks.all_old_rows(before.blocks, block => block is :partial(_))
    kept_exact_is_final = tx.keeps_rule("exact audio is never changed or removed", exact_is_final)
    proved require kept_exact_is_final

    if not tx.skips_proof {
      proved require if before.is_truthful() { after.is_truthful() }
      proved require if before.keeps_listed_audio() { after.keeps_listed_audio() }
    }
  }
}

pub spec fn State.stores_exact(self, take_id: TakeId, block: Int) -> Bool {
  0 <= block < audio.max_blocks and @blocks.row((take_id, block)) is some(:exact(_))
}

// Every block that a take lists as exact really is stored whole.
pub spec fn State.is_truthful(self) -> Bool {
  every take_id: TakeId, block: Int {
    if @takes.row(take_id) is some(recording) and recording.exact.holds(block) {
      @stores_exact(take_id, block)
    }
  }
}

// Nothing that a listed passage needs is rejected, or lies outside its take.
pub spec fn State.keeps_listed_audio(self) -> Bool {
  every name: Text {
    if @list.row(name) is some(listing) { @keeps_all_of(listing.passage) }
  }
}

pub spec fn State.keeps_all_of(self, passage: Passage) -> Bool {
  every take_id: TakeId, frame: Int {
    if passage.includes(take_id, frame) { @keeps_frame(take_id, frame) }
  }
}

pub spec fn State.keeps_frame(self, take_id: TakeId, frame: Int) -> Bool {
  @takes.row(take_id) is some(recording) and recording.length is not none and recording.keeps(frame)
}

pub proof fn new_state_is_valid() {
  claim State {}.is_truthful() and State {}.keeps_listed_audio()
}
