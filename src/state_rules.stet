// The rules that are proved of every change to the saved state, including any that's added later.
part of state

pub State is saved_state.Stored {
  fn rules(before: State, after: State, edit tx: saved_state.Tx) {
    exact_is_final = after.blocks.all_old_rows(before.blocks, block => block is :partial(_))
    kept_exact_is_final = tx.keeps_rule("exact audio is never changed or removed", exact_is_final)
    proved require kept_exact_is_final

    if not tx.skips_proof {
      proved require if before.is_truthful() { after.is_truthful() }
      proved require if before.keeps_listed_audio() { after.keeps_listed_audio() }
      proved require if before.reserves_for_live_take() {
        after.reserves_for_live_take() and after.keeps_reserve_of(before)
      }

      proved require after.takes_follow(before)
      proved require after.keeps_stored_audio_of(before)
      proved require if before.rejects_within_takes() { after.rejects_within_takes() }
      proved require after.revisions_follow(before)
      proved require if before.has_issued_revisions() { after.has_issued_revisions() }
      proved require if before.has_plain_names() { after.has_plain_names() }
    }
  }
}

pub spec fn State.stores_exact(self, take_id: TakeId, block: Int) -> Bool {
  0 <= block < audio.max_blocks and @blocks.row((take_id, block)) is some(:exact(_))
}

// **Stored audio is only ever replaced by the exact block that it's part of.**
pub spec fn State.keeps_stored_audio_of(self, earlier: State) -> Bool {
  every key: BlockKey {
    if earlier.blocks.row(key) is some(held) and @blocks.row(key) != held {
      held is :partial(half)
        and @blocks.row(key) is some(:exact(pcm))
        and @takes.row(key.0) is some(recording)
        and half.is_part_of(pcm, recording.format)
    }
  }
}

// The blocks that a take lists as exact are just those that are stored whole.
pub spec fn State.is_truthful(self) -> Bool {
  every take_id: TakeId, block: Int {
    @stores_exact(take_id, block)
      == (@takes.row(take_id) is some(recording) and recording.exact.holds(block))
  }
}

// Nothing that a listed passage needs is rejected, or lies outside its take.
pub spec fn State.keeps_listed_audio(self) -> Bool {
  every name: Text {
    if @list.row(name) is some(listing) { @keeps_all_of(listing.passage) }
  }
}

pub spec fn State.keeps_all_of(self, passage: Passage) -> Bool {
  every take_id: TakeId, frame: Int {
    if passage.includes(take_id, frame) { @keeps_frame(take_id, frame) }
  }
}

pub spec fn State.keeps_frame(self, take_id: TakeId, frame: Int) -> Bool {
  @takes.row(take_id) is some(recording) and recording.length is not none and recording.keeps(frame)
}

// Whether the take has begun and hasn't ended.
pub spec fn State.is_being_sung(self, take_id: TakeId) -> Bool {
  @takes.row(take_id) is some(recording) and recording.length is none
}

// There's a reserve just while a take is being sung. It's that take's, and carries its stream.
pub spec fn State.reserves_for_live_take(self) -> Bool {
  every take_id: TakeId {
    if @live is some(live) and live.take_id == take_id {
      @takes.row(take_id) is some(recording)
        and recording.length is none
        and link.carries_live(live.reserve, recording.format)
    } else {
      not @is_being_sung(take_id)
    }
  }
}

// A take's reserve stays as it is until that take ends.
spec fn State.keeps_reserve_of(self, earlier: State) -> Bool {
  if earlier.live is some(live) and @is_being_sung(live.take_id) { @live == earlier.live }
}

// **A rejection is final.** No take is removed, and nothing that was settled about one is undone.
pub spec fn State.takes_follow(self, earlier: State) -> Bool {
  every take_id: TakeId {
    if earlier.takes.row(take_id) is some(was) {
      @takes.row(take_id) is some(recording) and recording.follows(was)
    }
  }
}

pub spec fn State.rejects_within_takes(self) -> Bool {
  every take_id: TakeId {
    if @takes.row(take_id) is some(recording) { recording.rejects_within_length() }
  }
}

// **Permission to erase is never withdrawn,** since every change meets this lemma's condition.
pub proof fn erasable_stays_erasable(before: State, after: State, take_id: TakeId, block: Int) {
  require after.takes_follow(before)

  claim if before.may_erase(take_id, block) { after.may_erase(take_id, block) }
}

spec fn State.has_issued_revisions(self) -> Bool {
  every name: Text {
    if @list.row(name) is some(listing) { listing.revision <= @last_revision }
  }
}

// **A revision is one edit.** A passage keeps its cuts, or gets a revision that's never been
// issued.
spec fn State.revisions_follow(self, earlier: State) -> Bool {
  @last_revision >= earlier.last_revision and every name: Text {
    if @list.row(name) is some(listing) and listing.revision <= earlier.last_revision {
      earlier.list.row(name) is some(was)
        and was.revision == listing.revision
        and was.passage == listing.passage
    }
  }
}

// No passage's name can pass for another word or line of a report.
pub spec fn State.has_plain_names(self) -> Bool {
  every name: Text {
    if @list.row(name) is not none { lines.is_word(name) }
  }
}

// This is true of a new server, and the rules above keep each part true.
pub spec fn State.is_valid(self) -> Bool {
  @is_truthful()
    and @keeps_listed_audio()
    and @reserves_for_live_take()
    and @rejects_within_takes()
    and @has_issued_revisions()
    and @has_plain_names()
}

pub proof fn new_state_is_valid() { claim State {}.is_valid() }
