// Carries out one request. A change is answered only once it's on disk, and a query sees only
// what's on disk, so no crash can undo what a reply has said.
import error
import server/rules
import server/saved_state
import server/store
import ./allowance { Milliseconds }
import ./audio { TakeId }
import ./collector { Collector }
import ./envelope { Signed }
import ./passages { Passage }
import ./protocol { Command }
import ./queries
import ./refusal { Refusal }
import ./state { database, State }

pub type Responder { collector: Collector, started: MonotonicTime }

pub fn Responder.new() -> Responder {
  Responder { collector: Collector(), started: Clock.monotonic() }
}

// Returns the body of the reply.
pub fn Responder.reply_to(edit self, signed: Signed) -> List<u8> {
  details = @carry_out(signed) catch e {
    match e {
      Refusal(reason) => return "refused {reason.name}".into_bytes()
      error.Error(failure) => {
        Log.line("the store failed: {failure}")
        return copy "down".bytes
      }
    }
  }

  if details.is_empty() { copy "ok".bytes } else { concat(["ok\n", details]) }
}

fn Responder.carry_out(edit self, signed: Signed) -> List<u8> {
  // A change is the one that the request spells, and only the producer can choose or reject.
  claim before save_command(command) {
    protocol.parse(signed.body) == some(:command(command))
      and (command is :passage(_, _, _) | :drop(_) | :reject(_, _)) == (signed.role is :producer)
  }

  request = protocol.parse(signed.body) else fail Refusal.malformed
  if not request.is_open_to(signed.role) { fail Refusal.not_allowed }
  match request {
    :command(command) => {
      save_command(command)
      []
    }
    :query(query) => store.read_state(database.state(), state => queries.run(state, query))
    :poll(capacity) => {
      now = Milliseconds.of((Clock.monotonic() - @started).ms())
        else panic("no server runs that long")
      if now < @collector.allowance.earned_until { panic("the monotonic clock never goes back") }
      @collector.poll(database.state(), capacity, now).into_bytes()
    }
  }
}

fn save_command(command: Command) {
  claim saved_state.Database.change.calls.size == 1

  // No request stores or changes any audio.
  claim before State.rules(earlier, saved, _) { saved.has_same_audio_as(earlier) }

  database.change(rules.no_caller(), (state, _) => {
    // **Only `reject` rejects anything,** and just the frames that it names.
    claim if succeeds {
      every take_id: TakeId, frame: Int {
        is_named =
          command is :reject(id, frames) and id == take_id and frames.start <= frame < frames.end
        state.has_rejected(take_id, frame) == ((old state).has_rejected(take_id, frame) or is_named)
      }
    }

    claim if command is not :passage(_, _, _) | :drop(_) { state.has_same_list_as(old state) }

    apply(edit state, command)
  })
}

fn apply(edit state: State, command: Command) {
  match command {
    :begin(take_id, format, reserve) => state.begin_take(take_id, format, reserve)
    :end(take_id, length) => state.end_take(take_id, length)
    :lost(take_id, blocks) => state.mark_lost(take_id, blocks)
    :found(take_id) => state.mark_found(take_id)
    :passage(name, priority, cuts) => state.list_passage(name, priority, Passage(cuts))
    :drop(name) => state.drop_passage(name)
    :reject(take_id, frames) => state.reject(take_id, frames)
  }
}
