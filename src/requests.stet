// Carries out one request. A change is answered only once it's on disk, and a query sees only
// what's on disk, so no crash can undo what a reply has said.
import error
import server/rules
import server/store
import ./allowance { Milliseconds }
import ./collector { Collector }
import ./envelope { Signed }
import ./passages { Passage }
import ./protocol { Command }
import ./queries
import ./refusal { Refusal }
import ./state { database, State }

pub type Responder { collector: Collector, started: MonotonicTime }

pub fn Responder.new() -> Responder {
  Responder { collector: Collector(), started: Clock.monotonic() }
}

// Returns the body of the reply.
pub fn Responder.reply_to(edit self, signed: Signed) -> List<u8> {
  details = @carry_out(signed) catch e {
    match e {
      Refusal(reason) => return "refused {reason.name}".into_bytes()
      error.Error(failure) => {
        Log.line("the store failed: {failure}")
        return copy "down".bytes
      }
    }
  }

  if details.is_empty() { copy "ok".bytes } else { concat(["ok\n", details]) }
}

fn Responder.carry_out(edit self, signed: Signed) -> List<u8> {
  // No request stores or changes any audio.
  claim before State.rules(earlier, saved, _) { saved.has_same_audio_as(earlier) }

  request = protocol.parse(signed.body) else fail Refusal.malformed
  if not request.is_open_to(signed.role) { fail Refusal.not_allowed }
  match request {
    :command(command) => {
      database.change(rules.no_caller(), (state, _) => apply(edit state, command))
      []
    }
    :query(query) => store.read_state(database.state(), state => queries.run(state, query))
    :poll(capacity) => {
      now = Milliseconds.of((Clock.monotonic() - @started).ms())
        else panic("no server runs that long")
      if now < @collector.allowance.earned_until { panic("the monotonic clock never goes back") }
      runs = @collector.poll(database.state(), capacity, now)
      runs.map(run => run.to_line()).join("").into_bytes()
    }
  }
}

fn apply(edit state: State, command: Command) {
  match command {
    :begin(take_id, format, reserve) => state.begin_take(take_id, format, reserve)
    :end(take_id, length) => state.end_take(take_id, length)
    :lost(take_id, blocks) => state.mark_lost(take_id, blocks)
    :found(take_id) => state.mark_found(take_id)
    :passage(name, priority, cuts) => state.list_passage(name, priority, Passage(cuts))
    :drop(name) => state.drop_passage(name)
    :reject(take_id, frames) => state.reject(take_id, frames)
  }
}
