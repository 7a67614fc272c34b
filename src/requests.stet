// Carries out one request. A change is answered only once it's on disk, and a query sees only
// what's on disk, so no crash can undo what a reply has said.
import error
import server/rules
import server/store
import ./envelope { Signed }
import ./passages { Passage }
import ./protocol { Command }
import ./queries
import ./refusal { Refusal }
import ./state { database, State }

// Returns the body of the reply.
pub fn reply_to(signed: Signed) -> List<u8> {
  details = carry_out(signed) catch e {
    match e {
      Refusal(reason) => return "refused {reason.name}".into_bytes()
      error.Error(failure) => {
        Log.line("the store failed: {failure}")
        return copy "down".bytes
      }
    }
  }

  if details.is_empty() { copy "ok".bytes } else { concat(["ok\n", details]) }
}

fn carry_out(signed: Signed) -> List<u8> {
  request = protocol.parse(signed.body) else fail Refusal.malformed
  if request.role() != signed.role { fail Refusal.not_allowed }
  match request {
    :command(command) => {
      database.change(rules.no_caller(), (state, _) => apply(edit state, command))
      []
    }
    :query(query) => store.read_state(database.state(), state => queries.run(state, query))
  }
}

fn apply(edit state: State, command: Command) {
  match command {
    :begin(take_id, format, reserve) => state.begin_take(take_id, format, reserve)
    :end(take_id, length) => state.end_take(take_id, length)
    :passage(name, priority, cuts) => state.list_passage(name, priority, Passage(cuts))
    :drop(name) => state.drop_passage(name)
    :reject(take_id, frames) => state.reject(take_id, frames)
  }
}
