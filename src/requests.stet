// Carries out one request. A change is answered only once it's on disk, and a query sees only
// what's on disk, so no crash can undo what a reply has said.
import error
import server/rules
import server/saved_state
import server/store
import ./allowance { Milliseconds }
import ./audio { TakeId }
import ./collector { Collector }
import ./envelope { Signed }
import ./passages { Passage }
import ./protocol { Command, Query }
import ./queries
import ./refusal { Refusal }
import ./saving { Stalls }
import ./state { database, Live, State }

pub type Responder { collector: Collector, started: MonotonicTime }

pub fn Responder.new() -> Responder {
  Responder { collector: Collector(), started: Clock.monotonic() }
}

// Returns the body of the reply.
pub fn Responder.reply_to(edit self, signed: Signed) -> List<u8> {
  // What follows `ok` is true of the state that was on disk when the request had its turn.
  claim if result.starts_with("ok") and protocol.parse(signed.body) is not some(:command(_)) {
    details = result.strip_prefix("ok\n") else []
    last saved_state.Database<State>.state returned state and match protocol.parse(signed.body) {
      some(:query(query)) => if state.is_valid() { queries.is_true_answer(details, state, query) }
      some(:poll(capacity)) => @collector.has_paid_for(details, old @collector, state, capacity)
      else => false
    }
  }

  // Capacity is earned by polls alone, and by the real clock.
  claim before ms_since(started) { started == old @started }
  claim @started == old @started
  claim identical(@collector, old @collector)
    or (protocol.parse(signed.body) is some(:poll(_))
      and last ms_since returned now
      and @collector.allowance.earned_until == now)

  // A change is answered with `ok` only once it has been saved.
  claim if result.starts_with("ok") and protocol.parse(signed.body) is some(:command(command)) {
    save_command(command) returned _
  }

  details = @carry_out(signed) catch e {
    match e {
      Refusal(reason) => return "refused {reason.name}".into_bytes()
      error.Error(failure) => {
        Log.line("the store failed: {failure}")
        return copy "down".bytes
      }
    }
  }

  if details.is_empty() { copy "ok".bytes } else { concat(["ok\n", details]) }
}

fn Responder.carry_out(edit self, signed: Signed) -> List<u8> {
  // A change is the one that the request spells, and only the producer can choose or reject.
  claim before save_command(command) {
    protocol.parse(signed.body) == some(:command(command))
      and (command is :passage(_, _, _) | :drop(_) | :reject(_, _) | :trim(_))
        == (signed.role is :producer)
  }

  // Only the producer can hear anything.
  claim before look_up(_, query) {
    if query is :listen(_, _) | :master(_, _, _) | :audition(_, _, _) { signed.role is :producer }
  }

  request = protocol.parse(signed.body) else fail Refusal.malformed
  if not request.is_open_to(signed.role) { fail Refusal.not_allowed }
  if request is :poll(_) | :command(:begin(_, _, _)) and Stalls.are_any() {
    fail error.unavailable("it isn't taking any audio")
  }

  match request {
    :command(command) => {
      save_command(command)
      []
    }
    :query(query) => look_up(database.state(), query)
    :poll(capacity) => {
      now = ms_since(@started)
      if now < @collector.allowance.earned_until { panic("the monotonic clock never goes back") }
      @collector.poll(database.state(), capacity, now).into_bytes()
    }
  }
}

fn look_up(saved: Frozen<State>, query: Query) -> List<u8> {
  claim if succeeds and saved.is_valid() { queries.is_true_answer(result, saved, query) }

  store.read_state(saved, state => queries.run(state, query))
}

fn ms_since(started: MonotonicTime) -> Milliseconds {
  claim last Clock.monotonic returned now and result == (now - started).ms()

  Milliseconds.of((Clock.monotonic() - started).ms()) else panic("no server runs that long")
}

fn save_command(command: Command) {
  claim saved_state.Database.change.calls.size == 1
  claim if succeeds { saved_state.Database.change never failed }

  // No request stores or changes any audio.
  claim before State.rules(earlier, saved, _) { saved.has_same_audio_as(earlier) }

  database.change(rules.no_caller(), (state, _) => {
    // **Only `reject` and `trim` reject anything.** One rejects just the frames that it names, and
    // the other just those of its take that no listed passage needs.
    claim if succeeds {
      every take_id: TakeId, frame: Int {
        is_named =
          command is :reject(id, frames) and id == take_id and frames.start <= frame < frames.end
        is_trimmed = command == :trim(take_id)
          and (old state).keeps_frame(take_id, frame)
          and not (old state).needs_frame(take_id, frame)
        state.has_rejected(take_id, frame)
          == ((old state).has_rejected(take_id, frame) or is_named or is_trimmed)
      }
    }

    // A trim changes no other take, and never throws away the whole of its own.
    claim if succeeds and command is :trim(trimmed) {
      every take_id: TakeId {
        if take_id != trimmed { state.takes.row(take_id) == (old state).takes.row(take_id) }
      }
    }

    claim if succeeds and command is :trim(trimmed) and (old state).is_valid() {
      any frame: Int { state.keeps_frame(trimmed, frame) }
    }

    claim if command is not :passage(_, _, _) | :drop(_) { state.has_same_list_as(old state) }

    // Only `begin` and `end` move the reserve, and a take or a passage is saved as it was given.
    claim if succeeds {
      match command {
        :begin(take_id, format, reserve) =>
          state.live == Live { take_id, reserve } and state.takes.row(take_id)?.format == format
        :end(take_id, length) => state.takes.row(take_id) is some(ended)
          and ended.length == length
          and state.live == if (old state).live?.take_id == take_id { none } else { old state.live }
        :passage(name, priority, cuts) => state.list.row(name) is some(listing)
          and listing.priority == priority
          and listing.passage.cuts == cuts
          and state.live == old state.live
        else => state.live == old state.live
      }
    }

    apply(edit state, command)
  })
}

fn apply(edit state: State, command: Command) {
  match command {
    :begin(take_id, format, reserve) => state.begin_take(take_id, format, reserve)
    :end(take_id, length) => state.end_take(take_id, length)
    :lost(take_id, blocks) => state.mark_lost(take_id, blocks)
    :found(take_id) => state.mark_found(take_id)
    :passage(name, priority, cuts) => state.list_passage(name, priority, Passage(cuts))
    :drop(name) => state.drop_passage(name)
    :reject(take_id, frames) => state.reject(take_id, frames)
    :trim(take_id) => state.trim(take_id)
  }
}
