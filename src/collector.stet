// Answers the sender's polls with as much of the most wanted material as the link can spare.
// Nothing here is saved. After a restart, whatever is still missing is simply requested again.
import server/store
import ./allowance { Allowance, Milliseconds }
import ./audio { TakeId }
import ./lines
import ./link { Rate }
import ./plan { Run }
import ./spans { Span }
import ./state { State }

const retry_ms = 1000  // A piece that hasn't come in this time is requested again.

// During a take, old material gets at most this many bytes a second. Much more could overflow the
// server's socket, which would drop live pieces too.
const max_rate_beside_take = 1_250_000

data Awaited { run: Run, since: Milliseconds }

pub type Collector { pub readonly allowance: Allowance = Allowance(), awaited: List<Awaited> = [] }

pub fn Collector.new() -> Collector { Collector {} }

// The bytes that the sender puts on its link to deliver a run, as PROTOCOL.md counts them.
spec fn bytes_to_send(state: State, run: Run) -> Int {
  recording = state.takes.row(run.take_id) else return 0
  bits = if run.layer is :upper {
    recording.format.live_bits
  } else {
    24 - recording.format.live_bits
  }

  (run.blocks.end - run.blocks.start) * (48 * bits + 111)
}

// The same for a line of a reply, as the sender reads it. It's 0 if that isn't a request.
spec fn bytes_asked_by(state: State, line: [u8]) -> Int {
  [layer, id, range] = line.parts(' ') else return 0
  take_id = parsed_int(id) else return 0
  (start, end) = lines.range_in(range) else return 0
  if not (1 <= take_id <= 9999) { return 0 }
  recording = state.takes.row(take_id) else return 0
  bits = if layer == "upper" {
    recording.format.live_bits
  } else if layer == "lower" {
    24 - recording.format.live_bits
  } else {
    return 0
  }

  (end - start) * (48 * bits + 111)
}

// **The reserve.** Each line is a request, and every byte that they ask for has been paid for since
// `earlier`, out of capacity beyond the reserve.
pub spec fn Collector.has_paid_for(
  self,
  reply: [u8],
  earlier: Collector,
  state: State,
  capacity: Rate,
) -> Bool {
  reserve = if state.live is some(live) { live.reserve } else { 4000 }
  usable = if state.live is none { capacity } else { min(capacity, reserve + 1_250_000) }
  asked = lines.are_in(reply).sum(line => bytes_asked_by(state, line))
  asked * 1000 + @allowance.credit
      == earlier.allowance.limit(@allowance.earned_until, usable, reserve)
    and @allowance.reserve == reserve
    and every line in lines.are_in(reply) { bytes_asked_by(state, line) > 0 }
}

// Returns the lines of the reply.
pub fn Collector.poll(edit self, state: State, capacity: Rate, now: Milliseconds) -> Text {
  require now >= @allowance.earned_until

  claim @has_paid_for(result, old self, state, capacity) and @allowance.earned_until == now

  // While any take is being sung, what's set aside is enough to carry it.
  claim every take_id: TakeId {
    if state.is_valid() and state.takes.row(take_id) is some(sung) and sung.length is none {
      link.carries_live(@allowance.reserve, sung.format)
    }
  }

  // Nor can old material swamp the server then, however fast the link is. It's held to 1,250 bytes
  // a millisecond, of which 100 ms and one packet can be saved up.
  claim if state.live is not none {
    asked = lines.are_in(result).sum(line => bytes_asked_by(state, line))
    earned = old @allowance.credit + 1_250_000 * (now - old @allowance.earned_until)
    asked * 1000 + @allowance.credit <= min(earned, (1250 * 100 + 1280) * 1000)
  }

  claim never uses store.DiskReads  // so the reply can't hold any audio

  // A singer who needs the whole link is left alone.
  claim if state.live is some(live) and live.reserve >= capacity { result.is_empty() }

  reserve = state.reserve()
  usable = if state.live is none { capacity } else { min(capacity, reserve + max_rate_beside_take) }
  @allowance.earn(now, usable, reserve)
  @awaited.retain(awaited => now - awaited.since < retry_ms)
  wanted = plan.most_wanted(state, @awaited.map(awaited => awaited.run))
  requested = pay_for(edit @allowance, state, wanted)
  @awaited.append(requested.map(run => Awaited { run, since: now }))
  reply = lines.join(requested.map(run => run.to_line()))
  prove every at, line in lines.are_in(reply) {
    bytes_asked_by(state, line) == bytes_to_send(state, requested[at])
  }

  reply
}

// Returns as much of the start of `wanted` as the allowance covers.
fn pay_for(edit allowance: Allowance, state: State, wanted: [Run]) -> List<Run> {
  claim result.sum(run => bytes_to_send(state, run)) * 1000 + allowance.credit
    == old allowance.credit
  claim every run in result { bytes_to_send(state, run) > 0 }
  claim if old allowance.credit == 0 { result.is_empty() }

  var paid = List<Run>()
  for run in wanted {
    invariant paid.sum(each => bytes_to_send(state, each)) * 1000 + allowance.credit
      == old allowance.credit

    Span { start, end } = run.blocks
    count =
      allowance.spend(run.blocks.size(), link.piece_cost(state.format_of(run.take_id), run.layer))
    if count > 0 {
      paid.push(Run { ..run, blocks: Span { start, end: start + count } })
    }

    // Going on to a cheaper piece could keep this one from ever being affordable.
    if start + count < end { break }
  }

  paid
}
