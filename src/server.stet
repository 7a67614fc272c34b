// Seven tasks serve the socket. One receives datagrams and never waits for anything else, two save
// the audio in batches, one logs the pieces that disagree, one rechecks damaged blocks, one answers
// requests in turn, and one announces finished passages.
import error
import net
import queue
import system { unquoted_line }
import tasks
import server/rules
import server/saved_state
import ./audio
import ./blocks { BlockKey, Piece }
import ./damage { KeyQueue }
import ./drops { Dropped }
import ./envelope { Keyring, ReplayFilter, Signed }
import ./link
import ./protocol
import ./requests { Responder }
import ./stalls { StalledTasks, Stalls }
import ./state { database, State }

// When a queue is full its datagrams are dropped, which the protocol treats like any other loss.
const max_queued_pieces = 8192
const max_queued_requests = 1024

// Audio gathers for this long between saves, so that a live take doesn't sync for every packet.
const save_interval = 20ms
const stall_interval = 1s  // between offers of audio that the store has turned away
const announce_interval = 1s

// Every block of a damaged take may disagree, so the log gets one short line in this time.
const disagreement_interval = 1s
const max_blocks_named = 8

type PieceQueue = concurrent fn(take queue.Request<Piece>) -> queue.Response<Piece>
type DroppedQueue = concurrent fn(take queue.Request<Dropped>) -> queue.Response<Dropped>

type Asked { peer: net.Peer, signed: Signed }

// Returns when it's canceled, or if the socket fails.
pub fn serve(socket: net.Socket, keyring: Keyring, queue_size: Size = max_queued_pieces) {
  epoch = Random.bytes(8).be64(0) else panic("eight bytes make a u64")

  // The live take has its own queue, so no amount of old material can crowd it out.
  queue.Queue<Piece>.new(queue_size).with_handle(live => {
    queue.Queue<Piece>.new(queue_size).with_handle(older => {
      queue.Queue<Asked>.new(max_queued_requests).with_handle(asked => {
        tasks.cancel_when(
          () => receive(socket, keyring, epoch, live, older, asked),
          () => {
            with Stalls = StalledTasks {} {
              _ = tasks.all(
                () => save_and_log(live, older),
                () => answer(socket, keyring, epoch, asked),
                announce_finished,
              )
            }
          },
        )
      })
    })
  })
}

fn receive(
  socket: net.Socket,
  keyring: Keyring,
  epoch: u64,
  live: PieceQueue,
  older: PieceQueue,
  asked: fn(take queue.Request<Asked>) -> queue.Response<Asked>,
) {
  // Only the sender can supply audio, and only in this run of the server.
  claim before queue_piece(_, _, piece) {
    last Keyring.open returned some(signed)
      and signed.role is :sender
      and signed.stamp.epoch == epoch
      and protocol.parse_piece(signed.body) == some(piece)
  }

  var has_seen_malformed = false
  loop {
    var datagram = List<u8>()
    peer = match Udp.receive(socket, edit datagram, link.max_datagram_size) {
      :ok(_, from) => from
      :refused | :timed_out => continue
      :closed | :canceled | :malformed => return
    }

    signed = keyring.open(datagram) else continue
    if signed.role is not :sender or not protocol.is_piece(signed.body) {
      _ = queue.try_put(asked, Asked { peer, signed })
    } else if protocol.parse_piece(signed.body) is some(piece) {
      // Audio may come twice or out of order, so its sequence number doesn't matter.
      if signed.stamp.epoch == epoch { queue_piece(live, older, piece) }
    } else if not has_seen_malformed {
      Log.line("dropped a piece whose first line is malformed, and won't log any more of those")
      has_seen_malformed = true
    }
  }
}

// All audio is queued here, so that `receive` can claim whose it is.
fn queue_piece(live: PieceQueue, older: PieceQueue, take piece: Piece) {
  is_live = database.state().live?.take_id == piece.take_id
  _ = if is_live { queue.try_put(live, piece) } else { queue.try_put(older, piece) }
}

// The live take is saved by itself, so it isn't held up or lost when old audio can't be read.
fn save_and_log(live: PieceQueue, older: PieceQueue) {
  queue.Queue<Dropped>.new(max_queued_pieces).with_handle(disagreeing => {
    queue.Queue<BlockKey>.new(audio.max_blocks).with_handle(suspects => {
      _ = tasks.all(
        () => save(live, disagreeing, suspects),
        () => save(older, disagreeing, suspects),
        () => log_disagreements(disagreeing),
        () => damage.recheck(suspects),
      )
    })
  })
}

fn save(pieces: PieceQueue, disagreeing: DroppedQueue, suspects: KeyQueue) {
  while queue.wait_for_item(pieces) {
    batch = queue.drain(pieces)
    if offer(batch, disagreeing, suspects) is :turned_away {
      Stalls.begin()
      while tasks.sleep(stall_interval) is :woke {
        if offer(batch, disagreeing, suspects) is :done { break }
      }

      Stalls.end()
    }

    _ = tasks.sleep(save_interval)
  }
}

// A batch is `done` with once it has been saved, or dropped.
type Offer = done | turned_away

fn offer(batch: [Piece], disagreeing: DroppedQueue, suspects: KeyQueue) -> Offer {
  (pieces, damaged) = damage.read_ahead(batch)

  // A read may still fail in the change, and that ends the task that it's in.
  tasks.isolated(() => save_batch(pieces, damaged, disagreeing)) catch e {
    Log.line("couldn't save {pieces.size} pieces: {e}")
    if e is error.Error(failure) and failure.cause is :down { return :turned_away }
  }

  for key in damaged { _ = queue.try_put(suspects, key) }
  :done
}

fn save_batch(batch: [Piece], damaged: Set<BlockKey>, disagreeing: DroppedQueue) {
  claim saved_state.Database.change.calls.size == 1

  // Audio never rejects anything, or changes the producer's list or the reserve.
  claim before State.rules(earlier, saved, _) {
    saved.has_same_rejections_as(earlier)
      and saved.has_same_list_as(earlier)
      and saved.live == earlier.live
  }

  dropped = database.change(rules.no_caller(), (state, _) => {
    claim state.stores_only_checked(old state, batch)

    state.receive_all(batch, damaged)
  })

  for piece in dropped {
    if piece.reason is :disagrees { _ = queue.try_put(disagreeing, piece) }
    if piece.reason is :damaged {
      Log.line("dropped a piece whose stored audio is damaged: {name_of(piece.key)}")
    }
  }

  unfit = dropped.filter(piece => piece.reason is not :disagrees | :damaged)
  if unfit.first() is some(piece) {
    Log.line("dropped {unfit.size} pieces, the first for {piece.reason.name}")
  }
}

fn log_disagreements(disagreeing: DroppedQueue) {
  while queue.wait_for_item(disagreeing) {
    keys = Set.of(queue.drain(disagreeing).map(piece => piece.key)).keys()
    var names = keys.first_items(max_blocks_named).map(key => "{name_of(key)}")
    if keys.size > max_blocks_named { names.push("and more") }
    Log.line("dropped a piece that disagrees with what's stored: {unquoted_line(names.join(", "))}")
    _ = tasks.sleep(disagreement_interval)
  }
}

fn name_of(key: BlockKey) -> LogLine { "take {key.0} block {key.1}" }

// Requests take turns, so no poll is answered while a take is halfway through beginning.
fn answer(
  socket: net.Socket,
  keyring: Keyring,
  epoch: u64,
  asked: fn(take queue.Request<Asked>) -> queue.Response<Asked>,
) {
  // A request is carried out only once it has passed the filter, and neither that nor the allowance
  // is ever reset.
  claim before Responder.reply_to(_, signed) {
    last ReplayFilter.admit(_, role, stamp) returned true
      and role == signed.role
      and stamp == signed.stamp
  }

  claim ReplayFilter.new.calls.size <= 1 and Responder.new.calls.size <= 1

  // All that's sent is that request's answer, or nothing, sealed for it.
  claim before Keyring.seal_reply(_, request, _, body) {
    body.is_empty()
      or (last Responder.reply_to(_, signed) returned answered
        and answered == body
        and identical(signed, request))
  }

  claim before Udp.reply(_, _, datagram) {
    last Keyring.seal_reply returned sealed and sealed == datagram
  }

  var filter = ReplayFilter(epoch), responder = Responder()
  while queue.pop(asked) is :ok(Asked { peer, signed }) {
    // The reply to a stale request has no body, so a replay can't be used to flood anyone.
    body = if filter.admit(signed.role, signed.stamp) {
      responder.reply_to(signed)
    } else {
      List<u8>()
    }

    // A client whose reply is lost asks again.
    _ = Udp.reply(socket, peer, keyring.seal_reply(signed, filter.latest(signed.role), body))
  }
}

// Prints a line for each revision of a passage, once all of it is on disk.
fn announce_finished() {
  claim before Console.line(line) {
    last saved_state.Database<State>.state returned state and any name: Text {
      state.list.row(name) is some(listing)
        and line == announcement(name, listing.revision)
        and if state.is_valid() { state.stores_all_of(listing.passage) }
    }
  }

  var announced = Set<Int>()
  while tasks.sleep(announce_interval) is :woke {
    state = database.state()
    var finished = Set<Int>()
    for (name, listing) in state.list.all().to_list() {
      if not announced.has(listing.revision) {
        if not state.is_finished(listing.passage) { continue }
        Console.line(announcement(name, listing.revision))
      }

      finished.add(listing.revision)
    }

    announced = finished
  }
}

fn announcement(name: Str, revision: Int) -> LogLine { "finished: {name}, revision {revision}" }
