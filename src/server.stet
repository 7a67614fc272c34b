// Serves the socket. One task receives datagrams and never waits for anything else. It queues
// pieces to be saved, and requests for another task to answer in turn.
import net
import queue
import tasks
import ./announcer
import ./blocks { Piece }
import ./drops
import ./envelope { Keyring, ReplayFilter, Signed }
import ./link
import ./protocol
import ./requests { Responder }
import ./saving { PieceQueue, StalledTasks, Stalls }
import ./state { database }

// When a queue is full its datagrams are dropped, which the protocol treats like any other loss.
const max_queued_pieces = 8192
const max_queued_requests = 1024

type Asked { peer: net.Peer, signed: Signed }

// Returns when it's canceled, or if the socket fails.
pub fn serve(socket: net.Socket, keyring: Keyring, queue_size: Size = max_queued_pieces) {
  epoch = Random.bytes(8).be64(0) else panic("eight bytes make a u64")

  // The live take has its own queue, so no amount of old material can crowd it out.
  queue.Queue<Piece>.new(queue_size).with_handle(live => {
    queue.Queue<Piece>.new(queue_size).with_handle(older => {
      queue.Queue<Asked>.new(max_queued_requests).with_handle(asked => {
        tasks.cancel_when(
          () => receive(socket, keyring, epoch, live, older, asked),
          () => {
            with Stalls = StalledTasks {} {
              _ = tasks.all(
                () => saving.run(live, older),
                () => answer(socket, keyring, epoch, asked),
                announcer.announce_finished,
              )
            }
          },
        )
      })
    })
  })
}

fn receive(
  socket: net.Socket,
  keyring: Keyring,
  epoch: u64,
  live: PieceQueue,
  older: PieceQueue,
  asked: fn(take queue.Request<Asked>) -> queue.Response<Asked>,
) {
  // Only the sender can supply audio, and only in this run of the server.
  claim before queue_piece(_, _, piece) {
    last Keyring.open returned some(signed)
      and signed.role is :sender
      and signed.stamp.epoch == epoch
      and protocol.parse_piece(signed.body) == some(piece)
  }

  var has_seen_malformed = false
  loop {
    var datagram = List<u8>()
    peer = match Udp.receive(socket, edit datagram, link.max_datagram_size) {
      :ok(_, from) => from
      :refused | :timed_out => continue
      :closed | :canceled | :malformed => return
    }

    signed = keyring.open(datagram) else continue
    if signed.role is not :sender or not protocol.is_piece(signed.body) {
      _ = queue.try_put(asked, Asked { peer, signed })
    } else if protocol.parse_piece(signed.body) is some(piece) {
      // Audio may come twice or out of order, so its sequence number doesn't matter.
      if signed.stamp.epoch == epoch { queue_piece(live, older, piece) }
    } else if not has_seen_malformed {
      drops.log_first_malformed()
      has_seen_malformed = true
    }
  }
}

// All audio is queued here, so that `receive` can claim whose it is.
fn queue_piece(live: PieceQueue, older: PieceQueue, take piece: Piece) {
  is_live = database.state().live?.take_id == piece.take_id
  _ = if is_live { queue.try_put(live, piece) } else { queue.try_put(older, piece) }
}

// Requests take turns, so no poll is answered while a take is halfway through beginning.
fn answer(
  socket: net.Socket,
  keyring: Keyring,
  epoch: u64,
  asked: fn(take queue.Request<Asked>) -> queue.Response<Asked>,
) {
  // A request is carried out only once it has passed the filter, and neither that nor the allowance
  // is ever reset.
  claim before Responder.reply_to(_, signed) {
    last ReplayFilter.admit(_, role, stamp) returned true
      and role == signed.role
      and stamp == signed.stamp
  }

  claim ReplayFilter.new.calls.size <= 1 and Responder.new.calls.size <= 1

  // All that's sent is that request's answer, or nothing, sealed for it.
  claim before Keyring.seal_reply(_, request, _, body) {
    body.is_empty()
      or (last Responder.reply_to(_, signed) returned answered
        and answered == body
        and identical(signed, request))
  }

  claim before Udp.reply(_, _, datagram) {
    last Keyring.seal_reply returned sealed and sealed == datagram
  }

  var filter = ReplayFilter(epoch), responder = Responder()
  while queue.pop(asked) is :ok(Asked { peer, signed }) {
    // The reply to a stale request has no body, so a replay can't be used to flood anyone.
    body = if filter.admit(signed.role, signed.stamp) {
      responder.reply_to(signed)
    } else {
      List<u8>()
    }

    // A client whose reply is lost asks again.
    _ = Udp.reply(socket, peer, keyring.seal_reply(signed, filter.latest(signed.role), body))
  }
}
