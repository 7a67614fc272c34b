// Receives datagrams, carries out their requests one at a time, and sends the replies.
import error
import net
import server/rules
import ./envelope { Keyring, ReplayFilter, Signed }
import ./link
import ./protocol { Command }
import ./refusal { Refusal }
import ./state { database, State }

type Server { socket: read net.Socket, keyring: read Keyring, filter: ReplayFilter }

// Returns when it's canceled, or if the socket fails.
pub fn serve(socket: net.Socket, keyring: Keyring) {
  epoch = Random.bytes(8).be64(0) else panic("eight bytes make a u64")
  var server = Server { socket, keyring, filter: ReplayFilter(epoch) }
  loop {
    var datagram = List<u8>()
    match Udp.receive(socket, edit datagram, link.max_datagram_size) {
      :ok(_, peer) => if keyring.open(datagram) is some(signed) { server.answer(peer, signed) }
      :refused | :timed_out => {}
      :closed | :canceled | :malformed => return
    }
  }
}

fn Server.answer(edit self, peer: net.Peer, signed: Signed) {
  // The reply to a stale request has no body, so a replay can't be used to flood anyone.
  body = if @filter.admit(signed.role, signed.stamp) { reply_to(signed) } else { List<u8>() }

  // A client whose reply is lost asks again.
  _ = Udp.reply(@socket, peer, @keyring.seal_reply(signed, @filter.latest(signed.role), body))
}

fn reply_to(signed: Signed) -> List<u8> {
  carry_out(signed) catch e {
    match e {
      Refusal(reason) => "refused {reason.name}".into_bytes()
      error.Error(failure) => {
        Log.line("the store failed: {failure}")
        copy "down".bytes
      }
    }
  }
}

fn carry_out(signed: Signed) -> List<u8> {
  request = protocol.parse(signed.body) else fail Refusal.malformed
  if request.role() != signed.role { fail Refusal.not_allowed }
  match request {
    :command(command) => {
      database.change(rules.no_caller(), (state, _) => apply(edit state, command))
      copy "ok".bytes
    }
  }
}

fn apply(edit state: State, command: Command) {
  match command {
    :begin(take_id, format, reserve) => state.begin_take(take_id, format, reserve)
    :end(take_id, length) => state.end_take(take_id, length)
  }
}
