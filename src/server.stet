// Receives datagrams, carries out their requests one at a time, and sends the replies.
import error
import net
import server/rules
import ./link
import ./protocol { Command }
import ./refusal { Refusal }
import ./state { database, State }

// Returns when it's canceled, or if the socket fails.
pub fn serve(socket: net.Socket) {
  loop {
    var datagram = List<u8>()
    match Udp.receive(socket, edit datagram, link.max_datagram_size) {
      // A client whose reply is lost asks again.
      :ok(_, peer) => _ = Udp.reply(socket, peer, reply_to(datagram))
      :refused | :timed_out => {}
      :closed | :canceled | :malformed => return
    }
  }
}

fn reply_to(body: [u8]) -> List<u8> {
  carry_out(body) catch e {
    match e {
      Refusal(reason) => "refused {reason.name}".into_bytes()
      error.Error(failure) => {
        Log.line("the store failed: {failure}")
        copy "down".bytes
      }
    }
  }
}

fn carry_out(body: [u8]) -> List<u8> {
  match protocol.parse(body) else fail Refusal.malformed {
    :command(command) => {
      database.change(rules.no_caller(), (state, _) => apply(edit state, command))
      copy "ok".bytes
    }
  }
}

fn apply(edit state: State, command: Command) {
  match command {
    :begin(take_id, format, reserve) => state.begin_take(take_id, format, reserve)
    :end(take_id, length) => state.end_take(take_id, length)
  }
}
