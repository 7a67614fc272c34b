// These tests run the server with room for only a few pieces, so that its queues fill.
import serving
import server/saved_state_disk
import server/scenarios { set_disk_fault, wait }
import ./audio
import ./clients { producer_key, sender_key }

with scenarios

const few = 3

fn main() {
  keyring = Keyring.from_settings()
  _serving = serving.begin()
  with saved_state.Store = saved_state_disk.open_in(database, "data") {
    database.upkeep().run(() => serve(net.listen_udp("127.0.0.1", 8090), keyring, few))
  }
}

type Burst = Int where 0 <= it <= 2 * few

// What comes of an old take before the next live piece.
data OldTraffic { layer: audio.Layer, count: Burst, is_one_piece_repeated: Bool }

type Session = List<OldTraffic> where it.size <= few

test "whatever old material arrives while the disk stalls, all of the live take is heard" (
  session: Session,
) {
  keys = ["SENDER_KEY={sender_key}", "PRODUCER_KEY={producer_key}"]
  scenarios.run(main, settings: [keys[0], keys[1]], () => {
    var sender = clients.sender(), producer = clients.producer()
    for request in ["begin 1 48000 1 12 100000", "end 1 48000", "begin 2 48000 1 12 100000"] {
      expect sender.ask(request) == "ok"
    }

    set_disk_fault(:slow(5s), optional: true)
    for live_block, traffic in session {
      for at in 0..traffic.count {
        block = if traffic.is_one_piece_repeated { 0 } else { 2 * few * live_block + at }
        sender.sing(traffic.layer.name, 1, [block])
      }

      sender.sing("upper", 2, [live_block])
    }

    wait(30s)
    for block in 0..session.size {
      expect producer.ask("listen 2 {block}").starts_with("ok\nrough\n")
    }
  })
}
