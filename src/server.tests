// These tests run the server with room for only a few pieces, so that its queues fill.
import serving
import server/saved_state
import server/saved_state_disk
import server/scenarios { checkpoint, set_disk_fault, start, wait }
import ./audio
import ./clients { producer_key, sender_key }

with scenarios

const few = 3

fn main() {
  keyring = Keyring.from_settings()
  _serving = serving.begin()
  var opened = saved_state_disk.open_in(database, "data")
  if Env.get("FAIL_READS") is some(text) { opened.fail_reads(text) }
  with saved_state.Store = edit opened {
    database.upkeep().run(() => serve(net.listen_udp("127.0.0.1", 8090), keyring, few))
  }
}

type Burst = Int where 0 <= it <= 2 * few

// What comes of an old take before the next live piece.
data OldTraffic { layer: audio.Layer, count: Burst, is_one_piece_repeated: Bool }

type Session = List<OldTraffic> where it.size <= few

test "whatever old material arrives while the disk stalls, all of the live take is heard" (
  session: Session,
) {
  keys = ["SENDER_KEY={sender_key}", "PRODUCER_KEY={producer_key}"]
  scenarios.run(main, settings: [keys[0], keys[1]], () => {
    var sender = clients.sender(), producer = clients.producer()
    sender.expect_ok(["begin 1 48000 1 12 100000", "end 1 48000", "begin 2 48000 1 12 100000"])

    set_disk_fault(:slow(5s), optional: true)
    for live_block, traffic in session {
      for at in 0..traffic.count {
        block = if traffic.is_one_piece_repeated { 0 } else { 2 * few * live_block + at }
        sender.sing(traffic.layer.name, 1, [block])
      }

      sender.sing("upper", 2, [live_block])
    }

    wait(30s)
    for block in 0..session.size {
      expect producer.ask("listen 2 {block}").starts_with("ok\nrough\n")
    }
  })
}

test "a piece whose block can't be read in time is dropped, but the rest are stored" {
  keys = ["SENDER_KEY={sender_key}", "PRODUCER_KEY={producer_key}"]
  scenarios.run(main, settings: [keys[0], keys[1]], () => {
    var sender = clients.sender()
    sender.expect_ok(["begin 1 48000 1 12 100000", "end 1 48000", "begin 2 48000 1 12 100000"])

    sender.sing("upper", 1, [89, 90, 91])
    start(["FAIL_READS=Z"])  // That's the byte 90, in the middle block's key.
    expect sender.ask("erasable 1 0") == "ok"

    // While the first piece is being saved, the next three gather.
    since = checkpoint()
    set_disk_fault(:slow(1s))
    sender.sing("upper", 1, [0])
    sender.sing("lower", 1, [89, 90, 91])
    sender.sing("upper", 2, [0])
    set_disk_fault(:ok)
    wait(10s)
    expect since.was_logged("couldn't be read")
    expect sender.ask("erasable 1 0") == "ok\n89-90\n91-92\n"
    expect sender.ask("takes")
      == "ok\n1 collecting 48000 1 12 48000 4 2\n2 live 48000 1 12 384 1 0\n"
  })
}
