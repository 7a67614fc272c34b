// What the scenes in this folder share.
import server/scenarios { wait }
import ../clients { Client }
import ../main { with_server }
import ../singer { Voice }

pub fn exact_reply(take_id: Int, block: Int) -> List<u8> {
  concat(["ok\nexact\n", singer.pcm(singer.samples(take_id, block))])
}

// Polls once a second, and sends what's requested.
pub fn deliver(edit sender: Client, seconds: Int) {
  for _ in 0..seconds {
    for (layer, take_id, block) in sender.poll(100_000) { sender.sing(layer, take_id, [block]) }
    wait(1s)
  }
}

pub const first_voice = Voice { level: 0x123456 }
pub const second_voice = Voice { level: 0x20ffff, live_bits: 8 }

// Take 1's blocks are exact, rough and rough. Take 2's have nothing, lower bits and upper bits.
pub fn with_patchy_verse(scene: fn(edit Client, edit Client)) {
  with_server((sender, producer) => {
    sender.record(1, frames: 1152, heard: [], voice: first_voice)
    sender.record(2, frames: 1152, heard: [], voice: second_voice)
    sender.sing("upper", 1, [0, 1, 2], first_voice)
    sender.sing("lower", 1, [0], first_voice)
    sender.sing("lower", 2, [1], second_voice)
    sender.sing("upper", 2, [2], second_voice)
    producer.expect_ok(["passage verse 1 1:0-768 ~2 2:768-1152"])
    scene(edit sender, edit producer)
  })
}
