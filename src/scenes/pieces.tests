// Audio is exact only if it matches its checksum, and the first piece stored for a block stands.
import server/scenarios { checkpoint, kill, set_disk_fault, start, wait }
import ../audio
import ../clients { Client }
import ../main { with_server }
import ../singer { Voice, pcm_of_runs }
import ./helpers { deliver, exact_reply }

with scenarios

test "a block is missing, then rough, and then exact" {
  with_server((sender, producer) => {
    sender.expect_ok(["begin 1 48000 1 12 100000"])
    expect producer.ask("listen 1 0") == "ok\nmissing\n"

    sender.sing("upper", 1, [0])
    rough = singer.samples(1, 0).map(sample => sample.floor_div(4096) * 4096)
    expect producer.ask_for_bytes("listen 1 0") == concat(["ok\nrough\n", singer.pcm(rough)])

    wait(72h)  // The server's tasks have to outlast a quiet weekend.
    sender.sing("lower", 1, [0])
    expect producer.ask_for_bytes("listen 1 0") == exact_reply(1, 0)
  })
}

test "exact audio isn't replaced by anything that comes later" {
  with_server((sender, producer) => {
    sender.expect_ok(["begin 1 48000 1 12 100000"])
    for layer in ["lower", "upper"] { sender.sing(layer, 1, [0]) }
    for layer in ["upper", "lower"] { sender.send(singer.piece(layer, 1, 0, singer.samples(7, 7))) }
    expect producer.ask_for_bytes("listen 1 0") == exact_reply(1, 0)
  })
}

test "two layers aren't exact unless each came with the block's checksum" {
  with_server((sender, producer) => {
    sender.expect_ok(["begin 1 48000 1 12 100000"])
    samples = singer.samples(1, 0)
    wrong = each(["upper"], ["lower"], ["upper", "lower"])
    layers = each(["lower", "upper"], ["upper", "lower"])
    for layer in layers {
      checksum = singer.checksum(samples) ^ if wrong.has(layer) { 1 } else { 0 }
      sender.send(singer.piece(layer, 1, 0, samples, given: checksum))
    }

    heard = if layers[0] == "upper" { "rough" } else { "missing" }
    expect producer.ask("listen 1 0").starts_with("ok\n{heard}\n")
    expect sender.ask("erasable 1 0") == "ok"
  })
}

// ## Pieces that don't fit

test "audio has to fit its take, and a take its audio" {
  with_server((sender, producer) => {
    since = checkpoint()
    sender.expect_ok(["begin 1 48000 1 12 100000"])
    sender.sing("upper", 1, [2])
    expect sender.ask("end 1 768") == "refused wrong_length"
    sender.expect_ok(["end 1 769"])

    sender.sing("upper", 1, [3])
    sender.sing("upper", 2, [0])
    sender.send("upper 1 0 0\ntoo short")
    sender.send("upper 1 0 -1\na signed checksum")
    for reason in ["past_the_end", "no_such_take", "wrong_size", "malformed"] {
      expect since.was_logged(reason)
    }

    expect producer.ask("listen 1 0") == "ok\nmissing\n"
    expect producer.ask("listen 1 3") == "refused past_the_end"
  })
}

test "the log says why pieces were dropped, but only once of those that are malformed" {
  with_server((sender, producer) => {
    sender.record(1, frames: 384, heard: [])
    since = checkpoint()
    for body in [
      Voice {}.piece("upper", 2, 0),
      Voice {}.piece("upper", 1, 1),
      Voice { live_bits: 8 }.piece("upper", 1, 0),
      copy "upper 1 0\n".bytes,
      copy "lower x 0 0\n".bytes,
    ] {
      sender.send(body)
      wait(1s)
    }

    expect since.log_lines() == [
      "dropped 1 pieces, the first for no_such_take",
      "dropped 1 pieces, the first for past_the_end",
      "dropped 1 pieces, the first for wrong_size",
      "dropped a piece whose first line is malformed, and won't log any more of those",
    ]
    expect producer.ask("takes") == "ok\n1 collecting 48000 1 12 384 0 0\n"
  })
}

test "no piece, good or bad, is answered or uses up a sequence number" (
  layer: audio.Layer,
  numbers: List<Int>,
  packed: List<u8>?,
  sequence: u64,
) {
  with_server((sender, _) => {
    sender.expect_ok(["begin 1 48000 1 12 100000"])
    line = "{layer.name}{numbers.first_items(4).map(number => " {number}").join("")}"
    piece = concat([line, packed.map(bytes => concat(["\n", bytes])) else []])
    expect sender.exchange(sender.seal_with(sequence, piece)).is_empty()
    expect sender.exchange(sender.seal("poll 0"))[17..].starts_with("ok")
  })
}

// ## Pieces that disagree

test "a layer that doesn't match its checksum is requested again once it's found" {
  with_server((sender, producer) => {
    sender.record(1)
    var wrong = singer.piece(each("upper", "lower"), 1, 0, singer.samples(1, 0))
    wrong[100] ^= 1
    sender.send(wrong)
    expect sender.ask("erasable 1 0") == "ok"

    deliver(edit sender, seconds: 4)
    expect sender.ask("erasable 1 0") == "ok\n1-4\n"

    sender.expect_ok(["found 1"])
    deliver(edit sender, seconds: 2)
    expect producer.ask_for_bytes("listen 1 0") == exact_reply(1, 0)
  })
}

const sung = Voice { level: 0x123456 }
const silence = Voice { level: 0 }

// The verse is one block, whose upper bits were heard live.
fn with_rough_verse(scene: fn(edit Client, edit Client)) {
  with_server((sender, producer) => {
    sender.record(1, frames: 384, voice: sung)
    producer.expect_ok(["passage verse 1 1:0-384"])
    scene(edit sender, edit producer)
  })
}

fn expect_rough_verse(edit producer: Client, progress: Str) {
  expect producer.ask_for_bytes("listen 1 0")
    == concat(["ok\nrough\n", pcm_of_runs([(384, 0x123000)])])
  expect producer.ask("report") == "ok\nverse {progress} 1 1 48000 1 384\n"
  expect producer.ask("takes") == "ok\n1 {progress} 48000 1 12 384 1 0\n"
}

fn expect_finished_verse(edit sender: Client, edit producer: Client) {
  expect producer.ask("report") == "ok\nverse finished 1 1 48000 1 384\n"
  expect producer.ask_for_bytes("master verse 1 0")
    == concat(["ok\n", pcm_of_runs([(384, 0x123456)])])
  expect sender.ask("erasable 1 0") == "ok\n0-1\n"
}

test "a damaged copy leaves what was heard live, and the right piece still finishes it" {
  with_rough_verse((sender, producer) => {
    damaged = Voice { ..silence, checksum_of: each(silence.level, sung.level) }
    for layer in ["lower", "upper"] { sender.sing(layer, 1, [0], damaged) }
    for _ in 0..2 {
      expect_rough_verse(edit producer, "stuck")
      expect sender.ask("erasable 1 0") == "ok"
      for _ in 0..2 {
        expect sender.ask("poll 400000") == "ok"
        wait(2s)
      }

      kill()
      start([])
    }

    sender.expect_ok(["found 1"])
    expect_rough_verse(edit producer, "collecting")
    expect sender.ask("poll 400000") == "ok"  // Nothing has been earned yet.
    wait(100ms)
    expect sender.ask("poll 400000") == "ok\nlower 1 0-1\n"

    sender.sing("lower", 1, [0], Voice { level: 0x123457, checksum_of: sung.level })
    expect_rough_verse(edit producer, "stuck")
    sender.sing("lower", 1, [0], sung)
    expect_finished_verse(edit sender, edit producer)
  })
}

test "a layer may be repeated, but not with other bits" {
  with_rough_verse((sender, producer) => {
    sender.sing("upper", 1, [0], sung)
    expect_rough_verse(edit producer, "collecting")
    sender.sing("upper", 1, [0], Voice { ..silence, checksum_of: sung.level })
    expect_rough_verse(edit producer, "stuck")
  })
}

test "the right piece counts, even when it's saved together with wrong ones" {
  with_rough_verse((sender, producer) => {
    // While a piece of another take is being saved, the next three gather.
    sender.expect_ok(["begin 2 48000 1 12 89875"])
    set_disk_fault(:slow(1s))
    sender.sing("upper", 2, [0])
    for (layer, voice) in [("lower", silence), ("lower", sung), ("upper", silence)] {
      sender.sing(layer, 1, [0], voice)
    }

    set_disk_fault(:ok)
    wait(10s)
    expect_finished_verse(edit sender, edit producer)
  })
}

test "the log names the blocks that disagree, in at most a line a second" {
  with_server((sender, _) => {
    many = List.filled_by(100, block => block)
    sender.expect_ok(["begin 7 48000 1 12 100000"])
    sender.sing("upper", 7, many)
    since = checkpoint()
    sender.sing("upper", 7, [5])
    for block in [3, 4, 4, 9] {
      sender.send(singer.piece("lower", 7, block, singer.samples(1, 1)))
    }

    wait(5s)
    lines = since.log_lines()
    expect lines.size == 2
    expect lines[0].ends_with("disagrees with what's stored: take 7 block 3")
    expect lines[1].ends_with("disagrees with what's stored: take 7 block 4, take 7 block 9")

    flood = checkpoint()
    for block in many {
      sender.send(singer.piece("lower", 7, block, singer.samples(1, 1)))
    }

    seconds = (checkpoint().at - flood.at) / 1000
    wait(5s)
    expect flood.log_lines().size <= seconds + 2
    expect flood.was_logged("take 7 block 8, and more")
  })
}
