// A scene runs the real main on a simulated network, disk and clock. The files in scenes/ each have
// those for one rule.
import server/scenarios {
  checkpoint, kill, power_loss, run_command, send_sigterm, set_disk_fault, start, wait,
}
import ./audio
import ./clients { Client, producer_key, sender_key }
import ./model { Action, Model, Sent }
import ./singer { Voice, pcm_of_runs }
import ./scenes/helpers { deliver, exact_reply, first_voice, second_voice, with_patchy_verse }

with scenarios

pub fn with_server(scene: fn(edit Client, edit Client)) {
  scenarios.run(
    main,
    settings: [
      "SENDER_KEY={sender_key}",
      "PRODUCER_KEY={producer_key}",
      "--listen",
      "127.0.0.1:8090",
    ],
    () => {
      var sender = clients.sender(), producer = clients.producer()
      scene(edit sender, edit producer)
    },
  )
}

test "one take is live at a time, even across a power failure" {
  with_server((sender, _) => {
    sender.expect_ok(["begin 1 48000 1 12 100000"])
    power_loss()
    start([])
    expect sender.ask("begin 2 48000 1 12 100000") == "refused still_live"
    sender.expect_ok(["end 1 1000", "begin 2 48000 1 12 100000"])
  })
}

test "a request can be repeated, but a take's number can't be used again" {
  with_server((sender, _) => {
    for _ in 0..2 { sender.expect_ok(["begin 1 48000 1 12 100000"]) }
    expect sender.ask("begin 1 44100 1 12 100000") == "refused take_exists"
    for _ in 0..2 { sender.expect_ok(["end 1 1000"]) }
    expect sender.ask("end 1 999") == "refused wrong_length"
    expect sender.ask("end 2 1000") == "refused no_such_take"
    expect sender.ask("begin 1 48000 1 12 100000") == "refused take_exists"
  })
}

test "a take has to reserve enough for its live stream" {
  with_server((sender, _) => {
    expect sender.ask("begin 1 48000 1 12 89874") == "refused reserve_too_small"
    sender.expect_ok(["begin 1 48000 1 12 89875"])
  })
}

test "a number that's out of range is refused" {
  with_server((sender, _) => {
    for request in ["begin 0 48000 1 12 100000", "begin 1 48000 1 24 900000", "end 1 -1", "sing"] {
      expect sender.ask(request) == "refused malformed"
    }
  })
}

test "the server stops promptly when it's told to" {
  with_server((sender, _) => {
    sender.expect_ok(["begin 1 48000 1 12 100000"])
    since = checkpoint()
    send_sigterm()
    expect since.exit_codes() == [0] and checkpoint().at - since.at < 1000
  })
}

// ## Audio

test "a block is missing, then rough, and then exact" {
  with_server((sender, producer) => {
    sender.expect_ok(["begin 1 48000 1 12 100000"])
    expect producer.ask("listen 1 0") == "ok\nmissing\n"

    sender.sing("upper", 1, [0])
    rough = singer.samples(1, 0).map(sample => sample.floor_div(4096) * 4096)
    expect producer.ask_for_bytes("listen 1 0") == concat(["ok\nrough\n", singer.pcm(rough)])

    wait(72h)  // The server's tasks have to outlast a quiet weekend.
    sender.sing("lower", 1, [0])
    expect producer.ask_for_bytes("listen 1 0") == exact_reply(1, 0)
  })
}

test "exact audio isn't replaced by anything that comes later" {
  with_server((sender, producer) => {
    sender.expect_ok(["begin 1 48000 1 12 100000"])
    for layer in ["lower", "upper"] { sender.sing(layer, 1, [0]) }
    for layer in ["upper", "lower"] { sender.send(singer.piece(layer, 1, 0, singer.samples(7, 7))) }
    expect producer.ask_for_bytes("listen 1 0") == exact_reply(1, 0)
  })
}

test "two layers aren't exact unless each came with the block's checksum" {
  with_server((sender, producer) => {
    sender.expect_ok(["begin 1 48000 1 12 100000"])
    samples = singer.samples(1, 0)
    wrong = each(["upper"], ["lower"], ["upper", "lower"])
    layers = each(["lower", "upper"], ["upper", "lower"])
    for layer in layers {
      checksum = singer.checksum(samples) ^ if wrong.has(layer) { 1 } else { 0 }
      sender.send(singer.piece(layer, 1, 0, samples, given: checksum))
    }

    heard = if layers[0] == "upper" { "rough" } else { "missing" }
    expect producer.ask("listen 1 0").starts_with("ok\n{heard}\n")
    expect sender.ask("erasable 1 0") == "ok"
  })
}

test "audio has to fit its take, and a take its audio" {
  with_server((sender, producer) => {
    since = checkpoint()
    sender.expect_ok(["begin 1 48000 1 12 100000"])
    sender.sing("upper", 1, [2])
    expect sender.ask("end 1 768") == "refused wrong_length"
    sender.expect_ok(["end 1 769"])

    sender.sing("upper", 1, [3])
    sender.sing("upper", 2, [0])
    sender.send("upper 1 0 0\ntoo short")
    sender.send("upper 1 0 -1\na signed checksum")
    for reason in ["past_the_end", "no_such_take", "wrong_size", "malformed"] {
      expect since.was_logged(reason)
    }

    expect producer.ask("listen 1 0") == "ok\nmissing\n"
    expect producer.ask("listen 1 3") == "refused past_the_end"
  })
}

test "a take that's sung past the limit can still be ended" {
  with_server((sender, _) => {
    sender.expect_ok(["begin 1 48000 1 12 100000"])
    piece = singer.piece("upper", 1, 1 << 20, singer.samples(1, 0))
    expect sender.exchange(sender.seal_with(u64.max_value(), piece)).is_empty()
    sender.expect_ok(["end 1 402653184"])
  })
}

test "no piece, good or bad, is answered or uses up a sequence number" (
  layer: audio.Layer,
  numbers: List<Int>,
  packed: List<u8>?,
  sequence: u64,
) {
  with_server((sender, _) => {
    sender.expect_ok(["begin 1 48000 1 12 100000"])
    line = "{layer.name}{numbers.first_items(4).map(number => " {number}").join("")}"
    piece = concat([line, packed.map(bytes => concat(["\n", bytes])) else []])
    expect sender.exchange(sender.seal_with(sequence, piece)).is_empty()
    expect sender.exchange(sender.seal("poll 0"))[17..].starts_with("ok")
  })
}

// ## Passages

test "a passage is finished only when both sides of its crossfade are exact" {
  with_server((sender, producer) => {
    since = checkpoint()
    for take_id in [1, 2] { sender.record(take_id) }
    sender.sing("lower", 1, [0, 1])
    sender.sing("lower", 2, [2, 3])
    producer.expect_ok(["passage verse 5 1:0-768 2:768-1500"])
    expect producer.ask("report") == "ok\nverse finished 5 1 48000 1 1500\n"

    // Even the shortest crossfade reaches into one more block of each take.
    for _ in 0..2 {
      producer.expect_ok(["passage verse 5 1:0-768 ~1 2:768-1500"])
    }

    for (take_id, block) in each([(1, 2), (2, 1)], [(2, 1), (1, 2)]) {
      wait(2s)
      expect producer.ask("report") == "ok\nverse collecting 5 2 48000 1 1500\n"
      expect not since.output().contains("revision 2")
      sender.sing("lower", take_id, [block])
    }

    expect producer.ask("report") == "ok\nverse finished 5 2 48000 1 1500\n"
    wait(5s)
    expect since.output().count("finished: verse, revision 2\n") == 1

    for _ in 0..2 { producer.expect_ok(["drop verse"]) }
    expect producer.ask("report") == "ok"
  })
}

test "a passage that can't be played is refused" {
  with_server((sender, producer) => {
    sender.record(1)
    sender.expect_ok([
      "begin 2 44100 1 12 100000",
      "end 2 900",
      "begin 3 48000 2 4 100000",
      "end 3 900",
      "begin 4 48000 1 12 100000",
    ])

    for (cuts, reason) in [
      ("", "bad_cut"),
      ("~5 1:10-20", "bad_cut"),
      ("1:0-100 ~11 1:10-100", "bad_cut"),
      ("1:0-100 ~6 1:50-60 ~5 1:100-200", "bad_cut"),
      ("1:0-1501", "past_the_end"),
      ("1:0-1500 ~1 1:10-20", "past_the_end"),
      ("1:0-10 2:0-10", "mixed_formats"),
      ("1:0-10 3:0-10", "mixed_formats"),
      ("4:0-10", "still_live"),
      ("1:0-10 5:0-10", "no_such_take"),
      ("1:10-10", "malformed"),
      ("1:0-10 ~1", "malformed"),
    ] {
      expect producer.ask("passage verse 1 {cuts}") == "refused {reason}"
    }

    expect producer.ask("passage verse 1{" 1:0-1".repeat(33)}") == "refused too_many"
    expect producer.ask("report") == "ok"
  })
}

// ## Rejecting and erasing

test "while the store takes no audio, the sender is told that it's down" {
  with_server((sender, producer) => {
    sender.record(1)
    set_disk_fault(:error)
    for block in [0, 1] { sender.sing("lower", 1, [block]) }
    wait(30s)
    for request in ["poll 0", "begin 2 48000 1 12 100000"] { expect sender.ask(request) == "down" }
    expect producer.ask("takes") == "ok\n1 collecting 48000 1 12 1500 4 0\n"

    set_disk_fault(:ok)
    wait(30s)
    sender.expect_ok(["poll 0", "begin 2 48000 1 12 100000"])
    expect producer.ask_for_bytes("listen 1 1") == exact_reply(1, 1)
  })
}

// ## Collecting

test "gaps and detail are requested in the producer's order, and again if they don't come" {
  with_server((sender, producer) => {
    sender.record(1)
    sender.record(2, heard: [1, 3])
    producer.expect_ok(["passage a 2 1:0-10", "passage b 1 2:768-1500", "reject 1 768-1500"])

    expect sender.ask("poll 100000") == "ok"  // Nothing has been earned yet.
    wait(100ms)
    expect sender.ask("poll 100000").lines() == [
      "ok", "upper 2 2-3", "lower 2 2-4", "lower 1 0-1", "upper 2 0-1", "lower 1 1-2",
      "lower 2 0-2",
    ]

    sender.sing("lower", 2, [0, 1, 2, 3])
    expect sender.ask("poll 100000") == "ok"
    wait(1s)
    expect sender.ask("poll 100000") == "ok\nupper 2 2-3\nlower 1 0-1\nupper 2 0-1\nlower 1 1-2\n"
  })
}

// Polls for two seconds, and expects the requests to come to `rate`, less a part of a piece.
fn expect_requests_at(edit sender: Client, capacity: Int, rate: Int) {
  // An exchange takes simulated time too, and the server sees each poll somewhere within it.
  before_first = checkpoint().at
  var pieces = sender.poll(capacity).size
  after_first = checkpoint().at
  var before_last = after_first
  for _ in 0..40 {
    wait(50ms)
    before_last = checkpoint().at
    pieces += sender.poll(capacity).size
  }

  piece_cost = 576 + 111
  expect pieces * piece_cost * 1000 <= rate * (checkpoint().at - before_first)
  expect (pieces + 1) * piece_cost * 1000 > rate * (before_last - after_first)
}

test "old material fills the spare capacity but never the reserve, even after a restart" {
  with_server((sender, _) => {
    sender.record(1, frames: 4_800_000, heard: [])

    expect_requests_at(edit sender, capacity: 110_000, rate: 106_000)

    wait(10s)
    sender.expect_ok(["begin 2 48000 1 12 100000"])
    expect_requests_at(edit sender, capacity: 110_000, rate: 10_000)
    expect_requests_at(edit sender, capacity: each(100_000, 50_000), rate: 0)

    kill()
    start([])
    expect_requests_at(edit sender, capacity: 110_000, rate: 10_000)
  })
}

test "a very fast link is used in full only between takes" {
  with_server((sender, _) => {
    sender.record(1, frames: 48_000_000, heard: [])

    expect_requests_at(edit sender, capacity: 3_000_000, rate: 2_996_000)
    sender.expect_ok(["begin 2 48000 1 12 100000"])
    expect_requests_at(edit sender, capacity: 3_000_000, rate: 1_250_000)
  })
}

test "a take keeps its reserve whatever is said of an earlier one" {
  with_server((sender, _) => {
    sender.expect_ok([
      "begin 1 48000 1 12 100000",
      "end 1 480000",
      "begin 2 48000 1 12 100000",
      each("end 1 480000", "lost 1 0-1", "found 1"),
    ])

    expect_requests_at(edit sender, capacity: 100_000, rate: 0)
    expect sender.ask("begin 2 48000 1 12 90000") == "refused take_exists"
    expect sender.ask("begin 3 48000 1 12 90000") == "refused still_live"
    expect_requests_at(edit sender, capacity: 100_000, rate: 0)

    sender.expect_ok(["end 2 480000"])
    expect_requests_at(edit sender, capacity: 100_000, rate: 96_000)
  })
}

test "old material that's waiting for a slow disk doesn't cost the live take any audio" {
  set_time_limit(120s)
  with_server((sender, producer) => {
    sender.expect_ok(["begin 1 48000 1 12 100000", "end 1 4800000", "begin 2 48000 1 12 100000"])

    // On a link of 100 Mbit/s, this is less than a second of what the server requests.
    set_disk_fault(:slow(10m))
    packed = List.filled(576, u8(0))
    for block in 0..12_500 { sender.send(concat(["upper 1 {block} 0\n", packed])) }
    sender.sing("upper", 2, [0, 1, 2])

    set_disk_fault(:ok)
    wait(20m)
    expect producer.ask("takes 1") == "ok\n2 live 48000 1 12 1152 3 0\n"
  })
}

test "a layer that doesn't match its checksum is requested again once it's found" {
  with_server((sender, producer) => {
    sender.record(1)
    var wrong = singer.piece(each("upper", "lower"), 1, 0, singer.samples(1, 0))
    wrong[100] ^= 1
    sender.send(wrong)
    expect sender.ask("erasable 1 0") == "ok"

    deliver(edit sender, seconds: 4)
    expect sender.ask("erasable 1 0") == "ok\n1-4\n"

    sender.expect_ok(["found 1"])
    deliver(edit sender, seconds: 2)
    expect producer.ask_for_bytes("listen 1 0") == exact_reply(1, 0)
  })
}

test "what the sender has lost is reported, and doesn't hold up the rest" {
  with_server((sender, producer) => {
    sender.record(1)
    producer.expect_ok(["passage a 1 1:0-385", "passage b 2 1:0-384"])

    expect sender.ask("lost 1 1-5") == "refused past_the_end"
    sender.expect_ok(["lost 1 1-2"])
    expect sender.ask("wanted 1") == "ok\n3\n"
    deliver(edit sender, seconds: 3)
    expect sender.ask("wanted 1") == "ok\n0\n"
    expect producer.ask("report") == "ok\na stuck 1 1 48000 1 385\nb finished 2 2 48000 1 384\n"
    expect producer.ask("takes") == "ok\n1 stuck 48000 1 12 1500 4 3\n"
    expect sender.ask("erasable 1 0") == "ok\n0-1\n2-4\n"

    sender.expect_ok(["found 1"])
    deliver(edit sender, seconds: 2)
    expect producer.ask("takes") == "ok\n1 finished 48000 1 12 1500 4 4\n"
  })
}

test "either role can see how far each take has got" {
  with_server((sender, producer) => {
    sender.record(1)
    sender.expect_ok(["begin 2 48000 2 12 200000"])
    sender.sing("upper", 2, [0, 4])
    expect producer.ask("takes")
      == "ok\n1 collecting 48000 1 12 1500 4 0\n2 live 48000 2 12 960 2 0\n"
    expect sender.ask("takes 1") == "ok\n2 live 48000 2 12 960 2 0\n"
  })
}

test "a take is finished once it has ended, and its last kept frame is exact or rejected" {
  with_server((sender, producer) => {
    sender.expect_ok(["begin 1 48000 1 12 100000"])
    for layer in ["upper", "lower"] { sender.sing(layer, 1, [0]) }
    expect producer.ask("takes") == "ok\n1 live 48000 1 12 384 1 1\n"
    sender.expect_ok(["end 1 386"])
    producer.expect_ok(["reject 1 385-386"])
    expect producer.ask("takes") == "ok\n1 collecting 48000 1 12 386 1 1\n"
    producer.expect_ok(["reject 1 384-385"])
    expect producer.ask("takes") == "ok\n1 finished 48000 1 12 386 1 1\n"
  })
}

test "whatever fails, a kept take becomes exact in the end" {
  with_server((sender, producer) => {
    sender.record(1, frames: 400, heard: [])
    simulate(() => deliver(edit sender, seconds: 2))

    deliver(edit sender, seconds: 4)
    expect sender.ask("erasable 1 0") == "ok\n0-2\n"
    power_loss()
    start([])
    for block in 0..2 {
      expect producer.ask_for_bytes("listen 1 {block}") == exact_reply(1, block)
    }
  })
}

// ## Pieces that disagree

const sung = Voice { level: 0x123456 }
const silence = Voice { level: 0 }

// The verse is one block, whose upper bits were heard live.
fn with_rough_verse(scene: fn(edit Client, edit Client)) {
  with_server((sender, producer) => {
    sender.record(1, frames: 384, voice: sung)
    producer.expect_ok(["passage verse 1 1:0-384"])
    scene(edit sender, edit producer)
  })
}

fn expect_rough_verse(edit producer: Client, progress: Str) {
  expect producer.ask_for_bytes("listen 1 0")
    == concat(["ok\nrough\n", pcm_of_runs([(384, 0x123000)])])
  expect producer.ask("report") == "ok\nverse {progress} 1 1 48000 1 384\n"
  expect producer.ask("takes") == "ok\n1 {progress} 48000 1 12 384 1 0\n"
}

fn expect_finished_verse(edit sender: Client, edit producer: Client) {
  expect producer.ask("report") == "ok\nverse finished 1 1 48000 1 384\n"
  expect producer.ask_for_bytes("master verse 1 0")
    == concat(["ok\n", pcm_of_runs([(384, 0x123456)])])
  expect sender.ask("erasable 1 0") == "ok\n0-1\n"
}

test "a damaged copy leaves what was heard live, and the right piece still finishes it" {
  with_rough_verse((sender, producer) => {
    damaged = Voice { ..silence, checksum_of: each(silence.level, sung.level) }
    for layer in ["lower", "upper"] { sender.sing(layer, 1, [0], damaged) }
    for _ in 0..2 {
      expect_rough_verse(edit producer, "stuck")
      expect sender.ask("erasable 1 0") == "ok"
      for _ in 0..2 {
        expect sender.ask("poll 400000") == "ok"
        wait(2s)
      }

      kill()
      start([])
    }

    sender.expect_ok(["found 1"])
    expect_rough_verse(edit producer, "collecting")
    expect sender.ask("poll 400000") == "ok"  // Nothing has been earned yet.
    wait(100ms)
    expect sender.ask("poll 400000") == "ok\nlower 1 0-1\n"

    sender.sing("lower", 1, [0], Voice { level: 0x123457, checksum_of: sung.level })
    expect_rough_verse(edit producer, "stuck")
    sender.sing("lower", 1, [0], sung)
    expect_finished_verse(edit sender, edit producer)
  })
}

test "a layer may be repeated, but not with other bits" {
  with_rough_verse((sender, producer) => {
    sender.sing("upper", 1, [0], sung)
    expect_rough_verse(edit producer, "collecting")
    sender.sing("upper", 1, [0], Voice { ..silence, checksum_of: sung.level })
    expect_rough_verse(edit producer, "stuck")
  })
}

test "the right piece counts, even when it's saved together with wrong ones" {
  with_rough_verse((sender, producer) => {
    // While a piece of another take is being saved, the next three gather.
    sender.expect_ok(["begin 2 48000 1 12 89875"])
    set_disk_fault(:slow(1s))
    sender.sing("upper", 2, [0])
    for (layer, voice) in [("lower", silence), ("lower", sung), ("upper", silence)] {
      sender.sing(layer, 1, [0], voice)
    }

    set_disk_fault(:ok)
    wait(10s)
    expect_finished_verse(edit sender, edit producer)
  })
}

test "the log names the blocks that disagree, in at most a line a second" {
  with_server((sender, _) => {
    many = List.filled_by(100, block => block)
    sender.expect_ok(["begin 7 48000 1 12 100000"])
    sender.sing("upper", 7, many)
    since = checkpoint()
    sender.sing("upper", 7, [5])
    for block in [3, 4, 4, 9] {
      sender.send(singer.piece("lower", 7, block, singer.samples(1, 1)))
    }

    wait(5s)
    lines = since.log_lines()
    expect lines.size == 2
    expect lines[0].ends_with("disagrees with what's stored: take 7 block 3")
    expect lines[1].ends_with("disagrees with what's stored: take 7 block 4, take 7 block 9")

    flood = checkpoint()
    for block in many {
      sender.send(singer.piece("lower", 7, block, singer.samples(1, 1)))
    }

    seconds = (checkpoint().at - flood.at) / 1000
    wait(5s)
    expect flood.log_lines().size <= seconds + 2
    expect flood.was_logged("take 7 block 8, and more")
  })
}

// ## Masters

test "a master is the exact cuts, blended across each crossfade" {
  with_server((sender, producer) => {
    channels = each(1, 2)
    for take_id in [1, 2] {
      sender.expect_ok(["begin {take_id} 48000 {channels} 12 200000", "end {take_id} 700"])
    }

    producer.expect_ok(["passage verse 1 1:100-380 ~20 2:390-600 1:5-15"])
    expect producer.ask("master verse 1 0") == "refused unfinished"
    deliver(edit sender, seconds: 3)

    first = [0, 1, 2, 3].flat_map(block => singer.samples(1, block))
    second = [0, 1, 2, 3].flat_map(block => singer.samples(2, block))
    fade = List.filled_by(40 * channels, at => {
      gain = 2 * (at / channels) + 1  // in 80ths
      sum = first[360 * channels + at] * (80 - gain) + second[370 * channels + at] * gain
      (sum + 40).floor_div(80)
    })

    expected = singer.pcm(
      first[100 * channels..360 * channels]
        + fade
        + second[410 * channels..600 * channels]
        + first[5 * channels..15 * channels]
    )
    for at, part in expected.chunks(1152).list() {
      expect producer.ask_for_bytes("master verse 1 {at * 384 / channels}")
        == concat(["ok\n", part])
    }

    expect producer.ask("master verse 1 500") == "refused past_the_end"
    producer.expect_ok(["drop verse"])
    expect producer.ask("master verse 1 0") == "refused no_such_passage"
    producer.expect_ok(["passage verse 1 1:0-10"])
    expect producer.ask("master verse 1 0") == "refused changed"
  })
}

// ## Hearing a passage before it's exact

fn expect_audition(edit producer: Client, from: Int, quality: Str, runs: [(Size, Int)]) {
  expect producer.ask_for_bytes("audition verse 1 {from}")
    == concat(["ok\n{quality}\n", pcm_of_runs(runs)])
}

test "an audition plays the best that's stored, and names the worst block that it used" {
  with_patchy_verse((_, producer) => {
    expect_audition(edit producer, 0, "exact", [(384, 0x123456)])
    expect_audition(edit producer, 384, "missing", [(382, 0x123000), (1, 0x0fea00), (1, 0x0b5e00)])
    expect_audition(edit producer, 768, "rough", [(1, 0x1ad200), (1, 0x1e4600), (382, 0x200000)])
    expect_audition(edit producer, 1, "rough", [(383, 0x123456), (1, 0x123000)])
    expect_audition(edit producer, 1151, "rough", [(1, 0x200000)])
  })
}

test "what an audition calls exact is what the master will have" {
  with_patchy_verse((sender, producer) => {
    sender.sing("lower", 1, [1], first_voice)
    sender.sing("upper", 2, [0, 1], second_voice)
    sender.sing("lower", 2, [0, 2], second_voice)
    fading = producer.ask_for_bytes("audition verse 1 384").strip_prefix("ok\nexact\n")
      else panic("both sides of the first half of the crossfade are exact")
    expect producer.ask("audition verse 1 768").starts_with("ok\nrough\n")
    expect_audition(edit producer, 770, "exact", [(382, 0x20ffff)])
    expect producer.ask("master verse 1 384") == "refused unfinished"

    sender.sing("lower", 1, [2], first_voice)
    expect producer.ask_for_bytes("master verse 1 384") == concat(["ok\n", fading])
    expect producer.ask_for_bytes("master verse 1 770")
      == concat(["ok\n", pcm_of_runs([(382, 0x20ffff)])])
  })
}

test "while the last pieces arrive and the cuts change, an audition is of one edit, and true" {
  with_patchy_verse((sender, _) => {
    delay = each(0ms, 40ms, 80ms)
    (_, _, heard) = simulate(
      only: [],
      () => tasks.all(
        () => {
          sender.sing("lower", 1, [1], first_voice)
          sender.sing("upper", 2, [1], second_voice)
        },
        () => {
          var editor = clients.producer("editor")
          wait(delay)
          editor.expect_ok(["passage verse 1 2:0-1152"])
        },
        () => {
          var listener = clients.producer("listener"), replies = List<List<u8>>()
          for _ in 0..4 {
            replies.push(listener.ask_for_bytes("audition verse 1 384"))
            wait(20ms)
          }

          replies
        },
      ),
    )

    // Take 1's block becomes exact first, and then the one that fades in.
    allowed = [
      concat(["ok\nmissing\n", pcm_of_runs([(382, 0x123000), (1, 0x0fea00), (1, 0x0b5e00)])]),
      concat(["ok\nmissing\n", pcm_of_runs([(382, 0x123456), (1, 0x0fedcb), (1, 0x0b60b6)])]),
      concat(["ok\nexact\n", pcm_of_runs([(382, 0x123456), (1, 0x140dcb), (1, 0x17c0b5)])]),
      copy "refused changed".bytes,
    ]
    stages = heard.map(reply => allowed.find(reply) else panic("no state gives that reply"))
    expect stages.is_sorted()
  })
}

test "hearing and asking write nothing, and leave the same pieces to be requested" {
  with_patchy_verse((sender, producer) => {
    expect sender.poll(1_000_000).is_empty()  // Nothing has been earned yet.
    wait(100ms)
    set_disk_fault(:full, optional: true)  // Any change would now be answered with `down`.
    for request in ["audition verse 1 384", "listen 2 0", "cuts verse", "left verse", "left"] {
      expect producer.ask(request).starts_with("ok\n")
    }

    expect sender.ask("poll 1000000")
      == "ok\nupper 2 1-2\nlower 1 1-3\nlower 2 2-3\nupper 2 0-1\nlower 2 0-1\n"
  })
}

test "a flood of hearing and asking, behind a slow disk, doesn't cost the live take any audio" {
  with_patchy_verse((sender, producer) => {
    sender.expect_ok(["begin 3 48000 1 12 100000"])

    // The rest wait behind this change, until there's no room for more.
    set_disk_fault(:slow(10m))
    producer.send("passage tag 1 1:0-10")
    for block in 0..3 {
      for _ in 0..150 {
        for request in ["audition verse 1 384", "listen 3 0", "cuts verse", "left"] {
          producer.send(request)
        }
      }

      sender.sing("upper", 3, [block])
    }

    set_disk_fault(:ok)
    wait(30m)
    expect sender.ask("takes 2") == "ok\n3 live 48000 1 12 1152 3 0\n"
  })
}

test "an audition is refused as a master is" {
  with_patchy_verse((sender, producer) => {
    expect producer.ask("audition verse 1 1152") == "refused past_the_end"
    expect producer.ask("audition verse 2 0") == "refused changed"
    expect producer.ask("audition chorus 1 0") == "refused no_such_passage"
    expect sender.ask("audition verse 1 0") == "refused not_allowed"
  })
}

test "a passage's cuts are given as they're listed, without crossfades of no length" {
  with_patchy_verse((sender, producer) => {
    expect producer.ask("cuts verse") == "ok\n1:0-768 ~2 2:768-1152\n"
    producer.expect_ok(["passage tag 5 1:0-10 ~0 1:20-30"])
    expect producer.ask("cuts tag") == "ok\n1:0-10 1:20-30\n"
    expect producer.ask("cuts chorus") == "refused no_such_passage"
    expect sender.ask("cuts verse") == "refused not_allowed"
  })
}

test "only the producer may ask what's left of a passage, but either role of the session" {
  with_patchy_verse((sender, producer) => {
    expect producer.ask("left chorus") == "refused no_such_passage"
    expect sender.ask("left verse") == "refused not_allowed"
    expect sender.ask("left") == "ok\n2 3 0 4122 0\n"

    // A take counts only once it has ended.
    sender.expect_ok(["begin 3 48000 2 12 200000"])
    sender.sing("upper", 3, [0, 2])
    expect producer.ask("left") == "ok\n2 3 0 4122 0\n"
    sender.expect_ok(["end 3 500"])
    expect producer.ask("left") == "ok\n3 5 0 6870 0\n"
  })
}

test "what's left of a passage counts each block once, until it's stored or lost" {
  with_patchy_verse((sender, producer) => {
    expect producer.ask("left verse") == "ok\n1 3 0 2748 0\n"
    producer.expect_ok(["passage intro 0 2:0-768"])
    for requested in [0, 6] {
      expect sender.poll(1_000_000).size == requested
      expect producer.ask("left intro") == "ok\n2 0 0 1869 0\n"
      expect producer.ask("left verse") == "ok\n1 3 0 2748 1374\n"
      wait(100ms)
    }

    sender.expect_ok(["lost 2 1-2"])
    expect producer.ask("left intro") == "ok\n1 0 1 1374 0\n"
    expect producer.ask("left verse") == "ok\n0 3 1 2253 1374\n"

    producer.expect_ok(["drop intro", "reject 2 0-384"])
    kill()
    start([])
    for request in ["left verse", "left"] { expect producer.ask(request) == "ok\n0 3 1 2253 0\n" }
  })
}

// ## A whole session

type Actions = List<Action> where it.size <= 24
type FewActions = List<Action> where it.size <= 4

fn ok_with(lines: [Text]) -> Text {
  if lines.is_empty() { "ok" } else { "ok\n{lines.join("\n")}\n" }
}

fn expect_agreement(edit sender: Client, edit producer: Client, model: Model) {
  expect producer.ask("report") == ok_with(model.report())
  expect producer.ask("takes") == ok_with(model.takes())
  for take_id in 1..=3 {
    expect sender.ask("erasable {take_id} 0")
      == (model.erasable(take_id).map(runs => ok_with(runs)) else "refused no_such_take")
    expect sender.ask("wanted {take_id}") == model.count_wanted(take_id)
  }

  expect sender.ask("left") == model.left_of_all()
  for name in 0..=1 { expect producer.ask("left {name}") == model.left_of(name) }
  for (request, reply) in model.auditions() { expect producer.ask_for_bytes(request) == reply }

  // The waits let capacity build up, and earlier requests expire.
  for _ in 0..2 {
    expect sender.ask("poll {model.reserve()}") == "ok"
    wait(500ms)
  }

  expect sender.poll(model.reserve() + 1_000_000) == model.wanted()
}

fn expect_same_as_model(actions: [Action]) {
  with_server((sender, producer) => {
    var model = Model()
    opening: List<Action> = [:begin(1, 0), :end(1), :begin(2, 0)]
    for action in opening + actions {
      expected = model.apply(action)
      match action {
        :begin(_, _) | :end(_) | :lost(_, _) | :found(_) =>
          expect sender.ask(action.to_request()) == expected
        :passage(_, _, _, _) | :drop(_) | :reject(_, _) | :trim(_) =>
          expect producer.ask(action.to_request()) == expected
        :sing(take_id, block, singing) => for layer in singing.layers() {
          sender.sing(layer, take_id, [block])
        }
        :send(take_id, block, sent) => sender.send(sent.to_piece(take_id, block))
        :restart => {
          power_loss()
          start([])
        }
      }

      expect_agreement(edit sender, edit producer, model)
      if action is :sing(take_id, block, _) | :send(take_id, block, _) and expected == "ok" {
        expect producer.ask_for_bytes("listen {take_id} {block}") == model.listen(take_id, block)
      }
    }
  })
}

test "after any series of actions, every reply agrees with a plain model" (actions: Actions) {
  expect_same_as_model(actions)
}

// Few series of actions list a passage and then trim its take, so these all do.
test "after a trim, every reply agrees with the model" (
  kept: model.Stretch,
  before: FewActions,
  after: FewActions,
) {
  expect_same_as_model([Action.passage(0, 0, 1, kept)] + before + [Action.trim(1)] + after)
}

// Each is a piece, or else `found`.
type Arrivals = List<Sent?> where it.size <= 8

test "whatever pieces come for a block, the first stands" (arrivals: Arrivals, is_live: Bool) {
  take_id: model.SmallTake = if is_live { 2 } else { 1 }
  actions = arrivals.map(arrival => {
    if arrival is some(sent) { Action.send(take_id, 0, sent) } else { Action.found(take_id) }
  })

  expect_same_as_model(actions + [Action.end(take_id)])
}

// ## Who may do what

test "a datagram that isn't properly signed gets no reply" {
  with_server((sender, _) => {
    sender.expect_ok(["begin 1 48000 1 12 100000"])
    datagram = sender.seal("end 1 1000")
    for at in 0..datagram.size {
      var forged = copy datagram
      forged[at] ^= 3  // In the first byte, this turns S into P.
      expect sender.exchange(forged).is_empty()
      expect sender.exchange(datagram[..at]).is_empty()
    }

    expect sender.ask("begin 2 48000 1 12 100000") == "refused still_live"
  })
}

test "one role's key doesn't sign for the other" {
  with_server((sender, _) => {
    var as_producer = clients.forger('P', sender_key)
    var as_sender = clients.forger('S', producer_key)
    sender.record(1)
    for request in ["listen 1 0", "reject 1 0-1500"] { expect as_producer.ask(request) == "" }
    expect as_sender.ask("begin 2 48000 1 12 100000") == ""
    expect sender.ask("takes") == "ok\n1 collecting 48000 1 12 1500 4 0\n"
  })
}

test "a request that's overtaken, repeated or from before a restart does nothing" {
  with_server((sender, _) => {
    expect sender.ask("end 1 1000") == "refused no_such_take"
    overtaken = sender.seal("end 1 1000")
    repeated = sender.seal("end 1 1000")
    expect sender.exchange(repeated).contains("refused no_such_take")
    sender.expect_ok(["begin 1 48000 1 12 100000"])
    for stale in [overtaken, repeated] { expect sender.exchange(stale).size == 33 }

    unsent = sender.seal("end 1 1000")
    kill()
    start([])
    expect sender.exchange(unsent).size == 33
    expect sender.ask("begin 2 48000 1 12 100000") == "refused still_live"
  })
}

test "audio counts only if the sender signed it in this run of the server" {
  with_server((sender, producer) => {
    sender.expect_ok(["begin 1 48000 1 12 100000"])
    expect producer.ask("listen 1 0") == "ok\nmissing\n"
    producer.sing("upper", 1, [0])
    kill()
    start([])
    sender.sing("upper", 1, [0])
    expect producer.ask("listen 1 0") == "ok\nmissing\n"
  })
}

test "neither role can make the other's requests" {
  with_server((sender, producer) => {
    for request in [
      "begin 1 48000 1 12 100000",
      "end 1 9",
      "poll 9",
      "lost 1 0-1",
      "found 1",
      "erasable 1 0",
      "wanted 1",
    ] {
      expect producer.ask(request) == "refused not_allowed"
    }

    for request in [
      "passage a 1 1:0-1", "drop a", "reject 1 0-1", "listen 1 0", "report", "master a 1 0",
      "audition a 1 0", "trim 1",
    ] {
      expect sender.ask(request) == "refused not_allowed"
    }
  })
}

test "the server doesn't start with a key that's missing, short or shared" {
  keys = ["SENDER_KEY={sender_key}", "PRODUCER_KEY={each("", "short", sender_key)}"]
  scenarios.run(main, autostart: false, settings: [keys[0], keys[1]], () => {
    run = run_command("--listen 127.0.0.1:8090")
    expect run.exit_code == 2 and run.stderr.contains("PRODUCER_KEY")
  })
}
