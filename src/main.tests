// A scene runs the real main on a simulated network, disk and clock. The files in scenes/ each have
// those for one rule.
import server/scenarios {
  checkpoint, kill, power_loss, run_command, send_sigterm, set_disk_fault, start, wait,
}
import ./audio
import ./clients { Client, producer_key, sender_key }
import ./model { Action, Model, Sent }
import ./singer { Voice, pcm_of_runs }
import ./scenes/helpers { deliver, exact_reply, with_patchy_verse }

with scenarios

pub fn with_server(scene: fn(edit Client, edit Client)) {
  scenarios.run(
    main,
    settings: [
      "SENDER_KEY={sender_key}",
      "PRODUCER_KEY={producer_key}",
      "--listen",
      "127.0.0.1:8090",
    ],
    () => {
      var sender = clients.sender(), producer = clients.producer()
      scene(edit sender, edit producer)
    },
  )
}

test "one take is live at a time, even across a power failure" {
  with_server((sender, _) => {
    sender.expect_ok(["begin 1 48000 1 12 100000"])
    power_loss()
    start([])
    expect sender.ask("begin 2 48000 1 12 100000") == "refused still_live"
    sender.expect_ok(["end 1 1000", "begin 2 48000 1 12 100000"])
  })
}

test "a request can be repeated, but a take's number can't be used again" {
  with_server((sender, _) => {
    for _ in 0..2 { sender.expect_ok(["begin 1 48000 1 12 100000"]) }
    expect sender.ask("begin 1 44100 1 12 100000") == "refused take_exists"
    for _ in 0..2 { sender.expect_ok(["end 1 1000"]) }
    expect sender.ask("end 1 999") == "refused wrong_length"
    expect sender.ask("end 2 1000") == "refused no_such_take"
    expect sender.ask("begin 1 48000 1 12 100000") == "refused take_exists"
  })
}

test "a number that's out of range is refused" {
  with_server((sender, _) => {
    for request in ["begin 0 48000 1 12 100000", "begin 1 48000 1 24 900000", "end 1 -1", "sing"] {
      expect sender.ask(request) == "refused malformed"
    }
  })
}

test "the server stops promptly when it's told to" {
  with_server((sender, _) => {
    sender.expect_ok(["begin 1 48000 1 12 100000"])
    since = checkpoint()
    send_sigterm()
    expect since.exit_codes() == [0] and checkpoint().at - since.at < 1000
  })
}

// ## Audio

test "a block is missing, then rough, and then exact" {
  with_server((sender, producer) => {
    sender.expect_ok(["begin 1 48000 1 12 100000"])
    expect producer.ask("listen 1 0") == "ok\nmissing\n"

    sender.sing("upper", 1, [0])
    rough = singer.samples(1, 0).map(sample => sample.floor_div(4096) * 4096)
    expect producer.ask_for_bytes("listen 1 0") == concat(["ok\nrough\n", singer.pcm(rough)])

    wait(72h)  // The server's tasks have to outlast a quiet weekend.
    sender.sing("lower", 1, [0])
    expect producer.ask_for_bytes("listen 1 0") == exact_reply(1, 0)
  })
}

test "exact audio isn't replaced by anything that comes later" {
  with_server((sender, producer) => {
    sender.expect_ok(["begin 1 48000 1 12 100000"])
    for layer in ["lower", "upper"] { sender.sing(layer, 1, [0]) }
    for layer in ["upper", "lower"] { sender.send(singer.piece(layer, 1, 0, singer.samples(7, 7))) }
    expect producer.ask_for_bytes("listen 1 0") == exact_reply(1, 0)
  })
}

test "two layers aren't exact unless each came with the block's checksum" {
  with_server((sender, producer) => {
    sender.expect_ok(["begin 1 48000 1 12 100000"])
    samples = singer.samples(1, 0)
    wrong = each(["upper"], ["lower"], ["upper", "lower"])
    layers = each(["lower", "upper"], ["upper", "lower"])
    for layer in layers {
      checksum = singer.checksum(samples) ^ if wrong.has(layer) { 1 } else { 0 }
      sender.send(singer.piece(layer, 1, 0, samples, given: checksum))
    }

    heard = if layers[0] == "upper" { "rough" } else { "missing" }
    expect producer.ask("listen 1 0").starts_with("ok\n{heard}\n")
    expect sender.ask("erasable 1 0") == "ok"
  })
}

test "audio has to fit its take, and a take its audio" {
  with_server((sender, producer) => {
    since = checkpoint()
    sender.expect_ok(["begin 1 48000 1 12 100000"])
    sender.sing("upper", 1, [2])
    expect sender.ask("end 1 768") == "refused wrong_length"
    sender.expect_ok(["end 1 769"])

    sender.sing("upper", 1, [3])
    sender.sing("upper", 2, [0])
    sender.send("upper 1 0 0\ntoo short")
    sender.send("upper 1 0 -1\na signed checksum")
    for reason in ["past_the_end", "no_such_take", "wrong_size", "malformed"] {
      expect since.was_logged(reason)
    }

    expect producer.ask("listen 1 0") == "ok\nmissing\n"
    expect producer.ask("listen 1 3") == "refused past_the_end"
  })
}

test "a take that's sung past the limit can still be ended" {
  with_server((sender, _) => {
    sender.expect_ok(["begin 1 48000 1 12 100000"])
    piece = singer.piece("upper", 1, 1 << 20, singer.samples(1, 0))
    expect sender.exchange(sender.seal_with(u64.max_value(), piece)).is_empty()
    sender.expect_ok(["end 1 402653184"])
  })
}

test "no piece, good or bad, is answered or uses up a sequence number" (
  layer: audio.Layer,
  numbers: List<Int>,
  packed: List<u8>?,
  sequence: u64,
) {
  with_server((sender, _) => {
    sender.expect_ok(["begin 1 48000 1 12 100000"])
    line = "{layer.name}{numbers.first_items(4).map(number => " {number}").join("")}"
    piece = concat([line, packed.map(bytes => concat(["\n", bytes])) else []])
    expect sender.exchange(sender.seal_with(sequence, piece)).is_empty()
    expect sender.exchange(sender.seal("poll 0"))[17..].starts_with("ok")
  })
}

// ## Passages

test "a passage is finished only when both sides of its crossfade are exact" {
  with_server((sender, producer) => {
    since = checkpoint()
    for take_id in [1, 2] { sender.record(take_id) }
    sender.sing("lower", 1, [0, 1])
    sender.sing("lower", 2, [2, 3])
    producer.expect_ok(["passage verse 5 1:0-768 2:768-1500"])
    expect producer.ask("report") == "ok\nverse finished 5 1 48000 1 1500\n"

    // Even the shortest crossfade reaches into one more block of each take.
    for _ in 0..2 {
      producer.expect_ok(["passage verse 5 1:0-768 ~1 2:768-1500"])
    }

    for (take_id, block) in each([(1, 2), (2, 1)], [(2, 1), (1, 2)]) {
      wait(2s)
      expect producer.ask("report") == "ok\nverse collecting 5 2 48000 1 1500\n"
      expect not since.output().contains("revision 2")
      sender.sing("lower", take_id, [block])
    }

    expect producer.ask("report") == "ok\nverse finished 5 2 48000 1 1500\n"
    wait(5s)
    expect since.output().count("finished: verse, revision 2\n") == 1

    for _ in 0..2 { producer.expect_ok(["drop verse"]) }
    expect producer.ask("report") == "ok"
  })
}

test "a passage that can't be played is refused" {
  with_server((sender, producer) => {
    sender.record(1)
    sender.expect_ok([
      "begin 2 44100 1 12 100000",
      "end 2 900",
      "begin 3 48000 2 4 100000",
      "end 3 900",
      "begin 4 48000 1 12 100000",
    ])

    for (cuts, reason) in [
      ("", "bad_cut"),
      ("~5 1:10-20", "bad_cut"),
      ("1:0-100 ~11 1:10-100", "bad_cut"),
      ("1:0-100 ~6 1:50-60 ~5 1:100-200", "bad_cut"),
      ("1:0-1501", "past_the_end"),
      ("1:0-1500 ~1 1:10-20", "past_the_end"),
      ("1:0-10 2:0-10", "mixed_formats"),
      ("1:0-10 3:0-10", "mixed_formats"),
      ("4:0-10", "still_live"),
      ("1:0-10 5:0-10", "no_such_take"),
      ("1:10-10", "malformed"),
      ("1:0-10 ~1", "malformed"),
    ] {
      expect producer.ask("passage verse 1 {cuts}") == "refused {reason}"
    }

    expect producer.ask("passage verse 1{" 1:0-1".repeat(33)}") == "refused too_many"
    expect producer.ask("report") == "ok"
  })
}

// ## Collecting

test "a layer that doesn't match its checksum is requested again once it's found" {
  with_server((sender, producer) => {
    sender.record(1)
    var wrong = singer.piece(each("upper", "lower"), 1, 0, singer.samples(1, 0))
    wrong[100] ^= 1
    sender.send(wrong)
    expect sender.ask("erasable 1 0") == "ok"

    deliver(edit sender, seconds: 4)
    expect sender.ask("erasable 1 0") == "ok\n1-4\n"

    sender.expect_ok(["found 1"])
    deliver(edit sender, seconds: 2)
    expect producer.ask_for_bytes("listen 1 0") == exact_reply(1, 0)
  })
}

test "either role can see how far each take has got" {
  with_server((sender, producer) => {
    sender.record(1)
    sender.expect_ok(["begin 2 48000 2 12 200000"])
    sender.sing("upper", 2, [0, 4])
    expect producer.ask("takes")
      == "ok\n1 collecting 48000 1 12 1500 4 0\n2 live 48000 2 12 960 2 0\n"
    expect sender.ask("takes 1") == "ok\n2 live 48000 2 12 960 2 0\n"
  })
}

test "a take is finished once it has ended, and its last kept frame is exact or rejected" {
  with_server((sender, producer) => {
    sender.expect_ok(["begin 1 48000 1 12 100000"])
    for layer in ["upper", "lower"] { sender.sing(layer, 1, [0]) }
    expect producer.ask("takes") == "ok\n1 live 48000 1 12 384 1 1\n"
    sender.expect_ok(["end 1 386"])
    producer.expect_ok(["reject 1 385-386"])
    expect producer.ask("takes") == "ok\n1 collecting 48000 1 12 386 1 1\n"
    producer.expect_ok(["reject 1 384-385"])
    expect producer.ask("takes") == "ok\n1 finished 48000 1 12 386 1 1\n"
  })
}

// ## Pieces that disagree

const sung = Voice { level: 0x123456 }
const silence = Voice { level: 0 }

// The verse is one block, whose upper bits were heard live.
fn with_rough_verse(scene: fn(edit Client, edit Client)) {
  with_server((sender, producer) => {
    sender.record(1, frames: 384, voice: sung)
    producer.expect_ok(["passage verse 1 1:0-384"])
    scene(edit sender, edit producer)
  })
}

fn expect_rough_verse(edit producer: Client, progress: Str) {
  expect producer.ask_for_bytes("listen 1 0")
    == concat(["ok\nrough\n", pcm_of_runs([(384, 0x123000)])])
  expect producer.ask("report") == "ok\nverse {progress} 1 1 48000 1 384\n"
  expect producer.ask("takes") == "ok\n1 {progress} 48000 1 12 384 1 0\n"
}

fn expect_finished_verse(edit sender: Client, edit producer: Client) {
  expect producer.ask("report") == "ok\nverse finished 1 1 48000 1 384\n"
  expect producer.ask_for_bytes("master verse 1 0")
    == concat(["ok\n", pcm_of_runs([(384, 0x123456)])])
  expect sender.ask("erasable 1 0") == "ok\n0-1\n"
}

test "a damaged copy leaves what was heard live, and the right piece still finishes it" {
  with_rough_verse((sender, producer) => {
    damaged = Voice { ..silence, checksum_of: each(silence.level, sung.level) }
    for layer in ["lower", "upper"] { sender.sing(layer, 1, [0], damaged) }
    for _ in 0..2 {
      expect_rough_verse(edit producer, "stuck")
      expect sender.ask("erasable 1 0") == "ok"
      for _ in 0..2 {
        expect sender.ask("poll 400000") == "ok"
        wait(2s)
      }

      kill()
      start([])
    }

    sender.expect_ok(["found 1"])
    expect_rough_verse(edit producer, "collecting")
    expect sender.ask("poll 400000") == "ok"  // Nothing has been earned yet.
    wait(100ms)
    expect sender.ask("poll 400000") == "ok\nlower 1 0-1\n"

    sender.sing("lower", 1, [0], Voice { level: 0x123457, checksum_of: sung.level })
    expect_rough_verse(edit producer, "stuck")
    sender.sing("lower", 1, [0], sung)
    expect_finished_verse(edit sender, edit producer)
  })
}

test "a layer may be repeated, but not with other bits" {
  with_rough_verse((sender, producer) => {
    sender.sing("upper", 1, [0], sung)
    expect_rough_verse(edit producer, "collecting")
    sender.sing("upper", 1, [0], Voice { ..silence, checksum_of: sung.level })
    expect_rough_verse(edit producer, "stuck")
  })
}

test "the right piece counts, even when it's saved together with wrong ones" {
  with_rough_verse((sender, producer) => {
    // While a piece of another take is being saved, the next three gather.
    sender.expect_ok(["begin 2 48000 1 12 89875"])
    set_disk_fault(:slow(1s))
    sender.sing("upper", 2, [0])
    for (layer, voice) in [("lower", silence), ("lower", sung), ("upper", silence)] {
      sender.sing(layer, 1, [0], voice)
    }

    set_disk_fault(:ok)
    wait(10s)
    expect_finished_verse(edit sender, edit producer)
  })
}

test "the log names the blocks that disagree, in at most a line a second" {
  with_server((sender, _) => {
    many = List.filled_by(100, block => block)
    sender.expect_ok(["begin 7 48000 1 12 100000"])
    sender.sing("upper", 7, many)
    since = checkpoint()
    sender.sing("upper", 7, [5])
    for block in [3, 4, 4, 9] {
      sender.send(singer.piece("lower", 7, block, singer.samples(1, 1)))
    }

    wait(5s)
    lines = since.log_lines()
    expect lines.size == 2
    expect lines[0].ends_with("disagrees with what's stored: take 7 block 3")
    expect lines[1].ends_with("disagrees with what's stored: take 7 block 4, take 7 block 9")

    flood = checkpoint()
    for block in many {
      sender.send(singer.piece("lower", 7, block, singer.samples(1, 1)))
    }

    seconds = (checkpoint().at - flood.at) / 1000
    wait(5s)
    expect flood.log_lines().size <= seconds + 2
    expect flood.was_logged("take 7 block 8, and more")
  })
}

// ## Masters

test "a master is the exact cuts, blended across each crossfade" {
  with_server((sender, producer) => {
    channels = each(1, 2)
    for take_id in [1, 2] {
      sender.expect_ok(["begin {take_id} 48000 {channels} 12 200000", "end {take_id} 700"])
    }

    producer.expect_ok(["passage verse 1 1:100-380 ~20 2:390-600 1:5-15"])
    expect producer.ask("master verse 1 0") == "refused unfinished"
    deliver(edit sender, seconds: 3)

    first = [0, 1, 2, 3].flat_map(block => singer.samples(1, block))
    second = [0, 1, 2, 3].flat_map(block => singer.samples(2, block))
    fade = List.filled_by(40 * channels, at => {
      gain = 2 * (at / channels) + 1  // in 80ths
      sum = first[360 * channels + at] * (80 - gain) + second[370 * channels + at] * gain
      (sum + 40).floor_div(80)
    })

    expected = singer.pcm(
      first[100 * channels..360 * channels]
        + fade
        + second[410 * channels..600 * channels]
        + first[5 * channels..15 * channels]
    )
    for at, part in expected.chunks(1152).list() {
      expect producer.ask_for_bytes("master verse 1 {at * 384 / channels}")
        == concat(["ok\n", part])
    }

    expect producer.ask("master verse 1 500") == "refused past_the_end"
    producer.expect_ok(["drop verse"])
    expect producer.ask("master verse 1 0") == "refused no_such_passage"
    producer.expect_ok(["passage verse 1 1:0-10"])
    expect producer.ask("master verse 1 0") == "refused changed"
  })
}

// ## Hearing a passage before it's exact

test "a passage's cuts are given as they're listed, without crossfades of no length" {
  with_patchy_verse((sender, producer) => {
    expect producer.ask("cuts verse") == "ok\n1:0-768 ~2 2:768-1152\n"
    producer.expect_ok(["passage tag 5 1:0-10 ~0 1:20-30"])
    expect producer.ask("cuts tag") == "ok\n1:0-10 1:20-30\n"
    expect producer.ask("cuts chorus") == "refused no_such_passage"
    expect sender.ask("cuts verse") == "refused not_allowed"
  })
}

// ## A whole session

type Actions = List<Action> where it.size <= 24
type FewActions = List<Action> where it.size <= 4

fn ok_with(lines: [Text]) -> Text {
  if lines.is_empty() { "ok" } else { "ok\n{lines.join("\n")}\n" }
}

fn expect_agreement(edit sender: Client, edit producer: Client, model: Model) {
  expect producer.ask("report") == ok_with(model.report())
  expect producer.ask("takes") == ok_with(model.takes())
  for take_id in 1..=3 {
    expect sender.ask("erasable {take_id} 0")
      == (model.erasable(take_id).map(runs => ok_with(runs)) else "refused no_such_take")
    expect sender.ask("wanted {take_id}") == model.count_wanted(take_id)
  }

  expect sender.ask("left") == model.left_of_all()
  for name in 0..=1 { expect producer.ask("left {name}") == model.left_of(name) }
  for (request, reply) in model.auditions() { expect producer.ask_for_bytes(request) == reply }

  // The waits let capacity build up, and earlier requests expire.
  for _ in 0..2 {
    expect sender.ask("poll {model.reserve()}") == "ok"
    wait(500ms)
  }

  expect sender.poll(model.reserve() + 1_000_000) == model.wanted()
}

fn expect_same_as_model(actions: [Action]) {
  with_server((sender, producer) => {
    var model = Model()
    opening: List<Action> = [:begin(1, 0), :end(1), :begin(2, 0)]
    for action in opening + actions {
      expected = model.apply(action)
      match action {
        :begin(_, _) | :end(_) | :lost(_, _) | :found(_) =>
          expect sender.ask(action.to_request()) == expected
        :passage(_, _, _, _) | :drop(_) | :reject(_, _) | :trim(_) =>
          expect producer.ask(action.to_request()) == expected
        :sing(take_id, block, singing) => for layer in singing.layers() {
          sender.sing(layer, take_id, [block])
        }
        :send(take_id, block, sent) => sender.send(sent.to_piece(take_id, block))
        :restart => {
          power_loss()
          start([])
        }
      }

      expect_agreement(edit sender, edit producer, model)
      if action is :sing(take_id, block, _) | :send(take_id, block, _) and expected == "ok" {
        expect producer.ask_for_bytes("listen {take_id} {block}") == model.listen(take_id, block)
      }
    }
  })
}

test "after any series of actions, every reply agrees with a plain model" (actions: Actions) {
  expect_same_as_model(actions)
}

// Few series of actions list a passage and then trim its take, so these all do.
test "after a trim, every reply agrees with the model" (
  kept: model.Stretch,
  before: FewActions,
  after: FewActions,
) {
  expect_same_as_model([Action.passage(0, 0, 1, kept)] + before + [Action.trim(1)] + after)
}

// Each is a piece, or else `found`.
type Arrivals = List<Sent?> where it.size <= 8

test "whatever pieces come for a block, the first stands" (arrivals: Arrivals, is_live: Bool) {
  take_id: model.SmallTake = if is_live { 2 } else { 1 }
  actions = arrivals.map(arrival => {
    if arrival is some(sent) { Action.send(take_id, 0, sent) } else { Action.found(take_id) }
  })

  expect_same_as_model(actions + [Action.end(take_id)])
}

// ## Who may do what

test "a datagram that isn't properly signed gets no reply" {
  with_server((sender, _) => {
    sender.expect_ok(["begin 1 48000 1 12 100000"])
    datagram = sender.seal("end 1 1000")
    for at in 0..datagram.size {
      var forged = copy datagram
      forged[at] ^= 3  // In the first byte, this turns S into P.
      expect sender.exchange(forged).is_empty()
      expect sender.exchange(datagram[..at]).is_empty()
    }

    expect sender.ask("begin 2 48000 1 12 100000") == "refused still_live"
  })
}

test "one role's key doesn't sign for the other" {
  with_server((sender, _) => {
    var as_producer = clients.forger('P', sender_key)
    var as_sender = clients.forger('S', producer_key)
    sender.record(1)
    for request in ["listen 1 0", "reject 1 0-1500"] { expect as_producer.ask(request) == "" }
    expect as_sender.ask("begin 2 48000 1 12 100000") == ""
    expect sender.ask("takes") == "ok\n1 collecting 48000 1 12 1500 4 0\n"
  })
}

test "a request that's overtaken, repeated or from before a restart does nothing" {
  with_server((sender, _) => {
    expect sender.ask("end 1 1000") == "refused no_such_take"
    overtaken = sender.seal("end 1 1000")
    repeated = sender.seal("end 1 1000")
    expect sender.exchange(repeated).contains("refused no_such_take")
    sender.expect_ok(["begin 1 48000 1 12 100000"])
    for stale in [overtaken, repeated] { expect sender.exchange(stale).size == 33 }

    unsent = sender.seal("end 1 1000")
    kill()
    start([])
    expect sender.exchange(unsent).size == 33
    expect sender.ask("begin 2 48000 1 12 100000") == "refused still_live"
  })
}

test "audio counts only if the sender signed it in this run of the server" {
  with_server((sender, producer) => {
    sender.expect_ok(["begin 1 48000 1 12 100000"])
    expect producer.ask("listen 1 0") == "ok\nmissing\n"
    producer.sing("upper", 1, [0])
    kill()
    start([])
    sender.sing("upper", 1, [0])
    expect producer.ask("listen 1 0") == "ok\nmissing\n"
  })
}

test "neither role can make the other's requests" {
  with_server((sender, producer) => {
    for request in [
      "begin 1 48000 1 12 100000",
      "end 1 9",
      "poll 9",
      "lost 1 0-1",
      "found 1",
      "erasable 1 0",
      "wanted 1",
    ] {
      expect producer.ask(request) == "refused not_allowed"
    }

    for request in [
      "passage a 1 1:0-1", "drop a", "reject 1 0-1", "listen 1 0", "report", "master a 1 0",
      "audition a 1 0", "trim 1",
    ] {
      expect sender.ask(request) == "refused not_allowed"
    }
  })
}

test "the server doesn't start with a key that's missing, short or shared" {
  keys = ["SENDER_KEY={sender_key}", "PRODUCER_KEY={each("", "short", sender_key)}"]
  scenarios.run(main, autostart: false, settings: [keys[0], keys[1]], () => {
    run = run_command("--listen 127.0.0.1:8090")
    expect run.exit_code == 2 and run.stderr.contains("PRODUCER_KEY")
  })
}
