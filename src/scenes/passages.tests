// A passage is finished only when all of it is exact, and its master follows its cuts.
import server/scenarios { checkpoint, kill, start, wait }
import ../main { with_server }
import ../singer
import ./helpers { deliver, with_patchy_verse }

with scenarios

test "a passage is finished only when both sides of its crossfade are exact" {
  with_server((sender, producer) => {
    since = checkpoint()
    for take_id in [1, 2] { sender.record(take_id) }
    sender.sing("lower", 1, [0, 1])
    sender.sing("lower", 2, [2, 3])
    producer.expect_ok(["passage verse 5 1:0-768 2:768-1500"])
    expect producer.ask("report") == "ok\nverse finished 5 1 48000 1 1500\n"

    // Even the shortest crossfade reaches into one more block of each take.
    for _ in 0..2 {
      producer.expect_ok(["passage verse 5 1:0-768 ~1 2:768-1500"])
    }

    for (take_id, block) in each([(1, 2), (2, 1)], [(2, 1), (1, 2)]) {
      wait(2s)
      expect producer.ask("report") == "ok\nverse collecting 5 2 48000 1 1500\n"
      expect not since.output().contains("revision 2")
      sender.sing("lower", take_id, [block])
    }

    expect producer.ask("report") == "ok\nverse finished 5 2 48000 1 1500\n"
    wait(5s)
    expect since.output().count("finished: verse, revision 2\n") == 1

    for _ in 0..2 { producer.expect_ok(["drop verse"]) }
    expect producer.ask("report") == "ok"
  })
}

test "each revision is announced once, and again after a restart" {
  with_server((sender, producer) => {
    sender.record(1)
    sender.sing("lower", 1, [0, 1, 2, 3])
    since = checkpoint()
    announced = ["finished: verse, revision 1", `finished: "it's", revision 2`]
    for (request, count) in [
      ("verse 1 1:0-100", 1),
      ("it's 2 1:100-200", 2),
      ("verse 9 1:0-100", 2),
    ] {
      producer.expect_ok(["passage {request}"])
      wait(3s)
      expect since.output().lines() == announced[..count]
    }

    kill()
    restarted = checkpoint()
    start([])
    wait(5s)
    expect restarted.output().lines()[1..].sorted() == announced.sorted()
  })
}

test "a passage that can't be played is refused" {
  with_server((sender, producer) => {
    sender.record(1)
    sender.expect_ok([
      "begin 2 44100 1 12 100000",
      "end 2 900",
      "begin 3 48000 2 4 100000",
      "end 3 900",
      "begin 4 48000 1 12 100000",
    ])

    for (cuts, reason) in [
      ("", "bad_cut"),
      ("~5 1:10-20", "bad_cut"),
      ("1:0-100 ~11 1:10-100", "bad_cut"),
      ("1:0-100 ~6 1:50-60 ~5 1:100-200", "bad_cut"),
      ("1:0-1501", "past_the_end"),
      ("1:0-1500 ~1 1:10-20", "past_the_end"),
      ("1:0-10 2:0-10", "mixed_formats"),
      ("1:0-10 3:0-10", "mixed_formats"),
      ("4:0-10", "still_live"),
      ("1:0-10 5:0-10", "no_such_take"),
      ("1:10-10", "malformed"),
      ("1:0-10 ~1", "malformed"),
    ] {
      expect producer.ask("passage verse 1 {cuts}") == "refused {reason}"
    }

    expect producer.ask("passage verse 1{" 1:0-1".repeat(33)}") == "refused too_many"
    expect producer.ask("report") == "ok"
  })
}

test "a passage's cuts are given as they're listed, without crossfades of no length" {
  with_patchy_verse((sender, producer) => {
    expect producer.ask("cuts verse") == "ok\n1:0-768 ~2 2:768-1152\n"
    producer.expect_ok(["passage tag 5 1:0-10 ~0 1:20-30"])
    expect producer.ask("cuts tag") == "ok\n1:0-10 1:20-30\n"
    expect producer.ask("cuts chorus") == "refused no_such_passage"
    expect sender.ask("cuts verse") == "refused not_allowed"
  })
}

test "a master is the exact cuts, blended across each crossfade" {
  with_server((sender, producer) => {
    channels = each(1, 2)
    for take_id in [1, 2] {
      sender.expect_ok(["begin {take_id} 48000 {channels} 12 200000", "end {take_id} 700"])
    }

    producer.expect_ok(["passage verse 1 1:100-380 ~20 2:390-600 1:5-15"])
    expect producer.ask("master verse 1 0") == "refused unfinished"
    deliver(edit sender, seconds: 3)

    first = [0, 1, 2, 3].flat_map(block => singer.samples(1, block))
    second = [0, 1, 2, 3].flat_map(block => singer.samples(2, block))
    fade = List.filled_by(40 * channels, at => {
      gain = 2 * (at / channels) + 1  // in 80ths
      sum = first[360 * channels + at] * (80 - gain) + second[370 * channels + at] * gain
      (sum + 40).floor_div(80)
    })

    expected = singer.pcm(
      first[100 * channels..360 * channels]
        + fade
        + second[410 * channels..600 * channels]
        + first[5 * channels..15 * channels]
    )
    for at, part in expected.chunks(1152).list() {
      expect producer.ask_for_bytes("master verse 1 {at * 384 / channels}")
        == concat(["ok\n", part])
    }

    expect producer.ask("master verse 1 500") == "refused past_the_end"
    producer.expect_ok(["drop verse"])
    expect producer.ask("master verse 1 0") == "refused no_such_passage"
    producer.expect_ok(["passage verse 1 1:0-10"])
    expect producer.ask("master verse 1 0") == "refused changed"
  })
}
